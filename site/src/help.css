h3 { margin: 1em 0 0.3em }
li { margin-block: 0.35em }
.keys { font-size: 0.9em }
