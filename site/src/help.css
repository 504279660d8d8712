h3 { margin: 1em 0 0.3em }
li { margin-block: 0.35em }
.keys { font-size: 0.9em }

/* A phone has no keys, but a window that's only narrow may have nothing else. */
@media (max-width: 700px) and (pointer: coarse) { .keys { display: none } }
