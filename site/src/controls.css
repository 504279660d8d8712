p { min-height: 4.1em; margin: 0 0 0.7em; font-size: 1.05em }
.buttons { display: flex; flex-wrap: wrap; gap: 0.45em }
button { flex: 1; min-height: 2.7em; padding-inline: 0.5em; font-size: 0.95em }
button.primary { font-size: 1.1em; font-weight: 700 }

:global(.shape-wide) button.primary { flex-basis: 100%; order: -1 }
:global(.in-rows) p { min-height: 2.7em; margin-bottom: 0.4em; font-size: 1em }
:global(.in-rows) button { min-height: 44px }
