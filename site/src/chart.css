.chart { display: block; width: 100% }

.bear { --color: #3a6fa3 }
.fox { --color: #2f7d60 }
.rabbit { --color: #c2446a }
.frog { --color: #9a6a0c }
.cat { --color: #7650a3 }

.thread { fill: none; stroke: var(--color); stroke-width: 2; opacity: 0.65 }
rect { fill: color-mix(in srgb, var(--color) 17%, white) }
text { fill: var(--ink); font: 700 18px var(--font-heading); text-anchor: middle; text-transform: uppercase }
.moved rect { fill: var(--color) }
.moved text { fill: white }
.cost { fill: var(--soft-ink); text-anchor: end }
