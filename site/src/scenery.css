.scenery { position: absolute; inset: 0; width: 100%; height: 100%; overflow: visible; pointer-events: none }

.wall { fill: var(--wall) }
.wall-stripe { fill: white; opacity: 0.28 }
.table-edge { fill: color-mix(in srgb, var(--icing) 25%, var(--cloth)) }

.string { fill: none; stroke: var(--ink); stroke-width: 1.2; opacity: 0.35 }
.flag-0 { fill: #ee7d8c }
.flag-1 { fill: #f6c453 }
.flag-2 { fill: #62b6b0 }

.door-frame { fill: white }
.door-leaf { fill: var(--icing) }
.door-glass { fill: #fff3c9; stroke: white; stroke-width: 4 }
.door-trim { fill: none; stroke: white; stroke-width: 3; opacity: 0.55 }
.brass { fill: #f6c453 }

.shadow { fill: var(--ink); opacity: 0.1 }
.stand-edge { fill: #ddd2cb }
.stand { fill: white }
.doily { fill: none; stroke: #eadfd8; stroke-width: 5; stroke-linecap: round; stroke-dasharray: 0 12 }

.sponge { fill: #f3cf8e; stroke: #e9bf78; stroke-width: 0.6 }
.sponge.filling { fill: var(--berry); stroke: var(--berry) }
.sponge.drip { fill: color-mix(in srgb, var(--icing) 82%, black); stroke: none }
.icing { fill: var(--icing); stroke: color-mix(in srgb, var(--icing) 88%, black); stroke-linejoin: round }
.cream { fill: #fffaf0 }
.berry { fill: var(--berry) }
