.portrait { display: block; width: 100%; overflow: visible }

.bear { --fur: #b07a4f; --pale: #f0d5b0; --shirt: #4f86b8; --trim: #f6c453 }
.fox { --fur: #ee8a3c; --pale: #fff5e6; --shirt: #4c9a7d; --trim: #ee7d8c }
.rabbit { --fur: #d8cabe; --pale: #fffaf4; --shirt: #dd6a86; --trim: #fff5e6 }
.frog { --fur: #7fbf5f; --pale: #e2f2b8; --shirt: #e9b23f; --trim: #d9534f }
.cat { --fur: #8f94a8; --pale: #eef0f6; --shirt: #8763b0; --trim: #62d0c5 }

.fur { fill: var(--fur); transition: fill 300ms }
.pale { fill: var(--pale) }
.shirt { fill: var(--shirt) }
.bow, .hat { fill: var(--trim); stroke: var(--trim); stroke-width: 3; stroke-linejoin: round }
.bobble { fill: white }
.dark { fill: var(--ink) }
.pink { fill: #ef9aa8 }
.blush { fill: #ff6f7d; opacity: 0.35 }
.line, .whiskers, .fury { fill: none; stroke: var(--ink); stroke-width: 3; stroke-linecap: round; stroke-linejoin: round }
.whiskers { stroke-width: 1.3; opacity: 0.55 }
.fury { stroke: var(--anger); stroke-width: 4.5 }
.happy .mouth, .arguing .mouth { fill: #8c2f3f }
.arguing .fur { fill: color-mix(in srgb, var(--fur) 62%, #f0402a) }

.head { transform-origin: 0 40px; transition: rotate 300ms, translate 300ms }
.puzzled .head { rotate: 7deg }
.sulking .head { rotate: -5deg; translate: 0 6px }
.happy .head { animation: sway 2.6s ease-in-out infinite }
.arguing .head { animation: shake 0.35s linear infinite }

.cloud { fill: #8e9cb8 }
.drop { stroke: var(--sulk); stroke-width: 3.5; stroke-linecap: round; animation: drip 1.1s linear infinite }

@keyframes sway { 25% { rotate: -3deg } 75% { rotate: 3deg } }
@keyframes shake { 25% { translate: -1.5px 0 } 75% { translate: 1.5px 0 } }
@keyframes drip { to { translate: -2px 7px; opacity: 0.3 } }
