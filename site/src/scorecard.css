h2 { margin: 0 0 0.5em; font-size: 1.15em }
h2 small { color: var(--soft-ink); font: italic 0.72em var(--font-sans) }
ol { display: flex; margin: 0; padding: 0; list-style: none }
li { display: grid; flex: 1; margin: 0; padding-block: 0.35em; border-radius: 0.6em; text-align: center; white-space: nowrap }
li span, li small { color: var(--soft-ink); font-size: 0.76em }
li b { font: 700 1.6em / 1.25 var(--font-heading) }
li[aria-current] { background: #fde3e9 }
li[aria-current] b { color: var(--cherry) }
.total { margin-left: 0.3em; border-left: 1px solid #3d262b22; border-radius: 0 }
.tally { min-height: 2.7em; margin: 0.6em 0 0; color: var(--soft-ink); font-size: 0.9em }
.has-argument { color: var(--anger); font-weight: 700 }

:global(.in-rows) h2 { margin-bottom: 0.2em; font-size: 1em }
:global(.in-rows) .tally { min-height: 0 }
