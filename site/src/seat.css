.seat { position: relative; height: 100%; font-size: calc(15 * var(--unit)); line-height: 1.2; cursor: pointer }
.guest, .remark, .wish, .place-card { position: absolute; margin: 0 }
.place-card { color: var(--soft-ink); white-space: nowrap }
.place-card b { color: var(--ink) }
.old-word { font-weight: 700; letter-spacing: 0.05em; text-transform: uppercase }
del, .loss { color: var(--sulk) }
del { text-decoration-thickness: 1px }
.loss { padding: 0 0.4em; border-radius: 1em; background: #dde7f8; font-size: 0.87em; font-weight: 700; white-space: nowrap }
.wish {
  padding: 0.15em 0.55em;
  border-radius: 0.35em;
  background: #ffe88a;
  box-shadow: 0 1px 2px #3d262b55;
  font-weight: 700;
  letter-spacing: 0.14em;
  text-transform: uppercase;
  white-space: nowrap;
  rotate: -2deg;
}
.remark-arguing { color: var(--anger); font-weight: 700 }

/* In a wide room, a guest sits behind their plate and speaks in a bubble. */
:global(.shape-wide) .guest { top: calc(104 * var(--unit)); left: calc(50% - 75 * var(--unit)); width: calc(150 * var(--unit)) }
:global(.shape-wide) .wish { top: calc(249 * var(--unit)); left: 50%; translate: -50%; font-size: 1.25em }
:global(.shape-wide) .place-card { top: calc(376 * var(--unit)); width: 100%; text-align: center; white-space: normal }
:global(.shape-wide) .remark {
  bottom: calc(304 * var(--unit));
  left: 50%;
  translate: -50%;
  width: max-content;
  max-width: 94%;
  padding: 0.5em 0.8em;
  border-radius: 1em;
  background: white;
  filter: drop-shadow(0 2px 1px #3d262b26);
  font-size: 1.1em;
  text-align: center;
  text-wrap: balance;
}
:global(.shape-wide) .remark::after {
  content: "";
  position: absolute;
  top: 96%;
  left: calc(50% + 1.1em);
  width: 0.9em;
  height: 0.7em;
  background: white;
  clip-path: polygon(0 0, 100% 0, 0 100%);
}

/* In the others, they sit beside it. */
:global(.in-rows) .seat { border-block: 1px solid var(--cloth); background: color-mix(in srgb, var(--wall) 60%, white); font-size: calc(13 * var(--unit)) }
:global(.in-rows) .remark { font-style: italic }

:global(.shape-tall) .guest { top: calc(50% - 42 * var(--unit)); left: calc(15 * var(--unit)); width: calc(64 * var(--unit)) }
:global(.shape-tall) .remark { top: calc(50% - 48 * var(--unit)); left: calc(102 * var(--unit)) }
:global(.shape-tall) .wish { top: calc(50% + 30 * var(--unit)); right: calc(14 * var(--unit)) }
:global(.shape-tall) .place-card { top: calc(50% + 33 * var(--unit)); left: calc(28 * var(--unit)); font-size: 0.92em }

:global(.shape-short) .guest { top: calc(50% - 36 * var(--unit)); left: calc(12 * var(--unit)); width: calc(52 * var(--unit)) }
:global(.shape-short) .remark { top: calc(50% - 40 * var(--unit)); left: calc(84 * var(--unit)) }
:global(.shape-short) .wish { top: calc(50% + 23 * var(--unit)); right: calc(8 * var(--unit)); padding-block: 0; rotate: none }
:global(.shape-short) .place-card { top: calc(50% + 24 * var(--unit)); left: calc(12 * var(--unit)); font-size: 0.92em }

:global(.shape-sideways) .guest { top: calc(50% - 28 * var(--unit)); left: calc(12 * var(--unit)); width: calc(52 * var(--unit)) }
:global(.shape-sideways) .remark { top: calc(50% - 33 * var(--unit)); right: calc(8 * var(--unit)); font-size: 0.92em }
:global(.shape-sideways) .wish { top: calc(50% - 4 * var(--unit)); left: calc(374 * var(--unit)) }
:global(.shape-sideways) .place-card { top: calc(50% - 33 * var(--unit)); left: calc(76 * var(--unit)); font-size: 0.92em }

.plate {
  display: block;
  width: 100%;
  height: 100%;
  border-radius: 999px;
  background: #f7f2ee;
  border: calc(6 * var(--unit)) solid white;
  box-shadow: inset 0 2px 4px #3d262b1f, 0 calc(4 * var(--unit)) 0 #ddd2cb, 0 calc(7 * var(--unit)) 2px #3d262b1a;
  cursor: pointer;
  transition: background-color 200ms;
}
:global(:is(.shape-short, .shape-sideways)) .plate { min-height: 0; border-width: calc(4 * var(--unit)); box-shadow: inset 0 2px 4px #3d262b1f, 0 calc(3 * var(--unit)) 0 #ddd2cb }
.plate.has-word { background: #c9ebcf }
.plate[aria-pressed=true] { outline: calc(3 * var(--unit)) solid var(--cherry); outline-offset: -1px }
.plate:focus-visible { outline-width: calc(5 * var(--unit)) }

/* A guest comes in from the door, and speaks once they've sat down. */
.guest { animation: arrive 900ms ease-out }
.remark { animation: speak 1100ms }
:global(.shape-wide) .guest { --from-door: calc((1144 - var(--x)) * var(--unit)) }
:global(.in-rows) .guest { --from-door: calc(-90 * var(--unit)) }

@keyframes arrive { 0% { translate: var(--from-door); opacity: 0 } 20% { opacity: 1 } }
@keyframes speak { 0%, 75% { opacity: 0 } }
