.stage { position: relative; aspect-ratio: var(--room-width) / var(--room-height); user-select: none; -webkit-user-select: none }

.tile {
  display: grid;
  place-items: center;
  width: 92%;
  height: 92%;
  min-height: 0;
  margin: 4%;
  padding: 0;
  border-radius: 32%;
  background: #fff6df;
  box-shadow: inset 0 -0.14em 0 #efd7a4, 0 0 0 1px #c9a76a88, 0 0.08em 0.1em #3d262b44;
  color: var(--ink);
  font: 700 calc(var(--width) * 0.58 * var(--unit)) / 1 var(--font-heading);
  text-transform: uppercase;
  cursor: grab;
  touch-action: none;
  transition: translate 120ms, border-radius 260ms;
}
@media (hover: hover) { .tile:hover { translate: 0 -6% } }
.tile.iced { border-radius: 50% }
.tile.lifted { opacity: 0.35 }
.in-hand { z-index: 2; transition: none; pointer-events: none }
.in-hand .tile { rotate: -6deg; filter: drop-shadow(0 6px 5px #3d262b55) }

.stand-note { display: grid; place-items: center; height: 100%; margin: 0; color: var(--soft-ink); font: italic calc(15 * var(--unit)) var(--font-sans) }
