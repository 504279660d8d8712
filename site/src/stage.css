.stage { position: relative; aspect-ratio: var(--room-width) / var(--room-height); user-select: none; -webkit-user-select: none }

.tile {
  display: grid;
  place-items: center;
  width: 92%;
  height: 92%;
  min-height: 0;
  margin: 4%;
  padding: 0;
  border-radius: 32%;
  background: #fff6df;
  box-shadow: inset 0 -0.14em 0 #efd7a4, 0 0 0 1px #c9a76a88, 0 0.08em 0.1em #3d262b44;
  color: var(--ink);
  font: 700 calc(var(--width) * 0.58 * var(--unit)) / 1 var(--font-heading);
  text-transform: uppercase;
  cursor: grab;
  transition: translate 120ms, background-color 200ms;
}
@media (hover: hover) { .tile:hover { translate: 0 -6% } }
