.stage { position: relative; aspect-ratio: var(--room-width) / var(--room-height); user-select: none; -webkit-user-select: none }

.plate {
  width: 100%;
  height: 100%;
  border-radius: 999px;
  background: #f7f2ee;
  border: calc(6 * var(--unit)) solid white;
  box-shadow: inset 0 2px 4px #3d262b1f, 0 calc(4 * var(--unit)) 0 #ddd2cb, 0 calc(9 * var(--unit)) 2px #3d262b1a;
  cursor: pointer;
}
.plate[aria-pressed=true] { outline: calc(3.5 * var(--unit)) solid var(--accent); outline-offset: 0 }

.tile {
  display: grid;
  place-items: center;
  width: 92%;
  height: 92%;
  min-height: 0;
  margin: 4%;
  padding: 0;
  border-radius: 32%;
  background: #fff6df;
  box-shadow: inset 0 -0.14em 0 #efd7a4, 0 0 0 1px #c9a76a88, 0 0.08em 0.1em #3d262b44;
  color: var(--ink);
  font: 700 calc(var(--width) * 0.58 * var(--unit)) / 1 var(--font-heading);
  text-transform: uppercase;
  cursor: grab;
  transition: translate 120ms, background-color 200ms;
}
@media (hover: hover) { .tile:hover { translate: 0 -6% } }
