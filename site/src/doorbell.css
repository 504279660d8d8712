.ding-dong {
  position: absolute;
  top: 72%;
  left: 50%;
  z-index: 3;
  display: flex;
  align-items: center;
  gap: 0.35em;
  margin: 0;
  padding: 0.3em 0.8em;
  border-radius: 99px;
  background: var(--cherry);
  box-shadow: 0 6px 18px #3d262b44;
  color: white;
  font: italic 700 calc(36 * var(--unit)) Georgia, "Liberation Serif", serif;
  white-space: nowrap;
  translate: -50% -50%;
  pointer-events: none;
  animation: ring 2s both;
}
.ding-dong :global(svg) { width: 1em; height: 1em }

/* A small phone has no room to spare, so there it rings over the advice. */
:global(.shape-short) .ding-dong { top: calc(100% + 20px); font-size: 18px }
:global(.shape-sideways) .ding-dong { top: 76%; left: 80%; font-size: calc(18 * var(--unit)) }

@keyframes ring {
  0% { scale: 0.3; opacity: 0 }
  8% { scale: 1.1; rotate: -6deg; opacity: 1 }
  28% { scale: 1.1; rotate: 5deg }
  18%, 40%, 85% { scale: 1; rotate: 0deg; opacity: 1 }
  100% { opacity: 0 }
}
