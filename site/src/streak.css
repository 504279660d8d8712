.streak { display: flex; justify-content: center; gap: 20px; margin: 0 }
.streak > span { display: flex; align-items: center; gap: 4px }
.streak :global(svg) { color: #c2570c; fill: var(--gold) }
