.cherries { display: flex; gap: var(--cherry-gap, 2px) }
