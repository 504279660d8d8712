.lineup { display: grid; grid-template-columns: repeat(5, minmax(0, 72px)); justify-content: center; border-bottom: 3px solid #eadfd8 }
h2, .date, .score { margin: 8px 0 0; text-align: center }
ul { display: flex; flex-wrap: wrap; justify-content: center; gap: 6px; margin: 12px 0 18px; padding: 0; list-style: none }
li { display: flex; align-items: center; gap: 6px; margin: 0; padding: 4px 12px; border-radius: 99px; background: #fde3e9; font-weight: 700 }
li.missed { background: #f1ebe6; color: var(--soft-ink); font-weight: 400; text-decoration: line-through }
footer { margin-top: 16px }
.date { color: var(--soft-ink) }
ul + :global(.streak) { margin: -6px 0 14px }
