header { display: flex; align-items: center; justify-content: space-between }
header [aria-disabled=true] { opacity: 0.35; cursor: default }
h3 { margin: 0 }
.days { display: grid; grid-template-columns: repeat(7, minmax(0, 1fr)); gap: 3px; text-align: center }
/* Where the bakery doesn't fill the window, a longer month would move the arrows. */
@media (min-height: 900px) { .days { grid-template-rows: auto repeat(6, 42px) } }
.days > small { color: var(--soft-ink); font-size: 0.75rem }

.day {
  --cherry-gap: 0;
  display: grid;
  grid-template-rows: 1fr 13px;
  place-items: center;
  height: 42px;
  padding: 2px 0 4px;
  border-radius: 9px;
  background: #f6eee6;
  color: var(--ink);
  line-height: 1.2;
  cursor: pointer;
}
.day :global(svg) { width: 12px; height: 12px }
.day b { display: flex; align-items: center }
.day.counted { background: var(--gold) }
.day:hover:enabled { background: #fde3e9 }
.day:disabled { background: none; opacity: 0.45; cursor: default }
.day[aria-current=date] b { color: var(--cherry); text-decoration: underline }
.day.on-table { box-shadow: inset 0 0 0 2px var(--cherry) }

.legend { display: flex; flex-wrap: wrap; justify-content: center; gap: 2px 14px; margin: 8px 0 0; color: var(--soft-ink); font-size: 0.75rem }
.legend > span { display: flex; align-items: center; gap: 4px }
.legend > .counted { padding: 1px 8px; border-radius: 9px; background: var(--gold); color: var(--ink) }
