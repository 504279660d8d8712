/* The footer stays in view, and the scroll's padding keeps the focus clear of its one or two rows. */
:global(dialog.bakery) { padding-bottom: 0; scroll-padding-bottom: 7.5rem }
@media (min-width: 640px) { :global(dialog.bakery) { scroll-padding-bottom: 4.5rem } }
footer { position: sticky; bottom: 0; margin: 0 -8px; padding: 10px 8px; border-top: 1px solid #eadfd8; background: inherit }

/* style.css sets --widest-button and --longest-name for large text. With the usual font, the longest
   date's button stays on one line, and may reach into the dialog's padding. */
footer button { max-width: var(--widest-button, none); white-space: normal }
.shelves { display: grid; grid-template-columns: repeat(auto-fill, minmax(max(min(8.5rem, 30%), var(--longest-name, 0px)), 1fr)); gap: 8px; margin-block: 12px }
.shelf { display: grid; justify-items: center; gap: 1px; padding: 8px 2px; border-radius: 14px; background: var(--wall); color: var(--ink); text-align: center; cursor: pointer }
.shelf[aria-current=true] { box-shadow: inset 0 0 0 3px var(--cherry) }
.shelf > svg { width: 68px; transition: scale 150ms }
.shelf:hover > svg { scale: 1.12 }
.shelf small { color: var(--ink); font-size: 0.75rem }
.icing { fill: var(--icing) }
.filling { fill: none; stroke: var(--berry); stroke-width: 3 }
.piping { fill: none; stroke: #fffaf0; stroke-width: 3; stroke-linecap: round; stroke-dasharray: 0 6.1 }

h3 { margin: 14px 0 6px }
.daily { display: grid; gap: 12px 24px }
.today { display: grid; grid-template-rows: auto 1fr auto; gap: 8px }
.today h3 { margin: 8px 0 0 }
.today .shelf { align-content: center }
@media (min-width: 640px) { .daily:has(.today) { grid-template-columns: 2fr 3fr } .today .shelf > svg { width: 120px } }
/* Today's cake gets the first focus, which would scroll the heading away if it reached the footer. */
@media (max-height: 600px) { .today { grid-template-rows: none; align-content: start } .today .shelf > svg { width: 68px } }

.bakery-button { position: relative }
.mark { position: absolute; top: 3px; left: 3px; width: 11px; height: 11px; border: 2px solid #fffdf9; border-radius: 50%; background: #e8385f }

/* A date is longer than any of the twelve's names, so on a phone it takes two lines. */
@media (max-width: 500px) {
  .dated > span { max-width: 5.6em; font-size: 0.75rem; line-height: 1.1; text-align: start; white-space: normal }
}
