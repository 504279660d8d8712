@import "stet/look";

@palette { color: #b8325a; gray: warm }

:root {
  --ink: #3d262b;
  --soft-ink: #73585d;
  --cherry: #b8325a;
  --sulk: #3c62a8;
  --anger: #bf3415;
  --content: #27744f;
  --gold: #ffd98a;
  --cloth: #fdf3e4;
  --radius: 12px;
  --font-heading: ui-rounded, "Arial Rounded MT Bold", Nunito, "Trebuchet MS", "DejaVu Sans", sans-serif;
}

.cake-birthday { --icing: #7b4a35; --berry: #e8577a; --wall: #fbd9dc }
.cake-seaside { --icing: #3fa7c4; --berry: #ff8a65; --wall: #cdebf2 }
.cake-teatime { --icing: #a58ad1; --berry: #6b4a9e; --wall: #e6dcf5 }
.cake-garden { --icing: #77ad5c; --berry: #f2b01e; --wall: #dcedc8 }
.cake-circus { --icing: #dd4b4b; --berry: #2f7fc1; --wall: #ffe7b0 }
.cake-stargazing { --icing: #35427e; --berry: #e0a526; --wall: #cfd5f0 }
.cake-concert { --icing: #8e2f4b; --berry: #d99a2b; --wall: #f0d9cf }
.cake-safari { --icing: #d9963a; --berry: #6f4426; --wall: #f2e2b3 }
.cake-whodunit { --icing: #2f6b64; --berry: #c23b4a; --wall: #d2e2da }
.cake-winter { --icing: #8dbbdd; --berry: #cf3f4f; --wall: #dfecf7 }
.cake-halloween { --icing: #e8772a; --berry: #4d2a66; --wall: #dccbe6 }
.cake-wedding { --icing: #eba9b6; --berry: #c4506e; --wall: #fae6df }

.page {
  --header-height: 56px;
  min-height: 100dvh;
  overflow: clip;
  color: var(--ink);
  background: conic-gradient(#0000 25%, #e9c9a012 0 50%, #e9c9a02b 0 75%, #e9c9a012 0) 0 0 / 56px 56px var(--cloth);
}

.page > header {
  position: relative;
  z-index: 1;
  display: flex;
  align-items: center;
  gap: 4px;
  height: var(--header-height);
  padding-inline: clamp(12px, 2vw, 24px);
  background: #fffdf9;
  box-shadow: 0 1px 0 #3d262b1f;
}
h1 { margin: 0; color: var(--cherry); font: italic 700 clamp(1.15rem, 4.6vw, 1.7rem) Georgia, "Liberation Serif", serif; white-space: nowrap }

.tagline { flex: 1; margin: 4px 0 0 14px; overflow: hidden; color: var(--soft-ink); text-overflow: ellipsis; white-space: nowrap }
.in-rows .tagline { display: none }
.in-rows h1 { flex: 1 }
.page:is(.shape-short, .shape-sideways) { --header-height: 48px }
@media (max-width: 370px) { .page > header { gap: 0; padding-inline: 8px 0 } .page > header button { padding-inline: 4px } }

/* Large text, which is any font over the usual 16 pixels. CSS can't ask about the font, so this asks
   about a width that's zero or less with the usual one, and wider than any window with a larger one.
   Setting `white-space` here would send every page test to Chromium, which is far slower. */
.page > header, dialog.bakery { container-type: inline-size }
@container (max-width: calc((1rem - 16px) * 100000)) {
  /* The title and the room round the buttons give way to the cake's name. */
  h1 { font-size: clamp(18px, 4.6vw, 1.7rem); line-height: 1; text-wrap: wrap }
  .page > header button { min-height: 44px; padding-inline: 8px }
  .page > header button.icon { width: 44px; padding-inline: 0 }

  /* In the bakery, each shelf is as wide as the longest name, and the footer's buttons wrap. */
  .shelves { --longest-name: 5.5em }
  .bakery footer { --widest-button: 100% }
}

/* The room is as large as the window allows, and --unit is one of the units in layout.stet. */
main {
  --unit: calc(100cqw / var(--room-width));
  --room-for-height: calc((100dvh - var(--taken-height)) * var(--room-width) / var(--room-height));
  container-type: inline-size;
  position: relative;
  width: min(100%, max(var(--room-for-height), var(--least-width)));
  margin-inline: auto;
}
.shape-wide main { --taken-height: var(--header-height); --least-width: 860px }
.shape-tall main { --taken-height: 295px; --least-width: 400px }
.shape-short main { --taken-height: 145px; --least-width: 300px }
.shape-sideways main { --taken-height: var(--header-height); --least-width: 640px }

.placed {
  position: absolute;
  top: 0;
  left: 0;
  width: calc(var(--width) * var(--unit));
  height: calc(var(--height) * var(--unit));
  translate: calc((var(--x) - var(--width) / 2) * var(--unit)) calc((var(--y) - var(--height) / 2) * var(--unit));
  transition: translate 260ms ease-out, width 260ms, height 260ms;
}

.scorecard, .controls { background: #fffdf9; line-height: 1.35 }

/* In a wide room, the score and the controls are cards on the table, on each side of the cake. */
.shape-wide :is(.scorecard, .controls) {
  position: absolute;
  top: calc(450 * var(--unit));
  width: calc(330 * var(--unit));
  padding: 1.05em;
  border-radius: 1em;
  box-shadow: 0 3px 0 #e8d9c6, 0 6px 14px #3d262b14;
  font-size: calc(16 * var(--unit));
}
.shape-wide .scorecard { left: calc(16 * var(--unit)) }
.shape-wide .controls { right: calc(16 * var(--unit)) }

.in-rows main { display: flex; flex-direction: column }
.in-rows :is(.scorecard, .controls) { padding: 8px 12px; font-size: 14px; box-shadow: 0 -1px 0 #3d262b1f }
.in-rows .scorecard { order: 1 }
.in-rows .controls { position: sticky; bottom: 0 }
.shape-short .controls { padding: 6px 8px; font-size: 13px }

/* In a sideways room, the controls are in the corner below the stand. */
.shape-sideways .controls {
  position: absolute;
  top: calc(var(--room-height) * var(--unit));
  right: 0;
  bottom: auto;
  width: calc(344 * var(--unit));
  padding: 0.45em 0.6em;
  font-size: calc(13 * var(--unit));
  translate: 0 -100%;
}

@media (prefers-reduced-motion: reduce) {
  *, ::before, ::after { animation: none !important; transition: none !important }
}

dialog { color: var(--ink); background: #fffdf9 }
dialog.roomy { width: min(44rem, 100vw - 16px); max-width: none; padding-inline: min(1.5rem, 24px) }
dialog h2 { color: var(--cherry); font: italic 700 1.6rem Georgia, "Liberation Serif", serif }
/* A dialog whose buttons are all at its end gives its heading the focus, so that it opens at the top. */
dialog h2:focus-visible { outline: none }
dialog footer { display: flex; flex-wrap: wrap; justify-content: end; gap: 8px }

.cherry { display: inline-flex; color: #3d262b55 }
.cherry.won { color: #8c1538 }
.cherry.won svg { fill: #e8385f }
