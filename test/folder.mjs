#!/usr/bin/env node
// Serves the built site from a folder, which a page test can't do, and in Chromium follows a link,
// finishes its cake and copies the result.
import assert from "node:assert/strict";
import { withChromium } from "./chromium.mjs";

await withChromium(async (site, openTab) => {
  const { read, serve } = await openTab(`${site}?from=chat&cake=winter#top`);
  assert.equal(await read(`document.querySelector(".bakery-button")?.textContent`), "Winter");
  assert.equal(await read("location.href"), `${site}?from=chat#top`);
  assert.equal(await read(`document.querySelector("[rel=icon]").href`), `${site}icon.svg`);

  await serve([
    "fireplace hibernate",
    "pierce beneath flair",
    "piece bent flair hare",
    "piece bet far hare nil",
  ]);

  const copied = await read(`new Promise((resolve) => {
    navigator.clipboard.writeText = async (text) => resolve(text);
    const button = document.querySelector(".results footer button");
    if (button) button.click(); else resolve();
  })`);
  assert.deepEqual(copied.split("\n"), [
    "One More Guest: Winter cake 🎂🍒🍒🍒",
    "0 + 5 + 4 + 3 = 12 grumbles (baker 12)",
    `${site}?cake=winter`,
  ]);
});
