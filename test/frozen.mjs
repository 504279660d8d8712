#!/usr/bin/env node
// Has Chromium really freeze a tab, which a page test can only imitate, and types in it as it wakes.
import assert from "node:assert/strict";
import { setTimeout as sleep } from "node:timers/promises";
import { withChromium } from "./chromium.mjs";

const plates = `[...document.querySelectorAll(".plate")].map((it) => it.ariaLabel).join() || undefined`;
const savedRounds = `JSON.parse(localStorage["one-more-guest"]).progress.birthday.served.length`;

// The key comes before the news of the other tab's saves in most tries, but not in all.
for (let tries = 0; tries < 4; tries++) {
  await withChromium(async (site, openTab) => {
    const sleeper = await openTab(site);
    await sleeper.read(plates);
    const player = await openTab(site);
    await player.read(plates);
    await sleeper.send("Page.setWebLifecycleState", { state: "frozen" });
    await player.serve(["chocolate streamers", "locate streams chore"]);
    await sleep(1000);
    await Promise.all([sleeper.send("Page.setWebLifecycleState", { state: "active" }), sleeper.press("m")]);
    await sleep(1000);
    assert.equal(await player.read(savedRounds), 2);
    assert.equal(await sleeper.read(plates), await player.read(plates));
  });
}
