#!/usr/bin/env node
// Sets the browser's font size, which a page test can't do, and looks for buttons that are cut off.
import assert from "node:assert/strict";
import { withChromium } from "./chromium.mjs";

const twelve = "birthday seaside teatime garden circus stargazing concert safari whodunit winter halloween wedding";

// Each phone with each font, and a window of its size with a mouse and the largest.
const devices = [[360, 640], [390, 844], [844, 390]].flatMap(([width, height]) => [
  ...[16, 17, 18, 19, 20, 21, 22, 23, 24].map((font) => ({ width, height, font, touch: true })),
  { width, height, font: 24, touch: false },
]);

// This runs in the page. It names each match whose box or label goes past a side of the window or
// of its dialog. If it has to be `whole`, the top and the bottom count too.
function cutOff(selector, whole) {
  const buttons = [...document.querySelectorAll(selector)];
  if (buttons.length === 0) return undefined;
  const isInside = (box, frame) =>
    frame.left <= box.left && box.right <= frame.right
    && (!whole || (frame.top <= box.top && box.bottom <= frame.bottom));
  return buttons.filter((button) => {
    const label = document.createRange();
    label.selectNodeContents(button);
    const box = button.getBoundingClientRect();
    const { clientWidth, clientHeight } = document.documentElement;
    const screen = new DOMRect(0, 0, clientWidth, clientHeight);
    const dialog = button.closest("dialog")?.getBoundingClientRect() ?? screen;
    return !isInside(box, screen) || !isInside(box, dialog) || !isInside(label.getBoundingClientRect(), box);
  }).map((button) => button.ariaLabel ?? button.textContent);
}

await withChromium(async (site, openTab) => {
  const { send, read, serve } = await openTab("about:blank");
  await send("Page.enable");
  await send("Page.addScriptToEvaluateOnNewDocument", {
    source: `{ const now = Date.now, ahead = Date.parse("2027-10-01T12:00Z") - now(); Date.now = () => now() + ahead }`,
  });
  await send("Emulation.setEmulatedMedia", { features: [{ name: "prefers-reduced-motion", value: "reduce" }] });

  async function useDevice({ width, height, font, touch }) {
    await send("Page.setFontSizes", { fontSizes: { standard: font } });
    await send("Emulation.setTouchEmulationEnabled", { enabled: touch });
    await send("Emulation.setDeviceMetricsOverride", { width, height, deviceScaleFactor: 1, mobile: touch });
    await read("new Promise((done) => requestAnimationFrame(() => setTimeout(done, 0, true)))");
  }

  async function open(cake) {
    await read("window.isOld = true");
    await send("Page.navigate", { url: `${site}?cake=${cake}` });
    await read(`(!window.isOld && !location.search && !!document.querySelector("h1")) || undefined`);
  }

  async function tap(selector) {
    const box = await read(`document.querySelector('${selector}')?.getBoundingClientRect().toJSON()`);
    const touchPoints = [{ x: box.x + box.width / 2, y: box.y + box.height / 2 }];
    await send("Input.dispatchTouchEvent", { type: "touchStart", touchPoints });
    await send("Input.dispatchTouchEvent", { type: "touchEnd", touchPoints: [] });
  }

  const findCutOff = (selector, whole) => read(`(${cutOff})('${selector}', ${whole})`);

  await useDevice({ width: 360, height: 640, font: 24, touch: true });
  for (const cake of ["birthday", "2027-09-30"]) {
    await open(cake);
    assert.equal(await read("getComputedStyle(document.documentElement).fontSize"), "24px");
    assert.deepEqual(await findCutOff(".page > header button", true), []);
    await tap(`[aria-label="How to play"]`);
    assert.equal(await read(`document.querySelector("dialog h2")?.textContent`), "How to play");
  }

  await open("2027-09-30");
  await tap(".bakery-button");
  assert.deepEqual(await findCutOff(".bakery footer button", true), []);
  assert.equal(
    await read(`document.querySelector(".bakery footer").textContent`),
    "Start the September 30, 2027 cake overBack to the party",
  );

  async function expectOnEveryDevice(selector, whole) {
    for (const device of devices) {
      await useDevice(device);
      assert.deepEqual({ ...device, cutOff: await findCutOff(selector, whole) }, { ...device, cutOff: [] });
    }
  }

  const click = (selector) => read(`document.querySelector('${selector}').click(), true`);

  // The days have the shortest date and the longest.
  for (const cake of [...twelve.split(" "), "2027-05-01", "2027-09-30"]) {
    await open(cake);
    await expectOnEveryDevice(".page > header button", true);
  }

  await click(`[aria-label="How to play"]`);
  await expectOnEveryDevice("dialog button", false);

  await open("2027-10-01");
  await serve([
    "lunchtime cornbread",
    "lichen comrade burnt",
    "niche cream burnt old",
    "chin acre burn old met",
  ]);
  await expectOnEveryDevice(".results button", false);

  await open("2027-09-30");
  await serve(["cardboard residence"]);
  await click(".bakery-button");
  await expectOnEveryDevice(".bakery button", false);
  await click(`[aria-label="Previous month"]`);
  await expectOnEveryDevice(".calendar button", false);
  await expectOnEveryDevice(".bakery footer button", true);
  await click(".bakery footer button");
  await expectOnEveryDevice(".confirm button", false);
});
