// What the scripts share: the built site, served from a folder, and a Chromium to open it in.
import assert from "node:assert/strict";
import { spawn } from "node:child_process";
import { once } from "node:events";
import fs from "node:fs";
import http from "node:http";
import os from "node:os";
import path from "node:path";
import { setTimeout as sleep } from "node:timers/promises";

const folder = "/my%20games/party/";
const types = { ".html": "text/html", ".js": "text/javascript", ".svg": "image/svg+xml" };

// Calls `play` with the site's address and a function that opens a tab, and then tidies up.
export async function withChromium(play) {
  const server = http.createServer((request, response) => {
    const [address] = request.url.split("?");
    const file = path.join(process.env.SITE, address.slice(folder.length) || "index.html");
    if (!address.startsWith(folder) || !fs.existsSync(file)) return response.writeHead(404).end();
    response.writeHead(200, { "content-type": types[path.extname(file)] ?? "text/plain" });
    response.end(fs.readFileSync(file));
  });
  await once(server.listen(0, "127.0.0.1"), "listening");
  const site = `http://127.0.0.1:${server.address().port}${folder}`;

  const profile = fs.mkdtempSync(path.join(os.tmpdir(), "page-test-"));
  const chromium = spawn(
    process.env.CHROME_PATH ?? "chromium",
    ["--headless", "--no-sandbox", "--remote-debugging-pipe", `--user-data-dir=${profile}`],
    { stdio: ["ignore", "ignore", "pipe", "pipe", "pipe"], timeout: 240_000 },
  );

  // Its helpers share its stderr, so `close` waits until none of them can write to the profile.
  chromium.stderr.resume();
  const closed = once(chromium, "close");

  // Chromium's protocol is JSON, with a zero byte after each message.
  const waiting = [];
  let unread = "";
  chromium.stdio[4].setEncoding("utf8").on("data", (text) => {
    const messages = (unread + text).split("\0");
    unread = messages.pop();
    for (const message of messages.map((it) => JSON.parse(it))) waiting[message.id]?.(message.result);
  });

  function sendTo(sessionId, method, params) {
    const answer = new Promise((resolve) => waiting.push(resolve));
    const id = waiting.length - 1;
    chromium.stdio[3].write(`${JSON.stringify({ id, method, params, sessionId })}\0`);
    return Promise.race([answer, closed.then(() => assert.fail("Chromium has closed"))]);
  }

  async function openTab(url) {
    const { targetId } = await sendTo(undefined, "Target.createTarget", { url });
    const { sessionId } = await sendTo(undefined, "Target.attachToTarget", { targetId, flatten: true });
    const send = (method, params) => sendTo(sessionId, method, params);
    const press = (key) => send("Input.dispatchKeyEvent", { type: "keyDown", key });

    // Waits for the expression to have a value in the page.
    async function read(expression) {
      for (let tries = 0; tries < 600; tries++) {
        const answer = await send("Runtime.evaluate", { expression, awaitPromise: true, returnByValue: true });
        if (answer?.result.value !== undefined) return answer.result.value;
        await sleep(100);
      }

      assert.fail(`nothing came of ${expression}`);
    }

    // Types and serves each round, as in "pierce beneath flair".
    async function serve(rounds) {
      for (const round of rounds) {
        // The newest guest's plate is the chosen one, and going right from it leads to the first.
        const words = round.split(" ");
        const clearing = words.flatMap(() => ["Delete", "ArrowRight"]);
        const keys = words.length > 2 ? ["ArrowRight", ...clearing] : [];
        for (const key of [...keys, ...words.flatMap((word) => [...word, "ArrowRight"]), "Enter"]) {
          await press(key);
        }
      }
    }

    return { send, press, read, serve };
  }

  try {
    await play(site, openTab);
  } finally {
    chromium.kill();
    await closed;
    server.close();
    await fs.promises.rm(profile, { recursive: true, force: true, maxRetries: 10 });
  }
}
