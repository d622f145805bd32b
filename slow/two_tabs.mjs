// Races two tabs of the built page in Chromium, in real time, which takes about four minutes. Run it
// after any change to how the page saves:
//
//     stet build && node slow/two_tabs.mjs site/tmp/site
import assert from "node:assert/strict";
import { spawn } from "node:child_process";
import { mkdtempSync, readFile, rmSync } from "node:fs";
import { createServer } from "node:http";
import { tmpdir } from "node:os";
import { extname, join } from "node:path";
import { setTimeout as sleep } from "node:timers/promises";

const site = process.argv[2];
const types = { "": "text/html", ".js": "text/javascript", ".css": "text/css" };
const server = createServer((request, response) => {
  const path = request.url.split("?")[0];
  readFile(join(site, path == "/" ? "index.html" : path), (error, body) => {
    response.writeHead(error ? 404 : 200, { "content-type": types[extname(path)] ?? "text/plain" });
    response.end(body);
  });
}).listen(0, "127.0.0.1");

const profile = mkdtempSync(join(tmpdir(), "two-tabs-"));
const chromium = spawn(
  process.env.CHROME_PATH ?? "chromium",
  ["--headless", "--no-sandbox", "--remote-debugging-pipe", `--user-data-dir=${profile}`],
  { stdio: ["ignore", "ignore", "ignore", "pipe", "pipe"], timeout: 600_000 },
);

chromium.on("close", () => {
  server.close();
  rmSync(profile, { recursive: true, force: true, maxRetries: 5 });
});

// Chromium's DevTools protocol is JSON, with a zero byte after each message.
const callers = [];
let unread = "";
chromium.stdio[4].on("data", data => {
  const messages = (unread + data).split("\0");
  unread = messages.pop();
  for (const message of messages.map(text => JSON.parse(text))) callers[message.id]?.(message);
});

function send(method, params, sessionId) {
  return new Promise((resolve, reject) => {
    const id = callers.push(reply => (reply.error ? reject(reply.error) : resolve(reply.result))) - 1;
    chromium.stdio[3].write(JSON.stringify({ id, method, params, sessionId }) + "\0");
  });
}

async function openTab(browserContextId, song) {
  const { targetId } = await send("Target.createTarget", { url: "about:blank", browserContextId });
  const { sessionId } = await send("Target.attachToTarget", { targetId, flatten: true });
  const run = async expression => (await send("Runtime.evaluate", { expression }, sessionId)).result.value;
  const tab = {
    show: () => send("Page.bringToFront", {}, sessionId),
    press: key => send("Input.dispatchKeyEvent", { type: "keyDown", key }, sessionId),
    click: selector => run(`document.querySelector("${selector}").click()`),
    text: selector => run(`[...document.querySelectorAll("${selector}")].map(e => e.textContent).join(" ")`),
    async load() {
      const url = `http://127.0.0.1:${server.address().port}/?song=${song}`;
      await send("Page.navigate", { url }, sessionId);
      while (!(await tab.text(".drop"))) await sleep(50);
    },
  };

  await tab.load();
  return tab;
}

const scores = ".song .best, .song .solo";

async function holdArrowsAsAShowEnds(browser) {
  const [playing, other] = [await openTab(browser, "step_up"), await openTab(browser, "halo")];
  const untouched = await playing.text(".reading");
  await playing.show();
  await playing.press("d");
  await other.show();
  for (let repeat = 0; repeat < 6.5 * 120; repeat++) {
    other.press(repeat % 50 < 25 ? "ArrowLeft" : "ArrowRight");
    await sleep(8);
  }

  await other.press("ArrowDown");
  const lastShown = await other.text(".reading");
  assert.equal(await playing.text(".total"), "37%");
  for (const tab of [playing, other]) await tab.load();
  assert.equal(await other.text(".reading"), lastShown);
  assert.equal(await playing.text(scores), "37% Solo 37%");
  await playing.press("ArrowDown");
  assert.notEqual(await playing.text(".reading"), untouched);
  await playing.click(".tools button:last-child");
  assert.equal(await playing.text(".reading"), untouched);
}

// Hidden tabs that make no sound wake together once a second, so their shows can end at one moment.
async function endTwoHiddenShows(browser) {
  const [longer, shorter] = [await openTab(browser, "halo"), await openTab(browser, "step_up")];
  const third = await openTab(browser, "closer");
  await longer.show();
  for (const key of ["m", "d"]) await longer.press(key);
  await sleep(3800);
  await shorter.show();
  await shorter.press("d");
  await third.show();
  await sleep(7000);
  for (const tab of [longer, shorter]) await tab.load();
  assert.equal(await longer.text(scores), "36% Solo 36%");
  assert.equal(await shorter.text(scores), "37% Solo 37%");
}

for (const [race, tries] of [[holdArrowsAsAShowEnds, 20], [endTwoHiddenShows, 5]]) {
  let failures = 0;
  for (let i = 0; i < tries; i++) {
    const { browserContextId } = await send("Target.createBrowserContext");
    await race(browserContextId).catch(error => {
      console.log(error.message);
      failures += 1;
      process.exitCode = 1;
    });

    await send("Target.disposeBrowserContext", { browserContextId });
  }

  console.log(`${race.name}: ${failures} of ${tries} failed`);
}

await send("Browser.close");
