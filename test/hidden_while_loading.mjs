#!/usr/bin/env node
// The built server draws a page before the browser can tell it about "Hide", and no scene does.
// So this loads a game slowly in Chromium, and looks for the insured rack in every frame.
import assert from "node:assert/strict";
import { spawn } from "node:child_process";
import { once } from "node:events";
import { mkdtempSync, rmSync, writeFileSync } from "node:fs";
import { tmpdir } from "node:os";
import { setTimeout as sleep } from "node:timers/promises";

const { PROGRAM, URL: site, SKIP_FILE, CHROME_PATH = "chromium" } = process.env;
const admin = { email: "ann@example.com", password: "a-password" };
const folder = mkdtempSync(`${tmpdir()}/racks-`);

const server = spawn(PROGRAM, {
  env: { ...process.env, DATA: `${folder}/data`, ADMIN_EMAIL: admin.email, ADMIN_PASSWORD: admin.password },
  stdio: ["ignore", "pipe", "ignore"],
  timeout: 120_000,
});
const chromium = spawn(
  CHROME_PATH,
  ["--headless", "--no-sandbox", "--remote-debugging-pipe", `--user-data-dir=${folder}/profile`],
  { stdio: ["ignore", "ignore", "ignore", "pipe", "pipe"], timeout: 120_000 },
);
chromium.on("error", () => writeFileSync(SKIP_FILE, "Chromium didn't start"));

// Chromium's messages are JSON, each ending in a zero byte.
const waiting = [];
let sessionId;

function send(method, params = {}) {
  chromium.stdio[3].write(JSON.stringify({ id: waiting.length, sessionId, method, params }) + "\0");
  return new Promise(resolve => waiting.push(resolve));
}

async function connect() {
  let unread = "";
  chromium.stdio[4].setEncoding("utf8").on("data", text => {
    const messages = (unread + text).split("\0");
    unread = messages.pop();
    for (const { id, result } of messages.map(message => JSON.parse(message))) waiting[id]?.(result);
  });
  const { targetId } = await send("Target.createTarget", { url: `${site}/healthz` });
  ({ sessionId } = await send("Target.attachToTarget", { targetId, flatten: true }));
  await send("Page.enable");
  await send("Network.enable");
}

async function evaluate(expression) {
  return (await send("Runtime.evaluate", { expression, awaitPromise: true, returnByValue: true }))?.result.value;
}

async function until(expression) {
  for (const deadline = Date.now() + 30_000; !(await evaluate(expression)); await sleep(50)) {
    assert(Date.now() < deadline, `this never came true: ${expression}`);
  }
}

const button = label => `[...document.querySelectorAll("button:enabled")].find(it => /^${label}$/.test(it.innerText.trim()))`;

// The pause is for the page, which drops a press that may be half of a double click.
async function press(label) {
  await until(`!!${button(label)}`);
  await sleep(800);
  await evaluate(`${button(label)}.click()`);
}

// This runs in the page, from before its first frame.
function watchFrames() {
  window.frames_with_secret = 0;
  requestAnimationFrame(function look() {
    const marks = [...document.querySelectorAll(".policy strong, .cover")];
    if (marks.some(it => it.checkVisibility({ opacityProperty: true, visibilityProperty: true }))) {
      window.frames_with_secret += 1;
    }
    requestAnimationFrame(look);
  });
}

async function framesWithSecret(labelOnceLoaded) {
  await evaluate("window.is_old = true");
  await send("Page.reload", { ignoreCache: true });
  await until(`!window.is_old && document.readyState == "complete" && !!${button(labelOnceLoaded)}`);
  await sleep(1000);
  return evaluate("window.frames_with_secret");
}

async function check() {
  await once(server.stdout, "data");
  await connect();
  await until(`location.pathname == "/healthz"`);
  const signIn = { method: "POST", headers: { "content-type": "application/json" }, body: JSON.stringify(admin) };
  assert(await evaluate(`fetch("/_calls/account/sign_in", ${JSON.stringify(signIn)}).then(reply => reply.ok)`));
  await send("Page.navigate", { url: site });
  for (const label of ["Set out the racks", "Stockroom", "Add a robot", "Start the game", "[A-F][1-6]", "Insure ..", "Hide"]) {
    await press(label);
  }

  await send("Page.addScriptToEvaluateOnNewDocument", { source: `(${watchFrames})()` });
  await send("Network.emulateNetworkConditions", { offline: false, latency: 500, downloadThroughput: -1, uploadThroughput: -1 });
  assert.equal(await framesWithSecret("(Show|Hide)"), 0, "the rack was on the screen with Hide on");
  await press("Show");
  assert(await framesWithSecret("Hide") > 0, "the rack wasn't seen with Hide off");
}

try {
  if (chromium.pid) await check();
} finally {
  const running = [server, chromium].filter(child => child.kill());
  await Promise.all(running.map(child => once(child, "exit")));
  rmSync(folder, { recursive: true, maxRetries: 10 });
}
