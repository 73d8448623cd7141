// What the scripts share: the built server, and a real Chromium to drive it with.
import assert from "node:assert/strict";
import { spawn } from "node:child_process";
import { once } from "node:events";
import { mkdtempSync, rmSync, writeFileSync } from "node:fs";
import { tmpdir } from "node:os";
import { setTimeout as sleep } from "node:timers/promises";

const { PROGRAM, URL: site, SKIP_FILE, CHROME_PATH = "chromium" } = process.env;
export const admin = { email: "admin@example.com", password: "a-password" };
const folder = mkdtempSync(`${tmpdir()}/racks-`);

const server = spawn(PROGRAM, {
  env: { ...process.env, DATA: `${folder}/data`, SMTP: "log", ADMIN_EMAIL: admin.email, ADMIN_PASSWORD: admin.password },
  stdio: ["ignore", "pipe", "pipe"],
  timeout: 300_000,
});
export let serverLog = "";
server.stderr.setEncoding("utf8").on("data", text => (serverLog += text));

// It leads a group of processes, so that `killAndRestartBrowser` can kill them all.
function startChromium() {
  const hasMouse = "--blink-settings=primaryHoverType=2,availableHoverTypes=2";
  const flags = ["--headless", "--no-sandbox", hasMouse, "--remote-debugging-pipe", `--user-data-dir=${folder}/profile`];
  const child = spawn(CHROME_PATH, flags, { stdio: ["ignore", "ignore", "ignore", "pipe", "pipe"], timeout: 300_000, detached: true });
  return child.on("error", () => writeFileSync(SKIP_FILE, "Chromium didn't start"));
}

let chromium = startChromium();

// Chromium's messages are JSON, each ending in a zero byte.
const waiting = [];
let sessionId;

export function send(method, params = {}) {
  chromium.stdio[3].write(JSON.stringify({ id: waiting.length, sessionId, method, params }) + "\0");
  return new Promise(resolve => waiting.push(resolve));
}

async function connect() {
  let unread = "";
  chromium.stdio[4].setEncoding("utf8").on("data", text => {
    const messages = (unread + text).split("\0");
    unread = messages.pop();
    for (const { id, result } of messages.map(message => JSON.parse(message))) waiting[id]?.(result);
  });
  await openTab(`${site}/healthz`);
  await until(`location.pathname == "/healthz"`);
}

// These start Chromium again on the same profile. Only a quit lets it finish saving.
export const quitAndRestartBrowser = () => restartAfter(() => send("Browser.close"));
export const killAndRestartBrowser = () => restartAfter(() => process.kill(-chromium.pid, "SIGKILL"));

async function restartAfter(end) {
  sessionId = undefined;
  end();
  await once(chromium, "exit");
  chromium = startChromium();
  await connect();
}

// The other helpers then work in this tab, and the one that they worked in is hidden.
export async function openTab(url) {
  sessionId = undefined;
  const { targetId } = await send("Target.createTarget", { url });
  ({ sessionId } = await send("Target.attachToTarget", { targetId, flatten: true }));
  await send("Page.enable");
  await send("Network.enable");
}

export async function evaluate(expression) {
  return (await send("Runtime.evaluate", { expression, awaitPromise: true, returnByValue: true }))?.result.value;
}

export async function until(expression) {
  for (const deadline = Date.now() + 30_000; !(await evaluate(expression)); await sleep(50)) {
    assert(Date.now() < deadline, `this never came true: ${expression}`);
  }
}

// These return once the new document has begun to arrive.
export const load = url => replaceDocument("Page.navigate", { url });
export const reloadWithoutCache = () => replaceDocument("Page.reload", { ignoreCache: true });

async function replaceDocument(method, params) {
  await evaluate("window.is_old = true");
  send(method, params);
  await until("!window.is_old");
}

// From here on, each of the tab's requests takes half a second longer.
export function slowTheLink() {
  return send("Network.emulateNetworkConditions", { offline: false, latency: 500, downloadThroughput: -1, uploadThroughput: -1 });
}

export const button = label => `[...document.querySelectorAll("button:enabled")].find(it => /^${label}$/.test(it.innerText.trim()))`;

// The pause is for the page, which drops a press that may be half of a double click.
export async function press(label) {
  await until(`!!${button(label)}`);
  await sleep(800);
  await evaluate(`${button(label)}.click()`);
}

async function signIn() {
  await once(server.stdout, "data");
  await connect();
  const request = { method: "POST", headers: { "content-type": "application/json" }, body: JSON.stringify(admin) };
  assert(await evaluate(`fetch("/_calls/account/sign_in", ${JSON.stringify(request)}).then(reply => reply.ok)`));
  await send("Page.navigate", { url: site });
}

// Runs `check` on the home screen, signed in, and then stops the server and Chromium.
export async function run(check) {
  try {
    if (!chromium.pid) return;
    await signIn();
    await check();
  } finally {
    const running = [server, chromium].filter(child => child.kill());
    await Promise.all(running.map(child => once(child, "exit")));
    rmSync(folder, { recursive: true, maxRetries: 10 });
  }
}
