#!/usr/bin/env node
// Loads a game with "Hide" on, through a proxy that holds back the end of its document.
import assert from "node:assert/strict";
import { createServer, request } from "node:http";
import { buffer } from "node:stream/consumers";
import { setTimeout as sleep } from "node:timers/promises";
import { load, press, run, send, until } from "./chromium.mjs";
import { allThree, reads, secretsSeen, watchFrames } from "./frames.mjs";
import { downARow, join, signInAdmin } from "./players.mjs";

const port = Number(process.env.PORT);
let stall, outage;

const proxy = createServer(async (asked, answer) => {
  await outage;
  const { method, url: path, headers } = asked;
  const passed = request({ host: "127.0.0.1", port, method, path, headers }, async reply => {
    answer.writeHead(reply.statusCode, reply.headers);
    if (!stall || !path.startsWith("/games/")) return reply.pipe(answer);
    const { bytes, resolve } = stall;
    stall = undefined;
    answer.write((await buffer(reply)).subarray(0, -bytes), () => resolve(answer));
  });
  answer.on("close", () => passed.destroy());
  asked.pipe(passed.on("error", () => answer.destroy()));
});
proxy.listen(port + 1, "127.0.0.1").unref();

// Returns the proxy's unfinished answer.
async function loadAllBut(bytes, url) {
  const stalled = new Promise(resolve => (stall = { bytes, resolve }));
  await load(url);
  return stalled;
}

const endings = {
  "left stalled": () => {},
  closed(answer) {
    outage = sleep(700);
    answer.destroy();
  },
  stopped: () => send("Page.stopLoading"),
};

await run(async () => {
  const game = await downARow(await signInAdmin(), await join("Bo"));
  const url = `http://127.0.0.1:${port + 1}/games/${game.id}`;
  await load(url);
  await press("Hide");
  await watchFrames();

  const leaks = [];
  for (const bytes of [20, 300, 900, 1500, 3000]) {
    for (const [ending, end] of Object.entries(endings)) {
      const answer = await loadAllBut(bytes, url);
      await sleep(400);
      await end(answer);
      await sleep(800);
      await load(url);
      await until(reads("Your insurance is hidden"));
      const seen = await secretsSeen();
      if (seen.length > 0) leaks.push(`${bytes} bytes short and ${ending}: ${seen}`);
    }
  }
  assert.deepEqual(leaks, []);

  await press("Show");
  await load(url);
  await until(reads("0 safe + 4 insured"));
  await sleep(200);
  assert.deepEqual(await secretsSeen(), allThree);
});
