#!/usr/bin/env node
// A browser that's killed loses its latest saves, and Stet puts them back after the page has opened.
import assert from "node:assert/strict";
import { setTimeout as sleep } from "node:timers/promises";
import { killAndRestartBrowser, press, quitAndRestartBrowser, run, send, slowTheLink, until } from "./chromium.mjs";
import { reads, secretsSeen, watchFrames } from "./frames.mjs";
import { downARow, join, signInAdmin } from "./players.mjs";

await run(async () => {
  const game = await downARow(await signInAdmin(), await join("Bo"));
  const url = `${process.env.URL}/games/${game.id}`;
  await quitAndRestartBrowser();
  await send("Page.navigate", { url });
  await sleep(15_000);
  await press("Hide");
  await sleep(10_000);
  await killAndRestartBrowser();

  await watchFrames();
  await send("Network.setCacheDisabled", { cacheDisabled: true });
  await slowTheLink();
  await send("Page.navigate", { url });
  await until(reads("Your insurance is hidden"));
  await sleep(1000);
  assert.deepEqual(await secretsSeen(), []);
});
