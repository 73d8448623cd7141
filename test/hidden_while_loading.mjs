#!/usr/bin/env node
// The built server draws a page before the browser can tell it about "Hide", and no scene does.
// So this loads a game slowly in Chromium, and looks for the insured rack in every frame.
import assert from "node:assert/strict";
import { setTimeout as sleep } from "node:timers/promises";
import { press, reloadWithoutCache, run, slowTheLink, until } from "./chromium.mjs";
import { reads, secretsSeen, watchFrames } from "./frames.mjs";

async function seenInReload(lineOnceLoaded) {
  await reloadWithoutCache();
  await until(`document.readyState == "complete" && ${reads(lineOnceLoaded)}`);
  await sleep(1000);
  return secretsSeen();
}

await run(async () => {
  for (const label of ["Set out the racks", "Stockroom", "Add a robot", "Start the game", "[A-F][1-6]", "Insure ..", "Hide"]) {
    await press(label);
  }

  await watchFrames();
  await slowTheLink();
  assert.deepEqual(await seenInReload("Your insurance is hidden"), [], "the rack was on the screen with Hide on");
  await press("Show");
  assert.deepEqual(await seenInReload("You've secretly insured"), ["line", "mark"], "the rack wasn't seen with Hide off");
});
