#!/usr/bin/env node
// Chromium slows a hidden tab's timers after a minute or two, and no scene does. So this leaves a
// tab hidden on a crash for that long, and times its title once the next game starts.
//
//     stet build && PROGRAM=tmp/main PORT=8090 URL=http://127.0.0.1:8090 slow/title_while_hidden.mjs
import assert from "node:assert/strict";
import { setTimeout as sleep } from "node:timers/promises";
import { button, evaluate, openTab, press, run, until } from "../test/chromium.mjs";

// This runs in the tab that's to be hidden. It uses no timer, and reports through the storage.
function watchTab() {
  const note = name => localStorage.setItem(name, Date.now());
  new PerformanceObserver(() => note("asked")).observe({ type: "resource" });
  new MutationObserver(() => {
    if (document.hidden && document.title.startsWith("Game 2 has started")) note("told");
  }).observe(document, { subtree: true, childList: true, characterData: true });
}

await run(async () => {
  for (const label of ["Set out the racks", "Stockroom", "Add a robot", "A match", "Start the game", "Let a robot play for me", "Step away"]) {
    await press(label);
  }

  await sleep(30_000);
  await until(`!!${button("Next game")}`);
  await evaluate(`(${watchTab})()`);
  await openTab(await evaluate("location.href"));
  await sleep(150_000);

  // The worst moment to start the game is just after the hidden tab has asked.
  const asked = await evaluate("localStorage.asked");
  await until(`localStorage.asked != ${asked}`);
  await press("Next game");
  const started = Date.now();
  await until("!!localStorage.told");
  const seconds = ((await evaluate("localStorage.told")) - started) / 1000;
  assert(seconds < 30, `the title took ${seconds} seconds`);
  console.log(`The title took ${seconds} seconds.`);
});
