#!/usr/bin/env node
// However much a browser's crash takes, and however long that takes to come back, the page goes by
// the last press. This stages each one, by setting localStorage back to how it was at some earlier time.
import assert from "node:assert/strict";
import { setTimeout as sleep } from "node:timers/promises";
import { evaluate, load, press, run, send, until } from "./chromium.mjs";
import { allThree, reads, secretsSeen, watchFrames } from "./frames.mjs";
import { downARow, join, signInAdmin } from "./players.mjs";

// This runs in the page before its script, and keeps one database from answering, as a slow disk would.
function holdUp(name) {
  indexedDB.open(name).onsuccess = ({ target: { result: database } }) => {
    const stores = [...database.objectStoreNames];
    const store = database.transaction(stores, "readwrite").objectStore(stores[0]);
    const end = Date.now() + 1500;
    (function keepBusy() {
      if (Date.now() < end) store.count().onsuccess = keepBusy;
    })();
    database.close();
  };
}

async function loadAfterBrowserCrash(url, surviving, slowDatabase) {
  await load(`${process.env.URL}/healthz`);
  await evaluate(`localStorage.clear(); Object.assign(localStorage, ${surviving})`);
  await secretsSeen();
  const source = `(${holdUp})(${JSON.stringify(slowDatabase)})`;
  const { identifier } = await send("Page.addScriptToEvaluateOnNewDocument", { source });
  await load(url);
  await send("Page.removeScriptToEvaluateOnNewDocument", { identifier });
}

await run(async () => {
  const game = await downARow(await signInAdmin(), await join("Bo"));
  const url = `${process.env.URL}/games/${game.id}`;
  await watchFrames();
  await load(url);

  const earlier = [];
  for (const [label, line, shown] of [
    ["Hide", "Your insurance is hidden", []],
    ["Show", "You've secretly insured", allThree],
    ["Hide", "Your insurance is hidden", []],
  ]) {
    earlier.push(await evaluate("JSON.stringify(localStorage)"));
    await press(label);
    await sleep(1000);
    const databases = await evaluate("indexedDB.databases()");
    assert(databases.length > 0);
    for (const [lost, surviving] of earlier.toReversed().entries()) {
      for (const { name } of databases) {
        await loadAfterBrowserCrash(url, surviving, name);
        await until(reads(line));
        await sleep(200);
        assert.deepEqual(await secretsSeen(), shown, `after "${label}", with ${lost + 1} of ${earlier.length} presses lost`);
      }
    }
  }
});
