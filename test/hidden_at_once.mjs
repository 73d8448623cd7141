#!/usr/bin/env node
// With "Hide" on, the rack that's insured looks like the other offer from the first frame after the
// press, even if the pointer is still on it. No scene sees a color that's fading out.
import assert from "node:assert/strict";
import { setTimeout as sleep } from "node:timers/promises";
import { evaluate, load, press, run, send, slowTheLink, until } from "./chromium.mjs";
import { reads } from "./frames.mjs";
import { downARow, gather, join, signInAdmin } from "./players.mjs";

// This runs in the page, and gives each way that these elements look in the next frame.
async function looksAfterPress(selector) {
  document.querySelector(".commit").click();
  await new Promise(requestAnimationFrame);
  const styles = [...document.querySelectorAll(selector)].map(it => getComputedStyle(it));
  return styles.map(it => [it.color, it.backgroundColor, it.boxShadow, it.outlineStyle, it.opacity].join());
}

await run(async () => {
  const players = [await signInAdmin(), await join("Bo")];
  await load(`${process.env.URL}/games/${(await downARow(...players)).id}`);
  await press("Hide");
  assert(await evaluate(`matchMedia("(hover: hover)").matches`));
  await send("Emulation.setDeviceMetricsOverride", { width: 1200, height: 900, deviceScaleFactor: 1, mobile: false });
  await slowTheLink();

  for (const offers of [".offers button", ".squares button:has(.offer)"]) {
    const game = await gather(players);
    await game.start();
    await load(`${process.env.URL}/games/${game.id}`);

    // This presses until it's picked, since a press before the script has come may be dropped.
    await until(`document.querySelector("${offers}")?.click(), !!document.querySelector(".commit:enabled")`);
    const { x, y } = await evaluate(`document.querySelector("${offers}").getBoundingClientRect().toJSON()`);
    await send("Input.dispatchMouseEvent", { type: "mouseMoved", x: x + 20, y: y + 20 });
    await until(`document.querySelector("${offers}").matches(":hover")`);
    await sleep(1000);
    const [picked, other] = await evaluate(`(${looksAfterPress})("${offers}")`);
    assert(picked);
    assert.equal(picked, other, offers);
    await until(reads("Your insurance is hidden"));
  }
});
