#!/usr/bin/env node
// The server can't know about "Hide", and any part of what it draws may be left on the screen. So
// until the crash, it has to draw two games alike if they differ only in what the player insured.
import assert from "node:assert/strict";
import { run } from "./chromium.mjs";
import { at, gather, join, signInAdmin } from "./players.mjs";

// The document's scripts have the game as data, and show nothing.
async function drawn(player, game) {
  const reply = await fetch(`${process.env.URL}/games/${game.id}`, { headers: { cookie: player.cookie, accept: "text/html" } });
  const markup = (await reply.text()).replace(/<script.*?<\/script>/gs, "").replaceAll(game.id, "");
  assert.match(markup, /Warehouse floor/, "the server didn't draw the game");
  return markup.split("<");
}

await run(async () => {
  const [admin, bo] = [await signInAdmin(), await join("Bo")];
  const games = [await gather([admin, bo]), await gather([admin, bo])];
  for (const game of games) await game.start();
  const first = await games[0].insure(0);
  await games[1].insure(0, (await games[1].shown(0)).my_offers.findIndex(it => it.column != first.column));

  async function expectAlike(when) {
    const [one, other] = [await drawn(admin, games[0]), await drawn(admin, games[1])];
    const difference = one.findIndex((tag, i) => tag != other[i]);
    assert(difference < 0, `${when}, one game has <${one[difference]} and the other <${other[difference]}`);
  }

  await expectAlike("while Bo is choosing");
  for (const game of games) await game.insure(1);

  // A1 comes to reach every rack, so only the first game has a payout.
  for (let turn = 0; turn < 19; turn++) {
    for (const game of games) await game.stack(turn % 2 ? first : at("A1"));
    await expectAlike(`after move ${turn + 1}`);
  }
});
