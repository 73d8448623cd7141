// Players who call the server directly, to get a game to some stage. The admin is also signed in on the page.
import assert from "node:assert/strict";
import { randomUUID } from "node:crypto";
import { setTimeout as sleep } from "node:timers/promises";
import { admin, serverLog } from "./chromium.mjs";

async function post(path, args, cookie = "") {
  const headers = { "content-type": "application/json", "idempotency-key": randomUUID(), cookie };
  const reply = await fetch(`${process.env.URL}/_calls/${path}`, { method: "POST", headers, body: JSON.stringify(args) });
  if (!reply.ok) assert.fail(`${path}: ${await reply.text()}`);
  return reply;
}

// A player is a function that makes calls as them, and has their cookie.
function playerOf(signedIn) {
  const cookie = signedIn.headers.getSetCookie().map(it => it.split(";")[0]).join("; ");
  return Object.assign(async (path, args) => (await post(path, args, cookie)).json(), { cookie });
}

// The server names this player "Admin".
export const signInAdmin = async () => playerOf(await post("account/sign_in", admin));

export async function join(name) {
  const form = { name, email: `${randomUUID()}@example.com`, password: "a-password" };
  await post("account/join", form);
  const mailed = () => serverLog.match(`"${form.email}".*\\n.*mail: +(\\S+)\\n`)?.[1];
  for (const deadline = Date.now() + 30_000; !mailed(); await sleep(20)) assert(Date.now() < deadline, "no code was mailed");
  return playerOf(await post("account/join", { ...form, code: mailed() }));
}

export const at = name => ({ column: "ABCDEF".indexOf(name[0]), row: name[1] - 1 });

// The first player hosts, and the forklift bumps the first rack. They all lean east.
export async function gather(players, name = "Friday", racks = ["A1", "B1", "C1", "D1", "E1"]) {
  const [host, ...friends] = players;
  const id = await host("seats/host", { name });
  const shown = seat => players[seat]("games/show", { id });
  for (const friend of friends) await friend("seats/join", { code: (await shown(0)).code });
  for (const rack of racks) await host("setup/place_rack", { id, square: at(rack), lean: "east" });
  await host("setup/aim_forklift", { id, square: at(racks[0]) });

  let turn = 0;
  return {
    id,
    shown,
    start: () => host("insurance/start", { id }),
    async insure(seat, nth = 0) {
      const square = (await shown(seat)).my_offers[nth];
      await players[seat]("insurance/insure", { id, square });
      return square;
    },
    stack: square => players[turn % players.length]("turns/take_turn", { id, turn: turn++, move: { stack: square } }),
  };
}

// It's the host's turn in round 5, and their standings count a payout of 4.
export async function downARow(host, friend) {
  const game = await gather([host, friend]);
  await game.start();
  const insured = await game.insure(0);
  await game.insure(1);
  for (let round = 0; round < 4; round++) {
    for (const square of [at("A1"), insured]) await game.stack(square);
  }
  return game;
}
