#!/usr/bin/env node
// Reads text that has names in it as a person would, by where Chromium has put each letter.
import assert from "node:assert/strict";
import { evaluate, load, run, until } from "./chromium.mjs";
import { at, gather, join, signInAdmin } from "./players.mjs";

// This runs in the page. It lays out a copy on one line, and leaves out what takes no room.
function fromLeftToRight(selector) {
  const original = document.querySelector(selector);
  const line = document.body.appendChild(document.createElement("p"));
  line.style.whiteSpace = "nowrap";
  line.append(...original.cloneNode(true).childNodes);

  // A tab takes its direction from its title's first letter.
  if (selector == "title") line.dir = "auto";

  const letters = [];
  for (const walk = document.createTreeWalker(line, NodeFilter.SHOW_TEXT); walk.nextNode(); ) {
    for (const { 0: letter, index } of walk.currentNode.data.matchAll(/\P{Cf}/gu)) {
      const range = new Range();
      range.setStart(walk.currentNode, index);
      range.setEnd(walk.currentNode, index + letter.length);
      const { left, width } = range.getBoundingClientRect();
      if (width > 0) letters.push({ letter, left });
    }
  }
  line.remove();
  return letters.sort((a, b) => a.left - b.left).map(it => it.letter).join("");
}

async function expectOn(path, lines) {
  await load(process.env.URL + path);
  await until(`document.readyState == "complete"`);
  for (const [selector, line] of Object.entries(lines)) {
    assert.equal(await evaluate(`(${fromLeftToRight})("${selector}")`), line);
  }
}

const backward = name => [...name].reverse().join("");

await run(async () => {
  const admin = await signInAdmin();
  for (const [name, seen] of [
    ["Zed\u202E", "Zed"],
    ["Zed\u202B", "Zed"],
    ["Zed\u2067", "Zed"],
    ["\u2069Zed\u202E", "Zed"],
    ["שרה!", backward("שרה!")],
    ["ليلى", backward("ليلى")],
    ["דוד\u2029\u202Eלוי", backward("דוד לוי")],
  ]) {
    const game = await gather([admin, await join(name)], name, ["C3", "B2", "B3", "B4", "B5"]);
    await game.start();
    for (const seat of [0, 1]) await game.insure(seat);
    const play = async turns => {
      for (const turn of turns) await game.stack(at(turn % 2 ? "B2" : "C3"));
    };

    await play([0, 1, 2]);
    await expectOn(`/games/${game.id}`, {
      ".headline": `${seen}'s turn`,
      title: `${seen}'s turn · ${seen}`,
      ".log li:nth-child(2) span": `${seen} stacked on B2`,
    });
    await play(Array.from({ length: 17 }, (_, i) => i + 3));
    await expectOn(`/games/${game.id}`, { ".headline": `${seen} wins with 10 points` });
  }

  await gather([admin, await join("שרה"), await join("דוד")]);
  await expectOn("/", { ".games small": `Admin, ${backward("שרה")} and ${backward("דוד")}` });
});
