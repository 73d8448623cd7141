// Looks in every frame for the three things that give an insured rack away.
import { evaluate, send } from "./chromium.mjs";

export const allThree = ["line", "mark", "payout"];

// This runs in the page, from before its first frame. What it has seen outlasts a reload.
function watch() {
  const places = { line: ".policy strong", mark: ".cover", payout: ".points strong ~ strong" };
  const isShown = element => element.checkVisibility({ opacityProperty: true, visibilityProperty: true });
  requestAnimationFrame(function look() {
    for (const [secret, selector] of Object.entries(places)) {
      if ([...document.querySelectorAll(selector)].some(isShown)) sessionStorage[`seen ${secret}`] = "yes";
    }
    requestAnimationFrame(look);
  });
}

// This covers the tab's later loads.
export const watchFrames = () => send("Page.addScriptToEvaluateOnNewDocument", { source: `(${watch})()` });

// Those that have been on the screen since this was last asked.
export function secretsSeen() {
  return evaluate(`${JSON.stringify(allThree)}.filter(it => sessionStorage["seen " + it] && delete sessionStorage["seen " + it])`);
}

export const reads = text => `document.body?.innerText.includes(${JSON.stringify(text)})`;
