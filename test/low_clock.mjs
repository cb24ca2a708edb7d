#!/usr/bin/env node
// Reads the colors of the count of seconds and of the line below the call, which a page test can't.
import assert from "node:assert/strict"
import { close, open } from "./support/chromium.mjs"

const [yellow, red] = ["rgb(227, 245, 60)", "rgb(255, 138, 132)"]

// BRIDE is three lanes away, which gives 6.6 seconds at this pace.
const saves = {
  profile: { pace: "quick" },
  basket: { balls: [{ rally: "human-prime-prize-pride-bride", opponent: "rookie", stars: 0 }] },
}

// This runs in the tab. It practices the ball, has a word refused at "2 s", and gives the colors of
// each count. A frame takes at most a quarter of a second off the clock, so a slow machine skips none.
async function watch_clock() {
  const find = selector => document.querySelector(selector)
  const colors = {}
  find("footer > button").click()
  for (const count of ["4 s", "3 s", "2 s", "1 s"]) {
    while (find("[role=timer]")?.textContent !== count) await new Promise(requestAnimationFrame)
    const [clock, detail] = ["[role=timer]", "#detail"].map(part => getComputedStyle(find(part)).color)
    colors[count] = { clock, detail }
    if (count !== "2 s") continue
    for (const key of "zzzzz") find("#arena").dispatchEvent(new KeyboardEvent("keydown", { key, bubbles: true }))
  }

  return colors
}

try {
  const run = await open({ saves })
  const colors = await run(watch_clock)
  const { clock, detail } = colors["4 s"]
  assert.equal(clock, yellow)
  assert.notEqual(detail, red)
  assert.deepEqual(colors["3 s"], { clock: red, detail })
  assert.deepEqual(colors["1 s"], { clock: red, detail: red })
} finally {
  await close()
}
