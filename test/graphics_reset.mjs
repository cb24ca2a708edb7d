#!/usr/bin/env node
// Resets Chromium's graphics under the built site, which a page test can't do, and checks that the
// whole picture comes back on each kind of screen.
import assert from "node:assert/strict"
import { isDeepStrictEqual } from "node:util"
import { close, open, send } from "./support/chromium.mjs"

// The lobby's crowd holds still only with reduced motion.
const screens = [
  { name: "the lobby", motion: "reduce" },
  { name: "a match", buttons: ["Play Pip"] },
  { name: "a paused match", buttons: ["Play Pip", "Pause"], motion: "reduce" },
  { name: "practice", buttons: ["Practice: 1 ball"] },
  { name: "a replay", address: "/?rally=human-stare-share" },
]

const basket = { balls: [{ rally: "human-leaks-leaps", opponent: "rookie", stars: 0 }] }

// These two run in the tab.

// This counts frames and not seconds, so that a slow machine gives the same answer.
async function look() {
  for (let frame = 0; frame < 3; frame++) await new Promise(requestAnimationFrame)

  // Reading a canvas itself would make Chromium take it off the GPU.
  const pixels = canvas => {
    const pen = new OffscreenCanvas(canvas.width, canvas.height).getContext("2d")
    pen.drawImage(canvas, 0, 0)
    return pen.getImageData(0, 0, canvas.width, canvas.height).data
  }

  // Chromium may shade a few pixels differently each time that it paints the same shapes.
  const stadium = new Uint32Array(pixels(document.querySelector("#stadium")).buffer)
  const first = window.first_stadium ??= stadium
  const changed = stadium.filter((pixel, index) => pixel !== first[index]).length
  return {
    is_same_stadium: stadium.length === first.length && changed <= 20,
    blank: [...document.querySelectorAll("canvas")].filter(each => !pixels(each).some(Boolean)).map(each => each.id),
    words: [...document.querySelectorAll("h1, .scoreboard, .serve")].map(each => each.textContent),
  }
}

function listen_for_reset() {
  window.restored = Promise.all([...document.querySelectorAll("canvas")].map(canvas =>
    new Promise(resolve => canvas.addEventListener("contextrestored", resolve))))
}

try {
  const tabs = await Promise.all(screens.map(screen => open({ ...screen, saves: { basket } })))
  const in_each_tab = code => Promise.all(tabs.map(run => run(code)))
  const before = await in_each_tab(look)
  assert.deepEqual(before.flatMap(picture => picture.blank), [])
  for (const reset of ["first", "second"]) {
    await in_each_tab(listen_for_reset)
    await send("Browser.crashGpuProcess")
    await in_each_tab(() => window.restored.then(() => {}))
    const after = await in_each_tab(look)
    const changed = screens.filter((_, index) => !isDeepStrictEqual(after[index], before[index]))
    assert(changed.length === 0, `the ${reset} reset changed ${changed.map(each => each.name).join(", ")}`)
  }
} finally {
  await close()
}
