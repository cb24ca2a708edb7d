#!/usr/bin/env node
// Resets Chromium's graphics under the built site, which a page test can't do, and checks that the
// whole picture comes back on each kind of screen.
import assert from "node:assert/strict"
import { spawn } from "node:child_process"
import { once } from "node:events"
import { mkdtempSync, readFile, rmSync } from "node:fs"
import { createServer } from "node:http"
import { tmpdir } from "node:os"
import { extname, join } from "node:path"
import { setTimeout as sleep } from "node:timers/promises"
import { isDeepStrictEqual } from "node:util"

// The lobby's crowd holds still only with reduced motion.
const screens = [
  { name: "the lobby", motion: "reduce" },
  { name: "a match", buttons: ["Play Pip"] },
  { name: "a paused match", buttons: ["Play Pip", "Pause"], motion: "reduce" },
  { name: "practice", buttons: ["Practice: 1 ball"] },
  { name: "a replay", address: "/?rally=human-stare-share" },
]

const basket = { balls: [{ rally: "human-leaks-leaps", opponent: "rookie", stars: 0 }] }

const { SITE, CHROME, CHROME_PATH } = process.env
const types = { ".html": "text/html", ".js": "text/javascript", ".css": "text/css" }

const server = createServer((request, response) => {
  const path = new URL(request.url, "http://site").pathname.replace(/\/$/, "/index.html")
  readFile(join(SITE, path), (error, body) => {
    response.writeHead(error ? 404 : 200, { "content-type": types[extname(path)] ?? "" }).end(body)
  })
}).listen(0, "127.0.0.1")
await once(server, "listening")

// Only a canvas that's on the GPU can be lost, so these flags give Chromium one in software.
const profile = mkdtempSync(join(tmpdir(), "graphics-reset-"))
const chromium = spawn(CHROME ?? CHROME_PATH ?? "chromium", [
  "--headless", "--no-sandbox", "--remote-debugging-pipe", `--user-data-dir=${profile}`,
  "--enable-gpu", "--use-angle=swiftshader", "--enable-unsafe-swiftshader",
  "--ignore-gpu-blocklist", "--enable-gpu-rasterization",
], { stdio: ["ignore", "ignore", "ignore", "pipe", "pipe"], timeout: 300_000 })

// With nothing left to wait for, the script fails at once if Chromium goes early.
chromium.on("exit", () => server.close())

const waiting = []
let unread = ""
chromium.stdio[4].setEncoding("utf8").on("data", text => {
  const messages = (unread + text).split("\0")
  unread = messages.pop()
  for (const message of messages.map(each => JSON.parse(each))) waiting[message.id]?.(message)
})

// Sends a DevTools command.
function send(method, params = {}, sessionId) {
  return new Promise((resolve, reject) => {
    const answer = ({ error, result }) => error ? reject(Error(error.message)) : resolve(result)
    const id = waiting.push(answer) - 1
    chromium.stdio[3].write(JSON.stringify({ id, method, params, sessionId }) + "\0")
  })
}

// Gives a function that runs another in the tab.
async function open({ address = "/", buttons = [], motion = "no-preference" }) {
  const { browserContextId } = await send("Target.createBrowserContext")
  const { targetId } = await send("Target.createTarget", { url: "about:blank", browserContextId })
  const { sessionId } = await send("Target.attachToTarget", { targetId, flatten: true })
  const tell = (method, params) => send(method, params, sessionId)
  const run = async (code, argument) => {
    const expression = `(${code})(${JSON.stringify(argument)})`
    const answer = await tell("Runtime.evaluate", { expression, awaitPromise: true, returnByValue: true })
    if (answer.exceptionDetails) throw Error(answer.result.description)
    return answer.result.value
  }

  await tell("Emulation.setDeviceMetricsOverride", { width: 390, height: 664, deviceScaleFactor: 1, mobile: false })
  await tell("Emulation.setEmulatedMedia", { features: [{ name: "prefers-reduced-motion", value: motion }] })
  await tell("Page.enable")
  await tell("Page.addScriptToEvaluateOnNewDocument", { source: `localStorage.basket = '${JSON.stringify(basket)}'` })
  await tell("Page.navigate", { url: `http://127.0.0.1:${server.address().port}${address}` })
  while (!await run(() => document.querySelector("canvas") !== null)) await sleep(100)
  for (const button of buttons) await run(press, button)
  return run
}

// These three run in the tab.

function press(label) {
  const buttons = [...document.querySelectorAll("button")]
  buttons.find(button => (button.ariaLabel ?? button.textContent).includes(label)).click()
}

// This counts frames and not seconds, so that a slow machine gives the same answer.
async function look() {
  for (let frame = 0; frame < 3; frame++) await new Promise(requestAnimationFrame)

  // Reading a canvas itself would make Chromium take it off the GPU.
  const pixels = canvas => {
    const pen = new OffscreenCanvas(canvas.width, canvas.height).getContext("2d")
    pen.drawImage(canvas, 0, 0)
    return pen.getImageData(0, 0, canvas.width, canvas.height).data
  }

  // Chromium may shade a few pixels differently each time that it paints the same shapes.
  const stadium = new Uint32Array(pixels(document.querySelector("#stadium")).buffer)
  const first = window.first_stadium ??= stadium
  const changed = stadium.filter((pixel, index) => pixel !== first[index]).length
  return {
    is_same_stadium: stadium.length === first.length && changed <= 20,
    blank: [...document.querySelectorAll("canvas")].filter(each => !pixels(each).some(Boolean)).map(each => each.id),
    words: [...document.querySelectorAll("h1, .scoreboard, .serve")].map(each => each.textContent),
  }
}

function listen_for_reset() {
  window.restored = Promise.all([...document.querySelectorAll("canvas")].map(canvas =>
    new Promise(resolve => canvas.addEventListener("contextrestored", resolve))))
}

try {
  const tabs = await Promise.all(screens.map(open))
  const in_each_tab = code => Promise.all(tabs.map(run => run(code)))
  const before = await in_each_tab(look)
  assert.deepEqual(before.flatMap(picture => picture.blank), [])
  for (const reset of ["first", "second"]) {
    await in_each_tab(listen_for_reset)
    await send("Browser.crashGpuProcess")
    await in_each_tab(() => window.restored.then(() => {}))
    const after = await in_each_tab(look)
    const changed = screens.filter((_, index) => !isDeepStrictEqual(after[index], before[index]))
    assert(changed.length === 0, `the ${reset} reset changed ${changed.map(each => each.name).join(", ")}`)
  }
} finally {
  await Promise.all([once(chromium, "exit"), send("Browser.close")])
  rmSync(profile, { recursive: true, force: true, maxRetries: 5 })
}
