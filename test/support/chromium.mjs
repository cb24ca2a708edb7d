// Serves the built site and starts Chromium, for the scripts that do what a page test can't. A script
// has to end by calling `close`.
import { spawn } from "node:child_process"
import { once } from "node:events"
import { mkdtempSync, readFile, rmSync } from "node:fs"
import { createServer } from "node:http"
import { tmpdir } from "node:os"
import { extname, join } from "node:path"
import { setTimeout as sleep } from "node:timers/promises"

const { SITE, CHROME, CHROME_PATH } = process.env
const types = { ".html": "text/html", ".js": "text/javascript", ".css": "text/css" }

const server = createServer((request, response) => {
  const path = new URL(request.url, "http://site").pathname.replace(/\/$/, "/index.html")
  readFile(join(SITE, path), (error, body) => {
    response.writeHead(error ? 404 : 200, { "content-type": types[extname(path)] ?? "" }).end(body)
  })
}).listen(0, "127.0.0.1")
await once(server, "listening")

export const origin = `http://127.0.0.1:${server.address().port}`

// Only a canvas that's on the GPU can be lost, so these flags give Chromium one in software.
const profile = mkdtempSync(join(tmpdir(), "word-tennis-"))
const chromium = spawn(CHROME ?? CHROME_PATH ?? "chromium", [
  "--headless", "--no-sandbox", "--remote-debugging-pipe", `--user-data-dir=${profile}`,
  "--enable-gpu", "--use-angle=swiftshader", "--enable-unsafe-swiftshader",
  "--ignore-gpu-blocklist", "--enable-gpu-rasterization",
], { stdio: ["ignore", "ignore", "ignore", "pipe", "pipe"], timeout: 300_000 })

// With nothing left to wait for, the script fails at once if Chromium goes early.
chromium.on("exit", () => server.close())

const waiting = []
let unread = ""
chromium.stdio[4].setEncoding("utf8").on("data", text => {
  const messages = (unread + text).split("\0")
  unread = messages.pop()
  for (const message of messages.map(each => JSON.parse(each))) waiting[message.id]?.(message)
})

// Sends a DevTools command.
export function send(method, params = {}, sessionId) {
  return new Promise((resolve, reject) => {
    const answer = ({ error, result }) => error ? reject(Error(error.message)) : resolve(result)
    const id = waiting.push(answer) - 1
    chromium.stdio[3].write(JSON.stringify({ id, method, params, sessionId }) + "\0")
  })
}

// Opens a tab with storage of its own, and gives a function that runs another in it.
export async function open({ address = "/", saves = {}, buttons = [], motion = "no-preference" }) {
  const { browserContextId } = await send("Target.createBrowserContext")
  const { targetId } = await send("Target.createTarget", { url: "about:blank", browserContextId })
  const { sessionId } = await send("Target.attachToTarget", { targetId, flatten: true })
  const tell = (method, params) => send(method, params, sessionId)
  const run = async (code, argument) => {
    const expression = `(${code})(${JSON.stringify(argument)})`
    const answer = await tell("Runtime.evaluate", { expression, awaitPromise: true, returnByValue: true })
    if (answer.exceptionDetails) throw Error(answer.result.description)
    return answer.result.value
  }

  await tell("Emulation.setDeviceMetricsOverride", { width: 390, height: 664, deviceScaleFactor: 1, mobile: false })
  await tell("Emulation.setEmulatedMedia", { features: [{ name: "prefers-reduced-motion", value: motion }] })
  await tell("Page.enable")
  for (const [key, value] of Object.entries(saves)) {
    await tell("Page.addScriptToEvaluateOnNewDocument", { source: `localStorage.${key} = '${JSON.stringify(value)}'` })
  }

  await tell("Page.navigate", { url: origin + address })
  while (!await run(() => document.querySelector("canvas") !== null)) await sleep(100)
  for (const button of buttons) await run(press, button)
  return run
}

// This runs in the tab.
export function press(label) {
  const buttons = [...document.querySelectorAll("button")]
  buttons.find(button => (button.ariaLabel ?? button.textContent).includes(label)).click()
}

export async function close() {
  await Promise.all([once(chromium, "exit"), send("Browser.close")])
  rmSync(profile, { recursive: true, force: true, maxRetries: 5 })
}
