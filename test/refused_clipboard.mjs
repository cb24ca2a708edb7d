#!/usr/bin/env node
// Has Chromium refuse the clipboard, which a page test can't do, and checks that the page shows the
// link in its place.
import assert from "node:assert/strict"
import { setTimeout as sleep } from "node:timers/promises"
import { close, open, origin, press, send } from "./support/chromium.mjs"

const saves = { profile: { best_rally: "human-stare" } }
const message = `This browser wouldn't copy the link, which is ${origin}/?rally=human-stare`

try {
  const run = await open({ saves, buttons: ["Your best rally: 1 shot"] })
  const shows = async line => (await run(() => document.body.innerText.split("\n"))).includes(line)
  assert.equal(await run(() => document.querySelector(".rally h2").textContent), "Best rally · 1 shot")

  const { browserContextIds: [browserContextId] } = await send("Target.getBrowserContexts")
  const permission = { name: "clipboard-write" }
  await send("Browser.setPermission", { permission, setting: "denied", browserContextId })
  await run(press, "Copy a link to this rally")
  for (let tries = 0; tries < 100 && !await shows(message); tries++) await sleep(100)
  assert(await shows(message), "the link isn't shown")
  await sleep(10_000)
  assert(await shows(message), "the link didn't stay")
} finally {
  await close()
}
