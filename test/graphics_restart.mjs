#!/usr/bin/env node
// Restarts Chromium's graphics for real, which wipes each canvas and resets its pen.
import assert from "node:assert/strict"
import { createHash } from "node:crypto"
import { eventually, withTab } from "./lib/chromium.mjs"

// A digest of each canvas's pixels.
async function pictures(tab) {
  const found = await tab.run(() => [...document.querySelectorAll("canvas")].map(it => [it.id, it.toDataURL()]))
  return found.map(([id, pixels]) => `${id} ${createHash("sha1").update(pixels).digest("hex")}`)
}

async function restartGraphics(tab) {
  await tab.run(() => {
    window.wereWiped = Promise.all([...document.querySelectorAll("canvas")].map(canvas =>
      new Promise(resolve => canvas.addEventListener("contextrestored", resolve, { once: true }))))
  })

  await tab.sendToBrowser("Browser.crashGpuProcess")
  await tab.run(() => window.wereWiped)
}

async function expectPicturesBack(tab, screen) {
  const before = await pictures(tab)
  await restartGraphics(tab)
  await eventually(async () => assert.deepEqual({ [screen]: await pictures(tab) }, { [screen]: before }))
}

await withTab(async tab => {
  await tab.resize(1280, 800)
  await tab.visit("/?reef=12")
  await tab.press("Small swell from the north")
  await tab.press("Undo")
  const start = await pictures(tab)
  await tab.press("Small swell from the north")
  assert.notDeepEqual(await pictures(tab), start)
  await expectPicturesBack(tab, "play")
  assert.deepEqual((await tab.texts(".tally dd")).slice(0, 2), ["1 of 7 squares", "1 par 6"])
  await tab.press("Undo")
  assert.deepEqual(await pictures(tab), start)
})
