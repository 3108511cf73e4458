#!/usr/bin/env node
// Restarts Chromium's graphics for real, which wipes each canvas and resets its pen.
import assert from "node:assert/strict"
import { createHash } from "node:crypto"
import { eventually, withTab } from "./lib/chromium.mjs"
import { drawSteps } from "./lib/drawer.mjs"

// A digest of each canvas's pixels.
async function pictures(tab) {
  const found = await tab.run(() => [...document.querySelectorAll("canvas")].map(it => [it.id, it.toDataURL()]))
  return found.map(([id, pixels]) => `${id} ${createHash("sha1").update(pixels).digest("hex")}`)
}

async function restartGraphics(tab) {
  await tab.run(() => {
    window.wereWiped = Promise.all([...document.querySelectorAll("canvas")].map(canvas =>
      new Promise(resolve => canvas.addEventListener("contextrestored", resolve, { once: true }))))
  })

  await tab.sendToBrowser("Browser.crashGpuProcess")
  await tab.run(() => window.wereWiped)
}

// With no further input, each canvas on the page has to be just as it was.
async function expectPicturesBack(tab, screen) {
  const before = await pictures(tab)
  await restartGraphics(tab)
  await eventually(async () => assert.deepEqual({ [screen]: await pictures(tab) }, { [screen]: before }))
}

// A move's Undo has to outlast the restart, and be painted.
async function expectPicturesAndUndo(tab, screen, move) {
  await tab.press(move)
  await tab.press("Undo")
  const start = await pictures(tab)
  await tab.press(move)
  assert.notDeepEqual(await pictures(tab), start)
  await expectPicturesBack(tab, screen)
  await tab.press("Undo")
  assert.deepEqual(await pictures(tab), start)
}

await withTab(async tab => {
  await tab.resize(1280, 800)
  await tab.visit("/?reef=12")
  await expectPicturesAndUndo(tab, "play", "Small swell from the north")
  await tab.press("Redo")
  assert.deepEqual((await tab.texts(".tally dd")).slice(0, 2), ["1 of 7 squares", "1 par 6"])

  await tab.press("Reefs")
  await tab.press("Draw a reef")
  await drawSteps(tab, "Steps")
  await expectPicturesAndUndo(tab, "drawing", "A1")

  await tab.press("Try it")
  await expectPicturesAndUndo(tab, "a trial", "Small swell from the west")
  await tab.press("Medium swell from the west")
  await expectPicturesBack(tab, "an ending")

  await tab.press("Share")
  await tab.press("Close")
  await tab.press("Reefs")
  assert.equal((await tab.texts("dialog canvas")).length, 13)
  for (const time of ["once", "twice"]) await expectPicturesBack(tab, `Reefs, ${time}`)

  // A new size makes new canvases.
  await tab.press("Close")
  await tab.resize(390, 800)
  await expectPicturesBack(tab, "a phone")
})
