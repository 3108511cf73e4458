#!/usr/bin/env node
// Looks at the screen's pixels, to see where a reef's name puts its ink.
import assert from "node:assert/strict"
import { withTab } from "./lib/chromium.mjs"
import { drawSteps } from "./lib/drawer.mjs"

async function pictureOf(tab, selector) {
  const { x, y, width, height } =
    await tab.run(selector => document.querySelector(selector).getBoundingClientRect().toJSON(), selector)
  return (await tab.send("Page.captureScreenshot", { clip: { x, y, width, height, scale: 1 } })).data
}

await withTab(async tab => {
  const name = "a" + "\u0301".repeat(300)
  await tab.resize(390, 800)
  await tab.visit("/?reef=1")
  const title = await pictureOf(tab, "h1")

  await tab.visit("/?reef=1&draft=drawing")
  await drawSteps(tab, name)
  for (const label of ["Try it", "Medium swell from the west", "Share", "Open it"]) await tab.press(label)
  await tab.visit(await tab.run(() => location.href))
  assert.deepEqual(await tab.texts("h2"), [`Drawn reef ${name}`])
  assert.equal((await tab.texts(".tally dd"))[1], "0 par 1")
  assert.ok(await pictureOf(tab, "h1") === title, "the name has painted over the page's title")
})
