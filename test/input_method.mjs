#!/usr/bin/env node
// Puts text in a field as an input method or a paste does, which a page test can't.
import assert from "node:assert/strict"
import { withTab } from "./lib/chromium.mjs"

async function compose(tab, word) {
  for (let size = 1; size <= word.length; size++) {
    await tab.send("Input.imeSetComposition", { text: word.slice(0, size), selectionStart: size, selectionEnd: size })
  }

  await tab.send("Input.insertText", { text: word })
  await tab.settle()
}

await withTab(async tab => {
  const name = () => tab.run(() => document.querySelector("input").value)
  await tab.visit("/?reef=1&draft=drawing")
  for (const text of ["Steps", " "]) await tab.fill("Name", text)
  assert.match((await tab.texts("main strong"))[0], /^The name is back to “Steps”/)

  // Each word that's composed over the whole name is one step, however many keys it took.
  for (const word of ["Cay", "Ledge"]) {
    await tab.selectAllIn("Name")
    await compose(tab, word)
  }

  await compose(tab, "s")
  for (const expected of ["Ledges", "Cay", "Steps", "My Reef"]) {
    assert.equal(await name(), expected)
    await tab.press("Undo")
  }
})
