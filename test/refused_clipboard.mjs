#!/usr/bin/env node
// Has the browser refuse to write to the clipboard, which a page test can't.
import assert from "node:assert/strict"
import { eventually, withTab } from "./lib/chromium.mjs"
import { drawSteps } from "./lib/drawer.mjs"

await withTab(async tab => {
  await tab.sendToBrowser("Browser.setPermission", { permission: { name: "clipboard-write" }, setting: "denied" })
  await tab.visit("/?reef=1&draft=drawing")
  await drawSteps(tab, "Steps")
  for (const label of ["Try it", "Medium swell from the west", "Share", "Copy address"]) await tab.press(label)
  await eventually(async () =>
    assert.deepEqual(await tab.texts("dialog [role=status]"), ["This browser wouldn't copy it, so copy it by hand."]))

  // The address that's left to copy is whole, since it opens the reef.
  const address = await tab.run(() => document.querySelector("dialog textarea").value)
  assert.ok(address.startsWith(tab.origin))
  await tab.visit(address)
  assert.deepEqual(await tab.texts("h2"), ["Drawn reef Steps"])
})
