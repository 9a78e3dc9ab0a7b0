#!/usr/bin/env node
// If the ray tracer can't be loaded, the page says so, and the game goes on once it can be.
import assert from "node:assert/strict"
import { withBrowser, withheld } from "./browser.mjs"

await withBrowser(async open => {
  const tab = await open([3, 5, 2])
  await tab.click("Take photograph")
  const before = await tab.canvases()

  withheld.add(".wasm")
  await tab.send("Page.reload")
  await tab.until(() => document.body?.innerText.includes("The ray tracer couldn't be loaded."))

  withheld.clear()
  const frame = await tab.viewfinder()
  await tab.mouseClick(".progress button")
  assert.deepEqual(await tab.viewfinder(), frame, `"Try again" shouldn't move the camera`)

  const after = await tab.canvases()
  for (const id of ["dome", "hidden-1", "test-1"]) {
    assert.equal(after.get(id).differences(before.get(id)), 0, `#${id} should be as it was`)
  }
})
