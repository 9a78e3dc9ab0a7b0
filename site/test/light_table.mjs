#!/usr/bin/env node
// The light table shows the album's own prints, and treats the two clouds alike to the last pixel.
import assert from "node:assert/strict"
import { unveilButton, withBrowser } from "./browser.mjs"

const hidden = [5, 3, 2]

await withBrowser(async open => {
  const tab = await open(hidden)
  await tab.resize(1440, 900)
  await tab.setReducedMotion(false)
  await tab.holdAnimations()
  await tab.click("Take photograph")
  await tab.click("Study")

  for (const [choice, id] of [["Hidden", "hidden-1"], ["Test", "test-1"]]) {
    await tab.click(choice)
    const prints = await tab.canvases()
    assert.equal(prints.get("large-print").differences(prints.get(id)), 0, `"${choice}" isn't #${id}`)

    await tab.click("Wider")
    const middle = (await tab.canvases()).get("large-print").middleHalf()
    const wrong = middle.differences(prints.get(id), (x, y) => Math.hypot(x, y) < 1)
    assert.equal(wrong, 0, `under "${choice}", the ring doesn't hold #${id}`)
    await tab.click("Wider")
  }

  async function screenUnder(choice) {
    await tab.click(choice)
    return await tab.screenshot("#large-print")
  }

  const differences = async () => (await screenUnder("Hidden")).differences(await screenUnder("Test"))
  assert(await differences() > 1000, "a wrong mixture should show")
  await tab.mix(hidden)
  for (const width of ["usual", "wide"]) {
    if (width === "wide") await tab.click("Wider")
    for (const stops of [-2, -1, 0, 1, 2]) {
      await tab.slide("Exposure", stops)
      assert.equal(await differences(), 0, `the right mixture's ${width} print looks wrong at ${stops} stops`)
    }
  }

  // Coming back from the table doesn't play the unveiling again.
  await tab.click(unveilButton)
  await tab.goToMoment(1)
  const sky = await tab.screenshot("#sky")
  await tab.click("Study")
  await tab.click("Back to the sky")
  assert.equal(sky.differences(await tab.screenshot("#sky")), 0, "the dome came back changed")
})
