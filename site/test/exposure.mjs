#!/usr/bin/env node
// Wherever the two clouds are side by side, the screen gives them the same exposure.
//
// The mixture is right, so any difference is the style sheets' doing. Each animation is held at
// several moments.
import assert from "node:assert/strict"
import { withBrowser } from "./browser.mjs"

const cloud = [3, 5, 2]

// Each pair of canvases has a style that puts the test cloud's in the hidden cloud's place.
const prints = { hidden: "#hidden-1", test: "#test-1", swap: "#test-1 { order: -1 }" }
const skies = { hidden: "#unveiled", test: "#dome", swap: "#unveiled { visibility: hidden }" }

await withBrowser(async open => {
  const tab = await open(cloud, cloud)
  await tab.setReducedMotion(false)
  await tab.holdAnimations()

  // Shows the test cloud's canvas where the hidden cloud's was, and expects no change.
  async function compare({ hidden, test, swap }, when) {
    await tab.finishAnimations()
    const before = await tab.screenshot(hidden)
    const swapBack = await tab.addStyle(swap)
    const after = await tab.screenshot(test)
    await swapBack()

    // The smoothed rim is left out.
    const wrong = before.differences(after, (x, y) => Math.hypot(x, y) < 0.95)
    assert.equal(wrong, 0, `${hidden} and ${test} differ ${when}`)
  }

  await tab.click("Take photograph")
  await tab.click("Give my answer and unveil the sky")
  await tab.click("Half and half")

  for (const part of [0.1, 0.5, 0.9, 1]) {
    await tab.goToMoment(part)
    await compare(prints, `at ${part} of the developing`)
    await compare(skies, `at ${part} of the unveiling`)
  }

  // This is how the dome is dimmed while another height of the sun is traced.
  await tab.run(() => document.querySelector("#sky").classList.add("waiting"))
  await compare(skies, "while it waits for the tracer")
})
