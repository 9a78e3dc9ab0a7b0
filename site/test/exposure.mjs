#!/usr/bin/env node
// The screen gives the two clouds the same exposure, whichever sky is chosen, at every moment.
//
// The mixture is right, so any difference is the style sheets' doing. Each animation is held at
// several moments, under every button that chooses a sky.
import assert from "node:assert/strict"
import { unveilButton, withBrowser } from "./browser.mjs"

const cloud = [3, 5, 2]

// Each pair of canvases has a style that puts the test cloud's in the hidden cloud's place.
const prints = { hidden: "#hidden-1", test: "#test-1", swap: "#test-1 { order: -1 }" }
const skies = { hidden: "#unveiled", test: "#dome", swap: "#unveiled { visibility: hidden }" }

await withBrowser(async open => {
  const tab = await open(cloud, cloud)
  await tab.setReducedMotion(false)
  await tab.holdAnimations()

  // Shows the test cloud's canvas where the hidden cloud's was, and expects no change.
  async function compare({ hidden, test, swap }, when) {
    await tab.finishAnimations()
    const before = await tab.screenshot(hidden)
    const swapBack = await tab.addStyle(swap)
    const after = await tab.screenshot(test)
    await swapBack()

    // The smoothed rim is left out.
    const wrong = before.differences(after, (x, y) => Math.hypot(x, y) < 0.95)
    assert.equal(wrong, 0, `${hidden} and ${test} differ ${when}`)
  }

  await tab.click("Take photograph")
  await tab.click(unveilButton)
  const choices = await tab.run(() => {
    return [...document.querySelectorAll(".segmented button")].map(button => button.textContent)
  })

  assert(choices.includes("Hidden"), "the buttons that choose a sky weren't found")
  for (const part of [0, 0.1, 0.3, 0.5, 0.7, 0.9, 1]) {
    await tab.goToMoment(part)
    await compare(prints, `at ${part} of the developing`)
    for (const choice of choices) {
      await tab.click(choice)
      await compare(skies, `in "${choice}", at ${part} of the unveiling`)

      // This is how the dome is dimmed while another height of the sun is traced.
      const toggleWaiting = () => document.querySelector("#sky").classList.toggle("waiting")
      await tab.run(toggleWaiting)
      await compare(skies, `in "${choice}", at ${part} of the unveiling, while it's dimmed`)
      await tab.run(toggleWaiting)
    }
  }
})
