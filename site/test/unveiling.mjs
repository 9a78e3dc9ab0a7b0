#!/usr/bin/env node
// The hidden sky opens outward from the sun, and nothing but a thin rim marks a right answer's.
import assert from "node:assert/strict"
import { withBrowser } from "./browser.mjs"

const cloud = [5, 3, 2]

// Where the sun is at 20°, on a dome of radius 1, and how wide the rim may be.
const sun = { x: 0, y: 0.5977 }
const thin = 0.012

const fromSun = (x, y) => Math.hypot(x - sun.x, y - sun.y)

// The horizon's smoothed edge is left out.
const isSky = (x, y) => Math.hypot(x, y) < 0.98

await withBrowser(async open => {
  const tab = await open(cloud)
  await tab.setReducedMotion(false)
  await tab.holdAnimations()
  await tab.mix(cloud)
  await tab.click("Take photograph")
  await tab.click("Give my answer and unveil the sky")

  async function sky(button) {
    await tab.click(button)
    await tab.finishAnimations()
    return await tab.screenshot("#sky")
  }

  const testSky = await sky("Test")
  for (const part of [0, 0.1, 0.25, 0.5, 0.75, 0.9, 1]) {
    await tab.goToMoment(part)
    const rim = (await sky("Hidden")).compare(testSky, isSky).filter(pixel => pixel.gap > 0)
    const reaches = rim.map(({ x, y }) => fromSun(x, y)).sort((a, b) => a - b)
    const width = rim.length > 0 ? reaches.at(-1) - reaches[0] : 0
    assert(width < thin, `at ${part} of the unveiling, ${rim.length} pixels differ from "Test"`)
  }
})
