#!/usr/bin/env node
// What the player judges by looks as it should: the photographs and their outlines, the meters and
// the triangle.
import assert from "node:assert/strict"
import { withBrowser } from "./browser.mjs"

const hidden = [3, 5, 2]

// Each of these has a halo off its middle, so that a print that's turned or flipped wouldn't match.
const patches = [[-26, 26], [10, 44], [124, 16], [-172, 24], [-16, 70]]

const mean = numbers => numbers.reduce((sum, number) => sum + number) / numbers.length

await withBrowser(async open => {
  const tab = await open(hidden, hidden)
  const dome = async () => (await tab.canvases()).get("dome")
  const bare = await dome()

  // With the right mixture, a photograph melts into the sky. It's been resampled twice, so its
  // pixels are about one level out, and up to 30 on the edge of the sharpest arc.
  for (const [bearing, height] of patches) {
    await tab.aim(bearing, height)
    await tab.click("Take photograph")
    const frame = await tab.viewfinder()
    const isIn = (x, y) => Math.hypot(x - frame.x, y - frame.y) < frame.radius
    const gaps = (await dome()).gaps(bare, isIn)
    const [usual, worst] = [mean(gaps), Math.max(...gaps)]
    assert(usual < 1.5 && worst < 40, `at ${bearing}°, ${height}° it's out by ${usual}, up to ${worst}`)
  }

  await tab.click("Hint")
  await tab.finishAnimations()
  const brightness = async selector => (await tab.screenshot(selector)).brightness()
  for (const [on, off] of [[".lit", ".meter i:not(.lit)"], [".dot:not(.ruled-out)", ".ruled-out"]]) {
    assert(await brightness(on) > 2 * await brightness(off), `${on} should outshine ${off}`)
  }

  // A mixture that goes against a note is a ring with nothing in it.
  const noted = await open(hidden)
  await noted.click("Take photograph", "Study", "More")
  const solid = await noted.screenshot(".dot:not(.hollow)"), hollow = await noted.screenshot(".hollow")
  assert(solid.brightness() > 2 * hollow.brightness(), "a hollow dot should be dark in its middle")
  const stroke = await noted.run(() => getComputedStyle(document.querySelector(".hollow")).stroke)
  assert.notEqual(stroke, "none", "a hollow dot should still be seen")

  // A mirror image's outline is empty, dashed where a photograph's is solid, and unlike the hint's.
  const early = await open(hidden)
  await early.click("Take photograph", "Hint")
  const styleOf = ring => early.run(ring => {
    const style = getComputedStyle(document.querySelector(`.chart .${ring}`))
    const [width, isDashed] = [parseFloat(style.strokeWidth), style.strokeDasharray !== "none"]
    return { fill: style.fill, stroke: style.stroke, width, isDashed }
  }, ring)

  const [outline, border, hint] = await Promise.all(["mirror", "border", "hint"].map(styleOf))
  assert(outline.fill === "none" && outline.isDashed && !border.isDashed)
  assert(![hint.stroke, "none"].includes(outline.stroke) && outline.width < hint.width / 2)
})
