#!/usr/bin/env node
// The hidden sky opens outward from the sun, with a thin bright rim at its edge.
//
// A right answer shows the rim and nothing else. A wrong one shows where the opening's edge is.
import assert from "node:assert/strict"
import { unveilAnyway, unveilButton, withBrowser } from "./browser.mjs"

const hidden = [5, 3, 2], wrongAnswer = [0, 10, 0]

// Where the sun is at 20°, on a dome of radius 1, and how wide the rim may be.
const sun = { x: 0, y: 0.5977 }
const thin = 0.012

const fromSun = (x, y) => Math.hypot(x - sun.x, y - sun.y)

// The horizon's smoothed edge is left out.
const isSky = (x, y) => Math.hypot(x, y) < 0.98

// How far from the sun the pixels that differ are, and how many of them differ brightly.
function ringBetween(one, other) {
  const pixels = one.compare(other, isSky).filter(pixel => pixel.gap > 0)
  const reaches = pixels.map(({ x, y }) => fromSun(x, y)).sort((a, b) => a - b)
  const bright = pixels.filter(pixel => pixel.gap > 128).length
  return { inner: reaches[0], outer: reaches.at(-1), bright }
}

async function sky(tab, button) {
  await tab.click(button)
  await tab.finishAnimations()
  return await tab.screenshot("#sky")
}

await withBrowser(async open => {
  async function unveil(answer, isReduced) {
    const tab = await open(hidden)
    await tab.setReducedMotion(isReduced)
    await tab.holdAnimations()
    await tab.click("Name the halos")
    await tab.mix(answer)
    await tab.click("Take photograph")
    await (answer === hidden ? tab.click(unveilButton) : tab.click(...unveilAnyway))
    await tab.until(() => !!document.querySelector("#unveiled"))
    return tab
  }

  const games = [unveil(hidden, false), unveil(wrongAnswer, false), unveil(hidden, true)]
  const [right, wrong, still] = await Promise.all(games)
  const [hiddenSky, wrongSky] = [await sky(right, "Test"), await sky(wrong, "Test")]
  const halves = await sky(still, "Half and half")

  // Each moment visits the other skies too, which mustn't put the rim out of step.
  let reached = 0
  for (const part of [0, 0.1, 0.25, 0.5, 0.75]) {
    const when = `at ${part} of the unveiling`
    for (const tab of [right, wrong]) await tab.goToMoment(part)
    assert.equal((await sky(right, "Test")).differences(hiddenSky, isSky), 0, `"Test" ${when}`)
    assert.equal((await sky(right, "Half and half")).differences(halves, isSky), 0, `halves ${when}`)

    const { inner, outer, bright } = ringBetween(await sky(right, "Hidden"), hiddenSky)
    if (part === 0 && outer === undefined) continue
    assert(outer - inner < thin, `${when}, more than a thin rim differs from "Test"`)
    assert(outer > reached, `${when}, the rim hasn't moved outward`)
    reached = outer
    if (part < 0.25) continue

    assert(bright > 100, `${when}, the rim can't be seen`)
    const opening = await sky(wrong, "Hidden")
    const isInside = (x, y) => isSky(x, y) && fromSun(x, y) < inner - thin
    const isOutside = (x, y) => isSky(x, y) && fromSun(x, y) > outer + thin
    assert.equal(opening.differences(hiddenSky, isInside), 0, `${when}, the rim is ahead`)
    assert.equal(opening.differences(wrongSky, isOutside), 0, `${when}, the rim is behind`)
  }

  // The rim has run off the dome a little before the end, and no button brings it back.
  for (const part of [0.9, 1]) {
    await right.goToMoment(part)
    for (const button of ["Hidden", "Test", "Hidden"]) {
      const left = (await sky(right, button)).differences(hiddenSky, isSky)
      assert.equal(left, 0, `at ${part} of the unveiling, "${button}" has a rim`)
    }
  }

  await still.click("Hidden")
  const motions = () => document.querySelector("#sky").getAnimations({ subtree: true }).length
  assert.equal(await still.run(motions), 0, "the sky is animated in spite of reduced motion")
  assert.equal((await sky(still, "Hidden")).differences(hiddenSky, isSky), 0, "a still sky has a rim")
})
