#!/usr/bin/env node
// After the unveiling, the sky under each caption is the sky of the cloud that it names.
//
// The style sheet decides which sky shows where, so this compares pictures of the screen. A cloud's
// true sky is taken from a game in which it's both the hidden cloud and the test cloud.
import assert from "node:assert/strict"
import { inEach, unveilButton, withBrowser } from "./browser.mjs"

const hidden = [10, 0, 0], test = [0, 6, 4]

// The horizon's smoothed edge and the dashed seam are left out.
const sides = {
  left: (x, y) => Math.hypot(x, y) < 0.98 && x < -0.02,
  right: (x, y) => Math.hypot(x, y) < 0.98 && x > 0.02,
}

// The captions that stand over the left half of the dome and the right. One alone is for both.
function captions() {
  const all = [...document.querySelectorAll(".captions b")]
  if (all.length === 1) return { left: all[0].textContent, right: all[0].textContent }

  const dome = document.querySelector("#sky").getBoundingClientRect()
  const middle = dome.x + dome.width / 2
  return {
    left: all.find(caption => caption.getBoundingClientRect().right < middle).textContent,
    right: all.find(caption => caption.getBoundingClientRect().left > middle).textContent,
  }
}

await withBrowser(async open => {
  const tabs = await Promise.all([open(hidden, test), open(hidden, hidden), open(test, test)])
  const [game, allHidden, allTest] = tabs

  async function skyOf(tab) {
    await tab.finishAnimations()
    return await tab.screenshot("#sky")
  }

  async function check(button, left, right, when) {
    await game.click(button)
    const said = await game.run(captions)
    assert.deepEqual(said, { left, right })

    const [shown, hiddenSky, testSky] = await inEach(tabs, skyOf)
    const skies = { "The hidden cloud": hiddenSky, "Your test cloud": testSky }
    for (const [side, isOnSide] of Object.entries(sides)) {
      assert(hiddenSky.differences(testSky, isOnSide) > 1000, "the two skies should differ")
      const wrong = shown.differences(skies[said[side]], isOnSide)
      assert.equal(wrong, 0, `${when}, "${button}" has ${wrong} wrong pixels on the ${side}`)
    }
  }

  async function checkEachButton(when) {
    await check("Half and half", "The hidden cloud", "Your test cloud", when)
    await check("Test", "Your test cloud", "Your test cloud", when)
    await check("Hidden", "The hidden cloud", "The hidden cloud", when)
  }

  await inEach(tabs, async tab => {
    await tab.setReducedMotion(false)
    await tab.click("Name the halos")
    await tab.click("Take photograph")
    await tab.click(unveilButton)
  })

  // Only the wrong answer is asked about. Its unveiling is then held halfway.
  await game.addStyle("#unveiled { animation-play-state: paused !important }")
  await game.click("Unveil it")
  await game.until(() => !!document.querySelector("#unveiled"))
  await game.run(() => { document.querySelector("#unveiled").getAnimations()[0].currentTime = 1500 })
  await check("Half and half", "The hidden cloud", "Your test cloud", "during the unveiling")
  await check("Test", "Your test cloud", "Your test cloud", "during the unveiling")
  await game.run(() => document.querySelector("#unveiled").getAnimations().forEach(it => it.finish()))
  await checkEachButton("after the unveiling")

  await inEach(tabs, tab => tab.slide("Sun height", 35))
  await inEach(tabs, tab => tab.setReducedMotion(true))
  await checkEachButton("under a higher sun, with reduced motion")

  await inEach(tabs, tab => tab.resize(390, 800))
  await checkEachButton("on a phone")
})
