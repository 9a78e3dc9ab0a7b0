#!/usr/bin/env node
// In a high-contrast theme, dark or light, the player can still see all that they judge by.
import assert from "node:assert/strict"
import { withBrowser } from "./browser.mjs"

const themes = ["dark", "light"]

// How much the screen changes when something is taken away.
async function contrastOf(tab, selector) {
  const shown = await tab.screenshot(selector, 2)
  const putBack = await tab.addStyle(`${selector} { visibility: hidden !important }`)
  const hidden = await tab.screenshot(selector, 2)
  await putBack()
  return shown.contrast(hidden)
}

// A meter's eight bars as the screen shows them, with # for one that's filled and o for an outline.
async function barsOf(tab, photograph, cloud) {
  const meter = `.album li:nth-child(${photograph}) [aria-label^=${cloud}]`
  const blank = (await tab.screenshot(".headings span:last-child", -0.5)).bytes[1]
  let bars = ""
  for (let bar = 1; bar <= 8; bar++) {
    const selector = `${meter} i:nth-of-type(${bar})`
    const isFilled = Math.abs((await tab.screenshot(selector)).brightness() - blank) > 200
    bars += isFilled ? "#" : await contrastOf(tab, selector) > 7 ? "o" : " "
  }

  return bars
}

await withBrowser(async open => {
  await Promise.all(themes.map(async theme => {
    const tab = await open([5, 3, 2])
    await tab.forceColors(theme)
    await tab.takeTwoPhotographs()
    const meters = []
    for (const photograph of [1, 2]) {
      for (const cloud of ["Hidden", "Test"]) meters.push(await barsOf(tab, photograph, cloud))
    }

    assert.deepEqual(meters, ["#####ooo", "#####ooo", "###ooooo", "####oooo"], `the ${theme} meters`)
    for (const mark of [".chosen", ".chart > text:nth-of-type(4)", ".chart > text:nth-of-type(5)"]) {
      assert(await contrastOf(tab, mark) > 7, `${mark} is faint in the ${theme} theme`)
    }
  }))
})
