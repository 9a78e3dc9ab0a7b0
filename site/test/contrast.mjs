#!/usr/bin/env node
// In a high-contrast theme, dark or light, the player can still see all that they judge by.
import assert from "node:assert/strict"
import { inEach, unveilAnyway, withBrowser } from "./browser.mjs"

const themes = ["dark", "light"]

// How much the screen changes when something is taken away.
async function contrastOf(tab, selector) {
  const shown = await tab.screenshot(selector, 2)
  const putBack = await tab.addStyle(`${selector} { visibility: hidden !important }`)
  const hidden = await tab.screenshot(selector, 2)
  await putBack()
  return shown.contrast(hidden)
}

// A meter's eight bars as the screen shows them, with # for one that's filled and o for an outline.
async function barsOf(tab, photograph, cloud) {
  const meter = `.album li:nth-child(${photograph}) [aria-label^=${cloud}]`
  const blank = (await tab.screenshot(".headings span:last-child", -0.5)).bytes[1]
  let bars = ""
  for (let bar = 1; bar <= 8; bar++) {
    const selector = `${meter} i:nth-of-type(${bar})`
    const isFilled = Math.abs((await tab.screenshot(selector)).brightness() - blank) > 200
    bars += isFilled ? "#" : await contrastOf(tab, selector) > 7 ? "o" : " "
  }

  return bars
}

// Numbers one of each sort of shape, label in a drawing, and empty box, and returns their names.
function numberMarks() {
  const sortOf = element => `${element.tagName}.${[...element.classList].join(".")}`
  const marks = new Map()
  for (const element of document.querySelectorAll("main *")) {
    delete element.dataset.mark
    const isMark = element.matches("svg *") ? !element.children.length : !element.childNodes.length
    if (!isMark || element.matches("input, br, button svg *")) continue
    if (!element.checkVisibility({ visibilityProperty: true })) continue
    const name = `${sortOf(element.parentNode)} > ${sortOf(element)} ${element.textContent}`
    if (!marks.has(name)) marks.set(name, element)
  }

  return [...marks].map(([name, element], number) => (element.dataset.mark = number, name))
}

// Each mark stands out about as well as in the page's own colors, or else well enough to be read.
// The sky and the prints don't change at all.
async function faultsOf(tabs, pictures) {
  const [names] = await inEach(tabs, tab => tab.run(numberMarks))
  const faults = []

  // The chart is left to its marks, since a thin line is smoothed differently when its bounds change.
  const putBack = await inEach(tabs, tab => tab.addStyle(".chart { display: none !important }"))
  for (const picture of pictures) {
    const [usual, ...forced] = await inEach(tabs, tab => tab.screenshot(picture))
    themes.forEach((theme, at) => {
      const changed = forced[at].differences(usual, (x, y) => Math.hypot(x, y) < 0.8)
      if (changed > 0) faults.push(`${picture} is recolored in the ${theme} theme`)
    })
  }

  await Promise.all(putBack.map(undo => undo()))
  for (const [number, name] of names.entries()) {
    const [usual, ...forced] = await inEach(tabs, tab => contrastOf(tab, `[data-mark="${number}"]`))
    themes.forEach((theme, at) => {
      if (forced[at] < Math.min(0.8 * usual, 4.5)) faults.push(`${name} is faint in the ${theme} theme`)
    })
  }

  return faults
}

await withBrowser(async open => {
  await Promise.all(themes.map(async theme => {
    const tab = await open([5, 3, 2])
    await tab.forceColors(theme)
    await tab.takeTwoPhotographs()
    const meters = []
    for (const photograph of [1, 2]) {
      for (const cloud of ["Hidden", "Test"]) meters.push(await barsOf(tab, photograph, cloud))
    }

    assert.deepEqual(meters, ["#####ooo", "#####ooo", "###ooooo", "####oooo"], `the ${theme} meters`)
    for (const mark of [".chosen", ".chart > text:nth-of-type(4)", ".chart > text:nth-of-type(5)"]) {
      assert(await contrastOf(tab, mark) > 7, `${mark} is faint in the ${theme} theme`)
    }
  }))
})

await withBrowser(async open => {
  const tabs = await Promise.all([null, ...themes].map(async theme => {
    const tab = await open([5, 3, 2])
    await tab.forceColors(theme)
    await tab.takeTwoPhotographs()
    return tab
  }))

  const faults = []
  for (const [buttons, pictures] of [
    [["Hint"], ["#sky", "#hidden-1", "#test-1"]],
    [["Study", "Wider", "More"], ["#large-print", "#only-plates"]],
    [[...unveilAnyway, "Half and half"], ["#sky"]],
  ]) {
    await inEach(tabs, tab => tab.click(...buttons))
    await inEach(tabs, tab => tab.finishAnimations())
    faults.push(...await faultsOf(tabs, pictures))
  }

  assert.deepEqual([...new Set(faults)], [])
})
