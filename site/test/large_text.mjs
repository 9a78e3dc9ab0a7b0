#!/usr/bin/env node
// With the browser's text at 150%, the page fits the window's width, and its words are still large.
import assert from "node:assert/strict"
import { unveilAnyway, withBrowser } from "./browser.mjs"

const route = [
  "How to play",
  "Back to the sky",
  "Hint",
  "Study photograph 1",
  "Wider",
  "More plates",
  "Fewer tumbling",
  "Back to the sky",
  ...unveilAnyway,
  "Half and half",
  "Study photograph 2",
]

// These take in phones both ways up, and both sides of each change of layout.
const windows = [
  [320, 568], [360, 640], [390, 800], [430, 932], [480, 800], [520, 800], [800, 390],
  [768, 1024], [1104, 800], [1105, 800], [1681, 1050], [1920, 1080],
]

// Whatever lies outside the window, its panel or its button, covers something else, or has shrunk.
function faults() {
  const found = [], page = document.documentElement
  if (page.scrollWidth > page.clientWidth) found.push("the page scrolls sideways")

  const isShown = element => element.checkVisibility({ visibilityProperty: true })
  const parts = [...document.querySelectorAll("button, input, canvas, svg, i")]
    .filter(isShown)
    .map(element => ({
      name: element.ariaLabel ?? (element.id || element.innerText || element.tagName),
      element,
      holder: element.parentElement,
      box: element.getBoundingClientRect(),
    }))

  const texts = document.createTreeWalker(document.querySelector("main"), NodeFilter.SHOW_TEXT)
  for (let text; text = texts.nextNode();) {
    const holder = text.parentElement, name = text.data.trim()
    if (!name || !isShown(holder) || holder.closest("svg")) continue
    if (parseFloat(getComputedStyle(holder).fontSize) < 18) found.push(`"${name}" is small`)
    const range = document.createRange()
    range.selectNode(text)
    for (const box of range.getClientRects()) parts.push({ name, holder, box, isText: true })
  }

  for (const { name, holder, box } of parts) {
    if (box.left < -0.5 || box.right > page.clientWidth + 0.5) found.push(`"${name}" is cut off`)
    const frame = holder.closest("button, .panel, dialog")?.getBoundingClientRect() ?? box
    if (box.left < frame.left - 0.5 || box.right > frame.right + 0.5) found.push(`"${name}" sticks out`)
  }

  // A line's box is taller than its letters, so only its middle counts.
  const solid = parts.filter(part => part.isText || part.element.matches("button:not(.plain), input, i"))
  const middle = ({ box }) => box.top + box.height / 2
  for (const one of solid) {
    if (one.box.width < 4) found.push(`"${one.name}" is squeezed`)
    for (const other of solid) {
      if (one === other || one.element?.contains(other.holder) || other.element?.contains(one.holder)) continue
      if (one.holder.closest("dialog") !== other.holder.closest("dialog")) continue
      const isBeside = one.box.right < other.box.left + 1 || other.box.right < one.box.left + 1
      if (!isBeside && other.box.top < middle(one) && middle(one) < other.box.bottom) {
        found.push(`"${one.name}" and "${other.name}" overlap`)
      }
    }
  }

  return found
}

await withBrowser(async open => {
  const found = new Set()

  // A touch screen gets larger buttons.
  await Promise.all(["a mouse", "a touch screen"].map(async device => {
    const tab = await open([5, 3, 2])
    if (device === "a touch screen") await tab.addTouchScreen()
    await tab.setReducedMotion(false)
    async function check() {
      for (const [width, height] of windows) {
        await tab.resize(width, height)
        await tab.finishAnimations()
        for (const fault of await tab.run(faults)) found.add(`at ${width} by ${height} with ${device}, ${fault}`)
      }
    }

    await check()
    await tab.takeTwoPhotographs()
    await check()
    for (const button of route) {
      await tab.click(button)
      await check()
    }
  }))

  assert.equal(found.size, 0, `${found.size} faults:\n${[...found].sort().join("\n")}`)
}, ["--blink-settings=defaultFontSize=24"])
