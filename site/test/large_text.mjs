#!/usr/bin/env node
// With the browser's text at 150%, the page fits the window's width, and its words are still large.
import assert from "node:assert/strict"
import { withBrowser } from "./browser.mjs"

const route = [
  "Study photograph 1",
  "More plates",
  "Back to the sky",
  "Give my answer and unveil the sky",
  "Unveil it",
]

const windows = [[390, 800]]

// Whatever lies outside the window, its panel or its button, or has shrunk.
function faults() {
  const found = [], page = document.documentElement
  if (page.scrollWidth > page.clientWidth) found.push("the page scrolls sideways")

  const isShown = element => element.checkVisibility({ visibilityProperty: true })
  const parts = [...document.querySelectorAll("button, input, canvas, svg, i")]
    .filter(isShown)
    .map(element => ({
      name: element.ariaLabel ?? (element.id || element.innerText || element.tagName),
      holder: element.parentElement,
      box: element.getBoundingClientRect(),
    }))

  const texts = document.createTreeWalker(document.querySelector("main"), NodeFilter.SHOW_TEXT)
  for (let text; text = texts.nextNode();) {
    const holder = text.parentElement, name = text.data.trim()
    if (!name || !isShown(holder) || holder.closest("svg")) continue
    if (parseFloat(getComputedStyle(holder).fontSize) < 18) found.push(`"${name}" is small`)
    const range = document.createRange()
    range.selectNode(text)
    for (const box of range.getClientRects()) parts.push({ name, holder, box, isText: true })
  }

  for (const { name, holder, box } of parts) {
    if (box.left < -0.5 || box.right > page.clientWidth + 0.5) found.push(`"${name}" is cut off`)
    const frame = holder.closest("button, .panel, dialog")?.getBoundingClientRect() ?? box
    if (box.left < frame.left - 0.5 || box.right > frame.right + 0.5) found.push(`"${name}" sticks out`)
  }

  return found
}

await withBrowser(async open => {
  const found = new Set()
  const tab = await open([5, 3, 2])
  async function check() {
    for (const [width, height] of windows) {
      await tab.resize(width, height)
      await tab.frames()
      for (const fault of await tab.run(faults)) found.add(`at ${width} by ${height}, ${fault}`)
    }
  }

  await check()
  await tab.takeTwoPhotographs()
  await check()
  for (const button of route) {
    await tab.click(button)
    await check()
  }

  assert.deepEqual([...found], [])
}, ["--blink-settings=defaultFontSize=24"])
