#!/usr/bin/env node
// A button does its own job and nothing else, however it's pressed.
//
// One game for each way of pressing goes through every button that the page has. After each press,
// they all have to agree with a game whose buttons get a bare click event, and no other input.
import assert from "node:assert/strict"
import { inEach, unveilAnyway, unveilButton, withBrowser, withheld } from "./browser.mjs"

const route = [
  "Try again",
  "How to play",
  "Back to the sky",
  "Hint",
  "Take photograph",
  "Show this on the sky",
  "Study",
  "More",
  "Fewer",
  "Remove More than 3 plates",
  "Remove Fewer than 3 plates",
  "Blink",
  "Test",
  "Hidden",
  "Back to the sky",
  unveilButton,
  "Keep looking",
  ...unveilAnyway,
  "Half and half",
  "Test",
  "Hidden",
  "Watch a new sky",
]

// Each of these presses the button that has the focus.
const ways = {
  "a bare click": tab => tab.run(() => document.activeElement.click()),
  "a held Enter": tab => tab.holdEnter(),
  "the mouse": tab => tab.mouseClick(":focus"),
}

// Gives one button the focus, and returns the names of them all.
function focusOn(name) {
  const buttons = [...document.querySelectorAll("button")]
  const names = buttons.map(button => button.title || button.textContent.trim() || button.ariaLabel)
  buttons[names.indexOf(name)].focus()
  return names
}

// A blinking caption may be caught at either of its turns.
function words() {
  const isBlinking = document.querySelector("#viewer [aria-pressed=true]")?.textContent === "Blink"
  const text = document.body.innerText
  return isBlinking ? text.replace(/The hidden cloud|Your test cloud/, "Each cloud in turn") : text
}

await withBrowser(async open => {
  const tabs = await Promise.all(Object.keys(ways).map(() => open([10, 0, 0])))

  withheld.add(".wasm")
  await inEach(tabs, tab => tab.send("Page.reload"))
  await inEach(tabs, tab => tab.until(() => !!document.querySelector(".progress button")))
  withheld.clear()

  for (const name of route) {
    const [names] = await inEach(tabs, tab => tab.run(focusOn, name))
    assert.deepEqual(names.filter(other => !route.includes(other)), [], "a button is never pressed")

    await inEach(tabs, (tab, at) => Object.values(ways)[at](tab))
    await inEach(tabs, tab => tab.settle())
    const pages = await inEach(tabs, tab => tab.run(words))
    Object.keys(ways).forEach((way, at) => {
      assert.equal(pages[at], pages[0], `${way} on "${name}" does something else`)
    })
  }
})
