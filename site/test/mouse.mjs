#!/usr/bin/env node
// The triangle and the dome follow the mouse while its main button is down, and at no other time.
import assert from "node:assert/strict"
import { withBrowser } from "./browser.mjs"

// Where a mixture's dot is in the window.
function dotOf(plates, columns) {
  const has = (dot, kind, shares) => +dot.style.getPropertyValue(`--${kind}-shares`) === shares
  const dots = [...document.querySelectorAll(".dot")]
  const box = dots.find(dot => has(dot, "plate", plates) && has(dot, "column", columns)).getBoundingClientRect()
  return { x: box.x + box.width / 2, y: box.y + box.height / 2 }
}

// Where the camera's frame is in the window.
function middleOfFrame() {
  const box = document.querySelector(".viewfinder circle").getBoundingClientRect()
  return { x: box.x + box.width / 2, y: box.y + box.height / 2 }
}

await withBrowser(async open => {
  const tab = await open([5, 3, 2])
  const mixture = () => tab.run(() => [...document.querySelectorAll(".kinds b")].map(b => b.innerText).join("/"))
  const aim = () => tab.run(() => document.querySelector("#aim").textContent)
  const dot = (plates, columns) => tab.run(dotOf, plates, columns)

  async function mouse(type, place, button = "left") {
    await tab.send("Input.dispatchMouseEvent", { type, button, clickCount: 1, ...place })
    await tab.settle()
  }

  await tab.aim(-60, 30)
  const sky = await tab.run(middleOfFrame)
  await tab.aim(24, 20)
  for (const place of [await dot(8, 0), sky]) {
    for (const type of ["mousePressed", "mouseReleased"]) await mouse(type, place, "right")
  }

  assert.deepEqual([await mixture(), await aim()], ["3/3/4", "24° right, 20° up"])

  await mouse("mousePressed", await dot(8, 0))
  assert.equal(await mixture(), "8/0/2")
  await mouse("mouseMoved", await dot(2, 6))
  assert.equal(await mixture(), "2/6/2")
  const top = await dot(0, 10)
  for (const type of ["mouseMoved", "mouseReleased"]) await mouse(type, { x: top.x, y: top.y - 100 })
  assert.equal(await mixture(), "0/10/0")
  await mouse("mouseMoved", await dot(5, 0), "none")
  assert.equal(await mixture(), "0/10/0")

  // If the keys are used while the button is down, letting go aims again, but doesn't mix again.
  await mouse("mousePressed", sky)
  await tab.aim(-56, 30)
  await mouse("mouseReleased", sky)
  assert.equal(await aim(), "60° left, 30° up")

  await mouse("mousePressed", await dot(5, 0))
  await tab.slide("Plates", 4)
  await mouse("mouseReleased", await dot(5, 0))
  assert.equal(await mixture(), "4/1/5")
})
