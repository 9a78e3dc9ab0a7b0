#!/usr/bin/env node
// After the browser loses its pictures and restores them, each is as it was, pixel for pixel.
//
// This crashes Chromium's GPU process, which takes the canvases of every tab with it.
import assert from "node:assert/strict"
import { inEach, unveilAnyway, withBrowser } from "./browser.mjs"

// Reading a canvas's pixels in place would move it off the GPU.
function pictures() {
  return [...document.querySelectorAll("canvas")].map(canvas => [canvas.id, canvas.toDataURL()])
}

function listen() {
  window.awaited = new Set(document.querySelectorAll("canvas"))
  window.replays = 0
  document.addEventListener("contextrestored", event => awaited.delete(event.target), true)
  document.addEventListener("animationstart", () => replays++)
}

// `named` has a name for each tab.
async function checkReset(named) {
  const tabs = Object.values(named)
  const words = () => document.body.innerText + localStorage.game
  await inEach(tabs, tab => tab.finishAnimations())
  const [before, said] = [await inEach(tabs, tab => tab.run(pictures)), await inEach(tabs, tab => tab.run(words))]
  await inEach(tabs, tab => tab.run(listen))
  await tabs[0].send("Browser.crashGpuProcess")
  await inEach(tabs, tab => tab.until(() => awaited.size === 0))
  await inEach(tabs, tab => tab.frames())

  const after = await inEach(tabs, tab => tab.run(pictures))
  const changed = Object.keys(named).flatMap((name, at) => {
    const now = new Map(after[at])
    return before[at].filter(([id, png]) => now.get(id) !== png).map(([id]) => `#${id} ${name}`)
  })

  assert.deepEqual(changed, [])
  assert.deepEqual(await inEach(tabs, tab => tab.run(words)), said)
  assert.equal(Math.max(...await inEach(tabs, tab => tab.run(() => replays))), 0, "an animation played again")
}

await withBrowser(async open => {
  const tab = await open([5, 3, 2])
  await tab.setReducedMotion(false)
  await tab.takeTwoPhotographs()
  await checkReset({ "in the game": tab })

  await tab.click("Study photograph 1", "Test", "Wider")
  await tab.slide("Exposure", -1)
  await checkReset({ "at the light table": tab })

  await tab.click(...unveilAnyway, "Half and half")
  await checkReset({ "at the ending": tab })

  // A picture may be out of sight, or left over from before the sun was moved.
  const tabs = {}
  for (const [name, buttons] of Object.entries({
    "in the game": [],
    "under a wide print": ["Study", "Wider"],
    "at the ending": unveilAnyway,
    "under the ending's table": [...unveilAnyway, "Test", "Study"],
  })) {
    const tab = tabs[name] = await open([1, 7, 2])
    await tab.takeTwoPhotographs()
    await tab.click(...buttons)
    await tab.run(() => { Worker.prototype.postMessage = () => {} })
  }

  await checkReset(tabs)
  for (const tab of Object.values(tabs)) {
    await tab.run(() => {
      const sun = document.querySelector("[aria-label='Sun height']")
      sun.value = 65
      sun.dispatchEvent(new Event("input", { bubbles: true }))
    })

    await tab.until(() => !!document.querySelector(".waiting"))
  }

  await checkReset(Object.fromEntries(Object.entries(tabs).map(([name, tab]) => [`${name}, tracing`, tab])))
}, ["--disable-gpu-process-crash-limit"])

// At the third crash, Chromium gives up on a GPU. What it draws with then blends a little differently.
await withBrowser(async open => {
  const tab = await open([5, 3, 2])
  await tab.setReducedMotion(true)
  await tab.takeTwoPhotographs()
  for (const crash of [1, 2, 3]) await checkReset({ [`after crash ${crash} of a GPU`]: tab })
}, ["--use-angle=swiftshader", "--ignore-gpu-blocklist", "--enable-gpu-rasterization"])
