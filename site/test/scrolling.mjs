#!/usr/bin/env node
// Scrolling with a finger changes nothing but what's in sight, wherever the finger lands.
//
// The places come from the page itself, so a control that's added later is tried too.
import assert from "node:assert/strict"
import { setTimeout as sleep } from "node:timers/promises"
import { unveilButton, withBrowser } from "./browser.mjs"

// Where each swipe goes, from where it lands. None starts sideways, though one has a wobble that's
// too small to be a start.
const swipes = {
  "straight up": [[0, 0], [0, -20], [0, -60]],
  "down at a steep slant": [[0, 0], [-14, 15], [-56, 60]],
  "up at 45°": [[0, 0], [-15, -15], [-60, -60]],
  "down and then sideways": [[0, 0], [0, 20], [0, 40], [-90, 40]],
  "up after a wobble": [[0, 0], [-4, 0], [-4, -20], [-4, -60]],
}

// All that the player has set, as it's shown and as it's saved.
function settings() {
  const fields = [...document.querySelectorAll("input")].map(field => [field.value, field.checked])
  return JSON.stringify([document.body.innerText, fields, localStorage.game])
}

// Brings one of the things that a finger can set to the middle of the screen, and gives its box.
function bringIntoSight(number) {
  const all = [...document.querySelectorAll("input, [role=application], svg[role=img]")]
  const control = all.filter(it => it.checkVisibility({ visibilityProperty: true }))[number]
  if (!control) return null
  control.scrollIntoView({ block: "center" })
  return { name: control.ariaLabel ?? control.type, ...control.getBoundingClientRect().toJSON() }
}

async function comeToRest(tab) {
  const scrolled = () => tab.run(() => scrollY)
  for (let before; before !== (before = await scrolled());) await tab.settle()
}

async function sweep(tab, screen) {
  const faults = []
  for (let number = 0; await tab.run(bringIntoSight, number); number++) {
    for (const [turn, [way, steps]] of Object.entries(swipes).entries()) {
      const box = await tab.run(bringIntoSight, number)
      const x = Math.round(box.x + box.width * [0.95, 0.3, 0.8, 0.6, 0.1][turn])
      const y = Math.round(box.y + box.height * [0.5, 0.1, 0.5, 0.9, 0.5][turn])
      await tab.settle()
      const [before, from] = [await tab.run(settings), await tab.run(() => scrollY)]
      let isKept = true
      for (const [at, [right, down]] of steps.entries()) {
        await tab.touch(at === 0 ? "touchStart" : "touchMove", [x + right, y + down])
        isKept &&= await tab.run(settings) === before
      }

      // A finger that pauses before it's lifted leaves the page still.
      await sleep(120)
      await tab.touch("touchEnd")
      await comeToRest(tab)
      isKept &&= await tab.run(settings) === before
      const fault = `${screen}, a swipe ${way} from "${box.name}"`
      if (!isKept) faults.push(`${fault} changed something`)
      if (await tab.run(() => scrollY) === from) faults.push(`${fault} didn't scroll`)
    }
  }

  return faults
}

function middleOf(selector, isBroughtIntoSight) {
  const element = document.querySelector(selector)
  if (isBroughtIntoSight) element.scrollIntoView({ block: "center" })
  const { x, y, width, height } = element.getBoundingClientRect()
  return [x + width / 2, y + height / 2]
}

// Flicks the page, and stops it with a finger. A busy machine may need several tries to be in time.
async function isKeptByStoppingGlide(tab, selector) {
  for (let tries = 0; tries < 20; tries++) {
    await tab.run(middleOf, selector, true)
    await comeToRest(tab)
    const before = await tab.run(settings)
    await tab.run(() => {
      window.heard = []
      window.hear ??= event => heard.push(event)
      for (const type of ["touchstart", "scrollend"]) document.addEventListener(type, hear)
    })

    await tab.touch("touchStart", [5, 500])
    for (const y of [480, 460, 440, 420]) await tab.touch("touchMove", [5, y])
    await tab.touch("touchEnd")
    const [x, y] = await tab.run(middleOf, selector)
    await tab.touch("touchStart", [x, Math.max(y - 30, 0)])
    await tab.touch("touchEnd")
    await comeToRest(tab)
    const wasInTime = await tab.run(selector => {
      return heard[1].type === "touchstart" && !!heard[1].target.closest(selector)
    }, selector)

    if (wasInTime) return await tab.run(settings) === before
  }

  throw new Error("the page was never caught gliding")
}

await withBrowser(async open => {
  async function openPhone(...buttons) {
    const tab = await open([5, 3, 2], [5, 3, 2])
    await tab.addTouchScreen()
    await tab.resize(390, 800)

    // This leaves room to scroll either way from anywhere.
    await tab.addStyle("body { padding-block: 50vh }")
    await tab.click("Take photograph", ...buttons)
    return tab
  }

  const screens = {
    "in the game": [],
    "at the light table": ["Study"],
    "at the ending": [unveilButton],
  }

  const sweeps = Object.entries(screens).map(async ([screen, buttons]) => {
    return await sweep(await openPhone(...buttons), screen)
  })

  assert.deepEqual((await Promise.all(sweeps)).flat(), [])

  const tab = await openPhone()
  for (const selector of ["#sky", "#mixtures"]) {
    assert(await isKeptByStoppingGlide(tab, selector), `stopping a glide on ${selector} changed something`)

    // A pen may be about to scroll, too.
    const before = await tab.run(settings)
    const [x, y] = await tab.run(middleOf, selector, true)
    const pen = { pointerType: "pen", button: "left", clickCount: 1, x: x - 40, y }
    await tab.send("Input.dispatchMouseEvent", { type: "mousePressed", ...pen })
    assert.equal(await tab.run(settings), before, `a pen changed something as it landed on ${selector}`)
    await tab.send("Input.dispatchMouseEvent", { type: "mouseReleased", ...pen })
    assert.notEqual(await tab.run(settings), before, `a pen's tap on ${selector} did nothing`)
  }

  // Two fingers pan and zoom, whichever way they go.
  for (const selector of ["[aria-label='Sun height']", "#mixtures"]) {
    const before = await tab.run(settings)
    const [x, y] = await tab.run(middleOf, selector, true)
    await tab.touch("touchStart", [x + 30, y], [x - 30, y])
    for (const gap of [50, 70]) await tab.touch("touchMove", [x + gap, y], [x - gap, y])
    await tab.touch("touchEnd")
    assert.equal(await tab.run(settings), before, `a pinch on ${selector} changed something`)
    await tab.send("Emulation.resetPageScaleFactor")
  }
})
