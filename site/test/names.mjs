#!/usr/bin/env node
// In "Half and half", each name points into a half whose cloud makes that halo, and can be read.
//
// This tries every height of the sun, with each kind in one cloud, the other or both.
import assert from "node:assert/strict"
import { unveilAnyway, withBrowser } from "./browser.mjs"

const kinds = ["plates", "columns", "tumbling"]
const clouds = [[10, 0, 0], [0, 10, 0], [0, 0, 10], [5, 5, 0], [5, 0, 5], [0, 5, 5], [3, 3, 4]]
const endings = clouds
  .flatMap(left => clouds.map(right => ({ left, right })))
  .filter(({ left, right }) => kinds.every((_, kind) => left[kind] + right[kind] > 0))

// Changes the unveiled game's two clouds, as if another tab had saved it.
async function setClouds(kinds, { left, right }) {
  const named = cloud => Object.fromEntries(kinds.map((kind, at) => [kind, cloud[at]]))
  const game = { ...JSON.parse(localStorage.game), hidden: named(left), test_cloud: named(right) }
  const newValue = localStorage.game = JSON.stringify(game)
  dispatchEvent(new StorageEvent("storage", { key: "game", newValue, storageArea: localStorage }))
  const shown = () => [...document.querySelectorAll(".recipe")].map(it => it.innerText.match(/\d+/g))
  while (`${shown()}` !== `${left},${right}`) await new Promise(requestAnimationFrame)
  const halves = [...document.querySelectorAll("button")].find(it => it.innerText === "Half and half")
  halves.click()
  await new Promise(requestAnimationFrame)
}

// Each name, with points along its line from the halo, in the drawing's units from its middle.
function names() {
  return [...document.querySelectorAll(".name")].map(name => {
    const [path, text] = name.children, { x, y, width, height } = text.getBBox()
    const line = Array.from({ length: 9 }, (_, step) => {
      const { x, y } = path.getPointAtLength(path.getTotalLength() * step / 8)
      return { x, y, width: 0, height: 0 }
    })

    const [, kind] = name.className.baseVal.match(/kind-([a-z]+)/)
    return { title: text.textContent, kind, line, box: { x, y, width, height } }
  })
}

const overlap = (a, b) =>
  a.x < b.x + b.width && b.x < a.x + a.width && a.y < b.y + b.height && b.y < a.y + a.height

// `usual` is how the names lie when both clouds have every kind.
function faultOf(name, all, usual, ending) {
  const kind = kinds.indexOf(name.kind), [point] = name.line
  const before = usual.find(other => other.title === name.title)
  if (ending.left[kind] > 0 && ending.right[kind] > 0 || before.line[0].x === 0) {
    return JSON.stringify(name) === JSON.stringify(before) ? null : "has moved"
  }

  const side = ending.left[kind] > 0 ? -1 : 1
  if (point.x * side < 0) return "points into the half that lacks it"
  if (point.x !== side * Math.abs(before.line[0].x) || point.y !== before.line[0].y) return "misses its halo"
  if (name.box.x * side < 0 || (name.box.x + name.box.width) * side < 0) return "isn't on its half"
  const covered = all.find(other => {
    return other !== name && [name.box, ...name.line].some(part => overlap(part, other.box))
  })

  return covered && `covers "${covered.title}"`
}

await withBrowser(async open => {
  const faults = []
  await Promise.all([1280, 390].map(async width => {
    const tab = await open([3, 3, 4])
    await tab.resize(width, 800)
    await tab.setReducedMotion(true)
    await tab.click(...unveilAnyway)

    for (let sun = 5; sun <= 65; sun += 5) {
      const namesIn = async ending => {
        await tab.run(setClouds, kinds, ending)
        return await tab.run(names)
      }

      await tab.slide("Sun height", sun)
      const usual = await namesIn({ left: [3, 3, 4], right: [3, 3, 4] })
      for (const ending of endings) {
        const all = await namesIn(ending)
        assert(all.length >= 4 && all.length === usual.length, `names are missing at ${sun}°`)
        for (const name of all) {
          const fault = faultOf(name, all, usual, ending)
          const when = `${ending.left} beside ${ending.right} at ${sun}°, ${width} wide`
          if (fault) faults.push(`${when}: "${name.title}" ${fault}`)
        }
      }
    }
  }))

  assert.equal(faults.length, 0, `${faults.length} faults, such as\n${faults.slice(0, 10).join("\n")}`)
})
