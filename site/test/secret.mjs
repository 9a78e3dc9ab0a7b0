#!/usr/bin/env node
// Before the unveiling, the page shows nothing of the hidden cloud but what's in its photographs.
//
// The same game is played against three hidden clouds, each of which lacks a different kind. After
// every move, the three pages have to be the same in all their markup, and in every pixel that
// isn't in a photograph. Another game is played against two clouds, with notes that are right for
// one and wrong for the other.
import assert from "node:assert/strict"
import { inEach, unveilButton, withBrowser } from "./browser.mjs"

const clouds = [[0, 5, 5], [5, 0, 5], [5, 5, 0]]

// The meter reads the three clouds alike in these patches, so only the prints may tell them apart.
const lowPatches = [[0, 58], [-16, 22], [170, 18]]
const highPatches = [[0, 70], [-12, 26], [180, 40]]

// A photograph's edge is smoothed into the pixels that it runs through.
const margin = 1 / 352

// Where the photograph lies in a wide print.
const ring = { x: 0, y: 0, radius: 0.5 }

function markup() {
  const fields = [...document.querySelectorAll("input")].map(field => [field.value, field.checked])
  const tags = document.documentElement.outerHTML.split(/(?=<)/)
  return [location.href, document.activeElement.tagName, JSON.stringify(fields), ...tags, "the end"]
}

// Opens a game against each cloud, and returns the moves, which are made in them all and compared.
async function playAgainst(open, clouds) {
  const tabs = await Promise.all(clouds.map(cloud => open(cloud)))
  const photos = []
  let sun = 20

  async function move(name, step) {
    await inEach(tabs, step)
    const [page, ...otherPages] = await inEach(tabs, tab => tab.run(markup))
    for (const other of otherPages) {
      page.forEach((part, at) => assert.equal(other[at], part, `the markup differs after ${name}`))
    }

    const caption = await tabs[0].run(() => document.querySelector("#viewer figcaption")?.textContent)
    const showsHidden = caption === "The hidden cloud"
    const isHidden = id => id.startsWith("hidden-") || (id === "large-print" && showsHidden)
    const circles = {
      "dome": photos.filter(photo => photo.sun === sun),
      "large-print": caption?.startsWith("The hidden cloud inside the ring") ? [ring] : [],
    }

    const [pictures, ...otherPictures] = await inEach(tabs, tab => tab.canvases())
    for (const others of otherPictures) {
      for (const [id, picture] of pictures) {
        const other = others.get(id)
        if (isHidden(id)) assert(picture.differences(other) > 0, `no print in #${id} after ${name}`)
        else compare(id, picture, other, circles[id] ?? [], name)
      }
    }
  }

  function compare(id, picture, other, circles, name) {
    const where = `in #${id} after ${name}`
    const isIn = circle => (x, y) => Math.hypot(x - circle.x, y - circle.y) < circle.radius + margin
    const isVeiled = (x, y) => !circles.some(circle => isIn(circle)(x, y))
    assert.equal(picture.differences(other, isVeiled), 0, `the hidden cloud shows ${where}`)
    for (const circle of circles) {
      assert(picture.differences(other, isIn(circle)) > 0, `a photograph is missing ${where}`)
    }
  }

  async function moveSun(height) {
    sun = height
    await move(`moving the sun to ${height}°`, tab => tab.slide("Sun height", height))
  }

  async function photograph([bearing, height]) {
    await inEach(tabs, tab => tab.aim(bearing, height))
    photos.push({ sun, ...await tabs[0].viewfinder() })
    await move(`photograph ${photos.length}`, tab => tab.click("Take photograph"))
  }

  const click = label => move(`clicking "${label}"`, tab => tab.click(label))
  const mix = cloud => move(`mixing ${cloud}`, tab => tab.mix(cloud))
  return { tabs, move, moveSun, photograph, click, mix }
}

await withBrowser(async open => {
  const { tabs, move, moveSun, photograph, click, mix } = await playAgainst(open, clouds)

  await move("opening", () => {})
  await click("Hint")

  // One of the three games now has the right answer, and mustn't say so.
  await mix(clouds[0])
  await click(unveilButton)
  await click("Keep looking")

  for (const patch of lowPatches) await photograph(patch)
  await click("Hint")
  await move("aiming at a mirror image", tab => tab.aim(16, 22))
  assert.match(await tabs[0].run(() => document.body.innerText), /This mirrors photograph 2\./)
  await mix(clouds[1])
  await moveSun(30)
  for (const patch of highPatches) await photograph(patch)
  await click("Hint")
  for (const height of [25, 20, 35]) await moveSun(height)

  // A wide print takes in sky that was never photographed.
  for (const button of ["Study photograph 1", "Wider", "Test", "Hidden"]) await click(button)
  await move("raising the exposure", tab => tab.slide("Exposure", 2))
  await mix(clouds[0])
  for (const button of ["Study photograph 5", "Wider", "Back to the sky"]) await click(button)

  // The pages are told apart once there's something to tell.
  await mix(clouds[2])
  await inEach(tabs, tab => tab.click(unveilButton))
  const endings = await inEach(tabs, tab => tab.run(markup))
  assert.equal(new Set(endings.map(parts => parts.join(""))).size, 3, "the endings should differ")
})

await withBrowser(async open => {
  const { tabs, move, photograph, click, mix } = await playAgainst(open, [[5, 3, 2], [2, 2, 6]])

  for (const patch of [[24, 20], [0, 44]]) await photograph(patch)
  await click("Study photograph 1")
  await move("lowering the exposure", tab => tab.slide("Exposure", -2))
  for (const button of ["Test", "More plates", "Hint", "Remove More than 3 plates"]) await click(button)

  for (const button of ["Study photograph 1", "More plates", "Fewer tumbling"]) await click(button)
  await mix([5, 1, 4])
  for (const button of ["More plates", "Hint"]) await click(button)
  await mix([2, 4, 4])
  for (const button of ["Study photograph 2", "More plates"]) await click(button)
  await click("Remove Fewer than 4 tumbling")
  await mix([10, 0, 0])

  // This is the right answer in the second game, and goes against the note in both.
  await mix([2, 2, 6])
  await click(unveilButton)
  await inEach(tabs, tab => tab.click("Unveil it"))
  const marks = await inEach(tabs, tab => tab.run(() => document.querySelector("#marked-notes b").textContent))
  assert.deepEqual(marks, ["right", "wrong"])
})
