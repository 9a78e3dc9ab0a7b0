// Plays the built site in Chromium, for the scripts beside this file. They check what a page test
// can't see: the whole document, every pixel of a canvas, and the screen as the style sheets leave it.
import assert from "node:assert/strict"
import { spawn } from "node:child_process"
import { once } from "node:events"
import { mkdtemp, readFile, rm } from "node:fs/promises"
import { createServer } from "node:http"
import { tmpdir } from "node:os"
import { extname, join } from "node:path"
import { setTimeout as sleep } from "node:timers/promises"

const types = {
  ".html": "text/html",
  ".css": "text/css",
  ".js": "text/javascript",
  ".mjs": "text/javascript",
  ".wasm": "application/wasm",
}

const keyCodes = { ArrowLeft: 37, ArrowUp: 38, ArrowRight: 39, ArrowDown: 40 }

export const unveilButton = "Give my answer and unveil the sky"

// The buttons that end a game whose answer the page asks about.
export const unveilAnyway = [unveilButton, "Unveil it"]

// Takes one step in all the tabs at once, and returns what each of them gave.
export const inEach = (tabs, step) => Promise.all(tabs.map(step))

// Runs `play`, which is given a function that opens a game, and then stops all that was started.
export async function withBrowser(play, extraFlags = []) {
  const server = createServer(serveSite).listen(0, "127.0.0.1")
  await once(server, "listening")
  const url = `http://127.0.0.1:${server.address().port}/`
  const profile = await mkdtemp(join(tmpdir(), "halos-"))
  const flags = ["--headless", "--remote-debugging-pipe", `--user-data-dir=${profile}`, ...extraFlags]
  // Chromium won't start as root otherwise.
  if (process.getuid() === 0) flags.push("--no-sandbox")
  const chromium = spawn(process.env.CHROME_PATH ?? "chromium", flags, {
    stdio: ["ignore", "ignore", "ignore", "pipe", "pipe"],
    timeout: 8 * 60_000,
  })

  const closed = once(chromium, "close")
  const send = connect(chromium)
  try {
    await play((hidden, test) => Tab.open(send, url, hidden, test))
  } finally {
    await send("Browser.close").catch(() => {})
    await closed
    server.close()
    await rm(profile, { recursive: true, force: true, maxRetries: 5 })
  }
}

// Files with these extensions, such as ".wasm", are served as if they were missing.
export const withheld = new Set()

async function serveSite(request, response) {
  const path = new URL(request.url, "http://site").pathname.replace(/\/$/, "/index.html")
  const file = await readFile(join(process.env.SITE, path)).catch(() => null)
  const body = withheld.has(extname(path)) ? null : file
  response.writeHead(body ? 200 : 404, { "content-type": types[extname(path)] ?? "text/plain" })
  response.end(body)
}

// Returns a function that sends one command of the DevTools protocol, and waits for its answer.
function connect(chromium) {
  const waiting = new Map()
  let sent = 0, unread = ""
  chromium.stdio[4].setEncoding("utf8").on("data", text => {
    const messages = (unread + text).split("\0")
    unread = messages.pop()
    for (const message of messages.map(JSON.parse)) waiting.get(message.id)?.(message)
  })

  chromium.on("close", () => waiting.forEach(answer => answer({ error: "Chromium has closed" })))
  return async (method, params, sessionId) => {
    const id = ++sent
    chromium.stdio[3].write(JSON.stringify({ id, method, params, sessionId }) + "\0")
    const { result, error } = await new Promise(answer => waiting.set(id, answer))
    waiting.delete(id)
    if (error) throw new Error(`${method}: ${JSON.stringify(error)}`)
    return result
  }
}

class Tab {
  // Opens a new game, with storage of its own. A cloud is [plates, columns, tumbling].
  static async open(send, url, hidden, test = [3, 3, 4]) {
    const { browserContextId } = await send("Target.createBrowserContext")
    const { targetId } = await send("Target.createTarget", { url: "about:blank", browserContextId })
    const { sessionId } = await send("Target.attachToTarget", { targetId, flatten: true })
    const tab = new Tab()
    tab.send = (method, params) => send(method, params, sessionId)
    tab.close = () => send("Target.disposeBrowserContext", { browserContextId })

    const named = ([plates, columns, tumbling]) => ({ plates, columns, tumbling })
    const game = JSON.stringify({ stet_version: 2, hidden: named(hidden), test_cloud: named(test) })
    const source = `localStorage.game ??= ${JSON.stringify(game)}`
    await tab.send("Page.enable")
    await tab.send("Page.addScriptToEvaluateOnNewDocument", { source })
    await tab.resize(1280, 800)
    await tab.send("Page.navigate", { url })
    await tab.settle()
    return tab
  }

  // Calls a function in the page. It can use only its arguments and the page's own globals.
  async run(code, ...args) {
    const expression = `(${code})(...${JSON.stringify(args)})`
    const options = { expression, awaitPromise: true, returnByValue: true }
    const { result, exceptionDetails } = await this.send("Runtime.evaluate", options)
    if (exceptionDetails) throw new Error(exceptionDetails.exception.description)
    return result.value
  }

  async until(condition) {
    for (let tries = 0; tries < 2400; tries++) {
      if (await this.run(condition)) return
      await sleep(50)
    }

    throw new Error(`this never came true: ${condition}`)
  }

  // Waits until the sky that's asked for has been traced and painted.
  async settle() {
    await this.frames()
    await this.until(() => !!document.querySelector("#dome") && !document.querySelector(".progress"))
    await this.frames()
  }

  async frames() {
    for (let frame = 0; frame < 3; frame++) await this.run(() => new Promise(requestAnimationFrame))
  }

  async resize(width, height) {
    const device = { width, height, deviceScaleFactor: 1, mobile: false }
    await this.send("Emulation.setDeviceMetricsOverride", device)
  }

  // Clicks each of these in turn.
  async click(...labels) {
    for (const label of labels) {
      await this.run(label => {
        const controls = [...document.querySelectorAll("button:enabled, label")]
        controls.find(control => [control.textContent.trim(), control.ariaLabel].includes(label)).click()
      }, label)

      await this.settle()
    }
  }

  // Clicks an element's middle with the mouse, so that whatever is around it hears the pointer too.
  async mouseClick(selector) {
    const middle = await this.run(selector => {
      const element = document.querySelector(selector)
      element.scrollIntoView({ block: "nearest" })
      const { x, y, width, height } = element.getBoundingClientRect()
      return { x: x + width / 2, y: y + height / 2 }
    }, selector)

    for (const type of ["mousePressed", "mouseReleased"]) {
      await this.send("Input.dispatchMouseEvent", { type, button: "left", clickCount: 1, ...middle })
    }

    await this.settle()
  }

  async addTouchScreen() {
    await this.send("Emulation.setTouchEmulationEnabled", { enabled: true, maxTouchPoints: 5 })
  }

  // Puts a finger on each of these places in the window, or moves them there. None lifts them all.
  async touch(type, ...places) {
    const touchPoints = places.map(([x, y], id) => ({ x, y, id }))
    await this.send("Input.dispatchTouchEvent", { type, touchPoints })
  }

  // Presses Enter wherever the focus is, and lets it repeat once the page has settled.
  async holdEnter() {
    const event = { key: "Enter", code: "Enter", windowsVirtualKeyCode: 13, text: "\r" }
    for (const autoRepeat of [false, true]) {
      await this.send("Input.dispatchKeyEvent", { type: "keyDown", autoRepeat, ...event })
      await this.settle()
    }

    await this.send("Input.dispatchKeyEvent", { type: "keyUp", ...event })
  }

  async slide(label, value) {
    const steps = await this.run((label, value) => {
      const slider = document.querySelector(`input[aria-label="${label}"]`)
      slider.focus()
      return (value - slider.value) / (slider.step || 1)
    }, label, value)

    await this.#press(steps < 0 ? "ArrowLeft" : "ArrowRight", Math.abs(steps))
    await this.settle()
  }

  async mix([plates, columns, tumbling]) {
    await this.slide("Plates", 0)
    await this.slide("Plates and columns", plates + columns)
    await this.slide("Plates", plates)
    const shown = await this.run(() => [...document.querySelectorAll(".kinds b")].map(b => +b.innerText))
    assert.deepEqual(shown, [plates, columns, tumbling])
  }

  // Aims with the arrow keys. A bearing to the left of the sun is negative.
  async aim(bearing, height) {
    const words = await this.run(() => document.querySelector("#aim").textContent)
    const [, degrees, side, up] = words.match(/^(?:(\d+)° )?(\w+).*, (\d+)° up$/)
    const from = { toward: 0, opposite: 180, left: -degrees, right: +degrees }[side]
    await this.run(() => document.querySelector("#sky").focus())
    await this.#press(bearing < from ? "ArrowLeft" : "ArrowRight", Math.abs(bearing - from) / 2)
    await this.#press(height < up ? "ArrowDown" : "ArrowUp", Math.abs(height - up) / 2)
    await this.settle()
  }

  async #press(key, times) {
    const event = { key, code: key, windowsVirtualKeyCode: keyCodes[key] }
    for (let time = 0; time < times; time++) {
      await this.send("Input.dispatchKeyEvent", { type: "keyDown", ...event })
      await this.send("Input.dispatchKeyEvent", { type: "keyUp", ...event })
    }
  }

  // The camera's frame, on a dome of radius 1.
  viewfinder() {
    return this.run(() => {
      const frame = document.querySelector(".viewfinder circle").r.baseVal.value
      const { e, f } = document.querySelector(".viewfinder").transform.baseVal[0].matrix
      const dome = document.querySelector(".horizon").r.baseVal.value
      return { x: e / dome, y: f / dome, radius: frame / dome }
    })
  }

  // Takes the two photographs whose meters read 5 and 3 bars, if 5/3/2 is hidden. The page tests
  // take the same two.
  async takeTwoPhotographs() {
    for (const [bearing, height] of [[16, 20], [46, 10]]) {
      await this.aim(bearing, height)
      await this.click("Take photograph")
    }
  }

  // Every canvas's own pixels, by its id.
  async canvases() {
    const packed = await this.run(`() => [...document.querySelectorAll("canvas")].map(${pack})`)
    return new Map(packed.map(canvas => [canvas.id, new Picture(canvas)]))
  }

  // What the screen shows where an element is, with all that lies over it and under it.
  async screenshot(selector, margin = 0) {
    const clip = await this.run((selector, margin) => {
      const box = document.querySelector(selector).getBoundingClientRect()
      const [x, y] = [box.x + scrollX - margin, box.y + scrollY - margin]
      return { x, y, width: box.width + 2 * margin, height: box.height + 2 * margin, scale: 1 }
    }, selector, margin)

    const { data } = await this.send("Page.captureScreenshot", { clip })
    return new Picture(await this.run(`png => (${unpack})(png).then(${pack})`, data))
  }

  // Skips to the end of each animation and transition that has one, unless it's been paused.
  async finishAnimations() {
    await this.run(() => document.getAnimations().forEach(motion => {
      const ends = motion.effect.getComputedTiming().endTime < Infinity
      if (ends && motion.playState !== "paused") motion.finish()
    }))
  }

  // Adds a rule to the page's styles, and returns a function that takes the latest one off again.
  async addStyle(rule) {
    await this.run(rule => {
      const sheet = new CSSStyleSheet()
      sheet.replaceSync(rule)
      document.adoptedStyleSheets.push(sheet)
    }, rule)

    return () => this.run(() => { document.adoptedStyleSheets.pop() })
  }

  // From now on, an animation moves only by `goToMoment`.
  async holdAnimations() {
    await this.addStyle("*, ::before, ::after { animation-play-state: paused !important }")
  }

  // Sets each animation that has an end to this part of its way, from 0 to 1.
  async goToMoment(part) {
    await this.run(part => document.getAnimations().forEach(motion => {
      const { endTime } = motion.effect.getComputedTiming()
      if (motion instanceof CSSAnimation && endTime < Infinity) motion.currentTime = part * endTime
    }), part)
  }

  async setReducedMotion(isReduced) {
    const value = isReduced ? "reduce" : "no-preference"
    const features = [{ name: "prefers-reduced-motion", value }]
    await this.send("Emulation.setEmulatedMedia", { features })
  }

  // Turns on the "dark" or the "light" high-contrast theme, or neither, with nothing in motion.
  async forceColors(theme) {
    const features = Object.entries({
      "forced-colors": theme ? "active" : "none",
      "prefers-color-scheme": theme ?? "dark",
      "prefers-reduced-motion": "reduce",
    }).map(([name, value]) => ({ name, value }))

    await this.send("Emulation.setEmulatedMedia", { features })
    await this.settle()
  }
}

// These two run in the page.
function pack(canvas) {
  const { id, width, height } = canvas
  const { data } = canvas.getContext("2d").getImageData(0, 0, width, height)
  return { id, width, base64: btoa(Array.from(data, byte => String.fromCharCode(byte)).join("")) }
}

async function unpack(png) {
  const bytes = Uint8Array.from(atob(png), letter => letter.charCodeAt(0))
  const image = await createImageBitmap(new Blob([bytes]))
  const canvas = new OffscreenCanvas(image.width, image.height)
  canvas.getContext("2d").drawImage(image, 0, 0)
  return canvas
}

// A place in a square picture goes from -1 to 1 each way, with y pointing down.
class Picture {
  constructor({ width, base64 }) {
    this.width = width
    this.bytes = Buffer.from(base64, "base64")
  }

  // How green the middle pixel is, from 0 to 255.
  brightness() {
    const rows = this.bytes.length / 4 / this.width
    return this.bytes[4 * (Math.floor(rows / 2) * this.width + Math.floor(this.width / 2)) + 1]
  }

  // The greatest contrast between a pixel and the other's, as WCAG measures it, from 1 to 21.
  contrast(other) {
    const linear = level => level <= 10 ? level / 3294 : ((level / 255 + 0.055) / 1.055) ** 2.4
    const light = ({ bytes }, at) =>
      0.05 + 0.2126 * linear(bytes[at]) + 0.7152 * linear(bytes[at + 1]) + 0.0722 * linear(bytes[at + 2])

    let most = 1
    for (let at = 0; at < this.bytes.length; at += 4) {
      const ratio = light(this, at) / light(other, at)
      most = Math.max(most, ratio, 1 / ratio)
    }

    return most
  }

  // The square in the middle that's half as wide.
  middleHalf() {
    const width = this.width / 2
    const rows = Array.from({ length: width }, (_, row) => {
      const from = 4 * ((row + width / 2) * this.width + width / 2)
      return this.bytes.subarray(from, from + 4 * width)
    })

    return new Picture({ width, base64: Buffer.concat(rows).toString("base64") })
  }

  // Each place that `isChosen`, with the most that any color there differs from the other's.
  compare(other, isChosen = () => true) {
    const pixels = []
    const place = line => (2 * line + 1) / this.width - 1
    for (let at = 0; at < this.bytes.length; at += 4) {
      const x = place((at / 4) % this.width), y = place(Math.floor(at / 4 / this.width))
      if (!isChosen(x, y)) continue
      const gap = color => Math.abs(this.bytes[at + color] - other.bytes[at + color])
      pixels.push({ x, y, gap: Math.max(gap(0), gap(1), gap(2), gap(3)) })
    }

    if (pixels.length === 0 || other.width !== this.width) throw new Error("nothing was compared")
    return pixels
  }

  gaps(other, isChosen) {
    return this.compare(other, isChosen).map(pixel => pixel.gap)
  }

  // How many of those pixels differ at all.
  differences(other, isChosen) {
    return this.gaps(other, isChosen).filter(gap => gap > 0).length
  }
}
