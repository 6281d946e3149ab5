// Opens the built site in Chromium, for what Stet's page tests have no step for. The page's frames
// come only when the script asks for them, so it plays the same game on any machine.
import { spawn } from "node:child_process"
import { once } from "node:events"
import { mkdtemp, readFile, rm } from "node:fs/promises"
import { createServer } from "node:http"
import { tmpdir } from "node:os"
import { extname, join } from "node:path"
import { createInterface } from "node:readline"
import { setTimeout as sleep } from "node:timers/promises"

const contentTypes = { ".html": "text/html", ".js": "text/javascript", ".css": "text/css" }
const buttonBits = { left: 1, right: 2, middle: 4 }

// Starts Tern Cay in a window that shows exactly the whole sea, and gives its tab to `play`.
export function inTernCay(play, options) {
  return onTitle(async tab => {
    await tab.click("Start Tern Cay")
    await tab.wait(0.4)
    await play(tab)
  }, options)
}

export async function onTitle(play, { hasTouchScreen = false } = {}) {
  const server = createServer(serveSite).listen(0, "127.0.0.1")
  await once(server, "listening")
  const profile = await mkdtemp(join(tmpdir(), "dredger-"))
  const browser = startChromium(profile)
  const closed = once(browser, "close")
  try {
    const tab = new Tab(await openPage(connectTo(browser)))
    await tab.resize(1024, 648)
    await tab.send("Emulation.setTouchEmulationEnabled", { enabled: hasTouchScreen })
    await tab.send("Page.enable")
    await tab.send("Page.addScriptToEvaluateOnNewDocument", { source: `(${holdFrames})()` })
    await tab.send("Page.navigate", { url: `http://127.0.0.1:${server.address().port}/` })
    await play(tab)
  } finally {
    browser.kill()
    await closed
    server.close()
    await rm(profile, { recursive: true, maxRetries: 10 })
  }
}

async function serveSite(request, response) {
  const file = request.url === "/" ? "index.html" : request.url
  const body = await readFile(join(process.env.SITE, file)).catch(() => null)
  response.writeHead(body ? 200 : 404, { "content-type": contentTypes[extname(file)] ?? "" })
  response.end(body)
}

// Chromium's sandbox can't start under root, and this browser only opens our own site.
function startChromium(profile) {
  const program = process.env.CHROME || process.env.CHROME_PATH || "chromium"
  const flags = ["--headless", "--no-sandbox", "--remote-debugging-pipe"]
  const stdio = ["ignore", "ignore", "ignore", "pipe", "pipe"]
  return spawn(program, [...flags, `--user-data-dir=${profile}`], { stdio, timeout: 300_000 })
}

// Returns a function that makes a call of the DevTools protocol, whose messages end in a zero.
function connectTo(browser) {
  const [, , , requests, replies] = browser.stdio
  const calls = []
  const input = replies.setEncoding("utf8").map(text => text.replaceAll("\0", "\n"))
  createInterface({ input }).on("line", line => {
    const { id, result, error } = JSON.parse(line)
    if (error) calls[id].reject(new Error(error.message))
    else calls[id]?.resolve(result)
  })
  browser.on("exit", () => calls.forEach(call => call.reject(new Error("Chromium has stopped"))))

  return (method, params, sessionId) => new Promise((resolve, reject) => {
    const id = calls.push({ resolve, reject }) - 1
    requests.write(JSON.stringify({ id, method, params, sessionId }) + "\0")
  })
}

async function openPage(call) {
  const { targetId } = await call("Target.createTarget", { url: "about:blank" })
  const { sessionId } = await call("Target.attachToTarget", { targetId, flatten: true })
  return (method, params) => call(method, params, sessionId)
}

// This runs in the page, before the game does.
function holdFrames() {
  let now = 0, waiting = []
  window.requestAnimationFrame = callback => waiting.push(callback)
  window.runFrame = milliseconds => {
    now += milliseconds
    for (const callback of waiting.splice(0)) callback(now)
    return new Promise(resolve => setTimeout(resolve))
  }
}

class Tab {
  mouse = { x: 0, y: 0, buttons: 0 }

  constructor(send) { this.send = send }

  // Calls a function in the page, and returns its answer.
  async run(inPage, ...values) {
    const expression = `(${inPage})(...${JSON.stringify(values)})`
    const { result, exceptionDetails } =
      await this.send("Runtime.evaluate", { expression, awaitPromise: true, returnByValue: true })
    if (exceptionDetails) throw new Error(result.description)
    return result.value
  }

  // Asks again until there's an answer.
  async until(inPage, ...values) {
    for (let tries = 0; tries < 1200; tries++) {
      const answer = await this.run(inPage, ...values)
      if (answer) return answer
      await sleep(50)
    }

    throw new Error(`no answer came from ${inPage} for ${values}`)
  }

  resize(width, height) {
    const screen = { width, height, deviceScaleFactor: 1, mobile: false }
    return this.send("Emulation.setDeviceMetricsOverride", screen)
  }

  frameAfter(milliseconds) { return this.run(it => runFrame(it), milliseconds) }

  // Runs five frames a second, as the page tests do.
  async wait(seconds) {
    for (let frame = 0; frame < Math.round(seconds * 5); frame++) await this.frameAfter(200)
  }

  text(selector) { return this.run(it => document.querySelector(it).textContent, selector) }

  // Presses a button of the page, and leaves the mouse as it is.
  click(label) {
    return this.until(label => {
      const buttons = [...document.querySelectorAll("button")]
      const button = buttons.find(it => (it.ariaLabel ?? it.textContent) === label)
      button?.click()
      return button !== undefined
    }, label)
  }

  boxOf(selector) {
    return this.until(it => document.querySelector(it)?.getBoundingClientRect().toJSON(), selector)
  }

  async middleOf(selector) {
    const { x, y, width, height } = await this.boxOf(selector)
    return [x + width / 2, y + height / 2]
  }

  // What the window shows where an element is, as rows of colors such as "255,255,255,255".
  async pixelsOf(selector) {
    const box = await this.boxOf(selector)
    const { data } = await this.send("Page.captureScreenshot")
    return this.run(async (data, { x, y, width, height }) => {
      const pen = new OffscreenCanvas(innerWidth, innerHeight).getContext("2d")
      pen.drawImage(await createImageBitmap(new Blob([Uint8Array.fromBase64(data)])), 0, 0)
      const colorAt = (across, down) => pen.getImageData(x + across, y + down, 1, 1).data.join()
      return Array.from({ length: height }, (_, down) =>
        Array.from({ length: width }, (_, across) => colorAt(across, down)))
    }, data, box)
  }

  // Lands fingers, moves them, or with no pixels lifts them all.
  touch(type, ...pixels) {
    const touchPoints = pixels.map(([x, y], id) => ({ x, y, id }))
    return this.send("Input.dispatchTouchEvent", { type, touchPoints })
  }

  keyDown(code, key) { return this.send("Input.dispatchKeyEvent", { type: "keyDown", code, key }) }
  keyUp(code, key) { return this.send("Input.dispatchKeyEvent", { type: "keyUp", code, key }) }

  // These are pixels from the window's corner.
  pointAt(x, y) {
    Object.assign(this.mouse, { x, y })
    return this.#tell("mouseMoved", Object.keys(buttonBits).find(it => this.isDown(it)))
  }

  // The pixel at a place on the board, which is given in meters east and south.
  pixelOnBoard(east, south) {
    return this.until((east, south) => {
      const box = document.querySelector(".map")?.getBoundingClientRect()
      return box && [box.x + east * box.width / 1280, box.y + south * box.width / 1280]
    }, east, south)
  }

  async pointOnBoard(east, south) { await this.pointAt(...await this.pixelOnBoard(east, south)) }

  async drawLongBar() {
    await this.click("Draw a job")
    await this.pointOnBoard(600, 360)
    await this.press("left")
    await this.pointOnBoard(1000, 360)
    await this.letGo("left")
  }

  isDown(button) { return (this.mouse.buttons & buttonBits[button]) !== 0 }

  press(button) {
    this.mouse.buttons |= buttonBits[button]
    return this.#tell("mousePressed", button)
  }

  letGo(button) {
    this.mouse.buttons &= ~buttonBits[button]
    return this.#tell("mouseReleased", button)
  }

  #tell(type, button) {
    const clickCount = type === "mouseMoved" ? 0 : 1
    return this.send("Input.dispatchMouseEvent", { type, button, clickCount, ...this.mouse })
  }
}
