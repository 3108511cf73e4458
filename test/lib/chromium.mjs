// Drives the built site in Chromium, for what a page test can't do, such as restarting the
// browser's graphics or looking at the screen's pixels.
import assert from "node:assert/strict"
import { spawn, spawnSync } from "node:child_process"
import { once } from "node:events"
import { mkdtempSync, readFileSync, rmSync, writeFileSync } from "node:fs"
import { createServer } from "node:http"
import { tmpdir } from "node:os"
import { extname, join } from "node:path"
import { setTimeout as sleep } from "node:timers/promises"

const contentTypes = { ".html": "text/html", ".js": "text/javascript", ".svg": "image/svg+xml" }

function serveSite() {
  return createServer((request, response) => {
    const path = new URL(request.url, "http://site").pathname.replace(/^\/$/, "/index.html")
    try {
      const body = readFileSync(join(process.env.SITE, path))
      response.writeHead(200, { "content-type": contentTypes[extname(path)] ?? "text/plain" }).end(body)
    } catch {
      response.writeHead(404).end()
    }
  }).listen(0, "127.0.0.1")
}

function findChromium() {
  const { CHROME, CHROME_PATH, SKIP_FILE } = process.env
  const found = [CHROME, CHROME_PATH, "chromium", "chromium-browser", "google-chrome"]
    .find(name => name && spawnSync(name, ["--version"]).status === 0)
  if (found) return found
  writeFileSync(SKIP_FILE, "Chromium wasn't found.")
  process.exit(0)
}

// Gives a function that sends a DevTools command, and waits for its answer.
function connect(chromium) {
  const waiting = new Map()
  let lastId = 0, unread = ""
  chromium.stdio[4].setEncoding("utf8").on("data", text => {
    const messages = (unread + text).split("\0")
    unread = messages.pop()
    for (const message of messages.map(it => JSON.parse(it))) waiting.get(message.id)?.(message)
  })

  return async (method, params = {}, sessionId) => {
    const id = ++lastId
    const answer = new Promise(resolve => {
      waiting.set(id, resolve)
      setTimeout(resolve, 30_000, { error: { message: `no answer to ${JSON.stringify(params).slice(0, 200)}` } }).unref()
    })

    chromium.stdio[3].write(JSON.stringify({ id, method, params, sessionId }) + "\0")
    const { result, error } = await answer
    waiting.delete(id)
    if (error) throw new Error(`${method}: ${error.message}`)
    return result
  }
}

// Runs `steps` on the one tab of a new browser. Motion is reduced, so that pictures stand still.
export async function withTab(steps) {
  const profile = mkdtempSync(join(tmpdir(), "breakers-"))
  const flags = ["--headless", "--no-sandbox", "--remote-debugging-pipe", `--user-data-dir=${profile}`,
    "--force-prefers-reduced-motion", "--disable-gpu", "--disable-gpu-process-crash-limit", "--disable-background-networking"]
  const chromium = spawn(findChromium(), flags, { stdio: ["ignore", "ignore", "ignore", "pipe", "pipe"], timeout: 540_000 })
  const server = serveSite()
  const send = connect(chromium)
  try {
    const { targetId } = await send("Target.createTarget", { url: "about:blank" })
    const { sessionId } = await send("Target.attachToTarget", { targetId, flatten: true })
    await steps(new Tab(send, sessionId, `http://127.0.0.1:${server.address().port}`))
  } finally {
    server.close()
    send("Browser.close")
    await once(chromium, "exit")
    rmSync(profile, { recursive: true, force: true, maxRetries: 5 })
  }
}

// Tries `check` until it stops throwing, and passes its failure on if that takes too long.
export async function eventually(check) {
  const deadline = Date.now() + 20_000
  for (;;) {
    try {
      return await check()
    } catch (failure) {
      if (Date.now() > deadline) throw failure
      await sleep(100)
    }
  }
}

class Tab {
  constructor(send, sessionId, origin) {
    this.sendToBrowser = send
    this.send = (method, params) => send(method, params, sessionId)
    this.origin = origin
  }

  // Calls a function in the page.
  async run(code, ...values) {
    const expression = `(${code})(...${JSON.stringify(values)})`
    const { result, exceptionDetails } =
      await this.send("Runtime.evaluate", { expression, awaitPromise: true, returnByValue: true })
    if (exceptionDetails) throw new Error(exceptionDetails.exception.description)
    return result.value
  }

  settle() {
    return this.run(async () => { for (let frame = 0; frame < 3; frame++) await new Promise(requestAnimationFrame) })
  }

  async resize(width, height) {
    await this.send("Emulation.setDeviceMetricsOverride", { width, height, deviceScaleFactor: 1, mobile: false })
    await this.settle()
  }

  // The blank page makes it a fresh load, even if only the fragment differs. A visit that begins
  // before that one has ended may never be answered.
  async visit(address) {
    await this.send("Page.navigate", { url: "about:blank" })
    await eventually(async () => assert.equal(await this.run(() => `${location} ${document.readyState}`), "about:blank complete"))
    await this.send("Page.navigate", { url: new URL(address, this.origin).href })
    await eventually(() => this.run(() => document.querySelector("#map").id))
    await this.settle()
  }

  // Presses the control that has this label, by the keyboard, since quick keys all count.
  async press(label) {
    await this.run(label => [...document.querySelectorAll("button, a")]
      .find(control => (control.ariaLabel ?? control.textContent) === label).focus(), label)
    for (const type of ["keyDown", "keyUp"]) {
      await this.send("Input.dispatchKeyEvent", { type, key: "Enter", text: "\r", windowsVirtualKeyCode: 13 })
    }

    await this.settle()
  }

  // Selects all of a field's text, and pastes over it.
  async fill(label, text) {
    await this.selectAllIn(label)
    await this.send("Input.insertText", { text })
    await this.settle()
  }

  selectAllIn(label) {
    return this.run(label => {
      const field = [...document.querySelectorAll("label")].find(it => it.textContent === label).control
      field.focus()
      field.select()
    }, label)
  }

  texts(selector) {
    return this.run(selector => [...document.querySelectorAll(selector)].map(it => it.textContent.trim()), selector)
  }
}
