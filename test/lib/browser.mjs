// The built site in Chromium, for what a page test can't do, such as printing onto sheets of paper.
import { spawn } from "node:child_process"
import { once } from "node:events"
import { existsSync, mkdtempSync, readFileSync, rmSync } from "node:fs"
import { createServer } from "node:http"
import { tmpdir } from "node:os"
import { join } from "node:path"
import { after } from "node:test"

const keys = {
  Enter: { key: "Enter", windowsVirtualKeyCode: 13, text: "\r" },
  Space: { key: " ", windowsVirtualKeyCode: 32, text: " " },
  ArrowUp: { key: "ArrowUp", windowsVirtualKeyCode: 38 },
  ArrowDown: { key: "ArrowDown", windowsVirtualKeyCode: 40 },
}

// Opens a tab, which is closed when the script's tests are over.
export async function openTab() {
  const server = await serve(process.env.SITE)
  const chromium = startChromium()
  after(async () => {
    await chromium.stop()
    server.close()
  })

  const { targetId } = await chromium.send("Target.createTarget", { url: "about:blank" })
  const { sessionId } = await chromium.send("Target.attachToTarget", { targetId, flatten: true })
  const send = (method, params) => chromium.send(method, params, sessionId)

  // Calls a function in the page, and returns its result.
  async function run(inPage, ...values) {
    const expression = `(${inPage})(...${JSON.stringify(values)})`
    const reply = await send("Runtime.evaluate", { expression, awaitPromise: true, returnByValue: true })
    if (reply.exceptionDetails) throw new Error(reply.exceptionDetails.exception.description)
    return reply.result.value
  }

  // Loads an address, and waits until it has drawn a match for the selector.
  async function visit(address, selector) {
    await send("Page.navigate", { url: new URL(address, `http://127.0.0.1:${server.address().port}`).href })
    await run(async selector => {
      while (!document.querySelector(selector)) await new Promise(done => setTimeout(done, 5))
    }, selector)
  }

  // Opens a screen of the page, with this audit saved.
  async function open(audit, path) {
    await visit("/", "h1")
    await run(text => localStorage.setItem("audit", text), JSON.stringify(audit))
    await visit(path, "#specimen")
  }

  // Takes CSS media features, such as { "prefers-color-scheme": "dark" }.
  const emulate = (media, features = {}) => send("Emulation.setEmulatedMedia", {
    media,
    features: Object.entries(features).map(([name, value]) => ({ name, value })),
  })

  // The text of each match.
  const texts = selector =>
    run(selector => [...document.querySelectorAll(selector)].map(element => element.textContent.trim()), selector)

  async function press(code) {
    for (const type of ["keyDown", "keyUp"]) await send("Input.dispatchKeyEvent", { type, code, ...keys[code] })
  }

  // Moves the pointer to the middle of an element, and says where that is.
  async function hover(selector) {
    const middle = await run(selector => {
      const element = document.querySelector(selector)
      element.scrollIntoView({ block: "nearest" })
      const { x, y, width, height } = element.getBoundingClientRect()
      return { x: x + width / 2, y: y + height / 2 }
    }, selector)

    await send("Input.dispatchMouseEvent", { type: "mouseMoved", ...middle })
    return middle
  }

  async function click(selector) {
    const middle = await hover(selector)
    for (const type of ["mousePressed", "mouseReleased"]) {
      await send("Input.dispatchMouseEvent", { type, ...middle, button: "left", clickCount: 1 })
    }
  }

  return { send, run, visit, open, emulate, texts, press, hover, click }
}

async function serve(site) {
  const server = createServer((request, response) => {
    const file = join(site, new URL(request.url, "http://site").pathname)
    const isScript = file.endsWith(".js") && existsSync(file)
    response.setHeader("content-type", isScript ? "text/javascript" : "text/html")
    response.end(readFileSync(isScript ? file : join(site, "index.html")))
  })

  await once(server.listen(0, "127.0.0.1"), "listening")
  return server
}

// Chromium takes its DevTools commands on a pair of pipes, with a zero byte after each message.
function startChromium() {
  const profile = mkdtempSync(join(tmpdir(), "chromium-"))
  const flags = ["--headless", "--hide-scrollbars", "--remote-debugging-pipe", "--window-size=1280,900", `--user-data-dir=${profile}`]
  if (process.env.STET_NO_BROWSER_SANDBOX === "1") flags.push("--no-sandbox") // As for the page tests.
  const child = spawn(process.env.CHROME ?? process.env.CHROME_PATH ?? "chromium", flags, {
    stdio: ["ignore", "ignore", "ignore", "pipe", "pipe"],
  })

  const waiting = new Map()
  let lastId = 0, unread = ""
  child.stdio[4].setEncoding("utf8").on("data", chunk => {
    const messages = (unread + chunk).split("\0")
    unread = messages.pop()
    for (const reply of messages.map(message => JSON.parse(message))) waiting.get(reply.id)?.(reply)
  })

  async function send(method, params = {}, sessionId) {
    const id = ++lastId
    child.stdio[3].write(JSON.stringify({ id, method, params, sessionId }) + "\0")
    const { result, error } = await new Promise(done => waiting.set(id, done))
    waiting.delete(id)
    if (error) throw new Error(`${method}: ${error.message}`)
    return result
  }

  async function stop() {
    send("Browser.close") // It may exit before it replies.
    await once(child, "exit")
    rmSync(profile, { recursive: true, maxRetries: 5 })
  }

  return { send, stop }
}
