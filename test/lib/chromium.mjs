// Opens the built site in Chromium, for what a page test can't see: real workers, colors, and
// which element is on top.
import { spawn } from "node:child_process"
import { once } from "node:events"
import { mkdtemp, readFile, rm } from "node:fs/promises"
import { createServer } from "node:http"
import { tmpdir } from "node:os"
import { extname, join } from "node:path"
import { setTimeout as sleep } from "node:timers/promises"

const types = { ".html": "text/html", ".js": "text/javascript", ".svg": "image/svg+xml" }
const keyCodes = { Tab: 9, Enter: 13, End: 35, x: 88 }

// Nothing may be cached, so every request meets the delay that `network` has when it's made.
async function serve(network) {
  const server = createServer(async (request, response) => {
    if (network.delay === Infinity) return
    await sleep(network.delay, null, { ref: false })
    const file = new URL(request.url, "http://site").pathname.replace(/\/$/, "/index.html")
    const body = await readFile(join(process.env.SITE, file)).catch(() => null)
    response.writeHead(body ? 200 : 404, {
      "content-type": types[extname(file)] ?? "text/plain",
      "cache-control": "no-store",
    })
    response.end(body)
  })

  await once(server.listen(0, "127.0.0.1"), "listening")
  return server
}

function launch(profile) {
  const flags = ["--headless", "--remote-debugging-pipe", `--user-data-dir=${profile}`]
  if (process.getuid() === 0) flags.push("--no-sandbox")  // Root can't have Chromium's sandbox.
  const program = process.env.CHROME_PATH ?? process.env.CHROME ?? "chromium"
  return spawn(program, flags, { stdio: ["ignore", "ignore", "ignore", "pipe", "pipe"] })
}

// Gives a function that sends a command of the DevTools protocol, and waits for its result.
function connect(chromium) {
  const waiting = new Map()
  let lastId = 0, unread = ""
  chromium.stdio[4].setEncoding("utf8").on("data", chunk => {
    const messages = (unread + chunk).split("\0")
    unread = messages.pop()
    for (const reply of messages.map(text => JSON.parse(text))) waiting.get(reply.id)?.(reply)
  })

  return async (method, params = {}, sessionId) => {
    const id = ++lastId
    chromium.stdio[3].write(JSON.stringify({ id, method, params, sessionId }) + "\0")
    const { result, error } = await Promise.race([
      new Promise(resolve => waiting.set(id, resolve)),
      sleep(120_000, { error: { message: "no answer in two minutes" } }, { ref: false }),
    ])
    if (error) throw new Error(`${method} ${JSON.stringify(params).slice(0, 200)}: ${error.message}`)
    return result
  }
}

// This runs in the page. The control has to be enabled.
export function controlCalled(label) {
  return [...document.querySelectorAll(":enabled")]
    .find(control => (control.ariaLabel ?? (control.labels?.[0] ?? control).textContent) === label)
}

class Tab {
  constructor(send, origin, network) { Object.assign(this, { send, origin, network }) }

  // Calls a function in the page. Its arguments may be functions too.
  async run(f, ...args) {
    const source = arg => typeof arg === "function" ? arg : JSON.stringify(arg)
    const expression = `(${f})(${args.map(source)})`
    const { result, exceptionDetails } =
      await this.send("Runtime.evaluate", { expression, returnByValue: true, awaitPromise: true })
    if (exceptionDetails) throw new Error(exceptionDetails.exception.description.split("\n    at")[0])
    return result.value
  }

  text(selector) {
    return this.run(selector => document.querySelector(selector)?.textContent ?? "", selector)
  }

  // What's wanted is either a pattern, or some words that have to be among the element's.
  async expectText(selector, wanted, milliseconds) {
    const deadline = performance.now() + milliseconds
    while (true) {
      const shown = await this.text(selector)
      if (performance.now() > deadline) {
        throw new Error(`after ${milliseconds} ms, ${selector} says "${shown}". Wanted: ${wanted}`)
      }

      if (wanted instanceof RegExp ? wanted.test(shown) : shown.includes(wanted)) return
      await sleep(20)
    }
  }

  async visit(query) {
    await this.send("Page.navigate", { url: `${this.origin}/${query}` })
    while (!await this.run(() => document.readyState === "complete")) await sleep(20)
    await this.expectText(".story h2", /./, 60_000)
  }

  // Controls are larger on a touch screen.
  async resize(width, height, screen = "mouse") {
    await this.send("Emulation.setTouchEmulationEnabled", { enabled: screen === "touch" })
    const metrics = { width, height, deviceScaleFactor: 1, mobile: false }
    await this.send("Emulation.setDeviceMetricsOverride", metrics)
  }

  async press(name) {
    const [key, shift] = name.split("+").reverse()
    const event = { key, windowsVirtualKeyCode: keyCodes[key], modifiers: shift ? 8 : 0 }
    const text = key === "Enter" ? "\r" : undefined
    await this.send("Input.dispatchKeyEvent", { type: "keyDown", text, ...event })
    await this.send("Input.dispatchKeyEvent", { type: "keyUp", ...event })
  }

  click(label) { return this.run((find, label) => find(label).click(), controlCalled, label) }
}

// Runs `steps` on a tab of a new browser, which has nothing saved.
export async function test(title, steps) {
  const network = { delay: 0 }
  const [server, profile] = [await serve(network), await mkdtemp(join(tmpdir(), "piglet-"))]
  const chromium = launch(profile), send = connect(chromium)
  try {
    const { targetId } = await send("Target.createTarget", { url: "about:blank" })
    const { sessionId } = await send("Target.attachToTarget", { targetId, flatten: true })
    const origin = `http://127.0.0.1:${server.address().port}`
    await steps(new Tab((method, params) => send(method, params, sessionId), origin, network))
  } catch (error) {
    console.error(`failed: "${title}": ${error.message}`)
    process.exitCode = 1
  } finally {
    send("Browser.close")
    await once(chromium, "exit")
    server.close()
    server.closeAllConnections()
    await rm(profile, { recursive: true, maxRetries: 5 })
  }
}
