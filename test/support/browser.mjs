// Serves the built site on the loopback address, and drives Chromium over its debugging pipe.
import { spawn } from "node:child_process"
import { mkdtempSync, readFileSync, rmSync, writeFileSync } from "node:fs"
import { createServer } from "node:http"
import { tmpdir } from "node:os"
import { extname, join } from "node:path"

const types = { ".html": "text/html", ".js": "text/javascript", ".css": "text/css" }

export const sleep = ms => new Promise(resolve => setTimeout(resolve, ms))

// The text that the page would save for this show.
export const saveOf = show => JSON.stringify({ stet_version: 2, ...show })

export async function withBrowser(work) {
  const folder = mkdtempSync(join(tmpdir(), "fountain-"))
  const server = createServer((request, response) => {
    const path = request.url === "/" ? "/index.html" : request.url
    try {
      const body = readFileSync(join(process.env.SITE, path))
      response.writeHead(200, { "content-type": types[extname(path)] ?? "text/plain" }).end(body)
    } catch {
      response.writeHead(404).end()
    }
  })
  await new Promise(resolve => server.listen(0, "127.0.0.1", resolve))

  const flags = ["--headless", "--remote-debugging-pipe", "--mute-audio", `--user-data-dir=${folder}`]
  if (process.getuid() === 0) flags.push("--no-sandbox")
  const chromium = spawn(process.env.CHROME_PATH ?? process.env.CHROME ?? "chromium", flags, {
    stdio: ["ignore", "ignore", "ignore", "pipe", "pipe"],
  })
  const exited = new Promise(resolve => chromium.on("exit", resolve))
  const watchdog = setTimeout(() => { chromium.kill(); throw new Error("timed out") }, 300_000)

  const waiting = new Map()
  let lastId = 0, unread = ""
  chromium.stdio[4].setEncoding("utf8").on("data", chunk => {
    const messages = (unread + chunk).split("\0")
    unread = messages.pop()
    for (const message of messages.map(text => JSON.parse(text))) waiting.get(message.id)?.(message)
  })
  const call = (method, params = {}, sessionId) => new Promise((resolve, reject) => {
    waiting.set(++lastId, reply => reply.error ? reject(new Error(reply.error.message)) : resolve(reply.result))
    chromium.stdio[3].write(JSON.stringify({ id: lastId, method, params, sessionId }) + "\0")
  })

  try {
    const { targetId } = await call("Target.createTarget", { url: "about:blank" })
    const { sessionId } = await call("Target.attachToTarget", { targetId, flatten: true })
    const send = (method, params) => call(method, params, sessionId)
    const mouse = (type, x, y, button, clickCount) => {
      const buttons = type === "mouseReleased" ? 0 : { none: 0, left: 1, right: 2 }[button]
      return send("Input.dispatchMouseEvent", { type, x, y, button, buttons, clickCount })
    }

    const page = {
      send,
      // Runs a function in the page.
      async run(code, ...args) {
        const expression = `(${code})(...${JSON.stringify(args)})`
        const reply = await send("Runtime.evaluate", { expression, awaitPromise: true, returnByValue: true })
        if (reply.exceptionDetails) throw new Error(reply.exceptionDetails.exception.description)
        return reply.result.value
      },
      async until(code, ...args) {
        for (const end = Date.now() + 60_000; !await page.run(code, ...args); await sleep(20)) {
          if (Date.now() > end) throw new Error(`never true: ${code} ${args}`)
        }
      },
      async load() {
        await page.run(() => { window.isOld = true })
        await send("Page.navigate", { url: `http://127.0.0.1:${server.address().port}/` })
        await page.until(() => !window.isOld && !!document.querySelector("#lanes"))
      },
      // Loads the page with this text as the browser's saved show.
      async open(save) {
        await page.run(save => localStorage.setItem("show", save), save)
        await page.load()
      },
      saved: () => page.run(() => localStorage.getItem("show")),
      resize: (width, height) =>
        send("Emulation.setDeviceMetricsOverride", { width, height, deviceScaleFactor: 1, mobile: false }),
      // A target is a button's name, or else a CSS selector.
      middleOf: target => page.run(target => {
        const named = [...document.querySelectorAll("button")]
          .find(button => (button.ariaLabel ?? button.textContent).trim() === target)
        const box = (named ?? document.querySelector(target)).getBoundingClientRect()
        return [box.x + box.width / 2, box.y + box.height / 2]
      }, target),
      press: (x, y, button = "left") => mouse("mousePressed", x, y, button, 1),
      moveTo: (x, y, button = "left") => mouse("mouseMoved", x, y, button, 0),
      letGo: (x, y, button = "left") => mouse("mouseReleased", x, y, button, 1),
      async clickAt(x, y, button) {
        await page.press(x, y, button)
        await page.letGo(x, y, button)
      },
      click: async (target, button) => page.clickAt(...await page.middleOf(target), button),
      keyDown: (key, code = key) => send("Input.dispatchKeyEvent", { type: "keyDown", key, code }),
      playhead: () => page.run(() => playhead()),
      // Clicks the ruler at this time, scrolling to it if it's out of sight.
      async seek(seconds) {
        await page.clickAt(...await page.run(x => {
          const tracks = document.querySelector("#tracks")
          if (x < tracks.scrollLeft || x > tracks.scrollLeft + tracks.clientWidth - 100) tracks.scrollLeft = x - 300
          const box = document.querySelector(".ruler").getBoundingClientRect()
          return [box.x + x, box.y + 12]
        }, 60 * seconds))
      },
      // Runs a function in each page that's loaded from now on, before the page's own code.
      prepare: code => send("Page.addScriptToEvaluateOnNewDocument", { source: `(${code})()` }),
      async chooseFile(selector, name, bytes) {
        writeFileSync(join(folder, name), bytes)
        const { result } = await send("Runtime.evaluate", { expression: `document.querySelector("${selector}")` })
        await send("DOM.setFileInputFiles", { objectId: result.objectId, files: [join(folder, name)] })
      },
      async hideFor(ms) {
        const other = await call("Target.createTarget", { url: "about:blank" })
        await page.until(() => document.hidden)
        await sleep(ms)
        await call("Target.closeTarget", other)
        await send("Page.bringToFront")
        await page.until(() => !document.hidden)
      },
    }

    await send("Page.enable")
    await page.prepare(() => { window.playhead = () => parseFloat(document.querySelector("[role=timer]").textContent) })
    await page.resize(1280, 720)
    await page.load()
    await work(page)
  } finally {
    clearTimeout(watchdog)
    call("Browser.close").catch(() => {})
    await exited
    server.close()
    rmSync(folder, { recursive: true, force: true, maxRetries: 5 })
  }
}
