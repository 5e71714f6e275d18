// Serves the built site on the loopback address, and drives Chromium over its debugging pipe.
import { spawn } from "node:child_process"
import { mkdtempSync, readFileSync, rmSync, writeFileSync } from "node:fs"
import { createServer } from "node:http"
import { tmpdir } from "node:os"
import { extname, join } from "node:path"

const types = { ".html": "text/html", ".js": "text/javascript", ".css": "text/css" }

export const sleep = ms => new Promise(resolve => setTimeout(resolve, ms))

export async function withBrowser(work) {
  const folder = mkdtempSync(join(tmpdir(), "fountain-"))
  const server = createServer((request, response) => {
    const path = request.url === "/" ? "/index.html" : request.url
    try {
      const body = readFileSync(join(process.env.SITE, path))
      response.writeHead(200, { "content-type": types[extname(path)] ?? "text/plain" }).end(body)
    } catch {
      response.writeHead(404).end()
    }
  })
  await new Promise(resolve => server.listen(0, "127.0.0.1", resolve))

  const flags = ["--headless", "--remote-debugging-pipe", "--mute-audio", `--user-data-dir=${folder}`]
  if (process.getuid() === 0) flags.push("--no-sandbox")
  const chromium = spawn(process.env.CHROME_PATH ?? process.env.CHROME ?? "chromium", flags, {
    stdio: ["ignore", "ignore", "ignore", "pipe", "pipe"],
  })
  const exited = new Promise(resolve => chromium.on("exit", resolve))
  const watchdog = setTimeout(() => { chromium.kill(); throw new Error("timed out") }, 300_000)

  const waiting = new Map()
  let lastId = 0, unread = ""
  chromium.stdio[4].setEncoding("utf8").on("data", chunk => {
    const messages = (unread + chunk).split("\0")
    unread = messages.pop()
    for (const message of messages.map(text => JSON.parse(text))) waiting.get(message.id)?.(message)
  })
  const call = (method, params = {}, sessionId) => new Promise((resolve, reject) => {
    waiting.set(++lastId, reply => reply.error ? reject(new Error(reply.error.message)) : resolve(reply.result))
    chromium.stdio[3].write(JSON.stringify({ id: lastId, method, params, sessionId }) + "\0")
  })

  try {
    const { targetId } = await call("Target.createTarget", { url: "about:blank" })
    const { sessionId } = await call("Target.attachToTarget", { targetId, flatten: true })
    const send = (method, params) => call(method, params, sessionId)
    await send("Page.enable")
    await send("Emulation.setDeviceMetricsOverride", { width: 1280, height: 720, deviceScaleFactor: 1, mobile: false })

    const page = {
      send,
      // Runs a function in the page.
      async run(code, ...args) {
        const expression = `(${code})(...${JSON.stringify(args)})`
        const reply = await send("Runtime.evaluate", { expression, awaitPromise: true, returnByValue: true })
        if (reply.exceptionDetails) throw new Error(reply.exceptionDetails.exception.description)
        return reply.result.value
      },
      async until(code, ...args) {
        for (const end = Date.now() + 60_000; !await page.run(code, ...args); await sleep(20)) {
          if (Date.now() > end) throw new Error(`never true: ${code} ${args}`)
        }
      },
      async load() {
        await page.run(() => { window.isOld = true })
        await send("Page.navigate", { url: `http://127.0.0.1:${server.address().port}/` })
        await page.until(() => !window.isOld && !!document.querySelector("#lanes"))
      },
      async clickAt(x, y) {
        for (const type of ["mousePressed", "mouseReleased"]) {
          await send("Input.dispatchMouseEvent", { type, x, y, button: "left", clickCount: 1 })
        }
      },
      async click(name) {
        await page.clickAt(...await page.run(name => {
          const box = [...document.querySelectorAll("button")]
            .find(button => (button.ariaLabel ?? button.textContent).trim() === name)
            .getBoundingClientRect()
          return [box.x + box.width / 2, box.y + box.height / 2]
        }, name))
      },
      async chooseFile(selector, name, bytes) {
        writeFileSync(join(folder, name), bytes)
        const { result } = await send("Runtime.evaluate", { expression: `document.querySelector("${selector}")` })
        await send("DOM.setFileInputFiles", { objectId: result.objectId, files: [join(folder, name)] })
      },
      async hideFor(ms) {
        const other = await call("Target.createTarget", { url: "about:blank" })
        await page.until(() => document.hidden)
        await sleep(ms)
        await call("Target.closeTarget", other)
        await send("Page.bringToFront")
        await page.until(() => !document.hidden)
      },
    }
    await work(page)
  } finally {
    clearTimeout(watchdog)
    call("Browser.close").catch(() => {})
    await exited
    server.close()
    rmSync(folder, { recursive: true, force: true, maxRetries: 5 })
  }
}
