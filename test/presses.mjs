#!/usr/bin/env node
// Ends a press in the ways that a page test can't, in which the page never hears it being let go.
import assert from "node:assert/strict"
import { withBrowser } from "./support/browser.mjs"

const burst = step => ({ shape: "burst", nozzle: 4, step, height: 70 })
const pins = [{ bar: 1, time: 2000 }, { bar: 6, time: 12_000 }]
const show = JSON.stringify({ stet_version: 2, tempo: 120, pins, cues: [burst(40), burst(1500)] })

await withBrowser(async page => {
  const mouse = (type, x, y, buttons) =>
    page.send("Input.dispatchMouseEvent", { type, x, y, buttons, button: buttons ? "left" : "none" })
  const middleOf = selector => page.run(selector => {
    const box = document.querySelector(selector).getBoundingClientRect()
    return [box.x + box.width / 2, box.y + box.height / 2]
  }, selector)
  const nameOf = selector => page.run(selector => document.querySelector(selector).ariaLabel, selector)

  const endings = {
    "a move with no button": (x, y) => mouse("mouseMoved", x + 30, y, 0),
    "another window": () => page.run(() => window.dispatchEvent(new FocusEvent("blur"))),
  }

  await page.load()
  await page.run(show => localStorage.setItem("show", show), show)
  for (const target of ["#cue-0", ".pin:last-of-type"]) {
    for (const [ending, end] of Object.entries(endings)) {
      await page.load()
      const [x, y] = await middleOf(target), name = await nameOf(target)
      await page.clickAt(x + 120, (await middleOf(".ruler"))[1])
      await mouse("mousePressed", x, y, 1)
      await page.send("Input.dispatchKeyEvent", { type: "keyDown", key: " ", code: "Space" })
      await mouse("mouseMoved", x + 15, y, 1)
      await page.until(() => parseFloat(document.querySelector("[role=timer]").textContent) > 14.6)
      assert.equal(await page.run(() => document.querySelector("#tracks").scrollLeft), 0, ending)
      assert.notEqual(await nameOf(target), name, ending)

      await end(x, y)
      await page.until(() => document.querySelector("#tracks").scrollLeft > 0)
      await mouse("mouseReleased", x + 30, y, 0)
      assert.equal(await nameOf(target), name, ending)
      assert.equal(await page.run(() => localStorage.getItem("show")), show, ending)
    }
  }
})
