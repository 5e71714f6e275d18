#!/usr/bin/env node
// Ends a press in the ways that a page test can't, in which the page never hears it being let go.
import assert from "node:assert/strict"
import { saveOf, withBrowser } from "./support/browser.mjs"

const burst = step => ({ shape: "burst", nozzle: 4, step, height: 70 })
const pins = [{ bar: 1, time: 2000 }, { bar: 6, time: 12_000 }]
const save = saveOf({ tempo: 120, pins, cues: [burst(40), burst(1500)] })

await withBrowser(async page => {
  const nameOf = selector => page.run(selector => document.querySelector(selector).ariaLabel, selector)

  const endings = {
    "a move with no button": (x, y) => page.moveTo(x + 30, y, "none"),
    "another window": () => page.run(() => window.dispatchEvent(new FocusEvent("blur"))),
  }

  for (const target of ["#cue-0", ".pin:last-of-type"]) {
    for (const [ending, end] of Object.entries(endings)) {
      await page.open(save)
      const [x, y] = await page.middleOf(target), name = await nameOf(target)
      await page.seek(14)
      await page.press(x, y)
      await page.keyDown(" ", "Space")
      await page.moveTo(x + 15, y)
      await page.until(() => playhead() > 14.6)
      assert.equal(await page.run(() => document.querySelector("#tracks").scrollLeft), 0, ending)
      assert.notEqual(await nameOf(target), name, ending)

      await end(x, y)
      await page.until(() => document.querySelector("#tracks").scrollLeft > 0)
      await page.letGo(x + 30, y)
      assert.equal(await nameOf(target), name, ending)
      assert.equal(await page.saved(), save, ending)
    }
  }
})
