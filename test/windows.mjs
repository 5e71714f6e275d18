#!/usr/bin/env node
// Looks for the tracks in hundreds of windows, which would take a page test too long.
import assert from "node:assert/strict"
import { saveOf, withBrowser } from "./support/browser.mjs"

const widths = [320, 390, 600, 844, 859, 860, 915, 1024, 1100, 1280, 2560]
const heights = [320, 360, 412, 480, 519, 520, 560, 600, 640, 720, 1000]

// A long name for the music, or the warning about a save, makes the header taller.
const saves = ["{}", saveOf({ music: `${"Overture ".repeat(9)}.wav` }), "unreadable"]

// This runs in the page. It gives the parts that no scrolling brings into view.
async function outOfReach() {
  for (let i = 0; i < 2; i++) await new Promise(requestAnimationFrame)

  function canSee(selector, from, to) {
    const part = document.querySelector(selector)

    // It's brought a little below the middle, to be clear of the divider's unseen margin for a finger.
    const middle = () => part.getBoundingClientRect().top + (from + to) / 2 - 4
    for (let box = part; box = box.parentElement;) {
      const { top, height } = box.getBoundingClientRect()
      if (box === document.documentElement) scrollBy(0, middle() - innerHeight / 2)
      else if (/auto|scroll/.test(getComputedStyle(box).overflowY)) box.scrollTop += middle() - top - height / 2
    }
    const { top, left } = part.getBoundingClientRect()
    return [from + 1, to - 1].every(y => part.contains(document.elementFromPoint(left + 30, top + y)))
  }

  const parts = [[".ruler", 0, 24], ["#pins", 0, 22], ["#music", 0, 30]]
  for (let first = 0; first <= 6; first++) parts.push(["#lanes", 30 * first, 30 * (first + 3)])
  return parts.filter(part => !canSee(...part)).map(part => part.join(" "))
}

await withBrowser(async page => {
  const failures = []
  async function look(window) {
    const missing = await page.run(outOfReach)
    if (missing.length > 0) failures.push(`${window}: ${missing.join(", ")}`)
  }

  for (const isTouch of [false, true]) {
    await page.send("Emulation.setTouchEmulationEnabled", { enabled: isTouch })
    for (const save of saves) {
      await page.open(save)
      assert.equal(await page.run(() => matchMedia("(pointer: coarse)").matches), isTouch)
      for (const width of widths) {
        for (const height of heights) {
          await page.resize(width, height)
          await look(`${width} by ${height}, touch ${isTouch}, save ${saves.indexOf(save)}`)
        }
      }
    }

    await page.resize(900, 700)
    await page.run(() => document.querySelector("main [role=separator]").focus())
    await page.keyDown("End")
    await look(`the divider at its lowest, touch ${isTouch}`)
  }

  assert.equal(failures.length, 0, `${failures.length} windows, such as\n${failures.slice(0, 3).concat(failures.slice(-3)).join("\n")}`)
})
