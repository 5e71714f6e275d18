#!/usr/bin/env node
// Drags with the right mouse button, which a page test can't hold down.
import assert from "node:assert/strict"
import { saveOf, sleep, withBrowser } from "./support/browser.mjs"

const pins = [{ bar: 1, time: 2000 }, { bar: 3, time: 6000 }]
const save = saveOf({ name: "Mine", tempo: 120, pins, cues: [{ shape: "burst", nozzle: 4, step: 8, height: 80 }] })

await withBrowser(async page => {
  async function drag(x, y, button) {
    await page.press(x, y, button)
    await page.moveTo(x + 60, y, button)
    await page.letGo(x + 60, y, button)
  }

  const cue = () => page.middleOf("#cue-0")
  const uses = {
    "the burst": async button => drag(...await cue(), button),
    "the pin": async button => drag(...await page.middleOf(".pin:last-of-type"), button),
    "an empty track": async button => drag(...(await cue()).map(it => it + 60), button),
    "Pin the bar": button => page.click("Pin the bar", button),
    "Tap the beat": async button => {
      await page.click("Tap the beat", button)
      await sleep(700)
      await page.click("Tap the beat", button)
    },
  }

  async function start() {
    await page.open(save)
    await page.seek(8.1)
  }

  await start()
  for (const [name, use] of Object.entries(uses)) {
    await use("right")
    assert.equal(await page.saved(), save, name)
    assert.equal(await page.playhead(), 8.1, name)
    assert.ok(await page.run(() => document.querySelector("[aria-label=Undo]").disabled), name)
  }

  // With the left button they all edit the show, so those above didn't just miss. A busy machine can
  // leave two taps too far apart, so they're tried again.
  for (const [name, use] of Object.entries(uses)) {
    await start()
    for (let tries = 0; tries < 5 && await page.saved() === save; tries++) await use("left")
    assert.notEqual(await page.saved(), save, name)
  }
})
