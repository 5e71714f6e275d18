#!/usr/bin/env node
// Listens to the built page in Chromium. A page test can't, since its clock is simulated and the
// speaker's isn't.
import assert from "node:assert/strict"
import { saveOf, sleep, withBrowser } from "./support/browser.mjs"

// A minute whose samples rise steadily from 0 to 1, so each one says where in the file it is.
function ramp() {
  const rate = 8000, count = 60 * rate, file = Buffer.alloc(44 + 2 * count)
  file.write("RIFF....WAVEfmt ....................data")
  const words = [[4, 36 + 2 * count], [16, 16], [20, 0x10001], [24, rate], [28, 2 * rate], [32, 0x100002], [40, 2 * count]]
  for (const [at, word] of words) file.writeUInt32LE(word, at)
  for (let i = 0; i < count; i++) file.writeInt16LE(Math.round(32767 * i / count), 44 + 2 * i)
  return file
}

// This runs in the page, before the page's own code.
function eavesdrop() {
  const connect = AudioNode.prototype.connect
  AudioNode.prototype.connect = function (target) {
    if (target instanceof AudioDestinationNode) connect.call(this, window.ear ??= this.context.createAnalyser())
    return connect.call(this, target)
  }

  // The show's time of each note, going by where the music was last started.
  window.notes = []
  const { start: startMusic } = AudioBufferSourceNode.prototype, { start: startNote } = OscillatorNode.prototype
  AudioBufferSourceNode.prototype.start = function (when, offset) {
    window.zero = when - offset - 2
    startMusic.call(this, when, offset)
  }
  OscillatorNode.prototype.start = function (when) {
    notes.push(when - window.zero)
    startNote.call(this, when)
  }

  window.output = () => {
    const samples = new Float32Array(ear.fftSize)
    ear.getFloatTimeDomainData(samples)
    return samples
  }

  // How far the playhead is ahead of what's heard, at each of its next moves, in milliseconds.
  window.gaps = count => new Promise(resolve => {
    const found = []
    const observer = new MutationObserver(() => {
      const { contextTime, performanceTime } = ear.context.getOutputTimestamp()
      const unheard = ear.context.currentTime - contextTime - (performance.now() - performanceTime) / 1000
      found.push(Math.round(1000 * (playhead() - (2 + 60 * output().at(-1) - unheard))))
      if (found.length === count) { observer.disconnect(); resolve(found) }
    })
    observer.observe(document.querySelector("[role=timer]"), { characterData: true, childList: true, subtree: true })
  })
}

await withBrowser(async page => {
  const playFor = async seconds => page.until(time => playhead() >= time, await page.playhead() + seconds)
  const isSilent = () => output().every(sample => sample === 0)
  const hasMusic = () => !!document.querySelector("#music svg")

  // A busy machine can stop this script between its readings of the two, so it goes by the median.
  async function expectTogether(when) {
    const gaps = (await page.run(() => gaps(15))).map(Math.abs).sort((a, b) => a - b)
    console.log(`${when}: ${gaps[7]} ms apart, and at worst ${gaps[14]}`)
    assert.ok(gaps[7] <= 50, when)
  }

  await page.prepare(eavesdrop)
  const pins = [{ bar: 1, time: 2350 }, { bar: 5, time: 11_350 }, { bar: 7, time: 14_550 }]
  await page.open(saveOf({ tempo: 120, pins }))
  await page.chooseFile(".music input", "ramp.wav", ramp())
  await page.until(hasMusic)

  // After a reload, the music is decoded before any click has allowed sound.
  await sleep(1000)
  await page.load()
  await page.until(hasMusic)
  await page.click("Ticks and chimes")
  await page.click("Play")
  await playFor(0.5)
  assert.ok(await page.run(() => playhead() > 1.5 || output().every(sample => sample === 0)), "the lead-in is silent")
  await page.until(() => playhead() > 2.2)
  await expectTogether("from the start")

  await page.seek(30)
  await page.until(() => playhead() > 30.2)
  await expectTogether("after a jump")

  await page.click("Pause")
  await page.until(isSilent)
  const paused = await page.playhead()
  await sleep(300)
  assert.equal(await page.playhead(), paused)
  await page.click("Play")
  await playFor(0.2)
  await expectTogether("after a pause")

  await page.run(() => { for (const end = performance.now() + 1200; performance.now() < end;); })
  await expectTogether("after a slow edit")
  await page.hideFor(1500)
  await expectTogether("after a hidden tab")
  assert.deepEqual(await page.run(() => notes), [], "the ticks are off")

  // The ticks are on the pinned beats of the music, and those that a stall missed aren't made up.
  await page.click("Pause")
  await page.click("Ticks and chimes")
  await page.seek(11.5)
  await page.click("Play")
  await page.until(() => playhead() > 13)
  await page.run(() => { for (const end = performance.now() + 1200; performance.now() < end;); })
  await playFor(2)
  const notes = await page.run(() => notes)
  const beats = [...Array(100).keys()].map(beat => beat < 8 ? 11.35 + 0.4 * beat : 14.55 + 0.5 * (beat - 8))
  const beatOf = note => beats.findIndex(beat => Math.abs(beat - note) <= 0.05)
  assert.ok(notes.length > 0 && notes.every((note, i) => beatOf(note) > (i ? beatOf(notes[i - 1]) : 0)), `${notes}`)

  await page.click("Sound")
  await page.until(isSilent)
  await page.click("Ticks and chimes")
  await page.click("Sound")
  await playFor(0.3)
  await expectTogether("after Sound was off")

  await page.seek(3)
  await page.click("Remove the music")
  await page.until(isSilent)
  await page.click("Undo")
  await playFor(0.3)
  await expectTogether("after its removal was undone")

  await page.seek(61)
  await page.until(() => document.querySelector(".play").textContent.includes("Play"))
  assert.equal(await page.playhead(), 62)

  // The sample doesn't name this file, so only its own notes could sound.
  await page.click("Show")
  await page.click("Load the sample")
  await page.click("Replace it")
  await page.seek(10)
  await page.click("Play")
  await playFor(0.5)
  assert.ok(await page.run(isSilent), "the sample has no music")
})
