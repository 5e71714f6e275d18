# Reviews

## 2027-01-08, of d16e61f

Two bugs, both in the page. I found no wrong valve time, and no proved rule that fails.

### What I tried

All of it was on the built page in Chromium, with mouse, key and touch events.

- **Exports.** 40 random shows with pins, in the first and last bars, and 120 excerpts of them, against
  a separate model: rests, sags, marks, lateness, the peaks of bursts and plumes, and each excerpt's
  rows, length, count of cuts and wait. All agreed, and choosing bars never changed the saved show.
- **Input.** Odd bars, tempos and pin times. Show files that are empty, start with a byte order mark
  or come from a later version. Music that's empty, cut short, oddly named, or just at or over 15
  minutes. Keys pressed while the schedule is open, and its search and filters with an excerpt.
- **Saved work.** Replacing a show and getting it back, two tabs, a save that's cut short, and Undo of
  the music during play.
- **Size.** Seven shows of 200 bars. The slowest, with a cue on all 14,400 cells, loads in 7 s and
  takes about 1.5 s for each edit, even for a letter of its name.

I didn't try a real controller, phone or speaker, or any music but WAV.

### Bugs

**1. After a slider is dragged away and back, Choose music hangs.**

- Input: on a first visit, drag **Pump capacity** up from 700 L/min, bring it back to 700 and let go.
  Press **Choose music…** and pick a 20 s WAV file.
- Right answer: the show gets the music, as it does within a second if the slider isn't touched.
  README.md says that a file can be chosen, or is refused with the reason.
- What it did: the button spins, with no music and no message. It was still so after a minute, and
  choosing the file again didn't help. Nor did Play and Pause. A reload drops the choice. Pressing
  `B`, which has nothing to do with music, made it appear.
- The same happens with **Breeze speed**, with a selected cue's **Height** and **Length**, and with a
  finger at 390 by 800.

**2. A replaced show can be lost for good before any reload.**

- Input: open a show named "Mine" that has a cue. Choose **Load the sample**, and **Replace it**.
  Select a cue and press `L` 200 times, or make 200 other edits. Then Undo as far as it goes.
- Right answer: "Mine" comes back. README.md says "Undo brings back a replaced show until the page
  is reloaded", and a reload is the only risk that the question names when she chooses not to save.
- What it did: Undo stops at the sample and is disabled, and "Mine" is gone with no warning. After
  199 edits it does come back.
- One edit in a second tab also disables Undo in the first, and so loses the replaced show. That
  protects the other tab's work, but neither README.md nor the question mentions it.

### For the owner to decide

README.md names these gaps, and each could hurt. The shows are at 120 bpm on 700 L/min.

1. **An excerpt can open a valve for a few milliseconds.** With a 7 m burst on Crown at bar 8, beat 3,
   bars 9 to 12 open it at 0.000 s and close it at 0.026 s, though a valve takes 80 ms to act. The
   random excerpts had an opening of 2 ms. Should such a scrap be left out?
2. **A cut jet can be late, and the CSV doesn't say so.** With an 8 m plume of four beats at bar 8,
   beat 1, bars 9 to 12 give a peak of 0.000 s and a blank shortfall. Its water gets there at 1.357 s.
   Only the page names the cut.
3. **A controller that loops an excerpt can deny a valve its rest.** With a plume of 32 beats at bar 7,
   bars 9 to 9 open it at 0.000 s and close it at 4.000 s, in a 4.000 s slot. The page says to wait
   200 ms between runs, and the CSV doesn't.
4. **The exported settings can add up to more than the pump has.** Nine 8 m bursts ask for 1,127.7 L/min
   at once. The total stays within 700 only if the real pump sags as the model's does.
5. **A show can play another show's music without warning.** Give show A a 100 s mix.wav and save it as
   a file. Give show B a different, 50 s mix.wav. Open A again, and it takes B's recording as its own.
6. **A save that can't be read is out of a designer's reach.** The page shows the sample, and its
   warning goes at the first edit. The old text is then only in the browser's storage.
