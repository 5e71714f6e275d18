# Reviews

## 2027-01-08, of d16e61f

Two bugs, both in the page. I found no wrong valve time, and no proved rule that fails.

### What I tried

All of it was on the built page in Chromium, with mouse, key and touch events.

- **Exports.** 40 random shows with pins, in the first and last bars, and 120 excerpts of them, against
  a separate model: rests, sags, marks, lateness, the peaks of bursts and plumes, and each excerpt's
  rows, length, count of cuts and wait. All agreed, and choosing bars never changed the saved show.
- **Input.** Odd bars, tempos and pin times. Show files that are empty, start with a byte order mark
  or come from a later version. Music that's empty, cut short, oddly named, or just at or over 15
  minutes. Keys pressed while the schedule is open, and its search and filters with an excerpt.
- **Saved work.** Replacing a show and getting it back, two tabs, a save that's cut short, and Undo of
  the music during play.
- **Size.** Seven shows of 200 bars. The slowest, with a cue on all 14,400 cells, loads in 7 s and
  takes about 1.5 s for each edit, even for a letter of its name.

I didn't try a real controller, phone or speaker, or any music but WAV.

### Bugs

**1. After a slider is dragged away and back, Choose music hangs.**

- Input: on a first visit, drag **Pump capacity** up from 700 L/min, bring it back to 700 and let go.
  Press **Choose music…** and pick a 20 s WAV file.
- Right answer: the show gets the music, as it does within a second if the slider isn't touched.
  README.md says that a file can be chosen, or is refused with the reason.
- What it did: the button spins, with no music and no message. It was still so after a minute, and
  choosing the file again didn't help. Nor did Play and Pause. A reload drops the choice. Pressing
  `B`, which has nothing to do with music, made it appear.
- The same happens with **Breeze speed**, with a selected cue's **Height** and **Length**, and with a
  finger at 390 by 800.

**2. A replaced show can be lost for good before any reload.**

- Input: open a show named "Mine" that has a cue. Choose **Load the sample**, and **Replace it**.
  Select a cue and press `L` 200 times, or make 200 other edits. Then Undo as far as it goes.
- Right answer: "Mine" comes back. README.md says "Undo brings back a replaced show until the page
  is reloaded", and a reload is the only risk that the question names when she chooses not to save.
- What it did: Undo stops at the sample and is disabled, and "Mine" is gone with no warning. After
  199 edits it does come back.
- One edit in a second tab also disables Undo in the first, and so loses the replaced show. That
  protects the other tab's work, but neither README.md nor the question mentions it.

### For the owner to decide

README.md names these gaps, and each could hurt. The shows are at 120 bpm on 700 L/min.

1. **An excerpt can open a valve for a few milliseconds.** With a 7 m burst on Crown at bar 8, beat 3,
   bars 9 to 12 open it at 0.000 s and close it at 0.026 s, though a valve takes 80 ms to act. The
   random excerpts had an opening of 2 ms. Should such a scrap be left out?
2. **A cut jet can be late, and the CSV doesn't say so.** With an 8 m plume of four beats at bar 8,
   beat 1, bars 9 to 12 give a peak of 0.000 s and a blank shortfall. Its water gets there at 1.357 s.
   Only the page names the cut.
3. **A controller that loops an excerpt can deny a valve its rest.** With a plume of 32 beats at bar 7,
   bars 9 to 9 open it at 0.000 s and close it at 4.000 s, in a 4.000 s slot. The page says to wait
   200 ms between runs, and the CSV doesn't.
4. **The exported settings can add up to more than the pump has.** Nine 8 m bursts ask for 1,127.7 L/min
   at once. The total stays within 700 only if the real pump sags as the model's does.
5. **A show can play another show's music without warning.** Give show A a 100 s mix.wav and save it as
   a file. Give show B a different, 50 s mix.wav. Open A again, and it takes B's recording as its own.
6. **A save that can't be read is out of a designer's reach.** The page shows the sample, and its
   warning goes at the first edit. The old text is then only in the browser's storage.

## 2027-01-08, a second review, of 87e75c8

Five more bugs, all in the page. The code hasn't changed since the review above, so its two bugs and
six gaps still stand.

### What I tried

I looked where the first review didn't, on the built page in headless Chromium. Phones and languages
were emulated.

- **The breeze.** 60 random shows, of which 29 wet a path, against a separate model that plays their
  CSVs: the wet paths, their liters, the cues to blame and the dry limit. All agreed. Twenty of the
  shows were also put on the pump that they're said to need, and none sagged.
- **Editing.** 80 runs of 50 random clicks, drags, keys and choices of music, with keys in the middle
  of drags. Nothing panicked, and a reload, or Undo to the start and Redo, always gave the right cues
  and pins. Also drags during play and off the tracks, tapped and typed tempos, and sorting the schedule.
- **Music.** MP3, WebM, MP4, a WAV whose header has no true length, and a file that's deleted or
  rewritten after it's chosen. The MP3s were silent frames, put together by hand.
- **The browser.** Storage that fills up and is then freed, phones on their side, a tablet, and number
  formats for Germany, France and Brazil.
- **Planning time.** Over 500 loads of random shows, with up to about 3,000 cues on pumps of 200 to
  700 L/min. The slowest took 5 s.

I didn't try a real controller, phone or speaker, or any other browser.

### Bugs

**1. During play, a click or a small drag can move a cue by five bars, or a pin by ten seconds.**

- Input: at 1280 by 720 and 120 bpm, have bursts on Crown at beat 1 of bars 6 and 26. Play, and press
  on the first just before the playhead reaches the right edge, at about 14.1 s. When the tracks have
  scrolled on, move the mouse 1 px to the right and let go.
- Right answer: the cue is selected and stays at bar 6, beat 1, as it does if the mouse doesn't move.
  A half beat is 15 px wide.
- What it did: it moved to bar 11, beat 2½, and that was saved with no message. A drag of one half
  beat put it at bar 11, beat 3.
- The same click on an empty track at bar 6 placed the new burst at bar 11, beat 2½. On bar 6's pin,
  it moved the pin from 12.000 s to 22.767 s, and so every cue after bar 1's line. The tracks scroll
  about every 11 s, and Undo helps only if she notices.

**2. On a large phone that's on its side, there are no tracks.**

- Input: open the page on a touch screen of 915 by 412. It's the same at 932 by 430, 896 by 414 and
  874 by 402.
- Right answer: the tracks can be seen or scrolled to, as they can at 844 by 390. The page is to work
  on a phone, and it says "Click a track where a burst should peak."
- What it did: the tracks are 0 px high, and so are the ruler, the pins and the waveform. Neither a
  swipe nor dragging the divider shows them, so no cue can be placed or moved.

**3. A four-minute MP3 is refused as being over 15 minutes long.**

- Input: choose a 7.6 MB MP3 of variable bit rate that has no length header (Xing), with 2 s at
  32 kbit/s and then 238 s at 256 kbit/s. That's the shape of a song that starts with silence. Five
  minutes with the rest at 224 kbit/s does the same.
- Right answer: the show gets the music. Chromium decodes the file to 240.013 s, and README.md's limit
  is 15 minutes. README.md also refuses a file that *says* it's over 30 minutes, but this one gives
  no length.
- What it did: "“v.mp3” is over 15 minutes long, so nothing has changed." She can't use the file, and
  the reason is false. Six minutes with 0.5 s at 32 kbit/s, and the rest at 192, was taken.

**4. A sweep can end on a different track from the one where it's let go.**

- Input: choose **Sweep**. Press 27 px down West arch's 30 px track, and let go a bar later, 11 px
  down West lily's, which is where its peaks are drawn.
- Right answer: a sweep from West arch to West lily. The page says to drag "from a sweep's first peak
  to its last".
- What it did: a sweep from West arch to West fan, which is one jet too few. From 3 px down West arch
  to 22 px down West lily, it went on to Crown. A new burst that's dragged from 5 px to 22 px down
  Crown's track, and never leaves it, lands on East lily.

**5. With German or Brazilian number formats, a pin's time can't be typed as the page writes it.**

- Input: with the browser's locale at de-DE or pt-BR, click bar 1's pin, type 11.352 and press Enter.
  Then try 11,353.
- Right answer: at least the first is taken, as it is in English and French. Just below the field, the
  page says "Bar 1 can be pinned from 2.000 s to 62.000 s."
- What it did: it refused both, and 2.350 and 3.000 too, with "That could be two numbers. Write 11352
  or 11.3520." Every time that I tried with three decimals was refused. A fourth digit gets round it.

### For the owner to decide

1. **"Save as a file and go on" goes on even if there's no file.** README.md says that the page can't
   tell. A show named with 90 Japanese characters, or 260 letters, gave no file at all. A browser with
   a window may ask for a shorter name instead. Should the file's name have a limit?
2. **A refused tempo doesn't give the range.** Typing 300 gets "Beats a minute: This isn't valid.",
   with no word of 40 to 200.
