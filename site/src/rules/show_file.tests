import ./breeze { Breeze }
import ./builders { burst, pinned, plume, sweep }
import ./cue { Cue }
import ./generators { Passage }
import ./plan { Plan }
import ./sheet

// Designers keep files like this one, so it's written out here and not made by `encode`.
const kept = `{"fountain_show":{"name":"Fête","tempo":90,"capacity":2500,`
  + `"breeze":{"speed":35,"from":"east"},"cues":[`
  + `{"shape":"burst","nozzle":4,"step":0,"height":80,"light":"ice"},`
  + `{"shape":{"sweep":[8,6]},"nozzle":1,"step":3,"height":55,"light":"jade"},`
  + `{"shape":{"plume":12},"nozzle":0,"step":1599,"height":120,"light":"rose"}]}}`

test "a file that was saved earlier opens, with each kind of cue, and can be exported" {
  show = decode(kept) else panic("it's a show")
  expect sheet.rows(show, Plan(show)).size == 2 * (1 + 8 + 1)
  expect (show.name, show.tempo, show.capacity) == ("Fête", 90, 2500)
  expect show.breeze == Breeze { speed: 35, from: :east }
  expect show.cues == [
    burst(4, 0, 80),
    Cue { ..sweep(1, 3, 55, last: 8, length: 6), light: :jade },
    Cue { ..plume(0, 1599, 120, length: 12), light: :rose },
  ]
}

test "a file that's cut short anywhere is refused" {
  for size in 0..kept.size { expect decode(kept.first_bytes(size)) is none }
}

// This file and its schedule were made while a tempo was whole and there were no pins. At 97 bpm
// every step is rounded, and so is each of the sweep's peaks between them.
const older = `{"fountain_show":{"name":"Odd","tempo":97,"capacity":2500,"cues":[`
  + `{"shape":{"sweep":[3,7]},"nozzle":0,"step":5,"height":55},`
  + `{"shape":{"plume":5},"nozzle":4,"step":6,"height":120},`
  + `{"shape":"burst","nozzle":8,"step":1599,"height":80}]}}`

const older_schedule: [u8] = embed "golden/older-valves.csv"

test "an older file exports the schedule that it did, byte for byte" {
  show = decode(older) else panic("it's a show")
  expect show.pins == pinned([])
  expect sheet.to_csv(sheet.rows(show, Plan(show))).bytes == older_schedule
}

test "any pins open as they were saved" (passage: Passage) {
  expect decode(encode(passage.pinned_show())) == passage.pinned_show()
}

fn with_pins(pins: [(Int, Int)]) -> Text {
  listed = pins.map(((bar, time)) => `{"bar":` + "{bar}" + `,"time":` + "{time}}").join(",")
  `{"fountain_show":{"stet_version":2,"tempo":92.45,"pins":[` + listed + "]}}"
}

test "a file whose pins break a rule isn't a show" {
  expect decode(with_pins([(1, 2000), (2, 3200), (3, 6000)]))
    == Show { tempo: 92.45, pins: pinned([(2, 3200), (3, 6000)]) }
  broken: List<List<(Int, Int)>> = [
    [(1, 2000), (2, 3199), (3, 6000)],
    [(1, 2000), (2, 8001)],
    [(1, 2000), (3, 6000), (3, 6000)],
    [(1, 2000), (3, 6000), (3, 8000)],
    [(1, 2000), (3, 6000), (2, 4000)],
    [(1, 2000), (201, 402_000)],
    [(1, 1999)],
    [(1, 62_001)],
    [(2, 4000)],
    [],
  ]

  for pins in broken { expect decode(with_pins(pins)) is none }
}
