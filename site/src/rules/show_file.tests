import ./breeze { Breeze }
import ./cue { Cue }
import ./plan { Plan }
import ./sheet

// Designers keep files like this one, so it's written out here and not made by `encode`.
const kept = `{"fountain_show":{"name":"Fête","tempo":90,"capacity":2500,`
  + `"breeze":{"speed":35,"from":"east"},"cues":[`
  + `{"shape":"burst","nozzle":4,"step":0,"height":80,"light":"ice"},`
  + `{"shape":{"sweep":[8,6]},"nozzle":1,"step":3,"height":55,"light":"jade"},`
  + `{"shape":{"plume":12},"nozzle":0,"step":1599,"height":120,"light":"rose"}]}}`

test "a file that was saved earlier opens, with each kind of cue, and can be exported" {
  show = decode(kept) else panic("it's a show")
  expect sheet.rows(show, Plan(show)).size == 2 * (1 + 8 + 1)
  expect (show.name, show.tempo, show.capacity) == ("Fête", 90, 2500)
  expect show.breeze == Breeze { speed: 35, from: :east }
  expect show.cues == [
    Cue { shape: :burst, nozzle: 4, step: 0, height: 80 },
    Cue { shape: :sweep(8, 6), nozzle: 1, step: 3, height: 55, light: :jade },
    Cue { shape: :plume(12), nozzle: 0, step: 1599, height: 120, light: :rose },
  ]
}

test "a file that's cut short anywhere is refused" {
  for size in 0..kept.size { expect decode(kept.first_bytes(size)) is none }
}
