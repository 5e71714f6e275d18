fn tempo_of(times: [Int]) -> Tempo? {
  var taps = Taps()
  for time in times { taps.add(time) }
  taps.tempo()
}

expect tempo_of([1000]) is none
expect tempo_of([0, 480, 1020, 1500]) == 120
expect tempo_of([0, 0, 40, 500]) == 120
expect tempo_of([0, 500, 9000, 9750]) == 80
expect tempo_of([0, 1900]) == 40
expect tempo_of([0, 200]) == 200
expect tempo_of([0] + List.filled_by(9, i => 1500 + 600 * i)) == 100
expect tempo_of(List.filled_by(9, i => 649 * i)) == 92.45
