import ./builders { burst, sweep }

test "the tracks go on past the end of any show" (show: Show) {
  music_end = each(0, 62_000, 902_000)
  expect max(show.end(), music_end) < show.tracks_end(music_end)
}

test "jets are in the order of their peaks, whatever order their cues were placed in" {
  cues: List<Cue> = [burst(0, 3, 50), sweep(1, 0, 50, last: 2, length: 4)]
  expect Show { cues }.jets().map(jet => (jet.cue, jet.peak)) == [(1, 2000), (0, 2900), (1, 3200)]
}
