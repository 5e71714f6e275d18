// A flurry is a run of openings that overlap one another, each counted from when it would start
// with no delay. So taking back delays in one flurry changes no flow in another.
import ./jet { Opening }

pub data Flurry { from: Int, to: Int }

pub fn Flurry.holds(self, opening: Opening) -> Bool {
  @from <= opening.jet.launch() and opening.end() <= @to
}

pub fn among(openings: [Opening]) -> List<Flurry> {
  claim every opening in openings { result.any(flurry => flurry.holds(opening)) }
  claim every later in 0..result.size {
    every earlier in 0..later { result[earlier].to <= result[later].from }
  }

  sorted = openings.sorted_by(opening => opening.jet.launch())
  var flurries = List<Flurry>()
  for at, opening in sorted {
    invariant every done in sorted[..at] { flurries.any(flurry => flurry.holds(done)) }
    invariant every flurry in flurries {
      every next in sorted[at..] { flurry.from <= next.jet.launch() }
    }

    (from, to) = (opening.jet.launch(), opening.end())
    if edit flurries.last() is some(last) and from < last.to {
      last.to = max(last.to, to)
    } else {
      flurries.push(Flurry { from, to })
    }
  }

  flurries
}
