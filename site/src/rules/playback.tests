// Plays an exported CSV as a controller would, on README.md's model of the fountain, and compares
// what happens with the show's cues. It works out its own times, flows and heights.
import csv
import ./builders { chord, pinned, plume, sweep }
import ./excerpt { Bars, Excerpt }
import ./generators { Passage, Phrase, Sketch }
import ./grid_model { modeled_time }
import ./nozzles
import ./plan { Plan }
import ./sheet
import ./show { Show }
import ./units { Seconds, Tenths }

// A jet as the designer asked for it, or as the export describes it. Valves are numbered from 1.
data Order { due: Int, valve: Int, setting: Int, duration: Int, cue: Text }
Order is Ordered

// An order as it's played. `start` is when its water leaves the nozzle.
data Run { order: Order, start: Int, mark: Text }

// A flow is also the water's speed, in centimeters a second, and a height is in tenths of a meter.
fn rise_ms(flow: Int) -> Int { 1000 * flow / 981 }
fn height_of(flow: Int) -> Int { flow * flow / (2 * 981 * 10) }

fn setting_for(height: Int) -> Int {
  var flow = 0
  while height_of(flow) < height { flow += 1 }
  flow
}

// The show's orders, by when they're due, and then by their cues' places in the show.
fn orders_in(show: Show) -> List<Order> {
  var orders = List<Order>()
  for cue in show.cues {
    (last, length) = match cue.shape {
      :burst => (cue.nozzle, 0)
      :sweep(last, length) => (last, length)
      :plume(length) => (cue.nozzle, length)
    }

    from = modeled_time(show.tempo, show.pins, cue.step, 1)
    to = modeled_time(show.tempo, show.pins, cue.step + length, 1)
    crosses_pin = show.pins.any(pin => cue.step < 8 * (pin.bar - 1) < cue.step + length)
    for nozzle in min(cue.nozzle, last)..=max(cue.nozzle, last) {
      wait = if nozzle == cue.nozzle {
        0
      } else if crosses_pin {
        (hop, hops) = ((nozzle - cue.nozzle).abs(), (last - cue.nozzle).abs())
        modeled_time(show.tempo, show.pins, cue.step * hops + length * hop, hops) - from
      } else {
        (to - from) * (nozzle - cue.nozzle) / (last - cue.nozzle)
      }

      orders.push(Order {
        due: from + wait,
        valve: nozzle + 1,
        setting: setting_for(cue.height),
        duration: if cue.shape is :plume(_) { to - from } else { 300 },
        cue: cue.name(),
      })
    }
  }

  orders.sorted_by(order => order.due)
}

fn Order.clashes_with(self, other: Order) -> Bool {
  gap = (other.due - rise_ms(other.setting)) - (@due - rise_ms(@setting))
  @valve == other.valve and gap < @duration + 200 and -gap < other.duration + 200
}

// Of two orders that are too close for one valve, the one that's due first is kept.
fn playable(orders: [Order]) -> List<Order> {
  var kept = List<Order>()
  for order in orders {
    if not kept.any(other => other.clashes_with(order)) { kept.push(order) }
  }

  kept
}

fn read_ms(cell: Str) -> Int { (Seconds.read(cell) else panic("that isn't a time")).units }
fn read_flow(cell: Str) -> Int { (Tenths.read(cell) else panic("that isn't a setting")).units }

// Obeys the commands in turn, and fails if one misuses its valve.
fn play(export: Str) -> List<Run> {
  var runs = List<Run>(), opened = Map<Int, Run>(), last_moved = [-200; 9], clock = 0
  for cells in csv.rows(export, ',')[1..] {
    [time_s, number, nozzle, action, setting, peak_s, cue, mark] =
      cells else panic("a row has 8 cells")
    (time, valve) = (read_ms(time_s), number.to_int() else panic("that isn't a valve"))
    expect time >= clock
    expect nozzle == nozzles.name(valve - 1)
    expect action == if opened.has(valve) { "close" } else { "open" }
    expect time - last_moved[valve - 1] >= if opened.has(valve) { 1 } else { 200 }
    if opened.swap_remove(valve) is some(run) {
      expect (read_flow(setting), read_ms(peak_s)) == (0, run.order.due)
      expect cue == run.order.cue and mark == ""
      runs.push(Run { ..run, order: Order { ..run.order, duration: time - last_moved[valve - 1] } })
    } else {
      order = Order { due: read_ms(peak_s), valve, setting: read_flow(setting), duration: 0, cue }
      opened[valve] = Run { order, start: time + 80, mark }
    }

    (last_moved[valve - 1], clock) = (time, time)
  }

  expect opened.is_empty()
  runs
}

fn Run.end(self) -> Int { @start + @order.duration }
fn Run.covers(self, time: Int) -> Bool { @start <= time < @end() }

// What leaves each nozzle at this time.
fn flows_at(runs: [Run], capacity: Int, time: Int) -> List<Int> {
  var asked = List.filled(9, 0)
  for run in runs {
    if run.covers(time) { asked[run.order.valve - 1] += run.order.setting }
  }

  asked.map(flow => flow * capacity / max(asked.sum(), capacity))
}

fn expect_faithful_export(show: Show) {
  plan = Plan(show)
  runs = play(sheet.to_csv(sheet.rows(show, plan)))

  // The settings, peaks and lengths are the cues' own, and only a clash leaves one out.
  orders = orders_in(show)
  expect runs.map(run => run.order).sorted() == playable(orders).sorted()
  expect plan.shortfalls.size == orders.size - runs.size + runs.count(run => run.mark != "")

  // The preview shows the water that the export would throw.
  changes = runs.flat_map(run => [run.start, run.end()])
  for time in changes.flat_map(time => [time - 1, time]) {
    expect plan.fountain.flows_at(time).map(flow => Int(flow))
      == flows_at(runs, show.capacity, time)
  }

  for run in runs {
    order = run.order
    moments = changes.filter(time => run.covers(time)).sorted()
    flows = moments.map(time => flows_at(runs, show.capacity, time)[order.valve - 1])
    lowest = flows.min() else panic("a run covers its own start")
    highest = flows.max() else panic("a run covers its own start")
    early_ms = order.due - (run.start + rise_ms(flows[0]))
    late_ms = run.start + rise_ms(highest) - order.due
    expect late_ms <= 150
    if lowest == order.setting {
      expect run.mark == "" and early_ms == 0
    } else {
      (reached, wanted) = (Tenths.units(height_of(lowest)), Tenths.units(height_of(order.setting)))
      early = if early_ms == 0 { "" } else { ", and peaks {early_ms} ms early" }
      expect early_ms >= 0 and reached < wanted
      var mark = "{nozzles.name(order.valve - 1)} sags to {reached} m of {wanted} m{early}."
      if highest != lowest {
        var low_ms = 0
        for i, flow in flows {
          if flow == lowest { low_ms += (moments.get(i + 1) else run.end()) - moments[i] }
        }

        late = if late_ms > 0 { ", {late_ms} ms late" } else { "" }
        mark.add(" It's that low for {low_ms} of its {order.duration} ms,")
        mark.add(" and at best reaches {Tenths.units(height_of(highest))} m{late}.")
      }

      expect run.mark == mark
    }
  }
}

test "a controller that plays any export never misuses a valve, and throws what the cues ask for" (
  sketch: Sketch,
) {
  expect_faithful_export(sketch.show())
}

test "any chord's export misuses no valve, and throws what its cues ask for" (phrase: Phrase) {
  expect_faithful_export(phrase.show())
}

test "an export from any bar, tempo and pump misuses no valve, and throws what its cues ask for" (
  passage: Passage,
) {
  expect_faithful_export(passage.show())
}

test "an export with any pins misuses no valve, and throws what its cues ask for" (
  passage: Passage,
) {
  expect_faithful_export(passage.pinned_show())
}

test "the longest show's export misuses no valve at its ends, and throws what its cues ask for" {
  last_plume = plume(4, 1599, 120, length: 64)
  last_sweep = sweep(8, 1599, 10, last: 0, length: 64)
  cues = chord(0, [12; 9]) + [last_plume, last_sweep] + chord(1599, [12; 9])
  expect_faithful_export(Show { tempo: each(40, 200), capacity: each(2000, 13_814, 14_000), cues })
  slowest = pinned([(1, 62_000), (200, 1_256_000)])
  expect_faithful_export(Show { tempo: 40, pins: slowest, cues })
}

// An excerpt throws the water that the whole export does in its time, and no other.
fn expect_faithful_excerpt(show: Show, from: Int, to: Int) {
  plan = Plan(show)
  whole = play(sheet.to_csv(sheet.rows(show, plan)))
  part = Excerpt(show.grid(), Bars { from, to })
  runs = play(sheet.to_csv(sheet.excerpt_rows(show, plan, part)))
  start = modeled_time(show.tempo, show.pins, 8 * (from - 1), 1) - 2000
  length = modeled_time(show.tempo, show.pins, 8 * to, 1) - start
  expect (part.start, part.length()) == (start, length)

  // The water is 80 ms behind the commands.
  expect runs.all(run => 80 <= run.start and run.end() <= length + 80)
  changes = runs.flat_map(run => [run.start, run.end()])
    + whole.flat_map(run => [run.start - start, run.end() - start])
  for time in changes.flat_map(time => [time - 1, time]) + [80] {
    if not (80 <= time < length + 80) { continue }
    expect flows_at(runs, show.capacity, time) == flows_at(whole, show.capacity, start + time)
  }

  cuts = part.cuts(plan.fountain).map(it => (it.jet.nozzle + 1, Int(it.jet.peak), Int(it.jet.flow)))
  for run in runs {
    same = whole.first_where(
      it => it.order.valve == run.order.valve and it.covers(start + run.start)
    ) else panic("the whole show has no such jet")
    expect run.order
      == Order { ..same.order, due: same.order.due - start, duration: run.order.duration }
    expect run.mark == same.mark

    // One valve can play a tall jet and a low one that are due together.
    is_cut = cuts.has((same.order.valve, same.order.due, same.order.setting))
    expect is_cut == (run.order.duration < same.order.duration)
  }

  // It can be played again after its pause, and no sooner.
  again = length + part.pause_ms(plan.fountain)
  rests = runs.flat_map(run => {
    runs.filter(it => it.order.valve == run.order.valve).map(next => again + next.start - run.end())
  })

  expect rests.all(rest => rest >= 200) and (again == length or rests.has(200))
}

test "a controller that plays any excerpt never misuses a valve, and throws the show's own water" (
  passage: Passage,
) {
  show = passage.pinned_show()
  first_bar = (show.cues.map(cue => cue.step).min() else 0) / 8 + 1
  for from in max(1, first_bar - 2)..=min(200, first_bar + 3) {
    for to in from..=min(200, from + 1) { expect_faithful_excerpt(show, from, to) }
  }

  expect_faithful_excerpt(show, 1, 200)
}
