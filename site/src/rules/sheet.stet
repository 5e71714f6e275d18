// The valve schedule as it's shown and exported.
import csv
import fields
import ./excerpt { Excerpt }
import ./nozzles
import ./plan { Plan }
import ./schedule { Action, Command }
import ./show { Show }
import ./units { Seconds, Tenths }

// `setting` is the flow that the valve asks for from this time on, in liters a minute. `shortfall`
// is blank unless this opens the valve for a jet that falls short.
pub data Row {
  number: Int,
  time: Seconds,
  valve: Int,
  nozzle: Text,
  action: Action,
  setting: Tenths,
  peak: Seconds,
  cue: Text,
  shortfall: Text,
}

pub Row is fields.Fields

spec fn tells(row: Row, command: Command, plan: Plan, start: Int) -> Bool {
  (jet, is_opening) = (command.jet, command.action == :open)
  row.time.units == command.time
    and row.valve == jet.nozzle + 1
    and row.action == command.action
    and row.setting.units == (if is_opening { jet.flow } else { 0 })
    and row.peak.units == jet.peak - start
    and (row.shortfall != "") == (is_opening and any named in plan.shortfalls { named.jet == jet })
}

pub fn rows(show: Show, plan: Plan) -> List<Row> {
  // There's a row for each command, which says what that does.
  claim result.size == schedule.commands(plan.fountain).size
  claim every i, command in schedule.commands(plan.fountain) { tells(result[i], command, plan, 0) }

  rows_for(show, plan, schedule.commands(plan.fountain), 0)
}

pub fn excerpt_rows(show: Show, plan: Plan, part: Excerpt) -> List<Row> {
  claim every row in result { 0 <= row.time.units <= part.end - part.start }
  claim result.size == part.commands(plan.fountain).size
  claim every i, command in part.commands(plan.fountain) {
    tells(result[i], command, plan, part.start)
  }

  rows_for(show, plan, part.commands(plan.fountain), part.start)
}

// The commands' clock starts at `start` on the show's.
fn rows_for(show: Show, plan: Plan, commands: [Command], start: Int) -> List<Row> {
  claim result.size == commands.size
  claim every i, command in commands { tells(result[i], command, plan, start) }

  reasons = Map.of(plan.shortfalls, outcome => (outcome.jet, plan.explain(outcome)))
  prove every jet, reason in reasons {
    reason != "" and any named in plan.shortfalls { named.jet == jet }
  }

  var rows = List<Row>()
  for command in commands {
    jet = command.jet
    is_opening = command.action == :open
    rows.push(Row {
      number: rows.size + 1,
      time: units.seconds(command.time),
      valve: jet.nozzle + 1,
      nozzle: nozzles.name(jet.nozzle),
      action: command.action,
      setting: units.liters_a_minute(if is_opening { jet.flow } else { 0 }),
      peak: units.seconds(jet.peak - start),
      cue: show.cues[jet.cue].name(),
      shortfall: if is_opening { reasons.get(jet) else "" } else { "" },
    })
  }

  rows
}

pub fn to_csv(rows: [Row]) -> Text {
  var out = csv.Writer.for_programs(',')
  out.write_row([
    "time_s", "valve", "nozzle", "action", "setting_l_min", "peak_s", "cue", "shortfall",
  ])
  for row in rows {
    out.write_row([
      "{row.time}",
      "{row.valve}",
      row.nozzle,
      row.action.name,
      "{row.setting}",
      "{row.peak}",
      row.cue,
      row.shortfall,
    ])
  }

  out.take_text()
}
