import ./builders { burst, plume }
import ./plan { Plan }

fn exported(show: Show) -> Text { to_csv(rows(show, Plan(show))) }

test "the export lists the commands of all the valves by time" {
  expect exported(Show { tempo: 120, cues: [burst(0, 0, 20), plume(4, 0, 50, length: 4)] }).lines()
    == [
      `time_s,valve,nozzle,action,setting_l_min,peak_s,cue,shortfall`,
      `0.910,5,Crown,open,99.1,2.000,"Plume on Crown at bar 1, beat 1",`,
      `1.281,1,West arch,open,62.7,2.000,"Burst on West arch at bar 1, beat 1",`,
      `1.581,1,West arch,close,0.0,2.000,"Burst on West arch at bar 1, beat 1",`,
      `1.910,5,Crown,close,0.0,2.000,"Plume on Crown at bar 1, beat 1",`,
    ]
}

test "the export marks the opening of a jet that sags" {
  lines = exported(Show { capacity: 2000, cues: List.filled_by(4, it => burst(it, 0, 50)) }).lines()
  expect lines[1].starts_with("1.411,1,West arch,open,99.1,2.000,")
  expect lines[1].ends_with(",West arch sags to 1.2 m of 5.0 m.")
  expect lines.count(line => line.contains("sags")) == 4
}

test "an empty show exports just the header" { expect exported(Show {}).lines().size == 1 }
