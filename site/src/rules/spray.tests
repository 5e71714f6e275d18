import ./builders { burst }
import ./plan { Plan }
import ./show { Show }

test "a burst flies on after its valve closes, until each drop has landed" {
  // Water leaves from 990 ms to 1,290 ms, and each drop is in the air for 2,020 ms.
  fountain = Plan(Show { cues: [burst(4, 0, 50)] }).fountain
  expect fountain.flows_at(1290).sum() == 0
  expect [989, 990, 1290, 2000, 3009, 3010, 3299, 3300].map(time => airborne(fountain, time).size)
    == [0, 1, 30, 30, 30, 29, 1, 0]
}

test "a sag doesn't slow the water that left before it" {
  // The tall jet runs from 436 ms, and the other joins it at about 650 ms.
  fountain = Plan(Show { capacity: 2800, cues: [burst(0, 0, 120), burst(1, 0, 100)] }).fountain
  tall = airborne(fountain, 2000).filter(drop => drop.nozzle == 0)
  expect tall.first()?.flow == 1535
  expect tall.last()?.flow == 1535 * 2800 / (1535 + 1401)
}
