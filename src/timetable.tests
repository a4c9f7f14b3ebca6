import ./booking { Booking, Task }
import ./job { Roll }
import ./samples { mistyped_swatch, roll_with, small_job, stable_roll, stretchy_roll }
import ./split

// Stacks of two layers with made-up rests, each spread an hour after the one before it.
fn text_for(rolls: [Roll], rests: [Int]) -> List<Text> {
  model = Model(small_job(rolls))
  bookings = List.filled_by(rests.size, table => {
    spread_start = 480 + 60 * table
    cut_start = spread_start + 2 + rests[table]
    Booking {
      table,
      spread_start,
      spread_end: spread_start + 2,
      cut_start,
      cut_end: cut_start + 30,
    }
  })

  tasks = List.filled(rests.size, Task { spread_minutes: 2, need: 5 })
  chosen = Schedule { split: split.evenly([model.layer_rolls.size], 2), tasks, bookings }
  text(model, chosen).lines().map(line => Text(line))
}

test "each stack has a line, under the time when the last cut ends" {
  expect text_for([stretchy_roll("navy", 1), stable_roll("gray", 3)], [1440, 75]) == [
    "Schedule: 2 stacks, all cut by day 2 08:32",
    "Stack 1, table 1: 1 of navy, 1 of gray. Spread day 1 08:00 to 08:02, "
      + "rest 24 h (needs 5 min), cut day 2 08:02 to 08:32.",
    "Stack 2, table 2: 2 of gray. Spread day 1 09:00 to 09:02, "
      + "rest 1 h 15 min (needs 5 min), cut day 1 10:17 to 10:47.",
    `Warning: roll "gray" has no reading between 30 and 1440 min, so the wait may be too short.`,
  ]
}

expect [0, 1439, 1440, 14_405].map(minute => day_and_time(minute))
  == ["day 1 00:00", "day 1 23:59", "day 2 00:00", "day 11 00:05"]

test "each roll is warned of in turn, with its own different rests, shortest first" {
  rolls = [stretchy_roll("a", 7), roll_with("b", 3, [mistyped_swatch])]
  lines = text_for(rolls, [2880, 1440, 2880, 1500, 1560])[6..]
  guess = "cover 1 to 1440 min, so its state after"
  expect lines.size == 5
    and lines[2].starts_with(`Warning: the model misses a measurement of roll "b"`)
  expect lines[..2] + lines[3..] == [
    "Warning: the readings of roll \"a\" {guess} 25 h is a guess.",
    "Warning: the readings of roll \"a\" {guess} 48 h is a guess.",
    "Warning: the readings of roll \"b\" {guess} 25 h is a guess.",
    "Warning: the readings of roll \"b\" {guess} 26 h is a guess.",
  ]
}

test "a name can't add a line or a control character" {
  lines = text_for([stretchy_roll("a\nStack 2\u{1b}[2J", 1)], [5])
  expect lines.size == 2 and not lines[1].contains("\u{1b}")
}
