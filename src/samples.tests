// Jobs that several modules' tests share.
import json
import random
import ./job { Job, Piece, Reading, RecoveryTest, Roll, Tolerance }
import ./room { ClockTime, Day, Room }
import ./split { Split }

// A swatch of 500 mm that was held at 20 N/m. Each reading is its minutes and its length.
pub fn measured_swatch(stretched_mm: F64, readings: [(F64, F64)]) -> RecoveryTest {
  RecoveryTest {
    tension_n_per_m: 20.0,
    stretched_mm,
    relaxed_mm: 500.0,
    readings: readings.map(((minutes, mm)) => Reading { minutes, mm }),
  }
}

// The same, read after a minute, 10 minutes, an hour, 4 hours and a day.
pub fn day_long_swatch(stretched_mm: F64, mm: [F64; 5]) -> RecoveryTest {
  minutes = [1.0, 10.0, 60.0, 240.0, 1440.0]
  measured_swatch(stretched_mm, List.filled_by(5, at => (minutes[at], mm[at])))
}

// The same, read nine times, from 6 seconds to two days.
pub fn closely_read_swatch(stretched_mm: F64, mm: [F64; 9]) -> RecoveryTest {
  minutes = [0.1, 1.0, 5.0, 15.0, 40.0, 120.0, 300.0, 720.0, 2880.0]
  measured_swatch(stretched_mm, List.filled_by(9, at => (minutes[at], mm[at])))
}

// One fabric stretches by 6% and takes hours to recover. The other can be cut almost at once.
pub const stretchy_swatch = day_long_swatch(530.0, [515.0, 512.0, 507.5, 503.5, 500.5])
pub const stable_swatch = measured_swatch(505.0, [(1.0, 501.0), (30.0, 500.4), (1440.0, 500.0)])

// The stretchy swatch, with 502 typed for its 512. No fabric fits that.
pub const mistyped_swatch = day_long_swatch(530.0, [515.0, 502.0, 507.5, 503.5, 500.5])

pub fn roll_with(name: Str, layers: Int, recovery_tests: [RecoveryTest]) -> Roll {
  Roll { name, weight_gsm: 180.0, layers, recovery_tests }
}

pub fn stretchy_roll(name: Str, layers: Int) -> Roll { roll_with(name, layers, [stretchy_swatch]) }
pub fn stable_roll(name: Str, layers: Int) -> Roll { roll_with(name, layers, [stable_swatch]) }

// Two pieces on a short table, in low stacks, which is quick to simulate. It has no room.
pub fn small_job(rolls: [Roll]) -> Job {
  Job {
    table_length_m: 4,
    spreading_tension_n_per_m: 10.0,
    tolerance_mm: 4,
    max_stack_layers: 3,
    max_wait_hours: 12,
    rolls,
    pieces: [
      Piece { name: "front", start_m: 0.2, length_m: 0.7 },
      Piece { name: "back", start_m: 1.6, length_m: 0.75 },
    ],
  }
}

// The front lies at the table's very end. Every layer draws in from under it, so nothing works.
pub fn hopeless_job() -> Job {
  var entered = small_job([stretchy_roll("navy", 2)])
  entered.pieces[0].start_m = 0
  entered
}

// The end of this layer creeps in from under the front. So the front is off by 2.8 mm after 4 h,
// but by 4.0 after the longest wait of 12 h, 5.0 after 24 h, 5.5 after 48 h and 5.6 after 64 h.
pub fn creeping_job(front_tolerance: Tolerance) -> Job {
  var entered = small_job([stretchy_roll("navy", 1)])
  entered.pieces[0] = Piece { ..entered.pieces[0], start_m: 0.05, tolerance_mm: front_tolerance }
  entered
}

pub fn knit(name: Str, layers: Int, weight_gsm: F64, stretched_mm: F64, mm: [F64; 5]) -> Roll {
  Roll { name, weight_gsm, layers, recovery_tests: [day_long_swatch(stretched_mm, mm)] }
}

// This roll, the interlock and the T-shirts are those of examples/t-shirts.json.
pub fn jersey(layers: Int) -> Roll {
  knit("navy jersey", layers, 160.0, 526.0, [515.0, 512.0, 507.5, 503.5, 500.5])
}

pub fn interlock(color: Str, layers: Int) -> Roll {
  knit("{color} interlock", layers, 220.0, 512.0, [506.0, 504.5, 502.5, 501.0, 500.0])
}

pub fn t_shirts(rolls: [Roll], room: Room = room_of()) -> Job {
  Job {
    table_length_m: 6,
    spreading_tension_n_per_m: 10.0,
    tolerance_mm: 5,
    max_stack_layers: 24,
    rolls,
    pieces: [
      Piece { name: "front", start_m: 0.15, length_m: 0.72 },
      Piece { name: "back", start_m: 2.6, length_m: 0.75 },
      Piece { name: "sleeve", start_m: 3.4, length_m: 0.25 },
      Piece { name: "neckband", start_m: 5.3, length_m: 0.45, tolerance_mm: 3 },
    ],
    room,
  }
}

pub fn clock(time: Str) -> ClockTime { json.decode<ClockTime>("\"{time}\"") }

pub fn room_of(
  tables: Int = 2,
  start: Str? = none,
  closes: Str = "17:00",
  days_off: [Day]? = none,
) -> Room {
  Room {
    tables,
    cut_minutes: 30,
    opens: clock("08:00"),
    closes: clock(closes),
    start: start.map(time => clock(time)),
    days_off: days_off.map(days => Set.of(days)),
  }
}

// Up to four of the first week's days, in any order.
pub fn any_days_off(edit rng: random.Rng) -> Set<Day> {
  var days = Set<Day>()
  for _ in 0..rng.between(1, 4) { _ = days.add(rng.between(1, 7)) }
  days
}

pub fn heights_of(split: Split) -> List<Int> { split.stacks.map(stack => stack.height()) }

// The rest of this file is for files that no Job could stand for. A path is names and list indexes
// with dots between them, such as "rolls.0.layers".

// The JSON with `entry` at that path, exactly as it's written.
pub fn with_entry(source: Str, path: Str, entry: Str) -> Text {
  placeholder = json.from_text("the entry goes here")
  var tree = json.decode<json.Tree>(source)
  expect tree.put_at(path.split('.').list(), placeholder)
  tree.json().replace(placeholder.json(), entry)
}

pub fn without_entry(source: Str, path: Str) -> Text {
  var tree = json.decode<json.Tree>(source)
  expect tree.remove_at(path.split('.').list()) is not none
  tree.json()
}
