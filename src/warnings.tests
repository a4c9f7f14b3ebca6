import random
import ./job { RecoveryTest }
import ./samples { measured_swatch, roll_with, stretchy_roll }

pub fn gap_warning(roll: Str, between: Str) -> Text {
  "Warning: roll \"{roll}\" has no reading between {between} min, so the wait may be too short."
}

test "a miss of over 1 mm is warned of, and a wait at the first or last reading isn't" {
  roll = stretchy_roll("navy", 1)
  (minutes, is_covered) = each((1, true), (1440, true), (1441, false))
  expect for_roll(roll, 1.0, [minutes]).size == if is_covered { 0 } else { 1 }
  expect for_roll(roll, 1.01, [minutes]).size == if is_covered { 1 } else { 2 }
}

// The times are in hundredths of a minute.
fn swatch_read_at(times: [Int]) -> RecoveryTest {
  measured_swatch(530.0, times.map(time => (F64(time) / 100.0, 510.0)))
}

// In hundredths of a minute. Many are at one of the rule's limits, or just to either side of it.
fn any_reading_time(edit rng: random.Rng, others: [Int]) -> Int {
  limit = if rng.choice(others) is some(other) and other < 100_000 { 30 * other } else { 1000 }
  match rng.below(3) {
    0 => limit + rng.between(-1, 1)
    1 => rng.between(1, 1000)
    else => rng.between(1, 300_000)
  }
}

test "each long gap in a roll's readings is warned of, and no other" (seed: u32) {
  var rng = random.new(seed), times = List<Int>()
  for _ in 0..rng.between(3, 6) { times.push(any_reading_time(edit rng, times)) }
  rng.shuffle(edit times)

  roll = roll_with("a", 1, times.chunks(3).map(swatch_read_at))

  var gaps = List<Text>()
  for end in Set.of(times).keys().sorted() {
    start = times.filter(time => time < end).max() else 0
    if end <= 1000 or end <= 30 * start { continue }
    gaps.push(gap_warning("a", "{F64(start) / 100.0} and {F64(end) / 100.0}"))
  }

  expect for_roll(roll, 0.0, []) == gaps

  // They come after a poor fit, and before a wait that's outside the readings.
  all = for_roll(roll, 2.0, [60_000])
  expect all[0].contains("misses a measurement") and all[all.size - 1].ends_with("is a guess.")
  expect all[1..all.size - 1] == gaps
}

test "a reading just 30 times as late as the last leaves no gap, whatever a float's rounding" {
  for hundredths in 1..=1000 {
    roll = roll_with("a", 1, [swatch_read_at([hundredths, 30 * hundredths])])
    expect for_roll(roll, 0.0, []).is_empty()
  }
}
