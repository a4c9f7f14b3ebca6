// Says where a roll's recovery tests are too poor to rely on.
import json
import ./durations { duration }
import ./job { Roll }
import ./model { Model }
import ./recovery

// A fit that misses a measurement by more than this can't be put down to reading a ruler.
const max_miss_mm = 1.0

// As a rule of thumb, a reading leaves too long a gap if it's past this many minutes, and past this
// multiple of the time before it.
const early_minutes = 10.0
const max_time_ratio = 30.0

// `rests` has a list for each roll, of the rests after which its layers are cut.
pub fn for_job(model: Model, rests: [List<Int>]) -> List<Text> {
  var found = List<Text>()
  for index, roll in model.job.rolls {
    miss_mm = model.cloths[index].fabric.worst_miss_mm(roll.recovery_tests)
    found.append(for_roll(roll, miss_mm, rests[index]))
  }

  found
}

fn for_roll(roll: Roll, miss_mm: F64, rests: [Int]) -> List<Text> {
  name = json.quote(roll.name)
  times = recovery.times_read(roll.recovery_tests)
  poor_fit(name, miss_mm) + long_gaps(name, times) + rests_outside(name, times, rests)
}

fn poor_fit(name: Str, miss_mm: F64) -> List<Text> {
  if miss_mm > max_miss_mm {
    [
      "Warning: the model misses a measurement of roll {name} by {miss_mm.to_fixed(1)} mm. Check its tests.",
    ]
  } else {
    []
  }
}

fn long_gaps(name: Str, times: [F64]) -> List<Text> {
  var found = List<Text>(), earlier = 0.0
  for later in times {
    if is_long_gap(earlier, later) {
      found.push(
        "Warning: roll {name} has no reading between {earlier} and {later} min, so the wait may be too short."
      )
    }

    earlier = later
  }

  found
}

// The last factor allows for rounding, since with floats 30 times 4.1 is just under 123.
fn is_long_gap(earlier: F64, later: F64) -> Bool {
  later > early_minutes and later > earlier * max_time_ratio * (1.0 + 2.0 * F64.epsilon())
}

fn rests_outside(name: Str, times: [F64], rests: [Int]) -> List<Text> {
  (first, last) = (times[0], times[times.size - 1])
  rests.filter(rest => not (first <= F64(rest) <= last)).map(rest => {
    "Warning: the readings of roll {name} cover {first} to {last} min, so its state after {duration(rest)} is a guess."
  })
}
