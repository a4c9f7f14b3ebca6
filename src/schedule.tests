import random
import ./diary { booked_by_hand }
import ./job { Job, Meters, Millimeters }
import ./room { ClockTime }
import ./split { Stack }
import ./samples {
  any_days_off, heights_of, hopeless_job, room_of, small_job, stable_roll, stretchy_roll,
}

fn outcome_of(job: Job, room: Room) -> Outcome { choose(Model(Job { ..job, room }), room) }

// Made-up stacks, whose last cut ends at `finish`.
fn ending_at(finish: Int, heights: [Size]) -> Schedule {
  last = Booking { table: 0, spread_start: 0, spread_end: 1, cut_start: 6, cut_end: finish }
  Schedule { split: splits.evenly(heights, 9), tasks: [], bookings: [last] }
}

test "the sooner finish wins, then fewer stacks, and then the higher stack where they differ" {
  (better, worse) = each(
    (ending_at(10, [2, 2, 2]), ending_at(11, [6])),
    (ending_at(10, [3, 3]), ending_at(10, [4, 1, 1])),
    (ending_at(10, [2, 3, 1]), ending_at(10, [2, 2, 2])),
  )

  expect better.is_better_than(worse) and not worse.is_better_than(better)
}

test "a job with no safe split is told apart from one that the hours don't fit" {
  expect outcome_of(hopeless_job(), room_of()) is :none_safe
  expect outcome_of(small_job([stretchy_roll("navy", 2)]), room_of(closes: "08:40")) is :none_fits
}

test "each roll can have a height of its own" {
  job = small_job([stretchy_roll("navy", 2), stable_roll("gray", 3)])
  expect outcome_of(job, room_of()) is :booked(chosen) and heights_of(chosen.split) == [1, 1, 3]
}

// The rest of this file is a slow model of how a schedule is chosen, and its tests. To the model, a
// split is just its stacks' heights.

fn even_heights(layers: Int, limit: Int) -> List<Int> {
  count = (layers + limit - 1) / limit
  List.filled_by(count, at => layers / count + if at < layers % count { 1 } else { 0 })
}

fn plain_need(model: Model, stack: Stack) -> Int? {
  var need: Int? = none
  for cut in model.forecast_stack(stack, model.wait_count) {
    limit = model.job.tolerance_mm
    is_good = cut.layers.all(layer => layer.shrinkage.all(mm => mm.abs() <= limit))
    need = if is_good { need else cut.minutes } else { none }
  }

  need
}

// Simulates the stack for a supervisor who'd wait a day longer for each day off.
fn plain_long_rests(job: Job, room: Room, stack: Stack) -> List<Int> {
  hours = job.max_wait_hours + 24 * (room.days_off?.size else 0)
  patient = Model(Job { ..job, max_wait_hours: hours })
  patient.forecast_stack(stack, patient.wait_count).filter_map(cut => {
    step = if cut.minutes <= 2 * 1440 { 60 } else if cut.minutes <= 7 * 1440 { 240 } else { 1440 }
    is_good = cut.layers.all(layer => layer.shrinkage.all(mm => mm.abs() <= job.tolerance_mm))
    is_long = cut.minutes > job.max_wait_hours * 60 and cut.minutes % step == 0
    if is_long and is_good { cut.minutes } else { none }
  })
}

// The needs of stacks of these heights, from the order's layer `first` on.
fn plain_needs(all: Map<(Int, Int), Int?>, first: Int, heights: [Int]) -> List<Int>? {
  var found = List<Int>(), start = first
  for height in heights {
    found.push(try (all.get((start, height)) else panic("every stack was simulated")))
    start += height
  }

  found
}

fn plain_splits(model: Model, all: Map<(Int, Int), Int?>) -> List<List<Int>> {
  limits = List.filled_by(model.job.max_stack_layers, at => at + 1)
  var found = List<List<Int>>()
  for limit in limits {
    found.push(even_heights(model.layer_rolls.size, limit))
    found.push(model.job.rolls.flat_map(roll => even_heights(roll.layers, limit)))
  }

  for wait in model.waits() {
    var heights = List<Int>(), first = 0
    for roll in model.job.rolls {
      ready = limits.map(limit => even_heights(roll.layers, limit)).filter(alone => {
        plain_needs(all, first, alone) is some(waits) and waits.all(need => need <= wait)
      })

      if ready.min_by(alone => alone.size) is some(fewest) { heights.extend(fewest) }
      first += roll.layers
    }

    if heights.sum() == first { found.push_unique(heights) }
  }

  found
}

// Each job takes a whole number of half minutes for a layer.
fn plain_outcome(model: Model, room: Room) -> Outcome {
  var all = Map<(Int, Int), Int?>()
  for start in 0..model.layer_rolls.size {
    for end in start + 1..=min(start + model.job.max_stack_layers, model.layer_rolls.size) {
      all[(start, end - start)] = plain_need(model, Stack { start, end })
    }
  }

  halves = (2.0 * model.job.minutes_per_layer).to_int() else panic("it's whole")
  var is_any_safe = false, booked = List<Schedule>()
  for heights in plain_splits(model, all) {
    rests = plain_needs(all, 0, heights) else continue
    is_any_safe = true
    split = splits.evenly(heights.map(height => Size(height)), model.job.max_stack_layers)
    tasks = List.filled_by(heights.size, at => {
      long_rests = plain_long_rests(model.job, room, split.stacks[at])
      Task { spread_minutes: (heights[at] * halves + 1) / 2, need: rests[at], long_rests }
    })

    bookings = booked_by_hand(room, model.waits(), tasks) else continue
    booked.push(Schedule { split, tasks, bookings })
  }

  best = booked.min_by(one => {
    finish = one.bookings.map(each => each.cut_end).max() else 0
    (finish, one.bookings.size, heights_of(one.split).map(height => -height))
  }) else return if is_any_safe { :none_fits } else { :none_safe }

  :booked(best)
}

fn any_two_rolls_and_room(edit rng: random.Rng) -> (Job, Room) {
  navy = stretchy_roll("navy", rng.between(1, 3))
  gray = stable_roll("gray", rng.between(1, 4))

  var job = small_job(if rng.below(2) == 0 { [navy, gray] } else { [gray, navy] })
  job.max_wait_hours = rng.between(2, 5)
  job.tolerance_mm = Millimeters.units(rng.between(25, 100))
  job.minutes_per_layer = F64(rng.between(1, 9)) / 2.0

  closes = rng.between(500, 1100)
  room = Room {
    tables: rng.between(1, 4),
    cut_minutes: rng.between(1, 60),
    opens: ClockTime { minute: 480 },
    closes: ClockTime { minute: closes },
    start: ClockTime { minute: rng.between(480, closes - 1) },
  }

  (job, room)
}

test "the schedule is the one that a plain reading of the rules gives" {
  set_time_limit(120s)
  var rng = random.new(u32(each(0..40)))
  (job, room) = any_two_rolls_and_room(edit rng)
  model = Model(job)
  expect choose(model, room) == plain_outcome(model, room)
}

// Two lists of long rests may differ in those that could never be booked.
fn without_long_rests(take outcome: Outcome) -> Outcome {
  :booked(chosen) = outcome else return outcome
  :booked(Schedule { ..chosen, tasks: chosen.tasks.map(task => Task { ..task, long_rests: [] }) })
}

test "a schedule with days off is the one that a plain reading of the rules gives" {
  set_time_limit(120s)
  var rng = random.new(u32(each(0..60)))
  var (job, room) = any_two_rolls_and_room(edit rng)
  room.days_off = any_days_off(edit rng)
  job.room = room
  job.max_wait_hours = rng.between(4, 30)

  // Some stacks spoil if they lie too long, as their ends creep in from under this piece.
  job.pieces[0].start_m = Meters.units(rng.between(46, 56))

  model = Model(job)
  expect without_long_rests(choose(model, room)) == without_long_rests(plain_outcome(model, room))
}
