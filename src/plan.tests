import random
import ./job { Job, Millimeters, RecoveryTest }
import ./samples {
  heights_of, roll_with, small_job, stable_roll, stable_swatch, stretchy_roll, stretchy_swatch,
}

fn Plan.wait(self) -> Int? { @ready.map(ready => @cuts[ready].minutes) }

test "stable fabric is stacked as high as allowed, and cut at once" {
  plan = recommend(Model(small_job([stable_roll("gray", 7)])))
  expect heights_of(plan.split) == [3, 2, 2] and plan.wait() == 5
}

test "rolls are kept apart when one would hold the other back" {
  plan = recommend(Model(small_job([stretchy_roll("navy", 1), stable_roll("gray", 3)])))
  expect heights_of(plan.split) == [1, 3] and plan.ready is not none
}

test "there's no wait if friction holds too much stretch, or if time is too short" {
  usual = small_job([stretchy_roll("navy", 3)])
  job = each(Job { ..usual, table_friction: 1.5 }, Job { ..usual, max_wait_hours: 1 })
  plan = recommend(Model(job))
  expect heights_of(plan.split) == [3] and plan.ready is none
}

// This forecasts the split in full, and looks at every number.
fn plain_wait(model: Model, split: Split) -> Int? {
  limit = model.job.tolerance_mm
  var wait: Int? = none
  for cut in model.forecast(split) {
    is_good = cut.layers.all(layer => layer.shrinkage.all(mm => mm.abs() <= limit))
    wait = if is_good { wait else cut.minutes } else { none }
  }

  wait
}

// Each roll is a job by itself, which is tried in one stack, then in two, and so on.
fn plain_own_split(job: Job) -> Split? {
  var heights = List<Size>()
  for roll in job.rolls {
    alone = Model(Job { ..job, rolls: [roll] })
    ways = List.filled_by(roll.layers, fewer => {
      List.filled_by(fewer + 1, at => Size((roll.layers + fewer - at) / (fewer + 1)))
    })

    heights.extend(try ways.first_where(way => {
      way[0] <= job.max_stack_layers and plain_wait(alone, splits.evenly(way, way[0])) is not none
    }))
  }

  splits.evenly(heights, job.max_stack_layers)
}

fn plain_choice(model: Model) -> (Split, Int)? {
  roll_layers = model.job.rolls.map(roll => Size(roll.layers))
  var tried = splits.candidates(roll_layers, model.job.max_stack_layers)
  if plain_own_split(model.job) is some(own) { tried.push(own) }

  working = tried.filter_map(split => (split, try plain_wait(model, split)))
  working.min_by(((split, minutes)) => (split.stacks.size, minutes))
}

test "the plan for a stretchy roll and a stable one is what trying every split gives" {
  set_time_limit(120s)
  (navy, gray, limit) = (each(1, 3), each(1, 2), each(2, 3, 5, 9))
  rolls = [stretchy_roll("navy", navy), stable_roll("gray", gray)]
  model = Model(Job { ..small_job(rolls), tolerance_mm: Millimeters(limit) })
  plan = recommend(model)
  expect plan.wait().map(minutes => (plan.split, minutes)) == plain_choice(model)
}

// Two or three rolls, some of which are far harder to rest than others.
fn any_mixed_order(edit rng: random.Rng) -> Job {
  swatches = [stretchy_swatch, stable_swatch, RecoveryTest { ..stable_swatch, stretched_mm: 512.0 }]
  var job = small_job(List.filled_by(rng.between(2, 3), at => {
    roll_with("r{at}", rng.between(1, 5), [swatches[rng.below(3)]])
  }))

  (job.max_stack_layers, job.max_wait_hours) = (rng.between(2, 5), rng.between(1, 3))
  job.tolerance_mm = Millimeters.units(rng.between(50, 90))
  job
}

test "the plan for a random order is what trying every split gives" {
  set_time_limit(120s)
  var rng = random.new(u32(each(0..40)))
  model = Model(any_mixed_order(edit rng))
  plan = recommend(model)
  expect plan.wait().map(minutes => (plan.split, minutes)) == plain_choice(model)
}

test "an order never takes more stacks than its rolls would as jobs of their own" (seed: u32) {
  set_time_limit(120s)
  var rng = random.new(seed)
  job = any_mixed_order(edit rng)
  apart = job.rolls.map(roll => recommend(Model(Job { ..job, rolls: [roll] })))
  if apart.any(alone => alone.ready is none) { return }

  whole = recommend(Model(job))
  expect whole.ready is not none
    and whole.split.stacks.size <= apart.sum(alone => alone.split.stacks.size)
}

test "the forces balance at the far ends of the ranges" {
  set_time_limit(120s)
  var job = small_job([stretchy_roll("navy", 1), stable_roll("gray", 1)])
  job.max_wait_hours = 1
  job.table_length_m = each(4, 1000)
  job.spreading_tension_n_per_m = each(0.001, 300.0)
  job.minutes_per_layer = each(0.01, 1_000_000.0)
  (job.table_friction, job.layer_friction) = each((0.001, 10.0), (10.0, 0.001))
  job.rolls[1].weight_gsm = each(1.0, 10_000.0)

  // Nothing can shrink by more than the piece's whole length.
  for cut in recommend(Model(job)).cuts {
    expect cut.layers.all(layer => layer.shrinkage.all(mm => mm.abs() <= 750.1))
  }
}
