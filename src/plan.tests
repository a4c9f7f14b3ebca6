import random
import ./job as jobs
import ./samples { jersey_test, job_json, roll_json, stable_test }

fn model_of(source: Str) -> Model { Model(jobs.read(source)) }
fn Plan.heights(self) -> List<Int> { @split.stacks.map(stack => stack.height()) }
fn Plan.wait(self) -> Int? { @ready.map(ready => @cuts[ready].minutes) }

fn cuts_of(shrinkages: [Millimeters]) -> List<Cut> {
  shrinkages.map(back => {
    Cut { minutes: 5, layers: [CutLayer { layer: 0, draw_in: 0, shrinkage: [0, back] }] }
  })
}

test "the wait is the first from which a piece stays within tolerance" {
  job = jobs.read(job_json([roll_json("navy", 1)]))
  expect first_lasting(job, cuts_of([9, 4.1, 4, 3])) == 2
  expect first_lasting(job, cuts_of([9, 3, -4.1, -4])) == 3
  expect first_lasting(job, cuts_of([1, 1])) == 0
  expect first_lasting(job, cuts_of([9, 3, 4.1])) == none
}

test "a piece's own tolerance replaces the job's" {
  source = job_json([roll_json("navy", 1)]).replace("0.75", `0.75, "tolerance_mm": 9`)
  expect first_lasting(jobs.read(source), cuts_of([9.1, 9, 5])) == 1
}

test "stable fabric is stacked as high as allowed, and cut at once" {
  plan = recommend(model_of(job_json([roll_json("gray", 7, stable_test)])))
  expect plan.heights() == [3, 2, 2] and plan.wait() == 5
}

test "rolls are kept apart when one would hold the other back" {
  source = job_json([roll_json("navy", 1), roll_json("gray", 3, stable_test)])
  plan = recommend(model_of(source))
  expect plan.heights() == [1, 3] and plan.ready is not none
}

test "there's no wait if friction holds too much stretch, or if time is too short" {
  (before, after) = each(
    (`"rolls"`, `"table_friction": 1.5, "rolls"`),
    (`"max_wait_hours": 12`, `"max_wait_hours": 1`),
  )

  plan = recommend(model_of(job_json([roll_json("navy", 3)]).replace(before, after)))
  expect plan.heights() == [3] and plan.ready is none
}

// This forecasts every split in full, and looks at every number.
fn plain_choice(model: Model, roll_layers: [Size], limit: Millimeters) -> (Split, Int)? {
  var best: (Split, Int)? = none
  for split in splits.candidates(roll_layers, model.job.max_stack_layers) {
    var wait: Int? = none
    for cut in model.forecast(split) {
      is_good = cut.layers.all(layer => layer.shrinkage.all(mm => mm.abs() <= limit))
      wait = if is_good { wait else cut.minutes } else { none }
    }

    minutes = wait else continue
    cost = (split.stacks.size, minutes)
    is_better = best.map(((other, longer)) => cost < (other.stacks.size, longer)) else true
    if is_better { best = (split, minutes) }
  }

  best
}

test "the plan is the one that trying every split gives" {
  set_time_limit(120s)
  (navy, gray, limit) = (each(1, 3), each(1, 2), each(2, 3, 5, 9))
  rolls = [roll_json("navy", navy, jersey_test), roll_json("gray", gray, stable_test)]
  model = model_of(job_json(rolls).replace(`"tolerance_mm": 4`, "\"tolerance_mm\": {limit}"))
  plan = recommend(model)
  expect plan.wait().map(minutes => (plan.split, minutes))
    == plain_choice(model, [navy, gray], Millimeters(limit))
}

// Two or three rolls, some of which are far harder to rest than others.
fn any_order(edit rng: random.Rng) -> Job {
  swatches = [jersey_test, stable_test, stable_test.replace("505", "512")]
  var job = jobs.read(job_json(List.filled_by(rng.between(2, 3), at => {
    roll_json("r{at}", rng.between(1, 5), swatches[rng.below(3)])
  })))

  (job.max_stack_layers, job.max_wait_hours) = (rng.between(2, 5), rng.between(1, 3))
  job.tolerance_mm = Millimeters.units(rng.between(50, 90))
  job
}

test "so is the plan for any order" {
  set_time_limit(120s)
  var rng = random.new(u32(each(0..40)))
  model = Model(any_order(edit rng))
  plan = recommend(model)
  expect plan.wait().map(minutes => (plan.split, minutes))
    == plain_choice(model, model.job.rolls.map(roll => Size(roll.layers)), model.job.tolerance_mm)
}

test "the forces balance at the far ends of the ranges" {
  set_time_limit(120s)
  var job = jobs.read(job_json([roll_json("navy", 1), roll_json("gray", 1, stable_test)]))
  job.max_wait_hours = 1
  job.table_length_m = each(4, 1000)
  job.spreading_tension_n_per_m = each(0.001, 300.0)
  job.minutes_per_layer = each(0.01, 1_000_000.0)
  (job.table_friction, job.layer_friction) = each((0.001, 10.0), (10.0, 0.001))
  job.rolls[1].weight_gsm = each(1.0, 10_000.0)

  // Nothing can shrink by more than the piece's whole length.
  for cut in recommend(Model(job)).cuts {
    expect cut.layers.all(layer => layer.shrinkage.all(mm => mm.abs() <= 750.1))
  }
}
