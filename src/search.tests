import random
import ./job as jobs { Job }
import ./samples { job_json, roll_json, stable_test }

fn order_of(rolls: [Text], tolerance_mm: Int) -> Job {
  var job = jobs.read(job_json(rolls))
  (job.max_stack_layers, job.max_wait_hours) = (8, 1)
  job.tolerance_mm = jobs.Millimeters(tolerance_mm)
  job
}

// The choice, and the layers that were simulated for it. Nearly all of the time goes into those.
fn searched(job: Job) -> (Choice?, Int) {
  model = Model(job)
  var search = Search(model)
  best = search.best(model)
  (best, search.needs.keys().sum(rolls => rolls.size))
}

// A sweep is every layer of the order, once. Finding a hard roll may take one, and trying the rolls
// apart another, but it mustn't take one for each height.
test "a hard roll costs about as much wherever it lies" (seed: u32) {
  set_time_limit(120s)

  // The last stretches less than the easy rolls, but is so heavy that friction holds it.
  heavy = roll_json("hard", 2, stable_test.replace("505", "504.5")).replace("180", "5000")
  (hard, tolerance, has_plan) =
    each((roll_json("hard", 2), 8, true), (roll_json("hard", 1), 4, false), (heavy, 2, false))

  var rng = random.new(seed)
  easy = List.filled_by(12, at => roll_json("r{at}", rng.between(1, 2), stable_test))
  place = rng.between(1, easy.size)
  first = order_of([hard] + easy, tolerance)
  later = order_of(easy[..place] + [hard] + easy[place..], tolerance)

  (best, layers) = searched(later)
  expect (best is not none) == has_plan
  expect layers <= searched(first).1 + 2 * first.rolls.sum(roll => roll.layers)
}
