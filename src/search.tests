import random
import ./job { Job, Millimeters, RecoveryTest, Roll }
import ./samples { roll_with, small_job, stable_roll, stable_swatch, stretchy_roll }

fn order_of(rolls: [Roll], tolerance_mm: Int) -> Job {
  Job {
    ..small_job(rolls),
    max_stack_layers: 8,
    max_wait_hours: 1,
    tolerance_mm: Millimeters(tolerance_mm),
  }
}

// The choice, and the layers that were simulated for it. Nearly all of the time goes into those.
fn searched(job: Job) -> (Choice?, Int) {
  model = Model(job)
  var known = Needs(model, :waits)
  best = best_split(model, edit known)
  (best, needs.simulated_layers(known))
}

// A sweep is every layer of the order, once. Finding a hard roll may take one, and trying the rolls
// apart another, but it mustn't take one for each height.
test "a hard roll costs about as much wherever it lies" (seed: u32) {
  set_time_limit(120s)

  // This roll stretches less than the easy ones, but is so heavy that friction holds it.
  stiffer = RecoveryTest { ..stable_swatch, stretched_mm: 504.5 }
  heavy = Roll { ..roll_with("hard", 2, [stiffer]), weight_gsm: 5000.0 }
  (hard, tolerance, has_plan) = each(
    (stretchy_roll("hard", 2), 8, true),
    (stretchy_roll("hard", 1), 4, false),
    (heavy, 2, false),
  )

  var rng = random.new(seed)
  easy = List.filled_by(12, at => stable_roll("r{at}", rng.between(1, 2)))
  place = rng.between(1, easy.size)
  first = order_of([hard] + easy, tolerance)
  later = order_of(easy[..place] + [hard] + easy[place..], tolerance)

  (best, layers) = searched(later)
  expect (best is not none) == has_plan
  expect layers <= searched(first).1 + 2 * first.rolls.sum(roll => roll.layers)
}
