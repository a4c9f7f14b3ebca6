import ./job as jobs
import ./samples { creeping_job, job_json, roll_json, stable_test, with_days_off, with_room }
import ./split { evenly }

test "spreading is rounded up to a whole minute, but not by a float's error" {
  expect spreading_minutes(10, 1.1) == 11 and spreading_minutes(50, 1.1) == 55
  expect spreading_minutes(9, 1.1) == 10 and spreading_minutes(7, 2.0) == 14
  expect spreading_minutes(1, 0.01) == 1 and spreading_minutes(10, 1.000000000000001) == 11
  expect spreading_minutes(100_000, 1_000_000.0) == 100_000_000_000
  expect spreading_minutes(100_000, 0.012345678901234567) == 1235
}

test "spreading takes what whole hundredths of a minute give" {
  for hundredths in 1..=500 {
    for layers in 1..=200 {
      expect spreading_minutes(layers, F64(hundredths) / 100.0) == (layers * hundredths + 99) / 100
    }
  }
}

test "any speed that's accepted gives a time" (layers: jobs.LayerCount, per_layer: Minutes) {
  expect -0.001 < F64(spreading_minutes(layers, per_layer)) - F64(layers) * per_layer < 1.001
}

test "each stack has its own need, and a split with a stack that has none isn't safe" {
  source = job_json([roll_json("navy", 1), roll_json("gray", 3, stable_test)])
  model = Model(jobs.read(source.replace(`"rolls"`, `"minutes_per_layer": 1.5, "rolls"`)))
  (apart, together) = (evenly([1, 3], 3), evenly([4], 2))
  needs = Needs(model, [apart, together])

  navy_alone = plan.recommend(Model(jobs.read(job_json([roll_json("navy", 1)]))))
  expect needs.tasks(model, apart) == [
    Task { spread_minutes: 2, need: navy_alone.shown_cut().minutes },
    Task { spread_minutes: 5, need: 5 },
  ]
  expect needs.tasks(model, together) is none
}

fn only_task(source: Str) -> Task {
  (model, split) = (Model(jobs.read(source)), evenly([1], 1))
  some([task]) = Needs(model, [split]).tasks(model, split) else panic("it's one safe stack")
  task
}

test "days off leave a need as it is, and add the longer rests that don't spoil the stack" {
  (tolerance, last_safe_hour) = each(("4", 12), ("5", 24), ("6", 36))
  source = with_room(creeping_job(tolerance))
  expect only_task(source).long_rests.is_empty()
  expect only_task(with_days_off(source, "[2]")) == Task {
    ..only_task(source),
    long_rests: List.filled_by(last_safe_hour - 12, at => (13 + at) * 60),
  }
}
