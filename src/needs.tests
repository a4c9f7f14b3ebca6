import ./job { Job, LayerCount, Millimeters }
import ./plan
import ./samples { creeping_job, room_of, small_job, stable_roll, stretchy_roll }
import ./split { evenly }

pub fn simulated_layers(known: Needs) -> Int { known.by_rolls.keys().sum(rolls => rolls.size) }

test "spreading is rounded up to a whole minute, but not by a float's error" {
  expect spreading_minutes(10, 1.1) == 11 and spreading_minutes(50, 1.1) == 55
  expect spreading_minutes(9, 1.1) == 10 and spreading_minutes(7, 2.0) == 14
  expect spreading_minutes(1, 0.01) == 1 and spreading_minutes(10, 1.000000000000001) == 11
  expect spreading_minutes(100_000, 1_000_000.0) == 100_000_000_000
  expect spreading_minutes(100_000, 0.012345678901234567) == 1235
}

test "spreading takes what whole hundredths of a minute give" {
  for hundredths in 1..=500 {
    for layers in 1..=200 {
      expect spreading_minutes(layers, F64(hundredths) / 100.0) == (layers * hundredths + 99) / 100
    }
  }
}

test "any speed that's accepted gives a time" (layers: LayerCount, per_layer: Minutes) {
  expect -0.001 < F64(spreading_minutes(layers, per_layer)) - F64(layers) * per_layer < 1.001
}

test "each stack has its own need, and a split with a stack that has none isn't safe" {
  job = small_job([stretchy_roll("navy", 1), stable_roll("gray", 3)])
  model = Model(Job { ..job, minutes_per_layer: 1.5 })
  (apart, together) = (evenly([1, 3], 3), evenly([4], 2))
  var needs = Needs(model, :long_rests)
  needs.simulate_all(model, [apart, together])

  navy_alone = plan.recommend(Model(small_job([stretchy_roll("navy", 1)])))
  expect needs.tasks(model, apart) == [
    Task { spread_minutes: 2, need: navy_alone.shown_cut().minutes },
    Task { spread_minutes: 5, need: 5 },
  ]
  expect needs.tasks(model, together) is none
}

fn only_task(job: Job) -> Task {
  (model, split) = (Model(job), evenly([1], 1))
  var needs = Needs(model, :long_rests)
  needs.simulate_all(model, [split])
  some([task]) = needs.tasks(model, split) else panic("it's one safe stack")
  task
}

test "days off leave a need as it is, and add the longer rests that don't spoil the stack" {
  (tolerance, last_safe_hour) = each((4, 12), (5, 24), (6, 36))
  job = Job { ..creeping_job(Millimeters(tolerance)), room: room_of() }
  expect only_task(job).long_rests.is_empty()
  expect only_task(Job { ..job, room: room_of(days_off: [2]) }) == Task {
    ..only_task(job),
    long_rests: List.filled_by(last_safe_hour - 12, at => (13 + at) * 60),
  }
}
