import ./job { Hours, Meters, RecoveryTest }
import ./samples {
  day_long_swatch, measured_swatch, roll_with, room_of, small_job, stable_roll, stretchy_roll,
  stretchy_swatch,
}
import ./split as splits

test "the waits rise from five minutes to exactly the longest" (hours: Hours) {
  waits = waits_up_to(hours * 60)
  expect waits[0] == 5 and waits.last() == hours * 60
  for index in 1..waits.size { expect waits[index - 1] < waits[index] }
}

test "shrinkage and growth are both rounded away from zero" {
  expect [0.00301, -0.00301, 0.0].map(meters => rounded_outward(meters)) == [3.1, -3.1, 0]
}

// Half of the test's tension leaves half of its 7.5 mm in 500 after an hour.
test "on a table with almost no friction, a piece shrinks as its roll's swatch did" {
  job = Job { ..small_job([stretchy_roll("navy", 1)]), table_friction: 0.001 }
  cuts = Model(job).forecast(splits.evenly([1], 1))
  cut = cuts.first_where(cut => cut.minutes == 60) else panic("an hour is one of the waits")
  expect cut.layers == [CutLayer { layer: 0, draw_in: 43.7, shrinkage: [5.3, 5.6] }]
}

test "every cut has each layer once, from its own roll, with each piece" {
  model = Model(small_job([stretchy_roll("navy", 2), stable_roll("gray", 3)]))
  cuts = model.forecast(splits.evenly([2, 3], 2))
  expect cuts.map(cut => cut.minutes) == model.waits()
  for cut in cuts {
    expect cut.layers.map(each => (each.layer, each.shrinkage.size))
      == [(0, 2), (1, 2), (2, 2), (3, 2), (4, 2)]
  }

  expect cuts[0].layers.map(each => each.shrinkage[0] > 5) == [true, true, false, false, false]
}

test "a roll that would more than double in length is refused by name" {
  soft = RecoveryTest { ..stretchy_swatch, tension_n_per_m: 0.5 }
  expect Model(small_job([
    stretchy_roll("navy", 1),
    roll_with("lace", 1, [soft]),
  ])) fails :overstretched("lace")
}

fn frictionless_job(rolls: [Roll]) -> Job {
  Job { ..small_job(rolls), table_friction: 0.001, layer_friction: 0.001 }
}

fn cut_after(job: Job, split: Split, minutes: Int) -> Cut {
  Model(job).forecast(split).first_where(cut => cut.minutes == minutes) else panic("it's tried")
}

// Whether the piece "back" shrinks as it would at this strain, give or take rounding and the fit.
fn CutLayer.has_strain(self, strain: F64) -> Bool {
  (F64(@shrinkage[1]) - 750.0 * strain / (1.0 + strain)).abs() < 0.15
}

// The swatch was 12 mm over its 500 after 10 minutes, 7.5 after 60 and 3.5 after 240, at 20 N/m.
test "a lower layer has had the minutes per layer longer to recover, from the tension entered" {
  (minutes, bottom_mm) = each((50.0, 7.5), (230.0, 3.5))
  var job = Job { ..frictionless_job([stretchy_roll("navy", 2)]), minutes_per_layer: minutes }
  job.spreading_tension_n_per_m = each(6.0, 15.0)
  strain_per_mm = job.spreading_tension_n_per_m / 20.0 / 500.0

  [bottom, top] = cut_after(job, splits.evenly([2], 2), 10).layers else panic("two were ordered")
  expect bottom.has_strain(bottom_mm * strain_per_mm)
  expect top.has_strain(12.0 * strain_per_mm)
}

test "each stack's wait starts from its own top layer, and each layer draws in by its own roll" {
  rolls = [stretchy_roll("navy", 3), stable_roll("gray", 1)]
  job = Job { ..frictionless_job(rolls), minutes_per_layer: 50.0 }
  layers = cut_after(job, splits.evenly([4], 2), 10).layers
  for layer, strain in [0.0075, 0.012, 0.0075] { expect layers[layer].has_strain(strain) }

  // Half of the table is 2,000 mm. The navy was laid with a strain of 3%, and the gray of 0.5%.
  expect (F64(layers[2].draw_in) - 2000.0 * (1.0 - 1.0075 / 1.03)).abs() < 0.2
  expect 8 < layers[3].draw_in < 10
}

test "all of a roll's recovery tests count, and no other roll's" {
  slower = day_long_swatch(530.0, [515.0, 512.0, 510.5, 507.0, 502.0])
  rolls = [
    stretchy_roll("a", 1),
    roll_with("b", 1, [stretchy_swatch, slower]),
    roll_with("c", 1, [slower]),
  ]
  layers = cut_after(frictionless_job(rolls), splits.evenly([3], 1), 60).layers
  for layer, strain in [0.0075, 0.009, 0.0105] { expect layers[layer].has_strain(strain) }
}

// The swatch has a strain of 0.003 for each N/m, and is fully recovered within an hour.
const quick_swatch = measured_swatch(530.0, [(1.0, 515.0), (5.0, 505.0), (60.0, 500.0)])

// A layer that has slid as far as it can has a tension of its friction times the weight between
// that place and its end.
test "a layer keeps the stretch that its own weight and the friction under it can hold" {
  (friction, weight, table_m) = each((0.2, 400.0, 6), (0.9, 120.0, 6), (0.5, 300.0, 9))
  var job = small_job([stable_roll("base", 1), roll_with("navy", 1, [quick_swatch])])
  job.table_length_m = Meters(table_m)
  job.rolls[0].weight_gsm = 5000.0
  job.rolls[1].weight_gsm = weight

  // It lies either on the table, or on a heavy layer that the table holds still.
  height = each(1, 2)
  (job.table_friction, job.layer_friction) = if height == 1 {
    (friction, 10.0)
  } else {
    (10.0, friction)
  }

  // The middle of the piece is at 1.975 m, and the fabric that's there was laid farther out.
  half = F64(table_m) / 2.0
  laid_at = half - (half - 1.975) * 1.025
  layer = cut_after(job, splits.evenly([2], height), 720).layers[1]
  expect layer.has_strain(0.003 * friction * weight / 1000.0 * 9.81 * laid_at)
}

test "the waits are as far apart as the notes say" {
  var expected = List<Int>(), minutes = 0
  for (step, last_hour) in [(5, 1), (15, 4), (30, 12), (60, 48), (240, 168), (1440, 216)] {
    while minutes < last_hour * 60 {
      minutes += step
      expected.push(minutes)
    }
  }

  expect waits_up_to(217 * 60) == expected + [217 * 60]
}

// The swatch stretched by 6% at 20 N/m.
test "a roll may be stretched to nearly twice its length, but no more" {
  var job = small_job([stretchy_roll("navy", 1)])
  job.spreading_tension_n_per_m = 330.0
  expect Model(job) succeeds
  job.spreading_tension_n_per_m = 337.0
  expect Model(job) fails :overstretched("navy")
}

fn hours_past(from: Int, to: Int) -> List<Int> {
  rests_past(from * 60, to * 60).map(minutes => minutes / 60)
}

test "rests past the longest wait go by whole steps, wherever that wait falls" {
  expect hours_past(45, 59) == [46, 47, 48, 52, 56]
  expect hours_past(50, 60) == [52, 56, 60]
  expect hours_past(163, 239) == [164, 168, 192, 216]
  expect hours_past(170, 218) == [192, 216]
  expect hours_past(48, 48).is_empty()
}

test "a rest past the longest wait has the figures that it would have as a wait" {
  job = Job { ..small_job([stretchy_roll("navy", 2)]), room: room_of() }
  usual = Model(job)
  weekend = Model(Job { ..job, room: room_of(days_off: [2, 3]) })
  patient = Model(Job { ..job, max_wait_hours: 60 })

  stack = Stack { start: 0, end: 2 }
  expect weekend.forecast_stack(stack, weekend.rests.size)
    == patient.forecast_stack(stack, patient.wait_count)
  expect weekend.forecast_stack(stack, weekend.wait_count)
    == usual.forecast_stack(stack, usual.wait_count)
  expect patient.rests == patient.waits()
}
