import ./job { Job }
import ./samples {
  measured_swatch, mistyped_swatch, roll_with, small_job, stable_roll, stable_swatch, stretchy_roll,
}
import ./split
import ./warnings { gap_warning }

fn advice_for(job: Job) -> List<Text> {
  model = Model(job)
  summary(model, plan.recommend(model)).lines().map(line => Text(line))
}

test "the advice gives the stacks and the wait" {
  expect advice_for(small_job([stable_roll("gray", 5)])) == [
    "Stack height: up to 3 layers, in 2 stacks",
    "Resting time: 5 min from when a stack's top layer is laid",
    "Spread exactly these, in order: 1 stack of 3 layers, then 1 stack of 2 layers.",
    gap_warning("gray", "30 and 1440"),
  ]
}

test "the advice lists the stacks, since others that are no higher can spoil pieces" {
  model = Model(small_job([stretchy_roll("navy", 1), stable_roll("gray", 3)]))
  chosen = plan.recommend(model)
  advice = summary(model, chosen).lines()
  expect advice[0] == "Stack height: up to 3 layers, in 2 stacks"

  other = model.forecast(split.evenly(each([3, 1], [2, 2]), 3))
  expect not safety.holds_size(model.job, other[chosen.ready else panic("it has a wait")])
  expect advice.has("Spread exactly these, in order: 1 stack of 1 layer, then 1 stack of 3 layers.")
}

test "if nothing works, the roll and the piece at fault are named" {
  job = small_job([stable_roll("gray", 2), stretchy_roll("navy", 1)])
  [headline, caution, reason, warning] =
    advice_for(Job { ..job, table_friction: 1.0 }) else panic("one piece of one roll fails")

  expect headline == "No stack height brings every piece within tolerance after 12 h."
  expect caution.starts_with("The figures are NOT a recommendation.")
  expect reason.starts_with(`Even in a single layer of roll "navy", piece "back" is off by `)
  expect reason.contains("less friction")
  expect warning == gap_warning("gray", "30 and 1440")
}

test "a piece that the fabric creeps out from under is to be moved, at either end" {
  var job = small_job([stretchy_roll("navy", 1)])
  job.pieces[0].start_m = each(0.01, 3.29)
  advice = advice_for(job)
  expect advice.size == 3 and advice[2].contains(`piece "front"`)
  expect advice[2].ends_with("so move the piece farther in.")
}

test "a poor fit and a wait outside the readings are warned of" {
  read_late = measured_swatch(505.0, [(20.0, 501.0), (30.0, 500.4), (1440.0, 500.0)])
  left_early = measured_swatch(530.0, [
    (1.0, 515.0),
    (10.0, 512.0),
    (60.0, 507.5),
    (61.0, 507.5),
    (62.0, 507.5),
  ])
  (swatch, warning, gaps) = each(
    (mistyped_swatch, `Warning: the model misses a measurement of roll "a" by`, 0),
    (read_late, `roll "a" cover 20 to 1440 min`, 2),
    (left_early, `roll "a" cover 1 to 62 min`, 0),
  )

  advice = advice_for(small_job([roll_with("a", 1, [swatch])]))
  expect advice.count(line => line.starts_with("Warning")) == 1 + gaps
  expect advice.count(line => line.contains("has no reading")) == gaps
  expect advice.any(line => line.contains(warning))
}

test "the resting time is the recommended cut's, and not the first or the longest" {
  model = Model(small_job([stretchy_roll("navy", 1)]))
  var chosen = plan.recommend(model)
  (ready, wait) = each((1, "10 min"), (12, "1 h 15 min"), (38, "11 h 30 min"))
  chosen.ready = Size(ready)
  expect summary(model, chosen).lines()[1]
    == "Resting time: {wait} from when a stack's top layer is laid"
}

test "a reason gives the shrinkage of a single layer, however many were ordered" {
  job = Job { ..small_job([stretchy_roll("navy", 3)]), table_friction: 1.0 }
  model = Model(job)
  single = model.forecast(split.evenly([3], 1)).last() else panic("there's a wait")
  expect advice_for(job)[2].contains("is off by {single.layers[0].shrinkage[1]} mm: ")
}

test "a piece is only to be moved if it's nearer to an end than the fabric draws in" {
  model = Model(small_job([stretchy_roll("navy", 1)]))
  piece = Piece { name: "cuff", start_m: each(0.05, 3.45), length_m: 0.5 }
  expect remedy(model, piece, 50.1).ends_with("move the piece farther in")
  expect remedy(model, piece, 50).starts_with("try less tension")
}

test "the warnings take in all of a roll's tests" {
  late = measured_swatch(505.0, [(20.0, 500.5), (30.0, 500.4), (1440.0, 500.0)])
  mistyped = measured_swatch(505.0, [(1.0, 501.0), (30.0, 504.0), (1440.0, 500.0)])
  expect advice_for(small_job([roll_with("a", 1, [late, stable_swatch])]))[3..]
    == [gap_warning("a", "30 and 1440")]

  [_, _, _, warning, gap] = advice_for(small_job([
    roll_with("a", 1, [stable_swatch, stable_swatch, stable_swatch, mistyped]),
  ])) else panic("there are two warnings")
  expect warning.starts_with(`Warning: the model misses a measurement of roll "a" by 2.`)
  expect gap == gap_warning("a", "30 and 1440")
}
