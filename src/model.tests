import ./job as jobs
import ./samples { jersey_test, job_json, roll_json, stable_test }
import ./split as splits

fn model_of(rolls: [Text]) -> Model { Model(jobs.read(job_json(rolls))) }

test "the waits rise from five minutes to exactly the longest" (hours: Hours) {
  waits = waits_up_to(hours)
  expect waits[0] == 5 and waits.last() == hours * 60
  for index in 1..waits.size { expect waits[index - 1] < waits[index] }
}

test "shrinkage and growth are both rounded away from zero" {
  expect [0.00301, -0.00301, 0.0].map(meters => rounded_outward(meters)) == [3.1, -3.1, 0]
}

// Half of the test's tension leaves half of its 7.5 mm in 500 after an hour.
test "on a table with almost no friction, a piece shrinks as its roll's swatch did" {
  source = job_json([roll_json("navy", 1)]).replace(`"rolls"`, `"table_friction": 0.001, "rolls"`)
  cuts = Model(jobs.read(source)).forecast(splits.evenly([1], 1))
  cut = cuts.first_where(cut => cut.minutes == 60) else panic("an hour is one of the waits")
  expect cut.layers == [CutLayer { layer: 0, draw_in: 43.7, shrinkage: [5.3, 5.6] }]
}

test "every cut has each layer once, from its own roll, with each piece" {
  model = model_of([roll_json("navy", 2), roll_json("gray", 3, stable_test)])
  cuts = model.forecast(splits.evenly([2, 3], 2))
  expect cuts.map(cut => cut.minutes) == model.waits
  for cut in cuts {
    expect cut.layers.map(each => (each.layer, each.shrinkage.size))
      == [(0, 2), (1, 2), (2, 2), (3, 2), (4, 2)]
  }

  expect cuts[0].layers.map(each => each.shrinkage[0] > 5) == [true, true, false, false, false]
}

test "a roll that would more than double in length is refused by name" {
  soft = jersey_test.replace(`"tension_n_per_m": 20`, `"tension_n_per_m": 0.5`)
  expect model_of([roll_json("navy", 1), roll_json("lace", 1, soft)]) fails :overstretched("lace")
}
