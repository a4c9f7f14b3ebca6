import ./job as jobs
import ./samples { job_json, roll_json, stable_test }
import ./split

// A plan with made-up numbers, so that the layout is tested apart from the simulation.
fn made_up(ready: Size?, last_back: Millimeters) -> (Model, Plan) {
  model = Model(jobs.read(job_json([roll_json("navy", 1), roll_json("gray", 2, stable_test)])))
  cuts: List<Cut> = [
    cut_of(5, [(9, 12), (4, 4.1), (1, 2)]),
    cut_of(90, [(1.5, 3), (-2, 0.4), (0.1, last_back)]),
  ]

  (model, Plan { split: split.evenly([3], 2), cuts, ready })
}

fn cut_of(minutes: Int, layers: [(Millimeters, Millimeters)]) -> Cut {
  Cut {
    minutes,
    layers: List.filled_by(layers.size, layer => {
      CutLayer {
        layer,
        draw_in: Millimeters(30 - layer),
        shrinkage: [layers[layer].0, layers[layer].1],
      }
    }),
  }
}

const expected = """
  stack  height  ends draw in  from the bottom
      1       2       30.0 mm  1 of navy, 1 of gray
      2       1       28.0 mm  1 of gray

  Shrinkage in mm if cut after 1 h 30 min. A negative number is growth, and * is out of tolerance.

  piece  count  tolerance  worst   in layer
  front      3        4.0   -2.0          2
  back       3        4.0    4.0          3

  By layer, from the bottom of each stack
  stack  layer  roll  front   back
      1      1  navy    1.5    3.0
      1      2  gray   -2.0    0.4
      2      3  gray    0.1    4.0

  By wait
  wait        worst  pieces out of tolerance
  5 min        12.0                   3 of 6
  1 h 30 min    4.0                   0 of 6

  roll  layers  stretch when laid  fit misses by
  navy       1              3.00%         0.0 mm
  gray       2              0.50%         0.0 mm

  Friction is 0.3 on the table and 0.6 between layers. A layer is laid every 1 min.
  """

test "the report shows each piece in each layer" {
  (model, chosen) = made_up(1, 4)
  expect text(model, chosen) == expected + "\n"
}

test "a plan that doesn't work says so, and marks the pieces that fail" {
  (model, chosen) = made_up(none, -4.1)
  report = text(model, chosen)
  expect report.starts_with("This is NOT a recommendation.")
  expect report.contains("\n    2      3  gray    0.1   -4.1*\n")
  expect report.contains("\nback       3        4.0   -4.1*         3\n")
}

test "the spreadsheet has a row for each piece of each layer" {
  (model, chosen) = made_up(none, -4.1)

  // The writer may quote cells that don't need it, so the text is read back.
  expect csv.rows(spreadsheet(model, chosen), ',').map(cells => cells.join(",")) == [
    "stack,layer,roll,piece,wait_minutes,shrinkage_mm,tolerance_mm,in_tolerance",
    "1,1,navy,front,90,1.5,4.0,yes",
    "1,1,navy,back,90,3.0,4.0,yes",
    "1,2,gray,front,90,-2.0,4.0,yes",
    "1,2,gray,back,90,0.4,4.0,yes",
    "2,3,gray,front,90,0.1,4.0,yes",
    "2,3,gray,back,90,-4.1,4.0,no",
  ]
}
