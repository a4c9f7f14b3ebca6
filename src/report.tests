import ./samples { small_job, stable_roll, stretchy_roll }
import ./split

// A plan with made-up numbers, so that the layout is tested apart from the simulation.
fn made_up(ready: Size?, last_back: Millimeters) -> (Model, Plan) {
  model = Model(small_job([stretchy_roll("navy", 1), stable_roll("gray", 2)]))
  cuts: List<Cut> = [
    cut_of(5, [(9, 12), (4, 4.1), (1, 2)]),
    cut_of(90, [(1.5, 3), (-2, 0.4), (0.1, last_back)]),
  ]

  (model, Plan { split: split.evenly([3], 2), cuts, ready })
}

fn cut_of(minutes: Int, layers: [(Millimeters, Millimeters)]) -> Cut {
  Cut {
    minutes,
    layers: List.filled_by(layers.size, layer => {
      CutLayer {
        layer,
        draw_in: Millimeters(30 - layer),
        shrinkage: [layers[layer].0, layers[layer].1],
      }
    }),
  }
}

const expected = """
  stack  height  ends draw in  from the bottom
      1       2       30.0 mm  1 of navy, 1 of gray
      2       1       28.0 mm  1 of gray

  Shrinkage in mm if cut after 1 h 30 min. A negative number is growth, and * is out of tolerance.

  piece  count  tolerance  worst   in layer
  front      3        4.0   -2.0          2
  back       3        4.0    4.0          3

  By layer, from the bottom of each stack
  stack  layer  roll  front   back
      1      1  navy    1.5    3.0
      1      2  gray   -2.0    0.4
      2      3  gray    0.1    4.0

  By wait
  wait        worst  pieces out of tolerance
  5 min        12.0                   3 of 6
  1 h 30 min    4.0                   0 of 6

  roll  layers  stretch when laid  fit misses by
  navy       1              3.00%         0.0 mm
  gray       2              0.50%         0.0 mm

  Friction is 0.3 on the table and 0.6 between layers. A layer is laid every 1 min.
  """

test "the report shows each piece in each layer" {
  (model, chosen) = made_up(1, 4)
  expect text(model, chosen) == expected + "\n"
}

test "a plan that doesn't work marks the pieces that fail" {
  (model, chosen) = made_up(none, -4.1)
  report = text(model, chosen)
  expect report.contains("\n    2      3  gray    0.1   -4.1*\n")
  expect report.contains("\nback       3        4.0   -4.1*         3\n")
}

test "the spreadsheet has a row for each piece of each layer" {
  (model, chosen) = made_up(none, -4.1)

  // The writer may quote cells that don't need it, so the text is read back.
  expect csv.rows(spreadsheet(model, chosen), ',').map(cells => cells.join(",")) == [
    "stack,layer,roll,piece,wait_minutes,shrinkage_mm,tolerance_mm,in_tolerance",
    "1,1,navy,front,90,1.5,4.0,yes",
    "1,1,navy,back,90,3.0,4.0,yes",
    "1,2,gray,front,90,-2.0,4.0,yes",
    "1,2,gray,back,90,0.4,4.0,yes",
    "2,3,gray,front,90,0.1,4.0,yes",
    "2,3,gray,back,90,-4.1,4.0,no",
  ]
}

// The back has a tolerance of its own, and the recommended cut is neither the first nor the last.
fn made_up_with_later_cut() -> (Model, Plan) {
  var job = small_job([stretchy_roll("navy", 2)])
  job.pieces[1].tolerance_mm = 9
  (job.table_friction, job.layer_friction, job.minutes_per_layer) = (0.25, 0.7, 2.5)
  var cuts: List<Cut> = [
    cut_of(5, [(4.1, 8), (1, -9.1)]),
    cut_of(90, [(1.5, 9), (-2, 5)]),
    cut_of(120, [(0.1, 0.2), (0.3, 0.4)]),
  ]

  cuts[1].layers[1].draw_in = 41
  (Model(job), Plan { split: split.evenly([2], 2), cuts, ready: 1 })
}

const expected_with_later_cut = """
  stack  height  ends draw in  from the bottom
      1       2       41.0 mm  2 of navy

  Shrinkage in mm if cut after 1 h 30 min. A negative number is growth, and * is out of tolerance.

  piece  count  tolerance  worst   in layer
  front      2        4.0   -2.0          2
  back       2        9.0    9.0          1

  By layer, from the bottom of each stack
  stack  layer  roll  front   back
      1      1  navy    1.5    9.0
      1      2  navy   -2.0    5.0

  By wait
  wait        worst  pieces out of tolerance
  5 min        -9.1                   2 of 4
  1 h 30 min    9.0                   0 of 4

  roll  layers  stretch when laid  fit misses by
  navy       2              3.00%         0.0 mm

  Friction is 0.25 on the table and 0.7 between layers. A layer is laid every 2.5 min.
  """

test "the report and the spreadsheet show the recommended cut, by each piece's own tolerance" {
  (model, chosen) = made_up_with_later_cut()
  expect text(model, chosen) == expected_with_later_cut + "\n"
  expect csv.rows(spreadsheet(model, chosen), ',').map(cells => cells.join(","))[1..] == [
    "1,1,navy,front,90,1.5,4.0,yes",
    "1,1,navy,back,90,9.0,9.0,yes",
    "1,2,navy,front,90,-2.0,4.0,yes",
    "1,2,navy,back,90,5.0,9.0,yes",
  ]
}

type CutIndex = Int where 0 <= it < 40

test "a long timeline is thinned out, but runs from the first wait to the recommended one" (
  ready: CutIndex,
) {
  var (model, chosen) = made_up(ready, 4)
  chosen.cuts = List.filled_by(40, index => cut_of(index + 1, [(1, 2)]))
  rows = timeline(model, chosen).lines()[2..]
  expect rows[0].starts_with("1 min ") and rows[rows.size - 1].starts_with("{ready + 1} min ")
  expect min(ready + 1, 5) <= rows.size <= 9
}
