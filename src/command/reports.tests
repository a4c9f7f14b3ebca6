// Everything that the command prints for a job that works, and for one that doesn't.
import json
import server/scenarios { CommandResult, run_command }
import ../job { Job }
import ../main { with_job, with_job_file }
import ../samples { closely_read_swatch, interlock, jersey, roll_with, t_shirts }

const t_shirts_report = """
  Stack height: up to 10 layers, in 2 stacks
  Resting time: 15 h from when a stack's top layer is laid
  Spread exactly these, in order: 1 stack of 10 layers, then 1 stack of 6 layers.

  stack  height  ends draw in  from the bottom
      1      10       79.8 mm  10 of navy jersey
      2       6       37.8 mm  6 of gray interlock

  Shrinkage in mm if cut after 15 h. A negative number is growth, and * is out of tolerance.

  piece     count  tolerance  worst   in layer
  front        16        5.0    1.5          6
  back         16        5.0    5.0         10
  sleeve       16        5.0    1.6         10
  neckband     16        3.0    0.9          5

  By layer, from the bottom of each stack
  stack  layer  roll            front   back   sleeve   neckband
      1      1  navy jersey      -0.3   -1.6     -0.5       -0.2
      1      2  navy jersey       0.7    1.4      0.4        0.4
      1      3  navy jersey       1.0    2.4      0.8        0.6
      1      4  navy jersey       1.2    3.2      1.0        0.8
      1      5  navy jersey       1.4    3.7      1.2        0.9
      1      6  navy jersey       1.5    4.2      1.3        0.9
      1      7  navy jersey       1.5    4.5      1.4        0.9
      1      8  navy jersey       1.5    4.8      1.5        0.9
      1      9  navy jersey       1.5    4.9      1.5        0.9
      1     10  navy jersey       1.5    5.0      1.6        0.9
      2     11  gray interlock   -0.4   -0.8     -0.3       -0.2
      2     12  gray interlock    0.3    1.3      0.4        0.2
      2     13  gray interlock    0.5    1.9      0.6        0.3
      2     14  gray interlock    0.6    2.4      0.8        0.4
      2     15  gray interlock    0.6    2.8      0.9        0.4
      2     16  gray interlock    0.7    2.9      0.9        0.4

  By wait
  wait         worst  pieces out of tolerance
  5 min         12.1                 33 of 64
  35 min        10.0                 29 of 64
  1 h 15 min     8.6                 23 of 64
  2 h 45 min     7.2                  7 of 64
  4 h 30 min     6.4                  6 of 64
  7 h 30 min     5.8                  4 of 64
  10 h 30 min    5.4                  3 of 64
  15 h           5.0                  0 of 64

  roll            layers  stretch when laid  fit misses by
  navy jersey         10              2.60%         0.0 mm
  gray interlock       6              1.20%         0.0 mm

  Friction is 0.3 on the table and 0.6 between layers. A layer is laid every 1 min.
  """

test "the example job gets its advice and its whole report" with scenarios {
  set_time_limit(120s)
  source = json.encode(t_shirts([jersey(10), interlock("gray", 6)]))
  with_job_file("", () => {
    expect run_command("-", input: source)
      == CommandResult { exit_code: 0, stdout: t_shirts_report + "\n" }
  })
}

// The front is too near the table's end, and the back keeps too much stretch.
fn failing_rib() -> Job {
  swatch = closely_read_swatch(526.0, [
    515.938, 515.404, 513.436, 510.481, 507.919, 505.569, 502.711, 500.505, 500.0,
  ])
  var entered = t_shirts([roll_with("rib", 2, [swatch])])
  entered.tolerance_mm = 2
  entered.pieces.truncate(2)
  entered.pieces[0].start_m = 0.02
  entered
}

const failing_rib_report = """
  No stack height brings every piece within tolerance after 48 h.
  The figures are NOT a recommendation. They show the fewest stacks after that wait.
  Even in a single layer of roll "rib", piece "front" is off by 50.4 mm: the fabric draws in 70.0 mm from each end, so move the piece farther in.
  Even in a single layer of roll "rib", piece "back" is off by 2.9 mm: try less tension, less friction, a shorter spread or a longer wait.

  stack  height  ends draw in  from the bottom
      1       2       73.1 mm  2 of rib

  Shrinkage in mm if cut after 48 h. A negative number is growth, and * is out of tolerance.

  piece  count  tolerance  worst   in layer
  front      2        2.0   53.2*         1
  back       2        2.0    4.2*         2

  By layer, from the bottom of each stack
  stack  layer  roll  front   back
      1      1  rib    53.2*   1.6
      1      2  rib    47.5*   4.2*

  By wait
  wait    worst  pieces out of tolerance
  5 min    26.6                   4 of 4
  30 min   35.9                   4 of 4
  2 h      42.0                   4 of 4
  5 h      47.7                   4 of 4
  10 h     51.4                   4 of 4
  18 h     52.8                   3 of 4
  28 h     53.1                   3 of 4
  38 h     53.2                   3 of 4
  48 h     53.2                   3 of 4

  roll  layers  stretch when laid  fit misses by
  rib        2              2.60%         0.1 mm

  Friction is 0.3 on the table and 0.6 between layers. A layer is laid every 1 min.
  """

test "a job that fails gets a remedy for each piece, and a report that marks them" with scenarios {
  with_job(failing_rib(), () => {
    expect run_command("job.json")
      == CommandResult { exit_code: 1, stdout: failing_rib_report + "\n" }
  })
}

test "a job with no safe split gets rows after the longest wait, even with --schedule"
    with scenarios {
  with_job(failing_rib(), () => {
    outcome = run_command("--schedule --csv job.json")
    expect outcome.exit_code == 1
      and outcome.stderr.contains("The figures are NOT a recommendation.")
    expect outcome.stdout.lines() == [
      "stack,layer,roll,piece,wait_minutes,shrinkage_mm,tolerance_mm,in_tolerance",
      "1,1,rib,front,2880,53.2,2.0,no",
      "1,1,rib,back,2880,1.6,2.0,yes",
      "1,2,rib,front,2880,47.5,2.0,no",
      "1,2,rib,back,2880,4.2,2.0,no",
    ]
  })
}
