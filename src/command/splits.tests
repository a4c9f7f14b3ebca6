// The stacks and the wait that the command advises for known jobs.
import csv
import json
import server/scenarios { run_command }
import ../job { Job, Roll }
import ../main { Row, with_job, with_job_file }
import ../samples {
  closely_read_swatch, interlock, jersey, small_job, stable_roll, stretchy_roll, t_shirts,
}

test "a split order has each piece once, and within tolerance" with scenarios {
  (navy, gray) = (each(1, 4), each(1, 5))
  with_job(small_job([stretchy_roll("navy", navy), stable_roll("gray, 2", gray)]), () => {
    outcome = run_command("--csv job.json")
    expect outcome.exit_code == 0 and outcome.stderr.starts_with("Stack height")

    var ordered = List<(Int, Text, Text)>()
    for layer in 1..=navy + gray {
      roll: Text = if layer <= navy { "navy" } else { "gray, 2" }
      ordered.extend([(layer, roll, "front"), (layer, roll, "back")])
    }

    rows = csv.decode<Row>(outcome.stdout, ',')
    expect rows.map(row => (row.layer, row.roll, row.piece)) == ordered
    expect rows.all(row => row.shrinkage_mm.abs() <= 4.0)
    expect rows.all(row => rows.count(other => other.stack == row.stack) <= 3 * 2)
  })
}

// The advice's first three lines, and the rows that go with them.
fn advice_and_rows(entered: Job) -> (List<Text>, List<Row>) {
  outcome = run_command("--csv -", input: json.encode(entered))
  expect outcome.exit_code == 0 and outcome.stdout.lines()[1..].all(row => row.contains("yes"))
  (outcome.stderr.lines()[..3].map(line => Text(line)), csv.decode<Row>(outcome.stdout, ','))
}

test "of two splits with as many stacks, the one that's ready sooner wins" with scenarios {
  set_time_limit(120s)
  usual = t_shirts([jersey(10), interlock("gray", 6)])
  with_job_file("", () => {
    (advice, rows) = advice_and_rows(Job { ..usual, max_stack_layers: 10, tolerance_mm: 8 })
    expect advice == [
      "Stack height: up to 10 layers, in 2 stacks",
      "Resting time: 1 h 45 min from when a stack's top layer is laid",
      "Spread exactly these, in order: 1 stack of 10 layers, then 1 stack of 6 layers.",
    ]
    expect rows.size == 16 * 4 and rows.all(row => row.wait_minutes == 105)
    expect rows.filter(row => row.piece == "back").map(row => row.shrinkage_mm)
      == [1.5, 4.3, 5.4, 6.1, 6.7, 7.1, 7.5, 7.8, 7.9, 8.0, 0.3, 2.3, 2.9, 3.4, 3.8, 3.9]
  })
}

test "one hard roll doesn't lower the other rolls' stacks" with scenarios {
  set_time_limit(120s)
  var entered = t_shirts([jersey(4), interlock("gray", 12)])
  (entered.tolerance_mm, entered.max_stack_layers) = (4, 40)
  entered.pieces.truncate(2)
  with_job_file("", () => {
    (advice, rows) = advice_and_rows(entered)
    expect advice == [
      "Stack height: up to 12 layers, in 3 stacks",
      "Resting time: 47 h from when a stack's top layer is laid",
      "Spread exactly these, in order: 2 stacks of 2 layers, then 1 stack of 12 layers.",
    ]
    expect rows.size == 16 * 2 and rows.all(row => row.wait_minutes == 2820)
    expect rows.filter(row => row.piece == "back").map(row => row.shrinkage_mm)
      == [1.3, 4.0, 1.3, 4.0, -1.9, 0.2, 0.9, 1.3, 1.7, 2.0, 2.2, 2.4, 2.6, 2.8, 2.9, 2.9]
  })
}

test "a hard roll at the end of the order doesn't lower the other rolls' stacks" with scenarios {
  set_time_limit(120s)
  var entered = t_shirts(["gray", "white", "red"].map(color => interlock(color, 5)))
  entered.rolls.push(jersey(5))
  (entered.tolerance_mm, entered.max_stack_layers) = (4, 12)
  entered.pieces = [entered.pieces[1]]
  with_job_file("", () => {
    (advice, rows) = advice_and_rows(entered)
    expect advice[..2] == [
      "Stack height: up to 5 layers, in 6 stacks",
      "Resting time: 47 h from when a stack's top layer is laid",
    ]
    expect rows.chunks_by(row => row.stack).map(stack => stack.size) == [5, 5, 5, 2, 2, 1]
    expect rows[10..].map(row => row.shrinkage_mm)
      == [-0.6, 1.5, 2.1, 2.6, 2.7, 1.3, 4.0, 1.3, 4.0, 2.7]
  })
}

test "of two splits with as many stacks and the same wait, the one that mixes rolls wins"
    with scenarios {
  swatch = closely_read_swatch(506.0, [
    502.979, 502.801, 502.172, 501.329, 500.753, 500.368, 500.082, 500.002, 500.0,
  ])
  white = Roll { name: "white pique", weight_gsm: 220.0, layers: 4, recovery_tests: [swatch] }
  var entered = t_shirts([white, Roll { ..white, name: "black pique", layers: 2 }])
  (entered.max_stack_layers, entered.pieces) = (4, [entered.pieces[1]])
  with_job(entered, () => {
    outcome = run_command("--csv job.json")
    expect outcome.exit_code == 0
      and outcome.stderr.contains("Spread exactly these, in order: 2 stacks of 3 layers.")
    expect outcome.stdout.lines() == [
      "stack,layer,roll,piece,wait_minutes,shrinkage_mm,tolerance_mm,in_tolerance",
      "1,1,white pique,back,5,1.4,5.0,yes",
      "1,2,white pique,back,5,2.3,5.0,yes",
      "1,3,white pique,back,5,2.6,5.0,yes",
      "2,4,white pique,back,5,1.4,5.0,yes",
      "2,5,black pique,back,5,2.3,5.0,yes",
      "2,6,black pique,back,5,2.6,5.0,yes",
    ]
  })
}
