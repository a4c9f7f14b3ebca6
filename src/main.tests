// These tests run the real main on a simulated machine. This file has the command's basics, and
// those in command/ each have one subject.
import csv
import json
import server/scenarios { CommandResult, run_command }
import ./job { Job, RecoveryTest, Roll }
import ./samples {
  hopeless_job, interlock, jersey, measured_swatch, room_of, small_job, stable_roll, stretchy_roll,
  t_shirts, with_entry,
}

// The scene can run commands on a machine that has this text as job.json.
pub fn with_job_file(source: Str, scene: fn()) {
  scenarios.run(main, autostart: false, files: [("job.json", source)], scene)
}

pub fn with_job(entered: Job, scene: fn()) { with_job_file(json.encode(entered), scene) }

// With --schedule, the job gets exactly these lines.
pub fn expect_schedule(entered: Job, lines: [Str]) {
  with_job(entered, () => {
    expect run_command("--schedule job.json")
      == CommandResult { exit_code: 0, stdout: lines.join("\n") + "\n" }
  })
}

// A row of what --csv prints.
pub data Row is csv.Csv {
  stack: Int,
  layer: Int,
  roll: Text,
  piece: Text,
  wait_minutes: Int,
  shrinkage_mm: F64,
}

test "a job is read from a file or from standard input" with scenarios {
  source = json.encode(small_job([stretchy_roll("navy", 2)]))
  with_job_file(source, () => {
    from_file = run_command("job.json")
    expect from_file.exit_code == 0
      and from_file.stdout.starts_with("Stack height: up to 1 layer, in 2 stacks\n")
    expect run_command("-", input: source) == from_file
  })
}

test "a roll without a recovery test is refused by name" with scenarios {
  source = json.encode(small_job([stretchy_roll("navy", 2), stretchy_roll("red 7", 1)]))
  with_job_file(with_entry(source, "rolls.1.recovery_tests", "[]"), () => {
    expect run_command("job.json") == CommandResult {
      exit_code: 2,
      stderr: "fabric-rest: no recovery test for roll \"red 7\"\n",
    }
  })
}

test "if nothing works, no wait is given and the exit code is 1" with scenarios {
  with_job(hopeless_job(), () => {
    outcome = run_command("job.json")
    expect outcome.exit_code == 1 and outcome.stdout.starts_with("No stack height")
    expect outcome.stdout.contains("NOT a recommendation")
    expect not outcome.stdout.contains("Resting time")
  })
}

test "if nothing works, the spreadsheet is said not to be a recommendation" with scenarios {
  with_job(hopeless_job(), () => {
    outcome = run_command("--csv job.json")
    expect outcome.exit_code == 1 and outcome.stderr.contains("NOT a recommendation")
  })
}

test "a missing file or operand is refused" with scenarios {
  with_job_file("", () => {
    expect run_command("x")
      == CommandResult { exit_code: 2, stderr: "fabric-rest: \"x\": no such file or folder\n" }
    expect run_command("").exit_code == 2
    expect run_command("--help").stdout.contains("usage")
  })
}

test "a split order has each piece once, and within tolerance" with scenarios {
  (navy, gray) = (each(1, 4), each(1, 5))
  with_job(small_job([stretchy_roll("navy", navy), stable_roll("gray, 2", gray)]), () => {
    outcome = run_command("--csv job.json")
    expect outcome.exit_code == 0 and outcome.stderr.starts_with("Stack height")

    var ordered = List<(Int, Text, Text)>()
    for layer in 1..=navy + gray {
      roll: Text = if layer <= navy { "navy" } else { "gray, 2" }
      ordered.extend([(layer, roll, "front"), (layer, roll, "back")])
    }

    rows = csv.decode<Row>(outcome.stdout, ',')
    expect rows.map(row => (row.layer, row.roll, row.piece)) == ordered
    expect rows.all(row => row.shrinkage_mm.abs() <= 4.0)
    expect rows.all(row => rows.count(other => other.stack == row.stack) <= 3 * 2)
  })
}

test "a name can't put control characters on the terminal" with scenarios {
  source = json.encode(small_job([stable_roll("a\u{1b}[2J\u{9b}", 1)]))
  with_job_file(each(source, with_entry(source, "rolls.0.recovery_tests", "[]")), () => {
    outcome = run_command(each("job.json", "--csv job.json"))
    expect not (outcome.stdout + outcome.stderr).chars.any(c => c == '\u{1b}' or c == '\u{9b}')
  })
}

test "the report follows the advice, with the spreadsheet's figures" with scenarios {
  with_job(small_job([stretchy_roll("navy", 2), stable_roll("gray", 1)]), () => {
    (text, sheet) = (run_command("job.json"), run_command("--csv job.json"))
    expect text.exit_code == 0
      and text.stderr == ""
      and text.stdout.starts_with(sheet.stderr + "\n")

    lines = text.stdout.lines().map(line => line.words().list().join(" "))
    for pair in csv.decode<Row>(sheet.stdout, ',').chunks(2) {
      figures = pair.map(row => row.shrinkage_mm.to_fixed(1)).join(" ")
      expect lines.has("{pair[0].stack} {pair[0].layer} {pair[0].roll} {figures}")
    }
  })
}

test "a good room changes nothing, and a bad one is refused" with scenarios {
  entered = small_job([stretchy_roll("navy", 2)])
  (source, with_room) = (json.encode(entered), json.encode(Job { ..entered, room: room_of() }))
  command = each("-", "--csv -")
  with_job_file("", () => {
    expect run_command(command, input: with_room) == run_command(command, input: source)

    outcome = run_command(command, input: with_entry(source, "room", "\{}"))
    expect outcome.exit_code == 2 and outcome.stdout == "" and outcome.stderr.contains("room")
  })
}

test "a long gap between readings is warned of, and the wait stays" with scenarios {
  swatch = measured_swatch(514.5, [(1.0, 507.0), (1440.0, 500.0), (2880.0, 500.0)])
  var entered = t_shirts([Roll { ..jersey(8), recovery_tests: [swatch] }])
  entered.pieces.truncate(3)
  expect_schedule(entered, [
    "Schedule: 1 stack, all cut by day 1 08:53",
    "Stack 1, table 1: 8 of navy jersey. Spread day 1 08:00 to 08:08, rest 15 min (needs 15 min), cut day 1 08:23 to 08:53.",
    `Warning: roll "navy jersey" has no reading between 1 and 1440 min, so the wait may be too short.`,
  ])
}

test "so is a late first reading, even if the wait is past it" with scenarios {
  set_time_limit(120s)
  swatch = measured_swatch(526.0, [(240.0, 503.5), (600.0, 501.5), (1440.0, 500.5)])
  entered = t_shirts([Roll { ..jersey(10), recovery_tests: [swatch] }, interlock("gray", 6)])
  with_job(entered, () => {
    outcome = run_command("job.json")
    expect outcome.exit_code == 0
      and outcome.stdout.lines()[..5] == [
        "Stack height: up to 16 layers, in 1 stack",
        "Resting time: 7 h 30 min from when a stack's top layer is laid",
        "Spread exactly these, in order: 1 stack of 16 layers.",
        `Warning: roll "navy jersey" has no reading between 0 and 240 min, so the wait may be too short.`,
        "",
      ]
  })
}

test "a gap ends past 10 min and 30 times its start, and no other test fills it" with scenarios {
  tests: List<List<RecoveryTest>> = [
    [measured_swatch(512.0, [(10.0, 504.5), (300.0, 501.0), (1440.0, 500.0)])],
    [measured_swatch(512.0, [(1440.0, 500.0), (240.0, 501.0), (11.0, 504.5)])],
    [measured_swatch(512.0, [(1.0, 506.0), (31.0, 503.5), (1440.0, 500.0)])],
    [
      measured_swatch(512.0, [(1.0, 506.0), (1440.0, 500.0), (2880.0, 500.0)]),
      measured_swatch(512.0, [(10.0, 504.5), (60.0, 502.5), (240.0, 501.0)]),
    ],
  ]

  lots = List.filled_by(4, at => {
    Roll { name: "lot {at + 1}", weight_gsm: 220.0, layers: 2, recovery_tests: tests[at] }
  })

  expect_schedule(Job { ..t_shirts(lots, room_of(tables: 4)), max_stack_layers: 2 }, [
    "Schedule: 4 stacks, all cut by day 1 10:23",
    "Stack 1, table 1: 2 of lot 1. Spread day 1 08:00 to 08:02, rest 15 min (needs 15 min), cut day 1 08:17 to 08:47.",
    "Stack 2, table 2: 2 of lot 2. Spread day 1 08:02 to 08:04, rest 45 min (needs 15 min), cut day 1 08:49 to 09:19.",
    "Stack 3, table 3: 2 of lot 3. Spread day 1 08:04 to 08:06, rest 1 h 15 min (needs 15 min), cut day 1 09:21 to 09:51.",
    "Stack 4, table 4: 2 of lot 4. Spread day 1 08:06 to 08:08, rest 1 h 45 min (needs 20 min), cut day 1 09:53 to 10:23.",
    `Warning: roll "lot 2" has no reading between 0 and 11 min, so the wait may be too short.`,
    `Warning: roll "lot 3" has no reading between 1 and 31 min, so the wait may be too short.`,
    `Warning: roll "lot 3" has no reading between 31 and 1440 min, so the wait may be too short.`,
  ])
}

fn with_gray_test(form: Str) -> Text {
  entered = small_job([stretchy_roll("navy jersey", 10), stretchy_roll("gray interlock", 6)])
  with_entry(json.encode(entered), "rolls.1.recovery_tests.0", form)
}

test "a form with nothing filled in is no test" with scenarios {
  form = `
    {"tension_n_per_m": null, "stretched_mm": null, "relaxed_mm": null,
      "readings": [{"minutes": null, "mm": null}]}
    `

  with_job_file(with_gray_test(form), () => {
    expect run_command("job.json") == CommandResult {
      exit_code: 2,
      stderr: "fabric-rest: no recovery test for roll \"gray interlock\"\n",
    }
  })
}

test "a half-filled form is refused for what it lacks, and by its roll's name" with scenarios {
  form = `
    {"tension_n_per_m": 20, "stretched_mm": 512, "relaxed_mm": 500, "readings": [
      {"minutes": 1, "mm": null}, {"minutes": 10, "mm": null}, {"minutes": 60, "mm": null}]}
    `

  reason = `"rolls[1].recovery_tests[0].readings[0].mm": is null`
  with_job_file(with_gray_test(form), () => {
    expect run_command("job.json")
      == CommandResult { exit_code: 2, stderr: "fabric-rest: roll \"gray interlock\": {reason}\n" }
  })
}

// The advice's first three lines, and the rows that go with them.
fn advice_and_rows(entered: Job) -> (List<Text>, List<Row>) {
  outcome = run_command("--csv -", input: json.encode(entered))
  expect outcome.exit_code == 0 and outcome.stdout.lines()[1..].all(row => row.contains("yes"))
  (outcome.stderr.lines()[..3].map(line => Text(line)), csv.decode<Row>(outcome.stdout, ','))
}

test "of two splits with as many stacks, the one that's ready sooner wins" with scenarios {
  set_time_limit(120s)
  usual = t_shirts([jersey(10), interlock("gray", 6)])
  with_job_file("", () => {
    (advice, rows) = advice_and_rows(Job { ..usual, max_stack_layers: 10, tolerance_mm: 8 })
    expect advice == [
      "Stack height: up to 10 layers, in 2 stacks",
      "Resting time: 1 h 45 min from when a stack's top layer is laid",
      "Spread exactly these, in order: 1 stack of 10 layers, then 1 stack of 6 layers.",
    ]
    expect rows.size == 16 * 4 and rows.all(row => row.wait_minutes == 105)
    expect rows.filter(row => row.piece == "back").map(row => row.shrinkage_mm)
      == [1.5, 4.3, 5.4, 6.1, 6.7, 7.1, 7.5, 7.8, 7.9, 8.0, 0.3, 2.3, 2.9, 3.4, 3.8, 3.9]
  })
}

test "one hard roll doesn't lower the other rolls' stacks" with scenarios {
  set_time_limit(120s)
  var entered = t_shirts([jersey(4), interlock("gray", 12)])
  (entered.tolerance_mm, entered.max_stack_layers) = (4, 40)
  entered.pieces.truncate(2)
  with_job_file("", () => {
    (advice, rows) = advice_and_rows(entered)
    expect advice == [
      "Stack height: up to 12 layers, in 3 stacks",
      "Resting time: 47 h from when a stack's top layer is laid",
      "Spread exactly these, in order: 2 stacks of 2 layers, then 1 stack of 12 layers.",
    ]
    expect rows.size == 16 * 2 and rows.all(row => row.wait_minutes == 2820)
    expect rows.filter(row => row.piece == "back").map(row => row.shrinkage_mm)
      == [1.3, 4.0, 1.3, 4.0, -1.9, 0.2, 0.9, 1.3, 1.7, 2.0, 2.2, 2.4, 2.6, 2.8, 2.9, 2.9]
  })
}

test "nor does one at the end of the order" with scenarios {
  set_time_limit(120s)
  var entered = t_shirts(["gray", "white", "red"].map(color => interlock(color, 5)))
  entered.rolls.push(jersey(5))
  (entered.tolerance_mm, entered.max_stack_layers) = (4, 12)
  entered.pieces = [entered.pieces[1]]
  with_job_file("", () => {
    (advice, rows) = advice_and_rows(entered)
    expect advice[..2] == [
      "Stack height: up to 5 layers, in 6 stacks",
      "Resting time: 47 h from when a stack's top layer is laid",
    ]
    expect rows.chunks_by(row => row.stack).map(stack => stack.size) == [5, 5, 5, 2, 2, 1]
    expect rows[10..].map(row => row.shrinkage_mm)
      == [-0.6, 1.5, 2.1, 2.6, 2.7, 1.3, 4.0, 1.3, 4.0, 2.7]
  })
}
