// These tests run the real main on a simulated machine.
import csv
import server/scenarios { CommandResult, run_command }
import ./samples { job_json, roll_json, stable_test }

fn with_job(source: Str, scene: fn()) {
  scenarios.run(main, autostart: false, files: [("job.json", source)], scene)
}

test "a job is read from a file or from standard input" with scenarios {
  source = job_json([roll_json("navy", 2)])
  with_job(source, () => {
    from_file = run_command("job.json")
    expect from_file.exit_code == 0
      and from_file.stdout.starts_with("Stack height: up to 1 layer, in 2 stacks\n")
    expect run_command("-", input: source) == from_file
  })
}

test "a roll without a recovery test is refused by name" with scenarios {
  with_job(job_json([roll_json("navy", 2), roll_json("red 7", 1, "")]), () => {
    expect run_command("job.json") == CommandResult {
      exit_code: 2,
      stderr: "fabric-rest: no recovery test for roll \"red 7\"\n",
    }
  })
}

test "if nothing works, no wait is given and the exit code is 1" with scenarios {
  with_job(job_json([roll_json("navy", 2)]).replace("0.2", "0"), () => {
    outcome = run_command("job.json")
    expect outcome.exit_code == 1 and outcome.stdout.starts_with("No stack height")
    expect not outcome.stdout.contains("Resting time")
  })
}

test "a missing file or operand is refused" with scenarios {
  with_job("", () => {
    expect run_command("x")
      == CommandResult { exit_code: 2, stderr: "fabric-rest: \"x\": no such file or folder\n" }
    expect run_command("").exit_code == 2
    expect run_command("--help").stdout.contains("usage")
  })
}

data Row is csv.Csv { stack: Int, layer: Int, roll: Text, piece: Text, shrinkage_mm: F64 }

test "a split order has each piece once, and within tolerance" with scenarios {
  (navy, gray) = (each(1, 4), each(1, 5))
  with_job(job_json([roll_json("navy", navy), roll_json("gray, 2", gray, stable_test)]), () => {
    outcome = run_command("--csv job.json")
    expect outcome.exit_code == 0 and outcome.stderr.starts_with("Stack height")

    var ordered = List<(Int, Text, Text)>()
    for layer in 1..=navy + gray {
      roll: Text = if layer <= navy { "navy" } else { "gray, 2" }
      ordered.extend([(layer, roll, "front"), (layer, roll, "back")])
    }

    rows = csv.decode<Row>(outcome.stdout, ',')
    expect rows.map(row => (row.layer, row.roll, row.piece)) == ordered
    expect rows.all(row => row.shrinkage_mm.abs() <= 4.0)
    expect rows.all(row => rows.count(other => other.stack == row.stack) <= 3 * 2)
  })
}

test "a name can't put control characters on the terminal" with scenarios {
  with_job(job_json([roll_json(`a\u001b[2J\u009b`, 1, each(stable_test, ""))]), () => {
    outcome = run_command(each("job.json", "--csv job.json"))
    expect not (outcome.stdout + outcome.stderr).chars.any(c => c == '\u{1b}' or c == '\u{9b}')
  })
}
