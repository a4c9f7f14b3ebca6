// These tests run the real main on a simulated machine. This file has the command's basics, and
// those in command/ each have one subject.
import csv
import json
import server/scenarios { CommandResult, run_command }
import ./job { Job, Roll }
import ./samples {
  hopeless_job, interlock, jersey, room_of, small_job, stable_roll, stretchy_roll, t_shirts,
  with_entry,
}

// The scene can run commands on a machine that has this text as job.json.
pub fn with_job_file(source: Str, scene: fn()) {
  scenarios.run(main, autostart: false, files: [("job.json", source)], scene)
}

pub fn with_job(entered: Job, scene: fn()) { with_job_file(json.encode(entered), scene) }

// With --schedule, the job gets exactly these lines.
pub fn expect_schedule(entered: Job, lines: [Str]) {
  with_job(entered, () => {
    expect run_command("--schedule job.json")
      == CommandResult { exit_code: 0, stdout: lines.join("\n") + "\n" }
  })
}

// A row of what --csv prints.
pub data Row is csv.Csv {
  stack: Int,
  layer: Int,
  roll: Text,
  piece: Text,
  wait_minutes: Int,
  shrinkage_mm: F64,
}

test "a job is read from a file or from standard input" with scenarios {
  source = json.encode(small_job([stretchy_roll("navy", 2)]))
  with_job_file(source, () => {
    from_file = run_command("job.json")
    expect from_file.exit_code == 0
      and from_file.stdout.starts_with("Stack height: up to 1 layer, in 2 stacks\n")
    expect run_command("-", input: source) == from_file
  })
}

test "if nothing works, no wait is given and the exit code is 1" with scenarios {
  with_job(hopeless_job(), () => {
    outcome = run_command("job.json")
    expect outcome.exit_code == 1 and outcome.stdout.starts_with("No stack height")
    expect outcome.stdout.contains("NOT a recommendation")
    expect not outcome.stdout.contains("Resting time")
  })
}

test "if nothing works, the spreadsheet is said not to be a recommendation" with scenarios {
  with_job(hopeless_job(), () => {
    outcome = run_command("--csv job.json")
    expect outcome.exit_code == 1 and outcome.stderr.contains("NOT a recommendation")
  })
}

test "a missing file or operand is refused" with scenarios {
  with_job_file("", () => {
    expect run_command("x")
      == CommandResult { exit_code: 2, stderr: "fabric-rest: \"x\": no such file or folder\n" }
    expect run_command("").exit_code == 2
    expect run_command("--help").stdout.contains("usage")
  })
}

test "a name can't put control characters on the terminal" with scenarios {
  source = json.encode(small_job([stable_roll("a\u{1b}[2J\u{9b}", 1)]))
  with_job_file(each(source, with_entry(source, "rolls.0.recovery_tests", "[]")), () => {
    outcome = run_command(each("job.json", "--csv job.json"))
    expect not (outcome.stdout + outcome.stderr).chars.any(c => c == '\u{1b}' or c == '\u{9b}')
  })
}

test "the report follows the advice, with the spreadsheet's figures" with scenarios {
  with_job(small_job([stretchy_roll("navy", 2), stable_roll("gray", 1)]), () => {
    (text, sheet) = (run_command("job.json"), run_command("--csv job.json"))
    expect text.exit_code == 0
      and text.stderr == ""
      and text.stdout.starts_with(sheet.stderr + "\n")

    lines = text.stdout.lines().map(line => line.words().list().join(" "))
    for pair in csv.decode<Row>(sheet.stdout, ',').chunks(2) {
      figures = pair.map(row => row.shrinkage_mm.to_fixed(1)).join(" ")
      expect lines.has("{pair[0].stack} {pair[0].layer} {pair[0].roll} {figures}")
    }
  })
}

test "a good room changes nothing, and a bad one is refused" with scenarios {
  entered = small_job([stretchy_roll("navy", 2)])
  (source, with_room) = (json.encode(entered), json.encode(Job { ..entered, room: room_of() }))
  command = each("-", "--csv -")
  with_job_file("", () => {
    expect run_command(command, input: with_room) == run_command(command, input: source)

    outcome = run_command(command, input: with_entry(source, "room", "\{}"))
    expect outcome.exit_code == 2 and outcome.stdout == "" and outcome.stderr.contains("room")
  })
}

test "a roll without a recovery test is refused by name" with scenarios {
  source = json.encode(small_job([stretchy_roll("navy", 2), stretchy_roll("red 7", 1)]))
  with_job_file(with_entry(source, "rolls.1.recovery_tests", "[]"), () => {
    expect run_command("job.json") == CommandResult {
      exit_code: 2,
      stderr: "fabric-rest: no recovery test for roll \"red 7\"\n",
    }
  })
}

fn with_gray_test(form: Str) -> Text {
  entered = small_job([stretchy_roll("navy jersey", 10), stretchy_roll("gray interlock", 6)])
  with_entry(json.encode(entered), "rolls.1.recovery_tests.0", form)
}

test "a form with nothing filled in is no test" with scenarios {
  form = `
    {"tension_n_per_m": null, "stretched_mm": null, "relaxed_mm": null,
      "readings": [{"minutes": null, "mm": null}]}
    `

  with_job_file(with_gray_test(form), () => {
    expect run_command("job.json") == CommandResult {
      exit_code: 2,
      stderr: "fabric-rest: no recovery test for roll \"gray interlock\"\n",
    }
  })
}

test "a half-filled form is refused for what it lacks, and by its roll's name" with scenarios {
  form = `
    {"tension_n_per_m": 20, "stretched_mm": 512, "relaxed_mm": 500, "readings": [
      {"minutes": 1, "mm": null}, {"minutes": 10, "mm": null}, {"minutes": 60, "mm": null}]}
    `

  reason = `"rolls[1].recovery_tests[0].readings[0].mm": is null`
  with_job_file(with_gray_test(form), () => {
    expect run_command("job.json")
      == CommandResult { exit_code: 2, stderr: "fabric-rest: roll \"gray interlock\": {reason}\n" }
  })
}

test "every roll with a blank for its tests is named, before any other mistake" with scenarios {
  rolls = [
    jersey(10),
    interlock("gray", 6),
    stable_roll("red rib", 3),
    stable_roll("white pique", 2),
  ]
  var source = with_entry(json.encode(t_shirts(rolls)), "tolerance_mm", "-1")
  source = with_entry(source, "rolls.0.recovery_tests", `"to do"`)
  source = with_entry(source, "rolls.2", `{"name": "red rib", "layers": 3}`)
  source = with_entry(source, "rolls.3.recovery_tests", `[{"test 1: \"a\"": [null, {}]}]`)
  names = `"navy jersey", "red rib", "white pique"`
  with_job_file(source, () => {
    expect run_command("job.json")
      == CommandResult { exit_code: 2, stderr: "fabric-rest: no recovery test for rolls {names}\n" }
  })
}

test "a null beside a real test is refused by its roll's name" with scenarios {
  gray = interlock("gray", 6)
  entered = t_shirts([
    jersey(10),
    Roll { ..gray, recovery_tests: gray.recovery_tests + gray.recovery_tests },
  ])
  reason = `"rolls[1].recovery_tests[1]": is null`
  with_job_file(with_entry(json.encode(entered), "rolls.1.recovery_tests.1", "null"), () => {
    expect run_command("job.json")
      == CommandResult { exit_code: 2, stderr: "fabric-rest: roll \"gray interlock\": {reason}\n" }
  })
}
