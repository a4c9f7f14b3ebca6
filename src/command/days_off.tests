// What the command prints for known jobs, in a room that has days off.
import json
import server/scenarios { CommandResult, run_command }
import ../job { Job, Millimeters, Piece }
import ../main { expect_schedule, with_job, with_job_file }
import ../samples {
  creeping_job, interlock, jersey, knit, room_of, small_job, stretchy_roll, t_shirts, with_entry,
}

test "a stack lies on its table over the weekend" with scenarios {
  set_time_limit(120s)
  entered = t_shirts([jersey(10), interlock("gray", 6)], room_of(days_off: [2, 3]))
  expect_schedule(entered, [
    "Schedule: 2 stacks, all cut by day 4 08:40",
    "Stack 1, table 1: 10 of navy jersey. Spread day 1 08:00 to 08:10, rest 72 h (needs 15 h), cut day 4 08:10 to 08:40.",
    "Stack 2, table 2: 6 of gray interlock. Spread day 1 08:10 to 08:16, rest 25 min (needs 25 min), cut day 1 08:41 to 09:11.",
    `Warning: the readings of roll "navy jersey" cover 1 to 1440 min, so its state after 72 h is a guess.`,
  ])
}

test "a stack holds its table through the days off" with scenarios {
  set_time_limit(120s)
  entered = t_shirts(
    [jersey(10), interlock("gray", 6)],
    room_of(tables: 1, start: "15:00", days_off: [3, 2]),
  )
  expect_schedule(entered, [
    "Schedule: 2 stacks, all cut by day 4 12:41",
    "Stack 1, table 1: 10 of navy jersey. Spread day 1 15:00 to 15:10, rest 68 h (needs 15 h), cut day 4 11:10 to 11:40.",
    "Stack 2, table 1: 6 of gray interlock. Spread day 4 11:40 to 11:46, rest 25 min (needs 25 min), cut day 4 12:11 to 12:41.",
    `Warning: the readings of roll "navy jersey" cover 1 to 1440 min, so its state after 68 h is a guess.`,
  ])
}

test "only the days off within a rest lengthen it" with scenarios {
  set_time_limit(120s)
  var entered = t_shirts([jersey(10), interlock("gray", 6)], room_of(days_off: [2, 9]))
  entered.max_wait_hours = 16
  expect_schedule(entered, [
    "Schedule: 2 stacks, all cut by day 3 09:00",
    "Stack 1, table 1: 10 of navy jersey. Spread day 1 15:50 to 16:00, rest 40 h (needs 15 h), cut day 3 08:00 to 08:30.",
    "Stack 2, table 2: 6 of gray interlock. Spread day 1 16:24 to 16:30, rest 40 h (needs 25 min), cut day 3 08:30 to 09:00.",
    `Warning: the readings of roll "navy jersey" cover 1 to 1440 min, so its state after 40 h is a guess.`,
    `Warning: the readings of roll "gray interlock" cover 1 to 1440 min, so its state after 40 h is a guess.`,
  ])
}

test "the weekend may come in the middle of an order" with scenarios {
  set_time_limit(120s)
  lots = [
    knit("lot 3", 4, 160.0, 523.4, [513.5, 510.8, 506.75, 503.15, 500.45]),
    knit("lot 4", 4, 160.0, 526.0, [515.0, 512.0, 507.5, 503.5, 500.5]),
    knit("lot 5", 4, 160.0, 528.6, [516.5, 513.2, 508.25, 503.85, 500.55]),
    knit("lot 6", 4, 160.0, 531.2, [518.0, 514.4, 509.0, 504.2, 500.6]),
  ]

  var entered = t_shirts(lots, room_of(days_off: [3, 4]))
  entered.max_stack_layers = 30
  expect_schedule(entered, [
    "Schedule: 4 stacks, all cut by day 5 09:12",
    "Stack 1, table 1: 4 of lot 3. Spread day 1 08:00 to 08:04, rest 7 h (needs 7 h), cut day 1 15:04 to 15:34.",
    "Stack 2, table 2: 4 of lot 4. Spread day 1 08:04 to 08:08, rest 24 h (needs 11 h), cut day 2 08:08 to 08:38.",
    "Stack 3, table 1: 4 of lot 5. Spread day 1 15:34 to 15:38, rest 18 h (needs 18 h), cut day 2 09:38 to 10:08.",
    "Stack 4, table 2: 4 of lot 6. Spread day 2 08:38 to 08:42, rest 72 h (needs 37 h), cut day 5 08:42 to 09:12.",
    `Warning: the readings of roll "lot 6" cover 1 to 1440 min, so its state after 72 h is a guess.`,
  ])
}

test "no schedule fits if even the longer rests miss the room's hours" with scenarios {
  var entered = t_shirts([jersey(2)], room_of(closes: "10:00", days_off: [2, 3]))
  entered.max_wait_hours = 12
  with_job(entered, () => {
    expect run_command("--schedule job.json")
      == CommandResult { exit_code: 1, stdout: "No schedule fits the room's hours.\n" }
  })
}

test "the spreadsheet goes by the whole time on the table" with scenarios {
  var entered = t_shirts([jersey(2)], room_of(start: "16:00", days_off: [2, 3]))
  entered.pieces = copy entered.pieces[1..3]
  with_job(entered, () => {
    outcome = run_command("--schedule --csv job.json")
    expect outcome.exit_code == 0
      and outcome.stdout.lines() == [
        "stack,layer,roll,piece,wait_minutes,shrinkage_mm,tolerance_mm,in_tolerance",
        "1,1,navy jersey,back,3840,1.3,5.0,yes",
        "1,1,navy jersey,sleeve,3840,0.4,5.0,yes",
        "1,2,navy jersey,back,3840,4.0,5.0,yes",
        "1,2,navy jersey,sleeve,3840,1.2,5.0,yes",
      ]
    expect outcome.stderr.starts_with("Schedule: 1 stack, all cut by day 4 08:32\n")
  })
}

// The back needs 6 h. The front is off by 5.5 mm after 48 h, and by 5.6 after the weekend.
test "a stack isn't left over a weekend that would spoil it" with scenarios {
  (tolerance, times) = each(
    (Millimeters(5.6), "day 1 16:00 to 16:01, rest 64 h"),
    (Millimeters(5.5), "day 4 08:00 to 08:01, rest 6 h"),
  )

  room = room_of(start: "16:00", days_off: [2, 3])
  with_job(Job { ..creeping_job(tolerance), room, max_wait_hours: 48 }, () => {
    outcome = run_command("--schedule --csv job.json")
    expect outcome.exit_code == 0 and outcome.stderr.contains("Spread {times} (needs")
    expect outcome.stdout.lines()[1..].all(row => row.ends_with(",yes"))
  })
}

test "if day 1 is off, work begins on the first working day" with scenarios {
  set_time_limit(120s)
  entered = t_shirts([jersey(10), interlock("gray", 6)], room_of(start: "15:00", days_off: [1, 5]))
  expect_schedule(entered, [
    "Schedule: 2 stacks, all cut by day 3 08:40",
    "Stack 1, table 1: 10 of navy jersey. Spread day 2 08:00 to 08:10, rest 24 h (needs 15 h), cut day 3 08:10 to 08:40.",
    "Stack 2, table 2: 6 of gray interlock. Spread day 2 08:10 to 08:16, rest 25 min (needs 25 min), cut day 2 08:41 to 09:11.",
  ])
}

test "a day off that's given twice is refused, even without --schedule" with scenarios {
  source = json.encode(t_shirts([jersey(10), interlock("gray", 6)]))
  with_job_file(with_entry(source, "room.days_off", "[2, 3, 2]"), () => {
    expect run_command(each("job.json", "--schedule job.json")) == CommandResult {
      exit_code: 2,
      stderr: "fabric-rest: \"room.days_off[2]\": appears twice\n",
    }
  })
}

test "days off change nothing without --schedule, or if there are none" with scenarios {
  source = json.encode(Job { ..small_job([stretchy_roll("navy", 2)]), room: room_of() })
  (command, days) = each(
    ("-", "[2, 3]"),
    ("--csv -", "[2, 3]"),
    ("--schedule --csv -", "[]"),
    ("--schedule --csv -", "null"),
  )

  with_job_file("", () => {
    before = run_command(command, input: source)
    expect before.exit_code == 0
      and run_command(command, input: with_entry(source, "room.days_off", days)) == before
  })
}

test "the table stays empty over a weekend that would spoil a piece near its end" with scenarios {
  var entered = t_shirts([jersey(1)], room_of(start: "16:45", days_off: [2, 3]))
  entered.max_wait_hours = 20
  entered.pieces = [Piece { ..entered.pieces[0], start_m: 0.065 }]
  expect_schedule(entered, [
    "Schedule: 1 stack, all cut by day 4 10:01",
    "Stack 1, table 1: 1 of navy jersey. Spread day 4 08:00 to 08:01, rest 1 h 30 min (needs 1 h 30 min), cut day 4 09:31 to 10:01.",
  ])
}
