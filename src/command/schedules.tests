// What --schedule prints for known jobs, in a room that works every day.
import json
import server/scenarios { CommandResult, run_command }
import ../job { Job, Roll }
import ../main { expect_schedule, with_job, with_job_file }
import ../room { Room }
import ../samples {
  hopeless_job, interlock, jersey, knit, room_of, small_job, stable_roll, t_shirts, with_entry,
}

fn lot_1(layers: Int) -> Roll {
  knit("lot 1", layers, 160.0, 518.2, [510.5, 508.4, 505.25, 502.45, 500.35])
}

test "the worst roll doesn't hold up the rest" with scenarios {
  set_time_limit(120s)
  expect_schedule(t_shirts([jersey(10), interlock("gray", 6)]), [
    "Schedule: 2 stacks, all cut by day 2 08:40",
    "Stack 1, table 1: 10 of navy jersey. Spread day 1 08:00 to 08:10, rest 24 h (needs 15 h), cut day 2 08:10 to 08:40.",
    "Stack 2, table 2: 6 of gray interlock. Spread day 1 08:10 to 08:16, rest 25 min (needs 25 min), cut day 1 08:41 to 09:11.",
  ])
}

test "rolls share a stack, and one table is used twice" with scenarios {
  set_time_limit(120s)
  var entered =
    t_shirts([interlock("gray", 6), interlock("white", 13)], room_of(tables: 1, start: "15:00"))
  entered.spreading_tension_n_per_m = 8.0
  (entered.max_stack_layers, entered.minutes_per_layer) = (10, 1.1)
  expect_schedule(entered, [
    "Schedule: 2 stacks, all cut by day 1 16:31",
    "Stack 1, table 1: 6 of gray interlock, 4 of white interlock. Spread day 1 15:00 to 15:11, rest 5 min (needs 5 min), cut day 1 15:16 to 15:46.",
    "Stack 2, table 1: 9 of white interlock. Spread day 1 15:46 to 15:56, rest 5 min (needs 5 min), cut day 1 16:01 to 16:31.",
  ])
}

test "each roll gets its own height, and a rest past its readings is warned of" with scenarios {
  set_time_limit(120s)
  lot_6 = knit("lot 6", 8, 160.0, 531.2, [518.0, 514.4, 509.0, 504.2, 500.6])
  entered = t_shirts([lot_1(8), lot_6], Room { ..room_of(tables: 3), cut_minutes: 45 })
  expect_schedule(entered, [
    "Schedule: 3 stacks, all cut by day 3 09:42",
    "Stack 1, table 1: 8 of lot 1. Spread day 1 08:00 to 08:08, rest 2 h 45 min (needs 2 h 45 min), cut day 1 10:53 to 11:38.",
    "Stack 2, table 2: 4 of lot 6. Spread day 1 08:08 to 08:12, rest 48 h (needs 37 h), cut day 3 08:12 to 08:57.",
    "Stack 3, table 3: 4 of lot 6. Spread day 1 08:53 to 08:57, rest 48 h (needs 37 h), cut day 3 08:57 to 09:42.",
    `Warning: the readings of roll "lot 6" cover 1 to 1440 min, so its state after 48 h is a guess.`,
  ])
}

test "more stacks win if they're cut sooner" with scenarios {
  expect_schedule(t_shirts([jersey(3)], room_of(tables: 3, start: "08:00")), [
    "Schedule: 3 stacks, all cut by day 1 13:33",
    "Stack 1, table 1: 1 of navy jersey. Spread day 1 08:00 to 08:01, rest 3 h 45 min (needs 3 h 45 min), cut day 1 11:46 to 12:16.",
    "Stack 2, table 2: 1 of navy jersey. Spread day 1 08:01 to 08:02, rest 4 h 30 min (needs 3 h 45 min), cut day 1 12:32 to 13:02.",
    "Stack 3, table 3: 1 of navy jersey. Spread day 1 08:02 to 08:03, rest 5 h (needs 3 h 45 min), cut day 1 13:03 to 13:33.",
  ])
}

test "spreading waits for the morning if no rest reaches it" with scenarios {
  var entered = t_shirts([lot_1(6)], room_of(start: "15:00"))
  (entered.max_stack_layers, entered.max_wait_hours) = (3, 8)
  expect_schedule(entered, [
    "Schedule: 2 stacks, all cut by day 2 11:36",
    "Stack 1, table 1: 3 of lot 1. Spread day 2 08:00 to 08:03, rest 2 h 30 min (needs 2 h 30 min), cut day 2 10:33 to 11:03.",
    "Stack 2, table 2: 3 of lot 1. Spread day 2 08:03 to 08:06, rest 3 h (needs 2 h 30 min), cut day 2 11:06 to 11:36.",
  ])
}

test "if no schedule fits the hours, that's all that's printed" with scenarios {
  var entered = t_shirts([jersey(2)], room_of(closes: "10:00"))
  entered.max_wait_hours = 12
  with_job(entered, () => {
    message = "No schedule fits the room's hours.\n"
    expect run_command("--schedule job.json") == CommandResult { exit_code: 1, stdout: message }
    expect run_command("--schedule --csv job.json")
      == CommandResult { exit_code: 1, stderr: message }
  })
}

test "each row of a schedule's spreadsheet has its own stack's rest" with scenarios {
  var entered = t_shirts([jersey(2), interlock("gray", 2)], room_of(start: "16:00"))
  (entered.max_stack_layers, entered.pieces) = (2, copy entered.pieces[1..3])
  with_job(entered, () => {
    outcome = run_command("--schedule --csv job.json")
    expect outcome.exit_code == 0
      and outcome.stdout.lines() == [
        "stack,layer,roll,piece,wait_minutes,shrinkage_mm,tolerance_mm,in_tolerance",
        "1,1,navy jersey,back,960,1.9,5.0,yes",
        "1,1,navy jersey,sleeve,960,0.6,5.0,yes",
        "1,2,navy jersey,back,960,4.6,5.0,yes",
        "1,2,navy jersey,sleeve,960,1.4,5.0,yes",
        "2,3,gray interlock,back,20,3.0,5.0,yes",
        "2,3,gray interlock,sleeve,20,1.0,5.0,yes",
        "2,4,gray interlock,back,20,5.0,5.0,yes",
        "2,4,gray interlock,sleeve,20,1.6,5.0,yes",
      ]
    expect outcome.stderr.starts_with("Schedule: 2 stacks, all cut by day 2 08:32\n")
      and outcome.stderr == run_command("--schedule job.json").stdout
  })
}

test "a schedule needs a room, but an untested roll is named first" with scenarios {
  tested = json.encode(small_job([stable_roll("gray", 2)]))
  (source, message) = each(
    (tested, "--schedule needs the job to have a room"),
    (with_entry(tested, "rolls.0.recovery_tests", "[]"), `no recovery test for roll "gray"`),
  )

  with_job_file(source, () => {
    expect run_command(each("--schedule job.json", "--schedule --csv job.json"))
      == CommandResult { exit_code: 2, stderr: "fabric-rest: {message}\n" }
  })
}

test "if no split is safe, the answer is the one without --schedule" with scenarios {
  with_job(Job { ..hopeless_job(), room: room_of() }, () => {
    command = each("job.json", "--csv job.json")
    expect run_command("--schedule {command}") == run_command(command)
    expect run_command(command).exit_code == 1
  })
}
