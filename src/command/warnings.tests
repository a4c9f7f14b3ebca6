// The warnings that the command prints for known jobs.
import server/scenarios { run_command }
import ../job { Job, RecoveryTest, Roll }
import ../main { expect_schedule, with_job }
import ../samples { interlock, jersey, measured_swatch, room_of, t_shirts }

test "a long gap between readings is warned of, and the wait stays" with scenarios {
  swatch = measured_swatch(514.5, [(1.0, 507.0), (1440.0, 500.0), (2880.0, 500.0)])
  var entered = t_shirts([Roll { ..jersey(8), recovery_tests: [swatch] }])
  entered.pieces.truncate(3)
  expect_schedule(entered, [
    "Schedule: 1 stack, all cut by day 1 08:53",
    "Stack 1, table 1: 8 of navy jersey. Spread day 1 08:00 to 08:08, rest 15 min (needs 15 min), cut day 1 08:23 to 08:53.",
    `Warning: roll "navy jersey" has no reading between 1 and 1440 min, so the wait may be too short.`,
  ])
}

test "a late first reading is warned of, even if the wait is past it" with scenarios {
  set_time_limit(120s)
  swatch = measured_swatch(526.0, [(240.0, 503.5), (600.0, 501.5), (1440.0, 500.5)])
  entered = t_shirts([Roll { ..jersey(10), recovery_tests: [swatch] }, interlock("gray", 6)])
  with_job(entered, () => {
    outcome = run_command("job.json")
    expect outcome.exit_code == 0
      and outcome.stdout.lines()[..5] == [
        "Stack height: up to 16 layers, in 1 stack",
        "Resting time: 7 h 30 min from when a stack's top layer is laid",
        "Spread exactly these, in order: 1 stack of 16 layers.",
        `Warning: roll "navy jersey" has no reading between 0 and 240 min, so the wait may be too short.`,
        "",
      ]
  })
}

test "a gap ends past 10 min and 30 times its start, and no other test fills it" with scenarios {
  tests: List<List<RecoveryTest>> = [
    [measured_swatch(512.0, [(10.0, 504.5), (300.0, 501.0), (1440.0, 500.0)])],
    [measured_swatch(512.0, [(1440.0, 500.0), (240.0, 501.0), (11.0, 504.5)])],
    [measured_swatch(512.0, [(1.0, 506.0), (31.0, 503.5), (1440.0, 500.0)])],
    [
      measured_swatch(512.0, [(1.0, 506.0), (1440.0, 500.0), (2880.0, 500.0)]),
      measured_swatch(512.0, [(10.0, 504.5), (60.0, 502.5), (240.0, 501.0)]),
    ],
  ]

  lots = List.filled_by(4, at => {
    Roll { name: "lot {at + 1}", weight_gsm: 220.0, layers: 2, recovery_tests: tests[at] }
  })

  expect_schedule(Job { ..t_shirts(lots, room_of(tables: 4)), max_stack_layers: 2 }, [
    "Schedule: 4 stacks, all cut by day 1 10:23",
    "Stack 1, table 1: 2 of lot 1. Spread day 1 08:00 to 08:02, rest 15 min (needs 15 min), cut day 1 08:17 to 08:47.",
    "Stack 2, table 2: 2 of lot 2. Spread day 1 08:02 to 08:04, rest 45 min (needs 15 min), cut day 1 08:49 to 09:19.",
    "Stack 3, table 3: 2 of lot 3. Spread day 1 08:04 to 08:06, rest 1 h 15 min (needs 15 min), cut day 1 09:21 to 09:51.",
    "Stack 4, table 4: 2 of lot 4. Spread day 1 08:06 to 08:08, rest 1 h 45 min (needs 20 min), cut day 1 09:53 to 10:23.",
    `Warning: roll "lot 2" has no reading between 0 and 11 min, so the wait may be too short.`,
    `Warning: roll "lot 3" has no reading between 1 and 31 min, so the wait may be too short.`,
    `Warning: roll "lot 3" has no reading between 31 and 1440 min, so the wait may be too short.`,
  ])
}

test "a poor fit is warned of first, then a gap, and then a rest past the readings" with scenarios {
  swatch = measured_swatch(512.0, [(1.0, 506.0), (40.0, 501.0), (40.0, 505.0), (240.0, 501.0)])
  gray = Roll { ..interlock("gray", 2), recovery_tests: [swatch] }
  var entered = t_shirts([gray], room_of(start: "16:45"))
  entered.pieces = [entered.pieces[1]]
  expect_schedule(entered, [
    "Schedule: 1 stack, all cut by day 2 09:17",
    "Stack 1, table 1: 2 of gray interlock. Spread day 1 16:45 to 16:47, rest 16 h (needs 10 min), cut day 2 08:47 to 09:17.",
    `Warning: the model misses a measurement of roll "gray interlock" by 2.0 mm. Check its tests.`,
    `Warning: roll "gray interlock" has no reading between 1 and 40 min, so the wait may be too short.`,
    `Warning: the readings of roll "gray interlock" cover 1 to 240 min, so its state after 16 h is a guess.`,
  ])
}
