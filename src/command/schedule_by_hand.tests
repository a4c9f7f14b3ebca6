// These tests read a schedule back, and follow it with stacks that are laid by hand.
import csv
import json
import random
import server/scenarios { run_command }
import ./by_hand { any_job, laid_by_hand, shrinkages_by_hand }
import ../job { Job, Millimeters, Piece }
import ../main { Row, with_job_file }
import ../room { ClockTime, Room }
import ../samples { any_days_off, clock }
import ../spread { Spread }

// A stack's line, as a supervisor would read it. Times are minutes from day 1's midnight.
data Line { table: Int, rolls: List<Text>, spread: (Int, Int), cut: (Int, Int) }

// Reads "day 2 08:10 to 08:40" from the start of the text.
fn span_of(text: Str) -> (Int, Int) {
  ["day", day, from, "to", until, ..] = text.words().list() else panic("it's a span")
  midnight = 1440 * ((day.to_int() else panic("it's a day")) - 1)
  (midnight + clock(from).minute, midnight + clock(until.trim_chars(ascii_set(",."))).minute)
}

fn after(text: Str, marker: Str) -> Str { text.cut_text(marker).1 else panic("it has the marker") }

fn read_line(line: Str) -> Line {
  rolls = after(line, ": ").cut('.').0.split_text(", ").list().flat_map(part => {
    List.filled(part.cut(' ').0.to_int() else panic("it's a count"), Text(after(part, " of ")))
  })

  table = after(line, "table ").cut(':').0.to_int() else panic("it's a table")
  Line { table, rolls, spread: span_of(after(line, "Spread ")), cut: span_of(after(line, "cut ")) }
}

// Marks off each minute of the span, none of which may be taken already.
fn occupy(edit taken: Set<(Text, Int)>, what: Str, span: (Int, Int)) {
  for minute in span.0..span.1 { expect taken.add((Text(what), minute)) }
}

// The steps are those of the notes, since other steps would give slightly different figures.
fn rest_by_hand(edit pile: Spread, rest: Int) {
  var rested = 0
  for (step, last_hour) in [(5, 1), (15, 4), (30, 12), (60, 48), (240, 168)] {
    while rested < min(rest, last_hour * 60) {
      pile.rest(F64(step))
      rested += step
    }
  }

  expect rested == rest
}

fn expect_schedule_holds(entered: Job, room: Room) {
  outcome = run_command("--schedule --csv -", input: json.encode(entered))
  expect outcome.exit_code == 0
  lines = outcome.stderr.lines().filter(line => line.starts_with("Stack ")).map(read_line)
  expect lines.flat_map(line => line.rolls)
    == entered.rolls.flat_map(roll => List.filled(roll.layers, Text(roll.name)))

  rows = csv.decode<Row>(outcome.stdout, ',')
  var taken = Set<(Text, Int)>()
  for index, line in lines {
    expect 1 <= line.table <= room.tables and line.spread.0 >= room.first_minute()
    occupy(edit taken, "spreader", line.spread)
    occupy(edit taken, "cutter", line.cut)
    occupy(edit taken, "table {line.table}", (line.spread.0, line.cut.1))
    for (from, until) in [line.spread, line.cut] {
      expect room.opens.minute <= from % 1440 < until % 1440 <= room.closes.minute
      expect not (room.days_off?.any(day => day == from / 1440 + 1) else false)
    }

    var pile = laid_by_hand(entered, line.rolls)
    rest = line.cut.0 - line.spread.1
    rest_by_hand(edit pile, rest)

    printed = rows.filter(row => row.stack == index + 1)
    expect printed.size == 2 * line.rolls.size and printed.all(row => row.wait_minutes == rest)
    for at, mm in shrinkages_by_hand(entered, pile, line.rolls.size) {
      expect mm.abs() <= F64(entered.tolerance_mm)
      expect (printed[at].shrinkage_mm - mm).abs() <= 0.1 + 1e-9
    }
  }
}

// The pieces are moved clear of the ends and given room to shrink, so that there's a schedule.
fn any_job_with_room(seed: u32) -> (Job, Room) {
  var entered = any_job(seed), rng = random.new(seed)
  entered.table_length_m += 0.4
  entered.tolerance_mm = Millimeters.units(rng.between(80, 120))
  for edit piece in entered.pieces {
    piece = Piece { ..piece, start_m: piece.start_m + 0.2, tolerance_mm: none }
  }

  room = Room {
    tables: rng.between(1, 3),
    cut_minutes: rng.between(1, 45),
    opens: clock("08:00"),
    closes: clock("10:30"),
    start: ClockTime { minute: rng.between(480, 629) },
  }

  entered.room = room
  (entered, room)
}

test "following the printed schedule spoils nothing and books nothing twice" (seed: u32)
    with scenarios {
  set_time_limit(120s)
  (entered, room) = any_job_with_room(seed)
  with_job_file("", () => expect_schedule_holds(entered, room))
}

test "a printed schedule with days off spoils nothing, and nobody works on one" (seed: u32)
    with scenarios {
  set_time_limit(120s)
  var (entered, room) = any_job_with_room(seed)
  var rng = random.new(seed)
  room.days_off = any_days_off(edit rng)
  entered.room = room

  // This is long enough for a stack to be cut on the morning after a day off.
  entered.max_wait_hours = 24
  with_job_file("", () => expect_schedule_holds(entered, room))
}
