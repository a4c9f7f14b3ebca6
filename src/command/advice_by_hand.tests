// These tests follow the advice with stacks that are laid by hand.
import csv
import json
import server/scenarios { run_command }
import ./by_hand { any_job, laid_by_hand, shrinkages_by_hand }
import ../job { Job, Piece }
import ../job_file
import ../main { Row, with_job_file }
import ../model { Model }
import ../plan

// The height of each stack that the advice says to spread.
fn advised_heights(advice: Str) -> List<Int> {
  (_, listed) = advice.cut_text("Spread exactly these, in order: ")
  line = (listed else return []).lines()[0]
  line.split_text(", then ").list().flat_map(part => {
    [count, height] =
      part.words().filter_map(word => word.to_int()) else panic("it has two numbers")
    List.filled(count, height)
  })
}

// Follows the advice that's printed for a job whose longest wait is an hour.
fn expect_advice_holds(entered: Job) {
  outcome = run_command("--csv -", input: json.encode(entered))
  rows = csv.decode<Row>(outcome.stdout, ',')
  ordered = entered.rolls.flat_map(roll => List.filled(roll.layers, roll.name))
  expect rows.map(row => "{row.roll} {row.piece}")
    == ordered.flat_map(roll => entered.pieces.map(piece => "{roll} {piece.name}"))

  wait = rows[0].wait_minutes
  tolerances = entered.pieces.map(piece => F64(piece.tolerance_mm else entered.tolerance_mm))
  var spoiled_at = Set<Int>()
  for stack in rows.chunks_by(row => row.stack) {
    names = stack.filter(row => row.piece == "front").map(row => row.roll)
    expect names.size <= entered.max_stack_layers

    var pile = laid_by_hand(entered, names)
    for minutes in 5..=60 by 5 {
      pile.rest(5.0)
      for at, mm in shrinkages_by_hand(entered, pile, names.size) {
        if mm.abs() > tolerances[at % 2] { spoiled_at.add(minutes) }
        if minutes == wait {
          printed = stack[at].shrinkage_mm
          expect printed.abs() >= mm.abs() - 1e-9 and (printed - mm).abs() <= 0.1 + 1e-9
        }
      }
    }
  }

  last_spoiled = spoiled_at.keys().max() else 0
  if last_spoiled == 60 {
    expect outcome.exit_code == 1 and wait == 60
    expect outcome.stderr.starts_with("No stack height")
      and not outcome.stderr.contains("Resting time")
  } else {
    expect outcome.exit_code == 0 and wait == last_spoiled + 5

    // The advice alone leads to the stacks that were just laid, and to no others.
    expect advised_heights(outcome.stderr)
      == rows.chunks_by(row => row.stack).map(stack => stack.size / entered.pieces.size)
    expect outcome.stderr.contains(
      "\nResting time: {if wait < 60 { "{wait} min" } else { "1 h" }} from "
    )
  }
}

test "what's printed is what laying the stacks by hand gives" (seed: u32) with scenarios {
  set_time_limit(120s)
  with_job_file("", () => expect_advice_holds(any_job(seed)))
}

// The proofs cover only the waits that are tried, and a supervisor may cut between two of them.
test "a later cut is within tolerance between the waits that are tried too" {
  set_time_limit(120s)
  var entered = any_job(u32(each(0..8)))
  (entered.max_wait_hours, entered.tolerance_mm) = (6, 4)

  // The pieces are moved clear of the ends, so that each of these jobs has a wait.
  entered.table_length_m += 0.2
  for edit piece in entered.pieces {
    piece = Piece { ..piece, start_m: piece.start_m + 0.1, tolerance_mm: none }
  }

  model = Model(entered)
  chosen = plan.recommend(model)
  expect chosen.ready is not none
  for stack in chosen.split.stacks {
    names = model.layer_rolls[stack.start..stack.end].map(roll => Text(entered.rolls[roll].name))
    var pile = laid_by_hand(entered, names), rested = 0
    for minutes in model.waits() {
      if rested >= chosen.shown_cut().minutes {
        var between = copy pile
        between.rest(F64(minutes - rested) / 2.0)
        expect shrinkages_by_hand(entered, between, names.size).all(mm => mm.abs() <= 4.0)
      }

      pile.rest(F64(minutes - rested))
      rested = minutes
    }
  }
}

// The worst case that a random search found. The bottom layer is squeezed more and more, until its
// end creeps in from under the piece. The digits matter, since the peak is so narrow.
const peaking_job = `
  {"table_length_m": 8.1, "spreading_tension_n_per_m": 6.131045, "tolerance_mm": 9.5,
    "max_stack_layers": 6, "max_wait_hours": 4, "minutes_per_layer": 2,
    "table_friction": 0.351517, "layer_friction": 0.81983,
    "pieces": [{"name": "front", "start_m": 0.32, "length_m": 0.93}], "rolls": [
    {"name": "a", "weight_gsm": 201.9, "layers": 2, "recovery_tests": [
      {"tension_n_per_m": 7.600407, "stretched_mm": 549, "relaxed_mm": 500, "readings": [
        {"minutes": 1, "mm": 515.2}, {"minutes": 3, "mm": 510.3}, {"minutes": 10, "mm": 502.6},
        {"minutes": 30, "mm": 500.1}, {"minutes": 120, "mm": 500}]}]},
    {"name": "b", "weight_gsm": 357.13, "layers": 2, "recovery_tests": [
      {"tension_n_per_m": 8.988498, "stretched_mm": 523, "relaxed_mm": 500, "readings": [
        {"minutes": 1, "mm": 514.2}, {"minutes": 3, "mm": 512.3}, {"minutes": 10, "mm": 507.5},
        {"minutes": 30, "mm": 501.8}, {"minutes": 120, "mm": 500}]}]},
    {"name": "c", "weight_gsm": 147.655, "layers": 2, "recovery_tests": [
      {"tension_n_per_m": 11.936573, "stretched_mm": 533, "relaxed_mm": 500, "readings": [
        {"minutes": 1, "mm": 523.8}, {"minutes": 3, "mm": 520.9}, {"minutes": 10, "mm": 513.3},
        {"minutes": 30, "mm": 503.6}, {"minutes": 120, "mm": 500}]}]}]}
  `

// This is why rule 1 in NOTES.md promises only the waits that are tried.
test "a piece that peaks between two waits is out by less than 0.1 mm" {
  entered = job_file.read(peaking_job)
  chosen = plan.recommend(Model(entered))
  expect chosen.split.stacks.size == 1 and chosen.shown_cut().minutes == 25

  var pile = laid_by_hand(entered, ["a", "a", "b", "b", "c", "c"])
  for _ in 0..5 { pile.rest(5.0) }
  pile.rest(1.0)
  expect shrinkages_by_hand(entered, pile, 6).map(mm => mm.abs()).max() is some(worst)
    and 9.5 < worst < 9.6
}
