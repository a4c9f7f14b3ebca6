// Puts a plan into words: what to do, or why nothing works, and what to be wary of.
import json
import printf
import ./job { Millimeters, Piece, Roll }
import ./model { Model }
import ./plan { Plan }
import ./recovery
import ./safety
import ./split { Split, Stack }

// A fit that misses a measurement by more than this can't be put down to reading a ruler.
const max_miss_mm = 1.0

// As a rule of thumb, a reading leaves too long a gap if it's past this many minutes, and past this
// multiple of the time before it.
const early_minutes = 10.0
const max_time_ratio = 30.0

// The text begins by giving the plan's stacks and the shown cut's wait, or by saying that none
// work and that the figures aren't to be followed.
pub spec fn announces(text: [u8], chosen: Plan) -> Bool {
  if chosen.ready is some(ready) {
    ready < chosen.cuts.size
      and instructions(chosen.split, chosen.cuts[ready].minutes).bytes.is_prefix_of(text)
  } else {
    chosen.cuts.last() is some(longest) and disclaimer(longest.minutes).bytes.is_prefix_of(text)
  }
}

spec fn disclaimer(minutes: Int) -> Text {
  "No stack height brings every piece within tolerance after {duration(minutes)}.\n"
    + "The figures are NOT a recommendation. They show the fewest stacks after that wait."
}

pub fn summary(model: Model, chosen: Plan) -> Text {
  claim if succeeds { announces(result.bytes, chosen) }

  minutes = chosen.shown_cut().minutes
  var text = if chosen.ready is not none {
    instructions(chosen.split, minutes)
  } else {
    "No stack height brings every piece within tolerance after {duration(minutes)}.\n"
      + "The figures are NOT a recommendation. They show the fewest stacks after that wait."
  }

  // The remarks have names in them, which could hold control characters.
  for line in remarks(model, chosen) { text.add("\n{printf.replace_control_chars(line)}") }

  text
}

fn remarks(model: Model, chosen: Plan) -> List<Text> {
  var advice: List<Text> = if chosen.ready is none {
    reasons(model)
  } else {
    [stack_list(chosen.split)]
  }

  for index, roll in model.job.rolls {
    miss = model.cloths[index].fabric.worst_miss_mm(roll.recovery_tests)
    advice.append(warnings(roll, miss, [chosen.shown_cut().minutes]))
  }

  advice
}

pub fn duration(minutes: Int) -> Text {
  claim if 0 <= minutes < 60 { result == "{minutes} min" }
  claim every hours in 1..=10_000 + 366 * 24 {
    every rest in 0..60 {
      if minutes == 60 * hours + rest {
        result == if rest == 0 { "{hours} h" } else { "{hours} h {rest} min" }
      }
    }
  }

  match (minutes / 60, minutes % 60) {
    (0, _) => "{minutes} min"
    (hours, 0) => "{hours} h"
    (hours, rest) => "{hours} h {rest} min"
  }
}

fn instructions(split: Split, minutes: Int) -> Text {
  claim result
    == "Stack height: up to {split.tallest().with_noun("layer", "layers")}, "
      + "in {split.stacks.size.with_noun("stack", "stacks")}\n"
      + "Resting time: {duration(minutes)} from when a stack's top layer is laid"

  height = split.tallest().with_noun("layer", "layers")
  stacks = split.stacks.size.with_noun("stack", "stacks")
  "Stack height: up to {height}, in {stacks}\n"
    + "Resting time: {duration(minutes)} from when a stack's top layer is laid"
}

// The wait is only known to hold for these stacks. One that's no higher can be worse, as when it
// puts a stiff roll on a stretchy one.
fn stack_list(split: Split) -> Text {
  runs = split.stacks.chunks_by(stack => stack.height()).map(run => {
    "{run.size.with_noun("stack", "stacks")} of {run[0].height().with_noun("layer", "layers")}"
  })

  "Spread exactly these, in order: {runs.join(", then ")}."
}

// Single layers are the last split that's tried. So if none works, some roll fails by itself.
fn reasons(model: Model) -> List<Text> {
  var found = List<Text>()
  for at, roll in model.job.rolls {
    start = model.job.first_layer_of(at)
    cuts = model.forecast_stack(Stack { start, end: start + 1 }, model.wait_count)
    layer = cuts[cuts.size - 1].layers[0]
    for index, piece in model.job.pieces {
      if safety.allows(model.job, piece, layer.shrinkage[index]) { continue }
      found.push(
        "Even in a single layer of roll {json.quote(roll.name)}, piece {json.quote(piece.name)} "
          + "is off by {layer.shrinkage[index].abs()} mm: {remedy(model, piece, layer.draw_in)}."
      )
    }
  }

  found
}

fn remedy(model: Model, piece: Piece, draw_in: Millimeters) -> Text {
  margin_m = min(piece.start_m, model.job.table_length_m - piece.start_m - piece.length_m)
  if F64(margin_m) * 1000.0 < F64(draw_in) {
    "the fabric draws in {draw_in} mm from each end, so move the piece farther in"
  } else {
    "try less tension, less friction, a shorter spread or a longer wait"
  }
}

// The stack's rolls, from the bottom up.
pub fn contents(model: Model, stack: Stack) -> Text {
  runs = model.layer_rolls[stack.start..stack.end].chunks_by(roll => roll)
  runs.map(run => "{run.size} of {model.job.rolls[run[0]].name}").join(", ")
}

// `waits` are those after which the roll's layers are cut.
pub fn warnings(roll: Roll, miss_mm: F64, waits: [Int]) -> List<Text> {
  var found = List<Text>()
  name = json.quote(roll.name)
  if miss_mm > max_miss_mm {
    found.push(
      "Warning: the model misses a measurement of roll {name} by {miss_mm.to_fixed(1)} mm. Check its tests."
    )
  }

  var earlier = 0.0
  for later in recovery.times_read(roll.recovery_tests) {
    if is_long_gap(earlier, later) {
      found.push(
        "Warning: roll {name} has no reading between {earlier} and {later} min, so the wait may be too short."
      )
    }

    earlier = later
  }

  (first, last) = recovery.reading_span(roll.recovery_tests)
  for wait in waits {
    if first <= F64(wait) <= last { continue }
    found.push(
      "Warning: the readings of roll {name} cover {first} to {last} min, so its state after {duration(wait)} is a guess."
    )
  }

  found
}

// The last factor allows for rounding, since with floats 30 times 4.1 is just under 123.
fn is_long_gap(earlier: F64, later: F64) -> Bool {
  later > early_minutes and later > earlier * max_time_ratio * (1.0 + 2.0 * F64.epsilon())
}
