// Puts a plan into words: what to do, or why nothing works, and then any warnings.
import json
import printf
import ./durations { duration }
import ./job { Millimeters, Piece }
import ./model { Model }
import ./plan { Plan }
import ./safety
import ./split { Split, Stack }
import ./warnings

// The text begins by giving the plan's stacks and the shown cut's wait, or by saying that none
// work and that the figures aren't to be followed.
pub spec fn announces(text: [u8], chosen: Plan) -> Bool {
  if chosen.ready is some(ready) {
    ready < chosen.cuts.size
      and instructions(chosen.split, chosen.cuts[ready].minutes).bytes.is_prefix_of(text)
  } else {
    chosen.cuts.last() is some(longest) and disclaimer(longest.minutes).bytes.is_prefix_of(text)
  }
}

spec fn disclaimer(minutes: Int) -> Text {
  "No stack height brings every piece within tolerance after {duration(minutes)}.\n"
    + "The figures are NOT a recommendation. They show the fewest stacks after that wait."
}

pub fn summary(model: Model, chosen: Plan) -> Text {
  claim if succeeds { announces(result.bytes, chosen) }

  minutes = chosen.shown_cut().minutes
  var text = if chosen.ready is not none {
    instructions(chosen.split, minutes)
  } else {
    "No stack height brings every piece within tolerance after {duration(minutes)}.\n"
      + "The figures are NOT a recommendation. They show the fewest stacks after that wait."
  }

  // The remarks have names in them, which could hold control characters.
  for line in remarks(model, chosen) { text.add("\n{printf.replace_control_chars(line)}") }

  text
}

fn remarks(model: Model, chosen: Plan) -> List<Text> {
  var advice: List<Text> = if chosen.ready is none {
    reasons(model)
  } else {
    [stack_list(chosen.split)]
  }

  // Every roll is cut after the one wait.
  wait: List<Int> = [chosen.shown_cut().minutes]
  advice.append(warnings.for_job(model, List.filled(model.job.rolls.size, wait)))
  advice
}

fn instructions(split: Split, minutes: Int) -> Text {
  claim result
    == "Stack height: up to {split.tallest().with_noun("layer", "layers")}, "
      + "in {split.stacks.size.with_noun("stack", "stacks")}\n"
      + "Resting time: {duration(minutes)} from when a stack's top layer is laid"

  height = split.tallest().with_noun("layer", "layers")
  stacks = split.stacks.size.with_noun("stack", "stacks")
  "Stack height: up to {height}, in {stacks}\n"
    + "Resting time: {duration(minutes)} from when a stack's top layer is laid"
}

// The wait is only known to hold for these stacks. One that's no higher can be worse, as when it
// puts a stiff roll on a stretchy one.
fn stack_list(split: Split) -> Text {
  runs = split.stacks.chunks_by(stack => stack.height()).map(run => {
    "{run.size.with_noun("stack", "stacks")} of {run[0].height().with_noun("layer", "layers")}"
  })

  "Spread exactly these, in order: {runs.join(", then ")}."
}

// Single layers are the last split that's tried. So if none works, some roll fails by itself.
fn reasons(model: Model) -> List<Text> {
  var found = List<Text>()
  for at, roll in model.job.rolls {
    start = model.job.first_layer_of(at)
    cuts = model.forecast_stack(Stack { start, end: start + 1 }, model.wait_count)
    layer = cuts[cuts.size - 1].layers[0]
    for index, piece in model.job.pieces {
      if safety.allows(model.job, piece, layer.shrinkage[index]) { continue }
      found.push(
        "Even in a single layer of roll {json.quote(roll.name)}, piece {json.quote(piece.name)} "
          + "is off by {layer.shrinkage[index].abs()} mm: {remedy(model, piece, layer.draw_in)}."
      )
    }
  }

  found
}

fn remedy(model: Model, piece: Piece, draw_in: Millimeters) -> Text {
  margin_m = min(piece.start_m, model.job.table_length_m - piece.start_m - piece.length_m)
  if F64(margin_m) * 1000.0 < F64(draw_in) {
    "the fabric draws in {draw_in} mm from each end, so move the piece farther in"
  } else {
    "try less tension, less friction, a shorter spread or a longer wait"
  }
}

// The stack's rolls, from the bottom up.
pub fn contents(model: Model, stack: Stack) -> Text {
  runs = model.layer_rolls[stack.start..stack.end].chunks_by(roll => roll)
  runs.map(run => "{run.size} of {model.job.rolls[run[0]].name}").join(", ")
}
