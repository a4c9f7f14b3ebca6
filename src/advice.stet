// Puts a plan into words: what to do, or why nothing works, and what to be wary of.
import json
import ./job { Millimeters, Piece, Roll }
import ./model { Model }
import ./plan { Plan }
import ./recovery
import ./split { Stack }

// A fit that misses a measurement by more than this can't be put down to reading a ruler.
const max_miss_mm = 1.0

pub fn lines(model: Model, chosen: Plan) -> List<Text> {
  var advice: List<Text> = if chosen.ready is not none {
    instructions(chosen)
  } else {
    reasons(model)
  }

  for index, roll in model.job.rolls {
    miss = model.cloths[index].fabric.worst_miss_mm(roll.recovery_tests)
    advice.append(warnings(roll, miss, chosen))
  }

  advice
}

pub fn duration(minutes: Int) -> Text {
  match (minutes / 60, minutes % 60) {
    (0, _) => "{minutes} min"
    (hours, 0) => "{hours} h"
    (hours, rest) => "{hours} h {rest} min"
  }
}

fn instructions(chosen: Plan) -> List<Text> {
  height = chosen.split.tallest().with_noun("layer", "layers")
  stacks = chosen.split.stacks.size.with_noun("stack", "stacks")
  [
    "Stack height: up to {height}, in {stacks}",
    "Resting time: {duration(chosen.shown_cut().minutes)} from when a stack's top layer is laid",
  ]
}

// Single layers are the last split that's tried. So if none works, some roll fails by itself.
fn reasons(model: Model) -> List<Text> {
  var found: List<Text> = [
    "No stack height brings every piece within tolerance after {model.job.max_wait_hours} h.",
  ]

  var start = 0
  for roll in model.job.rolls {
    layer = plan.last_cut(model, Stack { start, end: start + 1 }).layers[0]
    start += roll.layers
    for index, piece in model.job.pieces {
      if plan.allows(model.job, piece, layer.shrinkage[index]) { continue }
      found.push(
        "Even in a single layer of roll {json.quote(roll.name)}, piece {json.quote(piece.name)} "
          + "is off by {layer.shrinkage[index].abs()} mm: {remedy(model, piece, layer.draw_in)}."
      )
    }
  }

  found
}

fn remedy(model: Model, piece: Piece, draw_in: Millimeters) -> Text {
  margin_m = min(piece.start_m, model.job.table_length_m - piece.start_m - piece.length_m)
  if F64(margin_m) * 1000.0 < F64(draw_in) {
    "the fabric draws in {draw_in} mm from each end, so move the piece farther in"
  } else {
    "try less tension, less friction, a shorter spread or a longer wait"
  }
}

fn warnings(roll: Roll, miss_mm: F64, chosen: Plan) -> List<Text> {
  var found = List<Text>()
  name = json.quote(roll.name)
  if miss_mm > max_miss_mm {
    found.push(
      "Warning: the model misses a measurement of roll {name} by {miss_mm.to_fixed(1)} mm. Check its tests."
    )
  }

  (first, last) = recovery.reading_span(roll.recovery_tests)
  wait = chosen.shown_cut().minutes
  if not (first <= F64(wait) <= last) {
    found.push(
      "Warning: the readings of roll {name} cover {first} to {last} min, so its state after {duration(wait)} is a guess."
    )
  }

  found
}
