// Lays out a plan's numbers as tables.
import csv
import printf
import unicode
import ./advice
import ./durations { duration }
import ./job { Millimeters, Roll }
import ./model { Cut, CutLayer, Model }
import ./plan { Plan }
import ./safety
import ./schedule { Schedule }

// The timeline has at most this many rows before its last.
const timeline_rows = 8

pub fn text(model: Model, chosen: Plan) -> Text {
  cut = chosen.shown_cut()
  [
    by_stack(model, chosen),
    "Shrinkage in mm if cut after {duration(cut.minutes)}. "
      + "A negative number is growth, and * is out of tolerance.\n",
    by_piece(model, cut),
    by_layer(model, chosen),
    timeline(model, chosen),
    assumptions(model),
  ].join("\n")
}

// One row for each piece that is cut.
pub fn spreadsheet(model: Model, chosen: Plan) -> Text {
  cut = chosen.shown_cut()
  piece_rows(model, chosen.split.stacks.map(stack => {
    Cut { minutes: cut.minutes, layers: cut.layers[stack.start..stack.end] }
  }))
}

// The same rows, each after its own stack's rest.
pub fn scheduled_spreadsheet(model: Model, chosen: Schedule) -> Text {
  piece_rows(model, chosen.cuts(model))
}

// There's one cut for each stack.
fn piece_rows(model: Model, cuts: [Cut]) -> Text {
  var writer = csv.Writer.for_people(',', [:general, :general, :words, :words], :lf)
  writer.write_row([
    "stack", "layer", "roll", "piece", "wait_minutes", "shrinkage_mm", "tolerance_mm",
    "in_tolerance",
  ])

  for index, cut in cuts {
    for layer in cut.layers {
      for at, piece in model.job.pieces {
        writer.write_row([
          "{index + 1}",
          "{layer.layer + 1}",
          printf.replace_control_chars(roll_of(model, layer).name),
          printf.replace_control_chars(piece.name),
          "{cut.minutes}",
          "{layer.shrinkage[at]}",
          "{safety.tolerance_of(model.job, piece)}",
          if safety.allows(model.job, piece, layer.shrinkage[at]) { "yes" } else { "no" },
        ])
      }
    }
  }

  writer.take_text()
}

fn by_stack(model: Model, chosen: Plan) -> Text {
  var rows: List<List<Text>> = [["stack", "height", "ends draw in", "from the bottom"]]
  for index, stack in chosen.split.stacks {
    layers = chosen.shown_cut().layers[stack.start..stack.end]
    draw_in = layers.map(layer => layer.draw_in).max() else panic("a stack has a layer")
    contents = advice.contents(model, stack)
    rows.push(["{index + 1}", "{stack.height()}", "{draw_in} mm", contents])
  }

  format_table(rows, 3)
}

fn by_piece(model: Model, cut: Cut) -> Text {
  var rows: List<List<Text>> = [["piece", "count", "tolerance", "worst ", "in layer"]]
  for index, piece in model.job.pieces {
    worst = cut.layers.max_by(layer => layer.shrinkage[index].abs()) else panic("there's a layer")
    rows.push([
      piece.name,
      "{cut.layers.size}",
      "{safety.tolerance_of(model.job, piece)}",
      marked(model, worst, index),
      "{worst.layer + 1}",
    ])
  }

  format_table(rows, 0)
}

fn by_layer(model: Model, chosen: Plan) -> Text {
  header: List<Text> = ["stack", "layer", "roll"]
  var rows: List<List<Text>> = [header + model.job.pieces.map(piece => "{piece.name} ")]
  for index, stack in chosen.split.stacks {
    for layer in chosen.shown_cut().layers[stack.start..stack.end] {
      var row: List<Text> = ["{index + 1}", "{layer.layer + 1}", roll_of(model, layer).name]
      for piece in 0..model.job.pieces.size { row.push(marked(model, layer, piece)) }
      rows.push(row)
    }
  }

  "By layer, from the bottom of each stack\n" + format_table(rows, 2)
}

// Shows what cutting early would cost.
fn timeline(model: Model, chosen: Plan) -> Text {
  last = chosen.ready else (chosen.cuts.size - 1)
  var rows: List<List<Text>> = [["wait", "worst", "pieces out of tolerance"]]
  for index, cut in chosen.cuts[..last + 1] {
    if (last - index) % max(last.ceil_div(timeline_rows), 1) != 0 and index > 0 { continue }
    var worst: Millimeters = 0, spoiled = 0
    for layer in cut.layers {
      for at, shrinkage in layer.shrinkage {
        if shrinkage.abs() > worst.abs() { worst = shrinkage }
        if not safety.allows(model.job, model.job.pieces[at], shrinkage) { spoiled += 1 }
      }
    }

    total = cut.layers.size * model.job.pieces.size
    rows.push([duration(cut.minutes), "{worst}", "{spoiled} of {total}"])
  }

  "By wait\n" + format_table(rows, 0)
}

fn assumptions(model: Model) -> Text {
  job = model.job
  var rows: List<List<Text>> = [["roll", "layers", "stretch when laid", "fit misses by"]]
  for index, roll in job.rolls {
    fabric = model.cloths[index].fabric
    rows.push([
      roll.name,
      "{roll.layers}",
      "{(100.0 * fabric.settled_strain(job.spreading_tension_n_per_m)).to_fixed(2)}%",
      "{fabric.worst_miss_mm(roll.recovery_tests).to_fixed(1)} mm",
    ])
  }

  format_table(rows, 0)
    + "\nFriction is {job.table_friction} on the table and {job.layer_friction} between layers. "
    + "A layer is laid every {job.minutes_per_layer} min.\n"
}

fn roll_of(model: Model, layer: CutLayer) -> read Roll {
  model.job.rolls[model.layer_rolls[layer.layer]]
}

fn marked(model: Model, layer: CutLayer, piece: Size) -> Text {
  shrinkage = layer.shrinkage[piece]
  if safety.allows(model.job, model.job.pieces[piece], shrinkage) {
    "{shrinkage} "
  } else {
    "{shrinkage}*"
  }
}

// Every column but one holds numbers, which are aligned right.
fn format_table(rows: [List<Text>], text_column: Size) -> Text {
  alignments = List.filled_by(rows[0].size, column => {
    if column == text_column { unicode.Align.left } else { unicode.Align.right }
  })

  unicode.format_table(rows, alignments).lines().map(line => "{line.trim_end()}\n").join("")
}
