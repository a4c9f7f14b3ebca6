// Simulates a stack of layers creeping on the table.
//
// Each layer is a chain of cells, and each cell is a length of the fabric's springs and dampers.
// Both ends are free, so the two halves of the table mirror each other, and only one is simulated.
// Lengths are in meters, and tensions are in newtons per meter of the fabric's width.
import ./friction
import ./recovery { Fabric }

// The pressure, in pascals, under one gram per square meter.
const pressure_per_gsm = 0.00981

// The strain by which one step may be off, which is a micrometer in a meter. The errors of many
// steps add up, so this is much finer than what's reported.
const strain_accuracy = 1e-6

// A layer's first snap back gets a step of its own. If it shares one with the creep that follows,
// the shrinkage of the layers below comes out too small.
const snap_minutes = 0.005

pub data Cloth { fabric: Fabric, weight_gsm: F64 }

pub data Setup {
  table_length: F64,
  tension: F64,
  table_friction: F64,
  layer_friction: F64,

  // In half of a layer. The time that a step takes grows with the cube of this.
  cells: Size = 24,
}

pub type Spread { setup: Setup, layers: List<Layer> }

// `cells` go from the layer's end to its middle. `relaxed_length` is that of one cell.
type Layer { cloth: Cloth, relaxed_length: F64, cells: List<Cell> }
type Cell { strain: F64, damper_strains: List<F64> }

pub fn Spread.new(setup: Setup) -> Spread {
  claim identical(result.setup, setup) and result.layers.is_empty()

  Spread { setup, layers: [] }
}

// The cloth of each layer, from the bottom up.
pub spec fn Spread.cloths(self) -> [Cloth] { @layers.map(layer => layer.cloth) }

// Claims use these two, since they can't edit. The result is none if the step gives no answer.
pub fn Spread.after_laying(self, cloth: Cloth) -> Spread? {
  var next = self
  next.lay(cloth) catch _ { return none }
  next
}

pub fn Spread.after_resting(self, minutes: F64) -> Spread? {
  var next = self
  next.rest(minutes) catch _ { return none }
  next
}

// Puts a layer on top, from one end of the table to the other, and lets go of it. It comes off the
// roll as stretched as the spreading tension would ever make it.
pub fn Spread.lay(edit self, cloth: Cloth) {
  claim identical(@cloths(), (old self).cloths() + [cloth]) and identical(@setup, old @setup)

  tension = @setup.tension
  cell = Cell {
    strain: cloth.fabric.settled_strain(tension),
    damper_strains: cloth.fabric.dampers.map(damper => damper.compliance * tension),
  }

  relaxed_length = @setup.cell_length() / (1.0 + cell.strain)
  @layers.push(Layer { cloth, relaxed_length, cells: List.filled(@setup.cells, cell) })
  @rest(snap_minutes)
}

// Lets time pass, in one step during which each cell's tension is taken to be constant.
pub fn Spread.rest(edit self, minutes: F64) {
  require minutes > 0.0

  claim identical(@cloths(), (old self).cloths()) and identical(@setup, old @setup)

  responses = @layers.map(layer => Response(layer.cloth.fabric, minutes))
  var cells = List<friction.Cell>()
  for level, grip in @grips_per_meter() {
    layer = @layers[level]
    for at, cell in layer.cells {
      // The joint at the very end has fabric on one side only.
      contact_length = @setup.cell_length() * if at == 0 { 0.5 } else { 1.0 }
      cells.push(friction.Cell {
        free_change: layer.relaxed_length * (responses[level].loose_strain(cell) - cell.strain),
        compliance: layer.relaxed_length * responses[level].compliance,
        grip: grip * contact_length,
      })
    }
  }

  tensions = friction.tensions(cells, @setup.cells, strain_accuracy * @setup.cell_length())
  for level, response in responses {
    for at in 0..@setup.cells {
      response.apply(edit @layers[level].cells[at], tensions[level * @setup.cells + at])
    }
  }
}

// How much shorter than drawn a piece would end up, if it were cut now between these two places on
// the table. It's negative if the piece would grow. Any part that the layer no longer reaches is
// missing from the piece, and so counts as shrinkage. Level 0 is the bottom layer.
pub fn Spread.shrinkage(self, level: Size, start: F64, end: F64) -> F64 {
  middle = @setup.table_length / 2.0
  layer = @layers[level]
  (end - start) - (layer.relaxed_up_to(end - middle) - layer.relaxed_up_to(start - middle))
}

// How far each end of a layer has moved in from the end of the table.
pub fn Spread.draw_in(self, level: Size) -> F64 {
  layer = @layers[level]
  @setup.table_length / 2.0 - layer.cells.sum(cell => layer.relaxed_length * (1.0 + cell.strain))
}

fn Setup.cell_length(self) -> F64 { @table_length / 2.0 / F64(@cells) }

// The most friction that a meter of each layer can get from what's below it.
fn Spread.grips_per_meter(self) -> List<F64> {
  var grips = List.filled(@layers.size, 0.0), pressure = 0.0
  for level, layer in reverse @layers {
    pressure += layer.cloth.weight_gsm * pressure_per_gsm
    grips[level] = pressure * if level == 0 { @setup.table_friction } else { @setup.layer_friction }
  }

  grips
}

// The relaxed length of the fabric between the middle of the table and a place `offset` from it.
// Like the offset, it's negative before the middle.
fn Layer.relaxed_up_to(self, offset: F64) -> F64 {
  var remaining = offset.abs(), relaxed = 0.0
  for _, cell in reverse @cells {
    length = @relaxed_length * (1.0 + cell.strain)
    if remaining <= length {
      relaxed += remaining / (1.0 + cell.strain)
      break
    }

    remaining -= length
    relaxed += @relaxed_length
  }

  if offset < 0.0 { -relaxed } else { relaxed }
}

// How a fabric responds over one step. Each damper keeps a share of its strain, and gains more in
// proportion to the tension. `compliance` is the sum of those gains and the bare spring's.
type Response { kept: List<F64>, gains: List<F64>, compliance: F64 }

fn Response.new(fabric: Fabric, minutes: F64) -> Response {
  kept = fabric.dampers.map(damper => (-minutes / damper.minutes).exp())
  gains = List.filled_by(kept.size, at => fabric.dampers[at].compliance * (1.0 - kept[at]))
  Response { kept, gains, compliance: fabric.spring_compliance + gains.sum() }
}

// The cell's strain after the step, if it has no tension.
fn Response.loose_strain(self, cell: Cell) -> F64 {
  var strain = 0.0
  for at, share in @kept { strain += share * cell.damper_strains[at] }
  strain
}

fn Response.apply(self, edit cell: Cell, tension: F64) {
  cell.strain = @loose_strain(cell) + @compliance * tension
  for at, share in @kept {
    cell.damper_strains[at] = share * cell.damper_strains[at] + @gains[at] * tension
  }
}
