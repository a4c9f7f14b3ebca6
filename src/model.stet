// Runs a job's stacks through the simulation, and records what cutting them would give.
import ./job { Hours, Job, Millimeters, Refusal, Roll }
import ./recovery
import ./split { Split, Stack, layers_before }
import ./spread { Cloth, Setup, Spread }

// Beyond this, a unit is probably wrong, and linear springs would say nothing about the fabric.
const max_strain = 1.0

pub type Model {
  pub readonly job: Job,

  // One for each of the job's rolls.
  pub readonly cloths: List<Cloth>,

  // For each layer of the order, the index of its roll.
  pub readonly layer_rolls: List<Size>,

  // The waits that are tried, in minutes from when a stack's top layer is let go.
  pub readonly waits: List<Int>,
}
  claim @cloths.size == @job.rolls.size
  claim every index, roll in @job.rolls { is_cloth_of(@cloths[index], roll) }

  // Each roll has the layers that were ordered of it, just after those of the rolls before it.
  claim @layer_rolls.size == layers_of(@job.rolls)
  claim every layer, roll in @layer_rolls {
    roll < @job.rolls.size
      and layers_of(@job.rolls[..roll]) <= layer < layers_of(@job.rolls[..roll + 1])
  }

  claim rises_to(@waits, @job.max_wait_hours * 60)

// The cloth has the roll's weight, and is fitted to all of the roll's tests.
spec fn is_cloth_of(cloth: Cloth, roll: Roll) -> Bool {
  identical(cloth.weight_gsm, roll.weight_gsm)
    and roll.recovery_tests.any(swatch => not swatch.readings.is_empty())
    and identical(cloth.fabric, recovery.fit(roll.recovery_tests))
}

pub spec fn layers_of(rolls: [Roll]) -> Int { rolls.sum(roll => roll.layers) }

// Each wait is longer than those before it, and the last is the longest that's allowed.
pub spec fn rises_to(waits: [Int], longest: Int) -> Bool {
  waits.size > 0 and waits[waits.size - 1] == longest and every later in 0..waits.size {
    waits[later] > 0 and every earlier in 0..later { waits[earlier] < waits[later] }
  }
}

// What one layer gives when it's cut. `shrinkage` has an entry for each of the job's pieces.
pub data CutLayer { layer: Size, draw_in: Millimeters, shrinkage: List<Millimeters> }

// What cutting after a wait gives.
pub data Cut { minutes: Int, layers: List<CutLayer> }

// The cut has each of these layers once, in order, and no other.
pub spec fn Cut.has_layers(self, start: Int, end: Int) -> Bool {
  @layers.size == end - start and every index, each in @layers { each.layer == start + index }
}

pub fn Model.new(take job: Job) -> Model {
  claim if succeeds { identical(result.job, old job) }

  var cloths = List<Cloth>(), layer_rolls = List<Size>()
  for index, roll in job.rolls {
    invariant cloths.size == index
      and every at, cloth in cloths { is_cloth_of(cloth, job.rolls[at]) }
    invariant layer_rolls.size == layers_of(job.rolls[..index])
    invariant every layer, at in layer_rolls {
      at < index and layers_of(job.rolls[..at]) <= layer < layers_of(job.rolls[..at + 1])
    }

    fabric = recovery.fit(roll.recovery_tests)
    if fabric.settled_strain(job.spreading_tension_n_per_m) > max_strain {
      fail Refusal.overstretched(roll.name)
    }

    cloths.push(Cloth { fabric, weight_gsm: roll.weight_gsm })
    layer_rolls.grow_by(roll.layers, index)
  }

  waits = waits_up_to(job.max_wait_hours)
  Model { job, cloths, layer_rolls, waits }
}

// Returns a cut of the whole order for each wait. Every stack has a table to itself.
pub fn Model.forecast(self, split: Split) -> List<Cut> {
  claim if succeeds {
    result.size == @waits.size and every index, cut in result {
      cut.minutes == @waits[index] and cut.has_layers(0, split.layer_count)
    }
  }

  var cuts = @waits.map(minutes => Cut { minutes, layers: [] })
  for done, stack in split.stacks {
    invariant every index, cut in cuts {
      cut.minutes == @waits[index] and cut.has_layers(0, layers_before(split.stacks, done))
    }

    additions = @forecast_stack(stack)
    for at, addition in additions { cuts[at].layers.extend(addition.layers) }
  }

  cuts
}

// Returns a cut of this stack for each wait.
pub fn Model.forecast_stack(self, stack: Stack) -> List<Cut> {
  claim if succeeds {
    result.size == @waits.size and every cut in result { cut.has_layers(stack.start, stack.end) }
  }

  var pile = Spread(Setup {
    table_length: F64(@job.table_length_m),
    tension: @job.spreading_tension_n_per_m,
    table_friction: @job.table_friction,
    layer_friction: @job.layer_friction,
  })

  for layer in stack.start..stack.end {
    if layer > stack.start { pile.rest(@job.minutes_per_layer) }
    pile.lay(@cloths[@layer_rolls[layer]])
  }

  var cuts = List<Cut>(), rested = 0
  for minutes in @waits {
    pile.rest(F64(minutes - rested))
    rested = minutes
    layers = List.filled_by(stack.height(), level => @cut_layer(pile, stack, level))
    cuts.push(Cut { minutes, layers })
  }

  cuts
}

fn Model.cut_layer(self, pile: Spread, stack: Stack, level: Size) -> CutLayer {
  CutLayer {
    layer: stack.start + level,
    draw_in: rounded_outward(pile.draw_in(level)),
    shrinkage: @job.pieces.map(piece => {
      rounded_outward(
        pile.shrinkage(level, F64(piece.start_m), F64(piece.start_m + piece.length_m))
      )
    }),
  }
}

// Rounds away from zero, so that rounding never brings a piece within its tolerance.
fn rounded_outward(meters: F64) -> Millimeters {
  tenths = (meters.abs() * 10_000.0).ceil().to_int() else panic("a length on the table is finite")
  Millimeters.units(if meters < 0.0 { -tenths } else { tenths })
}

fn waits_up_to(hours: Hours) -> List<Int> {
  claim rises_to(result, hours * 60)

  var waits = List<Int>(), minutes = 0
  while minutes < hours * 60 {
    invariant 0 <= minutes <= hours * 60
    invariant if waits.is_empty() { minutes == 0 } else { rises_to(waits, minutes) }

    minutes = min(minutes + step_after(minutes), hours * 60)
    waits.push(minutes)
  }

  waits
}

// Fabric moves more and more slowly, so the steps get longer.
table step_after(minutes: Int) -> Int {
  0..=59        => 5
  60..=239      => 15
  240..=719     => 30
  720..=2879    => 60
  2880..=10_079 => 240
  else          => 1440
}
