// Runs a job's stacks through the simulation, and records what cutting them would give.
import ./job { Job, Millimeters, Piece, Refusal, Roll, layers_of }
import ./recovery
import ./split { Split, Stack, layers_before }
import ./spread { Cloth, Setup, Spread }

// Beyond this, a unit is probably wrong, and linear springs would say nothing about the fabric.
const max_strain = 1.0

pub type Model {
  pub readonly job: Job,

  // One for each of the job's rolls.
  pub readonly cloths: List<Cloth>,

  // For each layer of the order, the index of its roll.
  pub readonly layer_rolls: List<Size>,

  // The rests that are tried, in minutes from when a stack's top layer is let go. The first
  // `wait_count` go up to the job's longest wait, and are called the waits. The others are the long
  // rests that the room's days off may allow.
  pub readonly rests: List<Int>,
  pub readonly wait_count: Size,
}
  claim @cloths.size == @job.rolls.size
  claim every index, roll in @job.rolls { is_cloth_of(@cloths[index], roll) }

  // Each roll has the layers that were ordered of it, just after those of the rolls before it.
  claim @layer_rolls.size == layers_of(@job.rolls)
  claim every layer, roll in @layer_rolls {
    roll < @job.rolls.size
      and layers_of(@job.rolls[..roll]) <= layer < layers_of(@job.rolls[..roll + 1])
  }

  claim @wait_count <= @rests.size and rises_to(@rests[..@wait_count], @job.longest_wait())
  claim is_rising(@rests)
  claim every index in @wait_count..@rests.size { @rests[index] > @job.longest_wait() }

// The cloth has the roll's weight, and is fitted to all of the roll's tests.
spec fn is_cloth_of(cloth: Cloth, roll: Roll) -> Bool {
  identical(cloth.weight_gsm, roll.weight_gsm)
    and roll.recovery_tests.any(swatch => not swatch.readings.is_empty())
    and identical(cloth.fabric, recovery.fit(roll.recovery_tests))
}

// Each wait is longer than those before it, and the last is the longest that's allowed.
pub spec fn rises_to(waits: [Int], longest: Int) -> Bool {
  waits.size > 0 and waits[waits.size - 1] == longest and every later in 0..waits.size {
    waits[later] > 0 and every earlier in 0..later { waits[earlier] < waits[later] }
  }
}

pub spec fn is_rising(rests: [Int]) -> Bool {
  every later in 0..rests.size {
    every earlier in 0..later { rests[earlier] < rests[later] }
  }
}

// What one layer gives when it's cut. `shrinkage` has an entry for each of the job's pieces.
pub data CutLayer { layer: Size, draw_in: Millimeters, shrinkage: List<Millimeters> }

// What cutting after a wait gives.
pub data Cut { minutes: Int, layers: List<CutLayer> }

// The cut has each of these layers once, in order, and no other.
pub spec fn Cut.has_layers(self, start: Int, end: Int) -> Bool {
  @layers.size == end - start and every index, each in @layers { each.layer == start + index }
}

pub fn Model.new(take job: Job) -> Model {
  claim if succeeds { identical(result.job, old job) }

  var cloths = List<Cloth>(), layer_rolls = List<Size>()
  for index, roll in job.rolls {
    invariant layer_rolls.size == layers_of(job.rolls[..index])

    fabric = recovery.fit(roll.recovery_tests)
    if fabric.settled_strain(job.spreading_tension_n_per_m) > max_strain {
      fail Refusal.overstretched(roll.name)
    }

    cloths.push(Cloth { fabric, weight_gsm: roll.weight_gsm })
    layer_rolls.grow_by(roll.layers, index)
  }

  longest_wait = job.longest_wait()
  waits = waits_up_to(longest_wait)
  rests = waits + rests_past(longest_wait, job.room?.longest_rest(longest_wait) else longest_wait)
  Model { job, cloths, layer_rolls, rests, wait_count: waits.size }
}

pub fn Model.waits(self) -> [Int] {
  claim result.size == @wait_count and rises_to(result, @job.longest_wait())

  @rests[..@wait_count]
}

// Returns a cut of the whole order for each wait. Every stack has a table to itself.
pub fn Model.forecast(self, split: Split) -> List<Cut> {
  claim if succeeds {
    result.size == @wait_count and every index, cut in result {
      cut.minutes == @waits()[index] and cut.has_layers(0, split.layer_count)
    }
  }

  claim if succeeds {
    every rest_index, cut in result {
      every stack in split.stacks { @has_stack(cut, rest_index, stack) }
    }
  }

  var cuts = @waits().map(minutes => Cut { minutes, layers: [] })
  for done, stack in split.stacks {
    invariant every index, cut in cuts {
      cut.minutes == @waits()[index] and cut.has_layers(0, layers_before(split.stacks, done))
    }

    invariant every rest_index, cut in cuts {
      every earlier in 0..done { @has_stack(cut, rest_index, split.stacks[earlier]) }
    }

    additions = @forecast_stack(stack, @wait_count)
    for at, addition in additions { cuts[at].layers.extend(addition.layers) }
  }

  cuts
}

// Returns a cut of this stack for each of the first `rest_count` rests.
pub fn Model.forecast_stack(self, stack: Stack, rest_count: Size) -> List<Cut> {
  claim if succeeds {
    result.size == rest_count and every cut in result { cut.has_layers(stack.start, stack.end) }
  }

  claim if succeeds {
    every rest_index, cut in result {
      every level, layer in cut.layers { @has_figures(layer, @rolls_in(stack), rest_index, level) }
    }
  }

  var pile = Spread(Setup {
    table_length: F64(@job.table_length_m),
    tension: @job.spreading_tension_n_per_m,
    table_friction: @job.table_friction,
    layer_friction: @job.layer_friction,
  })

  rolls = @layer_rolls[stack.start..stack.end]
  for level, roll in rolls {
    invariant identical(@laid(rolls[..level]), some(pile))

    if level > 0 { pile.rest(@job.minutes_per_layer) }
    pile.lay(@cloths[roll])
  }

  var cuts = List<Cut>(), rested = 0
  for done, minutes in @rests[..rest_count] {
    invariant identical(@waited(rolls, done), some(pile))
    invariant cuts.size == done and rested == if done > 0 { @rests[done - 1] } else { 0 }
    invariant every cut in cuts { cut.has_layers(stack.start, stack.end) }
    invariant every rest_index, cut in cuts {
      every level, layer in cut.layers { @has_figures(layer, rolls, rest_index, level) }
    }

    pile.rest(F64(minutes - rested))
    rested = minutes
    layers = List.filled_by(stack.height(), level => @cut_layer(pile, stack, level))
    cuts.push(Cut { minutes, layers })
  }

  cuts
}

fn Model.cut_layer(self, pile: Spread, stack: Stack, level: Size) -> CutLayer {
  CutLayer {
    layer: stack.start + level,
    draw_in: rounded_outward(pile.draw_in(level)),
    shrinkage: @job.pieces.map(piece => {
      rounded_outward(
        pile.shrinkage(level, F64(piece.start_m), F64(piece.start_m + piece.length_m))
      )
    }),
  }
}

// Rounds away from zero, so that rounding never brings a piece within its tolerance.
fn rounded_outward(meters: F64) -> Millimeters {
  claim if 0.0 <= meters <= 1e6 { -1e-5 <= F64(result) - meters * 1000.0 <= 0.10001 }
  claim if -1e6 <= meters < 0.0 { -1e-5 <= meters * 1000.0 - F64(result) <= 0.10001 }

  tenths = (meters.abs() * 10_000.0).ceil().to_int() else panic("a length on the table is finite")
  Millimeters.units(if meters < 0.0 { -tenths } else { tenths })
}

fn waits_up_to(longest_wait: Int) -> List<Int> {
  proved require longest_wait > 0

  claim rises_to(result, longest_wait)

  var waits = List<Int>(), minutes = 0
  while minutes < longest_wait {
    minutes = min(minutes + step_after(minutes), longest_wait)
    waits.push(minutes)
  }

  waits
}

// These are whole steps from 0, even if the longest wait falls between two of them.
fn rests_past(longest_wait: Int, longest_rest: Int) -> List<Int> {
  claim is_rising(result) and every minutes in result { longest_wait < minutes <= longest_rest }

  var rests = List<Int>(), minutes = 0
  while minutes <= longest_rest {
    if minutes > longest_wait { rests.push(minutes) }
    minutes += step_after(minutes)
  }

  rests
}

// Fabric moves more and more slowly, so the steps get longer.
table step_after(minutes: Int) -> Int {
  0..=59        => 5
  60..=239      => 15
  240..=719     => 30
  720..=2879    => 60
  2880..=10_079 => 240
  else          => 1440
}

// The rest of this file says, for the claims, what a forecast's figures have to be. A stack is
// described by `rolls`, which has the roll of each layer from the bottom up, and `rest_index` is a
// place in the model's rests. A result is none if the simulation gives no answer.

// Each layer of the stack has the figures of its own level, in a stack of those layers' own rolls.
pub spec fn Model.has_stack(self, cut: Cut, rest_index: Int, stack: Stack) -> Bool {
  stack.end <= cut.layers.size and every layer in stack.start..stack.end {
    @has_figures(cut.layers[layer], @rolls_in(stack), rest_index, layer - stack.start)
  }
}

pub spec fn Model.rolls_in(self, stack: Stack) -> [Size] {
  if stack.start <= stack.end <= @layer_rolls.size {
    @layer_rolls[stack.start..stack.end]
  } else {
    []
  }
}

pub spec fn Model.has_figures(
  self,
  layer: CutLayer,
  rolls: [Size],
  rest_index: Int,
  level: Int,
) -> Bool {
  layer.draw_in == @draw_in_of(rolls, rest_index, level)
    and layer.shrinkage.size == @job.pieces.size
    and every index, piece in @job.pieces {
      layer.shrinkage[index] == @shrinkage_of(rolls, rest_index, level, piece)
    }
}

pub spec fn Model.shrinkage_of(
  self,
  rolls: [Size],
  rest_index: Int,
  level: Int,
  piece: Piece,
) -> Millimeters? {
  measured_shrinkage(try @waited(rolls, rest_index + 1), try Size.of(level), piece)
}

spec fn Model.draw_in_of(self, rolls: [Size], rest_index: Int, level: Int) -> Millimeters? {
  measured_draw_in(try @waited(rolls, rest_index + 1), try Size.of(level))
}

// These two are optional so that a proof needn't show that they return.
fn measured_shrinkage(pile: Spread, level: Size, piece: Piece) -> Millimeters? {
  rounded_outward(pile.shrinkage(level, F64(piece.start_m), F64(piece.start_m + piece.length_m)))
}

fn measured_draw_in(pile: Spread, level: Size) -> Millimeters? {
  rounded_outward(pile.draw_in(level))
}

// The stack once the first `count` of the rests have gone by.
spec fn Model.waited(self, rolls: [Size], count: Int) -> Spread? {
  claim if result is some(pile) { @is_made_of(pile, rolls) }

  if not (0 < count <= @rests.size) { return @laid(rolls) }
  before = try @waited(rolls, count - 1)
  before.after_resting(F64(@rests[count - 1] - if count > 1 { @rests[count - 2] } else { 0 }))
}

// The stack just as its top layer is let go.
spec fn Model.laid(self, rolls: [Size]) -> Spread? {
  claim if result is some(pile) { @is_made_of(pile, rolls) }

  top = rolls.last() else return Spread(Setup {
    table_length: F64(@job.table_length_m),
    tension: @job.spreading_tension_n_per_m,
    table_friction: @job.table_friction,
    layer_friction: @job.layer_friction,
  })

  below = try @laid(rolls[..rolls.size - 1])
  rested = if rolls.size > 1 { try below.after_resting(@job.minutes_per_layer) } else { below }
  rested.after_laying(try @cloths.get(top))
}

// Each level of the pile is a layer of its own roll's cloth.
spec fn Model.is_made_of(self, pile: Spread, rolls: [Size]) -> Bool {
  pile.cloths().size == rolls.size
    and every level, roll in rolls { identical(@cloths.get(roll), some(pile.cloths()[level])) }
}
