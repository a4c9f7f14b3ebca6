// Says what it is for a stack to be safe to cut, and finds when one is.
import ./job { Job, Millimeters, Piece }
import ./model { Cut, CutLayer, Model, is_rising }
import ./split { Split, Stack }

// When a stack may be cut. `need` is the shortest wait from which it's within tolerance, if there
// is one. That says nothing of the rests past the longest wait, since a piece can leave its
// tolerance again, so `long_rests` has those after which it's within tolerance.
pub data Readiness { need: Int?, long_rests: List<Int> }

// How far a stack is simulated. Only a schedule has a use for the long rests, and they take time.
pub type Horizon = waits | long_rests

// No piece in any layer of this cut shrinks or grows by more than its tolerance.
pub spec fn is_within_tolerance(job: Job, cut: Cut) -> Bool {
  every layer in cut.layers {
    layer.shrinkage.size == job.pieces.size and every index, piece in job.pieces {
      -(piece.tolerance_mm else job.tolerance_mm)
        <= layer.shrinkage[index]
        <= (piece.tolerance_mm else job.tolerance_mm)
    }
  }
}

// If these stacks are cut after this many minutes, or after any longer wait that's tried, no piece
// is spoiled. This looks only at the simulation, and not at any cut that the program has kept.
pub spec fn is_safe(model: Model, split: Split, minutes: Int) -> Bool {
  model.waits().has(minutes) and every rest_index, tried in model.waits() {
    if tried >= minutes { split_holds(model, split, rest_index) }
  }
}

// The same for one stack, whose layers are of these rolls.
pub spec fn is_safe_stack(model: Model, rolls: [Size], minutes: Int) -> Bool {
  model.waits().has(minutes) and every rest_index, tried in model.waits() {
    if tried >= minutes { stack_holds(model, rolls, rest_index) }
  }
}

// The stack is safe after each wait from its need on, and after no other.
pub spec fn is_need(model: Model, rolls: [Size], need: Int?) -> Bool {
  (if need is some(shortest) { model.waits().has(shortest) }) and every minutes in model.waits() {
    is_safe_stack(model, rolls, minutes) == (need is some(least) and least <= minutes)
  }
}

// The stack is within tolerance after this very rest, which may be past the longest wait.
pub spec fn holds_after(model: Model, rolls: [Size], minutes: Int) -> Bool {
  model.rests.has(minutes) and every index, tried in model.rests {
    if tried == minutes { stack_holds(model, rolls, index) }
  }
}

// These are just the rests past the longest wait after which the stack is within tolerance.
pub spec fn are_long_rests(model: Model, rolls: [Size], long_rests: [Int]) -> Bool {
  is_rising(long_rests)
    and (every minutes in long_rests {
      minutes > model.job.longest_wait() and holds_after(model, rolls, minutes)
    })
    and every index in model.wait_count..model.rests.size {
      if stack_holds(model, rolls, index) { long_rests.has(model.rests[index]) }
    }
}

pub spec fn is_readiness(model: Model, rolls: [Size], horizon: Horizon, ready: Readiness) -> Bool {
  is_need(model, rolls, ready.need)
    and if horizon is :long_rests { are_long_rests(model, rolls, ready.long_rests) }
}

pub spec fn split_holds(model: Model, split: Split, rest_index: Int) -> Bool {
  every stack in split.stacks { stack_holds(model, model.rolls_in(stack), rest_index) }
}

spec fn stack_holds(model: Model, rolls: [Size], rest_index: Int) -> Bool {
  every level in 0..rolls.size {
    every piece in model.job.pieces {
      model.shrinkage_of(rolls, rest_index, level, piece) is some(shrinkage)
        and shrinkage.abs() <= (piece.tolerance_mm else model.job.tolerance_mm)
    }
  }
}

pub fn readiness_of(model: Model, stack: Stack, horizon: Horizon) -> Readiness {
  require stack.start <= stack.end <= model.layer_rolls.size

  claim if succeeds { is_readiness(model, model.rolls_in(stack), horizon, result) }

  rest_count = if horizon is :long_rests { model.rests.size } else { model.wait_count }
  cuts = model.forecast_stack(stack, rest_count)
  prove every rest_index, cut in cuts {
    is_within_tolerance(model.job, cut) == stack_holds(model, model.rolls_in(stack), rest_index)
  }

  long_rests = if horizon is :long_rests { long_rests_among(model, stack, cuts) } else { [] }
  need = first_lasting(model.job, cuts[..model.wait_count]).map(ready => model.waits()[ready])
  Readiness { need, long_rests }
}

// There's a cut of the stack for each of the model's rests.
fn long_rests_among(model: Model, stack: Stack, cuts: [Cut]) -> List<Int> {
  proved require cuts.size == model.rests.size and every index, cut in cuts {
    is_within_tolerance(model.job, cut) == stack_holds(model, model.rolls_in(stack), index)
  }

  claim are_long_rests(model, model.rolls_in(stack), result)

  var found = List<Int>()
  for index in model.wait_count..model.rests.size {
    invariant is_rising(found) and every minutes in found { model.rests[..index].has(minutes) }
    invariant every earlier in model.wait_count..index {
      if stack_holds(model, model.rolls_in(stack), earlier) { found.has(model.rests[earlier]) }
    }

    invariant every minutes in found {
      minutes > model.job.longest_wait() and holds_after(model, model.rolls_in(stack), minutes)
    }

    if holds_size(model.job, cuts[index]) { found.push(model.rests[index]) }
  }

  found
}

// The first cut that holds its size, as all the later ones do. A piece can come within tolerance
// and leave it again, such as when the end of its layer creeps in from under it.
pub fn first_lasting(job: Job, cuts: [Cut]) -> Size? {
  claim if result is some(ready) {
    ready < cuts.size and every later in ready..cuts.size { is_within_tolerance(job, cuts[later]) }
  }

  claim if result is some(ready) and ready > 0 { not is_within_tolerance(job, cuts[ready - 1]) }
  claim if result is none and cuts.size > 0 { not is_within_tolerance(job, cuts[cuts.size - 1]) }

  var ready = cuts.size
  while ready > 0 and holds_size(job, cuts[ready - 1]) { ready -= 1 }
  if ready < cuts.size { ready } else { none }
}

pub fn holds_size(job: Job, cut: Cut) -> Bool {
  claim result == is_within_tolerance(job, cut)

  cut.layers.all(layer => layer_holds_size(job, layer))
}

fn layer_holds_size(job: Job, layer: CutLayer) -> Bool {
  if layer.shrinkage.size != job.pieces.size { panic("a layer has each piece") }
  for index, piece in job.pieces {
    if not allows(job, piece, layer.shrinkage[index]) { return false }
  }

  true
}

pub fn tolerance_of(job: Job, piece: Piece) -> Millimeters {
  piece.tolerance_mm else job.tolerance_mm
}

pub fn allows(job: Job, piece: Piece, shrinkage: Millimeters) -> Bool {
  tolerance = tolerance_of(job, piece)
  -tolerance <= shrinkage <= tolerance
}

// A cut that has the split's figures is within tolerance just when the simulation's stacks are.
pub proof fn cut_matches_split(model: Model, split: Split, cut: Cut, rest_index: Int) {
  require split.layer_count == model.layer_rolls.size, cut.layers.size == split.layer_count
  require every stack in split.stacks { model.has_stack(cut, rest_index, stack) }

  claim if is_within_tolerance(model.job, cut) { split_holds(model, split, rest_index) }
  claim if split_holds(model, split, rest_index) { is_within_tolerance(model.job, cut) }

  prove every layer in 0..split.layer_count {
    any stack in split.stacks { stack.start <= layer < stack.end }
  }
}

pub proof fn long_rests_agree(model: Model, rolls: [Size], one: [Int], other: [Int]) {
  require are_long_rests(model, rolls, one), are_long_rests(model, rolls, other)

  claim one == other
}
