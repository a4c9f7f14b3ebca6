// The split that has the rolls apart, each in the fewest even stacks that work for it. The advice
// and the schedule find it in different ways, and their claims say that both try it.
import ./model { Model }
import ./safety { is_safe_stack }
import ./split as splits { Split, Stack }

// The roll's even stacks under this height limit, in their place in the order.
pub fn stacks_of(model: Model, roll: Size, height: Size) -> List<Stack> {
  start = model.job.first_layer_of(roll)
  alone = splits.evenly([model.job.rolls[roll].layers], height)
  alone.stacks.map(stack => Stack { start: start + stack.start, end: start + stack.end })
}

pub spec fn is_own_split(model: Model, split: Split) -> Bool {
  opaque

  any heights: List<Size> {
    are_own_heights(model, heights) and known_apart(model, heights) == split
  }
}

spec fn are_own_heights(model: Model, heights: [Size]) -> Bool {
  heights.size == model.job.rolls.size
    and every roll, height in heights { is_own_height(model, roll, height) }
}

// This is the greatest limit that works for the roll, and so gives it the fewest stacks.
pub spec fn is_own_height(model: Model, roll: Int, height: Size) -> Bool {
  if not (0 <= roll < model.job.rolls.size) { return false }
  top = model.job.greatest_height(model.job.rolls[roll])
  1 <= height <= top
    and works_at(model, roll, height)
    and every higher in height + 1..=top { not works_at(model, roll, higher) }
}

// The roll's even stacks under this limit are each safe after the longest wait.
pub spec fn works_at(model: Model, roll: Int, height: Size) -> Bool {
  opaque

  0 <= roll < model.job.rolls.size
    and known_stacks(model, roll, height) is some(stacks)
    and every stack in stacks {
      is_safe_stack(model, model.rolls_in(stack), model.job.longest_wait())
    }
}

// These two are optional so that a proof needn't show that they return.
fn known_stacks(model: Model, roll: Size, height: Size) -> List<Stack>? {
  stacks_of(model, roll, height)
}

fn known_apart(model: Model, heights: [Size]) -> Split? {
  splits.apart(model.job.roll_layers(), heights)
}

// The prover doesn't find this by itself inside a loop.
pub proof fn is_the_same(model: Model, roll: Int, height: Size, same_roll: Int, same_height: Size) {
  require roll == same_roll, height == same_height, is_own_height(model, roll, height)

  claim is_own_height(model, same_roll, same_height)
}

// There's no such split if any roll has no height that works.
pub proof fn needs_each_roll(model: Model, roll: Int) {
  require 0 <= roll < model.job.rolls.size
  require every height in 1..=model.job.greatest_height(model.job.rolls[roll]) {
    not works_at(model, roll, height)
  }

  claim every own: Split { not is_own_split(model, own) }
}

// Otherwise there's just one.
pub proof fn is_the_only_one(model: Model, heights: List<Size>, whole: Split) {
  require are_own_heights(model, heights), known_apart(model, heights) == whole

  claim is_own_split(model, whole)
  claim every own: Split {
    if is_own_split(model, own) { own == whole }
  }

  prove every others: List<Size> {
    if are_own_heights(model, others) { others == heights }
  }
}

// It has each layer, in stacks that aren't too high, and so no fewer than the limit calls for.
pub proof fn keeps_to_limit(model: Model) {
  spec runs = model.job.roll_layers()
  spec limit = model.job.max_stack_layers
  claim every own: Split {
    if is_own_split(model, own) {
      own.fits(runs.sum(), limit) and own.stacks.size >= runs.sum(run => run.ceil_div(limit))
    }
  }
}
