// Keeps the rolls apart, and gives each a height limit of its own: the greatest at which its even
// stacks are ready in time. The advice tries that for the longest wait, and a schedule for each
// wait.
import ./job { layers_of }
import ./model { Model }
import ./needs { Needs }
import ./safety { is_safe_stack }
import ./split as splits { Split, Stack }

// A height limit that works for a roll, and the wait that the roll's even stacks then need.
data Limit { height: Size, need: Int }

// Returns the split for each wait from `shortest_wait` on that all the rolls can meet.
pub fn splits_from(model: Model, edit known: Needs, shortest_wait: Int) -> List<Split> {
  proved require known.are_for(model, known.horizon), shortest_wait <= model.job.longest_wait()

  claim known.are_for(model, old known.horizon)
  claim if succeeds {
    every split in result {
      split.fits(layers_of(model.job.rolls), model.job.max_stack_layers)
    }
  }

  claim if succeeds {
    every own: Split {
      if is_own_split(model, own) { result.has(own) }
    }
  }

  claim if succeeds and shortest_wait == model.job.longest_wait() {
    every split in result { is_own_split(model, split) }
  }

  // One roll with no limit that works is enough, so the hardest are simulated first.
  var by_roll = List.filled(model.job.rolls.size, List<Limit>())
  in_turn = known.hardest_rolls_first()
  for done, roll in in_turn {
    invariant known.are_for(model, old known.horizon) and by_roll.size == model.job.rolls.size
    invariant every index, limits in by_roll {
      if in_turn[..done].has(index) { are_limits_of(limits, model, index) }
    }

    limits = working_limits(model, edit known, roll, shortest_wait)
    if limits.is_empty() { return [] }
    spec stored = limits
    by_roll[roll] = limits
    prove every index, found in by_roll {
      if index == roll { are_limits_of(found, model, index) }
    } by {
      if index == roll { are_the_same_limits(model, roll, stored, index, found) }
    }
  }

  var found = List<Split>()
  for done, wait in model.waits() {
    invariant every own: Split {
      if done == model.wait_count and is_own_split(model, own) { found.has(own) }
    }

    if wait >= shortest_wait and ready_by(model, by_roll, wait) is some(split) {
      found.push_unique(split)
    }
  }

  found
}

// The roll's limits that work, greatest first. A lower one than the first that's ready by
// `shortest_wait` would never be chosen, so the list ends there.
fn working_limits(model: Model, edit known: Needs, roll: Size, shortest_wait: Int) -> List<Limit> {
  proved require known.are_for(model, known.horizon) and roll < model.job.rolls.size

  claim known.are_for(model, old known.horizon)
  claim if succeeds {
    if result.is_empty() {
      every own: Split { not is_own_split(model, own) }
    } else {
      are_limits_of(result, model, roll)
    }
  }

  var limits = List<Limit>()
  top = model.job.greatest_height(model.job.rolls[roll])
  for height in reverse 1..top + 1 {
    invariant known.are_for(model, old known.horizon)
    invariant if limits.is_empty() {
      every higher in height..=top { not works_at(model, roll, higher) }
    } else {
      are_limits_of(limits, model, roll)
    }

    need = need_at(model, edit known, roll, height) else continue
    limits.push(Limit { height, need })
    if need <= shortest_wait { break }
  }

  proof if limits.is_empty() { needs_each_roll(model, roll) }
  limits
}

fn need_at(model: Model, edit known: Needs, roll: Size, height: Size) -> Int? {
  proved require known.are_for(model, known.horizon) and roll < model.job.rolls.size

  claim known.are_for(model, old known.horizon)
  claim if succeeds { (result is not none) == works_at(model, roll, height) }
  claim if succeeds and result is some(need) { need <= model.job.longest_wait() }

  known.of_all(model, stacks_of(model, roll, height))
}

// Each roll under its greatest limit that's ready by the wait, or none if some roll has no such
// limit.
fn ready_by(model: Model, by_roll: [List<Limit>], wait: Int) -> Split? {
  proved require by_roll.size == model.job.rolls.size
  proved require every roll, limits in by_roll { are_limits_of(limits, model, roll) }

  spec is_longest = wait == model.job.longest_wait()
  claim if result is some(split) {
    split.fits(layers_of(model.job.rolls), model.job.max_stack_layers)
  }

  claim if is_longest { result is some(split) and is_own_split(model, split) }
  claim every own: Split {
    if is_longest and is_own_split(model, own) { result == own }
  }

  var heights = List<Size>()
  for roll, limits in by_roll {
    // Each height keeps to the job's limit, and for the longest wait it's the roll's own.
    invariant heights.size == roll
    invariant every height in heights { 1 <= height <= model.job.max_stack_layers }
    invariant every done in 0..roll {
      if is_longest { is_own_height(model, done, heights[done]) }
    }

    heights.push(try limits.first_where(limit => limit.need <= wait)?.height)

    // Without these steps, the proof takes a long search.
    prove if is_longest { is_own_height(model, roll, heights[roll]) }
    prove every done in 0..=roll {
      if is_longest { is_own_height(model, done, heights[done]) }
    } by {
      if is_longest and done == roll {
        is_the_same_height(model, roll, heights[roll], done, heights[done])
      }
    }
  }

  whole = splits.apart(model.job.roll_layers(), heights)
  proof if is_longest { is_the_only_one(model, heights, whole) }
  whole
}

// The roll's even stacks under this height limit, in their place in the order.
fn stacks_of(model: Model, roll: Size, height: Size) -> List<Stack> {
  start = model.job.first_layer_of(roll)
  alone = splits.evenly([model.job.rolls[roll].layers], height)
  alone.stacks.map(stack => Stack { start: start + stack.start, end: start + stack.end })
}

// The rest of this file says, for the claims, what the split for the longest wait has to be.

pub spec fn is_own_split(model: Model, split: Split) -> Bool {
  opaque

  any heights: List<Size> {
    are_own_heights(model, heights) and known_apart(model, heights) == split
  }
}

spec fn are_own_heights(model: Model, heights: [Size]) -> Bool {
  heights.size == model.job.rolls.size
    and every roll, height in heights { is_own_height(model, roll, height) }
}

spec fn are_limits_of(limits: [Limit], model: Model, roll: Int) -> Bool {
  opaque

  limits.size > 0 and is_own_height(model, roll, limits[0].height) and every limit in limits {
    1 <= limit.height <= model.job.max_stack_layers and limit.need <= model.job.longest_wait()
  }
}

// This is the greatest limit that works for the roll, and so gives it the fewest stacks.
spec fn is_own_height(model: Model, roll: Int, height: Size) -> Bool {
  if not (0 <= roll < model.job.rolls.size) { return false }
  top = model.job.greatest_height(model.job.rolls[roll])
  1 <= height <= top
    and works_at(model, roll, height)
    and every higher in height + 1..=top { not works_at(model, roll, higher) }
}

// The roll's even stacks under this limit are each safe after the longest wait.
spec fn works_at(model: Model, roll: Int, height: Size) -> Bool {
  opaque

  0 <= roll < model.job.rolls.size
    and known_stacks(model, roll, height) is some(stacks)
    and every stack in stacks {
      is_safe_stack(model, model.rolls_in(stack), model.job.longest_wait())
    }
}

// These two are optional so that a proof needn't show that they return.
fn known_stacks(model: Model, roll: Size, height: Size) -> List<Stack>? {
  stacks_of(model, roll, height)
}

fn known_apart(model: Model, heights: [Size]) -> Split? {
  splits.apart(model.job.roll_layers(), heights)
}

// The prover doesn't find these two by itself inside a loop.
proof fn is_the_same_height(
  model: Model,
  roll: Int,
  height: Size,
  same_roll: Int,
  same_height: Size,
) {
  require roll == same_roll, height == same_height, is_own_height(model, roll, height)

  claim is_own_height(model, same_roll, same_height)
}

proof fn are_the_same_limits(
  model: Model,
  roll: Int,
  limits: [Limit],
  same_roll: Int,
  same_limits: [Limit],
) {
  require roll == same_roll, limits == same_limits, are_limits_of(limits, model, roll)

  claim are_limits_of(same_limits, model, same_roll)
}

// There's no such split if any roll has no height that works.
proof fn needs_each_roll(model: Model, roll: Int) {
  require 0 <= roll < model.job.rolls.size
  require every height in 1..=model.job.greatest_height(model.job.rolls[roll]) {
    not works_at(model, roll, height)
  }

  claim every own: Split { not is_own_split(model, own) }
}

// Otherwise there's just one.
proof fn is_the_only_one(model: Model, heights: List<Size>, whole: Split) {
  require are_own_heights(model, heights), known_apart(model, heights) == whole

  claim is_own_split(model, whole)
  claim every own: Split {
    if is_own_split(model, own) { own == whole }
  }
}

// It has each layer, in stacks that aren't too high, and so no fewer than the limit calls for.
pub proof fn keeps_to_limit(model: Model) {
  spec runs = model.job.roll_layers()
  spec limit = model.job.max_stack_layers
  claim every own: Split {
    if is_own_split(model, own) {
      own.fits(runs.sum(), limit) and own.stacks.size >= runs.sum(run => run.ceil_div(limit))
    }
  }
}
