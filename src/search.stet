// Finds the best split for one wait to cover, and simulates few stacks on the way.
import ./job { layers_of }
import ./model { Model }
import ./own_heights { is_own_height, is_own_split, works_at }
import ./safety { is_need, is_safe, is_safe_stack }
import ./split as splits { Split, Stack }

pub type Search {
  // A stack's need depends only on the rolls that its layers come from, and many stacks have the
  // same ones. So each kind is simulated once.
  needs: Map<List<Size>, Int?>,

  // One stack that fails rules out its split, so the hardest rolls are tried first. A roll's
  // hardness starts as its stretch, which is at most 1, and gains 1 whenever a stack with it fails.
  // This changes only how soon the answer is found.
  hardness: List<F64>,
}

pub spec fn Search.is_for(self, model: Model) -> Bool {
  @hardness.size == model.job.rolls.size
    and every rolls, need in @needs { is_need(model, rolls, need) }
}

// A split that works, and its shortest safe wait.
pub data Choice { split: Split, need: Int }

// If the other split has a safe wait then there's a choice, with fewer stacks or with as many and
// no longer a wait.
pub spec fn is_as_good(model: Model, choice: Choice?, other: Split) -> Bool {
  every minutes in model.waits() {
    if is_safe(model, other, minutes) {
      choice is some(best) and (best.split.stacks.size, best.need) <= (other.stacks.size, minutes)
    }
  }
}

// The need is the split's shortest safe wait, or none if it has none.
spec fn is_split_need(model: Model, split: Split, need: Int?) -> Bool {
  (if need is some(shortest) { is_safe(model, split, shortest) })
    and every minutes in model.waits() {
      if is_safe(model, split, minutes) { need is some(least) and least <= minutes }
    }
}

pub fn Search.new(model: Model) -> Search {
  claim result.is_for(model)

  tension = model.job.spreading_tension_n_per_m
  Search { needs: Map(), hardness: model.cloths.map(cloth => cloth.fabric.settled_strain(tension)) }
}

// This is none if no split works.
pub fn Search.best(edit self, model: Model) -> Choice? {
  proved require @is_for(model)

  spec job = model.job
  spec usual = splits.candidates(job.roll_layers(), job.max_stack_layers)
  claim @is_for(model)
  claim if succeeds and result is some(best) {
    (usual.has(best.split) or is_own_split(model, best.split))
      and best.split.fits(layers_of(job.rolls), job.max_stack_layers)
      and is_safe(model, best.split, best.need)
  }

  claim if succeeds {
    every other in usual { is_as_good(model, result, other) }
  }

  claim if succeeds {
    every own: Split {
      if is_own_split(model, own) { is_as_good(model, result, own) }
    }
  }

  roll_layers = model.job.roll_layers()
  var tried = splits.candidates(roll_layers, model.job.max_stack_layers)

  // The rolls apart take at least this many stacks. If fewer work, no roll needs simulating alone.
  least_apart = splits.evenly(roll_layers, model.job.max_stack_layers).stacks.size
  proof own_heights.keeps_to_limit(model)
  if @best_of(model, tried.filter(split => split.stacks.size < least_apart)) is some(best) {
    return best
  }

  // The sort is stable, so this split comes last among those with as many stacks.
  if @rolls_apart(model) is some(own) { tried.push(own) }
  @best_of(model, tried.sorted_by(split => split.stacks.size))
}

// Each roll in the fewest even stacks that work for it, or none if some roll has no such stacks.
fn Search.rolls_apart(edit self, model: Model) -> Split? {
  proved require @is_for(model)

  claim @is_for(model)
  claim if succeeds and result is some(own) { is_own_split(model, own) }
  claim if succeeds {
    every own: Split {
      if is_own_split(model, own) { result == own }
    }
  }

  // One roll with no height is enough, so they're simulated hardest first. The next loop then only
  // looks up what was found.
  rolls = List.filled_by(model.job.rolls.size, roll => Size(roll))
  for roll in rolls.sorted_by(roll => -@hardness[roll]) { _ = try @own_height(model, roll) }

  var heights = List<Size>()
  for roll in 0..model.job.rolls.size {
    invariant @is_for(model) and heights.size == roll
    invariant every done in 0..roll { is_own_height(model, done, heights[done]) }

    heights.push(try @own_height(model, roll))
    prove every done in 0..=roll { is_own_height(model, done, heights[done]) } by {
      if done == roll {
        own_heights.is_the_same(model, roll, heights[roll], done, heights[done])
      }
    }
  }

  whole = splits.apart(model.job.roll_layers(), heights)
  proof own_heights.is_the_only_one(model, heights, whole)
  whole
}

fn Search.own_height(edit self, model: Model, roll: Size) -> Size? {
  proved require @is_for(model) and roll < model.job.rolls.size

  claim @is_for(model)
  claim if succeeds and result is some(height) { is_own_height(model, roll, height) }
  claim if succeeds and result is none {
    every own: Split { not is_own_split(model, own) }
  }

  top = model.job.greatest_height(model.job.rolls[roll])
  for height in reverse 1..top + 1 {
    invariant @is_for(model)
    invariant every higher in height..=top { not works_at(model, roll, higher) }

    if @works(model, roll, height) { return height }
  }

  proof own_heights.needs_each_roll(model, roll)
  none
}

fn Search.works(edit self, model: Model, roll: Size, height: Size) -> Bool {
  proved require @is_for(model) and roll < model.job.rolls.size

  claim @is_for(model)
  claim if succeeds { result == works_at(model, roll, height) }

  stacks = own_heights.stacks_of(model, roll, height)
  for done, stack in stacks {
    invariant @is_for(model) and every earlier in 0..done {
      is_safe_stack(model, model.rolls_in(stacks[earlier]), model.job.longest_wait())
    }

    if @stack_need(model, stack) is none { return false }
  }

  true
}

// The fewest stacks win, then the shortest wait, and then the split that's listed first. A split
// with more stacks than one before it that works isn't simulated.
fn Search.best_of(edit self, model: Model, tried: [Split]) -> Choice? {
  proved require @is_for(model)

  claim @is_for(model)
  claim if succeeds and result is some(best) { tried.has(best.split) }
  claim if succeeds and result is some(best) { is_safe(model, best.split, best.need) }
  claim if succeeds {
    every other in tried { is_as_good(model, result, other) }
  }

  var best: Choice? = none
  for done, split in tried {
    invariant @is_for(model)
    invariant if best is some(so_far) {
      tried.has(so_far.split) and is_safe(model, so_far.split, so_far.need)
    }

    invariant every earlier in 0..done { is_as_good(model, best, tried[earlier]) }

    if best is some(so_far) and so_far.split.stacks.size < split.stacks.size { continue }
    next = Choice { split, need: @split_need(model, split) else continue }
    if best is some(so_far) and so_far.cost() <= next.cost() { continue }
    best = next
  }

  best
}

fn Choice.cost(self) -> (Int, Int) { (@split.stacks.size, @need) }

fn Search.split_need(edit self, model: Model, split: Split) -> Int? {
  proved require @is_for(model)

  claim @is_for(model)
  claim if succeeds { is_split_need(model, split, result) }

  var longest = model.waits()[0]
  stacks = split.stacks.sorted_by(stack => -@hardest_in(model, stack))
  for done, stack in stacks {
    invariant model.waits().has(longest) and every minutes in model.waits() {
      (longest <= minutes) == every earlier in stacks[..done] {
        is_safe_stack(model, model.rolls_in(earlier), minutes)
      }
    }

    longest = max(longest, try @stack_need(model, stack))
  }

  longest
}

fn Search.stack_need(edit self, model: Model, stack: Stack) -> Int? {
  proved require @is_for(model)

  claim @is_for(model)
  claim if succeeds { is_need(model, model.rolls_in(stack), result) }

  rolls = model.layer_rolls[stack.start..stack.end]
  need = @needs.get_or_insert_by(rolls, () => safety.need_of(model, stack))
  if need is none {
    for run in rolls.chunks_by(roll => roll) { @hardness[run[0]] += 1.0 }
  }

  need
}

fn Search.hardest_in(self, model: Model, stack: Stack) -> F64 {
  rolls = model.layer_rolls[stack.start..stack.end]
  rolls.map(roll => @hardness[roll]).max() else panic("a stack has a layer")
}
