// Finds the best split for one wait to cover, and simulates few stacks on the way.
import ./job { layers_of }
import ./model { Model }
import ./needs { Needs }
import ./own_heights { is_own_split }
import ./safety { is_safe }
import ./split as splits { Split }

// A split that works, and its shortest safe wait.
pub data Choice { split: Split, need: Int }

// If the other split has a safe wait then there's a choice, with fewer stacks or with as many and
// no longer a wait.
pub spec fn is_as_good(model: Model, choice: Choice?, other: Split) -> Bool {
  every minutes in model.waits() {
    if is_safe(model, other, minutes) {
      choice is some(best) and (best.split.stacks.size, best.need) <= (other.stacks.size, minutes)
    }
  }
}

// This is none if no split works.
pub fn best_split(model: Model, edit known: Needs) -> Choice? {
  proved require known.are_for(model, :waits)

  spec job = model.job
  spec usual = splits.candidates(job.roll_layers(), job.max_stack_layers)
  claim known.are_for(model, :waits)
  claim if succeeds and result is some(best) {
    (usual.has(best.split) or is_own_split(model, best.split))
      and best.split.fits(layers_of(job.rolls), job.max_stack_layers)
      and is_safe(model, best.split, best.need)
  }

  claim if succeeds {
    every other in usual { is_as_good(model, result, other) }
  }

  claim if succeeds {
    every own: Split {
      if is_own_split(model, own) { is_as_good(model, result, own) }
    }
  }

  roll_layers = model.job.roll_layers()
  var tried = splits.candidates(roll_layers, model.job.max_stack_layers)

  // The rolls apart take at least this many stacks. If fewer work, no roll needs simulating alone.
  least_apart = splits.evenly(roll_layers, model.job.max_stack_layers).stacks.size
  proof own_heights.keeps_to_limit(model)
  if best_of(model, edit known, tried.filter(split => split.stacks.size < least_apart))
      is some(best) {
    return best
  }

  // The sort is stable, so this split comes last among those with as many stacks.
  tried.append(own_heights.splits_from(model, edit known, model.job.longest_wait()))
  best_of(model, edit known, tried.sorted_by(split => split.stacks.size))
}

// The fewest stacks win, then the shortest wait, and then the split that's listed first. A split
// with more stacks than one before it that works isn't simulated.
fn best_of(model: Model, edit known: Needs, tried: [Split]) -> Choice? {
  proved require known.are_for(model, :waits)

  claim known.are_for(model, :waits)
  claim if succeeds and result is some(best) { tried.has(best.split) }
  claim if succeeds and result is some(best) { is_safe(model, best.split, best.need) }
  claim if succeeds {
    every other in tried { is_as_good(model, result, other) }
  }

  var best: Choice? = none
  for done, split in tried {
    invariant known.are_for(model, :waits)
    invariant if best is some(so_far) {
      tried.has(so_far.split) and is_safe(model, so_far.split, so_far.need)
    }

    invariant every earlier in 0..done { is_as_good(model, best, tried[earlier]) }

    if best is some(so_far) and so_far.split.stacks.size < split.stacks.size { continue }
    next = Choice { split, need: known.of_all(model, split.stacks) else continue }
    if best is some(so_far) and so_far.cost() <= next.cost() { continue }
    best = next
  }

  best
}

fn Choice.cost(self) -> (Int, Int) { (@split.stacks.size, @need) }
