// Finds the best split for one wait to cover, and simulates few stacks on the way.
import ./model { Model }
import ./plan { is_need, is_safe, is_safe_stack }
import ./split as splits { Split, Stack }

// A stack's need depends only on the rolls that its layers come from, and many stacks have the same
// ones. So each kind is simulated once.
pub type Search { pub readonly model: read Model, needs: Map<List<Size>, Int?> }
  claim every rolls, need in @needs { is_need(@model, rolls, need) }

// A split that works, and its shortest safe wait.
pub data Choice { split: Split, need: Int }

// If the other split has a safe wait then there's a choice, with fewer stacks or with as many and
// no longer a wait.
pub spec fn is_as_good(model: Model, choice: Choice?, other: Split) -> Bool {
  every minutes in model.waits {
    if is_safe(model, other, minutes) {
      choice is some(best) and (best.split.stacks.size, best.need) <= (other.stacks.size, minutes)
    }
  }
}

// The need is the split's shortest safe wait, or none if it has none.
spec fn is_split_need(model: Model, split: Split, need: Int?) -> Bool {
  (if need is some(shortest) { is_safe(model, split, shortest) }) and every minutes in model.waits {
    if is_safe(model, split, minutes) { need is some(least) and least <= minutes }
  }
}

pub fn Search.new(model: Model) -> Search {
  claim identical(result.model, model)

  Search { model, needs: Map() }
}

// This is none if no split works.
pub fn Search.best(edit self) -> Choice? {
  spec job = (old @model).job
  spec usual = splits.candidates(job.rolls.map(roll => Size(roll.layers)), job.max_stack_layers)
  claim if succeeds and result is some(best) {
    usual.has(best.split) and is_safe(old @model, best.split, best.need)
  }

  claim if succeeds {
    every other in usual { is_as_good(old @model, result, other) }
  }

  roll_layers = @model.job.rolls.map(roll => Size(roll.layers))
  @best_of(splits.candidates(roll_layers, @model.job.max_stack_layers))
}

// The fewest stacks win, then the shortest wait, and then the split that's listed first. A split
// with more stacks than one before it that works isn't simulated.
fn Search.best_of(edit self, tried: [Split]) -> Choice? {
  claim if succeeds and result is some(best) { tried.has(best.split) }
  claim if succeeds and result is some(best) { is_safe(@model, best.split, best.need) }
  claim if succeeds {
    every other in tried { is_as_good(@model, result, other) }
  }

  var best: Choice? = none
  for done, split in tried {
    invariant identical(@model, old @model)
    invariant if best is some(so_far) {
      tried.has(so_far.split) and is_safe(@model, so_far.split, so_far.need)
    }

    invariant every earlier in 0..done { is_as_good(@model, best, tried[earlier]) }

    if best is some(so_far) and so_far.split.stacks.size < split.stacks.size { continue }
    next = Choice { split, need: @split_need(split) else continue }
    if best is some(so_far) and so_far.cost() <= next.cost() { continue }
    best = next
  }

  best
}

fn Choice.cost(self) -> (Int, Int) { (@split.stacks.size, @need) }

fn Search.split_need(edit self, split: Split) -> Int? {
  claim if succeeds { is_split_need(@model, split, result) }

  var longest = @model.waits[0]
  for done, stack in split.stacks {
    invariant @model.waits.has(longest) and every minutes in @model.waits {
      (longest <= minutes) == every earlier in split.stacks[..done] {
        is_safe_stack(@model, @model.rolls_in(earlier), minutes)
      }
    }

    longest = max(longest, try @stack_need(stack))
  }

  longest
}

fn Search.stack_need(edit self, stack: Stack) -> Int? {
  claim if succeeds { is_need(@model, @model.rolls_in(stack), result) }

  rolls = @model.layer_rolls[stack.start..stack.end]
  @needs.get_or_insert_by(rolls, () => plan.need_of(@model, stack))
}
