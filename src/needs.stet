// Keeps the rest that each stack needs, and works out what a stack asks of the room.
import parallel
import ./booking { Task }
import ./job { Minutes }
import ./model { Model }
import ./safety { Horizon, Readiness, is_readiness, is_safe_stack }
import ./split { Split, Stack }

pub type Needs {
  pub readonly horizon: Horizon,

  // When a stack is ready depends only on the rolls that its layers come from, and many stacks have
  // the same ones. So each kind is simulated once.
  by_rolls: Map<List<Size>, Readiness>,

  // One stack that fails rules out its split, so the hardest rolls are tried first. A roll's
  // hardness starts as its stretch, which is at most 1, and gains 1 whenever a stack with it fails.
  // This changes only how soon an answer is found.
  hardness: List<F64>,
}

pub spec fn Needs.are_for(self, model: Model, horizon: Horizon) -> Bool {
  @horizon == horizon
    and @hardness.size == model.job.rolls.size
    and every rolls, ready in @by_rolls { is_readiness(model, rolls, horizon, ready) }
}

// Nothing is simulated until it's asked for.
pub fn Needs.new(model: Model, horizon: Horizon) -> Needs {
  claim result.are_for(model, horizon)

  tension = model.job.spreading_tension_n_per_m
  hardness = model.cloths.map(cloth => cloth.fabric.settled_strain(tension))
  Needs { horizon, by_rolls: Map(), hardness }
}

// Simulates all the stacks of these splits now, on every core.
pub fn Needs.simulate_all(edit self, model: Model, splits: [Split]) {
  proved require @are_for(model, @horizon)

  claim @are_for(model, old @horizon)

  var seen = Set<List<Size>>(), kinds = List<Stack>()
  for split in splits {
    for stack in split.stacks {
      if seen.add(model.layer_rolls[stack.start..stack.end]) { kinds.push(stack) }
    }
  }

  horizon = @horizon
  found = parallel.map(kinds, stack => safety.readiness_of(model, stack, horizon))
  for index, stack in kinds {
    invariant @are_for(model, horizon)

    prove is_readiness(model, model.rolls_in(stack), horizon, found[index])
    @by_rolls[model.layer_rolls[stack.start..stack.end]] = found[index]
  }
}

// Simulates the stack, unless one of its kind has been simulated already.
fn Needs.of(edit self, model: Model, stack: Stack) -> Int? {
  proved require @are_for(model, @horizon)

  claim @are_for(model, old @horizon)
  claim if succeeds { safety.is_need(model, model.rolls_in(stack), result) }

  horizon = @horizon
  rolls = model.layer_rolls[stack.start..stack.end]
  need = @by_rolls.get_or_insert_by(rolls, () => safety.readiness_of(model, stack, horizon)).need

  // Without this step, the proof takes a long search.
  prove @are_for(model, horizon)
  if need is none {
    for run in rolls.chunks_by(roll => roll) { @hardness[run[0]] += 1.0 }
  }

  need
}

// The shortest wait that's safe for all of these stacks, or none if some stack has no safe wait.
pub fn Needs.of_all(edit self, model: Model, stacks: [Stack]) -> Int? {
  proved require @are_for(model, @horizon)

  claim @are_for(model, old @horizon)
  claim if succeeds and result is some(need) { model.waits().has(need) }
  claim if succeeds {
    every minutes in model.waits() {
      (result is some(need) and need <= minutes)
        == every stack in stacks { is_safe_stack(model, model.rolls_in(stack), minutes) }
    }
  }

  var longest = model.waits()[0]
  in_turn = stacks.sorted_by(stack => -@hardest_in(model, stack))
  for done, stack in in_turn {
    invariant model.waits().has(longest) and every minutes in model.waits() {
      (longest <= minutes) == every earlier in in_turn[..done] {
        is_safe_stack(model, model.rolls_in(earlier), minutes)
      }
    }

    longest = max(longest, try @of(model, stack))
  }

  longest
}

fn Needs.hardest_in(self, model: Model, stack: Stack) -> F64 {
  (bottom, top) = (model.layer_rolls[stack.start], model.layer_rolls[stack.end - 1])
  @hardness[bottom..top + 1].max() else panic("a stack has a layer")
}

// The index of each roll.
pub fn Needs.hardest_rolls_first(self) -> List<Size> {
  claim every roll in result { roll < @hardness.size }
  claim every roll in 0..@hardness.size { result.has(roll) }

  List.filled_by(@hardness.size, roll => Size(roll)).sorted_by(roll => -@hardness[roll])
}

// Each task has its own stack's spreading time and rests. Only a safe split has such tasks.
pub spec fn are_tasks_of(model: Model, split: Split, tasks: [Task]) -> Bool {
  tasks.size == split.stacks.size and every index, stack in split.stacks {
    tasks[index].spread_minutes == known_spreading(stack, model.job.minutes_per_layer)
      and safety.is_need(model, model.rolls_in(stack), tasks[index].need)
      and safety.are_long_rests(model, model.rolls_in(stack), tasks[index].long_rests)
  }
}

// This is optional so that a proof needn't show that it returns.
fn known_spreading(stack: Stack, minutes_per_layer: Minutes) -> Size? {
  spreading_minutes(stack.height(), minutes_per_layer)
}

// One task for each stack, or none if the split isn't safe. Its stacks have to have been simulated.
pub fn Needs.tasks(self, model: Model, split: Split) -> List<Task>? {
  proved require @are_for(model, :long_rests)

  claim if result is some(found) { are_tasks_of(model, split, found) }
  claim every others: List<Task> {
    if are_tasks_of(model, split, others) { result == others }
  }

  var tasks = List<Task>()
  for done, stack in split.stacks {
    // These aren't needed, but without them the proof takes a long search.
    invariant tasks.size == done and every index, task in tasks {
      task.spread_minutes == known_spreading(split.stacks[index], model.job.minutes_per_layer)
    }

    invariant every index, task in tasks {
      safety.is_need(model, model.rolls_in(split.stacks[index]), task.need)
        and safety.are_long_rests(model, model.rolls_in(split.stacks[index]), task.long_rests)
    }

    spread_minutes = spreading_minutes(stack.height(), model.job.minutes_per_layer)
    ready = @simulated(model, stack)
    tasks.push(Task { spread_minutes, need: try ready.need, long_rests: ready.long_rests })
  }

  prove every others: List<Task> {
    every index, stack in split.stacks {
      if are_tasks_of(model, split, others) { tasks[index].long_rests == others[index].long_rests }
    }
  } by {
    if are_tasks_of(model, split, others) {
      safety.long_rests_agree(
        model,
        model.rolls_in(stack),
        tasks[index].long_rests,
        others[index].long_rests,
      )
    }
  }

  tasks
}

fn Needs.simulated(self, model: Model, stack: Stack) -> read Readiness {
  proved require @are_for(model, :long_rests)

  claim is_readiness(model, model.rolls_in(stack), :long_rests, result)

  @by_rolls.get(model.layer_rolls[stack.start..stack.end]) else panic("its kind was simulated")
}

// This multiplies the decimal digits, since with floats 50 layers at 1.1 min would round up to 56.
fn spreading_minutes(layers: Size, minutes_per_layer: Minutes) -> Size {
  written = "{minutes_per_layer}"
  (whole, fraction) = written.cut('.')
  places = fraction else ""
  units = "{whole}{places}".to_int() else panic("a number in this range has no exponent")
  Size(units.mul_div(layers, 10.pow(places.size), :ceiling) else panic("the ranges keep it small"))
}
