// Works out what each stack asks of the room: the time to spread it, and the rest that it needs.
import parallel
import ./booking { Task }
import ./job { Minutes }
import ./model { Model }
import ./safety { Readiness }
import ./split { Split, Stack }

// When a stack is ready depends only on the rolls that its layers come from, so each kind is
// simulated once.
pub type Needs { by_rolls: Map<List<Size>, Readiness> }

spec fn is_readiness(model: Model, rolls: [Size], ready: Readiness) -> Bool {
  safety.is_need(model, rolls, ready.need) and safety.are_long_rests(model, rolls, ready.long_rests)
}

pub spec fn Needs.are_for(self, model: Model) -> Bool {
  every rolls, ready in @by_rolls { is_readiness(model, rolls, ready) }
}

// Each task has its own stack's spreading time and rests. Only a safe split has such tasks.
pub spec fn are_tasks_of(model: Model, split: Split, tasks: [Task]) -> Bool {
  tasks.size == split.stacks.size and every index, stack in split.stacks {
    tasks[index].spread_minutes == known_spreading(stack, model.job.minutes_per_layer)
      and safety.is_need(model, model.rolls_in(stack), tasks[index].need)
      and safety.are_long_rests(model, model.rolls_in(stack), tasks[index].long_rests)
  }
}

// This is optional so that a proof needn't show that it returns.
fn known_spreading(stack: Stack, minutes_per_layer: Minutes) -> Size? {
  spreading_minutes(stack.height(), minutes_per_layer)
}

// Simulates the stacks of these splits.
pub fn Needs.new(model: Model, splits: [Split]) -> Needs {
  claim if succeeds { result.are_for(model) }

  var seen = Set<List<Size>>(), kinds = List<Stack>()
  for split in splits {
    for stack in split.stacks {
      if seen.add(model.layer_rolls[stack.start..stack.end]) { kinds.push(stack) }
    }
  }

  found = parallel.map(kinds, stack => safety.readiness_of(model, stack))
  prove every index, stack in kinds { is_readiness(model, model.rolls_in(stack), found[index]) }

  var by_rolls = Map<List<Size>, Readiness>()
  for index, stack in kinds {
    invariant every rolls, ready in by_rolls { is_readiness(model, rolls, ready) }

    by_rolls[model.layer_rolls[stack.start..stack.end]] = found[index]
  }

  Needs { by_rolls }
}

pub fn Needs.of(self, model: Model, stack: Stack) -> read Readiness {
  claim if @are_for(model) { is_readiness(model, model.rolls_in(stack), result) }

  @by_rolls.get(model.layer_rolls[stack.start..stack.end]) else panic("its kind was simulated")
}

// One task for each stack, or none if the split isn't safe.
pub fn Needs.tasks(self, model: Model, split: Split) -> List<Task>? {
  claim if @are_for(model) and result is some(found) { are_tasks_of(model, split, found) }
  claim every others: List<Task> {
    if @are_for(model) and are_tasks_of(model, split, others) { result == others }
  }

  var tasks = List<Task>()
  for done, stack in split.stacks {
    // These aren't needed, but without them the proof takes a long search.
    invariant tasks.size == done and every index, task in tasks {
      task.spread_minutes == known_spreading(split.stacks[index], model.job.minutes_per_layer)
    }

    invariant every index, task in tasks {
      if @are_for(model) {
        safety.is_need(model, model.rolls_in(split.stacks[index]), task.need)
          and safety.are_long_rests(model, model.rolls_in(split.stacks[index]), task.long_rests)
      }
    }

    spread_minutes = spreading_minutes(stack.height(), model.job.minutes_per_layer)
    ready = @of(model, stack)
    tasks.push(Task { spread_minutes, need: try ready.need, long_rests: ready.long_rests })
  }

  prove every others: List<Task> {
    every index, stack in split.stacks {
      if @are_for(model) and are_tasks_of(model, split, others) {
        tasks[index].long_rests == others[index].long_rests
      }
    }
  } by {
    if @are_for(model) and are_tasks_of(model, split, others) {
      safety.long_rests_agree(
        model,
        model.rolls_in(stack),
        tasks[index].long_rests,
        others[index].long_rests,
      )
    }
  }

  tasks
}

// This multiplies the decimal digits, since with floats 50 layers at 1.1 min would round up to 56.
fn spreading_minutes(layers: Size, minutes_per_layer: Minutes) -> Size {
  written = "{minutes_per_layer}"
  (whole, fraction) = written.cut('.')
  places = fraction else ""
  units = "{whole}{places}".to_int() else panic("a number in this range has no exponent")
  Size(units.mul_div(layers, 10.pow(places.size), :ceiling) else panic("the ranges keep it small"))
}
