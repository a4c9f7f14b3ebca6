// Chooses the split that the room can finish soonest.
import parallel
import ./booking { Booking, Task }
import ./job { Roll }
import ./model { Cut, Model }
import ./needs { Needs }
import ./plan
import ./room { Room }
import ./split as splits { Split, Stack }

// There's a task and a booking for each of the split's stacks.
pub data Schedule { split: Split, tasks: List<Task>, bookings: List<Booking> }

pub type Outcome = booked(Schedule) | none_fits | none_safe

// What cutting each stack after its own rest gives.
pub fn Schedule.cuts(self, model: Model) -> List<Cut> {
  parallel.filled_by(@bookings.size, index => {
    rest = model.rests.find(@bookings[index].rest()) else panic("it's a rest that's tried")
    model.forecast_rests(@split.stacks[index], rest + 1)[rest]
  })
}

// Each ordered layer is in one stack. That stack is cut once, after a rest at which the simulation
// has it within tolerance, and the room can do all of that.
pub spec fn Schedule.is_sound(self, model: Model, room: Room) -> Bool {
  @split.fits(model.job.rolls.sum(roll => roll.layers), model.job.max_stack_layers)
    and needs.are_tasks_of(model, @split, @tasks)
    and booking.is_workable(room, @bookings)
    and @bookings.size == @split.stacks.size
    and every index, booked in @bookings {
      booked.serves(@tasks[index], model.waits)
        and booked.is_cut_in_time(room, model.job.max_wait_hours * 60)
        and is_safe_rest(
          model,
          model.rolls_in(@split.stacks[index]),
          booked.cut_start - booked.spread_end,
        )
    }
}

spec fn is_safe_rest(model: Model, rolls: [Size], minutes: Int) -> Bool {
  if minutes <= model.job.max_wait_hours * 60 {
    plan.is_safe_stack(model, rolls, minutes)
  } else {
    plan.holds_after(model, rolls, minutes)
  }
}

// If a split has these tasks then the outcome says that some split is safe, and if they can be
// booked then it's a schedule that's finished no later.
spec fn is_no_worse(outcome: Outcome, model: Model, room: Room, tasks: List<Task>?) -> Bool {
  if tasks is some(safe) {
    outcome is not :none_safe
      and if booking.book(room, model.waits, safe) is some(bookings) {
        outcome is :booked(chosen) and booking.finish(chosen.bookings) <= booking.finish(bookings)
      }
  }
}

pub fn choose(model: Model, room: Room) -> Outcome {
  claim if succeeds and result is :booked(chosen) { chosen.is_sound(model, room) }

  // No split that's tried without a schedule does better.
  spec usual =
    splits.candidates(model.job.rolls.map(roll => Size(roll.layers)), model.job.max_stack_layers)
  claim if succeeds {
    every split in usual {
      is_no_worse(result, model, room, Needs(model, usual).tasks(model, split))
    }
  }

  // So the order is never finished later than with the stacks that are recommended without one.
  claim if succeeds and plan.recommend(model) returns recommended {
    is_no_worse(result, model, room, Needs(model, usual).tasks(model, recommended.split))
  }

  roll_layers = model.job.rolls.map(roll => Size(roll.layers))
  var tried = splits.candidates(roll_layers, model.job.max_stack_layers)

  // These splits keep the rolls apart at every height, so the others have no new kind of stack.
  known = Needs(model, tried)
  for split in splits_by_wait(model, known) { tried.push_unique(split) }

  var best: Outcome = :none_safe
  for done, split in tried {
    invariant if best is :booked(chosen) { chosen.is_sound(model, room) }
    invariant every earlier in 0..done {
      is_no_worse(best, model, room, known.tasks(model, tried[earlier]))
    }

    next = outcome_for(model, room, known, split)
    if next.is_better_than(best) { best = next }
  }

  best
}

fn outcome_for(model: Model, room: Room, known: Needs, split: Split) -> Outcome {
  proved require known.are_for(model)
  proved require split.fits(model.job.rolls.sum(roll => roll.layers), model.job.max_stack_layers)

  claim if result is :booked(chosen) { chosen.is_sound(model, room) }
  claim is_no_worse(result, model, room, known.tasks(model, split))

  tasks = known.tasks(model, split) else return :none_safe
  bookings = booking.book(room, model.waits, tasks) else return :none_fits
  prove every index, booked in bookings {
    is_safe_rest(model, model.rolls_in(split.stacks[index]), booked.cut_start - booked.spread_end)
  } by {
    served_safely(model, model.rolls_in(split.stacks[index]), tasks[index], booked)
  }

  :booked(Schedule { split, tasks, bookings })
}

proof fn served_safely(model: Model, rolls: [Size], task: Task, booked: Booking) {
  require plan.is_need(model, rolls, task.need), plan.are_long_rests(model, rolls, task.long_rests)
  require booked.serves(task, model.waits)

  claim is_safe_rest(model, rolls, booked.cut_start - booked.spread_end)
}

fn Outcome.is_better_than(self, other: Outcome) -> Bool {
  claim if result { @is_as_good_as(other) } else { other.is_as_good_as(self) }

  match (self, other) {
    (:booked(mine), :booked(theirs)) => mine.is_better_than(theirs)
    (:booked(_), _) | (:none_fits, :none_safe) => true
    else => false
  }
}

fn Schedule.is_better_than(self, other: Schedule) -> Bool {
  claim if result {
    booking.finish(@bookings) <= booking.finish(other.bookings)
  } else {
    booking.finish(other.bookings) <= booking.finish(@bookings)
  }

  (finish, other_finish) = (booking.finish(@bookings), booking.finish(other.bookings))
  if finish != other_finish { return finish < other_finish }

  (stacks, others) = (@split.stacks, other.split.stacks)
  if stacks.size != others.size { return stacks.size < others.size }
  stacks.map(stack => stack.height()) > others.map(stack => stack.height())
}

// A safe way to stack one roll by itself, with the longest need of those stacks.
data RollSplit { split: Split, need: Int }

spec fn are_choices_for(choices: [List<RollSplit>], rolls: [Roll], max_height: Int) -> Bool {
  choices.size == rolls.size and every index, roll in rolls {
    every choice in choices[index] { choice.split.fits(roll.layers, max_height) }
  }
}

// For each wait that all the rolls can meet, the rolls apart, each in the fewest stacks that do.
fn splits_by_wait(model: Model, known: Needs) -> List<Split> {
  claim every split in result {
    split.fits(model.job.rolls.sum(roll => roll.layers), model.job.max_stack_layers)
  }

  var choices = List<List<RollSplit>>(), start = 0
  for done, roll in model.job.rolls {
    invariant are_choices_for(choices, model.job.rolls[..done], model.job.max_stack_layers)

    alone = splits.candidates([roll.layers], model.job.max_stack_layers)
    choices.push(alone.filter_map(split => {
      RollSplit { split, need: try longest_need(model, known, split, start) }
    }))

    start += roll.layers
  }

  var found = List<Split>()
  for wait in model.waits {
    if ready_by(choices, wait) is some(split) { found.push_unique(split) }
  }

  found
}

// The split is of one roll, whose first layer is the order's layer `start`.
fn longest_need(model: Model, known: Needs, split: Split, start: Size) -> Int? {
  var longest = 0
  for stack in split.stacks {
    need = try known.of(model, Stack { start: start + stack.start, end: start + stack.end }).need
    longest = max(longest, need)
  }

  longest
}

// Each roll's choices have the fewest stacks first.
fn ready_by(choices: [List<RollSplit>], wait: Int) -> Split? {
  claim every rolls: List<Roll>, max_height: Int {
    if are_choices_for(choices, rolls, max_height) and result is some(split) {
      split.fits(rolls.sum(roll => roll.layers), max_height)
    }
  }

  var whole = Split.new()
  for done, of_roll in choices {
    invariant every rolls: List<Roll>, max_height: Int {
      if are_choices_for(choices, rolls, max_height) {
        whole.fits(rolls[..done].sum(roll => roll.layers), max_height)
      }
    }

    fewest = try of_roll.first_where(choice => choice.need <= wait)
    whole.append(fewest.split)
  }

  whole
}

spec fn Outcome.is_as_good_as(self, other: Outcome) -> Bool {
  match other {
    :booked(theirs) =>
      self is :booked(mine) and booking.finish(mine.bookings) <= booking.finish(theirs.bookings)
    :none_fits => self is not :none_safe
    :none_safe => true
  }
}
