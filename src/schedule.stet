// Chooses the split that the room can finish soonest.
import parallel
import ./booking { Booking, Task }
import ./job { layers_of }
import ./model { Cut, Model }
import ./needs { Needs }
import ./own_heights { is_own_split }
import ./plan
import ./room { Room }
import ./safety
import ./split as splits { Split }

// There's a task and a booking for each of the split's stacks.
pub data Schedule { split: Split, tasks: List<Task>, bookings: List<Booking> }

pub type Outcome = booked(Schedule) | none_fits | none_safe

// What cutting each stack after its own rest gives.
pub fn Schedule.cuts(self, model: Model) -> List<Cut> {
  parallel.filled_by(@bookings.size, index => {
    rest_index = model.rests.find(@bookings[index].rest()) else panic("it's a rest that's tried")
    model.forecast_stack(@split.stacks[index], rest_index + 1)[rest_index]
  })
}

// Each ordered layer is in one stack. That stack is cut once, after a rest at which the simulation
// has it within tolerance, and the room can do all of that.
pub spec fn Schedule.is_sound(self, model: Model, room: Room) -> Bool {
  @split.fits(layers_of(model.job.rolls), model.job.max_stack_layers)
    and needs.are_tasks_of(model, @split, @tasks)
    and booking.is_workable(room, @bookings)
    and @bookings.size == @split.stacks.size
    and every index, booked in @bookings {
      booked.serves(@tasks[index], model.waits())
        and booked.is_cut_in_time(room, model.job.longest_wait())
        and is_safe_rest(
          model,
          model.rolls_in(@split.stacks[index]),
          booked.cut_start - booked.spread_end,
        )
    }
}

spec fn is_safe_rest(model: Model, rolls: [Size], minutes: Int) -> Bool {
  if minutes <= model.job.longest_wait() {
    safety.is_safe_stack(model, rolls, minutes)
  } else {
    safety.holds_after(model, rolls, minutes)
  }
}

// If a split has these tasks then the outcome says that some split is safe, and if they can be
// booked then it's a schedule that's finished no later.
spec fn is_no_worse(outcome: Outcome, model: Model, room: Room, tasks: List<Task>?) -> Bool {
  if tasks is some(safe) {
    outcome is not :none_safe
      and if booking.book(room, model.waits(), safe) is some(bookings) {
        outcome is :booked(chosen) and booking.finish(chosen.bookings) <= booking.finish(bookings)
      }
  }
}

pub fn choose(model: Model, room: Room) -> Outcome {
  claim if succeeds and result is :booked(chosen) { chosen.is_sound(model, room) }

  // No split that's tried without a schedule does better.
  spec usual = splits.candidates(model.job.roll_layers(), model.job.max_stack_layers)
  claim if succeeds {
    every split in usual {
      is_no_worse(result, model, room, Trial(model).known.tasks(model, split))
    }
  }

  claim if succeeds {
    every own: Split {
      if is_own_split(model, own) {
        is_no_worse(result, model, room, Trial(model).known.tasks(model, own))
      }
    }
  }

  // So the order is never finished later than with the stacks that are recommended without one.
  claim if succeeds and plan.recommend(model) returns recommended {
    is_no_worse(result, model, room, Trial(model).known.tasks(model, recommended.split))
  }

  trial = Trial(model)
  var best: Outcome = :none_safe
  for done, split in trial.splits {
    invariant if best is :booked(chosen) { chosen.is_sound(model, room) }
    invariant every earlier in 0..done {
      is_no_worse(best, model, room, trial.known.tasks(model, trial.splits[earlier]))
    }

    next = outcome_for(model, room, trial.known, split)
    if next.is_better_than(best) { best = next }
  }

  best
}

// The splits that a schedule tries, and the needs of all their stacks.
data Trial { splits: List<Split>, known: Needs }

fn Trial.new(model: Model) -> Trial {
  spec usual = splits.candidates(model.job.roll_layers(), model.job.max_stack_layers)
  claim if succeeds { result.known.are_for(model, :long_rests) }
  claim if succeeds {
    every split in result.splits {
      split.fits(layers_of(model.job.rolls), model.job.max_stack_layers)
    }
  }

  claim if succeeds {
    every split in usual { result.splits.has(split) }
  }

  claim if succeeds {
    every own: Split {
      if is_own_split(model, own) { result.splits.has(own) }
    }
  }

  // These splits keep the rolls apart at every height, so the others have no new kind of stack.
  var tried = splits.candidates(model.job.roll_layers(), model.job.max_stack_layers)
  var known = Needs(model, :long_rests)
  known.simulate_all(model, tried)

  by_wait = own_heights.splits_from(model, edit known, model.waits()[0])
  for done, split in by_wait {
    invariant every earlier in 0..done { tried.has(by_wait[earlier]) }

    tried.push_unique(split)
  }

  Trial { splits: tried, known }
}

fn outcome_for(model: Model, room: Room, known: Needs, split: Split) -> Outcome {
  proved require known.are_for(model, :long_rests)
  proved require split.fits(layers_of(model.job.rolls), model.job.max_stack_layers)

  claim if result is :booked(chosen) { chosen.is_sound(model, room) }
  claim is_no_worse(result, model, room, known.tasks(model, split))

  tasks = known.tasks(model, split) else return :none_safe
  bookings = booking.book(room, model.waits(), tasks) else return :none_fits
  prove every index, booked in bookings {
    is_safe_rest(model, model.rolls_in(split.stacks[index]), booked.cut_start - booked.spread_end)
  } by {
    served_safely(model, model.rolls_in(split.stacks[index]), tasks[index], booked)
  }

  :booked(Schedule { split, tasks, bookings })
}

proof fn served_safely(model: Model, rolls: [Size], task: Task, booked: Booking) {
  require safety.is_need(model, rolls, task.need),
    safety.are_long_rests(model, rolls, task.long_rests)
  require booked.serves(task, model.waits())

  claim is_safe_rest(model, rolls, booked.cut_start - booked.spread_end)
}

fn Outcome.is_better_than(self, other: Outcome) -> Bool {
  claim if result { @is_as_good_as(other) } else { other.is_as_good_as(self) }

  match (self, other) {
    (:booked(mine), :booked(theirs)) => mine.is_better_than(theirs)
    (:booked(_), _) | (:none_fits, :none_safe) => true
    else => false
  }
}

fn Schedule.is_better_than(self, other: Schedule) -> Bool {
  claim if result {
    booking.finish(@bookings) <= booking.finish(other.bookings)
  } else {
    booking.finish(other.bookings) <= booking.finish(@bookings)
  }

  (finish, other_finish) = (booking.finish(@bookings), booking.finish(other.bookings))
  if finish != other_finish { return finish < other_finish }

  (stacks, others) = (@split.stacks, other.split.stacks)
  if stacks.size != others.size { return stacks.size < others.size }
  stacks.map(stack => stack.height()) > others.map(stack => stack.height())
}

spec fn Outcome.is_as_good_as(self, other: Outcome) -> Bool {
  match other {
    :booked(theirs) =>
      self is :booked(mine) and booking.finish(mine.bookings) <= booking.finish(theirs.bookings)
    :none_fits => self is not :none_safe
    :none_safe => true
  }
}
