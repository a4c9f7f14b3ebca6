// Chooses the split that the room can finish soonest.
import parallel
import ./booking { Booking, Task }
import ./job { layers_of }
import ./model { Cut, Model }
import ./needs { Needs }
import ./own_heights { is_own_height, is_own_split, works_at }
import ./plan
import ./room { Room }
import ./safety
import ./split as splits { Split }

// There's a task and a booking for each of the split's stacks.
pub data Schedule { split: Split, tasks: List<Task>, bookings: List<Booking> }

pub type Outcome = booked(Schedule) | none_fits | none_safe

// What cutting each stack after its own rest gives.
pub fn Schedule.cuts(self, model: Model) -> List<Cut> {
  parallel.filled_by(@bookings.size, index => {
    rest_index = model.rests.find(@bookings[index].rest()) else panic("it's a rest that's tried")
    model.forecast_stack(@split.stacks[index], rest_index + 1)[rest_index]
  })
}

// Each ordered layer is in one stack. That stack is cut once, after a rest at which the simulation
// has it within tolerance, and the room can do all of that.
pub spec fn Schedule.is_sound(self, model: Model, room: Room) -> Bool {
  @split.fits(layers_of(model.job.rolls), model.job.max_stack_layers)
    and needs.are_tasks_of(model, @split, @tasks)
    and booking.is_workable(room, @bookings)
    and @bookings.size == @split.stacks.size
    and every index, booked in @bookings {
      booked.serves(@tasks[index], model.waits())
        and booked.is_cut_in_time(room, model.job.longest_wait())
        and is_safe_rest(
          model,
          model.rolls_in(@split.stacks[index]),
          booked.cut_start - booked.spread_end,
        )
    }
}

spec fn is_safe_rest(model: Model, rolls: [Size], minutes: Int) -> Bool {
  if minutes <= model.job.longest_wait() {
    safety.is_safe_stack(model, rolls, minutes)
  } else {
    safety.holds_after(model, rolls, minutes)
  }
}

// If the split is safe then the outcome says that some split is, and if its tasks can be booked
// then the outcome is a schedule that's finished no later.
spec fn is_no_worse(outcome: Outcome, model: Model, room: Room, split: Split) -> Bool {
  every tasks: List<Task> {
    if needs.are_tasks_of(model, split, tasks) {
      outcome is not :none_safe
        and if booking.book(room, model.waits(), tasks) is some(bookings) {
          outcome is :booked(chosen) and booking.finish(chosen.bookings) <= booking.finish(bookings)
        }
    }
  }
}

pub fn choose(model: Model, room: Room) -> Outcome {
  claim if succeeds and result is :booked(chosen) { chosen.is_sound(model, room) }

  // No split that's tried without a schedule does better.
  spec usual = splits.candidates(model.job.roll_layers(), model.job.max_stack_layers)
  claim if succeeds {
    every split in usual { is_no_worse(result, model, room, split) }
  }

  claim if succeeds {
    every own: Split {
      if is_own_split(model, own) { is_no_worse(result, model, room, own) }
    }
  }

  // So the order is never finished later than with the stacks that are recommended without one.
  claim if succeeds and plan.recommend(model) returns recommended {
    is_no_worse(result, model, room, recommended.split)
  }

  var tried = splits.candidates(model.job.roll_layers(), model.job.max_stack_layers)

  // These splits keep the rolls apart at every height, so the others have no new kind of stack.
  var known = Needs(model, :long_rests)
  known.simulate_all(model, tried)
  by_wait = splits_by_wait(model, edit known)
  for done, split in by_wait {
    invariant every earlier in 0..done { tried.has(by_wait[earlier]) }

    tried.push_unique(split)
  }

  prove every own: Split {
    if is_own_split(model, own) { tried.has(own) }
  }

  var best: Outcome = :none_safe
  for done, split in tried {
    invariant if best is :booked(chosen) { chosen.is_sound(model, room) }
    invariant every earlier in 0..done { is_no_worse(best, model, room, tried[earlier]) }

    next = outcome_for(model, room, known, split)
    if next.is_better_than(best) { best = next }
  }

  best
}

fn outcome_for(model: Model, room: Room, known: Needs, split: Split) -> Outcome {
  proved require known.are_for(model, :long_rests)
  proved require split.fits(layers_of(model.job.rolls), model.job.max_stack_layers)

  claim if result is :booked(chosen) { chosen.is_sound(model, room) }
  claim is_no_worse(result, model, room, split)

  tasks = known.tasks(model, split) else return :none_safe
  bookings = booking.book(room, model.waits(), tasks) else return :none_fits
  prove every index, booked in bookings {
    is_safe_rest(model, model.rolls_in(split.stacks[index]), booked.cut_start - booked.spread_end)
  } by {
    served_safely(model, model.rolls_in(split.stacks[index]), tasks[index], booked)
  }

  :booked(Schedule { split, tasks, bookings })
}

proof fn served_safely(model: Model, rolls: [Size], task: Task, booked: Booking) {
  require safety.is_need(model, rolls, task.need),
    safety.are_long_rests(model, rolls, task.long_rests)
  require booked.serves(task, model.waits())

  claim is_safe_rest(model, rolls, booked.cut_start - booked.spread_end)
}

fn Outcome.is_better_than(self, other: Outcome) -> Bool {
  claim if result { @is_as_good_as(other) } else { other.is_as_good_as(self) }

  match (self, other) {
    (:booked(mine), :booked(theirs)) => mine.is_better_than(theirs)
    (:booked(_), _) | (:none_fits, :none_safe) => true
    else => false
  }
}

fn Schedule.is_better_than(self, other: Schedule) -> Bool {
  claim if result {
    booking.finish(@bookings) <= booking.finish(other.bookings)
  } else {
    booking.finish(other.bookings) <= booking.finish(@bookings)
  }

  (finish, other_finish) = (booking.finish(@bookings), booking.finish(other.bookings))
  if finish != other_finish { return finish < other_finish }

  (stacks, others) = (@split.stacks, other.split.stacks)
  if stacks.size != others.size { return stacks.size < others.size }
  stacks.map(stack => stack.height()) > others.map(stack => stack.height())
}

// There's an entry for each of the roll's height limits, from 1 up. Just those that work are met by
// the longest wait.
spec fn are_needs_of(roll_needs: [Int?], model: Model, roll: Int) -> Bool {
  0 <= roll < model.job.rolls.size
    and roll_needs.size == model.job.greatest_height(model.job.rolls[roll])
    and every height in 1..=roll_needs.size {
      is_met_by(roll_needs[height - 1], model.job.longest_wait()) == works_at(model, roll, height)
    }
}

fn is_met_by(need: Int?, wait: Int) -> Bool { need is some(minutes) and minutes <= wait }

// For each wait that all the rolls can meet, the rolls apart, each in the fewest stacks that do.
fn splits_by_wait(model: Model, edit known: Needs) -> List<Split> {
  proved require known.are_for(model, :long_rests)

  claim known.are_for(model, :long_rests)
  claim if succeeds {
    every split in result {
      split.fits(layers_of(model.job.rolls), model.job.max_stack_layers)
    }
  }

  claim if succeeds {
    every own: Split {
      if is_own_split(model, own) { result.has(own) }
    }
  }

  var by_roll = List<List<Int?>>()
  for done, roll in model.job.rolls {
    invariant by_roll.size == done
    invariant every index, roll_needs in by_roll { are_needs_of(roll_needs, model, index) }

    top = model.job.greatest_height(roll)
    by_roll.push(List.filled_by(top, below => longest_need(model, edit known, done, below + 1)))
  }

  var found = List<Split>()
  for done, wait in model.waits() {
    invariant every own: Split {
      if done == model.wait_count and is_own_split(model, own) { found.has(own) }
    }

    if ready_by(model, by_roll, wait) is some(split) { found.push_unique(split) }
  }

  found
}

// The wait that all of the roll's even stacks need, under this height limit.
fn longest_need(model: Model, edit known: Needs, roll: Size, height: Size) -> Int? {
  proved require known.are_for(model, :long_rests)

  claim known.are_for(model, :long_rests)
  claim if succeeds {
    is_met_by(result, model.job.longest_wait()) == works_at(model, roll, height)
  }

  known.of_all(model, own_heights.stacks_of(model, roll, height))
}

// The greatest limit that meets the wait gives a roll its fewest stacks.
fn ready_by(model: Model, by_roll: [List<Int?>], wait: Int) -> Split? {
  proved require by_roll.size == model.job.rolls.size
  proved require every roll, roll_needs in by_roll { are_needs_of(roll_needs, model, roll) }

  spec is_longest = wait == model.job.longest_wait()
  claim if result is some(split) {
    split.fits(layers_of(model.job.rolls), model.job.max_stack_layers)
  }

  claim every own: Split {
    if is_longest and is_own_split(model, own) { result == own }
  }

  var heights = List<Size>()
  for roll, roll_needs in by_roll {
    invariant heights.size == roll
    invariant every height in heights { 1 <= height <= model.job.max_stack_layers }
    invariant every done, height in heights {
      if is_longest { is_own_height(model, done, height) }
    }

    below = roll_needs.find_last_where(need => is_met_by(need, wait)) else {
      proof if is_longest { own_heights.needs_each_roll(model, roll) }
      return none
    }

    heights.push(below + 1)
  }

  whole = splits.apart(model.job.roll_layers(), heights)
  proof if is_longest { own_heights.is_the_only_one(model, heights, whole) }
  whole
}

spec fn Outcome.is_as_good_as(self, other: Outcome) -> Bool {
  match other {
    :booked(theirs) =>
      self is :booked(mine) and booking.finish(mine.bookings) <= booking.finish(theirs.bookings)
    :none_fits => self is not :none_safe
    :none_safe => true
  }
}
