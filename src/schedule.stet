// Chooses the split that the room can finish soonest.
import parallel
import ./booking { Booking, Task }
import ./model { Cut, Model }
import ./needs { Needs }
import ./room { Room }
import ./split as splits { Split, Stack }

// There's a task and a booking for each of the split's stacks.
pub data Schedule { split: Split, tasks: List<Task>, bookings: List<Booking> }

pub type Outcome = booked(Schedule) | none_fits | none_safe

pub fn choose(model: Model, room: Room) -> Outcome {
  roll_layers = model.job.rolls.map(roll => Size(roll.layers))
  var tried = splits.candidates(roll_layers, model.job.max_stack_layers)

  // These splits keep the rolls apart at every height, so the others have no new kind of stack.
  known = Needs(model, tried)
  for split in splits_by_wait(model, known) { tried.push_unique(split) }

  var best: Outcome = :none_safe
  for split in tried {
    tasks = known.tasks(model, split) else continue
    if best is :none_safe { best = :none_fits }

    bookings = booking.book(room, model.waits, tasks) else continue
    next = Schedule { split, tasks, bookings }
    if best is :booked(other) and not next.is_better_than(other) { continue }
    best = :booked(next)
  }

  best
}

// What cutting each stack after its own rest gives.
pub fn Schedule.cuts(self, model: Model) -> List<Cut> {
  parallel.filled_by(@bookings.size, index => {
    wait = model.waits.find(@bookings[index].rest()) else panic("a rest is a wait that's tried")
    model.forecast_stack(@split.stacks[index])[wait]
  })
}

fn Schedule.is_better_than(self, other: Schedule) -> Bool {
  (finish, other_finish) = (booking.finish(@bookings), booking.finish(other.bookings))
  if finish != other_finish { return finish < other_finish }

  (stacks, others) = (@split.stacks, other.split.stacks)
  if stacks.size != others.size { return stacks.size < others.size }
  stacks.map(stack => stack.height()) > others.map(stack => stack.height())
}

// A safe way to stack one roll by itself, with the longest need of those stacks.
data RollSplit { split: Split, need: Int }

// For each wait that all the rolls can meet, the rolls apart, each in the fewest stacks that do.
fn splits_by_wait(model: Model, known: Needs) -> List<Split> {
  var choices = List<List<RollSplit>>(), start = 0
  for roll in model.job.rolls {
    alone = splits.candidates([roll.layers], model.job.max_stack_layers)
    choices.push(alone.filter_map(split => {
      RollSplit { split, need: try longest_need(model, known, split, start) }
    }))

    start += roll.layers
  }

  var found = List<Split>()
  for wait in model.waits {
    if ready_by(choices, wait) is some(split) { found.push_unique(split) }
  }

  found
}

// The split is of one roll, whose first layer is the order's layer `start`.
fn longest_need(model: Model, known: Needs, split: Split, start: Size) -> Int? {
  var longest = 0
  for stack in split.stacks {
    need = try known.of(model, Stack { start: start + stack.start, end: start + stack.end })
    longest = max(longest, need)
  }

  longest
}

// Each roll's choices have the fewest stacks first.
fn ready_by(choices: [List<RollSplit>], wait: Int) -> Split? {
  var whole = Split.new()
  for of_roll in choices {
    fewest = try of_roll.first_where(choice => choice.need <= wait)
    whole.append(fewest.split)
  }

  whole
}
