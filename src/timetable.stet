// Puts a schedule into words.
import printf
import ./advice
import ./booking
import ./durations { duration }
import ./model { Model }
import ./room { ClockTime, day_of, minutes_per_day }
import ./schedule { Schedule }
import ./warnings

pub const none_fits = "No schedule fits the room's hours.\n"

pub fn text(model: Model, chosen: Schedule) -> Text {
  var lines: List<Text> = [headline(chosen)]
  for index in 0..chosen.bookings.size { lines.push(stack_line(model, chosen, index)) }
  lines.append(warnings.for_job(model, rests_by_roll(model, chosen)))

  // The lines have names in them, which could hold control characters.
  lines.map(line => "{printf.replace_control_chars(line)}\n").join("")
}

fn headline(chosen: Schedule) -> Text {
  stacks = chosen.bookings.size.with_noun("stack", "stacks")
  "Schedule: {stacks}, all cut by {day_and_time(booking.finish(chosen.bookings))}"
}

fn stack_line(model: Model, chosen: Schedule, index: Size) -> Text {
  booked = chosen.bookings[index]
  contents = advice.contents(model, chosen.split.stacks[index])
  "Stack {index + 1}, table {booked.table + 1}: {contents}. "
    + "Spread {day_and_time(booked.spread_start)} to {time_of_day(booked.spread_end)}, "
    + "rest {duration(booked.rest())} (needs {duration(chosen.tasks[index].need)}), "
    + "cut {day_and_time(booked.cut_start)} to {time_of_day(booked.cut_end)}."
}

fn day_and_time(minute: Int) -> Text { "day {day_of(minute)} {time_of_day(minute)}" }
fn time_of_day(minute: Int) -> ClockTime { ClockTime { minute: minute % minutes_per_day } }

// The different rests of each roll's stacks, shortest first.
fn rests_by_roll(model: Model, chosen: Schedule) -> List<List<Int>> {
  var rests = List.filled(model.job.rolls.size, Set<Int>())
  for index, stack in chosen.split.stacks {
    for roll in model.layer_rolls[stack.start..stack.end] {
      rests[roll].add(chosen.bookings[index].rest())
    }
  }

  rests.map(different => different.keys().sorted())
}
