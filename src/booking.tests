import random
import ./diary { booked_by_hand }
import ./room { ClockTime, Day }
import ./samples { any_days_off, room_of }

const sample_waits: List<Int> = [5, 30, 60, 900, 1440]

// Gives each stack's table, and when its spreading and its cut begin.
fn booked(room: Room, tasks: [(Int, Int)]) -> List<(Int, Int, Int)>? {
  asked = tasks.map(((spread_minutes, need)) => Task { spread_minutes, need })
  bookings = try book(room, sample_waits, asked)
  bookings.map(booking => (Int(booking.table), booking.spread_start, booking.cut_start))
}

test "a stack rests longer than it needs if the room is closed, and cuts may come out of order" {
  expect booked(room_of(), [(10, 900), (6, 5)]) == [(0, 480, 1930), (1, 490, 501)]
}

test "a stack waits for a table, which it gets at the minute when a cut ends" {
  expect booked(room_of(tables: 1), [(10, 5), (10, 5)]) == [(0, 480, 495), (0, 525, 540)]
}

test "a cut may end just as another begins, or as the room closes" {
  expect booked(room_of(), [(10, 60), (25, 5)]) == [(0, 480, 550), (1, 490, 520)]
  expect booked(room_of(closes: "08:45"), [(10, 5)]) == [(0, 480, 495)]
}

test "spreading isn't carried over to the next day" {
  late = room_of(start: "16:50")
  expect booked(late, [(10, 5)]) == [(0, 1010, 1920)]
  expect booked(late, [(11, 5)]) == [(0, 1920, 1936)]
}

test "there's no booking if the spreading, the cut or the rest can never fit" {
  expect booked(room_of(), [(10, 5), (541, 5)]) is none
  expect booked(Room { ..room_of(), cut_minutes: 541 }, [(10, 5)]) is none
  expect booked(room_of(closes: "08:39"), [(10, 900)]) is none
}

test "neither spreading nor cutting is booked on a day off" {
  room = room_of(start: "16:50", days_off: [3, 2])
  expect booked(room, [(each(10, 11), 5)]) is some([(0, 4800, _)])
}

test "if day 1 is off, work begins when the room next opens, whatever the start" {
  last = each(1, 2, 366)
  room = room_of(start: "15:00", days_off: List.filled_by(last, at => Day(at + 1)))
  expect booked(room, [(10, 5)]) == [(0, last * 1440 + 480, last * 1440 + 495)]
}

// When a stack that needs 15 h is spread and cut, in hours, if the longest wait is 24 h.
fn with_long_rests(days_off: [Day], hours: [Int]) -> (Int, Int)? {
  task = Task { spread_minutes: 60, need: 900, long_rests: hours.map(rest => rest * 60) }
  [only] = try book(room_of(days_off: days_off), sample_waits, [task]) else {
    panic("there's one task")
  }

  (only.spread_start / 60, only.cut_start / 60)
}

test "a rest may run past the longest wait by 24 h for each day off within it, and no more" {
  expect with_long_rests([2, 3], [72]) == (8, 81)
  expect with_long_rests([2, 3], [73]) == (80, 105)

  // Day 9 is off too, but isn't within the rest.
  expect with_long_rests([2, 9], [48]) == (8, 57)
  expect with_long_rests([2, 9], [49]) == (56, 81)
}

test "a stack that only a long rest fits waits for the day off, however far away that is" {
  day = each(2, 5, 366)
  room = room_of(closes: "09:00", days_off: [Day(day)])
  task = Task { spread_minutes: 10, need: 900, long_rests: [2880] }
  expect book(room, [900, 1500], [task]) is some([only])
    and (only.spread_start, only.rest()) == ((day - 2) * 1440 + 480, 2880)
  expect book(room, [900, 1500], [task, task, task]) is none
}

fn any_room(edit rng: random.Rng) -> Room {
  opens = if rng.below(4) == 0 { 0 } else { rng.between(0, 900) }
  closes = if rng.below(4) == 0 { 1439 } else { opens + rng.between(1, 539) }
  Room {
    tables: rng.between(1, 4),
    cut_minutes: rng.between(1, if rng.below(2) == 0 { 20 } else { 300 }),
    opens: ClockTime { minute: opens },
    closes: ClockTime { minute: closes },
    start: ClockTime { minute: rng.between(opens, closes - 1) },
    days_off: if rng.below(3) == 0 { none } else { any_days_off(edit rng) },
  }
}

test "the bookings are those that trying every minute, table and rest gives" (seed: u32) {
  set_time_limit(120s)
  var rng = random.new(seed), tasks = List<Task>()
  room = any_room(edit rng)
  waits: List<Int> = [5, 10, 45, 240, 720, 1020, 1440, 2000][..rng.between(1, 8)]
  for _ in 0..rng.between(1, 8) {
    long_rests = [2040, 2400, 2880, 3300, 3840, 4320, 5760].filter(_ => rng.below(3) > 0)
    need = waits[rng.below(waits.size)]
    tasks.push(Task { spread_minutes: rng.between(1, 60), need, long_rests })
  }

  expect book(room, waits, tasks) == booked_by_hand(room, waits, tasks)
}
