// A slow model of the booking rules in NOTES.md, which shares no code with booking.stet.
import ./booking { Booking, Task }
import ./room { Room }

fn days_off(room: Room) -> List<Int> { room.days_off?.map(day => Int(day)) else [] }

fn is_open(room: Room, start: Int, end: Int) -> Bool {
  midnight = start / 1440 * 1440
  midnight + room.opens.minute <= start
    and end <= midnight + room.closes.minute
    and not days_off(room).has(midnight / 1440 + 1)
}

fn overlap(one: (Int, Int), other: (Int, Int)) -> Bool { max(one.0, other.0) < min(one.1, other.1) }

fn is_allowed(room: Room, booked: [Booking], next: Booking) -> Bool {
  is_open(room, next.spread_start, next.spread_end)
    and is_open(room, next.cut_start, next.cut_end)
    and not booked.any(other => {
      overlap((other.spread_start, other.spread_end), (next.spread_start, next.spread_end))
        or overlap((other.cut_start, other.cut_end), (next.cut_start, next.cut_end))
        or (other.table == next.table
          and overlap((other.spread_start, other.cut_end), (next.spread_start, next.cut_end)))
    })
}

// The day's hours are checked elsewhere, so neither end of the rest is on a day off.
fn may_rest(room: Room, waits: [Int], task: Task, next: Booking) -> Bool {
  rest = next.cut_start - next.spread_end
  if waits.has(rest) { return rest >= task.need }

  off = days_off(room).count(day => next.spread_end <= (day - 1) * 1440 < next.cut_start)
  rest <= waits[waits.size - 1] + 24 * 60 * off
}

// Tries every minute, table and rest, until three days after the last cut and the last day off.
fn first_allowed(room: Room, waits: [Int], booked: [Booking], task: Task) -> Booking? {
  from = booked.last()?.spread_end else (room.start else room.opens).minute
  rests = waits + task.long_rests
  ends = booked.map(other => other.cut_end) + days_off(room).map(day => day * 1440)
  for spread_start in from..(ends.max() else 0) + 3 * 1440 {
    spread_end = spread_start + task.spread_minutes
    if not is_open(room, spread_start, spread_end) { continue }
    for table in 0..room.tables {
      for wait in rests {
        cut_start = spread_end + wait
        cut_end = cut_start + room.cut_minutes
        next = Booking { table, spread_start, spread_end, cut_start, cut_end }
        if is_allowed(room, booked, next) and may_rest(room, waits, task, next) { return next }
      }
    }
  }

  none
}

pub fn booked_by_hand(room: Room, waits: [Int], tasks: [Task]) -> List<Booking>? {
  var booked = List<Booking>()
  for task in tasks { booked.push(try first_allowed(room, waits, booked, task)) }
  booked
}
