// Books stacks on a room's tables, its one spreader and its one cutter.
//
// Times are in minutes from the midnight at which day 1 begins.
import ./room { Room, minutes_per_day }

// What a stack asks of the room. `need` is its shortest rest.
pub data Task { spread_minutes: Size, need: Int }

// Tables are counted from 0.
pub data Booking { table: Size, spread_start: Int, spread_end: Int, cut_start: Int, cut_end: Int }

pub fn Booking.rest(self) -> Int { @cut_start - @spread_end }

// When the last cut ends. Cuts can come out of order, so that needn't be the last stack's.
pub fn finish(bookings: [Booking]) -> Int { bookings.map(booking => booking.cut_end).max() else 0 }

// Books the tasks in order, each as early as it can be, with a rest that's one of the rising
// `waits`. Returns none if one of them can never fit the room's hours.
pub fn book(room: Room, waits: [Int], tasks: [Task]) -> List<Booking>? {
  var bookings = List<Booking>(), spreader_free = room.first_minute()

  // For each table that has been used, when its latest cut ends. A table's earlier cuts were over
  // before its latest stack was spread, so only these can be in the way of another.
  var cut_ends = List<Int>()
  for task in tasks {
    booking = try earliest(room, waits, task, spreader_free, cut_ends)
    if booking.table < cut_ends.size {
      cut_ends[booking.table] = booking.cut_end
    } else {
      cut_ends.push(booking.cut_end)
    }

    spreader_free = booking.spread_end
    bookings.push(booking)
  }

  bookings
}

fn earliest(room: Room, waits: [Int], task: Task, spreader_free: Int, cut_ends: [Int]) -> Booking? {
  // Once the room is empty every day is the same, so one more of them settles it.
  empty_from = max(spreader_free, cut_ends.max() else 0)
  for spread_start in spreader_free..empty_from + minutes_per_day {
    if not room.is_open_for(spread_start, task.spread_minutes) { continue }

    table = cut_ends.find_where(end => end <= spread_start) else cut_ends.size
    if table >= room.tables { continue }

    spread_end = spread_start + task.spread_minutes
    rest = waits.first_where(wait => {
      wait >= task.need and can_cut(room, cut_ends, spread_end + wait)
    }) else continue

    cut_start = spread_end + rest
    cut_end = cut_start + room.cut_minutes
    return Booking { table, spread_start, spread_end, cut_start, cut_end }
  }

  none
}

fn can_cut(room: Room, cut_ends: [Int], start: Int) -> Bool {
  room.is_open_for(start, room.cut_minutes)
    and cut_ends.all(end => end <= start or start + room.cut_minutes <= end - room.cut_minutes)
}
