// Books stacks on a room's tables, its one spreader and its one cutter.
//
// Times are in minutes from the midnight at which day 1 begins.
import ./room { Room, minutes_per_day }

// What a stack asks of the room. `need` is its shortest rest, and `long_rests` are the rising rests
// past the longest wait that wouldn't spoil it.
pub data Task { spread_minutes: Size, need: Int, long_rests: List<Int> = [] }

// Tables are counted from 0.
pub data Booking { table: Size, spread_start: Int, spread_end: Int, cut_start: Int, cut_end: Int }

pub fn Booking.rest(self) -> Int { @cut_start - @spread_end }

// When the last cut ends. Cuts can come out of order, so that needn't be the last stack's.
pub fn finish(bookings: [Booking]) -> Int {
  claim every booking in bookings { booking.cut_end <= result }
  claim bookings.is_empty() or any booking in bookings { booking.cut_end == result }

  bookings.map(booking => booking.cut_end).max() else 0
}

// The booking is on one of the room's tables, and nobody works before the start, while it's closed
// or on a day off.
spec fn Booking.fits(self, room: Room) -> Bool {
  @table < room.tables
    and (room.start else room.opens).minute <= @spread_start <= @spread_end <= @cut_start
    and @cut_end == @cut_start + room.cut_minutes
    and room.is_open_during(@spread_start, @spread_end)
    and room.is_open_during(@cut_start, @cut_end)
}

// The two never have the spreader, the cutter or a table at the same time.
spec fn Booking.makes_way_for(self, later: Booking) -> Bool {
  @spread_end <= later.spread_start
    and (@cut_end <= later.cut_start or later.cut_end <= @cut_start)
    and (@table != later.table or @cut_end <= later.spread_start)
}

pub spec fn is_workable(room: Room, bookings: [Booking]) -> Bool {
  every later, booking in bookings {
    booking.fits(room) and every earlier in 0..later { bookings[earlier].makes_way_for(booking) }
  }
}

pub spec fn Booking.serves(self, task: Task, waits: [Int]) -> Bool {
  @spread_end - @spread_start == task.spread_minutes
    and (waits.has(@cut_start - @spread_end) and @cut_start - @spread_end >= task.need
      or task.long_rests.has(@cut_start - @spread_end))
}

// The rest runs past the longest wait by no more than 24 h for each day off within it.
pub spec fn Booking.is_cut_in_time(self, room: Room, longest_wait: Int) -> Bool {
  @cut_start - @spread_end <= longest_wait + 1440 * room.whole_days_off(@spread_end, @cut_start)
}

// Books the tasks in order, each as early as it can be, with a rest that's one of the rising
// `waits`, or a long rest that the days off allow. Returns none if one of them can never fit the
// room's hours.
pub fn book(room: Room, waits: [Int], tasks: [Task]) -> List<Booking>? {
  require every wait in waits { wait > 0 }

  claim if result is some(booked) { is_workable(room, booked) }
  claim if result is some(booked) {
    booked.size == tasks.size and every index, task in tasks { booked[index].serves(task, waits) }
  }

  claim if result is some(booked) and waits.last() is some(longest) {
    every made in booked { made.is_cut_in_time(room, longest) }
  }

  var bookings = List<Booking>(), spreader_free = room.first_minute()

  // For each table that has been used, when its latest cut ends. A table's earlier cuts were over
  // before its latest stack was spread, so only these can be in the way of another.
  var cut_ends = List<Int>()
  for done, task in tasks {
    invariant bookings.size == done and is_workable(room, bookings)
    invariant every made in bookings {
      made.spread_end <= spreader_free
        and made.table < cut_ends.size
        and made.cut_end <= cut_ends[made.table]
        and (made.cut_end == cut_ends[made.table] or made.cut_end <= spreader_free)
    }

    booking = try earliest(room, waits, task, spreader_free, cut_ends)
    if booking.table < cut_ends.size {
      cut_ends[booking.table] = booking.cut_end
    } else {
      cut_ends.push(booking.cut_end)
    }

    spreader_free = booking.spread_end
    bookings.push(booking)
  }

  bookings
}

fn earliest(room: Room, waits: [Int], task: Task, spreader_free: Int, cut_ends: [Int]) -> Booking? {
  proved require every wait in waits { wait > 0 }
  proved require cut_ends.size <= room.tables, spreader_free >= (room.start else room.opens).minute

  claim if result is some(found) {
    found.fits(room) and found.serves(task, waits) and found.spread_start >= spreader_free
  }

  claim if result is some(found) and waits.last() is some(longest) {
    found.is_cut_in_time(room, longest)
  }

  claim if result is some(found) {
    found.table <= cut_ends.size
      and (found.table == cut_ends.size or cut_ends[found.table] <= found.spread_start)
      and every end in cut_ends {
        end <= found.cut_start or found.cut_end <= end - room.cut_minutes
      }
  }

  table_free = if cut_ends.size < room.tables { 0 } else { cut_ends.min() else panic("it's full") }

  // Once the room is empty and the days off are over, every day is the same, so one more of them
  // settles it.
  too_late =
    max(max(spreader_free, cut_ends.max() else 0), room.end_of_days_off()) + minutes_per_day

  // Long rests are left out if there aren't enough days off to come, since trying them is slow.
  longest_wait = waits.last() else panic("there's at least one wait")
  reach = longest_wait + room.days_off_between(spreader_free, too_late) * minutes_per_day
  rests = waits.filter(wait => wait >= task.need)
    + task.long_rests.filter(rest => longest_wait < rest <= reach)

  // For each rest, the earliest start that hasn't been ruled out. The soonest of those is tried
  // next, and of two that are equal, the one with the shorter rest.
  var starts = List.filled(rests.size, max(spreader_free, table_free))
  loop {
    invariant every start in starts { start >= spreader_free and start >= table_free }

    soonest = try starts.find_min_by(start => start)
    spread_start = starts[soonest]
    if spread_start >= too_late { return none }

    spread_end = spread_start + task.spread_minutes
    cut_start = spread_end + rests[soonest]
    var delay =
      max(room.delay_for(spread_start, task.spread_minutes), cut_delay(room, cut_ends, cut_start))
    if delay == 0 {
      delay = rest_delay(room, longest_wait, spread_end, cut_start)
    }

    if delay == 0 {
      table = cut_ends.find_where(end => end <= spread_start) else cut_ends.size
      cut_end = cut_start + room.cut_minutes
      return Booking { table, spread_start, spread_end, cut_start, cut_end }
    }

    starts[soonest] += delay
  }
}

// This is 0 if a cut can begin then. Otherwise none can begin for at least this long.
fn cut_delay(room: Room, cut_ends: [Int], start: Int) -> Int {
  clash = cut_ends.first_where(end => start < end < start + 2 * room.cut_minutes)
  if clash is some(end) { end - start } else { room.delay_for(start, room.cut_minutes) }
}

// This is 0 if a stack may rest from `start` to `end`. Otherwise the rest can't take in another day
// off until it ends on a later day.
fn rest_delay(room: Room, longest_wait: Int, start: Int, end: Int) -> Int {
  overrun = end - start - longest_wait
  if overrun <= room.days_off_between(start, end) * minutes_per_day { return 0 }
  minutes_per_day - end % minutes_per_day
}
