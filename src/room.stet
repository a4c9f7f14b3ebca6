// The cutting room and its hours.
import json { Json }

pub const minutes_per_day = 1440

type Count = Int where 1 <= it <= 1000
pub type Day = Int where 1 <= it <= 366
type MinuteOfDay = Int where 0 <= it < minutes_per_day

// A time of day, from 00:00 to 23:59.
pub data ClockTime { minute: MinuteOfDay }

pub ClockTime is Shown {
  fn text(self) -> Text { "{(@minute / 60).zero_pad(2)}:{(@minute % 60).zero_pad(2)}" }
}

pub ClockTime is FromText {
  misfit = "must be a time from 00:00 to 23:59"

  fn read(text: Str) -> ClockTime? {
    (hour_digits, some(minute_digits)) = text.cut(':') else return none
    if hour_digits.size != 2 or minute_digits.size != 2 { return none }

    (hour, minute) = (try hour_digits.parse_digits(10), try minute_digits.parse_digits(10))
    if hour < 24 and minute < 60 { ClockTime { minute: Int(hour * 60 + minute) } } else { none }
  }
}

pub data Room {
  tables: Count,
  cut_minutes: Count,
  opens: ClockTime,
  closes: ClockTime,
  start: ClockTime? = none,
  days_off: Set<Day>? = none,
}
  where opens.minute < closes.minute, "opens has to be before closes",
    opens.minute <= (start else opens).minute < closes.minute,
    "start has to be at or after opens, and before closes"

pub Room is Json

// The rest of this file counts minutes from the midnight at which day 1 begins.

pub fn Room.first_minute(self) -> Int { (@start else @opens).minute }

pub fn day_of(minute: Int) -> Int { minute / minutes_per_day + 1 }

// The midnight from which every day is a working day.
pub fn Room.end_of_days_off(self) -> Int { (@days_off?.keys().max() else 0) * minutes_per_day }

// No stack can rest for longer than this, whenever it's spread. A rest can take in two days off
// only if the working days between them don't use up the longest wait.
pub fn Room.longest_rest(self, longest_wait: Int) -> Int {
  days = @days_off?.keys().sorted() else []
  var most_off = 0
  for first in 0..days.size {
    for last in first..days.size {
      off = last - first + 1
      working = days[last] - days[first] + 1 - off
      if working * minutes_per_day < longest_wait { most_off = max(most_off, off) }
    }
  }

  longest_wait + most_off * minutes_per_day
}

// How many days off come after the day of `start`, and before the day of `end`.
pub fn Room.days_off_between(self, start: Int, end: Int) -> Int {
  claim if start >= 0 and end >= 0 { result == @whole_days_off(start, end) }

  days = @days_off else return 0
  days.count(day => day_of(start) < day < day_of(end))
}

// The days off that lie wholly inside this time.
pub spec fn Room.whole_days_off(self, start: Int, end: Int) -> Int {
  days = @days_off else return 0
  days.count(day => start < (day - 1) * 1440 and day * 1440 <= end)
}

fn Room.is_off(self, day: Int) -> Bool {
  @days_off is some(days) and Day.of(day) is some(listed) and days.has(listed)
}

pub spec fn Room.is_open_during(self, start: Int, end: Int) -> Bool {
  midnight = start.floor_div(1440) * 1440
  midnight + @opens.minute <= start
    and end <= midnight + @closes.minute
    and if @days_off is some(days) {
      every day in days { midnight != (day - 1) * 1440 }
    }
}

// This is 0 if work that begins then lies within one working day's opening hours. Otherwise it
// can't begin for at least this long.
pub fn Room.delay_for(self, start: Int, minutes: Int) -> Int {
  require start >= 0

  claim result >= 0 and (result == 0) == @is_open_during(start, start + minutes)

  var day = day_of(start)
  if minutes > @closes.minute - start % minutes_per_day { day += 1 }
  while @is_off(day) { day += 1 }
  max((day - 1) * minutes_per_day + @opens.minute - start, 0)
}
