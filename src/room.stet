// The cutting room and its hours.
import json { Json }

pub const minutes_per_day = 1440

type Count = Int where 1 <= it <= 1000
type MinuteOfDay = Int where 0 <= it < minutes_per_day

// A time of day, from 00:00 to 23:59.
pub data ClockTime { minute: MinuteOfDay }

pub ClockTime is Shown {
  fn text(self) -> Text { "{(@minute / 60).zero_pad(2)}:{(@minute % 60).zero_pad(2)}" }
}

pub ClockTime is FromText {
  misfit = "must be a time from 00:00 to 23:59"

  fn read(text: Str) -> ClockTime? {
    (hour_digits, some(minute_digits)) = text.cut(':') else return none
    if hour_digits.size != 2 or minute_digits.size != 2 { return none }

    (hour, minute) = (try hour_digits.parse_digits(10), try minute_digits.parse_digits(10))
    if hour < 24 and minute < 60 { ClockTime { minute: Int(hour * 60 + minute) } } else { none }
  }
}

pub data Room {
  tables: Count,
  cut_minutes: Count,
  opens: ClockTime,
  closes: ClockTime,
  start: ClockTime? = none,
}
  where opens.minute < closes.minute, "opens has to be before closes",
    opens.minute <= (start else opens).minute < closes.minute,
    "start has to be at or after opens, and before closes"

pub Room is Json

// The rest of this file counts minutes from the midnight at which day 1 begins.

pub fn Room.first_minute(self) -> Int { (@start else @opens).minute }

pub spec fn Room.is_open_during(self, start: Int, end: Int) -> Bool {
  midnight = start.floor_div(1440) * 1440
  midnight + @opens.minute <= start and end <= midnight + @closes.minute
}

// This is 0 if work that begins then lies within one day's opening hours. Otherwise it's the time
// until the room next opens.
pub fn Room.delay_for(self, start: Int, minutes: Int) -> Int {
  require start >= 0

  claim result >= 0 and (result == 0) == @is_open_during(start, start + minutes)

  of_day = start % minutes_per_day
  if of_day < @opens.minute { return @opens.minute - of_day }
  if minutes <= @closes.minute - of_day { 0 } else { minutes_per_day - of_day + @opens.minute }
}
