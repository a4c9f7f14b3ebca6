import ./samples { room_of }

test "a time reads back as it's written" {
  for minute in 0..minutes_per_day {
    time = ClockTime { minute }
    expect json.decode<ClockTime>("\"{time}\"") == time
  }

  expect "{ClockTime { minute: 545 }}" == "09:05"
}

test "a rest can't take in two weekends unless the longest wait is more than the week between" {
  room = room_of(days_off: [10, 9, 2, 3, 16, 17])
  expect [48, 120, 121].map(hours => room.longest_rest(hours * 60) / 60) == [96, 168, 217]
  expect room_of(days_off: []).longest_rest(60) == 60
}

test "no rest that the days off allow is longer than the longest rest" (is_off: [Bool; 10]) {
  days = List.filled_by(10, at => at + 1).filter(day => is_off[day - 1])
  wait = each(1, 24, 25, 48, 49, 100)
  longest = room_of(days_off: days.map(day => Day(day))).longest_rest(wait * 60)
  for start in 0..11 * 24 {
    for end in start..12 * 24 {
      off = days.count(day => start < (day - 1) * 24 and day * 24 <= end)
      if end - start <= wait + 24 * off { expect (end - start) * 60 <= longest }
    }
  }
}
