test "a time reads back as it's written" {
  for minute in 0..minutes_per_day {
    time = ClockTime { minute }
    expect json.decode<ClockTime>("\"{time}\"") == time
  }

  expect "{ClockTime { minute: 545 }}" == "09:05"
}
