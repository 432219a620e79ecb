test "the last hour of the day ends at midnight" {
  late = HourTime { id: 82_800, date: time.date(Moment.epoch()), of_day: 23 }
  expect [0, 3599, 3600].map(offset => late.clock_text(offset))
    == ["23:00:00", "23:59:59", "00:00:00"]
}
