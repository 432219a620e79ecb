test "a recording runs only at its supplied lengths, and a live item at any" {
  (full, short) = (Length { seconds: 240 }, Length { seconds: 150 })
  tape = Details { title: "Tape", kind: :recording, priority: :low, full, short }
  expect [149, 150, 200, 240, 241].filter(seconds => tape.can_run(seconds)) == [150, 240]
  expect not Details { ..tape, short: none }.can_run(150)
  expect Details { ..tape, kind: :live }.can_run(each(1, 200, 3600))
}

test "a fixed start is from 0:01 to 59:59" {
  expect ["0:00", "0:01", "59:59", "60:00", "30"].map(text => FixedStart.read(text)?.seconds)
    == [none, 1, 3599, none, none]
}
