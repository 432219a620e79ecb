expect Length.read("4:05") == Length { seconds: 245 }
expect minutes(0) == "0:00" and minutes(3600) == "60:00"

test "every length reads back as it's written" {
  for seconds in 1..=3600 {
    expect Length.read("{Length { seconds }}") == Length { seconds }
  }
}

test "anything else is refused" {
  text = each("", "45", "4:5", "4:60", "4:005", ":30", "-1:00", "0:00", "60:01", "1:02:03", "4.30")
  expect Length.read(text) is none
  expect Length.read("9223372036854775807:00") is none
}
