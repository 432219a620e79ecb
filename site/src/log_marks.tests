// No scene can make such a line, since the server now saves every cue.
test "a live item that was logged before cues were saved is short only at just that length" {
  (full, short) = (Length { seconds: 1200 }, Length { seconds: 600 })
  mayor = Details { title: "Mayor", kind: :live, priority: :high, full, short }
  ran = each(599, 600, 720, 1200)
  expect version_aired(mayor, none, ran) == (if ran == 600 { short } else { full })
}
