// What a correction does to a fixed item that's on air.
import server/scenarios { TestClient }
import ./fixtures {
  add_item, correct_line, empty_morning, fixed_at, item_named, length, lines_of, log_lengths, nine,
  piece, set_clock, swap,
}
import ./main { play }

with scenarios

// At 09:20:10 the presenter logs the news, and then the mayor at this length.
fn after_mayor(ran: Str) -> TestClient {
  crew = empty_morning()
  add_item(crew.ann, nine, piece("Mayor", :live, :high, "17:00"))
  add_item(crew.bo, nine, piece("Choir", :recording, :normal, "8:00"))
  add_item(crew.bo, nine, fixed_at("30:00", piece("Travel", :live, :essential, "2:00")))
  set_clock(crew.pat, length("20:10").seconds)
  log_lengths(crew.pat, ["3:00", ran])
  crew.pat
}

test "a fixed item that a typo put on air waits again once that's corrected" {
  play(() => {
    pat = after_mayor("27:10")
    expect item_named(pat, "Travel").status is :on_air
    correct_line(pat, 1, "27:10", "17:10")
    expect lines_of(pat)[2..]
      == ["20:10 Choir 8:00", "28:10 Filler 1:50", "30:00 Travel 2:00", "32:00 Filler 28:00"]
    expect item_named(pat, "Choir").status is :on_air
    expect item_named(pat, "Travel").status is :planned
  })
}

test "it stays on air if it still isn't early, or the clock has reached its start" {
  (clock, ran, line) = each(
    ("20:10", "27:00", "30:00 Travel 2:00"),
    ("20:10", "26:59", "29:59 Filler 0:01"),
    ("29:59", "26:55", "29:55 Filler 0:05"),
    ("30:00", "26:55", "29:55 Travel 2:00"),
    ("60:00", "17:10", "20:10 Travel 2:00"),
  )

  play(() => {
    pat = after_mayor("27:10")
    set_clock(pat, length(clock).seconds)
    correct_line(pat, 1, "27:10", ran)
    expect lines_of(pat)[2] == line
  })
}

test "one that was put on early by hand stays on air too" {
  play(() => {
    pat = after_mayor("17:10")
    swap(pat, :item(item_named(pat, "Travel").id), 120)
    correct_line(pat, 1, "17:10", "17:00")
    expect lines_of(pat)[2] == "20:00 Travel 2:00" and item_named(pat, "Travel").status is :on_air
  })
}
