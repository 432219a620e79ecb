// Correcting a length in the log, and what that does to the item that's on air.
import calls { Seen }
import test_tabs { css }
import server/scenarios { TestClient, start, wait }
import ../fixtures {
  Crew, add_item, busy_morning, correct_line, empty_morning, fixed_at, item_named, length, lines_of,
  log_lengths, nine, piece, set_clock, sheet_of, starts, swap, travel,
}
import ../items
import ../main { play }

with scenarios

test "a correction replaces a recording that's on air only if that no longer fits" {
  play(() => {
    pat = busy_morning().pat
    log_lengths(pat, ["3:00", "4:20"])
    correct_line(pat, 1, "4:20", "42:00")
    expect lines_of(pat)[2..] == ["45:00 Choir 15:00"]
    correct_line(pat, 1, "42:00", "42:01")
    expect lines_of(pat)[2..] == ["45:01 Floods 10:00", "55:01 Filler 4:59"]
    expect item_named(pat, "Floods").status is :on_air
      and item_named(pat, "Choir").status is :dropped
  })
}

test "a live item stays on air when a correction means that the news will cut it off" {
  play(() => {
    crew = busy_morning()
    log_lengths(crew.pat, ["3:00", "22:00", "15:00", "10:00"])
    correct_line(crew.pat, 0, "3:00", "3:05")
    expect lines_of(crew.pat)[4..] == ["50:05 Floods 9:55"]
    expect crew.bo.send(
      Server.items.withdraw(Seen.of(item_named(crew.bo, "Floods").placed()))
    ) fails e and e.message == "That item is on air."

    // It gets its time back if the correction is undone.
    correct_line(crew.pat, 0, "3:05", "3:00")
    expect lines_of(crew.pat)[4..] == ["50:00 Floods 10:00"]
    correct_line(crew.pat, 0, "3:00", "3:05")
    log_lengths(crew.pat, ["9:55"])
    expect item_named(crew.bo, "Floods").status is :aired
  })
}

test "correcting the length that closed an hour opens its log again" with test_tabs {
  play(() => {
    crew = busy_morning()
    log_lengths(crew.pat, ["3:00"])
    wait(1h)
    pat = crew.pat.open_tab("/hours/{nine}")
    pat.click("Ran up to the news · 57:00")
    pat.click("Correct Mayor")
    pat.type("Length", "20:00")
    pat.click("Save")
    expect item_named(crew.ann, "Quiz").is_locked_after_hour and pat.is_visible("Log unfinished")

    // If filler really did take the rest of the hour, one press says so.
    wait(1s)
    pat.click("Ran up to the news · 37:00")
    expect item_named(crew.ann, "Quiz").may_move and pat.count(css(".studio")) == 0
  })
}

// ## With a fixed item on air

// At 09:20:10 the presenter logs the news, and then the mayor at this length.
fn after_mayor(ran: Str) -> TestClient {
  crew = empty_morning()
  add_item(crew.ann, nine, piece("Mayor", :live, :high, "17:00"))
  add_item(crew.bo, nine, piece("Choir", :recording, :normal, "8:00"))
  add_item(crew.bo, nine, travel())
  set_clock(crew.pat, length("20:10").seconds)
  log_lengths(crew.pat, ["3:00", ran])
  crew.pat
}

test "a fixed item that a typo put on air waits again once that's corrected" {
  play(() => {
    pat = after_mayor("27:10")
    expect item_named(pat, "Travel").status is :on_air
    correct_line(pat, 1, "27:10", "17:10")
    expect lines_of(pat)[2..]
      == ["20:10 Choir 8:00", "28:10 Filler 1:50", "30:00 Travel 2:00", "32:00 Filler 28:00"]
    expect item_named(pat, "Choir").status is :on_air
    expect item_named(pat, "Travel").status is :planned
  })
}

test "it stays on air if it still isn't early, or the clock has reached its start" {
  (clock, ran, line) = each(
    ("20:10", "27:00", "30:00 Travel 2:00"),
    ("20:10", "26:59", "29:59 Filler 0:01"),
    ("29:59", "26:55", "29:55 Filler 0:05"),
    ("30:00", "26:55", "29:55 Travel 2:00"),
    ("60:00", "17:10", "20:10 Travel 2:00"),
  )

  play(() => {
    pat = after_mayor("27:10")
    set_clock(pat, length(clock).seconds)
    correct_line(pat, 1, "27:10", ran)
    expect lines_of(pat)[2] == line
  })
}

test "one that was put on early by hand stays on air too" {
  play(() => {
    pat = after_mayor("17:10")
    swap(pat, :item(item_named(pat, "Travel").id), 120)
    correct_line(pat, 1, "17:10", "17:00")
    expect lines_of(pat)[2] == "20:00 Travel 2:00" and item_named(pat, "Travel").status is :on_air
  })
}

test "of two fixed items, the first stays on air until a correction would make it early" {
  play(() => {
    Crew { pat, ann, .. } = empty_morning()
    add_item(ann, nine, piece("Mayor", :live, :high, "17:00"))
    add_item(ann, nine, fixed_at("25:00", piece("Weather", :live, :essential, "1:00")))
    add_item(ann, nine, travel())
    set_clock(pat, length("20:10").seconds)
    log_lengths(pat, ["3:00", "27:10"])
    expect starts(pat) == "Weather 30:10, Travel 31:10, Filler 33:10"
    expect item_named(pat, "Weather").status is :on_air

    correct_line(pat, 1, "27:10", "22:00")
    expect starts(pat) == "Weather 25:00, Filler 26:00, Travel 30:00, Filler 32:00"
    expect item_named(pat, "Weather").status is :on_air

    correct_line(pat, 1, "22:00", "17:10")
    expect starts(pat) == "Filler 20:10, Weather 25:00, Filler 26:00, Travel 30:00, Filler 32:00"
    expect sheet_of(pat).cue.on_air.content is :filler
  })
}
