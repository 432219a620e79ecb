// What the hour's screen shows, and what a producer does there.
import test_tabs { css }
import server/scenarios { becomes_true, wait }
import ../share/details { ItemForm }
import ./fixtures {
  actions_for, add_item, busy_morning, choose, empty_morning, log_lengths, nine, piece, rows, ten,
  wait_until,
}
import ./items
import ./main { play }

with scenarios

test "an item that overbooks the hour changes everyone's running order" with test_tabs {
  play(() => {
    crew = busy_morning()
    (ann, bo) = (crew.ann.open_tab("/hours/{nine}"), crew.bo.open_tab("/hours/{nine}"))
    bo.click("Add an item")
    bo.type("Title", "Budget")
    bo.type("Full length", "2:00")
    expect bo.is_visible("Fits in full. Leaves no filler.")
    bo.type("Priority", "Low")
    bo.type("Full length", "13:30")
    expect bo.is_visible("Doesn't fit, so it would be dropped.")
    bo.type("Short version", "1:45")
    expect bo.is_visible("Fits as its short version. Leaves 0:15 of filler.")
    bo.type("Short version", "")
    bo.type("Priority", "High")
    expect bo.is_visible("Fits in full. Shortens “Choir”. Drops “Quiz”. Leaves 1:30 of filler.")
    bo.click("Add to the hour")

    expect becomes_true(5s, () => ann.texts(css(".dropped strong")) == ["Quiz"])
    expect rows(ann) == [
      "09:00:00 News 3:00",
      "09:03:00 Mayor 20:00",
      "09:23:00 Choir 12:00",
      "09:35:00 Floods 10:00",
      "09:45:00 Budget 13:30",
      "09:58:30 Filler 1:30",
    ]
    expect ann.texts(css(".line .priority")) == ["High", "Normal", "Essential", "High"]
    expect ann.count(css(".line .lit")) == 3 + 2 + 4 + 3
    expect ann.texts(css(".next-news time")) == ["10:00:00"]
    expect ann.texts(css(".line:has(.badge.warning) strong")) == ["Choir"]
  })
}

test "a mistake in a length is explained, and a lost reply adds the item once" with test_tabs {
  play(() => {
    tab = empty_morning().ann.open_tab("/hours/{ten}")
    tab.click("Add an item")
    tab.type("Title", "Bees")
    tab.type("Full length", "4")
    tab.click("Add to the hour")
    expect tab.is_visible("This must be minutes and seconds, from 0:01 to 60:00.")

    tab.type("Full length", "4:00")
    tab.type("Short version", "4:00")
    tab.click("Add to the hour")
    expect tab.is_visible("The short version has to be shorter than the full one.")

    tab.type("Short version", "2:30")
    tab.set_network(:lost_reply(1))
    tab.click("Add to the hour")
    wait(45s)
    expect rows(tab) == ["10:00:00 News 3:00", "10:03:00 Bees 4:00", "10:07:00 Filler 53:00"]
    expect tab.is_visible("Recording · 4:00 or 2:30 · Yours")
  })
}

test "a producer edits and withdraws their own items, and can only copy anyone else's"
    with test_tabs {
  play(() => {
    tab = busy_morning().ann.open_tab("/hours/{nine}")
    expect actions_for(tab, "Choir") == ["Copy to a later hour"]
    choose(tab, "Quiz", "Edit")
    tab.type("Full length", "11:15")
    tab.click("Save")
    expect rows(tab)[3..]
      == ["09:38:00 Quiz 11:15", "09:49:15 Floods 10:00", "09:59:15 Filler 0:45"]

    choose(tab, "Quiz", "Withdraw")
    tab.click("Withdraw it")
    expect rows(tab)[3..] == ["09:38:00 Floods 10:00", "09:48:00 Filler 12:00"]
  })
}

test "the clock face is drawn to scale, and its key adds up to the hour" with test_tabs {
  play(() => {
    pat = busy_morning().pat
    log_lengths(pat, ["3:00", "22:30"])
    wait_until(pat, "30:00")
    tab = pat.open_tab("/hours/{nine}")
    expect tab.texts(css(".key dt, .key dd")).join(" ")
      == "News 3:00 In full 10:00 Aired 22:30 Shortened 8:00 On air 15:00 Filler 1:30 Total 60:00"
    expect tab.attribute(css(".arc.use-shortened"), "stroke-dasharray") == "480 3600"
    expect tab.attribute(css(".arc.use-shortened"), "stroke-dashoffset") == "-2430.5"
    expect tab.attribute(css(".hand"), "transform") == "rotate(180)"
    expect tab.texts(css(".dial .time")) == ["09:30:00"]
  })
}

// ## Notes

test "a producer's note reaches the presenter, and not another producer" with test_tabs {
  play(() => {
    crew = busy_morning()
    ann = crew.ann.open_tab("/hours/{nine}")
    choose(ann, "Mayor", "Edit")
    ann.type("Note for the presenter", "She's on line 2.")
    ann.click("Save")
    expect ann.texts(css(".note")) == ["She's on line 2."]

    log_lengths(crew.pat, ["3:00"])
    expect crew.pat.open_tab("/hours/{nine}").texts(css(".cue")) == ["She's on line 2."]
    expect not crew.bo.open_tab("/hours/{nine}").screen().contains("line 2")
  })
}

test "a presenter with no mouse can read the end of a long note before its item is on air"
    with test_tabs {
  play(() => {
    crew = empty_morning()
    note = "Ask about the bees. ".repeat(20) + "Ring her on 555 0100."
    guest = ItemForm { details: piece("Guest", :live, :high, "5:00"), note }
    _ = crew.ann.send(Server.items.add(ten, guest))
    tab = crew.pat.open_tab("/hours/{ten}")
    tab.resize(1100, 400)
    two_lines = tab.bounding_box(css(".note")).height
    tab.press_in("Move Guest", "tab")
    tab.press("enter")
    expect tab.texts(css(".note")) == [note]
    expect tab.bounding_box(css(".note")).height >= 3.0 * two_lines
  })
}

// ## Every control

// A tip that's inside a link only says what the link's own screen does.
test "the keyboard can reach every tooltip" with test_tabs {
  address = each("/", "/hours/{nine}", "/hours/{ten}", "/mine", "/dropped")
  play(() => {
    pat = busy_morning().pat
    guest = ItemForm { details: piece("Guest", :live, :low, "50:00"), note: "On line 2" }
    for hour in [nine, ten] { _ = pat.send(Server.items.add(hour, guest)) }
    add_item(pat, nine, piece("Weather", :live, :essential, "1:00"))
    log_lengths(pat, ["3:00"])
    wait(1h)
    tab = pat.open_tab(address)
    expect tab.texts(css("[data-tip]:not(a, a *, button, [tabindex='0'])")) == []
  })
}

test "no run of clicks breaks the hour's screen" with test_tabs {
  set_time_limit(3m)
  play(() => {
    crew = busy_morning()
    log_lengths(crew.pat, ["3:00", "30:00"])
    person = if each(true, false) { crew.pat } else { crew.ann }
    person.open_tab("/hours/{nine}").run_random_steps(60)
  })
}
