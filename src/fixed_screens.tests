// What the page shows of fixed items, and what people do with them there.
import test_tabs { BrowserTab, css }
import server/scenarios { wait }
import ./arranging
import ./fixtures {
  add_item, choose, countdowns, drop_by_hand, item_named, lines_of, log_lengths, move_by_keys, nine,
  rows, set_clock, spot, ten, travel_morning, wait_until,
}
import ./main { play }

with scenarios

// Returns each fixed item that's shown as late or early, and then by how much.
fn mistimed(tab: BrowserTab) -> List<Text> {
  tab.texts(css(".line:has(.mistimed) :is(strong, .mistimed)"))
}

test "the running order shows a fixed item, and the filler that leads up to it" with test_tabs {
  play(() => {
    crew = travel_morning()
    for person in [crew.pat, crew.ann] {
      tab = person.open_tab("/hours/{nine}")
      expect rows(tab) == [
        "09:00:00 News 3:00", "09:03:00 Mayor 15:00", "09:18:00 Choir 10:00", "09:28:00 Song 1:30",
        "09:29:30 Filler 0:30", "09:30:00 Travel 2:00", "09:32:00 Phone-in 20:00",
        "09:52:00 Quiz 6:00", "09:58:00 Filler 2:00",
      ]
      expect tab.texts(css(".fixed-start")) == ["Fixed at 30:00"] and mistimed(tab) == []
    }
  })
}

test "a fixed item can't be dragged, and other items can be dragged past it" with test_tabs {
  play(() => {
    pat = travel_morning().pat
    tab = pat.open_tab("/hours/{nine}")
    move_by_keys(tab, "Quiz", ["up", "up"])
    expect rows(tab)[5..8]
      == ["09:30:00 Travel 2:00", "09:32:00 Quiz 6:00", "09:38:00 Phone-in 20:00"]

    move_by_keys(tab, "Song", ["down", "down"])
    expect rows(tab)[3..7] == [
      "09:28:00 Filler 2:00",
      "09:30:00 Travel 2:00",
      "09:32:00 Quiz 6:00",
      "09:38:00 Song 1:30",
    ]

    move_by_keys(tab, "Song", ["up", "up"])
    expect rows(tab)[3..7] == [
      "09:28:00 Song 1:30",
      "09:29:30 Filler 0:30",
      "09:30:00 Travel 2:00",
      "09:32:00 Quiz 6:00",
    ]

    expect tab.is_visible("Move Song") and not tab.is_visible("Move Travel")
    (song, travel) = (item_named(pat, "Song").id, item_named(pat, "Travel").id)
    expect pat.send(Server.arranging.reorder(nine, travel, song)) fails e
      and e.message == "That item has a fixed start, so it can't be dragged."
    expect pat.send(Server.arranging.reorder(nine, song, travel)) fails e
      and e.message == "The order has just changed. Try again."
  })
}

test "a late item is marked in the plan, on air and in the log" with test_tabs {
  play(() => {
    crew = travel_morning()
    log_lengths(crew.pat, ["3:00"])
    add_item(crew.ann, nine, spot("15:00"))
    expect mistimed(crew.ann.open_tab("/hours/{nine}")) == ["Spot", "3:00 late"]
    for ran in ["27:30", "0:30", "2:00"] {
      log_lengths(crew.pat, [ran])
      expect mistimed(crew.ann.open_tab("/hours/{nine}"))
        == ["Spot", "15:30 late", "Travel", "1:00 late"]
    }
  })
}

test "the form for a new item gives each refusal, or how late the item would be" with test_tabs {
  play(() => {
    crew = travel_morning()
    set_clock(crew.ann, 12 * 60)
    log_lengths(crew.pat, ["3:00"])
    tab = crew.ann.open_tab("/hours/{nine}")
    tab.click("Add an item")
    tab.type("Title", "Spot")
    tab.type("Full length", "0:30")
    tab.type("Fixed start", "29:30")
    expect tab.texts(css("dialog .alert")) == ["Only an essential item can have a fixed start."]

    tab.type("Priority", "Essential")
    for (start, outlook) in [
      ("29:31", "That would overlap “Travel”, which is fixed at 30:00 and runs 2:00."),
      ("59:31", "That would run into the news. At 0:30 long, it has to start by 59:30."),
      ("11:59", "The clock is already past 11:59 in that hour."),
      ("29:30", "Fits in full. Leaves 2:00 of filler."),
      ("28:00", "Fits in full. Leaves 2:00 of filler."),
      ("25:00", "Fits in full. Shortens “Choir”. Drops “Song”, “Quiz”. Leaves 11:30 of filler."),
      ("15:00", "Fits in full, 3:00 late. Leaves 2:00 of filler."),
    ] {
      tab.type("Fixed start", start)
      expect tab.texts(css("dialog .alert")) == [outlook]
    }

    tab.click("Add to the hour")
    expect rows(tab)[2] == "09:18:00 Spot 0:30"
  })
}

test "a producer changes a fixed start and removes it" with test_tabs {
  play(() => {
    tab = travel_morning().bo.open_tab("/hours/{nine}")
    choose(tab, "Travel", "Edit")
    expect tab.value("Fixed start") == "30:00"
    tab.type("Fixed start", "60:00")
    tab.click("Save")
    expect tab.has_text(css("dialog"), "from 0:01 to 59:59")
    tab.type("Fixed start", "18:00")
    tab.click("Save")
    expect rows(tab)[2] == "09:18:00 Travel 2:00"

    choose(tab, "Travel", "Edit")
    tab.type("Fixed start", "")
    tab.click("Save")
    expect rows(tab)[6] == "09:55:30 Travel 2:00" and tab.count(css(".fixed-start")) == 0
  })
}

test "each list gives the fixed start, and an hour where it's taken isn't offered" with test_tabs {
  address = each("/hours/{nine}", "/mine", "/dropped")
  play(() => {
    crew = travel_morning()
    drop_by_hand(crew.pat, "Travel")
    add_item(crew.ann, ten, spot("31:00"))
    tab = crew.bo.open_tab(address)
    expect tab.texts(css(".fixed-start")) == ["Fixed at 30:00"]
    tab.click("Place Travel later")
    expect tab.is_visible("2:00 · Essential priority · Fixed at 30:00")
    expect tab.texts(css(".openings strong")) == ["Mar 1, 11:00 · Morning Mix"]
  })
}

// ## In the studio

const up_to_song = ["3:00", "15:00", "10:00", "1:30"]

test "“If it ends now” says how late a fixed item would be" with test_tabs {
  play(() => {
    pat = travel_morning().pat
    log_lengths(pat, ["3:00"])
    wait_until(pat, "31:00")
    tab = pat.open_tab("/hours/{nine}")
    expect countdowns(tab)
      == ["Over by", "13:00", "Overdue: Travel", "1:00", "To the news", "29:00"]
    expect tab.texts(css(".overrun")) == [
      "If it ends now: “Travel” would be 1:00 late. Drops “Choir”, “Quiz”. Leaves 5:30 of filler.",
    ]

    tab.click("Ended now · 28:00")
    expect tab.texts(css(".studio h2, .studio .badge"))
      == ["On air", "Fixed at 30:00", "1:00 late", "Travel"]
    expect rows(tab)[2] == "09:31:00 Travel 2:00" and mistimed(tab) == ["Travel", "1:00 late"]
  })
}

test "it says so too for an item that's within its length, once a fixed start has passed"
    with test_tabs {
  play(() => {
    crew = travel_morning()
    log_lengths(crew.pat, ["3:00"])
    add_item(crew.ann, nine, spot("15:00"))
    wait_until(crew.pat, "15:00")
    tab = crew.pat.open_tab("/hours/{nine}")
    expect countdowns(tab)[2..4] == ["To Spot", "0:00"] and tab.count(css(".overrun")) == 0
    wait(20s)
    expect countdowns(tab)[2..4] == ["To Travel", "14:40"]
    expect tab.is_visible("If it ends now: “Spot” would be 0:20 late. Leaves 4:40 of filler.")
  })
}

test "one press ends the filler at a fixed start that has passed, and puts the item on"
    with test_tabs {
  play(() => {
    pat = travel_morning().pat
    log_lengths(pat, up_to_song)
    wait_until(pat, "29:30")
    tab = pat.open_tab("/hours/{nine}")
    expect tab.texts(css(".studio h2")) == ["Filler"]
    expect countdowns(tab) == ["Running for", "0:00", "To Travel", "0:30", "To the news", "30:30"]
    tab.close()

    wait_until(pat, "30:10")
    later = pat.open_tab("/hours/{nine}")
    expect rows(later)[4..6] == ["09:29:30 Filler 0:40", "09:30:10 Travel 2:00"]
    later.click("Start “Travel” at 30:00")
    expect rows(later)[4..6] == ["09:29:30 Filler 0:30", "09:30:00 Travel 2:00"]
    expect later.texts(css(".studio h2")) == ["Travel"] and later.count(css(".mistimed")) == 0
    expect countdowns(later) == ["Still to run", "1:50", "To the news", "29:50"]
  })
}

test "that press asks first while the fixed start is still some way off" with test_tabs {
  play(() => {
    pat = travel_morning().pat
    log_lengths(pat, up_to_song)
    wait_until(pat, "29:40")
    tab = pat.open_tab("/hours/{nine}")
    tab.click("Start “Travel” at 30:00")
    expect tab.has_text(css("dialog"), "That ends at 09:30:00")
    tab.click("Log it early")
    expect tab.texts(css(".studio h2")) == ["Travel"]
  })
}

test "it still works once the filler has run the item out of time, and after the hour"
    with test_tabs {
  clock = each(59 * 60 + 40, 65 * 60)
  play(() => {
    crew = travel_morning()
    add_item(crew.ann, nine, spot("59:30"))
    log_lengths(crew.pat, up_to_song + ["0:30", "2:00", "20:00", "6:00"])
    set_clock(crew.pat, clock)
    tab = crew.pat.open_tab("/hours/{nine}")
    tab.click("Start “Spot” at 59:30")
    tab.click("Played in full · 0:30")
    if clock < 3600 { tab.click("Log it early") }
    expect lines_of(crew.pat)[8..] == ["58:00 Filler 1:30", "59:30 Spot 0:30"]
    expect item_named(crew.pat, "Spot").status is :aired
  })
}

test "it isn't offered while the filler is holding up another item" with test_tabs {
  play(() => {
    pat = travel_morning().pat
    log_lengths(pat, ["3:00"])
    tab = pat.open_tab("/hours/{nine}")
    tab.click("Filler instead")
    expect tab.texts(css(".studio .primary")) == ["Ended now · 0:00"]
  })
}

// At 09:18 the choir has just gone on air.
fn studio_at_eighteen() -> BrowserTab {
  pat = travel_morning().pat
  set_clock(pat, 18 * 60)
  log_lengths(pat, ["3:00", "15:00"])
  pat.open_tab("/hours/{nine}")
}

test "the presenter is told how late an item will make a fixed one" with test_tabs {
  play(() => {
    tab = studio_at_eighteen()
    choose(tab, "Phone-in", "Play instead · 20:00")
    expect tab.texts(css("dialog p"))[0].ends_with("gone out. “Travel” will be 8:00 late.")
    tab.click("Play it")
    expect rows(tab)[2..] == [
      "09:18:00 Phone-in 20:00", "09:38:00 Travel 2:00", "09:40:00 Choir 10:00",
      "09:50:00 Song 1:30", "09:51:30 Quiz 6:00", "09:57:30 Filler 2:30",
    ]
    expect mistimed(tab) == ["Travel", "8:00 late"]
  })
}

test "and how early a fixed item will be, if they put it on" with test_tabs {
  play(() => {
    tab = studio_at_eighteen()
    choose(tab, "Travel", "Play instead · 2:00")
    expect tab.texts(css("dialog p"))[0].ends_with("gone out. It will be 12:00 early.")
    tab.click("Play it")
    expect rows(tab)[2..] == [
      "09:18:00 Travel 2:00", "09:20:00 Choir 10:00", "09:30:00 Song 1:30",
      "09:31:30 Phone-in 20:00", "09:51:30 Quiz 6:00", "09:57:30 Filler 2:30",
    ]
    expect mistimed(tab) == ["Travel", "12:00 early"]
  })
}

test "they're told too if the fixed item is the one that's replaced, or would be dropped"
    with test_tabs {
  (mayor, warning) = each(("28:00", "will be 21:00 late."), ("35:01", "will be dropped."))
  play(() => {
    pat = travel_morning().pat
    log_lengths(pat, ["3:00", mayor])
    tab = pat.open_tab("/hours/{nine}")
    choose(tab, "Phone-in", "Play instead · 20:00")
    expect tab.texts(css("dialog p"))[0].ends_with("gone out. “Travel” {warning}")
  })
}
