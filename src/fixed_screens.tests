// What the page shows of fixed items, and what people do with them there.
import test_tabs { css }
import server/scenarios
import ./fixtures {
  Crew, add_item, choose, drop_by_hand, empty_morning, fixed_at, log_lengths, mistimed, nine, piece,
  rows, set_clock, spot, ten, travel, travel_morning,
}
import ./main { play }

with scenarios

test "the running order shows a fixed item, and the filler that leads up to it" with test_tabs {
  play(() => {
    crew = travel_morning()
    for person in [crew.pat, crew.ann] {
      tab = person.open_tab("/hours/{nine}")
      expect rows(tab) == [
        "09:00:00 News 3:00", "09:03:00 Mayor 15:00", "09:18:00 Choir 10:00", "09:28:00 Song 1:30",
        "09:29:30 Filler 0:30", "09:30:00 Travel 2:00", "09:32:00 Phone-in 20:00",
        "09:52:00 Quiz 6:00", "09:58:00 Filler 2:00",
      ]
      expect tab.texts(css(".fixed-start")) == ["Fixed at 30:00"] and mistimed(tab) == []
    }
  })
}

test "a late item is marked in the plan, on air and in the log" with test_tabs {
  play(() => {
    crew = travel_morning()
    log_lengths(crew.pat, ["3:00"])
    add_item(crew.ann, nine, spot("15:00"))
    expect mistimed(crew.ann.open_tab("/hours/{nine}")) == ["Spot", "3:00 late"]
    for ran in ["27:30", "0:30", "2:00"] {
      log_lengths(crew.pat, [ran])
      expect mistimed(crew.ann.open_tab("/hours/{nine}"))
        == ["Spot", "15:30 late", "Travel", "1:00 late"]
    }
  })
}

test "the form for a new item gives each refusal, or how late the item would be" with test_tabs {
  play(() => {
    crew = travel_morning()
    set_clock(crew.ann, 12 * 60)
    log_lengths(crew.pat, ["3:00"])
    tab = crew.ann.open_tab("/hours/{nine}")
    tab.click("Add an item")
    tab.type("Title", "Spot")
    tab.type("Full length", "0:30")
    tab.type("Fixed start", "29:30")
    expect tab.texts(css("dialog .alert")) == ["Only an essential item can have a fixed start."]

    tab.type("Priority", "Essential")
    for (start, outlook) in [
      ("29:31", "That would overlap “Travel”, which is fixed at 30:00 and runs 2:00."),
      ("59:31", "That would run into the news. At 0:30 long, it has to start by 59:30."),
      ("11:59", "The clock is already past 11:59 in that hour."),
      ("29:30", "Fits in full. Leaves 2:00 of filler."),
      ("28:00", "Fits in full. Leaves 2:00 of filler."),
      ("25:00", "Fits in full. Shortens “Choir”. Drops “Song”, “Quiz”. Leaves 11:30 of filler."),
      ("15:00", "Fits in full, 3:00 late. Leaves 2:00 of filler."),
    ] {
      tab.type("Fixed start", start)
      expect tab.texts(css("dialog .alert")) == [outlook]
    }

    tab.click("Add to the hour")
    expect rows(tab)[2] == "09:18:00 Spot 0:30"
  })
}

test "a fault in the fixed start is given before the news being too near" with test_tabs {
  play(() => {
    ann = empty_morning().ann
    set_clock(ann, 59 * 60)
    tab = ann.open_tab("/hours/{nine}")
    tab.click("Add an item")
    tab.type("Title", "Spot")
    tab.type("Full length", "2:00")
    expect tab.texts(css("dialog .alert")) == ["It's too late for that. The news is in 1:00."]
    tab.type("Fixed start", "58:00")
    expect tab.texts(css("dialog .alert")) == ["Only an essential item can have a fixed start."]

    tab.type("Priority", "Essential")
    is_past = "The clock is already past 58:00 in that hour."
    expect tab.texts(css("dialog .alert")) == [is_past]
    entered = fixed_at("58:00", piece("Spot", :recording, :essential, "2:00"))
    expect add_item(ann, nine, entered) fails e and e.message == is_past
  })
}

test "the form names a fixed item that's late only if the new one makes it later" with test_tabs {
  play(() => {
    Crew { pat, ann, .. } = empty_morning()
    add_item(ann, nine, piece("Mayor", :live, :high, "15:00"))
    log_lengths(pat, ["3:00"])
    add_item(ann, nine, fixed_at("17:00", travel()))
    set_clock(ann, 10 * 60)
    tab = ann.open_tab("/hours/{nine}")
    expect mistimed(tab) == ["Travel", "1:00 late"]
    tab.click("Add an item")
    tab.type("Title", "Spot")
    tab.type("Full length", "0:30")
    expect tab.texts(css("dialog .alert")) == ["Fits in full. Leaves 39:30 of filler."]

    tab.type("Priority", "Essential")
    tab.type("Fixed start", "15:00")
    expect tab.texts(css("dialog .alert"))
      == ["Fits in full, 3:00 late. “Travel” would be 1:30 late. Leaves 39:30 of filler."]
  })
}

test "a producer changes a fixed start and removes it" with test_tabs {
  play(() => {
    tab = travel_morning().bo.open_tab("/hours/{nine}")
    choose(tab, "Travel", "Edit")
    expect tab.value("Fixed start") == "30:00"
    tab.type("Fixed start", "60:00")
    tab.click("Save")
    expect tab.has_text(css("dialog"), "from 0:01 to 59:59")
    tab.type("Fixed start", "18:00")
    tab.click("Save")
    expect rows(tab)[2] == "09:18:00 Travel 2:00"

    choose(tab, "Travel", "Edit")
    tab.type("Fixed start", "")
    tab.click("Save")
    expect rows(tab)[6] == "09:55:30 Travel 2:00" and tab.count(css(".fixed-start")) == 0
  })
}

test "each list gives the fixed start, and an hour where it's taken isn't offered" with test_tabs {
  address = each("/hours/{nine}", "/mine", "/dropped")
  play(() => {
    crew = travel_morning()
    drop_by_hand(crew.pat, "Travel")
    add_item(crew.ann, ten, spot("31:00"))
    tab = crew.bo.open_tab(address)
    expect tab.texts(css(".fixed-start")) == ["Fixed at 30:00"]
    tab.click("Place Travel later")
    expect tab.is_visible("2:00 · Essential priority · Fixed at 30:00")
    expect tab.texts(css(".openings strong")) == ["Mar 1, 11:00 · Morning Mix"]
  })
}
