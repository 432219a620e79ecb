// What the studio shows while an hour goes out: its clocks, and what an overrun will cost.
import test_tabs { css }
import server/scenarios { becomes_true, start, wait }
import ../fixtures {
  actions_for, add_item, busy_morning, countdowns, log_lengths, mistimed, nine, rows, spot,
  travel_morning, wait_until,
}
import ../main { play }

with scenarios

test "the presenter sees what an overrun will cost, and ends it with one press" with test_tabs {
  play(() => {
    crew = busy_morning()
    log_lengths(crew.pat, ["3:00"])
    wait_until(crew.pat, "22:55")
    (pat, ann) = (crew.pat.open_tab("/hours/{nine}"), crew.ann.open_tab("/hours/{nine}"))
    expect countdowns(pat) == ["Still to run", "0:05", "To the news", "37:05"]
    expect pat.is_visible("From 09:03:00, planned to 09:23:00 · Next: Choir")
    expect ann.count(css(".studio button")) == 0
    expect actions_for(ann, "Mayor") == ["Copy to a later hour"]

    wait(2m + 35s)
    expect countdowns(pat) == ["Over by", "2:30", "To the news", "34:30"]
    expect ann.is_visible("If it ends now: Shortens “Quiz”. Leaves 1:30 of filler.")
    pat.click("Ended now · 22:30")
    expect becomes_true(5s, () => ann.texts(css(".studio h2")) == ["Choir"])
    expect rows(ann)[1..] == [
      "09:03:00 Mayor 22:30",
      "09:25:30 Choir 15:00",
      "09:40:30 Quiz 8:00",
      "09:48:30 Floods 10:00",
      "09:58:30 Filler 1:30",
    ]
  })
}

test "the studio says when it's the short version that has to be played" with test_tabs {
  play(() => {
    pat = busy_morning().pat
    log_lengths(pat, ["3:00", "26:00"])
    tab = pat.open_tab("/hours/{nine}")
    expect tab.texts(css(".studio .badge, .studio .primary"))
      == ["On air", "Short version", "Played short · 12:00"]
  })
}

test "the studio counts for recordings and filler too, and says what time won back restores"
    with test_tabs {
  play(() => {
    pat = busy_morning().pat
    log_lengths(pat, ["6:00"])
    wait_until(pat, "11:00")
    tab = pat.open_tab("/hours/{nine}")
    expect tab.attribute(css(".track div"), "style")?.contains("width: 25%") == true
    tab.type("It really ran", "5:00")
    expect tab.is_visible("At 5:00: Restores “Quiz”. Leaves 14:00 of filler.")
    tab.click("Log it")
    tab.close()

    wait_until(pat, "26:20")
    later = pat.open_tab("/hours/{nine}")
    expect countdowns(later)[..2] == ["Since it ended", "0:20"]
      and later.count(css(".overrun")) == 0
    later.click("Filler instead")
    expect countdowns(later)[..2] == ["Running for", "15:20"]
  })
}

// ## Beside a fixed item

test "“If it ends now” says how late a fixed item would be" with test_tabs {
  play(() => {
    pat = travel_morning().pat
    log_lengths(pat, ["3:00"])
    wait_until(pat, "31:00")
    tab = pat.open_tab("/hours/{nine}")
    expect countdowns(tab)
      == ["Over by", "13:00", "Overdue: Travel", "1:00", "To the news", "29:00"]
    expect tab.texts(css(".overrun")) == [
      "If it ends now: “Travel” would be 1:00 late. Drops “Choir”, “Quiz”. Leaves 5:30 of filler.",
    ]

    tab.click("Ended now · 28:00")
    expect tab.texts(css(".studio h2, .studio .badge"))
      == ["On air", "Fixed at 30:00", "1:00 late", "Travel"]
    expect rows(tab)[2] == "09:31:00 Travel 2:00" and mistimed(tab) == ["Travel", "1:00 late"]
  })
}

test "it says so too for an item that's within its length, once a fixed start has passed"
    with test_tabs {
  play(() => {
    crew = travel_morning()
    log_lengths(crew.pat, ["3:00"])
    add_item(crew.ann, nine, spot("15:00"))
    wait_until(crew.pat, "15:00")
    tab = crew.pat.open_tab("/hours/{nine}")
    expect countdowns(tab)[2..4] == ["To Spot", "0:00"] and tab.count(css(".overrun")) == 0
    wait(20s)
    expect countdowns(tab)[2..4] == ["To Travel", "14:40"]
    expect tab.is_visible("If it ends now: “Spot” would be 0:20 late. Leaves 4:40 of filler.")
  })
}
