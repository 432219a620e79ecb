// What the hour's screen shows, and what a producer does there.
import test_tabs { css }
import server/scenarios { becomes_true, wait }
import ./fixtures { busy_morning, choose, empty_morning, nine, rows, ten }
import ./main { play }

with scenarios

test "an item that overbooks the hour changes everyone's running order" with test_tabs {
  play(() => {
    crew = busy_morning()
    (ann, bo) = (crew.ann.open_tab("/hours/{nine}"), crew.bo.open_tab("/hours/{nine}"))
    bo.click("Add an item")
    bo.type("Title", "Budget")
    bo.type("Full length", "2:00")
    expect bo.is_visible("Fits in full. Leaves no filler.")
    bo.type("Priority", "Low")
    bo.type("Full length", "13:30")
    expect bo.is_visible("Doesn't fit, so it would be dropped.")
    bo.type("Short version", "1:45")
    expect bo.is_visible("Fits as its short version. Leaves 0:15 of filler.")
    bo.type("Short version", "")
    bo.type("Priority", "High")
    expect bo.is_visible("Fits in full. Shortens “Choir”. Drops “Quiz”. Leaves 1:30 of filler.")
    bo.click("Add to the hour")

    expect becomes_true(5s, () => ann.texts(css(".dropped strong")) == ["Quiz"])
    expect rows(ann) == [
      "09:00:00 News 3:00",
      "09:03:00 Mayor 20:00",
      "09:23:00 Choir 12:00",
      "09:35:00 Floods 10:00",
      "09:45:00 Budget 13:30",
      "09:58:30 Filler 1:30",
    ]
    expect ann.texts(css(".next-news time")) == ["10:00:00"]
    expect ann.texts(css(".line:has(.badge.warning) strong")) == ["Choir"]
  })
}

test "a mistake in a length is explained, and a lost reply adds the item once" with test_tabs {
  play(() => {
    tab = empty_morning().ann.open_tab("/hours/{ten}")
    tab.click("Add an item")
    tab.type("Title", "Bees")
    tab.type("Full length", "4")
    tab.click("Add to the hour")
    expect tab.is_visible("This must be minutes and seconds, from 0:01 to 60:00.")

    tab.type("Full length", "4:00")
    tab.type("Short version", "4:00")
    tab.click("Add to the hour")
    expect tab.is_visible("The short version has to be shorter than the full one.")

    tab.type("Short version", "2:30")
    tab.set_network(:lost_reply(1))
    tab.click("Add to the hour")
    wait(45s)
    expect rows(tab) == ["10:00:00 News 3:00", "10:03:00 Bees 4:00", "10:07:00 Filler 53:00"]
    expect tab.is_visible("Recording · 4:00 or 2:30 · Yours")
  })
}

test "a producer edits and withdraws their own items, and is offered nobody else's" with test_tabs {
  play(() => {
    tab = busy_morning().ann.open_tab("/hours/{nine}")
    expect not tab.is_visible("Actions for Choir")
    choose(tab, "Quiz", "Edit")
    tab.type("Full length", "11:15")
    tab.click("Save")
    expect rows(tab)[3..]
      == ["09:38:00 Quiz 11:15", "09:49:15 Floods 10:00", "09:59:15 Filler 0:45"]

    choose(tab, "Quiz", "Withdraw")
    tab.click("Withdraw it")
    expect rows(tab)[3..] == ["09:38:00 Floods 10:00", "09:48:00 Filler 12:00"]
  })
}
