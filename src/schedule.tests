import test_tabs { css, open_tab }
import server/scenarios { anonymous, becomes_true, wait }
import ./account { join_by_form, signed_in }
import ./fixtures { add_item, busy_morning, eleven, log_lengths, piece, ten }
import ./main { play }

with scenarios

test "a newcomer sees the schedule only once a manager has let them in" with test_tabs {
  play(() => {
    expect anonymous().send(Server.schedule.day(none)) fails e and e.kind is :signed_out
    tab = open_tab("/")
    join_by_form(tab, "ann")
    expect tab.has_text(css("main"), "ask a station manager to let you in")

    signed_in("admin").open_tab("/people").click("Let ann@example.com in")
    expect becomes_true(15s, () => tab.is_visible("Nothing is scheduled for this day."))
    expect tab.is_visible("Monday, March 1, 2027 · UTC time")
  })
}

test "the schedule sums up each hour, and leads to the one that's on air" with test_tabs {
  play(() => {
    crew = busy_morning()
    log_lengths(crew.pat, ["3:00", "30:00", "15:00"])
    add_item(crew.bo, ten, piece("Drama", :recording, :high, "58:00", "50:00"))
    wait(1h)
    tab = crew.ann.open_tab("/")
    expect tab.texts(css(".contents small")) == [
      "3 items · 2:00 of filler · 1 dropped",
      "1 item · 7:00 of filler · 1 shortened",
      "0 items · 57:00 of filler",
    ]
    expect tab.attribute(css(".bar .use-shortened"), "style")?.contains("flex-grow: 3000") == true
    expect tab.texts(css(".state")) == ["Log unfinished", "On air", "To come"]
    log_lengths(crew.pat, ["10:00"])
    expect becomes_true(5s, () => tab.texts(css(".state"))[0] == "Aired")

    tab.click("On air now")
    expect tab.address() == "/hours/{ten}"
    tab.click("Next hour")
    expect tab.address() == "/hours/{eleven}" and not tab.is_visible("Next hour")
    tab.click("Previous hour")
    expect tab.address() == "/hours/{ten}"
  })
}

test "each link in the top bar opens its screen" with test_tabs {
  play(() => {
    tab = signed_in("admin").open_tab("/account")
    for name in ["Schedule", "My items", "Dropped", "People", "Station"] {
      tab.click(name)
      expect tab.texts(css("nav [aria-current], h1"))[..2] == [name, name]
    }
  })
}
