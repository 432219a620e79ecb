// "Ended now" logs a length by the clock, and the studio's device may have the wrong time.
import test_tabs { css }
import server/scenarios { TestClient, move_clock, wait }
import ../fixtures { busy_morning, lines_of, log_lengths, nine, wait_until }
import ../main { play_with_steady_server }

with scenarios

// The mayor has been on air for a minute and a half.
fn during_interview() -> TestClient {
  pat = busy_morning().pat
  log_lengths(pat, ["3:00"])
  wait_until(pat, "4:30")
  pat
}

test "a device with the wrong time shows and logs the station's" with test_tabs {
  wrong_by = each(2s, -40s, 7m, -1h, 48h)
  play_with_steady_server(() => {
    pat = during_interview()
    move_clock(wrong_by)
    tab = pat.open_tab("/hours/{nine}")
    expect tab.texts(css(".studio dd, .dial .time")) == ["18:30", "55:30", "09:04:30"]
    tab.click("Ended now · 1:30")
    expect lines_of(pat)[1] == "3:00 Mayor 1:30"
  })
}

test "nothing is logged by the device's own clock while the station's can't be read"
    with test_tabs {
  play_with_steady_server(() => {
    pat = during_interview()
    move_clock(7m)
    tab = pat.open_tab("/mine")
    tab.set_network(:lost_request(1000), only: "schedule/clock")
    tab.visit("/hours/{nine}")
    wait(5s)
    expect tab.is_disabled(css(".studio .primary")) and tab.is_visible("Checking the clock")

    tab.set_network(:ok)
    wait(55s)
    expect not tab.is_visible("Checking the clock")
    tab.click("Ended now · 2:30")
    expect lines_of(pat)[1] == "3:00 Mayor 2:30"
  })
}

test "a length can still be typed meanwhile" with test_tabs {
  play_with_steady_server(() => {
    pat = during_interview()
    tab = pat.open_tab("/mine")
    tab.set_network(:lost_request(1000), only: "schedule/clock")
    tab.visit("/hours/{nine}")
    tab.type("It really ran", "1:25")
    tab.click("Log it")
    expect lines_of(pat)[1] == "3:00 Mayor 1:25"
  })
}

test "setting the device's clock during an item doesn't change its length" with test_tabs {
  jump = each(2s, -40s, 7m)
  play_with_steady_server(() => {
    pat = during_interview()
    tab = pat.open_tab("/hours/{nine}")
    wait(10s)
    move_clock(jump)
    wait(1s)
    tab.click("Ended now · 1:41")
    expect lines_of(pat)[1] == "3:00 Mayor 1:41"
  })
}

// The page sends the call again after two seconds, and an answer that slow could be a second out.
test "a slow reading of the station's clock is soon replaced, and never replaces a good one"
    with test_tabs {
  is_first = each(true, false)
  play_with_steady_server(() => {
    pat = during_interview()
    move_clock(7m)
    tab = pat.open_tab(if is_first { "/mine" } else { "/hours/{nine}" })
    tab.set_network(:late_reply(4s), only: "schedule/clock")
    if is_first { tab.visit("/hours/{nine}") }
    wait(if is_first { 10s } else { 64s })
    expect tab.texts(css(".studio .primary"))
      == [if is_first { "Ended now · 1:40" } else { "Ended now · 2:34" }]
  })
}
