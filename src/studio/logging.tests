// Logging how long what's on air really ran.
import tasks
import test_tabs { css }
import server/scenarios { kill, start, wait }
import ../account { signed_in }
import ../fixtures {
  add_item, busy_morning, correct_line, countdowns, ending, item_named, lines_of, log_lengths, nine,
  rows, set_clock, sheet_of, spot, ten, travel_morning, wait_until,
}
import ../main { play }
import ../people { invited }

with scenarios

test "an overrun uses up the filler, then shortens, and then drops" {
  play(() => {
    pat = busy_morning().pat
    log_lengths(pat, ["3:00", "21:30"])
    expect lines_of(pat)[2..]
      == ["24:30 Choir 15:00", "39:30 Quiz 10:00", "49:30 Floods 10:00", "59:30 Filler 0:30"]
  })

  play(() => {
    pat = busy_morning().pat
    log_lengths(pat, ["3:10", "26:00"])
    expect lines_of(pat)[2..]
      == ["29:10 Choir 12:00", "41:10 Quiz 8:00", "49:10 Floods 10:00", "59:10 Filler 0:50"]
  })

  play(() => {
    pat = busy_morning().pat
    log_lengths(pat, ["3:00", "27:01"])
    expect lines_of(pat)[2..] == ["30:01 Choir 15:00", "45:01 Floods 10:00", "55:01 Filler 4:59"]
    expect item_named(pat, "Quiz").status is :dropped

    // The short version is played after all, which brings the quiz within a second of fitting.
    log_lengths(pat, ["12:00"])
    expect item_named(pat, "Quiz").status is :dropped
    correct_line(pat, 1, "27:01", "27:00")
    expect lines_of(pat)[3..] == ["42:00 Floods 10:00", "52:00 Quiz 8:00"]
  })
}

test "a recording is logged only at a supplied length, and nothing runs past the hour" {
  play(() => {
    pat = busy_morning().pat
    log_lengths(pat, ["3:00", "20:00"])
    expect log_lengths(pat, ["14:59"]) fails e
      and e.message == "That's a recording, so it runs 15:00 or 12:00."
    log_lengths(pat, ["15:00", "10:00"])
    expect correct_line(pat, 2, "15:00", "13:00") fails e and e.message.contains("recording")
    expect log_lengths(pat, ["12:01"]) fails e and e.message.ends_with("can run is 12:00.")
    log_lengths(pat, ["12:00"])
    expect correct_line(pat, 0, "3:00", "3:01") fails e and e.message.ends_with("can run is 3:00.")
    expect correct_line(pat, each(-1, 5), "3:00", "2:00") fails e and e.kind is :not_found
  })
}

test "only the hour's presenter or a manager keeps its log, and not before it begins" {
  play(() => {
    crew = busy_morning()
    log_lengths(signed_in("admin"), ["3:00"])
    for other in [crew.ann, invited("sam", :presenter).0] {
      expect log_lengths(other, ["20:00"]) fails e and e.kind is :forbidden
      expect correct_line(other, 0, "3:00", "2:00") fails e and e.kind is :forbidden
    }

    expect crew.pat.send(ending(crew.pat, "3:00", ten)) fails e
      and e.message == "That hour hasn't begun yet."
  })
}

test "two people who log the same item at once don't log the next one too" {
  play(() => {
    pat = busy_morning().pat
    (both, call) = ([copy pat, signed_in("admin")], ending(pat, "3:05"))
    simulate(only: [], () => {
      replies = tasks.map_index(2, i => both[i].post_call(call))
      expect replies.count(reply => reply.contains("The hour has moved on.")) == 1
    })

    expect item_named(pat, "Mayor").status is :on_air
  })
}

test "a length is logged once, even if the server crashes or its disk fails" {
  play(() => {
    pat = busy_morning().pat
    (same_call, call) = (pat.with_header("idempotency-key", "the-news"), ending(pat, "3:05"))
    _ = simulate(() => same_call.post_call(call))
    same_call.send(call)
    kill()
    start([])
    expect lines_of(pat)[..2] == ["0:00 News 3:05", "3:05 Mayor 20:00"]
    expect item_named(pat, "Mayor").status is :on_air
  })
}

test "a log can be finished after its hour" {
  play(() => {
    pat = busy_morning().pat
    wait(2h)
    log_lengths(pat, ["3:00", "20:00", "15:00", "10:00", "10:30"])
    expect lines_of(pat)[5..] == ["58:30 Filler 1:30"] and sheet_of(pat).order.on_air() is none
  })
}

test "a length can be typed, and one that's ahead of the clock is questioned" with test_tabs {
  play(() => {
    pat = busy_morning().pat
    log_lengths(pat, ["3:00"])
    wait_until(pat, "31:00")
    tab = pat.open_tab("/hours/{nine}")
    tab.type("It really ran", "27:01")
    expect tab.is_visible("At 27:01: Drops “Quiz”. Leaves 4:59 of filler.")
    tab.set_network(:lost_reply(1))
    tab.click("Log it")
    wait(45s)
    expect tab.texts(css(".studio h2")) == ["Choir"] and not tab.is_visible("It really ran")

    tab.click("Played short · 12:00")
    expect tab.has_text(css("dialog"), "That ends at 09:42:01")
    tab.click("Log it early")
    expect rows(tab)[2..4] == ["09:30:01 Choir 12:00", "09:42:01 Floods 10:00"]
    expect countdowns(tab)[0] == "Starts in" and tab.is_disabled("Ended now · 0:00")
  })
}

// ## The press that ends filler at a fixed start

const up_to_song = ["3:00", "15:00", "10:00", "1:30"]

test "one press ends the filler at a fixed start that has passed, and puts the item on"
    with test_tabs {
  play(() => {
    pat = travel_morning().pat
    log_lengths(pat, up_to_song)
    wait_until(pat, "29:30")
    tab = pat.open_tab("/hours/{nine}")
    expect tab.texts(css(".studio h2")) == ["Filler"]
    expect countdowns(tab) == ["Running for", "0:00", "To Travel", "0:30", "To the news", "30:30"]
    tab.close()

    wait_until(pat, "30:10")
    later = pat.open_tab("/hours/{nine}")
    expect rows(later)[4..6] == ["09:29:30 Filler 0:40", "09:30:10 Travel 2:00"]
    later.click("Start “Travel” at 30:00")
    expect rows(later)[4..6] == ["09:29:30 Filler 0:30", "09:30:00 Travel 2:00"]
    expect later.texts(css(".studio h2")) == ["Travel"] and later.count(css(".mistimed")) == 0
    expect countdowns(later) == ["Still to run", "1:50", "To the news", "29:50"]
  })
}

test "that press asks first while the fixed start is still some way off" with test_tabs {
  play(() => {
    pat = travel_morning().pat
    log_lengths(pat, up_to_song)
    wait_until(pat, "29:40")
    tab = pat.open_tab("/hours/{nine}")
    tab.click("Start “Travel” at 30:00")
    expect tab.has_text(css("dialog"), "That ends at 09:30:00")
    tab.click("Log it early")
    expect tab.texts(css(".studio h2")) == ["Travel"]
  })
}

test "it still works once the filler has run the item out of time, and after the hour"
    with test_tabs {
  clock = each(59 * 60 + 40, 65 * 60)
  play(() => {
    crew = travel_morning()
    add_item(crew.ann, nine, spot("59:30"))
    log_lengths(crew.pat, up_to_song + ["0:30", "2:00", "20:00", "6:00"])
    set_clock(crew.pat, clock)
    tab = crew.pat.open_tab("/hours/{nine}")
    tab.click("Start “Spot” at 59:30")
    tab.click("Played in full · 0:30")
    if clock < 3600 { tab.click("Log it early") }
    expect lines_of(crew.pat)[8..] == ["58:00 Filler 1:30", "59:30 Spot 0:30"]
    expect item_named(crew.pat, "Spot").status is :aired
  })
}

test "it isn't offered while the filler is holding up another item" with test_tabs {
  play(() => {
    pat = travel_morning().pat
    log_lengths(pat, ["3:00"])
    tab = pat.open_tab("/hours/{nine}")
    tab.click("Filler instead")
    expect tab.texts(css(".studio .primary")) == ["Ended now · 0:00"]
  })
}
