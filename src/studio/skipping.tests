// Skipping the item that's on air.
import calls { Seen }
import tasks
import test_tabs { BrowserTab, css }
import server/scenarios { TestClient, move_clock, wait }
import ../account { signed_in }
import ../drawn_hours { DrawnHour, Progress, begin, fill }
import ../fixtures {
  add_item, busy_morning, empty_morning, item_named, lines_of, log_lengths, mistimed, nine, piece,
  sheet_of, skipping, starts, travel, travel_morning, wait_until,
}
import ../main { play, play_with_steady_server }
import ../people { invited }
import ../studio

with scenarios

test "skipping drops what was on air, and starts the next item in its place" {
  play(() => {
    crew = busy_morning()
    expect crew.pat.send(skipping(crew.pat)) fails e and e.message == "There's no item on air."
    log_lengths(crew.pat, ["3:00"])
    call = skipping(crew.pat)
    expect crew.ann.send(call) fails e and e.kind is :forbidden
    crew.pat.send(call)
    expect crew.pat.send(call) fails e and e.code == "changed_elsewhere"
    expect lines_of(crew.pat)[1] == "3:00 Choir 15:00"
      and item_named(crew.pat, "Mayor").status is :pulled
  })
}

test "the presenter skips one item, and holds the next with filler" with test_tabs {
  play(() => {
    pat = busy_morning().pat
    log_lengths(pat, ["3:00"])
    tab = pat.open_tab("/hours/{nine}")
    tab.click("Skip it")
    expect tab.texts(css(".studio h2, .dropped strong")) == ["Choir", "Mayor"]
    wait(1s)
    tab.click("Filler instead")
    expect tab.is_visible("From 09:03:00 · Next: Choir")
  })
}

test "a skip just before a fixed item puts filler on air" {
  play(() => {
    pat = travel_morning().pat
    log_lengths(pat, ["3:00", "15:00", "10:00"])
    pat.send(skipping(pat))
    expect starts(pat) == "Filler 28:00, Travel 30:00, Phone-in 32:00, Quiz 52:00, Filler 58:00"
  })
}

// ## Once the clock is past the item's start

const as_filler = "Yes, it went as filler"
const just_skip = "No, just skip it"

// The guest is on air from 35:00, and never comes.
fn waiting_for_guest() -> TestClient {
  crew = empty_morning()
  add_item(crew.ann, nine, piece("Mayor", :live, :high, "32:00"))
  add_item(crew.ann, nine, piece("Guest", :live, :high, "5:00"))
  add_item(crew.bo, nine, piece("Concert", :recording, :normal, "20:00", "15:00"))
  log_lengths(crew.pat, ["3:00", "32:00"])
  crew.pat
}

fn press_skip(presenter: TestClient, past_nine: Str) -> BrowserTab {
  wait_until(presenter, past_nine)
  tab = presenter.open_tab("/hours/{nine}")
  tab.click("Skip it")
  tab
}

fn on_air(tab: BrowserTab) -> List<Text> { tab.texts(css(".studio .what h2")) }

test "time that went as filler is logged, so the next recording is cued to end by the news"
    with test_tabs {
  play(() => {
    pat = waiting_for_guest()
    tab = press_skip(pat, "43:00")
    expect on_air(tab) == ["Guest"]
    tab.click(as_filler)
    expect lines_of(pat)[2..] == ["35:00 Filler 8:00", "43:00 Concert 15:00", "58:00 Filler 2:00"]
    expect on_air(tab) == ["Concert"] and tab.count(css("dialog")) == 0
    expect item_named(pat, "Guest").status is :pulled
  })
}

test "once that filler is logged, a fixed item goes on late, or more filler leads up to it"
    with test_tabs {
  (clock, logged, to_come, marks) = each(
    ("31:00", "3:00 Filler 28:00", "Travel 31:00, Choir 33:00, Filler 41:00", "Travel 1:00 late"),
    ("25:00", "3:00 Filler 22:00", "Filler 25:00, Travel 30:00, Choir 32:00, Filler 40:00", ""),
  )

  play(() => {
    crew = empty_morning()
    add_item(crew.ann, nine, piece("Guest", :live, :high, "10:00"))
    add_item(crew.ann, nine, piece("Choir", :recording, :normal, "8:00"))
    add_item(crew.ann, nine, travel())
    log_lengths(crew.pat, ["3:00"])
    tab = press_skip(crew.pat, clock)
    tab.click(as_filler)
    expect lines_of(crew.pat)[1] == logged and starts(crew.pat) == to_come
    expect on_air(tab) == [to_come.cut(' ').0] and mistimed(tab).join(" ") == marks
  })
}

test "the filler runs until the answer, and not the press" with test_tabs {
  play(() => {
    pat = waiting_for_guest()
    tab = press_skip(pat, "43:00")
    wait_until(pat, "45:01")
    tab.click(as_filler)
    expect lines_of(pat)[2..] == ["35:00 Filler 10:01", "45:01 Filler 14:59"]
    expect on_air(tab) == ["Filler"] and item_named(pat, "Concert").status is :dropped
  })
}

test "canceling changes nothing, and a presenter who is only catching up logs nothing"
    with test_tabs {
  play(() => {
    pat = waiting_for_guest()
    before = lines_of(pat)
    tab = press_skip(pat, "43:00")
    tab.click("Cancel")
    expect on_air(tab) == ["Guest"] and lines_of(pat) == before

    tab.click("Skip it")
    tab.click(just_skip)
    expect lines_of(pat)[2..] == ["35:00 Concert 20:00", "55:00 Filler 5:00"]
    expect on_air(tab) == ["Concert"] and tab.count(css("dialog")) == 0
  })
}

test "it only asks from the fourth second, and while the hour is going out" with test_tabs {
  (clock, asks) = each(("35:03", false), ("35:04", true), ("59:59", true), ("60:00", false))
  play(() => {
    tab = press_skip(waiting_for_guest(), clock)
    expect tab.is_visible(as_filler) == asks
    expect on_air(tab) == [if asks { "Guest" } else { "Concert" }]
  })
}

test "either answer is refused if someone has moved the hour on since the question" with test_tabs {
  answer = each(as_filler, just_skip)
  play(() => {
    pat = waiting_for_guest()
    tab = press_skip(pat, "43:00")
    log_lengths(signed_in("admin"), ["5:00"])
    wait(5s)
    tab.click(answer)
    expect tab.screen().contains("The hour has moved on.") and tab.count(css("dialog")) == 0
    expect lines_of(pat)[2..] == ["35:00 Guest 5:00", "40:00 Concert 20:00"]
  })
}

test "filler isn't logged by the clock once the hour is over" with test_tabs {
  play(() => {
    pat = waiting_for_guest()
    before = lines_of(pat)
    tab = press_skip(pat, "59:58")
    wait(2s)
    tab.click(as_filler)
    expect tab.screen().contains("The hour has moved on, and is over.") and lines_of(pat) == before
  })
}

test "a device that's slow and can't read the station's clock asks, and the server times the filler"
    with test_tabs {
  (clock, first_line) = each(("43:00", "35:00 Filler 8:00"), ("34:00", "35:00 Concert 20:00"))
  play_with_steady_server(() => {
    pat = waiting_for_guest()
    wait_until(pat, clock)
    move_clock(-20m)
    tab = pat.open_tab("/mine")
    tab.set_network(:lost_request(1000), only: "schedule/clock")
    tab.visit("/hours/{nine}")
    tab.click("Skip it")
    tab.click(as_filler)
    expect lines_of(pat)[2] == first_line
  })
}

test "a key that's held on the button logs nothing" with test_tabs {
  play(() => {
    pat = waiting_for_guest()
    wait_until(pat, "43:00")
    tab = pat.open_tab("/hours/{nine}")
    tab.press_in("Skip it", "enter")
    for _ in 0..4 { tab.press("enter") }
    expect on_air(tab) == ["Guest"]
  })
}

test "two people who answer at once skip one item, and log its filler once" {
  play(() => {
    pat = waiting_for_guest()
    wait_until(pat, "43:00")
    both = [copy pat, signed_in("admin")]
    call = Server.studio.skip_after_filler(Seen.of(sheet_of(pat).cue))
    expect invited("sam", :presenter).0.send(call) fails e and e.kind is :forbidden
    simulate(only: [], () => {
      replies = tasks.map_index(2, i => both[i].post_call(call))
      expect replies.count(reply => reply.contains("The hour has moved on.")) == 1
    })

    expect sheet_of(pat).order.lines.count(line => line.progress is :aired) == 3
    expect item_named(pat, "Concert").status is :on_air
  })
}

test "whenever an item is skipped, the presenter can have the next cued to end by the news" (
  drawn: DrawnHour,
  progress: Progress,
) with test_tabs {
  set_time_limit(5m)
  play(() => {
    crew = empty_morning()
    fill(crew.ann, nine, drawn)
    begin(crew.pat, nine, progress)
    if sheet_of(crew.pat).cue.start == 0 { log_lengths(crew.pat, ["3:00"]) }
    before = sheet_of(crew.pat)
    skipped = before.item_of(before.cue.on_air.content) else return

    tab = crew.pat.open_tab("/hours/{nine}")
    tab.click("Skip it")
    if tab.is_visible(as_filler) { tab.click(as_filler) }

    // The drawn log may be ahead of the clock.
    after = sheet_of(crew.pat)
    expect after.cue.start == max(before.cue.start, progress.minute * 60)
    expect after.cue.start + after.cue.on_air.seconds <= 3600
    expect after.order.lines.sum(line => line.seconds) == 3600
    expect after.item_of(:item(skipped.id))?.status == :pulled
  })
}
