import tasks
import test_tabs { BrowserTab, css }
import server/scenarios { TestClient, kill, start, wait }
import ./account { signed_in }
import ./fixtures {
  add_item, busy_morning, choose, correct_line, details_edit, ending, item_named, lines_of,
  log_lengths, nine, phone_in_morning, piece, rows, set_clock, sheet_of, skipping, swap, ten,
}
import ./items
import ./main { play }
import ./people { invited }

with scenarios

test "an overrun uses up the filler, then shortens, and then drops" {
  play(() => {
    pat = busy_morning().pat
    log_lengths(pat, ["3:00", "21:30"])
    expect lines_of(pat)[2..]
      == ["24:30 Choir 15:00", "39:30 Quiz 10:00", "49:30 Floods 10:00", "59:30 Filler 0:30"]
  })

  play(() => {
    pat = busy_morning().pat
    log_lengths(pat, ["3:10", "26:00"])
    expect lines_of(pat)[2..]
      == ["29:10 Choir 12:00", "41:10 Quiz 8:00", "49:10 Floods 10:00", "59:10 Filler 0:50"]
  })

  play(() => {
    pat = busy_morning().pat
    log_lengths(pat, ["3:00", "27:01"])
    expect lines_of(pat)[2..] == ["30:01 Choir 15:00", "45:01 Floods 10:00", "55:01 Filler 4:59"]
    expect item_named(pat, "Quiz").status is :dropped

    // The short version is played after all, which brings the quiz within a second of fitting.
    log_lengths(pat, ["12:00"])
    expect item_named(pat, "Quiz").status is :dropped
    correct_line(pat, 1, "27:01", "27:00")
    expect lines_of(pat)[3..] == ["42:00 Floods 10:00", "52:00 Quiz 8:00"]
  })
}

test "a recording is logged only at a supplied length, and nothing runs past the hour" {
  play(() => {
    pat = busy_morning().pat
    log_lengths(pat, ["3:00", "20:00"])
    expect log_lengths(pat, ["14:59"]) fails e
      and e.message == "That's a recording, so it runs 15:00 or 12:00."
    log_lengths(pat, ["15:00", "10:00"])
    expect correct_line(pat, 2, "15:00", "13:00") fails e and e.message.contains("recording")
    expect log_lengths(pat, ["12:01"]) fails e and e.message.ends_with("can run is 12:00.")
    log_lengths(pat, ["12:00"])
    expect correct_line(pat, 0, "3:00", "3:01") fails e and e.message.ends_with("can run is 3:00.")
    expect correct_line(pat, each(-1, 5), "3:00", "2:00") fails e and e.kind is :not_found
  })
}

test "what's on air can't be cut by a new item, or changed by its producer" {
  play(() => {
    crew = busy_morning()
    mayor = item_named(crew.ann, "Mayor")
    editing = Server.items.update(
      mayor.id,
      details_edit(mayor.details, piece("Mayor", :live, :low, "1:00")),
    )
    log_lengths(crew.pat, ["3:00"])
    add_item(crew.bo, nine, piece("Breaking", :live, :essential, "27:00"))
    expect lines_of(crew.pat)[1..]
      == ["3:00 Mayor 20:00", "23:00 Floods 10:00", "33:00 Breaking 27:00"]
    expect crew.ann.send(editing) fails e and e.message == "That item is on air."

    log_lengths(crew.pat, ["20:00"])
    expect crew.ann.send(editing) fails e and e.message == "That item has already aired."
    expect crew.ann.send(Server.items.withdraw(Seen.of(mayor.placed()))) fails e
      and e.message == "That item has already aired."
  })
}

test "a correction replaces a recording that's on air only if that no longer fits" {
  play(() => {
    pat = busy_morning().pat
    log_lengths(pat, ["3:00", "4:20"])
    correct_line(pat, 1, "4:20", "42:00")
    expect lines_of(pat)[2..] == ["45:00 Choir 15:00"]
    correct_line(pat, 1, "42:00", "42:01")
    expect lines_of(pat)[2..] == ["45:01 Floods 10:00", "55:01 Filler 4:59"]
    expect item_named(pat, "Floods").status is :on_air
      and item_named(pat, "Choir").status is :dropped
  })
}

test "a live item stays on air when a correction means that the news will cut it off" {
  play(() => {
    crew = busy_morning()
    log_lengths(crew.pat, ["3:00", "22:00", "15:00", "10:00"])
    correct_line(crew.pat, 0, "3:00", "3:05")
    expect lines_of(crew.pat)[4..] == ["50:05 Floods 9:55"]
    expect crew.bo.send(
      Server.items.withdraw(Seen.of(item_named(crew.bo, "Floods").placed()))
    ) fails e and e.message == "That item is on air."

    // It gets its time back if the correction is undone.
    correct_line(crew.pat, 0, "3:05", "3:00")
    expect lines_of(crew.pat)[4..] == ["50:00 Floods 10:00"]
    correct_line(crew.pat, 0, "3:00", "3:05")
    log_lengths(crew.pat, ["9:55"])
    expect item_named(crew.bo, "Floods").status is :aired
  })
}

test "only the hour's presenter or a manager keeps its log, and not before it begins" {
  play(() => {
    crew = busy_morning()
    log_lengths(signed_in("admin"), ["3:00"])
    for other in [crew.ann, invited("sam", :presenter).0] {
      expect log_lengths(other, ["20:00"]) fails e and e.kind is :forbidden
      expect correct_line(other, 0, "3:00", "2:00") fails e and e.kind is :forbidden
    }

    expect crew.pat.send(ending(crew.pat, "3:00", ten)) fails e
      and e.message == "That hour hasn't begun yet."
  })
}

test "two people who log the same item at once don't log the next one too" {
  play(() => {
    pat = busy_morning().pat
    (both, call) = ([copy pat, signed_in("admin")], ending(pat, "3:05"))
    simulate(only: [], () => {
      replies = tasks.map_index(2, i => both[i].post_call(call))
      expect replies.count(reply => reply.contains("The hour has moved on.")) == 1
    })

    expect item_named(pat, "Mayor").status is :on_air
  })
}

test "a length is logged once, even if the server crashes or its disk fails" {
  play(() => {
    pat = busy_morning().pat
    (same_call, call) = (pat.with_header("idempotency-key", "the-news"), ending(pat, "3:05"))
    _ = simulate(() => same_call.post_call(call))
    same_call.send(call)
    kill()
    start([])
    expect lines_of(pat)[..2] == ["0:00 News 3:05", "3:05 Mayor 20:00"]
    expect item_named(pat, "Mayor").status is :on_air
  })
}

test "a log can be finished after its hour" {
  play(() => {
    pat = busy_morning().pat
    wait(2h)
    log_lengths(pat, ["3:00", "20:00", "15:00", "10:00", "10:30"])
    expect lines_of(pat)[5..] == ["58:30 Filler 1:30"] and sheet_of(pat).order.on_air() is none
  })
}

test "another item is played instead only at a supplied length that fits" {
  play(() => {
    crew = busy_morning()
    (pat, choir) = (crew.pat, Content.item(item_named(crew.pat, "Choir").id))
    expect swap(pat, choir, 720) fails e and e.message.starts_with("The news opens the hour")
    log_lengths(pat, ["3:00"])
    expect swap(pat, choir, 800) fails e and e.message == "That item runs 15:00 or 12:00."
    expect swap(crew.bo, choir, 720) fails e and e.kind is :forbidden

    log_lengths(pat, ["44:00"])
    expect swap(pat, choir, 900) fails e and e.message == "That would run into the news."
    swap(pat, choir, 720)
    expect lines_of(pat)[2..] == ["47:00 Choir 12:00", "59:00 Filler 1:00"]
    expect item_named(pat, "Floods").status is :dropped
  })
}

test "a live item that's a second too long can be put on, and runs up to the news" {
  play(() => {
    pat = phone_in_morning().pat
    set_clock(pat, 50 * 60 + 1)
    log_lengths(pat, ["3:00", "5:00", "42:01"])
    interview = item_named(pat, "Interview")
    expect interview.status is :dropped and sheet_of(pat).cue.on_air == open_filler

    swap(pat, :item(interview.id), 600)
    expect lines_of(pat)[3..] == ["50:01 Interview 9:59"]
    expect log_lengths(pat, ["10:00"]) fails e and e.message.ends_with("can run is 9:59.")
    log_lengths(pat, ["9:59"])
    expect lines_of(pat) == interview_cut_off and item_named(pat, "Interview").status is :aired
  })
}

const interview_cut_off: List<Text> = [
  "0:00 News 3:00",
  "3:00 Report 5:00",
  "8:00 Phone-in 42:01",
  "50:01 Interview 9:59",
]

test "after the hour, the page lets that item take the place of the closing filler" with test_tabs {
  play(() => {
    pat = phone_in_morning().pat
    set_clock(pat, 65 * 60)
    tab = pat.open_tab("/hours/{nine}")
    log_typed(tab, "3:00")
    tab.click("Played in full · 5:00")
    log_typed(tab, "42:01")
    expect rows(tab)[3..] == ["09:50:01 Filler 9:59"] and tab.count(css(".studio")) == 0

    choose(tab, "Interview", "Play instead · 10:00")
    expect tab.has_text(css("dialog"), "The news will cut it off, so it gets 9:59.")
    tab.click("Play it")
    expect tab.is_visible("From 09:50:01, planned to 10:00:00 · Next: News")
    log_typed(tab, "10:00")
    expect tab.is_visible("The news starts on the hour, so the most that this can run is 9:59.")
    log_typed(tab, "9:59")
    expect lines_of(pat) == interview_cut_off and item_named(pat, "Interview").status is :aired
  })
}

test "closing filler that has been logged keeps its line, and has to be corrected to make room" {
  play(() => {
    pat = phone_in_morning().pat
    set_clock(pat, 65 * 60)
    log_lengths(pat, ["3:00", "5:00", "42:01", "9:59"])
    interview = Content.item(item_named(pat, "Interview").id)
    expect swap(pat, interview, 600) fails e and e.message == "That would run into the news."
    correct_line(pat, 3, "9:59", "0:01")
    swap(pat, interview, 600)
    expect lines_of(pat)[3..] == ["50:01 Filler 0:01", "50:02 Interview 9:58"]
  })
}

fn log_typed(tab: BrowserTab, ran: Str) {
  tab.type("It really ran", ran)
  tab.click("Log it")
}

test "a recording that's a second too long can't be put on, during its hour or after it" {
  clock = each(50 * 60 + 1, 65 * 60)
  play(() => {
    pat = phone_in_morning(interview: :recording).pat
    set_clock(pat, clock)
    log_lengths(pat, ["3:00", "5:00", "42:01"])
    expect swap(pat, :item(item_named(pat, "Interview").id), 600) fails e
      and e.message == "That would run into the news."
    expect item_named(pat, "Interview").status is :dropped
    expect lines_of(pat)[3..] == ["50:01 Filler 9:59"]
  })
}

test "filler that's played for a late guest eats into the hour until it's ended" {
  play(() => {
    pat = busy_morning().pat
    log_lengths(pat, ["3:00"])
    swap(pat, :filler)
    expect item_named(pat, "Quiz").status is :planned
    wait(6m)
    expect item_named(pat, "Quiz").status is :shortened
    log_lengths(pat, ["3:30"])
    expect lines_of(pat)[1..3] == ["3:00 Filler 3:30", "6:30 Mayor 20:00"]
  })
}

test "skipping drops what was on air, and starts the next item in its place" {
  play(() => {
    crew = busy_morning()
    expect crew.pat.send(skipping(crew.pat)) fails e and e.message == "There's no item on air."
    log_lengths(crew.pat, ["3:00"])
    call = skipping(crew.pat)
    expect crew.ann.send(call) fails e and e.kind is :forbidden
    crew.pat.send(call)
    expect crew.pat.send(call) fails e and e.code == "changed_elsewhere"
    expect lines_of(crew.pat)[1] == "3:00 Choir 15:00"
      and item_named(crew.pat, "Mayor").status is :pulled
  })
}
