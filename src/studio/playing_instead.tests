// Putting another item, or filler, in place of what's on air.
import test_tabs { BrowserTab, css }
import server/scenarios { wait }
import ../../share/log { Content, open_filler }
import ../fixtures {
  add_item, busy_morning, choose, correct_line, drop_by_hand, empty_morning, item_named, lines_of,
  log_lengths, log_typed, mistimed, nine, phone_in_morning, piece, rows, set_clock, sheet_of, spot,
  swap, travel, travel_morning,
}
import ../main { play }

with scenarios

test "another item is played instead only at a supplied length that fits" {
  play(() => {
    crew = busy_morning()
    (pat, choir) = (crew.pat, Content.item(item_named(crew.pat, "Choir").id))
    expect swap(pat, choir, 720) fails e and e.message.starts_with("The news opens the hour")
    log_lengths(pat, ["3:00"])
    expect swap(pat, choir, 800) fails e and e.message == "That item runs 15:00 or 12:00."
    expect swap(crew.bo, choir, 720) fails e and e.kind is :forbidden

    log_lengths(pat, ["44:00"])
    expect swap(pat, choir, 900) fails e and e.message == "That would run into the news."
    swap(pat, choir, 720)
    expect lines_of(pat)[2..] == ["47:00 Choir 12:00", "59:00 Filler 1:00"]
    expect item_named(pat, "Floods").status is :dropped
  })
}

test "filler that's played for a late guest eats into the hour until it's ended" {
  play(() => {
    pat = busy_morning().pat
    log_lengths(pat, ["3:00"])
    swap(pat, :filler)
    expect item_named(pat, "Quiz").status is :planned
    wait(6m)
    expect item_named(pat, "Quiz").status is :shortened
    log_lengths(pat, ["3:30"])
    expect lines_of(pat)[1..3] == ["3:00 Filler 3:30", "6:30 Mayor 20:00"]
  })
}

// ## Just before the news

const interview_cut_off: List<Text> = [
  "0:00 News 3:00",
  "3:00 Report 5:00",
  "8:00 Phone-in 42:01",
  "50:01 Interview 9:59",
]

test "a live item that's a second too long can be put on, and runs up to the news" {
  play(() => {
    pat = phone_in_morning().pat
    set_clock(pat, 50 * 60 + 1)
    log_lengths(pat, ["3:00", "5:00", "42:01"])
    interview = item_named(pat, "Interview")
    expect interview.status is :dropped and sheet_of(pat).cue.on_air == open_filler

    swap(pat, :item(interview.id), 600)
    expect lines_of(pat)[3..] == ["50:01 Interview 9:59"]
    expect log_lengths(pat, ["10:00"]) fails e and e.message.ends_with("can run is 9:59.")
    log_lengths(pat, ["9:59"])
    expect lines_of(pat) == interview_cut_off and item_named(pat, "Interview").status is :aired
  })
}

test "after the hour, the page lets that item take the place of the closing filler" with test_tabs {
  play(() => {
    pat = phone_in_morning().pat
    set_clock(pat, 65 * 60)
    tab = pat.open_tab("/hours/{nine}")
    log_typed(tab, "3:00")
    tab.click("Played in full · 5:00")
    log_typed(tab, "42:01")
    expect rows(tab)[3..] == ["09:50:01 Filler 9:59"] and tab.count(css(".studio")) == 0

    choose(tab, "Interview", "Play instead · 10:00")
    expect tab.has_text(css("dialog"), "The news will cut it off, so it gets 9:59.")
    tab.click("Play it")
    expect tab.is_visible("From 09:50:01, planned to 10:00:00 · Next: News")
    log_typed(tab, "10:00")
    expect tab.is_visible("The news starts on the hour, so the most that this can run is 9:59.")
    log_typed(tab, "9:59")
    expect lines_of(pat) == interview_cut_off and item_named(pat, "Interview").status is :aired
  })
}

test "closing filler that has been logged keeps its line, and has to be corrected to make room" {
  play(() => {
    pat = phone_in_morning().pat
    set_clock(pat, 65 * 60)
    log_lengths(pat, ["3:00", "5:00", "42:01", "9:59"])
    interview = Content.item(item_named(pat, "Interview").id)
    expect swap(pat, interview, 600) fails e and e.message == "That would run into the news."
    correct_line(pat, 3, "9:59", "0:01")
    swap(pat, interview, 600)
    expect lines_of(pat)[3..] == ["50:01 Filler 0:01", "50:02 Interview 9:58"]
  })
}

test "a recording that's a second too long can't be put on, during its hour or after it" {
  clock = each(50 * 60 + 1, 65 * 60)
  play(() => {
    pat = phone_in_morning(interview: :recording).pat
    set_clock(pat, clock)
    log_lengths(pat, ["3:00", "5:00", "42:01"])
    expect swap(pat, :item(item_named(pat, "Interview").id), 600) fails e
      and e.message == "That would run into the news."
    expect item_named(pat, "Interview").status is :dropped
    expect lines_of(pat)[3..] == ["50:01 Filler 9:59"]
  })
}

test "the presenter is offered a live item at either length, and told how long it will get"
    with test_tabs {
  (mayor, version, warning) = each(
    ("49:00", "10:00", " The news will cut it off, so it gets 8:00."),
    ("49:00", "8:00", ""),
    ("49:01", "8:00", " The news will cut it off, so it gets 7:59."),
  )

  play(() => {
    crew = busy_morning()
    add_item(crew.bo, nine, piece("Vet", :live, :low, "10:00", "8:00"))
    drop_by_hand(crew.pat, "Vet")
    log_lengths(crew.pat, ["3:00", mayor])
    tab = crew.pat.open_tab("/hours/{nine}")
    choose(tab, "Vet", "Play instead · {version}")
    expect tab.texts(css("dialog p"))[0].ends_with("hadn't gone out.{warning}")
    tab.click("Play it")
    expect rows(tab)[2..]
      == [if mayor == "49:00" { "09:52:00 Vet 8:00" } else { "09:52:01 Vet 7:59" }]
    expect tab.texts(css(".studio .badge")).has("Short version") == (version == "8:00")
  })
}

test "the presenter is offered only the versions of a recording that end before the news"
    with test_tabs {
  play(() => {
    pat = busy_morning().pat
    log_lengths(pat, ["3:00", "45:00"])
    tab = pat.open_tab("/hours/{nine}")
    tab.click("Actions for Choir")
    expect tab.texts(css("[role=menuitem]"))
      == ["Play instead · 12:00", "Drop from this hour", "Copy to a later hour"]
  })
}

// ## Beside a fixed item

// At 09:18 the choir has just gone on air.
fn studio_at_eighteen() -> BrowserTab {
  pat = travel_morning().pat
  set_clock(pat, 18 * 60)
  log_lengths(pat, ["3:00", "15:00"])
  pat.open_tab("/hours/{nine}")
}

test "the presenter is told how late an item will make a fixed one" with test_tabs {
  play(() => {
    tab = studio_at_eighteen()
    choose(tab, "Phone-in", "Play instead · 20:00")
    expect tab.texts(css("dialog p"))[0].ends_with("gone out. “Travel” will be 8:00 late.")
    tab.click("Play it")
    expect rows(tab)[2..] == [
      "09:18:00 Phone-in 20:00", "09:38:00 Travel 2:00", "09:40:00 Choir 10:00",
      "09:50:00 Song 1:30", "09:51:30 Quiz 6:00", "09:57:30 Filler 2:30",
    ]
    expect mistimed(tab) == ["Travel", "8:00 late"]
  })
}

test "and how early a fixed item will be, if they put it on" with test_tabs {
  play(() => {
    tab = studio_at_eighteen()
    choose(tab, "Travel", "Play instead · 2:00")
    expect tab.texts(css("dialog p"))[0].ends_with("gone out. It will be 12:00 early.")
    tab.click("Play it")
    expect rows(tab)[2..] == [
      "09:18:00 Travel 2:00", "09:20:00 Choir 10:00", "09:30:00 Song 1:30",
      "09:31:30 Phone-in 20:00", "09:51:30 Quiz 6:00", "09:57:30 Filler 2:30",
    ]
    expect mistimed(tab) == ["Travel", "12:00 early"]
  })
}

test "they're told too if the fixed item is the one that's replaced, or would be dropped"
    with test_tabs {
  (mayor, warning) = each(("28:00", "will be 21:00 late."), ("35:01", "will be dropped."))
  play(() => {
    pat = travel_morning().pat
    log_lengths(pat, ["3:00", mayor])
    tab = pat.open_tab("/hours/{nine}")
    choose(tab, "Phone-in", "Play instead · 20:00")
    expect tab.texts(css("dialog p"))[0].ends_with("gone out. “Travel” {warning}")
  })
}

test "several warnings come in the order that the fixed items were added" with test_tabs {
  play(() => {
    crew = empty_morning()
    add_item(crew.ann, nine, piece("Mayor", :live, :high, "10:00"))
    add_item(crew.ann, nine, piece("Debate", :live, :low, "54:45"))
    add_item(crew.ann, nine, spot("40:00"))
    add_item(crew.ann, nine, travel())
    log_lengths(crew.pat, ["3:00"])
    tab = crew.pat.open_tab("/hours/{nine}")
    choose(tab, "Debate", "Play instead · 54:45")
    expect tab.texts(css("dialog p"))[0]
      .ends_with("gone out. “Spot” will be dropped. “Travel” will be 27:45 late.")
  })
}
