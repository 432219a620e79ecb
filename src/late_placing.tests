// What people are told before they put an item in an hour whose log is behind.
import test_tabs { BrowserTab, css }
import server/scenarios { move_clock, wait }
import ./fixtures {
  Crew, add_item, choose, drop_by_hand, empty_morning, ending, item_named, lines_of, nine, piece,
  set_clock, ten, travel,
}
import ./main { play, play_with_steady_server }

with scenarios, test_tabs

const warning =
  "The hour's log is behind, so it would be locked at once, as one that may have aired."

const fits = "Fits in full. Leaves 52:00 of filler."

// Ann's song was dropped from nine, and the clock is this many seconds into an empty ten.
fn with_dropped_song(past_ten: Int) -> Crew {
  crew = empty_morning()
  add_item(crew.ann, nine, piece("Song", :recording, :low, "5:00"))
  drop_by_hand(crew.pat, "Song")
  set_clock(crew.pat, 3600 + past_ten)
  crew
}

fn outlooks(tab: BrowserTab) -> List<Text> { tab.texts(css(".openings small, dialog .alert")) }

fn new_item_form(crew: Crew) -> BrowserTab {
  tab = crew.ann.open_tab("/hours/{ten}")
  tab.click("Add an item")
  tab.type("Title", "Bees")
  tab.type("Full length", "5:00")
  tab
}

test "a move or a copy warns where the item would be locked at once, and the hour still takes it" {
  (action, button) = each(
    ("Move to a later hour", "Place at Mar 1, 10:00"),
    ("Copy to a later hour", "Copy to Mar 1, 10:00"),
  )

  play(() => {
    ann = with_dropped_song(50 * 60).ann
    tab = ann.open_tab("/dropped")
    choose(tab, "Song", action)
    expect outlooks(tab) == [warning, fits] and tab.texts(css(".openings .warning")) == [warning]
    tab.click(button)
    expect lines_of(ann, ten)[1] == "3:00 Song 5:00"
      and item_named(ann, "Song", ten).is_locked_in_live_hour
  })
}

test "so does the form for a new item" {
  play(() => {
    crew = with_dropped_song(50 * 60)
    tab = new_item_form(crew)
    expect tab.texts(css("dialog .alert.warning")) == [warning]
    tab.click("Add to the hour")
    expect item_named(crew.ann, "Bees", ten).is_locked_in_live_hour
  })
}

test "a fixed item gets no warning while its fixed start is still to come" {
  (title, outlook) = each(("Song", warning), ("Travel", "Fits in full. Leaves 55:00 of filler."))
  play(() => {
    ann = empty_morning().ann
    add_item(ann, nine, piece("Song", :recording, :low, "5:00"))
    add_item(ann, nine, travel())
    set_clock(ann, 3600 + 20 * 60)
    tab = ann.open_tab("/mine")
    choose(tab, title, "Copy to a later hour")
    expect outlooks(tab)[0] == outlook
  })
}

test "the warning begins in the second after the item's start, on a screen that's open too" {
  (past_ten, outlook) = each((180, fits), (181, warning))
  is_form = each(true, false)
  play(() => {
    crew = with_dropped_song(past_ten)
    tab = if is_form { new_item_form(crew) } else { crew.ann.open_tab("/dropped") }
    if not is_form { tab.click("Place Song later") }
    expect outlooks(tab)[0] == outlook
    wait(3s)
    expect outlooks(tab)[0] == warning
  })
}

// The form's clock ticks on between one copy of the running order and the next.
test "there's no warning while filler is on air, since the item would start by the clock" {
  play(() => {
    crew = with_dropped_song(50 * 60)
    crew.pat.send(ending(crew.pat, "3:00", ten))
    choice = crew.ann.open_tab("/dropped")
    choice.click("Place Song later")
    expect outlooks(choice) == ["Fits in full. Leaves 5:00 of filler.", fits]

    tab = new_item_form(crew)
    for _ in 0..12 {
      expect outlooks(tab)[0].starts_with("Fits in full.")
      wait(400ms)
    }
  })
}

test "the form doesn't go by a device's clock that's slow" {
  play_with_steady_server(() => {
    ann = empty_morning().ann
    wait(5m)
    move_clock(-4m)
    tab = ann.open_tab("/mine")
    tab.set_network(:lost_request(1000), only: "schedule/clock")
    tab.visit("/hours/{nine}")
    tab.click("Add an item")
    tab.type("Title", "Bees")
    tab.type("Full length", "5:00")
    expect outlooks(tab) == ["Checking the clock."]
    tab.set_network(:ok)
    wait(1m)
    expect outlooks(tab) == [warning]
  })
}
