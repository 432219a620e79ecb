// Copying an item from the page.
import test_tabs { BrowserTab, css }
import server/scenarios { becomes_true, wait }
import ./fixtures {
  actions_for, add_item, choose, drop_by_hand, eleven, item_named, lines_of, log_lengths, nine,
  piece, put_back, repeating_morning, sheet_of, ten, travel_cue, wait_until, withdraw,
}
import ./main { play }

with scenarios, test_tabs

const copying = "Copy to a later hour"

fn offers(tab: BrowserTab) -> List<Text> { tab.texts(css(".openings :is(strong, small)")) }

test "the choice stays open, so the travel takes one press an hour" {
  address = each("/hours/{nine}", "/mine")
  play(() => {
    bo = repeating_morning().bo
    tab = bo.open_tab(address)
    choose(tab, "Travel", copying)
    at_ten: List<Text> = [
      "Mar 1, 10:00 · Morning Mix",
      "Fits in full. Drops “Phone-in”. Leaves 55:00 of filler.",
    ]
    expect offers(tab)
      == at_ten + ["Mar 1, 11:00 · Morning Mix", "Fits in full. Leaves 55:00 of filler."]

    tab.click("Copy to Mar 1, 11:00")
    expect offers(tab) == at_ten and tab.is_visible("Copied to Mar 1, 11:00.")
    wait(1s)
    tab.click("Copy to Mar 1, 10:00")
    expect offers(tab) == [] and tab.is_visible("Copied to Mar 1, 11:00 · Mar 1, 10:00.")
    for hour in [ten, eleven] { expect item_named(bo, "Travel", hour).note == travel_cue }

    tab.click("Close")
    expect tab.count(css("dialog")) == 0
  })
}

test "someone else's item is copied with the same forecasts as a move" {
  play(() => {
    ann = repeating_morning().ann
    tab = ann.open_tab("/hours/{nine}")
    choose(tab, "Choir", copying)
    expect offers(tab)[1] == "Fits as its short version. Leaves no filler."
    tab.click("Copy to Mar 1, 10:00")
    expect lines_of(ann, ten)[2..] == ["52:00 Choir 8:00"] and item_named(ann, "Choir", ten).is_mine
    expect offers(tab)[1] == "Doesn't fit, so it would be dropped."
    tab.type("Skip ahead to", "2027-03-02")
    expect offers(tab) == []
  })
}

test "the choice says what happens to someone else's note, but not whether a hidden one is there" {
  play(() => {
    crew = repeating_morning()
    left_out = "The copy will be yours. Any note that you can't read is left out."
    kept = "The copy will be yours. It has the note too, which its hour's presenter will see."
    for (person, title, words) in [
      (crew.ann, "Choir", left_out),
      (crew.ann, "Travel", left_out),
      (crew.pat, "Travel", kept),
    ] {
      tab = person.open_tab("/hours/{nine}")
      choose(tab, title, copying)
      expect tab.is_visible(words)
    }
  })
}

test "every item offers a copy, whether it has aired, is on air, is locked, planned or dropped" {
  play(() => {
    crew = repeating_morning()
    for title in ["Song", "Quiz", "Joke"] {
      add_item(crew.bo, nine, piece(title, :live, :low, "2:00"))
    }

    drop_by_hand(crew.pat, "Joke")
    wait_until(crew.pat, "16:00")
    log_lengths(crew.pat, ["3:00", "10:00"])
    listed = sheet_of(crew.bo).items
    expect listed.map(it => it.status) == [:aired, :planned, :on_air, :planned, :pulled]
    expect item_named(crew.bo, "Quiz").is_locked_in_live_hour

    at_nine = "/hours/{nine}"
    for tab in [crew.ann.open_tab(at_nine), crew.pat.open_tab(at_nine), crew.bo.open_tab("/mine")] {
      for item in listed {
        choose(tab, item.details.title, copying)
        expect tab.texts(css("dialog h2")) == ["Copy “{item.details.title}”"]
        expect tab.is_visible("Copy to Mar 1, 11:00")
        tab.click("Close")
      }
    }

    expect actions_for(crew.ann.open_tab("/dropped"), "Joke") == [copying]
  })
}

test "one press makes one copy, even if it's a double click or its reply is lost" {
  title = each("Choir", "Travel")
  is_lost = each(true, false)
  play(() => {
    bo = repeating_morning().bo
    tab = bo.open_tab("/hours/{nine}")
    choose(tab, title, copying)
    if is_lost { tab.set_network(:lost_reply(1)) }
    tab.double_click("Copy to Mar 1, 10:00")
    wait(45s)
    expect tab.is_visible("Copied to Mar 1, 10:00.")
    expect sheet_of(bo, ten).items.size == 2 and sheet_of(bo, eleven).items.is_empty()
  })
}

test "a second press makes a second copy in the same hour" {
  play(() => {
    bo = repeating_morning().bo
    tab = bo.open_tab("/hours/{nine}")
    choose(tab, "Choir", copying)
    for _ in 0..2 {
      tab.click("Copy to Mar 1, 11:00")
      wait(1s)
    }

    expect tab.is_visible("Copied to Mar 1, 11:00 · Mar 1, 11:00.")
    expect lines_of(bo, eleven)[1..3] == ["3:00 Choir 10:00", "13:00 Choir 10:00"]
  })
}

test "someone who is copying an item is told if it's withdrawn, before their press or by it" {
  is_pressed = each(true, false)
  play(() => {
    crew = repeating_morning()
    tab = crew.ann.open_tab("/hours/{nine}")
    choose(tab, "Choir", copying)
    if is_pressed {
      tab.set_network(:late_request(2s))
      tab.click("Copy to Mar 1, 11:00")
    }

    withdraw(crew.bo, "Choir")
    wait(10s)
    expect tab.has_text(css("dialog"), "That item has been withdrawn.") and offers(tab) == []
    expect not tab.screen().contains("Copied to") and sheet_of(crew.ann, eleven).items.is_empty()
  })
}

test "the choice stays open if the original leaves the list of dropped items" {
  play(() => {
    crew = repeating_morning()
    drop_by_hand(crew.pat, "Choir")
    tab = crew.ann.open_tab("/dropped")
    choose(tab, "Choir", copying)
    put_back(crew.pat, "Choir")
    expect becomes_true(5s, () => tab.count(css("tbody strong")) == 0)
    wait(1s)
    tab.click("Copy to Mar 1, 11:00")
    expect lines_of(crew.ann, eleven)[1] == "3:00 Choir 10:00"
  })
}
