// What a drag does to the running order, and to the items that are dropped from it.
import test_tabs { BrowserTab, css }
import server/scenarios { TestClient }
import ./fixtures { add_item, empty_morning, fixed_at, piece, rows, ten }
import ./main { play }

with scenarios

fn move_by_keys(tab: BrowserTab, title: Str, key: Str) {
  tab.press_in("Move {title}", "space")
  tab.press(key)
  tab.press("space")
}

fn dropped(tab: BrowserTab) -> List<Text> { tab.texts(css(".dropped strong")) }

// The quiz is dropped, since it comes last of the three that are normal.
fn overbooked_ten() -> TestClient {
  crew = empty_morning()
  add_item(crew.ann, ten, piece("Mayor", :recording, :normal, "20:00"))
  add_item(crew.ann, ten, piece("Choir", :recording, :normal, "20:00"))
  add_item(crew.ann, ten, piece("Quiz", :recording, :normal, "18:00"))
  add_item(crew.ann, ten, piece("Floods", :recording, :high, "10:00"))
  crew.pat
}

test "an item that's dragged down stays planned, and a dropped one stays dropped" with test_tabs {
  by_pointer = each(true, false)
  play(() => {
    tab = overbooked_ten().open_tab("/hours/{ten}")
    if by_pointer {
      tab.drag("Move Mayor", "Move Choir")
    } else {
      move_by_keys(tab, "Mayor", "down")
    }

    expect rows(tab)[1..] == [
      "10:03:00 Choir 20:00",
      "10:23:00 Mayor 20:00",
      "10:43:00 Floods 10:00",
      "10:53:00 Filler 7:00",
    ]
    expect dropped(tab) == ["Quiz"]

    if by_pointer {
      tab.drag("Move Mayor", "Move Floods")
    } else {
      move_by_keys(tab, "Mayor", "down")
    }

    expect rows(tab)[1..] == [
      "10:03:00 Choir 20:00",
      "10:23:00 Floods 10:00",
      "10:33:00 Mayor 20:00",
      "10:53:00 Filler 7:00",
    ]
    expect dropped(tab) == ["Quiz"]
  })
}

test "a drag past a fixed row alone changes nothing" with test_tabs {
  play(() => {
    crew = empty_morning()
    add_item(crew.ann, ten, fixed_at("10:00", piece("Travel", :live, :essential, "2:00")))
    add_item(crew.ann, ten, piece("Mayor", :recording, :normal, "20:00"))
    add_item(crew.ann, ten, piece("Quiz", :recording, :normal, "30:00"))
    add_item(crew.ann, ten, piece("Floods", :recording, :high, "10:00"))
    tab = crew.pat.open_tab("/hours/{ten}")
    move_by_keys(tab, "Mayor", "up")
    expect rows(tab)[1..] == [
      "10:03:00 Filler 7:00", "10:10:00 Travel 2:00", "10:12:00 Mayor 20:00",
      "10:32:00 Floods 10:00", "10:42:00 Filler 18:00",
    ]
    expect dropped(tab) == ["Quiz"]
  })
}
