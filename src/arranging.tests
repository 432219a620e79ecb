// How the presenter drops items by hand, and drags them.
import test_tabs { BrowserTab, css }
import server/scenarios { TestClient }
import ../share/planner { timed_by_hand }
import ../share/sheet { Sheet, ShownItem }
import ./drawn_hours { DrawnHour, Progress, begin, fill }
import ./fixtures {
  Crew, add_item, busy_morning, choose, drop_by_hand, empty_morning, fixed_at, item_named, lines_of,
  log_lengths, move_by_keys, nine, piece, put_back, rows, set_clock, sheet_of, starts, ten, travel,
  travel_morning,
}
import ./main { play }
import ./people { invited }

with scenarios

test "an item that's dropped by hand stays out until it's put back" {
  play(() => {
    pat = busy_morning().pat
    drop_by_hand(pat, "Mayor")
    log_lengths(pat, ["3:00"])
    expect item_named(pat, "Mayor").status is :pulled and item_named(pat, "Choir").status is :on_air
    put_back(pat, "Mayor")
    expect lines_of(pat)[2] == "18:00 Mayor 20:00"
  })
}

test "nobody else arranges the hour, even for their own item" {
  play(() => {
    crew = busy_morning()
    mayor = item_named(crew.ann, "Mayor").id
    for other in [crew.ann, invited("sam", :presenter).0] {
      expect other.send(Server.arranging.reorder(nine, mayor, none)) fails e
        and e.kind is :forbidden
      expect drop_by_hand(other, "Mayor") fails e and e.kind is :forbidden
    }

    expect crew.pat.send(Server.arranging.set_pulled(ten, mayor, true)) fails e
      and e.message.contains("another hour")
  })
}

test "the presenter rearranges the hour from its screen" with test_tabs {
  play(() => {
    pat = busy_morning().pat
    log_lengths(pat, ["3:00"])
    tab = pat.open_tab("/hours/{nine}")
    move_by_keys(tab, "Floods", ["up"])
    expect rows(tab)[3..5] == ["09:38:00 Floods 10:00", "09:48:00 Quiz 10:00"]

    choose(tab, "Choir", "Drop from this hour")
    expect tab.is_visible("Dropped by presenter")
    choose(tab, "Quiz", "Play instead · 8:00")
    tab.click("Play it")
    choose(tab, "Choir", "Put it back")
    expect rows(tab)[1..4] == ["09:03:00 Quiz 8:00", "09:11:00 Mayor 20:00", "09:31:00 Choir 15:00"]
  })
}

// ## Drags

test "the presenter reorders what's still to come" {
  play(() => {
    pat = busy_morning().pat
    [mayor, choir, floods] =
      ["Mayor", "Choir", "Floods"].map(it => item_named(pat, it).id) else never
    pat.send(Server.arranging.reorder(nine, floods, mayor))
    log_lengths(pat, ["3:00", "10:00"])
    pat.send(Server.arranging.reorder(nine, choir, none))
    expect lines_of(pat)[1..5]
      == ["3:00 Floods 10:00", "13:00 Mayor 20:00", "33:00 Quiz 10:00", "43:00 Choir 15:00"]
    expect pat.send(Server.arranging.reorder(nine, each(floods, mayor), none)) fails e
      and e.message == "That item has already gone on air."
  })
}

test "a screen that's out of date can't put an item before one that has since aired" {
  play(() => {
    pat = busy_morning().pat
    late = Server.arranging.reorder(nine, item_named(pat, "Floods").id, item_named(pat, "Mayor").id)
    log_lengths(pat, ["3:00", "20:00"])
    expect pat.send(late) fails e and e.message == "The order has just changed. Try again."
  })
}

// ## Drags past a dropped item

fn dropped(tab: BrowserTab) -> List<Text> { tab.texts(css(".dropped strong")) }

// The quiz is dropped, since it comes last of the three that are normal.
fn overbooked_ten() -> TestClient {
  crew = empty_morning()
  add_item(crew.ann, ten, piece("Mayor", :recording, :normal, "20:00"))
  add_item(crew.ann, ten, piece("Choir", :recording, :normal, "20:00"))
  add_item(crew.ann, ten, piece("Quiz", :recording, :normal, "18:00"))
  add_item(crew.ann, ten, piece("Floods", :recording, :high, "10:00"))
  crew.pat
}

test "an item that's dragged down stays planned, and a dropped one stays dropped" with test_tabs {
  by_pointer = each(true, false)
  play(() => {
    tab = overbooked_ten().open_tab("/hours/{ten}")
    if by_pointer {
      tab.drag("Move Mayor", "Move Choir")
    } else {
      move_by_keys(tab, "Mayor", ["down"])
    }

    expect rows(tab)[1..] == [
      "10:03:00 Choir 20:00",
      "10:23:00 Mayor 20:00",
      "10:43:00 Floods 10:00",
      "10:53:00 Filler 7:00",
    ]
    expect dropped(tab) == ["Quiz"]

    if by_pointer {
      tab.drag("Move Mayor", "Move Floods")
    } else {
      move_by_keys(tab, "Mayor", ["down"])
    }

    expect rows(tab)[1..] == [
      "10:03:00 Choir 20:00",
      "10:23:00 Floods 10:00",
      "10:33:00 Mayor 20:00",
      "10:53:00 Filler 7:00",
    ]
    expect dropped(tab) == ["Quiz"]
  })
}

test "a dropped item comes back where it was, or just behind the item that was dragged past it" {
  (dragged, target, starts) = each(
    ("Choir", "Mayor", ["3:00 Mayor 20:00", "23:00 Quiz 18:00", "41:00 Floods 10:00"]),
    ("Mayor", "Floods", ["3:00 Mayor 20:00", "23:00 Quiz 18:00", "41:00 Floods 10:00"]),
    ("Mayor", "", ["3:00 Floods 10:00", "13:00 Mayor 20:00", "33:00 Quiz 18:00"]),
  )

  play(() => {
    pat = overbooked_ten()
    before: Text? = if target == "" { none } else { item_named(pat, target, ten).id }
    pat.send(Server.arranging.reorder(ten, item_named(pat, dragged, ten).id, before))
    drop_by_hand(pat, "Choir", ten)
    expect lines_of(pat, ten)[1..4] == starts.map(line => Text(line))
  })
}

test "a dropped item that a drag has passed comes back behind its equals, and ahead of the rest"
    with test_tabs {
  play(() => {
    Crew { pat, ann, .. } = empty_morning()
    for (title, full) in [
      ("Mayor", "20:00"), ("Choir", "20:00"), ("Quiz", "18:00"), ("Song", "5:00"),
    ] {
      add_item(ann, ten, piece(title, :recording, :normal, full))
    }

    add_item(ann, ten, piece("Joke", :recording, :low, "2:00"))
    tab = pat.open_tab("/hours/{ten}")
    expect dropped(tab) == ["Quiz"]
    move_by_keys(tab, "Choir", ["down"])
    expect starts(pat, ten)
      == "News 0:00, Mayor 3:00, Song 23:00, Choir 28:00, Joke 48:00, Filler 50:00"
    expect dropped(tab) == ["Quiz"]

    drop_by_hand(pat, "Mayor", ten)
    expect starts(pat, ten)
      == "News 0:00, Song 3:00, Choir 8:00, Quiz 28:00, Joke 46:00, Filler 48:00"
  })
}

// ## Drags beside a fixed item

test "a fixed item can't be dragged, and other items can be dragged past it" with test_tabs {
  play(() => {
    pat = travel_morning().pat
    tab = pat.open_tab("/hours/{nine}")
    move_by_keys(tab, "Quiz", ["up", "up"])
    expect rows(tab)[5..8]
      == ["09:30:00 Travel 2:00", "09:32:00 Quiz 6:00", "09:38:00 Phone-in 20:00"]

    move_by_keys(tab, "Song", ["down", "down"])
    expect rows(tab)[3..7] == [
      "09:28:00 Filler 2:00",
      "09:30:00 Travel 2:00",
      "09:32:00 Quiz 6:00",
      "09:38:00 Song 1:30",
    ]

    move_by_keys(tab, "Song", ["up", "up"])
    expect rows(tab)[3..7] == [
      "09:28:00 Song 1:30",
      "09:29:30 Filler 0:30",
      "09:30:00 Travel 2:00",
      "09:32:00 Quiz 6:00",
    ]

    expect tab.is_visible("Move Song") and not tab.is_visible("Move Travel")
    (song, fixed) = (item_named(pat, "Song").id, item_named(pat, "Travel").id)
    expect pat.send(Server.arranging.reorder(nine, fixed, song)) fails e
      and e.message == "That item has a fixed start, so it can't be dragged."
    expect pat.send(Server.arranging.reorder(nine, song, fixed)) fails e
      and e.message == "The order has just changed. Try again."
  })
}

test "a drag past a fixed row alone changes nothing" with test_tabs {
  play(() => {
    crew = empty_morning()
    add_item(crew.ann, ten, fixed_at("10:00", piece("Travel", :live, :essential, "2:00")))
    add_item(crew.ann, ten, piece("Mayor", :recording, :normal, "20:00"))
    add_item(crew.ann, ten, piece("Quiz", :recording, :normal, "30:00"))
    add_item(crew.ann, ten, piece("Floods", :recording, :high, "10:00"))
    tab = crew.pat.open_tab("/hours/{ten}")
    move_by_keys(tab, "Mayor", ["up"])
    expect rows(tab)[1..] == [
      "10:03:00 Filler 7:00", "10:10:00 Travel 2:00", "10:12:00 Mayor 20:00",
      "10:32:00 Floods 10:00", "10:42:00 Filler 18:00",
    ]
    expect dropped(tab) == ["Quiz"]
  })
}

// The drama only fits if the mayor goes before the travel, which is the order that's asked for.
test "with a fixed item, a drag costs a planned item its place only to a more important one" {
  drama = each(Priority.normal, Priority.high)
  play(() => {
    crew = empty_morning()
    add_item(crew.ann, nine, travel())
    add_item(crew.ann, nine, piece("Floods", :live, :high, "10:00"))
    add_item(crew.ann, nine, piece("Mayor", :live, :high, "20:00"))
    add_item(crew.ann, nine, piece("Drama", :recording, drama, "15:00"))
    add_item(crew.ann, nine, piece("Song", :recording, :normal, "5:00"))
    expect item_named(crew.pat, "Drama").status is :dropped

    check_drag(crew.pat, item_named(crew.pat, "Mayor").id, item_named(crew.pat, "Floods").id)
    expect lines_of(crew.pat)[4..6] == [
      "32:00 Floods 10:00",
      if drama is :high { "42:00 Drama 15:00" } else { "42:00 Song 5:00" },
    ]
  })
}

// ## Any drag, in any hour

fn has_line(item: ShownItem) -> Bool { item.status is :planned | :shortened }

fn planned_unfixed(hour: Sheet) -> List<Text> {
  hour.items.filter(item => has_line(item) and not item.details.is_fixed()).map(item => item.id)
}

// Drags an item, and compares what the presenter sees before and after. The order has to be the one
// that was asked for, and an item may only be lost if it no longer fits or a higher one comes back.
fn check_drag(presenter: TestClient, id: Str, target: Text?) {
  before = sheet_of(presenter)
  presenter.send(Server.arranging.reorder(nine, id, target))
  after = sheet_of(presenter)

  var asked = before.items.filter(item => item.id != id)
  dragged = before.item_of(:item(id)) else panic("it isn't there")
  asked.insert(asked.find_where(item => item.id == target) else asked.size, dragged)
  asked.retain(has_line)
  asked_ids = asked.filter(item => not item.details.is_fixed()).map(item => item.id)
  expect planned_unfixed(after).filter(it => asked_ids.has(it))
    == asked_ids.filter(it => planned_unfixed(after).has(it))

  if has_line(dragged) and asked_ids == planned_unfixed(before) { expect after == before }
  if not before.items.any(item => item.details.is_fixed()) {
    expect after.order.dropped.sorted() == before.order.dropped.sorted()
  }

  still_fit = timed_by_hand(asked.map(it => it.details), before.order.room).all(it => it.1 > 0)
  back = after.items.filter(item => has_line(item) and before.order.dropped.has(item.id))
  for lost in asked.filter(item => after.order.dropped.has(item.id)) {
    expect not still_fit or back.any(it => it.details.priority.rank > lost.details.priority.rank)
  }
}

// A screen that's out of date can drag a dropped item too, or put another before one.
test "a drag gives the order that was asked for, and drops nothing that could have stayed" (
  drawn: DrawnHour,
  progress: Progress?,
) {
  set_time_limit(5m)
  play(() => {
    crew = empty_morning()
    fill(crew.ann, nine, drawn)
    if progress is some(so_far) { begin(crew.pat, nine, so_far) }
    movable = sheet_of(crew.pat).items
      .filter(item => item.status is not :aired | :on_air and not item.details.is_fixed())
      .map(item => item.id)

    for id in movable {
      // The clock stands still, since filler that's on air would change the plan too.
      set_clock(crew.pat, (progress?.minute else 0) * 60)
      for target in movable.filter(it => it != id) { check_drag(crew.pat, id, target) }
      check_drag(crew.pat, id, none)
    }
  })
}
