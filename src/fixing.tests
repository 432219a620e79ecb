// Which fixed starts a producer may give their items.
import tasks
import server/scenarios { TestClient }
import ../share/details { Details, ItemForm }
import ./fixtures {
  add_item, drop_by_hand, edit_item, fixed_at, item_named, length, log_lengths, move_to_ten, nine,
  set_clock, sheet_of, spot, ten, travel_morning,
}
import ./items
import ./main { play }

with scenarios

const overlaps_travel = "That would overlap “Travel”, which is fixed at 30:00 and runs 2:00."

fn fix(producer: TestClient, title: Str, start: Str) {
  edit_item(producer, title, form => { form.details = fixed_at(start, form.details) })
}

test "a fixed item may touch another, or the news" {
  start = each("29:30", "32:00", "59:30")
  play(() => {
    ann = travel_morning().ann
    add_item(ann, nine, spot(start))
    expect item_named(ann, "Spot").details == spot(start)
  })
}

test "it's refused if it overlaps either, or isn't essential" {
  play(() => {
    ann = travel_morning().ann
    for (entered, reason) in [
      (spot("29:31"), overlaps_travel),
      (spot("31:59"), overlaps_travel),
      (Details { ..spot("29:31"), short: length("0:20") }, overlaps_travel),
      (spot("59:31"), "That would run into the news. At 0:30 long, it has to start by 59:30."),
      (
        Details { ..spot("29:30"), priority: :high },
        "Only an essential item can have a fixed start.",
      ),
    ] {
      expect add_item(ann, nine, entered) fails e and e.message == reason
    }
  })
}

test "a dropped item keeps its time" {
  play(() => {
    crew = travel_morning()
    drop_by_hand(crew.pat, "Travel")
    expect add_item(crew.ann, nine, spot("30:00")) fails e and e.message == overlaps_travel
  })
}

test "an edit can set, change or remove a fixed start, by the same rules" {
  play(() => {
    crew = travel_morning()
    add_item(crew.ann, nine, spot(""))
    expect fix(crew.ann, "Spot", "31:59") fails e and e.message == overlaps_travel
    expect fix(crew.ann, "Song", "10:00") fails e and e.message.starts_with("Only an essential")
    fix(crew.ann, "Spot", "33:00")

    // An item isn't in its own way.
    fix(crew.bo, "Travel", "31:00")
    expect edit_item(crew.bo, "Travel", form => { form.details.full = length("2:01") }) fails e
      and e.message.contains("“Spot”")
    expect edit_item(crew.bo, "Travel", form => { form.details.priority = :high }) fails e
      and e.message.starts_with("Only an essential")
    fix(crew.bo, "Travel", "")
    expect item_named(crew.bo, "Travel").details.fixed_start is none
  })
}

test "a start can't be set or changed once the clock is past it, but can be kept" {
  play(() => {
    crew = travel_morning()
    set_clock(crew.pat, 12 * 60)
    log_lengths(crew.pat, ["3:00"])
    is_past = "The clock is already past 11:59 in that hour."
    expect add_item(crew.ann, nine, spot("11:59")) fails e and e.message == is_past
    expect fix(crew.bo, "Travel", "11:59") fails e and e.message == is_past
    add_item(crew.ann, nine, spot("12:00"))

    drop_by_hand(crew.pat, "Spot")
    set_clock(crew.pat, 13 * 60)
    edit_item(crew.ann, "Spot", form => { form.details.title = "Bakery" })
  })
}

test "a moved item keeps its fixed start, which has to be free and still to come" {
  play(() => {
    crew = travel_morning()
    drop_by_hand(crew.pat, "Travel")
    set_clock(crew.bo, 3600 + 1801)
    expect move_to_ten(crew.bo, "Travel") fails e and e.message.starts_with("The clock is already")
  })

  play(() => {
    crew = travel_morning()
    drop_by_hand(crew.pat, "Travel")
    set_clock(crew.bo, 3600 + 1800)
    move_to_ten(crew.bo, "Travel")
    expect item_named(crew.bo, "Travel", ten).details.fixed_start?.seconds == 1800
  })

  play(() => {
    crew = travel_morning()
    add_item(crew.ann, ten, spot("31:00"))
    expect move_to_ten(crew.bo, "Travel") fails e
      and e.message == "That would overlap “Spot”, which is fixed at 31:00 and runs 0:30."
  })
}

test "of two producers who race for one time, just one gets it" {
  play(() => {
    crew = travel_morning()
    (producers, starts) = ([crew.ann, crew.bo], ["15:00", "15:29"])
    simulate(only: [], () => {
      replies = tasks.map_index(2, i => {
        producers[i].post_call(Server.items.add(ten, ItemForm { details: spot(starts[i]) }))
      })

      expect replies.count(reply => reply.contains("That would overlap")) == 1
    })

    expect sheet_of(crew.pat, ten).items.size == 1
  })
}
