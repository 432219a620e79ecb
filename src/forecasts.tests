// On drawn hours, each forecast that the page shows has to come true.
import calls { Seen }
import server/scenarios { TestClient }
import ../share/details { Details, FixedStart, ItemForm, Kind, Priority }
import ../share/fixing
import ../share/forecast { Delay, Fit, Forecast }
import ../share/length { Length }
import ../share/refusals
import ../share/sheet { Sheet }
import ./drawn_hours { Drawn, DrawnHour, Fives, Miss, Progress, begin, details_of, fill }
import ./fixtures {
  add_item, drop_by_hand, empty_morning, item_named, log_lengths, march, nine, piece, sheet_of,
  spot, ten, travel_morning,
}
import ./items
import ./lists
import ./main { play }
import ./shows { Booking }
import ./studio

with scenarios

// Works out what really happened from the two running orders' lines. `from` is the second at which
// the time that was planned for begins.
fn what_happened(before: Sheet, after: Sheet, from: Int) -> Forecast {
  fillers = after.order.lines.filter(line => line.content is :filler)
  var happened = Forecast {
    filler: fillers.sum(line => max(0, line.start + line.seconds - max(line.start, from))),
  }

  for item in before.items {
    if item.status is :aired | :on_air { continue }
    was = before.order.line_of(item.id)?.seconds else 0
    now = after.order.line_of(item.id)?.seconds else 0
    if now > was { happened.restored.push(item.details.title) }
    if 0 < now < was { happened.shortened.push(item.details.title) }
    if 0 == now < was { happened.dropped.push(item.details.title) }
    if late_by(after, item.id) > 0 {
      happened.delays.push(Delay { title: item.details.title, seconds: late_by(after, item.id) })
    }
  }

  happened
}

fn late_by(hour: Sheet, id: Str) -> Int {
  line = hour.order.line_of(id) else return 0
  line.start - (hour.item_of(:item(id))?.details.fixed_start?.seconds else line.start)
}

// `fit` is what someone was told before they placed the item.
fn check_fit(fit: Fit, id: Str, before: Sheet, after: Sheet) {
  placed = after.item_of(:item(id)) else panic("it wasn't placed")
  expect fit.summary().contains("Fits")
    != (placed.is_locked_in_live_hour or placed.status is :dropped)
  expect fit.summary().contains("log is behind") == placed.is_locked_in_live_hour

  var others = what_happened(before, after, 3600 - after.order.room)
  others.delays.retain(delay => {
    not before.items.any(
      it => it.details.title == delay.title and late_by(before, it.id) == delay.seconds
    )
  })

  expect (fit.status, fit.late_by, fit.others) == (placed.status, late_by(after, id), others)
}

test "“If it ends now” is what happens once that length is logged" (
  drawn: DrawnHour,
  progress: Progress,
  lengths: ((Fives, Miss), (Fives, Miss), (Fives, Miss)),
) {
  set_time_limit(5m)
  play(() => {
    crew = empty_morning()
    fill(crew.ann, nine, drawn)
    begin(crew.pat, nine, progress)
    for (size, miss) in [lengths.0, lengths.1, lengths.2] {
      before = sheet_of(crew.pat)
      asked = size * 300 + miss
      ran = Length.of(min(asked, 3600 - before.cue.start)) else return
      crew.pat.send(Server.studio.record(Seen.of(before.cue), ran))
      expect forecast.if_on_air_runs(before, asked, progress.minute * 60)
        == what_happened(before, sheet_of(crew.pat), before.cue.start + ran.seconds)
    }
  })
}

test "“Fits in full” and the rest are what happens once the item is added" (
  drawn: DrawnHour,
  progress: Progress,
  added: (Drawn, Drawn),
) {
  set_time_limit(5m)
  play(() => {
    crew = empty_morning()
    fill(crew.ann, nine, drawn)
    begin(crew.pat, nine, progress)
    for entered in [details_of(added.0, "New"), details_of(added.1, "Newer")] {
      before = sheet_of(crew.bo)
      adding = Server.items.add(nine, ItemForm { details: entered })
      if refusals.refusal_to_add(before, entered, progress.minute * 60) is some(reason) {
        expect crew.bo.send(adding) fails e and e.message == reason
      } else {
        id = crew.bo.send(adding)
        check_fit(
          forecast.if_added(before, entered, progress.minute * 60),
          id,
          before,
          sheet_of(crew.bo),
        )
      }
    }
  })
}

test "an hour is offered for a dropped item just if it can move there, with the fit that it then has" (
  drawn: DrawnHour,
  progress: Progress,
  moved: Drawn,
) {
  set_time_limit(5m)
  play(() => {
    crew = empty_morning()
    entered = details_of(moved, "Moved")
    id = crew.bo.send(Server.items.add(nine, ItemForm { details: entered }))
    drop_by_hand(crew.pat, "Moved")
    fill(crew.ann, ten, drawn)
    begin(crew.pat, ten, progress)

    before = sheet_of(crew.bo, ten)
    opening = crew.bo.send(Server.lists.openings(id, none)).first_where(it => it.when.id == ten)
    moving = Server.items.move(Seen.of(item_named(crew.bo, "Moved").placed()), ten)
    if opening is some(offered) {
      crew.bo.send(moving)
      check_fit(offered.fit, id, before, sheet_of(crew.bo, ten))
    } else {
      reason = if entered.fixed_start is some(start) and start.seconds < progress.minute * 60 {
        "The clock is already past"
      } else if before.items.any(it => fixing.overlap(entered, it.details)) {
        "That would overlap"
      } else if progress.minute * 60 + entered.shortest() > 3600 {
        "It's too late"
      } else {
        "The log is behind"
      }

      expect crew.bo.send(moving) fails e and e.message.starts_with(reason)
    }
  })
}

test "an item in the hour that's going out is offered a later one just if it can leave" (
  drawn: DrawnHour,
  progress: Progress,
) {
  set_time_limit(5m)
  play(() => {
    crew = empty_morning()
    fill(crew.ann, nine, drawn)
    begin(crew.pat, nine, progress)
    for listed in sheet_of(crew.ann).items.reversed() {
      is_offered =
        crew.ann.send(Server.lists.openings(listed.id, none)).any(it => it.when.id == ten)
      moving = Server.items.move(Seen.of(item_named(crew.ann, listed.details.title).placed()), ten)
      if is_offered { crew.ann.send(moving) } else { expect crew.ann.send(moving) fails _ }
    }
  })
}

// The original is one of a drawn hour's items, so it may be locked, dropped, on air or logged.
test "an hour is offered for a copy just if it takes one, with the fit that it then has" (
  drawn: (DrawnHour, DrawnHour),
  progress: (Progress, Progress?),
  pick: u8,
) {
  set_time_limit(5m)
  play(() => {
    crew = empty_morning()
    fill(crew.ann, nine, drawn.0)
    fill(crew.ann, ten, drawn.1)
    begin(crew.pat, nine, progress.0)
    if progress.1 is some(later) { begin(crew.pat, ten, later) }

    (own_hour, before) = (sheet_of(crew.bo), sheet_of(crew.bo, ten))
    original = own_hour.items[pick % own_hour.items.size]
    offers = crew.bo.send(Server.lists.copy_openings(original.id, none))
    copying = Server.items.copy_to(original.id, ten)
    if offers.first_where(it => it.when.id == ten) is some(offered) {
      id = crew.bo.send(copying)
      check_fit(offered.fit, id, before, sheet_of(crew.bo, ten))
    } else {
      expect crew.bo.send(copying) fails e and e.kind is :invalid
    }

    expect sheet_of(crew.bo) == own_hour
  })
}

// Once the second item is on air, the first is no longer ahead of it, and fits after the fixed one.
test "a forecast allows for a dropped item that comes back once the next is on air" {
  play(() => {
    crew = empty_morning()
    add_item(crew.ann, nine, piece("First", :live, :low, "25:00"))
    add_item(crew.ann, nine, piece("Second", :live, :high, "20:00"))
    add_item(crew.ann, nine, spot("25:00"))
    expect forecast.if_on_air_runs(sheet_of(crew.pat), 180, 0).summary()
      == "Restores “First”. Leaves 11:30 of filler."
    log_lengths(crew.pat, ["3:00"])
    expect item_named(crew.pat, "First").status is :planned
  })
}

test "a fixed item is offered the first hours where its time is free, however far off they are" {
  play(() => {
    crew = travel_morning()
    booking = Booking { date: march(2), starts: 0, hour_count: 24, repeat: :daily, until: march(4) }
    crew.pat.send(Server.shows.add(sheet_of(crew.pat).show, booking))
    asking = Server.lists.openings(item_named(crew.bo, "Travel").id, none)
    taken = crew.bo.send(asking).map(it => it.when.id)
    expect taken.size == 25 and taken[0] == ten
    for hour in taken { add_item(crew.ann, hour, spot("31:00")) }

    offered = crew.bo.send(asking).map(it => it.when.id)
    expect offered.size == 25 and offered[0] == taken[24] + 3600
  })
}
