// These tests break each rule on purpose. The mutations never do, so nothing else would notice if
// one were weakened.
import ../share/details { FixedStart, Kind }
import ../share/length { Length, Seconds }

// The clock is in the second of these hours, which Pat presents.
const past: HourId = 3_600
const current: HourId = 7_200
const next: HourId = 10_800

fn new_hour() -> Hour {
  news = Length { seconds: 180 }
  Hour { show: Show { title: "Drive", presenter_id: "pat", news }, log: HourLog(news) }
}

fn anns_item(hour: HourId, stage: Stage = :queued) -> Item {
  full = Length { seconds: 240 }
  tape = Details { title: "Tape", kind: :recording, priority: :low, full, short: none }
  Item { producer_id: "ann", hour, position: 1, details: tape, stage }
}

fn sample_state() -> State {
  var db = State {}
  for id in [past, current, next] { db.hours.insert(id, new_hour()) }
  _ = db.hours.update(current, hour => {
    hour.log = HourLog {
      aired: [
        Entry { content: :news, seconds: 180 },
        Entry { content: :item("aired"), seconds: 240 },
      ],
      on_air: Entry { content: :item("on air"), seconds: 240 },
    }
  })

  db.items.insert("left over", anns_item(past))
  db.items.insert("pulled", anns_item(past, :pulled))
  db.items.insert("aired", anns_item(current, :aired))
  db.items.insert("on air", anns_item(current, :on_air))
  db.items.insert("queued", anns_item(current))
  db.items.insert("later", anns_item(next))
  db
}

fn is_allowed(user_id: Str, role: Role, make_edit: fn(edit State)) -> Bool {
  broken_rule(sample_state(), user_id, role, make_edit) is none
}

// Returns the name of the first rule that a change breaks.
fn broken_rule(before: State, user_id: Str, role: Role, make_edit: fn(edit State)) -> Text? {
  var after = copy before
  var tx = saved_state.fake_tx(user_id, Moment.from_ms((current + 600) * 1000), role.rank())
  make_edit(edit after)
  saved_state.run_rules(before, after, edit tx)
  tx.broken_rule.map(rule => "{rule.text()}")
}

fn may_edit_item(user_id: Str, role: Role, id: Str, make_edit: fn(edit Item)) -> Bool {
  is_allowed(user_id, role, db => { _ = db.items.update(id, make_edit) })
}

test "only a manager changes the station or someone else's name" {
  expect is_allowed("ann", :waiting, db => db.names.put("ann", "Ann"))
  role = each(Role.presenter, Role.manager)
  expect is_allowed("bo", role, db => db.names.put("ann", "Ann")) == (role is :manager)
  expect is_allowed("bo", role, db => { db.station.zone = "Asia/Tokyo" }) == (role is :manager)
}

test "only a presenter schedules an hour, and not in the past" {
  expect is_allowed("pat", :presenter, db => db.hours.put(36_000, new_hour()))
  expect not is_allowed("pat", :producer, db => db.hours.put(36_000, new_hour()))
  expect not is_allowed("pat", :presenter, db => db.hours.put(0, new_hour()))
}

test "no two hours overlap" {
  gap = each(1800, 3599, 3600)
  expect (gap == 3600) == is_allowed("pat", :presenter, db => {
    db.hours.put(36_000, new_hour())
    db.hours.put(36_000 + gap, new_hour())
  })
}

test "every item is in a scheduled hour" {
  expect not is_allowed("ann", :producer, db => db.items.put("new", anns_item(36_000)))
  expect not is_allowed("pat", :manager, db => db.hours.remove(next))
}

test "only its producer adds, edits, moves or withdraws an item" {
  user = each("ann", "bo")
  is_ann = user == "ann"
  expect is_ann == is_allowed(user, :manager, db => db.items.put("new", anns_item(next)))
  expect is_ann == is_allowed(user, :manager, db => db.items.remove("queued"))
  expect is_ann == may_edit_item(user, :manager, "queued", item => { item.hour = next })
  expect is_ann == may_edit_item(user, :manager, "queued", item => { item.details.title = "New" })
  expect not may_edit_item(user, :manager, "queued", item => { item.producer_id = "bo" })
}

test "an item doesn't change once it's on air" {
  id = each("aired", "on air")
  expect not is_allowed("ann", :manager, db => db.items.remove(id))
  expect not may_edit_item("ann", :manager, id, item => { item.details.title = "New" })
  expect not may_edit_item("ann", :manager, "aired", item => { item.stage = :queued })
}

test "once its hour is over, only a dropped item changes" {
  // The news is still on air by the log, which leaves 57 minutes.
  var before = sample_state()
  var too_long = anns_item(past)
  too_long.details.full = Length { seconds: 58 * 60 }
  before.items.insert("dropped", too_long)

  id = each("left over", "dropped", "pulled")
  expected: Text? = if id == "left over" { "a locked item doesn't change" } else { none }

  expect expected == broken_rule(before, "ann", :producer, db => db.items.remove(id))
  expect expected == broken_rule(before, "ann", :producer, db => {
    _ = db.items.update(id, item => { item.hour = next })
  })

  expect expected
    == broken_rule(before, "ann", :producer, db => db.notes.put(id, Private("ann", Note {
      text: "Hello",
    })))
}

// The queued item then starts this many seconds into the hour, where the clock is at 600.
fn with_queue_from(start: Int) -> State {
  var db = sample_state()
  _ = db.hours.update(current, hour => { hour.log = hour.log.with_corrected(0, start - 480) })
  db
}

test "a planned item doesn't change once the clock is past its start" {
  start = each(599, 600)
  before = with_queue_from(start)
  expected: Text? = if start == 599 { "a locked item doesn't change" } else { none }
  expect expected == broken_rule(before, "ann", :producer, db => db.items.remove("queued"))
  expect expected == broken_rule(before, "ann", :producer, db => {
    _ = db.items.update("queued", item => { item.details.title = "New" })
  })

  expect expected == broken_rule(before, "ann", :producer, db => {
    db.notes.put("queued", Private("ann", Note { text: "Hello" }))
  })
}

fn urgent_item(position: Int, seconds: Int) -> Item {
  var item = Item { ..anns_item(current), position }
  item.details.priority = :essential
  item.details.full = Length { seconds }
  item
}

test "no producer unlocks an item" {
  (before, rule) = (with_queue_from(500), "no producer unlocks an item")
  adding: List<(Item, Text?)> = [
    (urgent_item(2, 2860), none),
    (urgent_item(2, 2861), rule),  // This drops it.
    (urgent_item(0, 99), none),
    (urgent_item(0, 100), rule),  // This delays it until the clock's own second.
  ]

  for (item, expected) in adding {
    expect expected == broken_rule(before, "ann", :producer, db => db.items.put("new", item))
  }

  // Taking the long item away brings back one that comes earlier.
  var crowded = copy before
  crowded.items.insert("dropped", Item { ..anns_item(current), position: 0 })
  crowded.items.put("queued", urgent_item(1, 240))
  crowded.items.insert("long", urgent_item(2, 2860))
  expect rule == broken_rule(crowded, "ann", :producer, db => db.items.remove("long"))
  expect rule == broken_rule(crowded, "ann", :producer, db => {
    _ = db.items.update("long", item => { item.hour = next })
  })
}

test "no item is saved in an earlier hour, or one that's over" {
  expect may_edit_item("ann", :producer, "pulled", item => { item.hour = current })
  expect not may_edit_item("ann", :producer, "pulled", item => { item.details.title = "New" })
  expect not may_edit_item("ann", :producer, "later", item => { item.hour = current })
  expect not is_allowed("ann", :producer, db => db.items.put("new", anns_item(past)))
}

// It runs for 240 seconds.
fn fixed_item(hour: HourId, seconds: Seconds, stage: Stage = :queued) -> Item {
  var item = anns_item(hour, stage)
  item.details.priority = :essential
  item.details.fixed_start = FixedStart { seconds }
  item
}

test "a fixed item is essential, ends by the news and overlaps no other" {
  rule = "a fixed item is essential, ends by the news and overlaps no other"
  var before = sample_state()
  before.items.insert("travel", fixed_item(next, 1800, each(:queued, :pulled)))
  var unimportant = fixed_item(next, 600)
  unimportant.details.priority = :high
  adding: List<(Item, Text?)> = [
    (unimportant, rule),
    (fixed_item(next, 1560), none),
    (fixed_item(next, 1561), rule),
    (fixed_item(next, 2039), rule),
    (fixed_item(next, 2040), none),
    (fixed_item(next, 3360), none),
    (fixed_item(next, 3361), rule),
  ]

  for (item, expected) in adding {
    expect expected == broken_rule(before, "ann", :producer, db => db.items.put("new", item))
  }
}

test "no item is given a fixed start that has passed" {
  start: Seconds = each(599, 600)
  expected: Text? = if start == 599 {
    "no item is given a fixed start that has passed"
  } else {
    none
  }

  var before = sample_state()
  before.items.put("pulled", fixed_item(past, start, :pulled))
  id = each("new", "queued", "pulled")
  expect expected
    == broken_rule(before, "ann", :producer, db => db.items.put(id, fixed_item(current, start)))
}

fn may_edit_log(user_id: Str, role: Role, id: HourId, change: fn(HourLog) -> HourLog) -> Bool {
  is_allowed(user_id, role, db => {
    _ = db.hours.update(id, hour => { hour.log = change(hour.log) })
  })
}

test "only its presenter or a manager runs an hour" {
  (user, role) = (each("pat", "ann"), each(Role.producer, Role.presenter, Role.manager))
  may = role is :manager or (user == "pat" and role is :presenter)
  expect may == may_edit_log(user, role, current, it => it.with_corrected(0, 200))
  expect may == may_edit_item(user, role, "queued", item => { item.position = 9 })
  expect may == may_edit_item(user, role, "queued", item => { item.stage = :pulled })
}

fn end_news(edit db: State, id: HourId, on_air: Entry) {
  _ = db.hours.update(id, hour => { hour.log = HourLog { ..hour.log.with_ended(180), on_air } })
  if on_air.content is :item(started) {
    _ = db.items.update(started, item => { item.stage = :on_air })
  }
}

fn playing(id: Str, seconds: Seconds = 240) -> Entry { Entry { content: :item(id), seconds } }

test "logging a length puts the new plan's first line on air" {
  var before = sample_state()
  before.items.insert("second", Item { ..anns_item(past), position: 2 })
  _ = before.items.update("left over", item => { item.details.short = Length { seconds: 100 } })
  expect broken_rule(before, "pat", :presenter, db => end_news(edit db, past, playing("left over")))
    is none

  wrong = each(playing("second"), playing("left over", 100), log.open_filler)
  expect broken_rule(before, "pat", :presenter, db => end_news(edit db, past, wrong))
    == "logging a length puts the new plan's first line on air"
}

test "a correction leaves on air whatever can still go out" {
  (kind, time_left) = (each(Kind.live, Kind.recording), each(240, 239, 1, 0))
  var before = sample_state()
  _ = before.items.update("on air", item => { item.details.kind = kind })
  broken = broken_rule(before, "pat", :presenter, db => {
    _ = db.items.update("on air", item => { item.stage = :queued })
    _ = db.hours.update(current, hour => {
      hour.log = HourLog { ..hour.log, on_air: log.open_filler }.with_corrected(0, 3360 - time_left)
    })
  })

  if time_left == 0 or (kind is :recording and time_left < 240) {
    expect broken is none
  } else {
    expect broken == "a correction leaves on air whatever can still go out"
  }
}

// The item on air starts at 700 by the log, and the clock is at 600.
fn with_fixed_on_air(start: Seconds) -> State {
  var db = with_queue_from(940)
  db.items.put("on air", fixed_item(current, start, :on_air))
  db
}

test "no change to the log puts a fixed item on air early" {
  (fixed, corrected, is_broken) = each(
    (700, 699, true),
    (699, 699, false),
    (701, 500, false),
    (601, 500, true),
    (600, 500, false),
  )
  broken = broken_rule(with_fixed_on_air(fixed), "pat", :presenter, db => {
    _ = db.hours.update(current, hour => { hour.log = hour.log.with_corrected(0, corrected - 240) })
  })

  if is_broken {
    expect broken == "no change to the log puts a fixed item on air early"
  } else {
    expect broken is none
  }
}

test "a correction may only take a fixed item off air if it would have made it early" {
  (fixed, corrected, may_leave) = each(
    (700, 699, true),
    (699, 699, false),
    (701, 500, false),
    (601, 500, true),
    (600, 500, false),
  )
  broken = broken_rule(with_fixed_on_air(fixed), "pat", :presenter, db => {
    _ = db.items.update("on air", item => { item.stage = :queued })
    _ = db.hours.update(current, hour => {
      hour.log = HourLog { ..hour.log, on_air: log.open_filler }.with_corrected(0, corrected - 240)
    })
  })

  if may_leave {
    expect broken is none
  } else {
    expect broken == "a correction leaves on air whatever can still go out"
  }
}

test "a log starts with its hour, and never loses a line" {
  expect is_allowed("pat", :presenter, db => end_news(edit db, past, playing("left over")))
  expect not is_allowed("pat", :presenter, db => end_news(edit db, next, playing("later")))
  expect not may_edit_log("pat", :presenter, current, it => HourLog { ..it, aired: it.aired[1..] })
  expect not may_edit_log("pat", :presenter, current, it => HourLog {
    ..it,
    aired: it.aired.reversed(),
  })
}

test "a recording is logged only at a supplied length" {
  expect not may_edit_log("pat", :presenter, current, it => it.with_corrected(1, 239))
  expect not may_edit_log("pat", :presenter, current, it => HourLog {
    ..it,
    on_air: Entry { ..it.on_air, seconds: 239 },
  })
}

test "a recording isn't left on air to run into the news" {
  time_left = each(240, 239, 0)
  expect (time_left == 240)
    == may_edit_log("pat", :presenter, current, it => it.with_corrected(0, 3360 - time_left))
}

test "an item goes on air at a supplied length, and a recording ends by the news" {
  (kind, time_left, seconds) = (each(Kind.live, Kind.recording), each(240, 239), each(240, 239))
  var before = with_queue_from(3600 - time_left + 240)
  _ = before.items.update("queued", item => { item.details.kind = kind })
  broken = broken_rule(before, "pat", :presenter, db => {
    _ = db.items.update("on air", item => { item.stage = :queued })
    _ = db.items.update("queued", item => { item.stage = :on_air })
    _ = db.hours.update(current, hour => { hour.log.on_air = playing("queued", seconds) })
  })

  if seconds == 240 and (kind is :live or time_left == 240) {
    expect broken is none
  } else {
    expect broken == "an item goes on air at a supplied length, and a recording ends by the news"
  }
}

test "the log and the items agree on what has aired" {
  expect not may_edit_item("pat", :presenter, "queued", item => {
    item.stage = each(:on_air, :aired)
  })

  expect not may_edit_item("pat", :presenter, "on air", item => { item.stage = :queued })
  expect broken_rule(sample_state(), "pat", :presenter, db => {
    _ = db.hours.update(current, hour => {
      hour.log = HourLog { ..hour.log.with_ended(240), on_air: playing("queued") }
    })

    _ = db.items.update("queued", item => { item.stage = :on_air })
  }) == "the log and the items agree on what has aired"
}

// The rules about changes look at an hour only if its own row is edited.
test "what's on air has a supplied length, and time to go out" {
  var before = sample_state()
  _ = before.hours.update(current, hour => {
    hour.log = each(
      HourLog { ..hour.log, on_air: playing("on air", 239) },
      hour.log.with_corrected(0, 3360 - 239),
    )
  })

  expect broken_rule(before, "pat", :presenter, db => {
    _ = db.items.update("queued", item => { item.position = 9 })
  }) == "what's on air has a supplied length, and time to go out"
}

test "only its producer changes a note, and not once it's on air" {
  (user, id) = (each("ann", "pat"), each("queued", "on air", "aired", "no item"))
  saves = is_allowed(user, :manager, db => db.notes.put(id, Private(user, Note { text: "Hello" })))
  expect saves == (user == "ann" and id == "queued")
}

test "a note doesn't outlast its item" {
  var before = sample_state()
  before.notes.insert("queued", Private("ann", Note { text: "555 0100" }))
  expect broken_rule(before, "ann", :producer, db => db.items.remove("queued"))
    == "a note doesn't outlast its item"
  expect none == broken_rule(before, "ann", :producer, db => {
    db.items.remove("queued")
    db.notes.remove("queued")
  })
}
