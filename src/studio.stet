// What the presenter does while an hour goes out.
import calls { Edit, Seen }
import server/backend { Tx, User }
import ../share/hours { HourId, phase, seconds_into }
import ../share/length { Length, minutes, Seconds }
import ../share/log { Content, Entry, HourLog, open_filler }
import ../share/running_order { first_up }
import ../share/sheet { Cue }
import ./access { Member }
import ./arranging
import ./plans
import ./state { Hour, Item, Stage, State }

// Logs how long what's on air really ran, and puts the plan's next line on.
export mutation record(user: User, edit db: State, edit tx: Tx, cue: Seen<Cue>, ran: Length) {
  // The log gains just what the presenter saw on air, at the length that they gave.
  claim if succeeds {
    (old db).hours.row(cue.value.hour) is some(was)
      and db.hours.row(cue.value.hour) is some(saved)
      and saved.log.aired
        == was.log.aired + [Entry { content: cue.value.on_air.content, seconds: ran.seconds }]
  }

  // An item keeps the version that it went on air as.
  claim if succeeds and cue.value.on_air.content is :item(ended) {
    db.items.row(ended) is some(aired) and aired.cued == Length.of(cue.value.on_air.seconds)
  }

  hour = hour_at_cue(access.member(user), db, cue, tx.now)
  check_length(db, hour.log.on_air.content, ran, hour.log.time_left())
  move_on(edit db, cue.value.hour, hour, :aired, hour.log.with_ended(ran.seconds))
}

// Corrects the length on one line of the log.
export mutation correct(
  user: User,
  edit db: State,
  edit tx: Tx,
  id: HourId,
  line: Int,
  change: Edit<Length>,
) -> Length {
  hour = access.member(user).hour_to_run(db, id)
  entry = hour.log.aired.get(line) else fail calls.not_found("That isn't in the log.")
  ran = change.over(Length.of(entry.seconds) else panic("only a Length is ever logged"))
  check_length(db, entry.content, ran, hour.log.time_left() + entry.seconds)
  corrected = hour.log.with_corrected(line, ran.seconds)
  if can_stay_on_air(db, corrected, log.total(hour.log.aired), seconds_into(id, tx.now)) {
    db.hours.put(id, Hour { ..hour, log: corrected })
  } else {
    move_on(edit db, id, hour, :queued, corrected)
  }

  ran
}

// Plays filler, or one version of another item, in place of what's on air. That rejoins the queue.
export mutation play_instead(user: User, edit db: State, edit tx: Tx, cue: Seen<Cue>, next: Entry) {
  // While there's any time left, a live item that could be chosen at all isn't turned away.
  claim if access.member(user) returns presenter
      and hour_at_cue(presenter, old db, cue, (old tx).now) returns was
      and was.log.on_air.content is not :news
      and log.total(was.log.aired) < 3600
      and next.content is :item(guest)
      and arranging.item_to_come(presenter, old db, cue.value.hour, guest) returns chosen
      and chosen.details.kind is :live
      and chosen.details.is_supplied(next.seconds) {
    succeeds and db.hours.row(cue.value.hour)?.log.on_air == next
  }

  (me, id) = (access.member(user), cue.value.hour)
  var hour = hour_at_cue(me, db, cue, tx.now)
  if hour.log.on_air.content is :news or next.content is :news {
    fail calls.invalid("The news opens the hour, and can't be moved.")
  }

  if next.content is :item(item_id) {
    item = arranging.item_to_come(me, db, id, item_id)
    if not item.details.is_supplied(next.seconds) {
      fail calls.invalid("That item runs {item.details.lengths_text()}.")
    }

    if not item.details.can_be_on_air(next.seconds, hour.log.time_left()) {
      fail calls.invalid("That would run into the news.")
    }

    db.items.put(item_id, Item { ..item, stage: :on_air })
  }

  take_off_air(edit db, id, hour.log.on_air, :queued)
  hour.log.on_air = if next.content is :filler { open_filler } else { next }
  db.hours.put(id, hour)
}

// Drops the item that was to be on air, and puts the plan's next line on.
export mutation skip(user: User, edit db: State, edit tx: Tx, cue: Seen<Cue>) {
  hour = hour_at_cue(access.member(user), db, cue, tx.now)
  skip_item(edit db, cue.value.hour, hour, filler: none)
}

// The same, but the time since the item's start is logged as filler, so the plan allows for it.
export mutation skip_after_filler(user: User, edit db: State, edit tx: Tx, cue: Seen<Cue>) {
  // The item is dropped, and the log gains just the filler that brings it up to the clock.
  spec waited = seconds_into(cue.value.hour, (old tx).now) - cue.value.start
  claim if succeeds {
    (old db).hours.row(cue.value.hour) is some(was)
      and db.hours.row(cue.value.hour) is some(saved)
      and was.log.on_air.content is :item(skipped)
      and db.items.row(skipped)?.stage == :pulled
      and if Length.of(waited) is some(filler) {
        saved.log.aired == was.log.aired + [Entry { content: :filler, seconds: filler.seconds }]
      } else {
        saved.log.aired == was.log.aired
      }
  }

  id = cue.value.hour
  hour = hour_at_cue(access.member(user), db, cue, tx.now)
  if phase(id, tx.now) is :over {
    fail calls.invalid("The hour has moved on, and is over. The clock can't time its filler now.")
  }

  // A page that couldn't read the clock may have asked before any time had passed.
  skip_item(edit db, id, hour, filler: Length.of(seconds_into(id, tx.now) - cue.value.start))
}

// `filler` is what went out in the item's place, if anything did.
fn skip_item(edit db: State, id: HourId, hour: Hour, filler: Length?) {
  if hour.log.on_air.content is not :item(_) { fail calls.invalid("There's no item on air.") }
  var new_log = HourLog { ..hour.log, on_air: open_filler }
  if filler is some(ran) { new_log = new_log.with_ended(ran.seconds) }
  move_on(edit db, id, hour, :pulled, new_log)
}

// Returns an hour that has begun, if it's still at the point where the presenter saw it.
fn hour_at_cue(me: Member, db: State, cue: Seen<Cue>, now: Moment) -> Hour {
  id = cue.value.hour
  hour = me.hour_to_run(db, id)
  if phase(id, now) is :upcoming { fail calls.invalid("That hour hasn't begun yet.") }
  cue.check_unchanged(Cue(id, hour.log), "The hour has moved on. Check what's on air now.")
  hour
}

fn check_length(db: State, content: Content, ran: Length, time_left: Int) {
  if content is :item(id)
      and db.items.get(id) is some(item)
      and not item.details.can_run(ran.seconds) {
    fail calls.invalid("That's a recording, so it runs {item.details.lengths_text()}.")
  }

  if ran.seconds > time_left {
    fail calls.invalid(
      "The news starts on the hour, so the most that this can run is {minutes(time_left)}."
    )
  }
}

// `old_start` is when what's on air began, before the log was corrected.
fn can_stay_on_air(db: State, kept: HourLog, old_start: Int, elapsed: Seconds) -> Bool {
  :item(id) = kept.on_air.content else return true
  item = db.items.get(id) else panic("the log and the items agree")
  due = item.details.earliest_start()
  is_made_early = log.total(kept.aired) < due <= old_start and elapsed < due
  item.details.can_be_on_air(kept.on_air.seconds, kept.time_left()) and not is_made_early
}

// Takes what's on air off, and saves the hour with its new log and the new plan's first line on
// air. The item comes off first, since the plan has to allow for it if it's to be `:queued` again.
fn move_on(edit db: State, id: HourId, hour: Hour, stage: Stage, new_log: HourLog) {
  take_off_air(edit db, id, hour.log.on_air, stage)
  proof {
    if stage != :queued { plans.same_queue(old db, db, id) }
  }

  next = start_next(edit db, id, new_log.time_left())
  db.hours.put(id, Hour { ..hour, log: HourLog { ..new_log, on_air: next } })
}

// An item that has aired keeps the version that it was cued as.
fn take_off_air(edit db: State, hour_id: HourId, playing: Entry, stage: Stage) {
  :item(id) = playing.content else return
  var item = item_at_stage(db, hour_id, id, :on_air)
  item.stage = stage
  if stage is :aired { item.cued = Length.of(playing.seconds) }
  db.items.put(id, item)
}

fn start_next(edit db: State, hour_id: HourId, time_left: Seconds) -> Entry {
  claim result == first_up(plans.queue_of(old db, hour_id), time_left)

  next = first_up(plans.queue_of(db, hour_id), time_left)
  if next.content is :item(id) {
    db.items.put(id, Item { ..item_at_stage(db, hour_id, id, :queued), stage: :on_air })
  }

  next
}

fn item_at_stage(db: State, hour_id: HourId, id: Str, stage: Stage) -> Item {
  item = db.items.get(id) else panic("the log and the items agree")
  if item.hour != hour_id or item.stage != stage { panic("the log and the items agree") }
  item
}
