// These run after every change, whichever mutation made it. If one is broken, nothing is saved. A
// rule that's followed by `proved require` is also proved for every mutation.
part of state

pub State is saved_state.Stored {
  keeps_members = true
  keeps_jobs = true
  staff_role = Role.manager.rank()  // The lowest rank for an export that takes `Staff`.

  fn rules(before: State, after: State, edit tx: Tx) {
    // A new table won't compile until it's listed here, which is the time to give it a rule.
    State { station, names, hours, items, notes } = after

    only_own_name = names.all_changes(before.names, (member_id, _, _) => member_id == tx.user_id)
    kept_station = tx.keeps_rule(
      "only a manager changes the station or someone else's name",
      tx.role >= Role.manager.rank() or (only_own_name and station == before.station),
    )
    proved require kept_station

    is_scheduled_well = hours.all_changes(before.hours, (id, old_hour, _) => {
      old_hour is not none or (tx.role >= Role.presenter.rank() and phase(id, tx.now) != :over)
    })

    kept_schedule =
      tx.keeps_rule("only a presenter schedules an hour, and not in the past", is_scheduled_well)
    proved require kept_schedule

    only_own = items.all_changes(before.items, (_, old_item, new_item) => {
      is_same_item(old_item, new_item)
        or ((old_item?.producer_id else tx.user_id) == tx.user_id
          and (new_item?.producer_id else tx.user_id) == tx.user_id)
    })

    kept_only_own =
      tx.keeps_rule("only its producer adds, edits, moves or withdraws an item", only_own)
    proved require kept_only_own

    aired_is_final = items.all_changes(before.items, (_, old_item, new_item) => {
      old_item?.stage != :aired and (old_item?.stage != :on_air or is_same_item(old_item, new_item))
    })

    kept_aired = tx.keeps_rule("an item doesn't change once it's on air", aired_is_final)
    proved require kept_aired

    locked_is_unchanged = items.all_changes(before.items, (id, old_item, new_item) => {
      is_same_item(old_item, new_item) or not before.is_locked(id, tx.now)
    }) and notes.all_changes(before.notes, (id, _, _) => not before.is_locked(id, tx.now))

    kept_unchanged = tx.keeps_rule("a locked item doesn't change", locked_is_unchanged)
    proved require kept_unchanged

    stays_locked = items.all_changes(before.items, (_, old_item, new_item) => {
      is_same_item(old_item, new_item)
        or ((old_item is not some(left) or keeps_locks(before, after, left.hour, tx.now))
          and (new_item is not some(came) or keeps_locks(before, after, came.hour, tx.now)))
    })

    kept_locked = tx.keeps_rule("no producer unlocks an item", stays_locked)
    proved require kept_locked

    goes_forward = items.all_changes(before.items, (_, old_item, new_item) => {
      item = new_item else return true
      is_same_item(old_item, new_item)
        or (phase(item.hour, tx.now) != :over and item.hour >= (old_item?.hour else 0))
    })

    kept_forward =
      tx.keeps_rule("no item is saved in an earlier hour, or one that's over", goes_forward)
    proved require kept_forward

    fixed_has_room = items.all_changes(before.items, (id, old_item, new_item) => {
      item = new_item else return true
      is_same_item(old_item, new_item) or after.has_room_for_fixed(id, item)
    })

    kept_fixed = tx.keeps_rule(
      "a fixed item is essential, ends by the news and overlaps no other",
      fixed_has_room,
    )
    proved require kept_fixed

    fixed_in_time = items.all_changes(before.items, (_, old_item, new_item) => {
      item = new_item else return true
      start = item.details.fixed_start else return true
      (old_item?.hour == item.hour and old_item?.details.fixed_start == start)
        or tx.now.ms() < (item.hour + start.seconds + 1) * 1000
    })

    kept_in_time = tx.keeps_rule("no item is given a fixed start that has passed", fixed_in_time)
    proved require kept_in_time

    notes_follow_items = notes.all_changes(before.notes, (id, _, _) => {
      item = before.items.get(id) else return items.get(id)?.producer_id == tx.user_id
      item.producer_id == tx.user_id and item.stage is :queued | :pulled
    })

    kept_notes = tx.keeps_rule(
      "only its producer changes a note, and not once it's on air",
      notes_follow_items,
    )
    proved require kept_notes

    only_presenter = hours.all_old_rows(before.hours, hour => is_run_by(hour, tx))
      and items.all_changes(before.items, (_, old_item, new_item) => {
        (some(was), some(now)) = (old_item, new_item) else return true
        was.hour != now.hour
          or (was.position, was.stage) == (now.position, now.stage)
          or (before.hours.get(was.hour) is some(hour) and is_run_by(hour, tx))
      })

    kept_only_presenter =
      tx.keeps_rule("only its presenter or a manager runs an hour", only_presenter)
    proved require kept_only_presenter

    log_grows = hours.all_changes(before.hours, (id, old_hour, new_hour) => {
      (was, now) = (aired_in(old_hour), aired_in(new_hour))
      keeps_lines(was, now) and (now.size == was.size or phase(id, tx.now) != :upcoming)
    })

    kept_log = tx.keeps_rule("a log starts with its hour, and never loses a line", log_grows)
    proved require kept_log

    true_lengths = hours.all_changes(before.hours, (_, old_hour, new_hour) => {
      aired_in(new_hour).all(entry => aired_in(old_hour).has(entry) or before.could_run(entry))
    })

    kept_lengths = tx.keeps_rule("a recording is logged only at a supplied length", true_lengths)
    proved require kept_lengths

    follows_plan = hours.all_changes(before.hours, (id, old_hour, new_hour) => {
      record = new_hour?.log else return true
      record.aired.size == aired_in(old_hour).size
        or (HourId.of(id) is some(hour_id)
          and record.on_air == first_up(plans.queue_of(before, hour_id), record.time_left()))
    })

    kept_plan =
      tx.keeps_rule("logging a length puts the new plan's first line on air", follows_plan)
    proved require kept_plan

    stays_on_air = hours.all_changes(before.hours, (id, old_hour, new_hour) => {
      (some(was), some(now)) = (old_hour?.log, new_hour?.log) else return true
      is_correction = now.aired.size == was.aired.size and now.aired != was.aired
      not is_correction
        or now.on_air == was.on_air
        or before.cannot_finish(was.on_air, now.time_left())
        or (before.is_early(id, HourLog { ..now, on_air: was.on_air }, tx.now)
          and not before.is_early(id, was, tx.now))
    })

    kept_on_air =
      tx.keeps_rule("a correction leaves on air whatever can still go out", stays_on_air)
    proved require kept_on_air

    // The presenter may still choose to play a fixed item early, which leaves the log's lines
    // alone.
    never_early = hours.all_changes(before.hours, (id, old_hour, new_hour) => {
      (some(was), some(now)) = (old_hour?.log, new_hour?.log) else return true
      now.aired == was.aired
        or not before.is_early(id, now, tx.now)
        or (now.on_air == was.on_air and before.is_early(id, was, tx.now))
    })

    kept_on_time = tx.keeps_rule("no change to the log puts a fixed item on air early", never_early)
    proved require kept_on_time

    ends_by_news = hours.all_changes(before.hours, (_, old_hour, new_hour) => {
      (was, some(now)) = (old_hour?.log, new_hour?.log) else return true
      :item(id) = now.on_air.content else return true
      playing = items.get(id)?.details else return true
      (was?.on_air == now.on_air or playing.is_supplied(now.on_air.seconds))
        and (was == now or playing.kind is :live or now.on_air.seconds <= now.time_left())
    })

    kept_news = tx.keeps_rule(
      "an item goes on air at a supplied length, and a recording ends by the news",
      ends_by_news,
    )
    proved require kept_news
  }

  fn invariants(before: State, after: State, edit checks: saved_state.Checks) {
    State { hours, items, notes, .. } = after

    are_apart = hours.all_changes(before.hours, (id, old_hour, _) => {
      old_hour is not none or not after.overlaps_another(id)
    })

    kept_apart = checks.keeps_rule("no two hours overlap", are_apart)
    proved require kept_apart

    has_hour = items.all_new_values(before.items, item => item.hour, id => hours.has(id))
      and hours.all_changes(before.hours, (id, _, hour) => {
        hour is not none or items.count_by(it => it.hour, id) == 0
      })

    kept_has_hour = checks.keeps_rule("every item is in a scheduled hour", has_hour)
    proved require kept_has_hour

    has_item = notes.all_changes(before.notes, (id, _, note) => note is none or items.has(id))
      and items.all_changes(before.items, (id, _, item) => item is not none or not notes.has(id))

    kept_has_item = checks.keeps_rule("a note doesn't outlast its item", has_item)
    proved require kept_has_item

    agree = hours.all_changes(before.hours, (id, _, _) => after.log_matches_items(id))
      and items.all_changes(before.items, (_, _, item) => {
        item is not some(changed) or after.log_matches_items(changed.hour)
      })

    checks.guard_rule("the log and the items agree on what has aired", agree)
  }
}

// Whether an item is still as its producer left it. Its position and stage are the presenter's.
fn is_same_item(old_item: Item?, new_item: Item?) -> Bool {
  (some(was), some(now)) = (old_item, new_item) else return false
  was.producer_id == now.producer_id and was.hour == now.hour and was.details == now.details
}

fn is_run_by(hour: Hour, tx: Tx) -> Bool {
  tx.role >= Role.manager.rank()
    or (tx.role >= Role.presenter.rank() and tx.user_id == hour.show.presenter_id)
}

fn aired_in(hour: Hour?) -> List<Entry> { hour?.log.aired else [] }

fn keeps_lines(was: [Entry], now: [Entry]) -> Bool {
  claim result
    == (was.size <= now.size and (every i in 0..was.size { now[i].content == was[i].content }))

  if now.size < was.size { return false }
  for i, entry in was {
    if now[i].content != entry.content { return false }
  }

  true
}

// This doesn't call share/locks.stet, or a slip there would change the rule along with the code.
// Once the hour is over it's also true of a logged item, which can't change either.
fn State.is_locked(self, id: Str, now: Moment) -> Bool {
  item = @items.get(id) else return false
  plans.locked_in(self, item.hour, now).has(id)
    or (phase(item.hour, now) is :over and not plans.is_dropped(self, id, item, now))
}

fn keeps_locks(before: State, after: State, hour: HourId, now: Moment) -> Bool {
  still = plans.locked_in(after, hour, now)
  plans.locked_in(before, hour, now).all(id => still.has(id))
}

// This doesn't call share/fixing.stet, or a slip there would change the rule along with the code.
fn State.has_room_for_fixed(self, id: Str, item: Item) -> Bool {
  start = item.details.fixed_start?.seconds else return true
  end = start + item.details.full.seconds
  item.details.priority is :essential
    and end <= 3600
    and plans.items_in(self, item.hour).all(((other_id, other)) => {
      other_start = other.details.fixed_start?.seconds else return true
      other_id == id or end <= other_start or other_start + other.details.full.seconds <= start
    })
}

fn State.could_run(self, entry: Entry) -> Bool {
  :item(id) = entry.content else return true
  item = @items.get(id) else return true
  item.details.can_run(entry.seconds)
}

// The news can cut a live item off, but not a recording.
fn State.cannot_finish(self, playing: Entry, time_left: Int) -> Bool {
  is_live = playing.content is :item(id) and @items.get(id)?.details.kind == :live
  if is_live { time_left == 0 } else { playing.seconds > time_left }
}

// Whether a fixed item is on air, although neither the log nor the clock has reached its start.
fn State.is_early(self, hour_id: Int, record: HourLog, now: Moment) -> Bool {
  :item(id) = record.on_air.content else return false
  start = @items.get(id)?.details.fixed_start?.seconds else return false
  3600 - record.time_left() < start and now.ms().floor_div(1000) - start < hour_id
}

fn State.log_matches_items(self, hour_id: Int) -> Bool {
  record = @hours.get(hour_id)?.log else return true
  own = @items.all_with_key(it => it.hour, hour_id).to_map()
  (record.aired + [record.on_air]).all(entry => entry.content is not :item(id) or own.has(id))
    and own.all((id, item) => {
      times_logged = record.aired.count(entry => entry.content == :item(id))
      times_logged == (if item.stage is :aired { 1 } else { 0 })
        and (item.stage is :on_air) == (record.on_air.content == :item(id))
        and (item.stage != :on_air or item.details.is_supplied(record.on_air.seconds))
        and (item.stage != :on_air or not @cannot_finish(record.on_air, record.time_left()))
    })
}
