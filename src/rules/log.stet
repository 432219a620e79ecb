// The conditions of the rules about what has gone out in an hour, and what's going out now.
part of state

// ## The log

fn log_only_grows(before: State, after: State, tx: Tx) -> Bool {
  after.hours.all_changes(before.hours, (id, old_hour, new_hour) => {
    (was, now) = (aired_in(old_hour), aired_in(new_hour))
    keeps_lines(was, now) and (now.size == was.size or phase(id, tx.now) != :upcoming)
  })
}

fn has_true_lengths(before: State, after: State) -> Bool {
  after.hours.all_changes(before.hours, (_, old_hour, new_hour) => {
    aired_in(new_hour).all(entry => aired_in(old_hour).has(entry) or before.could_run(entry))
  })
}

fn aired_in(hour: Hour?) -> List<Entry> { hour?.log.aired else [] }

fn keeps_lines(was: [Entry], now: [Entry]) -> Bool {
  claim result
    == (was.size <= now.size and (every i in 0..was.size { now[i].content == was[i].content }))

  if now.size < was.size { return false }
  for i, entry in was {
    if now[i].content != entry.content { return false }
  }

  true
}

fn State.could_run(self, entry: Entry) -> Bool {
  :item(id) = entry.content else return true
  item = @items.get(id) else return true
  item.details.can_run(entry.seconds)
}

fn State.log_matches_items(self, hour_id: Int) -> Bool {
  record = @hours.get(hour_id)?.log else return true
  own = @items.all_with_key(it => it.hour, hour_id).to_map()
  (record.aired + [record.on_air]).all(entry => entry.content is not :item(id) or own.has(id))
    and own.all((id, item) => {
      times_logged = record.aired.count(entry => entry.content == :item(id))
      times_logged == (if item.stage is :aired { 1 } else { 0 })
        and (item.stage is :on_air) == (record.on_air.content == :item(id))
    })
}

// ## What's on air

fn follows_plan(before: State, after: State) -> Bool {
  after.hours.all_changes(before.hours, (id, old_hour, new_hour) => {
    record = new_hour?.log else return true
    record.aired.size == aired_in(old_hour).size
      or (HourId.of(id) is some(hour_id)
        and record.on_air == first_up(plans.queue_of(before, hour_id), record.time_left()))
  })
}

fn stays_on_air(before: State, after: State, tx: Tx) -> Bool {
  after.hours.all_changes(before.hours, (id, old_hour, new_hour) => {
    (some(was), some(now)) = (old_hour?.log, new_hour?.log) else return true
    is_correction = now.aired.size == was.aired.size and now.aired != was.aired
    not is_correction
      or now.on_air == was.on_air
      or before.cannot_finish(was.on_air, now.time_left())
      or (before.is_early(id, HourLog { ..now, on_air: was.on_air }, tx.now)
        and not before.is_early(id, was, tx.now))
  })
}

// The presenter may still choose to play a fixed item early, which leaves the log's lines alone.
fn is_never_early(before: State, after: State, tx: Tx) -> Bool {
  after.hours.all_changes(before.hours, (id, old_hour, new_hour) => {
    (some(was), some(now)) = (old_hour?.log, new_hour?.log) else return true
    now.aired == was.aired
      or not before.is_early(id, now, tx.now)
      or (now.on_air == was.on_air and before.is_early(id, was, tx.now))
  })
}

fn ends_by_news(before: State, after: State) -> Bool {
  after.hours.all_changes(before.hours, (_, old_hour, new_hour) => {
    (was, some(now)) = (old_hour?.log, new_hour?.log) else return true
    :item(id) = now.on_air.content else return true
    playing = after.items.get(id)?.details else return true
    (was?.on_air == now.on_air or playing.is_supplied(now.on_air.seconds))
      and (was == now or playing.kind is :live or now.on_air.seconds <= now.time_left())
  })
}

// `log_matches_items` sees to it that the log's item is there, and is the only one on air.
fn State.on_air_can_go_out(self, hour_id: Int) -> Bool {
  record = @hours.get(hour_id)?.log else return true
  :item(id) = record.on_air.content else return true
  playing = @items.get(id)?.details else return true
  playing.is_supplied(record.on_air.seconds)
    and not @cannot_finish(record.on_air, record.time_left())
}

// The news can cut a live item off, but not a recording.
fn State.cannot_finish(self, playing: Entry, time_left: Int) -> Bool {
  is_live = playing.content is :item(id) and @items.get(id)?.details.kind == :live
  if is_live { time_left == 0 } else { playing.seconds > time_left }
}

// Whether a fixed item is on air, although neither the log nor the clock has reached its start.
fn State.is_early(self, hour_id: Int, record: HourLog, now: Moment) -> Bool {
  :item(id) = record.on_air.content else return false
  start = @items.get(id)?.details.fixed_start?.seconds else return false

  // A table's key can be any Int, so `hour_id + start` could overflow, where this can't.
  3600 - record.time_left() < start and now.ms().floor_div(1000) - start < hour_id
}
