// The conditions of the rules about the station and its hours.
part of state

// ## The station

fn only_manager_renames(before: State, after: State, tx: Tx) -> Bool {
  only_own_name =
    after.names.all_changes(before.names, (member_id, _, _) => member_id == tx.user_id)
  tx.role >= Role.manager.rank() or (only_own_name and after.station == before.station)
}

// ## Hours

fn only_presenter_schedules(before: State, after: State, tx: Tx) -> Bool {
  after.hours.all_changes(before.hours, (id, old_hour, _) => {
    old_hour is not none or (tx.role >= Role.presenter.rank() and phase(id, tx.now) != :over)
  })
}

fn only_presenter_runs(before: State, after: State, tx: Tx) -> Bool {
  after.hours.all_old_rows(before.hours, hour => is_run_by(hour, tx))
    and after.items.all_changes(before.items, (_, old_item, new_item) => {
      (some(was), some(now)) = (old_item, new_item) else return true
      was.hour != now.hour
        or (was.position, was.stage) == (now.position, now.stage)
        or (before.hours.get(was.hour) is some(hour) and is_run_by(hour, tx))
    })
}

fn is_run_by(hour: Hour, tx: Tx) -> Bool {
  tx.role >= Role.manager.rank()
    or (tx.role >= Role.presenter.rank() and tx.user_id == hour.show.presenter_id)
}
