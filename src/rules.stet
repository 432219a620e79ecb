// These run after every change, whichever mutation made it. If one is broken, nothing is saved. A
// rule that's followed by `proved require` is also proved for every mutation. `rules` lists them by
// subject, and their conditions are in rules/, under the same headings.
part of state

pub State is saved_state.Stored {
  keeps_members = true
  keeps_jobs = true
  staff_role = Role.manager.rank()  // The lowest rank for an export that takes `Staff`.

  fn rules(before: State, after: State, edit tx: Tx) {
    // A new table won't compile until it's listed here, which is the time to give it a rule.
    State { station: _, names: _, hours: _, items: _, notes: _ } = after

    // ## The station
    kept_station = tx.keeps_rule(
      "only a manager changes the station or someone else's name",
      only_manager_renames(before, after, tx),
    )
    proved require kept_station

    // ## Items
    kept_own_items = tx.keeps_rule(
      "only its producer adds, edits, moves or withdraws an item",
      only_producer_edits(before, after, tx),
    )
    proved require kept_own_items

    kept_aired =
      tx.keeps_rule("an item doesn't change once it's on air", aired_is_final(before, after))
    proved require kept_aired

    kept_forward = tx.keeps_rule(
      "no item is saved in an earlier hour, or one that's over",
      goes_forward(before, after, tx),
    )
    proved require kept_forward

    // ## Locks
    kept_unchanged =
      tx.keeps_rule("a locked item doesn't change", locked_is_unchanged(before, after, tx))
    proved require kept_unchanged

    kept_still_locked =
      tx.keeps_rule("no producer unlocks an item", stays_locked(before, after, tx))
    proved require kept_still_locked

    // ## Fixed starts
    kept_room = tx.keeps_rule(
      "a fixed item is essential, ends by the news and overlaps no other",
      fixed_has_room(before, after),
    )
    proved require kept_room

    kept_start_ahead = tx.keeps_rule(
      "no item is given a fixed start that has passed",
      fixed_start_is_ahead(before, after, tx),
    )
    proved require kept_start_ahead

    // ## Notes
    kept_notes = tx.keeps_rule(
      "only its producer changes a note, and not once it's on air",
      only_producer_edits_note(before, after, tx),
    )
    proved require kept_notes

    // ## Hours
    kept_schedule = tx.keeps_rule(
      "only a presenter schedules an hour, and not in the past",
      only_presenter_schedules(before, after, tx),
    )
    proved require kept_schedule

    kept_presenter = tx.keeps_rule(
      "only its presenter or a manager runs an hour",
      only_presenter_runs(before, after, tx),
    )
    proved require kept_presenter

    // ## The log
    kept_log = tx.keeps_rule(
      "a log starts with its hour, and never loses a line",
      log_only_grows(before, after, tx),
    )
    proved require kept_log

    kept_lengths = tx.keeps_rule(
      "a recording is logged only at a supplied length",
      has_true_lengths(before, after),
    )
    proved require kept_lengths

    // ## What's on air
    kept_plan = tx.keeps_rule(
      "logging a length puts the new plan's first line on air",
      follows_plan(before, after),
    )
    proved require kept_plan

    kept_on_air = tx.keeps_rule(
      "a correction leaves on air whatever can still go out",
      stays_on_air(before, after, tx),
    )
    proved require kept_on_air

    kept_not_early = tx.keeps_rule(
      "no change to the log puts a fixed item on air early",
      is_never_early(before, after, tx),
    )
    proved require kept_not_early

    kept_news = tx.keeps_rule(
      "an item goes on air at a supplied length, and a recording ends by the news",
      ends_by_news(before, after),
    )
    proved require kept_news
  }

  fn invariants(before: State, after: State, edit checks: saved_state.Checks) {
    State { hours, items, notes, .. } = after

    are_apart = hours.all_changes(before.hours, (id, old_hour, _) => {
      old_hour is not none or not after.overlaps_another(id)
    })

    kept_apart = checks.keeps_rule("no two hours overlap", are_apart)
    proved require kept_apart

    has_hour = items.all_new_values(before.items, item => item.hour, id => hours.has(id))
      and hours.all_changes(before.hours, (id, _, hour) => {
        hour is not none or items.count_by(it => it.hour, id) == 0
      })

    kept_has_hour = checks.keeps_rule("every item is in a scheduled hour", has_hour)
    proved require kept_has_hour

    has_item = notes.all_changes(before.notes, (id, _, note) => note is none or items.has(id))
      and items.all_changes(before.items, (id, _, item) => item is not none or not notes.has(id))

    kept_has_item = checks.keeps_rule("a note doesn't outlast its item", has_item)
    proved require kept_has_item

    agree = all_touched_hours(before, after, id => after.log_matches_items(id))
    checks.guard_rule("the log and the items agree on what has aired", agree)

    can_go_out = all_touched_hours(before, after, id => after.on_air_can_go_out(id))
    checks.guard_rule("what's on air has a supplied length, and time to go out", can_go_out)
  }
}

// Tests each hour that has changed, or in which an item was saved.
fn all_touched_hours(before: State, after: State, holds: fn(Int) -> Bool) -> Bool {
  after.hours.all_changes(before.hours, (id, _, _) => holds(id))
    and after.items.all_changes(
      before.items,
      (_, _, item) => item is not some(saved) or holds(saved.hour),
    )
}
