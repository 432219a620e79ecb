// What the server saves, and the rules that every change has to follow.
import server/members
import server/saved_state
import server/store
import ../share/hours { Show, hour_seconds, phase }
import ./roles { Role }

// A form shows the message that follows each `where`.
pub type UserName = Text
  where not it.is_blank() and it.char_count() <= 100, "Enter a name of up to 100 characters."

pub data Station { name: UserName = "Airtime", zone: Text = "UTC" }

pub data Hour { show: Show }

pub type State {
  pub station: Station = Station {},

  // By user id. Show these to others, and not email addresses.
  pub names: store.Table<Text, UserName> = store.Table(),
  pub hours: store.Table<Int, Hour> = store.Table(),  // by HourId
}

pub State is store.Tables

pub const database = saved_state.Database<State>.new()

// Users sign in with an email address that they've shown is theirs. Their session is in a cookie.
pub const store_options: saved_state.Options = saved_state.Options {
  members: members.Options {
    token_transport: :cookie,
    names: :confirmed_emails,
    // This lets a manager who leaves be removed by another.
    top_role: Role.manager.rank(),
  },
}

pub State is saved_state.Stored {
  keeps_members = true
  keeps_jobs = true
  staff_role = Role.manager.rank()  // The lowest rank for an export that takes `Staff`.

  // This runs after every change, whichever mutation made it. If a rule is broken, nothing is
  // saved.
  fn rules(before: State, after: State, edit tx: saved_state.Tx) {
    State { station, names, hours } = after
    is_manager = tx.role >= Role.manager.rank()

    only_own_name = names.all_changes(before.names, (member_id, _, _) => member_id == tx.user_id)
    tx.guard_rule(
      "only a manager changes the station or someone else's name",
      is_manager or (only_own_name and station == before.station),
    )

    is_scheduled_well = hours.all_changes(before.hours, (id, old_hour, _) => {
      old_hour is not none or (tx.role >= Role.presenter.rank() and phase(id, tx.now) != :over)
    })

    tx.guard_rule("only a presenter schedules an hour, and not in the past", is_scheduled_well)
  }

  fn invariants(before: State, after: State, edit checks: saved_state.Checks) {
    are_apart =
      after.hours.all_changes(before.hours, (id, _, _) => after.count_overlapping(id) <= 1)
    checks.guard_rule("no two hours overlap", are_apart)
  }
}

// Returns how many scheduled hours share any time with one that starts at this second.
pub fn State.count_overlapping(self, start: Int) -> Int {
  @hours.all().after(start - hour_seconds).before(start + hour_seconds).count()
}
