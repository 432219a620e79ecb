// Who may see and do what. Queries and mutations get their rows from these functions, and don't
// test the user themselves.
import calls
import server/backend { User }
import ../share/hours { HourId }
import ./roles { Role }
import ./state { Hour, State }

// A caller who has been let in. Only this module can make one, so an export can't skip the check.
pub check Member { pub readonly id: Text, rank: Int }

pub fn member(user: User) -> Member {
  if user.role < Role.producer.rank() {
    fail calls.forbidden("You've joined. Now ask a station manager to let you in.")
  }

  Member { id: user.id, rank: user.role }
}

pub fn can_present(rank: Int) -> Bool { rank >= Role.presenter.rank() }

// ## Hours

pub fn Member.may_schedule(self) -> Bool { can_present(@rank) }

pub fn Member.check_may_schedule(self) {
  if not @may_schedule() {
    fail calls.forbidden("Only presenters and managers schedule shows.")
  }
}

pub fn Member.hour(self, db: State, id: HourId) -> Hour {
  db.hours.get(id) else fail calls.not_found("That hour isn't on the schedule.")
}

// Returns the hours that start in this range of seconds, in order.
pub fn Member.hours_between(self, db: State, first: Int, end: Int) -> List<HourId> {
  db.hours.all().from(first).before(end).keys().filter_map(key => HourId.of(key))
}
