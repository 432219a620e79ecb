// Who may see and do what. Queries and mutations get their rows from these functions, and don't
// test the user themselves.
import calls { CallError }
import server/backend { User }
import server/private_rows
import ../share/details { NoteText }
import ../share/hours { HourId, phase }
import ../share/locks { Lock, lock_of }
import ../share/sheet { Status }
import ./plans
import ./roles { Role }
import ./state { Hour, Item, State }

// A caller who has been let in. Only this module can make one, so an export can't skip the check.
pub check Member { pub readonly id: Text, pub readonly rank: MemberRank }

pub type MemberRank = Int where it >= Role.producer.rank()

pub fn member(user: User) -> Member {
  claim succeeds == (user.role >= Role.producer.rank())
  claim if succeeds { result.id == user.id and result.rank == user.role }

  if user.role < Role.producer.rank() {
    fail calls.forbidden("You've joined. Now ask a station manager to let you in.")
  }

  Member { id: user.id, rank: user.role }
}

pub fn can_present(rank: Int) -> Bool { rank >= Role.presenter.rank() }

// ## Hours

pub fn Member.may_schedule(self) -> Bool { can_present(@rank) }

pub fn Member.check_may_schedule(self) {
  if not @may_schedule() {
    fail calls.forbidden("Only presenters and managers schedule shows.")
  }
}

pub fn no_such_hour() -> CallError { calls.not_found("That hour isn't on the schedule.") }

pub fn Member.hour(self, db: State, id: HourId) -> Hour {
  db.hours.get(id) else fail no_such_hour()
}

pub fn Member.may_run(self, hour: Hour) -> Bool {
  @rank >= Role.manager.rank() or (can_present(@rank) and hour.show.presenter_id == @id)
}

pub fn Member.hour_to_run(self, db: State, id: HourId) -> Hour {
  hour = @hour(db, id)
  if not @may_run(hour) {
    fail calls.forbidden("Only this hour's presenter or a manager can do that.")
  }

  hour
}

// Returns the hours that start in this range of seconds, in order.
pub fn Member.hours_between(self, db: State, first: Int, end: Int) -> List<HourId> {
  db.hours.all().from(first).before(end).keys().filter_map(key => HourId.of(key))
}

pub fn Member.hours_from(self, db: State, first: Int, count: Size) -> List<HourId> {
  db.hours.all().from(first).limit(count).keys().filter_map(key => HourId.of(key))
}

pub fn Member.hour_before(self, db: State, id: HourId) -> HourId? {
  HourId.of(try db.hours.all().before(id).reversed().limit(1).keys().first())
}

pub fn Member.hours_with_items(self, db: State, first: Int) -> List<HourId> {
  claim every id: Text {
    if db.items.row(id) is some(item) and item.hour >= first { result.has(item.hour) }
  }

  hours_of(db.items.all_by(it => it.hour).from(first).values())
}

// Returns the hours in which the member has an item that hasn't aired.
pub fn Member.hours_awaited(self, db: State) -> List<HourId> {
  claim every id: Text {
    if db.items.row(id) is some(item) and item.producer_id == @id and item.stage != :aired {
      result.has(item.hour)
    }
  }

  hours_of(db.items.all_with_key(it => it.unaired, @id).values())
}

fn hours_of(items: [Item]) -> List<HourId> {
  Set.of(items.map(item => item.hour)).into_list().sorted()
}

// ## Items

// Withdrawing an item counts as moving it.
pub type ItemAction = change | move

// Returns why the member may not do this, or none if they may. The sheets ask this too, so the page
// offers only what the server would allow.
pub fn Member.refusal(
  self,
  item: Item,
  action: ItemAction,
  status: Status,
  lock: Lock?,
  now: Moment,
) -> Str? {
  if item.producer_id != @id { return "Only its own producer can change an item." }
  if status is :aired { return "That item has already aired." }
  if lock is some(held) { return held.reason }
  if status is :on_air { return "That item is on air." }
  if action is :change and phase(item.hour, now) is :over {
    return "Its hour is over. Place it in a later one first."
  }

  none
}

pub fn Member.item(self, db: State, id: Str) -> Item {
  db.items.get(id) else fail calls.not_found("That item has been withdrawn.")
}

pub fn Member.status_of(self, db: State, id: Str, item: Item, now: Moment) -> Status {
  plans.status_of(id, item, plans.order_of(db, item.hour, @hour(db, item.hour), now))
}

pub fn Member.own_item(self, db: State, id: Str, action: ItemAction, now: Moment) -> Item {
  item = @item(db, id)
  status = @status_of(db, id, item, now)
  lock = lock_of(phase(item.hour, now), status, plans.locked_in(db, item.hour, now).has(id))
  if @refusal(item, action, status, lock, now) is some(reason) { fail calls.forbidden(reason) }

  item
}

// ## Notes

// This goes by the role that someone has now, and by the hour that the item is in now. It doesn't
// call `may_run`, or a slip there would change the rule along with the code.
pub spec fn may_read_note(db: State, id: Str, user_id: Str, rank: Int) -> Bool {
  item = db.items.row(id) else return false
  rank >= Role.manager.rank()
    or (rank >= Role.producer.rank() and item.producer_id == user_id)
    or (rank >= Role.presenter.rank() and db.hours.row(item.hour)?.show.presenter_id == user_id)
}

// Returns "" if the item has no note, and also if the member may not read it.
pub fn Member.note(self, db: State, id: Str) -> NoteText {
  claim result == "" or may_read_note(db, id, @id, @rank)

  item = db.items.get(id) else return ""
  hour = db.hours.get(item.hour) else return ""
  if item.producer_id != @id and not @may_run(hour) { return "" }
  stored = db.notes.get(id) else return ""
  stored.read(private_rows.read_as(stored.owner))?.text else ""
}
