// Proves that a note makes no difference to what someone is sent, unless they may read it. That
// covers its text, whether there is one, and every refusal. Nothing calls this code.
import calls { CallError }
import error
import time
import server/backend { Now, User }
import ../share/hours { HourId }
import ../share/sheet { Sheet, ShownItem }
import ./access { Member, may_read_note }
import ./calendar { Calendar }
import ./lists { Opening }
import ./plans
import ./schedule { Day }
import ./sheets { sheet_for, sheets_for }
import ./state { State }

// Every query that reads items. Add a case for each new one.
pub type Query =
  | hour(HourId)
  | day(time.Date?)
  | dropped
  | mine
  | dropped_count
  | openings(Text, time.Date?)
  | copy_openings(Text, time.Date?)

type Reply =
  | hour(Sheet)
  | hours(List<Sheet>)
  | day(Day)
  | items(List<ShownItem>)
  | count(Int)
  | openings(List<Opening>)
  | refused(CallError)
  | failed(error.Error)

fn reply_to(query: Query, user: User, db: State, now: Now) -> Reply {
  match query {
    :hour(id) => Reply.hour(sheets.get(user, db, now, id))
    :day(date) => :day(schedule.day(user, db, now, date))
    :dropped => :items(lists.dropped(user, db, now))
    :mine => :items(lists.mine(user, db, now))
    :dropped_count => :count(lists.my_dropped_count(user, db, now))
    :openings(id, from_date) => :openings(lists.openings(user, db, now, id, from_date))
    :copy_openings(id, from_date) => :openings(lists.copy_openings(user, db, now, id, from_date))
  } catch refusal {
    match refusal {
      CallError(reason) => :refused(reason)
      error.Error(reason) => :failed(reason)
    }
  }
}

// Whether two states differ only in the notes that this person may not read.
spec fn look_alike(a: State, b: State, user_id: Str, rank: Int) -> Bool {
  identical(a.station, b.station)
    and identical(a.names, b.names)
    and identical(a.hours, b.hours)
    and identical(a.items, b.items)
    and (every id: Text {
      if may_read_note(a, id, user_id, rank) { identical(a.notes.row(id), b.notes.row(id)) }
    })
}

pub proof fn hidden_notes_change_no_reply(query: Query, user: User, a: State, b: State, now: Now) {
  require look_alike(a, b, user.id, user.role)
  claim if reply_to(query, user, a, now) returns one
      and reply_to(query, user, b, now) returns other {
    identical(one, other)
  }

  if access.member(user) returns me {
    if query is :hour(id) and Calendar(a.station.zone) returns local {
      same_sheet(a, b, me, local, id, now)
    }

    prove every ids: List<HourId> {
      if sheets_reply(me, a, ids, now) returns one and sheets_reply(me, b, ids, now) returns other {
        identical(one, other)
      }
    } by {
      same_sheets(a, b, me, ids, now)
    }
  }
}

// ## Lemmas
// Each of those queries gets its items from one sheet, or from several.

fn sheet_reply(me: Member, db: State, local: Calendar, id: HourId, now: Moment) -> Reply {
  :hour(sheet_for(me, db, local, id, now) catch refusal { return :refused(refusal) })
}

fn sheets_reply(me: Member, db: State, ids: [HourId], now: Moment) -> Reply {
  :hours(sheets_for(me, db, ids, now) catch refusal { return :refused(refusal) })
}

proof fn same_sheet(a: State, b: State, me: Member, local: Calendar, id: HourId, now: Moment) {
  require look_alike(a, b, me.id, me.rank)
  claim identical(sheet_reply(me, a, local, id, now), sheet_reply(me, b, local, id, now))

  prove every other: Text { identical(me.note(a, other), me.note(b, other)) }
  prove identical(plans.items_in(a, id), plans.items_in(b, id))
  prove identical(plans.queue_of(a, id), plans.queue_of(b, id))
}

proof fn same_sheets(a: State, b: State, me: Member, ids: [HourId], now: Moment) {
  require look_alike(a, b, me.id, me.rank)
  claim if sheets_reply(me, a, ids, now) returns one
      and sheets_reply(me, b, ids, now) returns other {
    identical(one, other)
  }

  if Calendar(a.station.zone) returns local
      and sheets_reply(me, a, ids, now) returns :hours(these)
      and sheets_reply(me, b, ids, now) returns :hours(those) {
    prove every i in 0..ids.size { identical(these[i], those[i]) } by {
      same_sheet(a, b, me, local, ids[i], now)
    }
  }
}
