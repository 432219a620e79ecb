// What the server saves. rules.stet has the rules that every change to it has to follow.
part rules
part rules/hours
part rules/items
part rules/log

import server/members
import server/private_rows { Private }
import server/saved_state { Tx }
import server/store
import ../share/details { Details, NoteText }
import ../share/length { Length }
import ../share/log { Entry, HourLog }
import ../share/hours { HourId, Show, hour_seconds, phase }
import ../share/running_order { first_up }
import ./plans
import ./roles { Role }

// A form shows the message that follows each `where`.
pub type UserName = Text
  where not it.is_blank() and it.char_count() <= 100, "Enter a name of up to 100 characters."

pub data Station { name: UserName = "Airtime", zone: Text = "UTC" }

pub data Hour { show: Show, log: HourLog }

// Whether a queued item is shortened or dropped depends on the plan. A pulled one has been dropped
// by the presenter.
pub type Stage = queued | pulled | on_air | aired

// `position` orders an hour's items, and may have gaps. `cued` is the version that an aired item
// went on air as. It's none for one that was logged before that was saved.
pub data Item {
  producer_id: Text,
  hour: HourId,
  position: Int,
  details: Details,
  stage: Stage = :queued,
  cued: Length? = none,
}

// `unaired` is by producer.
pub data ItemIndexes { hour: store.Index<Int>, unaired: store.Index<Text> }

pub ItemIndexes is store.Indexes<Text, Item> {
  fn add_keys(edit self, _id: Text, item: Item) {
    @hour.add(item.hour)
    if item.stage != :aired { @unaired.add(item.producer_id) }
  }
}

pub data Note { text: NoteText }

pub type State {
  pub station: Station = Station {},

  // By user id. Show these to others, and not email addresses.
  pub names: store.Table<Text, UserName> = store.Table(),
  pub hours: store.Table<Int, Hour> = store.Table(),  // by HourId
  pub items: store.Table<Text, Item, store.InMemory, ItemIndexes> = store.Table(),
  pub notes: store.Table<Text, Private<Note>> = store.Table(),  // by item id
}

pub State is store.Tables

pub const database = saved_state.Database<State>.new()

// Users sign in with an email address that they've shown is theirs. Their session is in a cookie.
pub const store_options: saved_state.Options = saved_state.Options {
  members: members.Options {
    token_transport: :cookie,
    names: :confirmed_emails,
    // This lets a manager who leaves be removed by another.
    top_role: Role.manager.rank(),
  },
}

// Whether some other scheduled hour shares any time with one that starts at this second.
pub fn State.overlaps_another(self, start: Int) -> Bool {
  claim result == any other: Int {
    @hours.row(other) is not none and 0 < (other - start).abs() < 3600
  }

  @hours.all()
    .after(start - hour_seconds)
    .before(start + hour_seconds)
    .keys()
    .any(other => other != start)
}
