// An hour as the server shows it to one person.
import fields
import json { Json }
import ./details { Details, NoteText }
import ./hours { HourId, HourTime, Phase, Show }
import ./length { Length, Seconds }
import ./log { Content, Entry, HourLog }
import ./running_order { RunningOrder }

pub table Status | label: Str             | is_dropped: Bool {
  planned        | "Planned"              | false
  shortened      | "Shortened"            | false
  dropped        | "Dropped"              | true
  pulled         | "Dropped by presenter" | true
  on_air         | "On air"               | false
  aired          | "Aired"                | false
}

// Returns the status of an item that's planned at this length, which is 0 if it has no place.
pub fn Status.at(item: Details, seconds: Int) -> Status {
  if seconds == 0 { :dropped } else if seconds < item.full.seconds { :shortened } else { :planned }
}

// What a producer goes by when they move or withdraw an item.
pub data Placed { id: Text, hour: HourId, details: Details, is_dropped: Bool }

// `note` is empty for someone who may not read it. `may_move` also says whether they may withdraw
// it.
pub data ShownItem {
  key id: Text,
  when: HourTime,
  details: Details,
  note: NoteText,
  producer: Text,
  status: Status,
  cued: Length?,  // The version that it aired as, if that was saved.
  is_locked_after_hour: Bool,
  is_locked_in_live_hour: Bool,
  is_mine: Bool,
  may_edit: Bool,
  may_move: Bool,
}

pub ShownItem is fields.Fields

// Tabs that are open across a deploy read these two by their earlier names.
pub ShownItem is Json {
  is_locked_after_hour as "is_unlogged"
  is_locked_in_live_hour as "is_overdue"
}

pub fn ShownItem.placed(self) -> Placed {
  Placed { id: @id, hour: @when.id, details: @details, is_dropped: @status.is_dropped }
}

// The point that an hour has reached, which is what a presenter's buttons act on.
pub data Cue { hour: HourId, start: Seconds, on_air: Entry }

pub fn Cue.new(hour: HourId, record: HourLog) -> Cue {
  Cue { hour, start: log.total(record.aired), on_air: record.on_air }
}

// `items` are in running order, including those that are dropped.
pub data Sheet {
  when: HourTime,
  phase: Phase,
  show: Show,
  presenter: Text,
  order: RunningOrder,
  items: List<ShownItem>,
  cue: Cue,
  may_run: Bool,
  previous: HourId?,
  next: HourId?,
}

// Returns the items that the plan decides about, in their saved order.
pub fn Sheet.waiting_items(self) -> List<ShownItem> {
  @items.filter(item => item.status is :planned | :shortened | :dropped)
}

pub fn Sheet.item_of(self, content: Content) -> ShownItem? {
  :item(id) = content else return none
  @items.first_where(item => item.id == id)
}

pub fn Sheet.title_of(self, content: Content) -> Text {
  @item_of(content)?.details.title else if content is :news { "News" } else { "Filler" }
}
