// Works out an hour's running order from its saved rows. No plan is ever saved, so none can be out
// of date.
import ../share/hours { HourId, seconds_into }
import ../share/running_order { Queued, RunningOrder }
import ../share/sheet { Status }
import ./state { Hour, Item, State }

// Returns an hour's items with their ids, in running order.
pub fn items_in(db: State, hour: HourId) -> List<(Text, Item)> {
  db.items.all_with_key(it => it.hour, hour).to_list().sorted_by(((_, item)) => item.position)
}

pub fn queue_of(db: State, hour: HourId) -> List<Queued> {
  items_in(db, hour)
    .filter(((_, item)) => item.stage is :queued)
    .map(((id, item)) => Queued { id, details: item.details })
}

pub fn order_of(db: State, hour_id: HourId, hour: Hour, now: Moment) -> RunningOrder {
  RunningOrder(hour.log, queue_of(db, hour_id), seconds_into(hour_id, now))
}

pub fn status_of(id: Str, item: Item, order: RunningOrder) -> Status {
  match item.stage {
    :aired => :aired
    :on_air => :on_air
    :pulled => :pulled
    :queued => Status.at(item.details, order.line_of(id)?.seconds else 0)
  }
}
