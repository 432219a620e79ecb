// The one press that ends filler at a fixed start.
import ../../share/hours { hour_seconds }
import ../../share/length { Length }
import ../../share/running_order { first_up, Queued }
import ../../share/sheet { Sheet, ShownItem }

// If the filler that's on air leads up to a fixed item, this returns that item, and the length to
// log for it to start on time. The clock may since have run the filler on until the item no longer
// fits.
pub fn awaited_by_filler(hour: Sheet) -> (ShownItem, Length)? {
  if hour.cue.on_air.content is not :filler { return none }
  queue = hour.waiting_items()
  item = try queue
    .filter(it => it.details.earliest_start() > hour.cue.start)
    .min_by(it => it.details.earliest_start())

  next = hour.order.lines.first_where(line => line.progress is :to_come)
  if next?.content != :item(item.id) and item.status != :dropped { return none }
  start = item.details.earliest_start()
  first = first_up(queue.map(it => Queued { id: it.id, details: it.details }), hour_seconds - start)
  if first.content != :item(item.id) { return none }
  (item, try Length.of(start - hour.cue.start))
}
