// The part of the running order that's still to come, whose rows the presenter can drag.
import extra/sortable { Sortable }
import ../../share/running_order { Line }
import ../../share/sheet { Sheet, ShownItem }
import ../../src/arranging
import ./line_row { LineRow }
import ./presenter_actions { HourItemMenu }

// `gap` is the filler that leads up to a fixed item.
data Coming { key id: Text, item: ShownItem, line: Line, gap: Line? }

pub view ItemsToCome(hour: Sheet) {
  // A move shows while it's being saved, so that the row doesn't jump back.
  var saving: sortable.Move<Text>? = none
  live coming = coming_rows(hour, @saving)

  action save(move: sortable.Move<Text>) {
    queue if running

    @saving = move
    on_exit(() => { @saving = none })
    await Server.arranging.reorder(hour.when.id, move.id, next_unfixed(hour, move))
  }

  if @coming.is_empty() { return }
  if hour.may_run {
    <Sortable
      class="movable"
      items={@coming}
      id={it => it.id}
      name={it => it.item.details.title}
      label="To come"
      by_handle_only
      on.move={save(value)}
    >
      view row(next) { <ComingRow hour={hour} coming={next}/> }
    </Sortable>
  } else {
    <ul aria-label="To come">
      for next in @coming { <li><ComingRow hour={hour} coming={next}/></li> }
    </ul>
  }
}

fn coming_rows(hour: Sheet, saving: sortable.Move<Text>?) -> List<Coming> {
  lines = hour.order.lines.filter(line => line.progress is :to_come)
  var coming = List<Coming>()
  for i, line in lines {
    item = hour.item_of(line.content) else continue
    gap: Line? = if i > 0 and lines[i - 1].content is :filler { lines[i - 1] } else { none }
    coming.push(Coming { id: item.id, item, line, gap })
  }

  if saving is some(move) { move.apply(edit coming, it => it.id) }
  coming
}

// A fixed item has no place in the order, so a row that's put before one goes before the next that
// has.
fn next_unfixed(hour: Sheet, move: sortable.Move<Text>) -> Text? {
  coming = coming_rows(hour, none)
  at = coming.find_where(it => it.id == move.before) else return move.before
  coming[at..].first_where(it => it.id != move.id and not it.item.details.is_fixed())?.id
}

view ComingRow(hour: Sheet, coming: Coming) {
  <div class="coming" class.pinned={coming.item.details.is_fixed()}>
    if coming.gap is some(filler) { <LineRow hour={hour} line={filler}/> }
    <LineRow hour={hour} line={coming.line}><HourItemMenu hour={hour} item={coming.item}/></LineRow>
  </div>
}
