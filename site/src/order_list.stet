// An hour's running order, from its news to the next.
import extra/sortable { Sortable }
import ../../share/details { Details }
import ../../share/hours { hour_seconds }
import ../../share/length { Length, minutes }
import ../../share/running_order { Line }
import ../../share/sheet { Sheet, ShownItem }
import ../../src/arranging
import ./item_actions { ItemMenu, PlaceButton }
import ./item_parts { ItemHeading, PriorityMeter, Punctuality, StatusBadge }
import ./presenter_actions { CorrectButton, HourItemMenu }

pub view OrderList(hour: Sheet) {
  live lines = hour.order.lines

  <div class="order" class.correctable={hour.may_run and hour.cue.start > 0}>
    <ul aria-label="So far">
      // The log's lines come first, so their positions here are the log's own.
      for i, line in @lines key i {
        if line.progress is :to_come { continue }
        <li>
          <LineRow hour={hour} line={line}>
            if hour.may_run
                and line.start < hour.cue.start
                and Length.of(line.seconds) is some(ran) {
              <CorrectButton hour={hour} line={i} title={hour.title_of(line.content)} ran={ran}/>
            }
            if hour.item_of(line.content) is some(item) { <ItemMenu item={item} key={item.id}/> }
          </LineRow>
        </li>
      }
    </ul>
    <ItemsToCome hour={hour}/>
    if @lines.last() is some(last) and last.content is :filler and last.progress is :to_come {
      <LineRow hour={hour} line={last}/>
    }
    <div class="line next-news">
      <time>{hour.when.clock_text(hour_seconds)}</time>
      <strong>"News, on the hour"</strong>
    </div>
  </div>
}

// `gap` is the filler that leads up to a fixed item.
data Coming { key id: Text, item: ShownItem, line: Line, gap: Line? }

view ItemsToCome(hour: Sheet) {
  // A move shows while it's being saved, so that the row doesn't jump back.
  var saving: sortable.Move<Text>? = none
  live coming = items_to_come(hour, @saving)

  action save(move: sortable.Move<Text>) {
    queue if running

    @saving = move
    on_exit(() => { @saving = none })
    await Server.arranging.reorder(hour.when.id, move.id, next_unfixed(hour, move))
  }

  if @coming.is_empty() { return }
  if hour.may_run {
    <Sortable
      class="movable"
      items={@coming}
      id={it => it.id}
      name={it => it.item.details.title}
      label="To come"
      by_handle_only
      on.move={save(value)}
    >
      view row(next) { <ComingRow hour={hour} coming={next}/> }
    </Sortable>
  } else {
    <ul aria-label="To come">
      for next in @coming { <li><ComingRow hour={hour} coming={next}/></li> }
    </ul>
  }
}

fn items_to_come(hour: Sheet, saving: sortable.Move<Text>?) -> List<Coming> {
  lines = hour.order.lines.filter(line => line.progress is :to_come)
  var coming = List<Coming>()
  for i, line in lines {
    item = hour.item_of(line.content) else continue
    gap: Line? = if i > 0 and lines[i - 1].content is :filler { lines[i - 1] } else { none }
    coming.push(Coming { id: item.id, item, line, gap })
  }

  if saving is some(move) { move.apply(edit coming, it => it.id) }
  coming
}

// A fixed item has no place in the order, so a row that's put before one goes before the next that
// has.
fn next_unfixed(hour: Sheet, move: sortable.Move<Text>) -> Text? {
  coming = items_to_come(hour, none)
  at = coming.find_where(it => it.id == move.before) else return move.before
  coming[at..].first_where(it => it.id != move.id and not it.item.details.is_fixed())?.id
}

view ComingRow(hour: Sheet, coming: Coming) {
  <div class="coming" class.pinned={coming.item.details.is_fixed()}>
    if coming.gap is some(filler) { <LineRow hour={hour} line={filler}/> }
    <LineRow hour={hour} line={coming.line}><HourItemMenu hour={hour} item={coming.item}/></LineRow>
  </div>
}

// `children` are the line's buttons.
view LineRow(hour: Sheet, line: Line, children: view()) {
  found = hour.item_of(line.content)

  <div
    class="line"
    class.aired={line.progress is :aired}
    class.playing={line.progress is :on_air and hour.phase != :upcoming}
  >
    <time>{hour.when.clock_text(line.start)}</time>
    if found is some(item) {
      <ItemHeading item={item}/>
    } else {
      <strong class="fixture">{hour.title_of(line.content)}</strong>
    }
    <div class="marks">
      if line.progress is :aired { <Outcome hour={hour} line={line}/> }
      if found is some(item) {
        <Punctuality item={item.details} start={line.start}/>
        if item.status is :shortened { <StatusBadge status={item.status}/> }
        <PriorityMeter priority={item.details.priority}/>
      }
    </div>
    <span class="length">{minutes(line.seconds)}</span>
    <div class="actions">children()</div>
  </div>
}

// How a line of the log compares with the length that it should have run.
view Outcome(hour: Sheet, line: Line) {
  found = hour.item_of(line.content)

  if line.content is :filler { return }

  version =
    found.map(item => version_aired(item.details, item.cued, line.seconds)) else hour.show.news
  over = line.seconds - version.seconds

  if over == 0 and found?.details.short == version {
    <span class="badge outcome">"Short version"</span>
  } else if over > 0 {
    <span class="badge outcome danger">"{minutes(over)} over"</span>
  } else if over < 0 {
    <span class="badge outcome">"{minutes(-over)} under"</span>
  }
}

// A recording's length tells which version it was. That's also the best guess for a live item whose
// cue wasn't saved.
fn version_aired(item: Details, cued: Length?, ran: Int) -> Length {
  if item.kind is :live and cued is some(version) { return version }
  if item.short is some(short) and short.seconds == ran { short } else { item.full }
}

pub view DroppedList(hour: Sheet) {
  dropped = hour.items.filter(item => item.status.is_dropped)

  <h2>"Dropped from this hour"</h2>
  if dropped.is_empty() { <p class="muted">"Nothing has been dropped."</p> }
  <ul class="dropped">
    for item in dropped {
      <li>
        <ItemHeading item={item}/>
        <div><HourItemMenu hour={hour} item={item}/></div>
        <div class="row">
          <PriorityMeter priority={item.details.priority}/>
          if item.status is :pulled { <StatusBadge status={item.status}/> }
          <div class="end"><PlaceButton item={item}/></div>
        </div>
      </li>
    }
  </ul>
}
