// One row of the running order.
import ../../share/hours { hour_seconds }
import ../../share/length { minutes }
import ../../share/running_order { Line }
import ../../share/sheet { Sheet }
import ./item_parts { ItemHeading, PriorityMeter, Punctuality, StatusBadge }
import ./log_marks { Outcome }

// `children` are the line's buttons.
pub view LineRow(hour: Sheet, line: Line, children: view()) {
  found = hour.item_of(line.content)

  <div
    class="line"
    class.aired={line.progress is :aired}
    class.playing={line.progress is :on_air and hour.phase != :upcoming}
  >
    <time>{hour.when.clock_text(line.start)}</time>
    if found is some(item) {
      <ItemHeading item={item}/>
    } else {
      <strong class="fixture">{hour.title_of(line.content)}</strong>
    }
    <div class="marks">
      if line.progress is :aired { <Outcome hour={hour} line={line}/> }
      if found is some(item) {
        <Punctuality item={item.details} start={line.start}/>
        if item.status is :shortened { <StatusBadge status={item.status}/> }
        <PriorityMeter priority={item.details.priority}/>
      }
    </div>
    <span class="length">{minutes(line.seconds)}</span>
    <div class="actions">children()</div>
  </div>
}

pub view NextNewsRow(hour: Sheet) {
  <div class="line next-news">
    <time>{hour.when.clock_text(hour_seconds)}</time>
    <strong>"News, on the hour"</strong>
  </div>
}
