// An hour's running order, from its news to the next.
import ../../share/hours { hour_seconds }
import ../../share/length { minutes }
import ../../share/running_order { Line }
import ../../share/sheet { Sheet }
import ./item_actions { ItemMenu }
import ./item_parts { ItemHeading, PriorityMeter, StatusBadge }

pub view OrderList(hour: Sheet) {
  <div class="order">
    <ul>
      for line in hour.order.lines key (line.start, line.seconds) {
        <li><LineRow hour={hour} line={line}/></li>
      }
    </ul>
    <div class="line next-news">
      <time>{hour.when.clock_text(hour_seconds)}</time>
      <strong>"News, on the hour"</strong>
    </div>
  </div>
}

view LineRow(hour: Sheet, line: Line) {
  found = hour.item_of(line.content)

  <div class="line is-{line.progress.name}">
    <time>{hour.when.clock_text(line.start)}</time>
    if found is some(item) {
      <ItemHeading item={item}/>
    } else {
      <strong class="fixture">{hour.title_of(line.content)}</strong>
    }
    <div class="marks">
      if found is some(item) {
        if item.status is :shortened { <StatusBadge status={item.status}/> }
        <PriorityMeter priority={item.details.priority}/>
      }
    </div>
    <span class="length">{minutes(line.seconds)}</span>
    <div class="actions">
      if found is some(item) { <ItemMenu item={item} key={item.id}/> }
    </div>
  </div>
}

pub view DroppedList(hour: Sheet) {
  dropped = hour.items.filter(item => item.status.is_dropped)

  <h2>"Dropped from this hour"</h2>
  if dropped.is_empty() { <p class="muted">"Nothing has been dropped."</p> }
  <ul class="dropped">
    for item in dropped {
      <li>
        <ItemHeading item={item}/>
        <div><ItemMenu item={item}/></div>
        <div class="row">
          <PriorityMeter priority={item.details.priority}/>
          if item.status is :pulled { <StatusBadge status={item.status}/> }
        </div>
      </li>
    }
  </ul>
}
