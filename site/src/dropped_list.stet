// The items that have no place in an hour.
import ../../share/sheet { Sheet }
import ./item_actions { PlaceButton }
import ./item_parts { ItemHeading, PriorityMeter, StatusBadge }
import ./presenter_actions { HourItemMenu }

pub view DroppedList(hour: Sheet) {
  dropped = hour.items.filter(item => item.status.is_dropped)

  <h2>"Dropped from this hour"</h2>
  if dropped.is_empty() { <p class="muted">"Nothing has been dropped."</p> }
  <ul class="dropped">
    for item in dropped {
      <li>
        <ItemHeading item={item}/>
        <div><HourItemMenu hour={hour} item={item}/></div>
        <div class="row">
          <PriorityMeter priority={item.details.priority}/>
          if item.status is :pulled { <StatusBadge status={item.status}/> }
          <div class="end"><PlaceButton item={item}/></div>
        </div>
      </li>
    }
  </ul>
}
