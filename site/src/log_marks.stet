// How a line of the log compares with the length that it should have run.
import ../../share/details { Details }
import ../../share/length { Length, minutes }
import ../../share/running_order { Line }
import ../../share/sheet { Sheet }

pub view Outcome(hour: Sheet, line: Line) {
  found = hour.item_of(line.content)

  if line.content is :filler { return }

  version =
    found.map(item => version_aired(item.details, item.cued, line.seconds)) else hour.show.news
  over = line.seconds - version.seconds

  if over == 0 and found?.details.short == version {
    <span class="badge outcome">"Short version"</span>
  } else if over > 0 {
    <span class="badge outcome danger">"{minutes(over)} over"</span>
  } else if over < 0 {
    <span class="badge outcome">"{minutes(-over)} under"</span>
  }
}

// A recording's length tells which version it was. That's also the best guess for a live item whose
// cue wasn't saved.
fn version_aired(item: Details, cued: Length?, ran: Int) -> Length {
  if item.kind is :live and cued is some(version) { return version }
  if item.short is some(short) and short.seconds == ran { short } else { item.full }
}
