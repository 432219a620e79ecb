// Divides an hour by what its time is used for, so that it can be drawn and added up.
import ./running_order { Line }
import ./sheet { Sheet }

pub table Use | label: Str {
  news        | "News"
  in_full     | "In full"
  aired       | "Aired"
  shortened   | "Shortened"
  on_air      | "On air"
  filler      | "Filler"
}

pub data Segment { title: Text, use: Use, start: Int, seconds: Int }

pub fn of(hour: Sheet) -> List<Segment> {
  hour.order.lines.map(line => Segment {
    title: hour.title_of(line.content),
    use: use_of(hour, line),
    start: line.start,
    seconds: line.seconds,
  })
}

fn use_of(hour: Sheet, line: Line) -> Use {
  match hour.item_of(line.content)?.status {
    some(:aired) => :aired
    some(:on_air) => :on_air
    some(:shortened) => :shortened
    some(_) => :in_full
    none => if line.content is :news { :news } else { :filler }
  }
}

pub fn total(parts: [Segment], use: Use) -> Int {
  parts.filter(part => part.use == use).sum(part => part.seconds)
}
