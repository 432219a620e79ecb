import ./details { FixedStart, Priority }
import ./length { Length }

fn item(priority: Priority, full: Int, short: Int = 0) -> Details {
  Details {
    title: "x",
    kind: :live,
    priority,
    full: Length { seconds: full },
    short: Length.of(short),
  }
}

// These take 1,000 seconds in full, and 700 at their shortest.
fn mixed() -> List<Details> {
  [item(:normal, 200, 150), item(:low, 100, 50), item(:essential, 400, 200), item(:high, 300)]
}

test "spare time becomes filler" {
  expect plan(mixed(), 1007) == Plan { lengths: [200, 100, 400, 300], filler: 7 }
  expect plan(mixed(), 1000) == Plan { lengths: [200, 100, 400, 300], filler: 0 }
  expect plan([], 3600) == Plan { lengths: [], filler: 3600 }
}

test "items are shortened from the lowest priority up" {
  expect plan(mixed(), 999) == Plan { lengths: [200, 50, 400, 300], filler: 49 }
  expect plan(mixed(), 949) == Plan { lengths: [150, 50, 400, 300], filler: 49 }
  expect plan(mixed(), 900) == Plan { lengths: [150, 50, 400, 300], filler: 0 }
  expect plan(mixed(), 700) == Plan { lengths: [150, 50, 200, 300], filler: 0 }
}

test "and then dropped from the lowest priority up" {
  expect plan(mixed(), 699) == Plan { lengths: [150, 0, 200, 300], filler: 49 }
  expect plan(mixed(), 549) == Plan { lengths: [0, 0, 200, 300], filler: 49 }
  expect plan(mixed(), 0) == Plan { lengths: [0, 0, 0, 0], filler: 0 }
}

test "the time that a drop frees goes back to the most important item" {
  items = [item(:normal, 200, 100), item(:high, 200, 100), item(:low, 500)]
  expect plan(items, 350) == Plan { lengths: [100, 200, 0], filler: 50 }
}

test "small cuts are undone if a large one makes them needless" {
  expect plan(mixed(), 899) == Plan { lengths: [200, 100, 200, 300], filler: 99 }
}

test "nothing is dropped for an item that can't fit anyway" {
  expect plan([item(:essential, 900), item(:low, 60)], 600).lengths == [0, 60]
}

test "of two equals, the later one gives way" {
  twins = [item(:normal, 100, 60), item(:normal, 100, 60)]
  expect plan(twins, 199).lengths == [100, 60]
  expect plan(twins, 119).lengths == [100, 0]
}

// This works from the bottom up, as the brief words it.
pub fn by_hand(items: [Details], time_left: Int) -> List<Int> {
  var bottom_up = List<Int>()
  for priority in [Priority.low, Priority.normal, Priority.high, Priority.essential] {
    for i in reverse 0..items.size {
      if items[i].priority == priority { bottom_up.push(i) }
    }
  }

  shortest = items.map(it => Int((it.short else it.full).seconds))
  var lengths = copy shortest
  for i in bottom_up {
    if lengths.sum() > time_left { lengths[i] = 0 }
  }

  for i in bottom_up.reversed() {
    if lengths[i] == 0 and lengths.sum() + shortest[i] <= time_left { lengths[i] = shortest[i] }
  }

  for i in bottom_up {
    if lengths[i] > 0 { lengths[i] = items[i].full.seconds }
  }

  for i in bottom_up {
    if lengths[i] > 0 and lengths.sum() > time_left { lengths[i] = shortest[i] }
  }

  for i in bottom_up.reversed() {
    full = items[i].full.seconds
    if lengths[i] > 0 and lengths.sum() - lengths[i] + full <= time_left { lengths[i] = full }
  }

  lengths
}

type Small = Int where 1 <= it <= 40

fn small_items(drawn: [(Priority, Small, Small)]) -> List<Details> {
  drawn.map(((priority, full, short)) => item(priority, full, if short < full { short } else { 0 }))
}

test "matches cutting by hand" (drawn: List<(Priority, Small, Small)>, time_left: u8) {
  items = small_items(drawn)
  expect plan(items, Int(time_left)).lengths == by_hand(items, time_left)
}

test "the plan holds still while everything runs to time" (
  drawn: List<(Priority, Small, Small)>,
  time_left: u8,
) {
  var items = small_items(drawn)
  var lengths = plan(items, Int(time_left)).lengths
  first = lengths.find_where(seconds => seconds > 0) else return
  (_, ran) = (items.remove(first), lengths.remove(first))
  expect plan(items, time_left - ran).lengths == lengths
}

// Otherwise a producer could unlock an item that may have aired, by moving a dropped one.
test "taking a dropped item away changes nothing for the others" (
  drawn: List<(Priority, Small, Small)>,
  time_left: u8,
) {
  items = small_items(drawn)
  lengths = plan(items, Int(time_left)).lengths
  for i, length in lengths {
    if length > 0 { continue }
    expect plan(items[..i] + items[i + 1..], Int(time_left)).lengths
      == lengths[..i] + lengths[i + 1..]
  }
}

// ## Fixed items

fn fixed(start: Seconds, full: Int, short: Int = 0) -> Details {
  Details { ..item(:essential, full, short), fixed_start: FixedStart { seconds: start } }
}

// Returns each item's start and length, which are both 0 if it's dropped.
fn times(items: [Details], time_left: Seconds) -> List<(Int, Int)> {
  lengths = plan(items, time_left).lengths
  var found = List.filled(items.size, (0, 0))
  for slot in timetable.lay_out(items, lengths, time_left) {
    found[slot.item] = (slot.start, lengths[slot.item])
  }

  found
}

test "an item that would overlap a fixed one waits, and so do those behind it" {
  items = [item(:low, 100), item(:low, 10), fixed(3100, 50)]
  expect times(items, 600) == [(3000, 100), (3150, 10), (3100, 50)]
  expect times(items, 599) == [(3150, 100), (3250, 10), (3100, 50)]
}

test "a fixed item is late only for what can't be moved, and the earlier of two is kept" {
  items = [fixed(3200, 100), fixed(3100, 100), item(:essential, 10)]
  expect times(items, 450) == [(3250, 100), (3150, 100), (3350, 10)]
  expect times(items, 199) == [(0, 0), (3401, 100), (3501, 10)]
}

test "an item is dropped for a more important one on the other side of a fixed item" {
  // The first is too long for the gap, and the second can't go ahead of it.
  items = [item(:low, 101), item(:high, 400), fixed(3100, 100)]
  expect times(items, 600) == [(0, 0), (3200, 400), (3100, 100)]
}

test "filler stands where a dropped item would only fit out of its turn" {
  items = [item(:high, 400), item(:low, 50), fixed(3100, 100)]
  expect plan(items, 600) == Plan { lengths: [400, 0, 100], filler: 100 }
}

test "an item is shortened to go before a fixed one only if there's no room for it afterward" {
  expect times([item(:high, 400, 100), fixed(3100, 100)], 600) == [(3200, 400), (3100, 100)]
  expect times([item(:high, 401, 100), fixed(3100, 100)], 600) == [(3000, 100), (3100, 100)]
}

// This follows NOTES.md's rules for cuts and starts, and tries one second after another. It returns
// what `times` does.
pub fn timed_by_hand(items: [Details], time_left: Int) -> List<(Int, Int)> {
  var top_down = fixed_by_hand(items)
  for priority in [Priority.essential, Priority.high, Priority.normal, Priority.low] {
    for i, it in items {
      if it.fixed_start is none and it.priority == priority { top_down.push(i) }
    }
  }

  var lengths = List.filled(items.size, 0)
  for i in top_down {
    lengths[i] = (items[i].short else items[i].full).seconds
    if runs_over(items, lengths, time_left) { lengths[i] = 0 }
  }

  for i in top_down {
    shortest = lengths[i]
    if shortest > 0 { lengths[i] = items[i].full.seconds }
    if runs_over(items, lengths, time_left) { lengths[i] = shortest }
  }

  laid_out_by_hand(items, lengths, time_left)
}

fn fixed_by_hand(items: [Details]) -> List<Int> {
  var found = List<(Int, Int)>()
  for i, it in items {
    if it.fixed_start is some(start) { found.push((Int(start.seconds), i)) }
  }

  found.sorted().map(it => it.1)
}

fn runs_over(items: [Details], lengths: [Int], time_left: Int) -> Bool {
  laid_out_by_hand(items, lengths, time_left).any(((start, length)) => start + length > 3600)
}

fn laid_out_by_hand(items: [Details], lengths: [Int], time_left: Int) -> List<(Int, Int)> {
  var found = List.filled(items.size, (0, 0)), taken = List<(Int, Int)>(), now = 3600 - time_left
  for i in fixed_by_hand(items) {
    if lengths[i] == 0 { continue }
    while now < (items[i].fixed_start?.seconds else 0) { now += 1 }
    found[i] = (now, lengths[i])
    taken.push((now, now + lengths[i]))
    now += lengths[i]
  }

  now = 3600 - time_left
  for i, it in items {
    if lengths[i] == 0 or it.fixed_start is not none { continue }
    while taken.any(((from, to)) => now < to and from < now + lengths[i]) { now += 1 }
    found[i] = (now, lengths[i])
    now += lengths[i]
  }

  found
}

// With a number, the item is fixed at five times that many seconds before the news.
data Drawn { priority: Priority, full: Small, short: Small, before_news: Small? }

fn drawn_items(drawn: [Drawn]) -> List<Details> {
  drawn.map(it => {
    short = if it.short < it.full { it.short } else { 0 }
    gap = it.before_news else return item(it.priority, it.full, short)
    fixed(3600 - 5 * gap, it.full, short)
  })
}

test "matches laying the hour out by hand" (drawn: List<Drawn>, time_left: u8) {
  items = drawn_items(drawn)
  expect times(items, Int(time_left)) == timed_by_hand(items, time_left)
}

test "the plan holds still when an item runs to time, unless it came after a dropped one" (
  drawn: List<Drawn>,
  time_left: u8,
) {
  var items = drawn_items(drawn)
  var planned = times(items, Int(time_left))
  first = planned.find_where(it => it.0 == 3600 - Int(time_left)) else return
  if not items[first].is_fixed() and planned[..first].any(it => it.1 == 0) { return }
  (_, ran) = (items.remove(first), planned.remove(first).1)
  expect times(items, time_left - ran) == planned
}

test "taking a dropped item away moves no other, with fixed ones about" (
  drawn: List<Drawn>,
  time_left: u8,
) {
  items = drawn_items(drawn)
  planned = times(items, Int(time_left))
  for i, (_, length) in planned {
    if length > 0 { continue }
    expect times(items[..i] + items[i + 1..], Int(time_left)) == planned[..i] + planned[i + 1..]
  }
}
