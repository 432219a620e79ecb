import ./details { Priority }
import ./length { Length }

fn item(priority: Priority, full: Int, short: Int = 0) -> Details {
  Details {
    title: "x",
    kind: :live,
    priority,
    full: Length { seconds: full },
    short: Length.of(short),
  }
}

// These take 1,000 seconds in full, and 700 at their shortest.
fn mixed() -> List<Details> {
  [item(:normal, 200, 150), item(:low, 100, 50), item(:essential, 400, 200), item(:high, 300)]
}

test "spare time becomes filler" {
  expect plan(mixed(), 1007) == Plan { lengths: [200, 100, 400, 300], filler: 7 }
  expect plan(mixed(), 1000) == Plan { lengths: [200, 100, 400, 300], filler: 0 }
  expect plan([], 3600) == Plan { lengths: [], filler: 3600 }
}

test "items are shortened from the lowest priority up" {
  expect plan(mixed(), 999) == Plan { lengths: [200, 50, 400, 300], filler: 49 }
  expect plan(mixed(), 949) == Plan { lengths: [150, 50, 400, 300], filler: 49 }
  expect plan(mixed(), 900) == Plan { lengths: [150, 50, 400, 300], filler: 0 }
  expect plan(mixed(), 700) == Plan { lengths: [150, 50, 200, 300], filler: 0 }
}

test "and then dropped from the lowest priority up" {
  expect plan(mixed(), 699) == Plan { lengths: [150, 0, 200, 300], filler: 49 }
  expect plan(mixed(), 549) == Plan { lengths: [0, 0, 200, 300], filler: 49 }
  expect plan(mixed(), 0) == Plan { lengths: [0, 0, 0, 0], filler: 0 }
}

test "the time that a drop frees goes back to the most important item" {
  items = [item(:normal, 200, 100), item(:high, 200, 100), item(:low, 500)]
  expect plan(items, 350) == Plan { lengths: [100, 200, 0], filler: 50 }
}

test "small cuts are undone if a large one makes them needless" {
  expect plan(mixed(), 899) == Plan { lengths: [200, 100, 200, 300], filler: 99 }
}

test "nothing is dropped for an item that can't fit anyway" {
  expect plan([item(:essential, 900), item(:low, 60)], 600).lengths == [0, 60]
}

test "of two equals, the later one gives way" {
  twins = [item(:normal, 100, 60), item(:normal, 100, 60)]
  expect plan(twins, 199).lengths == [100, 60]
  expect plan(twins, 119).lengths == [100, 0]
}

// This works from the bottom up, as the brief words it.
pub fn by_hand(items: [Details], time_left: Int) -> List<Int> {
  var bottom_up = List<Int>()
  for priority in [Priority.low, Priority.normal, Priority.high, Priority.essential] {
    for i in reverse 0..items.size {
      if items[i].priority == priority { bottom_up.push(i) }
    }
  }

  shortest = items.map(it => Int((it.short else it.full).seconds))
  var lengths = copy shortest
  for i in bottom_up {
    if lengths.sum() > time_left { lengths[i] = 0 }
  }

  for i in bottom_up.reversed() {
    if lengths[i] == 0 and lengths.sum() + shortest[i] <= time_left { lengths[i] = shortest[i] }
  }

  for i in bottom_up {
    if lengths[i] > 0 { lengths[i] = items[i].full.seconds }
  }

  for i in bottom_up {
    if lengths[i] > 0 and lengths.sum() > time_left { lengths[i] = shortest[i] }
  }

  for i in bottom_up.reversed() {
    full = items[i].full.seconds
    if lengths[i] > 0 and lengths.sum() - lengths[i] + full <= time_left { lengths[i] = full }
  }

  lengths
}

type Small = Int where 1 <= it <= 40

fn small_items(drawn: [(Priority, Small, Small)]) -> List<Details> {
  drawn.map(((priority, full, short)) => item(priority, full, if short < full { short } else { 0 }))
}

test "matches cutting by hand" (drawn: List<(Priority, Small, Small)>, time_left: u8) {
  items = small_items(drawn)
  expect plan(items, Int(time_left)).lengths == by_hand(items, time_left)
}

test "the plan holds still while everything runs to time" (
  drawn: List<(Priority, Small, Small)>,
  time_left: u8,
) {
  var items = small_items(drawn)
  var lengths = plan(items, Int(time_left)).lengths
  first = lengths.find_where(seconds => seconds > 0) else return
  (_, ran) = (items.remove(first), lengths.remove(first))
  expect plan(items, time_left - ran).lengths == lengths
}

// Otherwise a producer could unlock an item that may have aired, by moving a dropped one.
test "taking a dropped item away changes nothing for the others" (
  drawn: List<(Priority, Small, Small)>,
  time_left: u8,
) {
  items = small_items(drawn)
  lengths = plan(items, Int(time_left)).lengths
  for i, length in lengths {
    if length > 0 { continue }
    expect plan(items[..i] + items[i + 1..], Int(time_left)).lengths
      == lengths[..i] + lengths[i + 1..]
  }
}
