// Fits an hour's remaining items into the time that's left before the news. The server plans with
// this, and the page uses it to show what a change would do.
part planner_spec

import ./details { Details }
import ./hours { hour_seconds }
import ./length { Seconds }
import ./timetable { are_lengths, fits, fixed_in_order }

// `lengths` has how long each item is to run, which is 0 for one that's dropped. `filler` is
// all that's left over, wherever it falls.
pub data Plan { lengths: List<Int>, filler: Seconds }

// `items` are in running order.
pub fn plan(items: [Details], time_left: Seconds) -> Plan {
  claim result.lengths.size == items.size

  // The items end by the news, and the filler makes up the rest.
  claim fits(items, result.lengths, time_left)
  claim result.lengths.sum() + result.filler == time_left

  // An item is dropped, or else planned at one of its supplied lengths.
  claim every i, length in result.lengths { length == 0 or items[i].is_supplied(length) }

  // Nothing is cut while everything fits, and nothing is dropped while shortening would do.
  claim if fits(items, in_full(items), time_left) {
    every i, length in result.lengths { length == items[i].full.seconds }
  }

  claim if fits(items, at_shortest(items), time_left) {
    every length in result.lengths { length > 0 }
  }

  // A dropped item wouldn't fit in its turn. With nothing fixed, the filler couldn't have held it.
  claim every i, length in result.lengths {
    length > 0 or not fits(items, result.lengths.with_item_at(i, items[i].shortest()), time_left)
  }

  claim if not items.any(item => item.is_fixed()) {
    every i, length in result.lengths { length > 0 or items[i].shortest() > result.filler }
  }

  claim drops_from_the_bottom(items, result.lengths, time_left)
  claim shortens_from_the_bottom(items, result.lengths, time_left)

  // Giving time out from the top comes to the same as taking it back from the bottom, except that
  // nothing is cut in vain for an item that then has to be cut anyway.
  (ranking, fixed) = (by_importance(items), fixed_in_order(items))
  kept = keep_what_fits(items, ranking, fixed, time_left)
  lengthen(items, ranking, fixed, time_left, kept)
}

// Returns the items' positions, from the most important to the least.
fn by_importance(items: [Details]) -> List<Int> {
  claim is_ranking(items, result)

  var ranking: List<Int> = List.filled_by(items.size, i => i)
  spec positions = ranking
  prove positions.all_distinct(i => i)
  ranking.sort_by(
    i => (items[i].fixed_start?.seconds else hour_seconds, -items[i].priority.rank, i)
  )
  prove every i in 0..items.size { positions[i] == i and ranking.has(i) }
  prove ranking.all_distinct(i => i)
  ranking
}

// Gives each item its shortest length, if it still fits.
fn keep_what_fits(items: [Details], ranking: [Int], fixed: [Int], time_left: Seconds) -> Plan {
  var kept = Plan { lengths: List.filled(items.size, 0), filler: time_left }
  for i in ranking { kept.offer(items, fixed, time_left, i, items[i].shortest()) }
  kept
}

// Gives the items that were kept their full lengths, wherever they still fit.
fn lengthen(
  items: [Details],
  ranking: [Int],
  fixed: [Int],
  time_left: Seconds,
  kept: Plan,
) -> Plan {
  var planned = kept
  for i in ranking {
    full = items[i].full.seconds
    if 0 < planned.lengths[i] < full { planned.offer(items, fixed, time_left, i, full) }
  }

  planned
}

// Gives one item a greater length, unless the layout would then run into the news.
fn Plan.offer(
  edit self,
  items: [Details],
  fixed: [Int],
  time_left: Seconds,
  i: Int,
  length: Seconds,
) {
  was = @lengths[i]
  if length - was > @filler { return }
  @lengths[i] = length

  // Only a fixed item leaves gaps, so without one there's no need to lay the hour out.
  if fixed.is_empty() or timetable.ends_by_news(items, fixed, @lengths, time_left) {
    @filler -= length - was
  } else {
    @lengths[i] = was
  }
}
