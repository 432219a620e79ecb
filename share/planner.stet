// Fits an hour's remaining items into the time that's left before the news. The server plans with
// this, and the page uses it to show what a change would do.
part planner_spec

import ./details { Details }
import ./hours { hour_seconds }
import ./length { Seconds }
import ./timetable { are_lengths, fits, fits_alone, fixed_in_order }

// `lengths` has how long each item is to run, which is 0 for one that's dropped. `filler` is
// all that's left over, wherever it falls.
pub data Plan { lengths: List<Int>, filler: Seconds }

// `items` are in running order.
pub fn plan(items: [Details], time_left: Seconds) -> Plan {
  claim result.lengths.size == items.size

  // The items end by the news, and the filler makes up the rest.
  claim fits(items, result.lengths, time_left)
  claim result.lengths.sum() + result.filler == time_left

  // An item is dropped, or else planned at one of its supplied lengths.
  claim every i, length in result.lengths { length == 0 or items[i].is_supplied(length) }

  // Nothing is cut while everything fits, and nothing is dropped while shortening would do.
  claim if fits(items, in_full(items), time_left) {
    every i, length in result.lengths { length == items[i].full.seconds }
  }

  claim if fits(items, at_shortest(items), time_left) {
    every length in result.lengths { length > 0 }
  }

  // A dropped item wouldn't fit in its turn. With nothing fixed, the filler couldn't have held it.
  claim every i, length in result.lengths {
    length > 0 or not fits(items, result.lengths.with_item_at(i, items[i].shortest()), time_left)
  }

  claim if not items.any(item => item.is_fixed()) {
    every i, length in result.lengths { length > 0 or items[i].shortest() > result.filler }
  }

  // Something is planned if anything could be.
  claim every item in items {
    not fits_alone(item, item.shortest(), time_left) or result.lengths.any(length => length > 0)
  }

  claim drops_from_the_bottom(items, result.lengths, time_left)
  claim shortens_from_the_bottom(items, result.lengths, time_left)

  // Giving time out from the top comes to the same as taking it back from the bottom, except that
  // nothing is cut in vain for an item that then has to be cut anyway.
  (ranking, fixed) = (by_importance(items), fixed_in_order(items))
  kept = keep_what_fits(items, ranking, fixed, time_left)
  planned = lengthen(items, ranking, fixed, time_left, kept)

  prove every i, length in planned.lengths {
    length > 0 or has_no_room(items, planned, time_left, i)
  } by {
    if planned.lengths[i] == 0 {
      not_dropped_in_vain(items, kept.lengths, planned, time_left, i)
    }
  }

  prove every i, length in planned.lengths {
    length == 0 or length == items[i].full.seconds or not fits(items, in_full(items), time_left)
  } by {
    tried = with_those_below_shortened(items, planned.lengths, i)
    timetable.less_still_fits(items, tried, in_full(items), time_left)
  }

  prove every i, item in items {
    not fits_alone(item, item.shortest(), time_left) or planned.lengths.any(length => length > 0)
  } by {
    if planned.lengths.all(length => length == 0) {
      timetable.one_item_fits(items, with_only_those_above(items, planned.lengths, i), time_left, i)
    }
  }

  planned
}

// Returns the items' positions, from the most important to the least.
fn by_importance(items: [Details]) -> List<Int> {
  claim is_ranking(items, result)

  var ranking: List<Int> = List.filled_by(items.size, i => i)
  spec positions = ranking
  prove positions.all_distinct(i => i)
  ranking.sort_by(
    i => (items[i].fixed_start?.seconds else hour_seconds, -items[i].priority.rank, i)
  )
  prove every i in 0..items.size { positions[i] == i and ranking.has(i) }
  prove ranking.all_distinct(i => i)
  ranking
}

// Gives each item its shortest length, if it still fits.
fn keep_what_fits(items: [Details], ranking: [Int], fixed: [Int], time_left: Seconds) -> Plan {
  proved require is_ranking(items, ranking) and fixed == fixed_in_order(items)
  claim is_sound(items, result, time_left)
  claim every i, length in result.lengths { length == 0 or length == items[i].shortest() }
  claim drops_from_the_bottom(items, result.lengths, time_left)

  var kept = Plan { lengths: List.filled(items.size, 0), filler: time_left }
  proof timetable.empty_plan_fits(items, kept.lengths, time_left)
  for done, i in ranking {
    invariant is_sound(items, kept, time_left)
    invariant every k in done..ranking.size { kept.lengths[ranking[k]] == 0 }
    invariant every j, length in kept.lengths { length == 0 or length == items[j].shortest() }
    invariant every j in ranking[..done] {
      kept.lengths[j] > 0
        or not fits(items, with_only_those_above(items, kept.lengths, j), time_left)
    }

    spec earlier = kept.lengths
    prove with_only_those_above(items, earlier, i) == earlier.with_item_at(i, items[i].shortest())
    kept.offer(items, fixed, time_left, i, items[i].shortest())
    prove every j in ranking[..done + 1] {
      with_only_those_above(items, kept.lengths, j) == with_only_those_above(items, earlier, j)
    }
  }

  kept
}

// Gives the items that were kept their full lengths, wherever they still fit.
fn lengthen(
  items: [Details],
  ranking: [Int],
  fixed: [Int],
  time_left: Seconds,
  kept: Plan,
) -> Plan {
  proved require is_ranking(items, ranking) and fixed == fixed_in_order(items)
  proved require is_sound(items, kept, time_left)
  proved require every i, length in kept.lengths { length == 0 or length == items[i].shortest() }
  claim is_sound(items, result, time_left) and only_lengthens(items, kept.lengths, result.lengths)
  claim shortens_from_the_bottom(items, result.lengths, time_left)

  var planned = kept
  for done, i in ranking {
    invariant is_sound(items, planned, time_left)
      and only_lengthens(items, kept.lengths, planned.lengths)
    invariant every k in done..ranking.size {
      planned.lengths[ranking[k]] == kept.lengths[ranking[k]]
    }

    invariant every j in ranking[..done] {
      is_as_long_as_it_can_be(items, planned.lengths, time_left, j)
    }

    full = items[i].full.seconds
    spec earlier = planned.lengths
    prove with_those_below_shortened(items, earlier, i) == earlier.with_item_at(i, full)
    if 0 < planned.lengths[i] < full { planned.offer(items, fixed, time_left, i, full) }
    prove every j in ranking[..done + 1] {
      with_those_below_shortened(items, planned.lengths, j)
        == with_those_below_shortened(items, earlier, j)
    }
  }

  planned
}

// Gives one item a greater length, unless the layout would then run into the news.
fn Plan.offer(
  edit self,
  items: [Details],
  fixed: [Int],
  time_left: Seconds,
  i: Int,
  length: Seconds,
) {
  proved require is_sound(items, self, time_left) and fixed == fixed_in_order(items)
  proved require 0 <= i < items.size and @lengths[i] <= length
  spec offered = (old @lengths).with_item_at(i, length)
  claim is_sound(items, self, time_left)
  claim if fits(items, offered, time_left) { @lengths == offered } else { @lengths == old @lengths }

  proof timetable.fits_by_sum(items, offered, time_left)
  was = @lengths[i]
  if length - was > @filler { return }
  @lengths[i] = length

  // Only a fixed item leaves gaps, so without one there's no need to lay the hour out.
  if fixed.is_empty() or timetable.ends_by_news(items, fixed, @lengths, time_left) {
    @filler -= length - was
  } else {
    @lengths[i] = was
  }
}
