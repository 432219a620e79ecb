// What the planner's claims mean, and the lemmas that prove them. None of this is built.
part of planner

// Fixed items matter most, earliest first. Of two with the same priority, the earlier one matters
// more.
spec fn outranks(items: [Details], a: Int, b: Int) -> Bool {
  require 0 <= a < items.size and 0 <= b < items.size

  (first, second) = (items[a].priority.rank, items[b].priority.rank)
  match (items[a].fixed_start, items[b].fixed_start) {
    (some(one), some(other)) if one != other => one.seconds < other.seconds
    (some(_), none) => true
    (none, some(_)) => false
    else => first > second or (first == second and a < b)
  }
}

pub spec fn in_full(items: [Details]) -> [Int] { items.map(item => Int(item.full.seconds)) }

pub spec fn at_shortest(items: [Details]) -> [Int] { items.map(item => Int(item.shortest())) }

// An item is dropped only if it wouldn't fit beside just the more important ones, all shortened.
spec fn drops_from_the_bottom(items: [Details], lengths: [Int], time_left: Int) -> Bool {
  require lengths.size == items.size

  every i, length in lengths {
    length > 0 or not fits(items, with_only_those_above(items, lengths, i), time_left)
  }
}

// Item `i` and the kept items that outrank it, at their shortest.
spec fn with_only_those_above(items: [Details], lengths: [Int], i: Int) -> [Int] {
  require lengths.size == items.size and 0 <= i < items.size

  range_list(0, items.size).map(j => {
    if j == i or (lengths[j] > 0 and outranks(items, j, i)) { Int(items[j].shortest()) } else { 0 }
  })
}

// An item is shortened only if it wouldn't fit in full, even with every less important one
// shortened.
spec fn shortens_from_the_bottom(items: [Details], lengths: [Int], time_left: Int) -> Bool {
  require lengths.size == items.size

  every i in 0..items.size { is_as_long_as_it_can_be(items, lengths, time_left, i) }
}

spec fn is_as_long_as_it_can_be(items: [Details], lengths: [Int], time_left: Int, i: Int) -> Bool {
  require lengths.size == items.size and 0 <= i < items.size

  lengths[i] == 0
    or lengths[i] == items[i].full.seconds
    or not fits(items, with_those_below_shortened(items, lengths, i), time_left)
}

// Item `i` in full, and the kept items that it outranks at their shortest.
spec fn with_those_below_shortened(items: [Details], lengths: [Int], i: Int) -> [Int] {
  require lengths.size == items.size and 0 <= i < items.size

  range_list(0, items.size).map(j => {
    if j == i {
      Int(items[j].full.seconds)
    } else if lengths[j] > 0 and outranks(items, i, j) {
      Int(items[j].shortest())
    } else {
      lengths[j]
    }
  })
}

// Each position comes once, after all those that outrank it.
spec fn is_ranking(items: [Details], ranking: [Int]) -> Bool {
  (every i in ranking { 0 <= i < items.size })
    and (every i in 0..items.size { ranking.has(i) })
    and (every b in 0..ranking.size {
      every a in 0..b { outranks(items, ranking[a], ranking[b]) }
    })
}

spec fn is_sound(items: [Details], planned: Plan, time_left: Int) -> Bool {
  are_lengths(items, planned.lengths)
    and fits(items, planned.lengths, time_left)
    and planned.lengths.sum() + planned.filler == time_left
}

// The same items are kept, and some now have their full lengths.
spec fn only_lengthens(items: [Details], kept: [Int], lengths: [Int]) -> Bool {
  lengths.size == items.size == kept.size
    and (every i, length in lengths {
      length == kept[i] or (kept[i] > 0 and length == items[i].full.seconds)
    })
}

// All the ways in which `plan` claims that a dropped item doesn't fit.
spec fn has_no_room(items: [Details], planned: Plan, time_left: Int, i: Int) -> Bool {
  require planned.lengths.size == items.size and 0 <= i < items.size

  not fits(items, with_only_those_above(items, planned.lengths, i), time_left)
    and not fits(items, planned.lengths.with_item_at(i, items[i].shortest()), time_left)
    and not fits(items, at_shortest(items), time_left)
    and not fits(items, in_full(items), time_left)
    and (items.any(item => item.is_fixed()) or items[i].shortest() > planned.filler)
}

// An item that didn't fit beside part of the plan wouldn't fit beside any more than that.
proof fn not_dropped_in_vain(items: [Details], kept: [Int], planned: Plan, time_left: Int, i: Int) {
  require is_sound(items, planned, time_left) and only_lengthens(items, kept, planned.lengths)
  require every j, length in kept { length == 0 or length == items[j].shortest() }
  require 0 <= i < items.size and kept[i] == 0
  require not fits(items, with_only_those_above(items, kept, i), time_left)
  claim has_no_room(items, planned, time_left, i)

  spec lengths = planned.lengths
  spec put_back = lengths.with_item_at(i, items[i].shortest())
  spec tried = with_only_those_above(items, kept, i)
  timetable.less_still_fits(items, tried, with_only_those_above(items, lengths, i), time_left)
  timetable.less_still_fits(items, tried, put_back, time_left)
  timetable.less_still_fits(items, tried, at_shortest(items), time_left)
  timetable.less_still_fits(items, tried, in_full(items), time_left)
  timetable.fits_by_sum(items, put_back, time_left)
}

// With nothing fixed, there's no room for a dropped item beside the kept ones that outrank it.
// `needs` has at least their shortest lengths.
pub proof fn overflows_with(items: [Details], time_left: Seconds, i: Int, needs: [Int]) {
  require not items.any(item => item.is_fixed()) and 0 <= i < items.size == needs.size

  spec lengths = plan(items, time_left).lengths

  require lengths[i] == 0
  require every j, need in needs {
    need >= 0
      and if j == i or (lengths[j] > 0 and outranks(items, j, i)) { need >= items[j].shortest() }
  }

  claim needs.sum() > time_left

  spec tried = with_only_those_above(items, lengths, i)
  timetable.fits_by_sum(items, tried, time_left)
  prove every j in 0..items.size { tried[j] <= needs[j] }
}
