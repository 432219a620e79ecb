// What the timetable's claims mean, and the lemmas that prove them. None of this is built.
part of timetable

pub spec fn are_lengths(items: [Details], lengths: [Int]) -> Bool {
  lengths.size == items.size and (every length in lengths { 0 <= length <= 3600 })
}

// Whether the layout ends by the news.
pub spec fn fits(items: [Details], lengths: [Int], time_left: Int) -> Bool {
  require lengths.size == items.size

  finish(items, fixed_in_order(items), lengths, outset(time_left)) <= 3600
}

// How far a layout has got. It's `free` from this second, and has the unfixed items from `next` on
// still to place, and those from `fixed[next_fixed]` on.
spec data Point { next: Int, next_fixed: Int, free: Int }

spec fn outset(time_left: Int) -> Point { Point { next: 0, next_fixed: 0, free: 3600 - time_left } }

spec fn is_point(items: [Details], fixed: [Int], lengths: [Int], at: Point) -> Bool {
  lengths.size == items.size
    and (every i in fixed { 0 <= i < items.size })
    and 0 <= at.next <= items.size
    and 0 <= at.next_fixed <= fixed.size
}

spec fn steps_left(items: [Details], fixed: [Int], at: Point) -> Int {
  items.size - at.next + fixed.size - at.next_fixed
}

// When a layout that has got this far will end.
spec fn finish(items: [Details], fixed: [Int], lengths: [Int], at: Point) -> Int {
  require is_point(items, fixed, lengths, at)
  decreases steps_left(items, fixed, at)

  if steps_left(items, fixed, at) == 0 { return at.free }
  finish(items, fixed, lengths, step(items, fixed, lengths, at))
}

// Places one item, or passes over one.
spec fn step(items: [Details], fixed: [Int], lengths: [Int], at: Point) -> Point {
  require is_point(items, fixed, lengths, at) and steps_left(items, fixed, at) > 0

  Point { next, next_fixed, free } = at
  if next < items.size and (lengths[next] == 0 or items[next].is_fixed()) {
    Point { ..at, next: next + 1 }
  } else if next_fixed < fixed.size and lengths[fixed[next_fixed]] == 0 {
    Point { ..at, next_fixed: next_fixed + 1 }
  } else if next_fixed == fixed.size
      or (next < items.size and free + lengths[next] <= due(items[fixed[next_fixed]])) {
    Point { ..at, next: next + 1, free: free + lengths[next] }
  } else {
    item = fixed[next_fixed]
    Point { ..at, next_fixed: next_fixed + 1, free: max(free, due(items[item])) + lengths[item] }
  }
}

// An item's fixed start, or 0 if it has none.
pub spec fn due(item: Details) -> Int { item.fixed_start?.seconds else 0 }

// Fixed items go in time order, and the others in the order that they're listed.
pub spec fn comes_first(items: [Details], a: Int, b: Int) -> Bool {
  require 0 <= a < items.size and 0 <= b < items.size

  due(items[a]) < due(items[b]) or (due(items[a]) == due(items[b]) and a < b)
}

pub spec fn is_fixed_order(items: [Details], fixed: [Int]) -> Bool {
  (every i in fixed { 0 <= i < items.size and items[i].is_fixed() })
    and (every i, item in items {
      if item.is_fixed() { fixed.has(i) }
    })
    and (every b in 0..fixed.size {
      every a in 0..b { comes_first(items, fixed[a], fixed[b]) }
    })
}

pub spec fn end_of(lengths: [Int], slot: Slot) -> Int {
  require 0 <= slot.item < lengths.size

  slot.start + lengths[slot.item]
}

// When the first `count` slots have ended, in a layout that begins at `from`.
pub spec fn free_at(lengths: [Int], from: Int, slots: [Slot], count: Int) -> Int {
  require 0 <= count <= slots.size and (every slot in slots { 0 <= slot.item < lengths.size })

  if count == 0 { from } else { end_of(lengths, slots[count - 1]) }
}

// Whether the slots lay out just the items that have a length, beginning at `from`: in order, none
// overlapping, and each as early as the fixed starts allow.
pub spec fn is_layout(items: [Details], lengths: [Int], from: Int, slots: [Slot]) -> Bool {
  lengths.size == items.size
    and (every slot in slots { 0 <= slot.item < items.size and lengths[slot.item] > 0 })
    and (every i, length in lengths { length == 0 or has_slot(slots, i) })
    and are_apart(lengths, from, slots)
    and are_on_time(items, lengths, from, slots)
    and are_in_order(items, slots)
    and wait_only_if_they_must(items, lengths, from, slots)
}

spec fn are_apart(lengths: [Int], from: Int, slots: [Slot]) -> Bool {
  require every slot in slots { 0 <= slot.item < lengths.size }

  every b, slot in slots {
    from <= slot.start and (every a in 0..b { end_of(lengths, slots[a]) <= slot.start })
  }
}

// Each item follows the last at once, except that a fixed one waits for its start. An unfixed item
// never runs past the start of a fixed one that follows it.
pub spec fn are_on_time(items: [Details], lengths: [Int], from: Int, slots: [Slot]) -> Bool {
  require lengths.size == items.size and (every slot in slots { 0 <= slot.item < items.size })

  every k, slot in slots {
    (item, free) = (items[slot.item], free_at(lengths, from, slots, k))
    slot.start == (if item.is_fixed() { max(free, due(item)) } else { free })
      and (k == 0
        or not item.is_fixed()
        or items[slots[k - 1].item].is_fixed()
        or free <= due(item))
  }
}

pub spec fn are_in_order(items: [Details], slots: [Slot]) -> Bool {
  require every slot in slots { 0 <= slot.item < items.size }

  every b in 0..slots.size {
    every a in 0..b {
      (one, other) = (slots[a].item, slots[b].item)
      items[one].is_fixed() != items[other].is_fixed() or comes_first(items, one, other)
    }
  }
}

// The first unfixed item after a fixed one would have overlapped it by going first.
spec fn wait_only_if_they_must(items: [Details], lengths: [Int], from: Int, slots: [Slot]) -> Bool {
  require lengths.size == items.size and (every slot in slots { 0 <= slot.item < items.size })

  every b in 0..slots.size {
    every a in 0..b {
      if not items[slots[b].item].is_fixed() and are_fixed(items, slots, a, b) {
        would_overlap(items, lengths, from, slots, a, slots[b].item)
      }
    }
  }
}

spec fn are_fixed(items: [Details], slots: [Slot], first: Int, end: Int) -> Bool {
  require 0 <= first and end <= slots.size and (every slot in slots { 0 <= slot.item < items.size })

  every k in first..end { items[slots[k].item].is_fixed() }
}

// Whether item `i`, if it went just before slot `k`, would run past that slot's fixed start.
spec fn would_overlap(
  items: [Details],
  lengths: [Int],
  from: Int,
  slots: [Slot],
  k: Int,
  i: Int,
) -> Bool {
  require lengths.size == items.size and (every slot in slots { 0 <= slot.item < items.size })
  require 0 <= k < slots.size and 0 <= i < items.size

  free_at(lengths, from, slots, k) + lengths[i] > due(items[slots[k].item])
}

// The slots are for just the kept items that come before `next` and `fixed[next_fixed]`.
spec fn has_reached(
  items: [Details],
  fixed: [Int],
  lengths: [Int],
  slots: [Slot],
  next: Int,
  next_fixed: Int,
) -> Bool {
  require lengths.size == items.size and (every i in fixed { 0 <= i < items.size })
  require 0 <= next <= items.size and 0 <= next_fixed <= fixed.size

  (every slot in slots { 0 <= slot.item < items.size and lengths[slot.item] > 0 })
    and (every slot in slots { items[slot.item].is_fixed() or slot.item < next })
    and (every slot in slots {
      every k in next_fixed..fixed.size {
        not items[slot.item].is_fixed() or comes_first(items, slot.item, fixed[k])
      }
    })
    and (every i in 0..next { lengths[i] == 0 or items[i].is_fixed() or has_slot(slots, i) })
    and (every k in 0..next_fixed { lengths[fixed[k]] == 0 or has_slot(slots, fixed[k]) })
}

spec fn has_slot(slots: [Slot], i: Int) -> Bool {
  any slot in slots { slot.item == i }
}

// ## Lemmas

// Shortening items or dropping them never makes a layout end later.
pub proof fn less_still_fits(items: [Details], less: [Int], more: [Int], time_left: Int) {
  require less.size == items.size == more.size
  require every i in 0..items.size { 0 <= less[i] <= more[i] }
  claim if fits(items, more, time_left) { fits(items, less, time_left) }

  stays_ahead(items, fixed_in_order(items), less, more, outset(time_left), outset(time_left))
}

pub proof fn fits_in_more_time(items: [Details], lengths: [Int], less: Int, more: Int) {
  require are_lengths(items, lengths) and less <= more
  claim if fits(items, lengths, less) { fits(items, lengths, more) }

  stays_ahead(items, fixed_in_order(items), lengths, lengths, outset(more), outset(less))
}

// The layout of `less`, at `a`, has placed all that the one of `more` has at `b`. It's free as
// soon, or else is using a gap that the other will leave as filler.
spec fn is_ahead(
  items: [Details],
  fixed: [Int],
  less: [Int],
  more: [Int],
  a: Point,
  b: Point,
) -> Bool {
  require is_point(items, fixed, less, a) and is_point(items, fixed, more, b)

  if a.next < b.next or a.next_fixed < b.next_fixed { return false }
  if a.free <= b.free { return true }
  if a.next_fixed != b.next_fixed or a.next_fixed == fixed.size { return false }
  start = due(items[fixed[a.next_fixed]])
  less[fixed[a.next_fixed]] > 0
    and a.free <= start
    and b.next < items.size
    and not items[b.next].is_fixed()
    and more[b.next] > 0
    and b.free + more[b.next] > start
}

// One of the two layouts can always take a step that keeps the first ahead, or else both can.
proof fn stays_ahead(items: [Details], fixed: [Int], less: [Int], more: [Int], a: Point, b: Point) {
  require is_point(items, fixed, less, a) and is_point(items, fixed, more, b)
  require is_fixed_order(items, fixed) and (every i in 0..items.size { 0 <= less[i] <= more[i] })
  require is_ahead(items, fixed, less, more, a, b)
  decreases steps_left(items, fixed, a) + steps_left(items, fixed, b)
  claim finish(items, fixed, less, a) <= finish(items, fixed, more, b)

  if steps_left(items, fixed, b) > 0 {
    next_a = if steps_left(items, fixed, a) > 0 { step(items, fixed, less, a) } else { a }
    next_b = step(items, fixed, more, b)
    if is_ahead(items, fixed, less, more, a, next_b) {
      stays_ahead(items, fixed, less, more, a, next_b)
    } else if next_a != a and is_ahead(items, fixed, less, more, next_a, b) {
      stays_ahead(items, fixed, less, more, next_a, b)
    } else {
      stays_ahead(items, fixed, less, more, next_a, next_b)
    }
  }
}

// Items fit only if their lengths add up to no more than the time. With none fixed, that's enough.
pub proof fn fits_by_sum(items: [Details], lengths: [Int], time_left: Int) {
  require are_lengths(items, lengths)
  claim if fits(items, lengths, time_left) { lengths.sum() <= time_left }
  claim if not items.any(item => item.is_fixed()) {
    fits(items, lengths, time_left) == (lengths.sum() <= time_left)
      and finish(items, fixed_in_order(items), lengths, outset(time_left))
        == 3600 - time_left + lengths.sum()
  }

  spec fixed = fixed_in_order(items)
  takes_its_time(items, fixed, lengths, outset(time_left))
  all_add_up(items, lengths, 0)
  prove fixed.sum(i => lengths[i]) == fixed_from(items, 0).sum(i => lengths[i]) by {
    permutation_sum(fixed, fixed_from(items, 0), i => lengths[i])
  }
}

spec fn fixed_from(items: [Details], first: Int) -> [Int] {
  require 0 <= first <= items.size

  range_list(first, items.size).filter(i => items[i].is_fixed())
}

spec fn unfixed_time(items: [Details], lengths: [Int], first: Int) -> Int {
  require lengths.size == items.size and 0 <= first <= items.size
  decreases items.size - first

  if first == items.size { return 0 }
  unfixed_time(items, lengths, first + 1)
    + (if items[first].is_fixed() { 0 } else { lengths[first] })
}

proof fn takes_its_time(items: [Details], fixed: [Int], lengths: [Int], at: Point) {
  require is_point(items, fixed, lengths, at)
  decreases steps_left(items, fixed, at)

  spec needed = unfixed_time(items, lengths, at.next) + fixed[at.next_fixed..].sum(i => lengths[i])
  claim finish(items, fixed, lengths, at) >= at.free + needed
  claim if fixed.is_empty() { finish(items, fixed, lengths, at) == at.free + needed }

  if steps_left(items, fixed, at) > 0 {
    takes_its_time(items, fixed, lengths, step(items, fixed, lengths, at))
  }
}

proof fn all_add_up(items: [Details], lengths: [Int], first: Int) {
  require lengths.size == items.size and 0 <= first <= items.size
  decreases items.size - first
  claim unfixed_time(items, lengths, first) + fixed_from(items, first).sum(i => lengths[i])
    == lengths[first..].sum()

  if first < items.size { all_add_up(items, lengths, first + 1) }
}

pub proof fn empty_plan_fits(items: [Details], lengths: [Int], time_left: Int) {
  require lengths.size == items.size and (every length in lengths { length == 0 })
  claim fits(items, lengths, time_left) == (time_left >= 0)

  takes_no_time(items, fixed_in_order(items), lengths, outset(time_left))
}

proof fn takes_no_time(items: [Details], fixed: [Int], lengths: [Int], at: Point) {
  require is_point(items, fixed, lengths, at) and (every length in lengths { length == 0 })
  decreases steps_left(items, fixed, at)
  claim finish(items, fixed, lengths, at) == at.free

  if steps_left(items, fixed, at) > 0 {
    takes_no_time(items, fixed, lengths, step(items, fixed, lengths, at))
  }
}

// Whether an item would end by the news at this length, if it had the time to itself.
pub spec fn fits_alone(item: Details, length: Int, time_left: Int) -> Bool {
  max(3600 - time_left, due(item)) + length <= 3600
}

pub proof fn one_item_fits(items: [Details], lengths: [Int], time_left: Seconds, i: Int) {
  require lengths.size == items.size and 0 <= i < items.size
  require every j, length in lengths {
    if j == i { length > 0 } else { length == 0 }
  }

  claim fits(items, lengths, time_left) == fits_alone(items[i], lengths[i], time_left)

  places_one(items, fixed_in_order(items), lengths, outset(time_left), i)
}

proof fn places_one(items: [Details], fixed: [Int], lengths: [Int], at: Point, i: Int) {
  require is_point(items, fixed, lengths, at) and is_fixed_order(items, fixed)
  require at.free >= 0 and 0 <= i < items.size
  require every j, length in lengths {
    if j == i { length > 0 } else { length == 0 }
  }

  decreases steps_left(items, fixed, at)

  spec is_to_come = if items[i].is_fixed() {
    any k in at.next_fixed..fixed.size { fixed[k] == i }
  } else {
    at.next <= i
  }

  claim finish(items, fixed, lengths, at)
    == (if is_to_come { max(at.free, due(items[i])) + lengths[i] } else { at.free })

  if steps_left(items, fixed, at) > 0 {
    places_one(items, fixed, lengths, step(items, fixed, lengths, at), i)
  }
}
