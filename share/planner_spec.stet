// What the planner's claims mean, and the lemmas that prove them. None of this is built.
part of planner

// Of two items with the same priority, the earlier one matters more.
spec fn outranks(items: [Details], a: Int, b: Int) -> Bool {
  require 0 <= a < items.size and 0 <= b < items.size

  (first, second) = (items[a].priority.rank, items[b].priority.rank)
  first > second or (first == second and a < b)
}

// An item is dropped only if it wouldn't fit beside just the more important ones, all shortened.
spec fn drops_from_the_bottom(items: [Details], lengths: [Int], time_left: Int) -> Bool {
  require lengths.size == items.size

  every i, length in lengths {
    length > 0 or items[i].shortest() + needed_above(items, lengths, i, items.size) > time_left
  }
}

// The least time that's needed by those of the first `count` items that are kept and outrank `i`.
spec fn needed_above(items: [Details], lengths: [Int], i: Int, count: Int) -> Int {
  require lengths.size == items.size and 0 <= i < items.size and 0 <= count <= items.size

  if count == 0 { return 0 }
  last = count - 1
  own = if lengths[last] > 0 and outranks(items, last, i) { Int(items[last].shortest()) } else { 0 }
  needed_above(items, lengths, i, last) + own
}

spec fn shortens_from_the_bottom(items: [Details], planned: Plan) -> Bool {
  require planned.lengths.size == items.size

  every i in 0..items.size {
    is_as_long_as_it_can_be(items, planned.lengths, planned.filler, i)
  }
}

// An item is shortened only if the filler can't make up the difference, and nor could shortening
// every less important item too.
spec fn is_as_long_as_it_can_be(items: [Details], lengths: [Int], filler: Int, i: Int) -> Bool {
  require lengths.size == items.size and 0 <= i < items.size

  lost = items[i].full.seconds - lengths[i]
  lengths[i] == 0
    or lost == 0
    or (lost > filler and lost > filler + spare_below(items, lengths, i, items.size))
}

// The time that would be saved by shortening those of the first `count` items that `i` outranks.
spec fn spare_below(items: [Details], lengths: [Int], i: Int, count: Int) -> Int {
  require lengths.size == items.size and 0 <= i < items.size and 0 <= count <= items.size

  if count == 0 { return 0 }
  last = count - 1
  own = if lengths[last] > 0 and outranks(items, i, last) {
    lengths[last] - items[last].shortest()
  } else {
    0
  }

  spare_below(items, lengths, i, last) + own
}

// Each position comes once, after all those that outrank it.
spec fn is_ranking(items: [Details], ranking: [Int]) -> Bool {
  (every i in ranking { 0 <= i < items.size })
    and (every i in 0..items.size { ranking.has(i) })
    and (every b in 0..ranking.size {
      every a in 0..b { outranks(items, ranking[a], ranking[b]) }
    })
}

// Time has only passed from the filler to items that were kept, which now have their full lengths.
spec fn only_lengthens(items: [Details], kept: Plan, lengths: [Int], filler: Int) -> Bool {
  lengths.size == items.size == kept.lengths.size
    and filler <= kept.filler
    and lengths.sum() + filler == kept.lengths.sum() + kept.filler
    and (every i, length in lengths {
      length == kept.lengths[i] or (kept.lengths[i] > 0 and length == items[i].full.seconds)
    })
}

// If all that has been kept so far outranks an item, that's just what is needed above it.
proof fn all_are_above(items: [Details], lengths: [Int], i: Int, count: Int) {
  require lengths.size == items.size and 0 <= i < items.size and 0 <= count <= items.size
  require every j, length in lengths {
    length == 0 or (length == items[j].shortest() and outranks(items, j, i))
  }

  claim needed_above(items, lengths, i, count) == lengths[..count].sum()

  if count > 0 { all_are_above(items, lengths, i, count - 1) }
}

// What's needed above an item doesn't depend on what happens to less important ones.
proof fn same_kept_above(items: [Details], a: [Int], b: [Int], i: Int, count: Int) {
  require a.size == items.size == b.size and 0 <= i < items.size and 0 <= count <= items.size
  require every j in 0..items.size {
    if outranks(items, j, i) { (a[j] > 0) == (b[j] > 0) }
  }

  claim needed_above(items, a, i, count) == needed_above(items, b, i, count)

  if count > 0 { same_kept_above(items, a, b, i, count - 1) }
}

// There's nothing to save below an item until a less important one has been lengthened.
proof fn nothing_spare_below(items: [Details], lengths: [Int], i: Int, count: Int) {
  require lengths.size == items.size and 0 <= i < items.size and 0 <= count <= items.size
  require every j, length in lengths {
    if outranks(items, i, j) { length == 0 or length == items[j].shortest() }
  }

  claim spare_below(items, lengths, i, count) == 0

  if count > 0 { nothing_spare_below(items, lengths, i, count - 1) }
}

// Lengthening an item adds just that much to what could be saved below a more important one.
proof fn one_more_below(items: [Details], was: [Int], now: [Int], longer: Int, i: Int, count: Int) {
  require was.size == items.size == now.size and 0 <= count <= items.size
  require 0 <= i < items.size and 0 <= longer < items.size and outranks(items, i, longer)
  require was[longer] > 0 and now[longer] > 0
  require every j in 0..items.size { j == longer or now[j] == was[j] }
  claim spare_below(items, now, i, count)
    == spare_below(items, was, i, count)
      + (if longer < count { now[longer] - was[longer] } else { 0 })

  if count > 0 { one_more_below(items, was, now, longer, i, count - 1) }
}

// No one item falls further short of its limit than all of them do together.
proof fn shortfalls_add_up(
  items: [Details],
  lengths: [Int],
  limit: fn(Details) -> Int,
  count: Int,
) {
  require lengths.size == items.size and 0 <= count <= items.size
  require every i, length in lengths { length <= limit(items[i]) }
  claim lengths[..count].sum() <= items[..count].sum(limit)
  claim every i in 0..count {
    limit(items[i]) - lengths[i] <= items[..count].sum(limit) - lengths[..count].sum()
  }

  if count > 0 { shortfalls_add_up(items, lengths, limit, count - 1) }
}
