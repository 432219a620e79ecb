// What the timetable's claims mean, and the lemmas that prove them. None of this is built.
part of timetable

pub spec fn are_lengths(items: [Details], lengths: [Int]) -> Bool {
  lengths.size == items.size and (every length in lengths { 0 <= length <= 3600 })
}

// Whether the layout ends by the news.
pub spec fn fits(items: [Details], lengths: [Int], time_left: Int) -> Bool {
  require lengths.size == items.size

  finish(items, fixed_in_order(items), lengths, 0, 0, 3600 - time_left) <= 3600
}

// When the layout ends, if it's `free` from this second, with the items from `next` and from
// `fixed[next_fixed]` on still to place.
spec fn finish(
  items: [Details],
  fixed: [Int],
  lengths: [Int],
  next: Int,
  next_fixed: Int,
  free: Int,
) -> Int {
  require lengths.size == items.size and (every i in fixed { 0 <= i < items.size })
  require 0 <= next <= items.size and 0 <= next_fixed <= fixed.size

  if next == items.size and next_fixed == fixed.size {
    free
  } else if next < items.size and (lengths[next] == 0 or items[next].is_fixed()) {
    finish(items, fixed, lengths, next + 1, next_fixed, free)
  } else if next_fixed < fixed.size and lengths[fixed[next_fixed]] == 0 {
    finish(items, fixed, lengths, next, next_fixed + 1, free)
  } else if next_fixed == fixed.size
      or (next < items.size and free + lengths[next] <= due(items[fixed[next_fixed]])) {
    finish(items, fixed, lengths, next + 1, next_fixed, free + lengths[next])
  } else {
    item = fixed[next_fixed]
    finish(items, fixed, lengths, next, next_fixed + 1, max(free, due(items[item])) + lengths[item])
  }
}

// An item's fixed start, or 0 if it has none.
pub spec fn due(item: Details) -> Int { item.fixed_start?.seconds else 0 }

// Fixed items go in time order, and the others in the order that they're listed.
pub spec fn comes_first(items: [Details], a: Int, b: Int) -> Bool {
  require 0 <= a < items.size and 0 <= b < items.size

  due(items[a]) < due(items[b]) or (due(items[a]) == due(items[b]) and a < b)
}

pub spec fn is_fixed_order(items: [Details], fixed: [Int]) -> Bool {
  (every i in fixed { 0 <= i < items.size and items[i].is_fixed() })
    and (every i, item in items {
      if item.is_fixed() { fixed.has(i) }
    })
    and (every b in 0..fixed.size {
      every a in 0..b { comes_first(items, fixed[a], fixed[b]) }
    })
}

// When the first `count` slots have ended, in a layout that begins at `from`.
pub spec fn free_at(lengths: [Int], from: Int, slots: [Slot], count: Int) -> Int {
  require 0 <= count <= slots.size and (every slot in slots { 0 <= slot.item < lengths.size })

  if count == 0 { from } else { slots[count - 1].start + lengths[slots[count - 1].item] }
}

// The ticket's rules for a layout that begins at `from`.
pub spec fn is_layout(items: [Details], lengths: [Int], from: Int, slots: [Slot]) -> Bool {
  lengths.size == items.size
    and (every slot in slots { 0 <= slot.item < items.size and lengths[slot.item] > 0 })
    and (every i, length in lengths {
      length == 0 or any slot in slots { slot.item == i }
    })
    and are_on_time(items, lengths, from, slots)
    and are_in_order(items, slots)
    and wait_only_if_they_must(items, lengths, from, slots)
}

// Each item follows the last at once, except that a fixed one waits for its start. An unfixed item
// never runs past the start of a fixed one that follows it.
pub spec fn are_on_time(items: [Details], lengths: [Int], from: Int, slots: [Slot]) -> Bool {
  require lengths.size == items.size and (every slot in slots { 0 <= slot.item < items.size })

  every k, slot in slots {
    (item, free) = (items[slot.item], free_at(lengths, from, slots, k))
    slot.start == (if item.is_fixed() { max(free, due(item)) } else { free })
      and (k == 0
        or not item.is_fixed()
        or items[slots[k - 1].item].is_fixed()
        or free <= due(item))
  }
}

pub spec fn are_in_order(items: [Details], slots: [Slot]) -> Bool {
  require every slot in slots { 0 <= slot.item < items.size }

  every b in 0..slots.size {
    every a in 0..b {
      (one, other) = (slots[a].item, slots[b].item)
      items[one].is_fixed() != items[other].is_fixed() or comes_first(items, one, other)
    }
  }
}

// The first unfixed item after a fixed one would have overlapped it by going first.
spec fn wait_only_if_they_must(items: [Details], lengths: [Int], from: Int, slots: [Slot]) -> Bool {
  require lengths.size == items.size and (every slot in slots { 0 <= slot.item < items.size })

  every b in 0..slots.size {
    every a in 0..b {
      if not items[slots[b].item].is_fixed()
          and (every k in a..b { items[slots[k].item].is_fixed() }) {
        free_at(lengths, from, slots, a) + lengths[slots[b].item] > due(items[slots[a].item])
      }
    }
  }
}
