// Gives start times to items whose lengths have been chosen. A length of 0 leaves an item out.
part timetable_spec

import ./details { Details }
import ./hours { hour_seconds }
import ./length { Seconds }

// `item` is a position in the list of items, and `start` is in seconds past the hour.
pub data Slot { item: Int, start: Int }

// Returns the slots in time order. They run past the news if the items don't fit.
pub fn lay_out(items: [Details], lengths: [Int], time_left: Seconds) -> List<Slot> {
  proved require are_lengths(items, lengths)
  claim is_layout(items, lengths, 3600 - time_left, result)
  claim fits(items, lengths, time_left) == every slot in result { end_of(lengths, slot) <= 3600 }
  claim if not items.any(item => item.is_fixed()) {
    free_at(lengths, 3600 - time_left, result, result.size) == 3600 - time_left + lengths.sum()
  }

  proof fits_by_sum(items, lengths, time_left)
  interleave(items, fixed_in_order(items), lengths, time_left)
}

// The planner asks this for each item, so it passes in `fixed_in_order(items)`.
pub fn ends_by_news(items: [Details], fixed: [Int], lengths: [Int], time_left: Seconds) -> Bool {
  proved require are_lengths(items, lengths) and fixed == fixed_in_order(items)
  claim result == fits(items, lengths, time_left)

  last = interleave(items, fixed, lengths, time_left).last() else return true
  last.start + lengths[last.item] <= hour_seconds
}

// Returns the positions of the fixed items, earliest first.
pub fn fixed_in_order(items: [Details]) -> List<Int> {
  claim is_fixed_order(items, result) and is_permutation(result, fixed_from(items, 0))

  positions = List.filled_by(items.size, i => i)
  prove positions == range_list(0, items.size)
  positions.filter(i => items[i].is_fixed()).sorted_by(i => (items[i].earliest_start(), i))
}

// Takes the next unfixed item if it would end by the next fixed start, and otherwise that fixed
// one.
fn interleave(items: [Details], fixed: [Int], lengths: [Int], time_left: Seconds) -> List<Slot> {
  proved require are_lengths(items, lengths) and is_fixed_order(items, fixed)
  spec from = 3600 - time_left
  claim is_layout(items, lengths, from, result)
  claim free_at(lengths, from, result, result.size)
    == finish(items, fixed, lengths, outset(time_left))

  var slots = List<Slot>(), free: Int = hour_seconds - time_left, next = 0, next_fixed = 0
  while next < items.size or next_fixed < fixed.size {
    invariant 0 <= next <= items.size and 0 <= next_fixed <= fixed.size
    invariant has_reached(items, fixed, lengths, slots, next, next_fixed)
    invariant free == free_at(lengths, from, slots, slots.size) and free >= from
    invariant are_apart(lengths, from, slots)
      and (every slot in slots { end_of(lengths, slot) <= free })
    invariant finish(items, fixed, lengths, Point { next, next_fixed, free })
      == finish(items, fixed, lengths, outset(time_left))
    invariant are_on_time(items, lengths, from, slots) and are_in_order(items, slots)
    invariant wait_only_if_they_must(items, lengths, from, slots)
    invariant if slots.last() is some(last) and not items[last.item].is_fixed() {
      every k in next_fixed..fixed.size { lengths[fixed[k]] == 0 or free <= due(items[fixed[k]]) }
    }

    invariant every a in 0..slots.size {
      if next < items.size and are_fixed(items, slots, a, slots.size) {
        lengths[next] > 0
          and not items[next].is_fixed()
          and would_overlap(items, lengths, from, slots, a, next)
      }
    }

    if next < items.size and (lengths[next] == 0 or items[next].is_fixed()) {
      next += 1
    } else if next_fixed < fixed.size and lengths[fixed[next_fixed]] == 0 {
      next_fixed += 1
    } else if next_fixed == fixed.size
        or (next < items.size
          and free + lengths[next] <= items[fixed[next_fixed]].earliest_start()) {
      slots.push(Slot { item: next, start: free })
      free += lengths[next]
      next += 1
    } else {
      item = fixed[next_fixed]
      start = max(free, Int(items[item].earliest_start()))
      slots.push(Slot { item, start })
      free = start + lengths[item]
      next_fixed += 1
    }
  }

  slots
}
