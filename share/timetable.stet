// Gives start times to items whose lengths have been chosen. A length of 0 leaves an item out.
part timetable_spec

import ./details { Details }
import ./hours { hour_seconds }
import ./length { Seconds }

// `item` is a position in the list of items, and `start` is in seconds past the hour.
pub data Slot { item: Int, start: Int }

// Returns the slots in time order. They run past the news if the items don't fit.
pub fn lay_out(items: [Details], lengths: [Int], time_left: Seconds) -> List<Slot> {
  proved require are_lengths(items, lengths)
  claim is_layout(items, lengths, 3600 - time_left, result)
  claim fits(items, lengths, time_left)
    == (free_at(lengths, 3600 - time_left, result, result.size) <= 3600)

  interleave(items, fixed_in_order(items), lengths, time_left)
}

// The planner asks this for each item, so it passes in `fixed_in_order(items)`.
pub fn ends_by_news(items: [Details], fixed: [Int], lengths: [Int], time_left: Seconds) -> Bool {
  proved require are_lengths(items, lengths) and fixed == fixed_in_order(items)
  claim result == fits(items, lengths, time_left)

  last = interleave(items, fixed, lengths, time_left).last() else return true
  last.start + lengths[last.item] <= hour_seconds
}

// Returns the positions of the fixed items, earliest first.
pub fn fixed_in_order(items: [Details]) -> List<Int> {
  claim is_fixed_order(items, result)

  List
    .filled_by(items.size, i => i)
    .filter(i => items[i].is_fixed())
    .sorted_by(i => (items[i].earliest_start(), i))
}

// Takes the next unfixed item if it would end by the next fixed start, and otherwise that fixed
// one.
fn interleave(items: [Details], fixed: [Int], lengths: [Int], time_left: Seconds) -> List<Slot> {
  var slots = List<Slot>(), free: Int = hour_seconds - time_left, next = 0, next_fixed = 0
  while next < items.size or next_fixed < fixed.size {
    if next < items.size and (lengths[next] == 0 or items[next].is_fixed()) {
      next += 1
    } else if next_fixed < fixed.size and lengths[fixed[next_fixed]] == 0 {
      next_fixed += 1
    } else if next_fixed == fixed.size
        or (next < items.size
          and free + lengths[next] <= items[fixed[next_fixed]].earliest_start()) {
      slots.push(Slot { item: next, start: free })
      free += lengths[next]
      next += 1
    } else {
      item = fixed[next_fixed]
      start = max(free, Int(items[item].earliest_start()))
      slots.push(Slot { item, start })
      free = start + lengths[item]
      next_fixed += 1
    }
  }

  slots
}
