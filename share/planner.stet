// Fits an hour's remaining items into the time that's left before the news. The server plans with
// this, and the page uses it to show what a change would do.
import ./details { Details }
import ./length { Seconds }

// `lengths` has how long each item is to run, which is 0 for one that's dropped.
pub data Plan { lengths: List<Int>, filler: Seconds }

// `items` are in running order.
pub fn plan(items: [Details], time_left: Seconds) -> Plan {
  claim result.lengths.size == items.size

  // The items and the filler end exactly at the news.
  claim result.lengths.sum() + result.filler == time_left

  // An item is dropped, or else planned at one of its supplied lengths.
  claim every i, length in result.lengths { length == 0 or items[i].is_supplied(length) }

  // Nothing is cut while everything fits, and nothing is dropped while shortening would do.
  claim if items.sum(item => Int(item.full.seconds)) <= time_left {
    every i, length in result.lengths { length == items[i].full.seconds }
  }

  claim if items.sum(item => Int(item.shortest())) <= time_left {
    every length in result.lengths { length > 0 }
  }

  // The filler could never have held an item that was dropped.
  claim every i, length in result.lengths { length > 0 or items[i].shortest() > result.filler }
  claim drops_from_the_bottom(items, result.lengths, time_left)
  claim shortens_from_the_bottom(items, result.lengths)

  // Giving time out from the top comes to the same as taking it back from the bottom, except that
  // nothing is dropped in vain for an item that then doesn't fit anyway.
  ranking = by_importance(items)
  lengthen(items, ranking, keep_what_fits(items, ranking, time_left))
}

// Of two items with the same priority, the earlier one matters more.
spec fn outranks(items: [Details], a: Int, b: Int) -> Bool {
  require 0 <= a < items.size and 0 <= b < items.size

  (first, second) = (items[a].priority.rank, items[b].priority.rank)
  first > second or (first == second and a < b)
}

// An item is dropped only if it wouldn't fit beside just the more important ones, all shortened.
spec fn drops_from_the_bottom(items: [Details], lengths: [Int], time_left: Int) -> Bool {
  require lengths.size == items.size

  every i, length in lengths {
    length > 0 or items[i].shortest() + needed_above(items, lengths, i) > time_left
  }
}

spec fn needed_above(items: [Details], lengths: [Int], i: Int) -> Int {
  require lengths.size == items.size and 0 <= i < items.size

  range_list(0, items.size).sum(j => {
    if 0 <= j < items.size and lengths[j] > 0 and outranks(items, j, i) {
      Int(items[j].shortest())
    } else {
      0
    }
  })
}

// If an item is shortened, every less important one has given up all that it can.
spec fn shortens_from_the_bottom(items: [Details], lengths: [Int]) -> Bool {
  require lengths.size == items.size

  every i in 0..items.size {
    every j in 0..items.size {
      if 0 < lengths[i] < items[i].full.seconds and outranks(items, i, j) {
        lengths[j] <= items[j].shortest()
      }
    }
  }
}

// Returns the items' positions, from the most important to the least.
fn by_importance(items: [Details]) -> List<Int> {
  List.filled_by(items.size, i => i).sorted_by(i => (-items[i].priority.rank, i))
}

// Gives each item its shortest length, if there's still room for that.
fn keep_what_fits(items: [Details], ranking: [Int], time_left: Seconds) -> Plan {
  var kept = Plan { lengths: List.filled(items.size, 0), filler: time_left }
  for i in ranking {
    needed = items[i].shortest()
    if needed <= kept.filler {
      kept.lengths[i] = needed
      kept.filler -= needed
    }
  }

  kept
}

// Gives the items that were kept their full lengths, until one can't have it.
fn lengthen(items: [Details], ranking: [Int], take kept: Plan) -> Plan {
  for i in ranking {
    if kept.lengths[i] == 0 { continue }
    extra = items[i].full.seconds - kept.lengths[i]
    if extra > kept.filler { break }
    kept.lengths[i] += extra
    kept.filler -= extra
  }

  kept
}
