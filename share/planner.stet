// Fits an hour's remaining items into the time that's left before the news. The server plans with
// this, and the page uses it to show what a change would do.
part planner_spec

import ./details { Details }
import ./length { Seconds }

// `lengths` has how long each item is to run, which is 0 for one that's dropped.
pub data Plan { lengths: List<Int>, filler: Seconds }

// `items` are in running order.
pub fn plan(items: [Details], time_left: Seconds) -> Plan {
  claim result.lengths.size == items.size

  // The items and the filler end exactly at the news.
  claim result.lengths.sum() + result.filler == time_left

  // An item is dropped, or else planned at one of its supplied lengths.
  claim every i, length in result.lengths { length == 0 or items[i].is_supplied(length) }

  // Nothing is cut while everything fits, and nothing is dropped while shortening would do.
  claim if items.sum(item => Int(item.full.seconds)) <= time_left {
    every i, length in result.lengths { length == items[i].full.seconds }
  }

  claim if items.sum(item => Int(item.shortest())) <= time_left {
    every length in result.lengths { length > 0 }
  }

  // The filler could never have held an item that was dropped.
  claim every i, length in result.lengths { length > 0 or items[i].shortest() > result.filler }
  claim drops_from_the_bottom(items, result.lengths, time_left)
  claim shortens_from_the_bottom(items, result)

  // Giving time out from the top comes to the same as taking it back from the bottom, except that
  // nothing is cut in vain for an item that then has to be cut anyway.
  ranking = by_importance(items)
  kept = keep_what_fits(items, ranking, time_left)
  planned = lengthen(items, ranking, kept)

  proof shortfalls_add_up(items, kept.lengths, item => Int(item.shortest()), items.size)
  proof shortfalls_add_up(items, planned.lengths, item => Int(item.full.seconds), items.size)
  prove every i in 0..items.size {
    needed_above(items, planned.lengths, i, items.size)
      == needed_above(items, kept.lengths, i, items.size)
  } by {
    same_kept_above(items, planned.lengths, kept.lengths, i, items.size)
  }

  planned
}

// Returns the items' positions, from the most important to the least.
fn by_importance(items: [Details]) -> List<Int> {
  claim is_ranking(items, result)

  var ranking: List<Int> = List.filled_by(items.size, i => i)
  spec positions = ranking
  prove positions.all_distinct(i => i)
  ranking.sort_by(i => (-items[i].priority.rank, i))
  prove every i in 0..items.size { positions[i] == i and ranking.has(i) }
  prove ranking.all_distinct(i => i)
  ranking
}

// Gives each item its shortest length, if there's still room for that.
fn keep_what_fits(items: [Details], ranking: [Int], time_left: Seconds) -> Plan {
  proved require is_ranking(items, ranking)
  claim result.lengths.size == items.size and result.lengths.sum() + result.filler == time_left
  claim every i, length in result.lengths {
    length == items[i].shortest() or (length == 0 and items[i].shortest() > result.filler)
  }

  claim drops_from_the_bottom(items, result.lengths, time_left)

  var lengths = List.filled(items.size, 0), filler = time_left
  for done, i in ranking {
    invariant lengths.size == items.size and lengths.sum() + filler == time_left
    invariant every k in done..ranking.size { lengths[ranking[k]] == 0 }
    invariant every j, length in lengths { length == 0 or length == items[j].shortest() }
    invariant every j in ranking[..done] { lengths[j] > 0 or items[j].shortest() > filler }
    invariant every j in ranking[..done] {
      lengths[j] > 0
        or items[j].shortest() + needed_above(items, lengths, j, items.size) > time_left
    }

    spec earlier = lengths
    proof all_are_above(items, lengths, i, items.size)
    needed = items[i].shortest()
    if needed <= filler {
      lengths[i] = needed
      filler -= needed
    }

    prove every j in ranking[..done] {
      needed_above(items, lengths, j, items.size) == needed_above(items, earlier, j, items.size)
    } by {
      same_kept_above(items, lengths, earlier, j, items.size)
    }
  }

  Plan { lengths, filler }
}

// Gives the items that were kept their full lengths, wherever there's still room for that.
fn lengthen(items: [Details], ranking: [Int], kept: Plan) -> Plan {
  proved require is_ranking(items, ranking) and kept.lengths.size == items.size
  proved require every i, length in kept.lengths { length == 0 or length == items[i].shortest() }
  claim only_lengthens(items, kept, result.lengths, result.filler)
  claim shortens_from_the_bottom(items, result)

  var lengths = kept.lengths, filler = kept.filler
  for done, i in ranking {
    invariant only_lengthens(items, kept, lengths, filler)
    invariant every j in ranking[..done] { is_as_long_as_it_can_be(items, lengths, filler, j) }
    invariant every k in done..ranking.size { lengths[ranking[k]] == kept.lengths[ranking[k]] }

    proof nothing_spare_below(items, lengths, i, items.size)
    extra = items[i].full.seconds - lengths[i]
    if lengths[i] == 0 or extra > filler { continue }

    spec earlier = lengths
    lengths[i] += extra
    filler -= extra
    prove every j in ranking[..done] {
      spare_below(items, lengths, j, items.size)
        == spare_below(items, earlier, j, items.size) + extra
    } by {
      one_more_below(items, earlier, lengths, i, j, items.size)
    }
  }

  Plan { lengths, filler }
}
