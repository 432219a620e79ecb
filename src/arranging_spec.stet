// Why a drag never changes which items are dropped, if none is fixed. None of this is built.
part of arranging

spec fn rank(item: Queued) -> Int { item.details.priority.rank }

spec fn outranks(queue: [Queued], a: Int, b: Int) -> Bool {
  require 0 <= a < queue.size and 0 <= b < queue.size

  rank(queue[a]) > rank(queue[b]) or (rank(queue[a]) == rank(queue[b]) and a < b)
}

spec fn need(item: Queued, dropped: [Text]) -> Int {
  if dropped.has(item.id) { 0 } else { item.details.shortest() }
}

// The shortest lengths of item `i` and of the kept items that outrank it.
spec fn needs_down_to(queue: [Queued], dropped: [Text], i: Int) -> [Int] {
  require 0 <= i < queue.size

  range_list(0, queue.size).map(j => {
    if j == i {
      Int(queue[j].details.shortest())
    } else if outranks(queue, j, i) {
      need(queue[j], dropped)
    } else {
      0
    }
  })
}

// The kept items fit, and no dropped one would fit beside those that outrank it.
spec fn are_dropped(ids: [Text], queue: [Queued], room: Int) -> Bool {
  queue.sum(item => need(item, ids)) <= room
    and (every i, item in queue {
      not ids.has(item.id) or needs_down_to(queue, ids, i).sum() > room
    })
}

proof fn drops_by_sum(record: HourLog, queue: [Queued], elapsed: Seconds) {
  require queue.all_distinct(item => item.id) and not queue.any(item => item.details.is_fixed())

  spec order = RunningOrder(record, queue, elapsed)
  claim are_dropped(order.dropped, queue, order.room)
  claim every id in order.dropped {
    any item in queue { item.id == id }
  }

  spec items = queue.map(item => item.details)
  spec lengths = planner.plan(items, order.room).lengths
  prove every i, item in queue { order.dropped.has(item.id) == (lengths[i] == 0) }
  spec needs = queue.map(item => need(item, order.dropped))
  prove every j in 0..queue.size { needs[j] <= lengths[j] }
  prove needs.sum() <= order.room
  prove every i in 0..queue.size {
    lengths[i] > 0 or needs_down_to(queue, order.dropped, i).sum() > order.room
  } by {
    if lengths[i] == 0 {
      planner.overflows_with(items, order.room, i, needs_down_to(queue, order.dropped, i))
    }
  }
}

// An item that's only dropped in the first order has lost its place to one that's only dropped in
// the second.
proof fn was_displaced(
  first: [Queued],
  first_drops: [Text],
  second: [Queued],
  second_drops: [Text],
  room: Seconds,
  i: Int,
) {
  require is_permutation(first, second) and 0 <= i < first.size
  require are_dropped(first_drops, first, room) and are_dropped(second_drops, second, room)
  require first_drops.has(first[i].id) and not second_drops.has(first[i].id)
  claim any j, other in first {
    not first_drops.has(other.id) and second_drops.has(other.id) and outranks(first, j, i)
  }

  // What the second order keeps fits in any order, so it can't include all that the item needed.
  permutation_sum(first, second, item => need(item, second_drops))
  spec needs = first.map(item => need(item, second_drops))
  spec tried = needs_down_to(first, first_drops, i)
  prove needs.sum() < tried.sum()
  prove any j in 0..first.size { needs[j] < tried[j] }
}

// If the dropped items are behind their planned equals in the new order, no planned one is lost.
proof fn stays_planned(
  was: [Queued],
  old_drops: [Text],
  now: [Queued],
  new_drops: [Text],
  room: Seconds,
  i: Int,
) {
  require is_permutation(was, now) and is_permutation(now, was) and 0 <= i < now.size
  require are_dropped(old_drops, was, room) and are_dropped(new_drops, now, room)
  require now.all(item => not item.details.is_fixed())
  require are_behind(now, old_drops) and not old_drops.has(now[i].id)
  decreases 3 - rank(now[i])
  claim not new_drops.has(now[i].id)

  if new_drops.has(now[i].id) {
    was_displaced(now, new_drops, was, old_drops, room, i)
    prove every k, other in now {
      rank(other) <= rank(now[i]) or old_drops.has(other.id) or not new_drops.has(other.id)
    } by {
      if rank(other) > rank(now[i]) and not old_drops.has(other.id) {
        stays_planned(was, old_drops, now, new_drops, room, k)
      }
    }

    prove every k, other in was {
      rank(other) <= rank(now[i]) or not old_drops.has(other.id) or new_drops.has(other.id)
    } by {
      if old_drops.has(other.id) and not new_drops.has(other.id) {
        was_displaced(was, old_drops, now, new_drops, room, k)
      }
    }
  }
}

spec fn are_behind(queue: [Queued], dropped: [Text]) -> Bool {
  every b, later in queue {
    every a in 0..b {
      queue[a].details.is_fixed()
        or later.details.is_fixed()
        or not dropped.has(queue[a].id)
        or dropped.has(later.id)
        or rank(queue[a]) != rank(later)
    }
  }
}

// Two orders of one queue drop the same items if the new one loses none, or has the dropped ones
// behind their equals.
proof fn drops_the_same(record: HourLog, was: [Queued], now: [Queued], elapsed: Seconds) {
  require was.all_distinct(item => item.id) and now.all_distinct(item => item.id)
  require (every item in was { now.has(item) }) and (every item in now { was.has(item) })
  require was.all(item => not item.details.is_fixed())

  spec room = RunningOrder(record, was, elapsed).room
  spec old_drops = RunningOrder(record, was, elapsed).dropped
  spec new_drops = RunningOrder(record, now, elapsed).dropped

  require are_behind(now, old_drops) or every id in new_drops { old_drops.has(id) }

  claim every id: Text { old_drops.has(id) == new_drops.has(id) }

  prove is_permutation(was, now) and is_permutation(now, was)
  drops_by_sum(record, was, elapsed)
  drops_by_sum(record, now, elapsed)
  prove every i, item in now { old_drops.has(item.id) or not new_drops.has(item.id) } by {
    if are_behind(now, old_drops) and not old_drops.has(item.id) {
      stays_planned(was, old_drops, now, new_drops, room, i)
    }
  }

  prove every i, item in was { not old_drops.has(item.id) or new_drops.has(item.id) } by {
    if old_drops.has(item.id) and not new_drops.has(item.id) {
      was_displaced(was, old_drops, now, new_drops, room, i)
    }
  }
}

// ## The saved order

spec fn only_reorders(before: State, after: State) -> Bool {
  every id: Text {
    after.items.row(id).map(it => (it.producer_id, it.hour, it.details, it.stage))
      == before.items.row(id).map(it => (it.producer_id, it.hour, it.details, it.stage))
  }
}

spec fn keeps_other_hours(before: State, after: State, hour: HourId) -> Bool {
  every id: Text {
    before.items.row(id)?.hour == hour or identical(after.items.row(id), before.items.row(id))
  }
}

spec fn has_order(db: State, hour: HourId, order: [Text]) -> Bool {
  every id in order {
    if db.items.row(id) is some(item) and item.hour == hour and item.stage != :aired {
      0 <= item.position < order.size and order[item.position] == id
    }
  }
}

proof fn keeps_queue(before: State, after: State, hour: HourId) {
  require only_reorders(before, after)
  claim every item in plans.queue_of(before, hour) { plans.queue_of(after, hour).has(item) }
  claim every item in plans.queue_of(after, hour) { plans.queue_of(before, hour).has(item) }
}
