// What the running order's claims mean. None of this is built.
part of running_order

spec fn end_of(lines: [Line]) -> Int {
  if lines.last() is some(last) { last.start + last.seconds } else { 0 }
}

spec fn are_back_to_back(lines: [Line]) -> Bool {
  every i, line in lines {
    line.seconds >= 0
      and line.start == (if i == 0 { 0 } else { lines[i - 1].start + lines[i - 1].seconds })
  }
}

spec fn is_planned(item: Queued, lines: [Line]) -> Bool {
  any line in lines {
    line.content == :item(item.id) and item.details.is_supplied(line.seconds)
  }
}

// The time that's left after what's on air. Filler that's on air has lasted until now, or has no
// known length if the hour is over.
spec fn time_to_share(record: HourLog, elapsed: Int) -> Int {
  start = record.aired.sum(entry => Int(entry.seconds))
  end = if record.on_air.content is :filler {
    if elapsed < 3600 { max(start, elapsed) } else { start }
  } else {
    min(3600, start + record.on_air.seconds)
  }

  3600 - end
}

spec fn shows_aired(lines: [Line], aired: [Entry]) -> Bool {
  aired.size <= lines.size
    and (every i, entry in aired {
      lines[i].content == entry.content
        and lines[i].seconds == entry.seconds
        and lines[i].progress is :aired
    })
}

// How many lines come before the queue's. Nothing is on air once the log has reached the news.
spec fn lines_so_far(record: HourLog) -> Int {
  record.aired.size + (if log.total(record.aired) < 3600 { 1 } else { 0 })
}

spec fn begins_with_log(lines: [Line], record: HourLog) -> Bool {
  lines_so_far(record) <= lines.size
    and shows_aired(lines, record.aired)
    and (every line in lines[record.aired.size..lines_so_far(record)] {
      line.content == record.on_air.content
        and line.progress != :to_come
        and (line.content is :filler
          or (line.progress is :on_air
            and line.seconds == min(record.on_air.seconds, 3600 - line.start)))
    })
}

spec fn lays_out(order: RunningOrder, record: HourLog, queue: [Queued], plan: Plan) -> Bool {
  first = lines_so_far(record)
  end = first + kept(plan.lengths, plan.lengths.size).size
  plan.lengths.size == queue.size
    and end <= order.lines.size <= end + 1
    and (plan.filler == 0 or end == first or order.lines.size == end + 1)
    and has_placed(order.lines, order.dropped, first, queue, plan.lengths, queue.size)
    and (every line in order.lines[end..] {
      line.content is :filler and line.progress is :to_come and line.seconds == plan.filler
    })
}

// The positions of the items that a plan keeps, among its first `count`.
spec fn kept(lengths: [Int], count: Int) -> [Int] {
  require 0 <= count <= lengths.size
  claim every b in 0..result.size {
    0 <= result[b] < count and (every a in 0..b { result[a] < result[b] })
  }

  range_list(0, count).filter(i => lengths[i] > 0)
}

spec fn has_placed(
  lines: [Line],
  dropped: [Text],
  first: Int,
  queue: [Queued],
  lengths: [Int],
  count: Int,
) -> Bool {
  require 0 <= count <= queue.size == lengths.size

  dropped == range_list(0, count).filter(i => lengths[i] == 0).map(i => queue[i].id)
    and 0 <= first <= lines.size - kept(lengths, count).size
    and (every k, i in kept(lengths, count) {
      line = lines[first + k]
      line.content == :item(queue[i].id)
        and line.progress is :to_come
        and line.seconds == lengths[i]
    })
}

// ## What must never happen
// These follow from the claims of `RunningOrder.new`, and are worded from a producer's side.

// No id comes twice, or is in the log already.
pub spec fn is_fresh(queue: [Queued], record: HourLog) -> Bool {
  queue.all_distinct(item => item.id)
    and (every item in queue {
      record.on_air.content != :item(item.id)
        and (every entry in record.aired { entry.content != :item(item.id) })
    })
}

// An item is on a line, or else listed once as dropped. It's never both.
pub proof fn an_item_is_planned_or_dropped(
  record: HourLog,
  queue: [Queued],
  elapsed: Seconds,
  item: Queued,
) {
  require is_fresh(queue, record) and queue.has(item)

  spec order = RunningOrder(record, queue, elapsed)
  claim order.dropped.has(item.id) == (order.line_of(item.id) is none)
  claim order.dropped.all_distinct(id => id)
}

// Cuts never change the order of the items that stay. Where `a` is `b`, this says that no item is
// on two lines.
pub proof fn items_come_once_and_in_order(
  record: HourLog,
  queue: [Queued],
  elapsed: Seconds,
  a: Int,
  b: Int,
) {
  require is_fresh(queue, record) and 0 <= a < queue.size and 0 <= b < queue.size

  spec order = RunningOrder(record, queue, elapsed)
  claim every i, one in order.lines {
    every j, other in order.lines {
      if one.content == :item(queue[a].id) and other.content == :item(queue[b].id) {
        (i < j) == (a < b)
      }
    }
  }

  spec plan = planner.plan(queue.map(item => item.details), order.room)
  proof finds_place(order, record, queue, plan, a)
  proof finds_place(order, record, queue, plan, b)
}

// Listeners never get filler in place of an item that would have fitted there.
pub proof fn filler_never_replaces_an_item(
  record: HourLog,
  queue: [Queued],
  elapsed: Seconds,
  item: Queued,
) {
  require is_fresh(queue, record) and queue.has(item)

  spec order = RunningOrder(record, queue, elapsed)
  claim every line in order.lines {
    if line.content is :filler and line.progress is :to_come and order.dropped.has(item.id) {
      line.seconds < item.details.shortest()
    }
  }

  claim if queue.sum(it => Int(it.details.shortest())) <= order.room { order.dropped.is_empty() }
  claim if queue.sum(it => Int(it.details.full.seconds)) <= order.room {
    order.line_of(item.id)?.seconds == item.details.full.seconds
  }
}

// Once an hour is over, any item that its log has room for may have aired. So the clock alone drops
// nothing, and the presenter is still asked what went out.
pub proof fn only_the_log_closes_an_hour(record: HourLog, queue: [Queued], item: Queued) {
  require queue.has(item)

  spec order = RunningOrder(record, queue, 3600)
  spec unlogged = 3600 - log.total(record.aired)
  claim if queue.sum(it => Int(it.details.shortest())) <= unlogged - record.on_air.seconds {
    order.dropped.is_empty()
  }

  claim if item.details.shortest() <= unlogged { order.on_air() is not none }
}

// The only line that has an item is the one that the plan gives it.
proof fn finds_place(order: RunningOrder, record: HourLog, queue: [Queued], plan: Plan, a: Int) {
  require is_fresh(queue, record) and 0 <= a < queue.size
  require begins_with_log(order.lines, record) and lays_out(order, record, queue, plan)
  claim every i, line in order.lines {
    if line.content == :item(queue[a].id) {
      kept(plan.lengths, queue.size).get(i - lines_so_far(record)) == a
    }
  }
}
