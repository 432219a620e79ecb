// What the running order's claims mean. None of this is built.
part of running_order

spec fn end_of(lines: [Line]) -> Int {
  if lines.last() is some(last) { last.start + last.seconds } else { 0 }
}

spec fn are_back_to_back(lines: [Line]) -> Bool {
  every i, line in lines {
    line.seconds >= 0
      and (every earlier in 0..i { lines[earlier].start + lines[earlier].seconds <= line.start })
      and line.start == (if i == 0 { 0 } else { lines[i - 1].start + lines[i - 1].seconds })
  }
}

spec fn is_planned(item: Queued, lines: [Line]) -> Bool {
  any line in lines {
    line.content == :item(item.id) and item.details.is_supplied(line.seconds)
  }
}

// The time that's left after what's on air. Filler that's on air has lasted until now, or has no
// known length if the hour is over.
spec fn time_to_share(record: HourLog, elapsed: Int) -> Int {
  start = record.aired.sum(entry => Int(entry.seconds))
  end = if record.on_air.content is :filler {
    if elapsed < 3600 { max(start, elapsed) } else { start }
  } else {
    min(3600, start + record.on_air.seconds)
  }

  3600 - end
}

spec fn shows_aired(lines: [Line], aired: [Entry]) -> Bool {
  aired.size <= lines.size
    and (every i, entry in aired {
      lines[i].content == entry.content
        and lines[i].seconds == entry.seconds
        and lines[i].progress is :aired
    })
}

// How many lines come before the queue's. Nothing is on air once the log has reached the news.
spec fn lines_so_far(record: HourLog) -> Int {
  record.aired.size + (if log.total(record.aired) < 3600 { 1 } else { 0 })
}

spec fn begins_with_log(lines: [Line], record: HourLog) -> Bool {
  lines_so_far(record) <= lines.size
    and shows_aired(lines, record.aired)
    and (every line in lines[record.aired.size..lines_so_far(record)] {
      line.content == record.on_air.content
        and line.progress != :to_come
        and (line.content is :filler
          or (line.progress is :on_air
            and line.seconds == min(record.on_air.seconds, 3600 - line.start)))
    })
}

spec fn lays_out(order: RunningOrder, record: HourLog, queue: [Queued], plan: Plan) -> Bool {
  items = queue.map(item => item.details)
  timetable.are_lengths(items, plan.lengths)
    and order.dropped
      == range_list(0, queue.size).filter(i => plan.lengths[i] == 0).map(i => queue[i].id)
    and has_placed(
      order.lines,
      lines_so_far(record),
      queue,
      plan.lengths,
      timetable.lay_out(items, plan.lengths, order.room),
    )
}

// Whether the lines from `first` on are just these slots, and filler that's never in two pieces.
spec fn has_placed(
  lines: [Line],
  first: Int,
  queue: [Queued],
  lengths: [Int],
  slots: [Slot],
) -> Bool {
  0 <= first <= lines.size
    and (every slot in slots {
      any k in first..lines.size { is_line_for(lines[k], queue, lengths, slot) }
    })
    and (every k in first..lines.size {
      line = lines[k]
      line.progress is :to_come
        and line.seconds > 0
        and if line.content is :filler {
          k > 0 and lines[k - 1].content is not :filler
        } else {
          any slot in slots { is_line_for(line, queue, lengths, slot) }
        }
    })
}

// From `first` on, a fixed item is never early, and is only late if it comes first or follows
// another fixed item. Filler comes last, or else just before a fixed item.
spec fn keeps_fixed_starts(lines: [Line], first: Int) -> Bool {
  require 0 <= first

  every k in first..lines.size {
    (line, follows_fixed) = (lines[k], k == first or lines[k - 1].fixed_start is not none)
    (line.fixed_start is not some(fixed)
        or line.start == fixed.seconds
        or (line.start > fixed.seconds and follows_fixed))
      and (k == first or lines[k - 1].content is not :filler or line.fixed_start is not none)
  }
}

spec fn is_line_for(line: Line, queue: [Queued], lengths: [Int], slot: Slot) -> Bool {
  0 <= slot.item < queue.size == lengths.size
    and line.content == :item(queue[slot.item].id)
    and line.start == slot.start
    and line.seconds == lengths[slot.item]
    and line.fixed_start == queue[slot.item].details.fixed_start
}

// ## What must never happen
// These follow from the claims of `RunningOrder.new`, and are worded from a producer's side.

// No id comes twice, or is in the log already.
pub spec fn is_fresh(queue: [Queued], record: HourLog) -> Bool {
  queue.all_distinct(item => item.id)
    and (every item in queue {
      record.on_air.content != :item(item.id)
        and (every entry in record.aired { entry.content != :item(item.id) })
    })
}

// An item is on a line, or else listed once as dropped. It's never both.
pub proof fn an_item_is_planned_or_dropped(
  record: HourLog,
  queue: [Queued],
  elapsed: Seconds,
  item: Queued,
) {
  require is_fresh(queue, record) and queue.has(item)

  spec order = RunningOrder(record, queue, elapsed)
  claim order.dropped.has(item.id) == (order.line_of(item.id) is none)
  claim order.dropped.all_distinct(id => id)

  proof drops_once(queue, planner.plan(queue.map(it => it.details), order.room).lengths)
}

// Cuts never change the order of the unfixed items that stay, and fixed ones go in time order.
// Where `a` is `b`, this says that no item is on two lines.
pub proof fn items_come_once_and_in_order(
  record: HourLog,
  queue: [Queued],
  elapsed: Seconds,
  a: Int,
  b: Int,
) {
  require is_fresh(queue, record) and 0 <= a < queue.size and 0 <= b < queue.size
  require queue[a].details.is_fixed() == queue[b].details.is_fixed()

  spec order = RunningOrder(record, queue, elapsed)
  claim every i, one in order.lines {
    every j, other in order.lines {
      if one.content == :item(queue[a].id) and other.content == :item(queue[b].id) {
        (i < j) == timetable.comes_first(queue.map(item => item.details), a, b)
      }
    }
  }

  spec items = queue.map(item => item.details)
  spec plan = planner.plan(items, order.room)
  spec slots = timetable.lay_out(items, plan.lengths, order.room)
  proof finds_place(order.lines, record, queue, plan.lengths, slots, a)
  proof finds_place(order.lines, record, queue, plan.lengths, slots, b)
  prove every one in slots {
    every other in slots {
      if one.item == a and other.item == b {
        (one.start < other.start) == timetable.comes_first(items, a, b)
      }
    }
  }
}

// Listeners never get filler in place of an item that would have fitted there. If some items are
// fixed, that only goes for one that would have fitted in its turn.
pub proof fn filler_never_replaces_an_item(
  record: HourLog,
  queue: [Queued],
  elapsed: Seconds,
  item: Queued,
) {
  require is_fresh(queue, record) and queue.has(item)

  spec order = RunningOrder(record, queue, elapsed)
  spec items = queue.map(it => it.details)
  claim every line in order.lines {
    if line.content is :filler and line.progress is :to_come and order.dropped.has(item.id) {
      line.seconds < item.details.shortest() or items.any(it => it.is_fixed())
    }
  }

  claim if fits(items, planner.at_shortest(items), order.room) { order.dropped.is_empty() }
  claim if fits(items, planner.in_full(items), order.room) {
    order.line_of(item.id)?.seconds == item.details.full.seconds
  }

  spec plan = planner.plan(items, order.room)
  spec slots = timetable.lay_out(items, plan.lengths, order.room)
  if queue.find(item) is some(at) {
    finds_place(order.lines, record, queue, plan.lengths, slots, at)
  }
}

// Once an hour is over, any item that its log has room for may have aired. So the clock alone drops
// nothing, and the presenter is still asked what went out.
pub proof fn only_the_log_closes_an_hour(record: HourLog, queue: [Queued], item: Queued) {
  require queue.has(item)

  spec order = RunningOrder(record, queue, 3600)
  spec time_left = 3600 - log.total(record.aired)
  spec items = queue.map(it => it.details)
  claim if fits(items, planner.at_shortest(items), time_left - record.on_air.seconds) {
    order.dropped.is_empty()
  }

  claim if fits_alone(item.details, item.details.shortest(), time_left) {
    order.on_air() is not none
  }

  proof timetable.fits_in_more_time(
    items,
    planner.at_shortest(items),
    time_left - record.on_air.seconds,
    order.room,
  )
}

// The only line that has an item is the one for its slot.
proof fn finds_place(
  lines: [Line],
  record: HourLog,
  queue: [Queued],
  lengths: [Int],
  slots: [Slot],
  a: Int,
) {
  require is_fresh(queue, record) and 0 <= a < queue.size
  require begins_with_log(lines, record)
    and has_placed(lines, lines_so_far(record), queue, lengths, slots)
  claim every line in lines {
    if line.content == :item(queue[a].id) {
      line.seconds > 0
        and any slot in slots { slot.item == a and is_line_for(line, queue, lengths, slot) }
    }
  }
}

proof fn drops_once(queue: [Queued], lengths: [Int]) {
  require queue.all_distinct(item => item.id) and lengths.size == queue.size

  spec positions = range_list(0, queue.size).filter(i => lengths[i] == 0)
  claim positions.map(i => queue[i].id).all_distinct(id => id)

  prove every b in 0..positions.size {
    0 <= positions[b] < queue.size and (every a in 0..b { positions[a] < positions[b] })
  }
}
