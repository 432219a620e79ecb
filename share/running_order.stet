// Lays an hour out from its news to the next, with a start time for everything in it.
part running_order_spec

import ./details { Details, FixedStart }
import ./hours { hour_seconds }
import ./length { Seconds }
import ./log { Content, Entry, HourLog, open_filler }
import ./planner { Plan }
import ./timetable { Slot, fits, fits_alone, free_at }

pub data Queued { id: Text, details: Details }

pub type Progress = aired | on_air | to_come

// `start` is in seconds past the hour. Only an item that's still to come has its `fixed_start`
// here.
pub data Line {
  content: Content,
  progress: Progress,
  start: Int,
  seconds: Int,
  fixed_start: FixedStart? = none,
}

// `room` is the time after what's on air, which the queue and the filler share. `dropped` has the
// ids of the items that don't fit in it.
pub data RunningOrder { lines: List<Line>, room: Seconds, dropped: List<Text> }

// `elapsed` is how far the clock is into the hour.
pub fn RunningOrder.new(record: HourLog, queue: [Queued], elapsed: Seconds) -> RunningOrder {
  // Each line starts as the last one ends, and the news begins exactly on the hour.
  claim are_back_to_back(result.lines) and end_of(result.lines) == 3600

  // No item goes missing, or is planned at a length that wasn't supplied.
  claim every item in queue {
    result.dropped.has(item.id) or is_planned(item, result.lines)
  }

  // The lines are the log, what's on air, and the items that the planner keeps, at the timetable's
  // starts and with filler in the gaps. The rest of the queue is dropped. So all that those two
  // claim is true of what people see.
  claim result.room == time_to_share(record, elapsed)
  claim begins_with_log(result.lines, record)
  claim lays_out(result, record, queue, planner.plan(queue.map(item => item.details), result.room))

  claim keeps_fixed_starts(result.lines, lines_so_far(record))

  // With nothing fixed, the filler is all in one piece.
  claim every line in result.lines {
    if line.content is :filler and line.progress is :to_come {
      queue.any(item => item.details.is_fixed())
        or line.seconds == planner.plan(queue.map(item => item.details), result.room).filler
    }
  }

  // Something is on air for as long as an item could follow it.
  claim if queue.any(item => fits_alone(item.details, item.details.shortest(), result.room)) {
    result.lines.get(record.aired.size)?.progress == :on_air
  }

  room = room_after_on_air(record, elapsed)
  items = queue.map(item => item.details)
  lengths = planner.plan(items, room).lengths
  slots = timetable.lay_out(items, lengths, room)

  var lines = aired_lines(record)
  if record.time_left() > 0 {
    // Filler runs on to the first item, or to the news if it has nothing to make way for.
    is_filler = record.on_air.content is :filler
    end = if is_filler { slots.first()?.start else hour_seconds } else { hour_seconds - room }
    has_ended = is_filler and slots.is_empty() and elapsed == hour_seconds
    progress: Progress = if has_ended { :aired } else { :on_air }
    add_line(edit lines, record.on_air.content, progress, end - log.total(record.aired))
  }

  add_slots(edit lines, queue, lengths, slots, room)
  positions = List.filled_by(queue.size, i => i)
  prove positions == range_list(0, queue.size)
  dropped = positions.filter(i => lengths[i] == 0).map(i => queue[i].id)
  RunningOrder { lines, room, dropped }
}

// Adds a line for each slot, and filler up to the news. The slots share the last `room` seconds.
fn add_slots(
  edit lines: List<Line>,
  queue: [Queued],
  lengths: [Int],
  slots: [Slot],
  room: Seconds,
) {
  spec first = (old lines).size
  proved require timetable.is_layout(queue.map(item => item.details), lengths, 3600 - room, slots)
  proved require every slot in slots { timetable.end_of(lengths, slot) <= 3600 }
  proved require are_back_to_back(lines) and lines.size > 0
  proved require end_of(lines)
    == if lines[lines.size - 1].content is :filler {
      slots.first()?.start else 3600
    } else {
      3600 - room
    }

  claim are_back_to_back(lines) and end_of(lines) == 3600
  claim lines.size >= first and (every k in 0..first { identical(lines[k], (old lines)[k]) })
  claim has_placed(lines, first, queue, lengths, slots) and keeps_fixed_starts(lines, first)
  claim every k in first..lines.size {
    lines[k].content is not :filler
      or queue.any(item => item.details.is_fixed())
      or lines[k].seconds == 3600 - free_at(lengths, 3600 - room, slots, slots.size)
  }

  for done, slot in slots {
    invariant are_back_to_back(lines) and lines.size >= first
    invariant every k in 0..first { identical(lines[k], (old lines)[k]) }
    invariant has_placed(lines, first, queue, lengths, slots[..done])
      and keeps_fixed_starts(lines, first)
    invariant if done == 0 {
      lines.size == first
    } else {
      lines.size > first and is_line_for(lines[lines.size - 1], queue, lengths, slots[done - 1])
    }

    invariant every k in first..lines.size {
      lines[k].content is not :filler or queue.any(item => item.details.is_fixed())
    }

    fill_until(edit lines, slot.start)
    lines.push(Line {
      content: :item(queue[slot.item].id),
      progress: :to_come,
      start: slot.start,
      seconds: lengths[slot.item],
      fixed_start: queue[slot.item].details.fixed_start,
    })
  }

  fill_until(edit lines, hour_seconds)
}

// Returns what goes on air next, when there's this long until the news.
pub fn first_up(queue: [Queued], time_left: Seconds) -> Entry {
  // It's the item that the plan starts now, at its planned length, or filler if there's none.
  spec waiting = queue.map(item => item.details)
  spec planned = planner.plan(waiting, time_left).lengths
  spec timed = timetable.lay_out(waiting, planned, time_left)
  claim every slot in timed {
    if slot.start == 3600 - time_left {
      result.content == :item(queue[slot.item].id) and result.seconds == planned[slot.item]
    }
  }

  claim (result == open_filler) == every slot in timed { slot.start > 3600 - time_left }

  // It ends in time for the news, and is never a fixed item that's early.
  claim result.seconds <= time_left
  claim result == open_filler or any item in queue {
    result.content == :item(item.id)
      and item.details.is_supplied(result.seconds)
      and timetable.due(item.details) <= 3600 - time_left
  }

  // Unless a fixed start is still to come, it's filler only if no item would end in time.
  claim if every item in queue { timetable.due(item.details) <= 3600 - time_left } {
    (result == open_filler) == queue.all(item => item.details.shortest() > time_left)
  }

  items = queue.map(item => item.details)
  lengths = planner.plan(items, time_left).lengths
  first = timetable.lay_out(items, lengths, time_left).first() else return open_filler
  if first.start > hour_seconds - time_left { return open_filler }
  Entry { content: :item(queue[first.item].id), seconds: lengths[first.item] }
}

// Filler has no expected end, so it has used up the time until now. Once the hour is over, though,
// the clock can't say when it ended, and whatever was waiting may have followed it.
fn room_after_on_air(record: HourLog, elapsed: Seconds) -> Seconds {
  if record.on_air.content is not :filler {
    record.time_left() - record.expected_seconds()
  } else if elapsed < hour_seconds {
    min(record.time_left(), hour_seconds - elapsed)
  } else {
    record.time_left()
  }
}

fn aired_lines(record: HourLog) -> List<Line> {
  claim are_back_to_back(result) and end_of(result) == log.total(record.aired)
  claim result.size == record.aired.size and shows_aired(result, record.aired)

  var lines = List<Line>()
  for i, entry in record.aired {
    invariant are_back_to_back(lines) and end_of(lines) == log.total(record.aired[..i])

    add_line(edit lines, entry.content, :aired, entry.seconds)
  }

  lines
}

fn add_line(edit lines: List<Line>, content: Content, progress: Progress, seconds: Int) {
  start = if lines.last() is some(last) { last.start + last.seconds } else { 0 }
  lines.push(Line { content, progress, start, seconds })
}

// Adds filler if the lines end before this second.
fn fill_until(edit lines: List<Line>, second: Int) {
  end = if lines.last() is some(last) { last.start + last.seconds } else { 0 }
  if end < second { add_line(edit lines, :filler, :to_come, second - end) }
}

pub fn RunningOrder.line_of(self, id: Str) -> Line? {
  @lines.first_where(line => line.content is :item(other) and other == id)
}

pub fn RunningOrder.on_air(self) -> Line? { @lines.first_where(line => line.progress is :on_air) }

// Returns the items that are still to come although the clock is past their starts, or their fixed
// starts. The log is behind, so they may have aired. Once the hour is over, that's all of them.
pub fn RunningOrder.locked(self, elapsed: Seconds) -> List<Text> {
  claim every id: Text {
    result.has(id) == any line in @lines {
      line.content == :item(id)
        and line.progress is :to_come
        and (line.fixed_start?.seconds else line.start) < elapsed
    }
  }

  @lines
    .filter(
      line => line.progress is :to_come and (line.fixed_start?.seconds else line.start) < elapsed
    )
    .filter_map(line => if line.content is :item(id) { some(copy id) } else { none })
}

// All of the hour's filler, whether or not it has gone out.
pub fn RunningOrder.filler(self) -> Int {
  @lines.filter(line => line.content is :filler).sum(line => line.seconds)
}
