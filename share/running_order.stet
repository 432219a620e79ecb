// Lays an hour out from its news to the next, with a start time for everything in it.
part running_order_spec

import ./details { Details }
import ./hours { hour_seconds }
import ./length { Seconds }
import ./log { Content, Entry, HourLog, open_filler }
import ./planner { Plan }

pub data Queued { id: Text, details: Details }

pub type Progress = aired | on_air | to_come

// `start` is in seconds past the hour.
pub data Line { content: Content, progress: Progress, start: Int, seconds: Int }

// `room` is the time after what's on air, which the queue and the filler share. `dropped` has the
// ids of the items that don't fit in it.
pub data RunningOrder { lines: List<Line>, room: Seconds, dropped: List<Text> }

// `elapsed` is how far the clock is into the hour.
pub fn RunningOrder.new(record: HourLog, queue: [Queued], elapsed: Seconds) -> RunningOrder {
  // Each line starts as the last one ends, and the news begins exactly on the hour.
  claim are_back_to_back(result.lines) and end_of(result.lines) == 3600

  // No item goes missing, or is planned at a length that wasn't supplied.
  claim every item in queue {
    result.dropped.has(item.id) or is_planned(item, result.lines)
  }

  // The lines are the log, what's on air, the items that the planner keeps and then any filler. The
  // rest of the queue is dropped. So all that the planner claims is true of what people see.
  claim result.room == time_to_share(record, elapsed)
  claim begins_with_log(result.lines, record)
  claim lays_out(result, record, queue, planner.plan(queue.map(item => item.details), result.room))

  // Something is on air for as long as an item could follow it.
  claim if queue.any(item => item.details.shortest() <= result.room) {
    result.lines.get(record.aired.size)?.progress == :on_air
  }

  room = room_after_on_air(record, elapsed)
  plan = planner.plan(queue.map(item => item.details), room)

  // Filler that has nothing to make way for runs on to the news.
  runs_on = record.on_air.content is :filler and plan.filler == room
  last_filler = if runs_on { 0 } else { plan.filler }
  on_air_seconds = record.time_left() - room + (plan.filler - last_filler)

  var lines = aired_lines(record), dropped = List<Text>()
  if record.time_left() > 0 {
    progress: Progress = if runs_on and elapsed == hour_seconds { :aired } else { :on_air }
    add_line(edit lines, record.on_air.content, progress, on_air_seconds)
  }

  for i, item in queue {
    invariant are_back_to_back(lines)
    invariant end_of(lines)
      == hour_seconds - record.time_left() + on_air_seconds + plan.lengths[..i].sum()
    invariant every done in queue[..i] { dropped.has(done.id) or is_planned(done, lines) }
    invariant begins_with_log(lines, record)
    invariant lines.size == lines_so_far(record) + kept(plan.lengths, i).size
    invariant has_placed(lines, dropped, lines_so_far(record), queue, plan.lengths, i)

    if plan.lengths[i] == 0 {
      dropped.push(item.id)
    } else {
      add_line(edit lines, :item(item.id), :to_come, plan.lengths[i])
    }
  }

  if last_filler > 0 { add_line(edit lines, :filler, :to_come, last_filler) }
  RunningOrder { lines, room, dropped }
}

// Returns what goes on air next, when there's this long until the news.
pub fn first_up(queue: [Queued], time_left: Seconds) -> Entry {
  // It's the first item that the plan keeps, at its planned length.
  spec planned = planner.plan(queue.map(item => item.details), time_left).lengths
  claim every i, length in planned {
    if length > 0 and planned[..i].all(earlier => earlier == 0) {
      result.content == :item(queue[i].id) and result.seconds == length
    }
  }

  // It ends in time for the news, and is filler only if no item would.
  claim result.seconds <= time_left
  claim (result == open_filler) == queue.all(item => item.details.shortest() > time_left)
  claim result == open_filler or any item in queue {
    result.content == :item(item.id) and item.details.is_supplied(result.seconds)
  }

  lengths = planner.plan(queue.map(item => item.details), time_left).lengths
  first = lengths.find_where(seconds => seconds > 0) else return open_filler
  Entry { content: :item(queue[first].id), seconds: lengths[first] }
}

// Filler has no expected end, so it has used up the time until now. Once the hour is over, though,
// the clock can't say when it ended, and whatever was waiting may have followed it.
fn room_after_on_air(record: HourLog, elapsed: Seconds) -> Seconds {
  if record.on_air.content is not :filler {
    record.time_left() - record.expected_seconds()
  } else if elapsed < hour_seconds {
    min(record.time_left(), hour_seconds - elapsed)
  } else {
    record.time_left()
  }
}

fn aired_lines(record: HourLog) -> List<Line> {
  claim are_back_to_back(result) and end_of(result) == log.total(record.aired)
  claim result.size == record.aired.size and shows_aired(result, record.aired)

  var lines = List<Line>()
  for i, entry in record.aired {
    invariant are_back_to_back(lines) and end_of(lines) == log.total(record.aired[..i])

    add_line(edit lines, entry.content, :aired, entry.seconds)
  }

  lines
}

fn add_line(edit lines: List<Line>, content: Content, progress: Progress, seconds: Int) {
  start = if lines.last() is some(last) { last.start + last.seconds } else { 0 }
  lines.push(Line { content, progress, start, seconds })
}

pub fn RunningOrder.line_of(self, id: Str) -> Line? {
  @lines.first_where(line => line.content is :item(other) and other == id)
}

pub fn RunningOrder.on_air(self) -> Line? { @lines.first_where(line => line.progress is :on_air) }

// Returns the items that are still to come although the clock is past their starts. The log is
// behind, so they may have aired.
pub fn RunningOrder.overdue(self, elapsed: Seconds) -> List<Text> {
  claim every id: Text {
    result.has(id) == any line in @lines {
      line.content == :item(id) and line.progress is :to_come and line.start < elapsed
    }
  }

  @lines
    .filter(line => line.progress is :to_come and line.start < elapsed)
    .filter_map(line => if line.content is :item(id) { some(copy id) } else { none })
}

// All of the hour's filler, whether or not it has gone out.
pub fn RunningOrder.filler(self) -> Int {
  @lines.filter(line => line.content is :filler).sum(line => line.seconds)
}
