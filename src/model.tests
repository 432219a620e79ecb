// A slow, plain version of an hour, written from SPEC.md, README.md and NOTES.md. plans.tests
// compares the server with it, so it mustn't call the code that plans or lays out an hour.
import ../share/details { Details }
import ../share/log { Content }
import ../share/planner { timed_by_hand }
import ../share/sheet { Status }

// `settled` is the status of an item that the plan doesn't decide. `cued` is what an aired one
// was put on for.
pub data PlainItem {
  id: Text,
  is_anns: Bool,
  details: Details,
  settled: Status? = none,
  cued: Int? = none,
}

pub data Slot { content: Content, seconds: Int }

// `clock` is in seconds from the hour's start, and may be outside the hour.
pub data PlainHour {
  clock: Int,
  items: List<PlainItem> = [],
  logged: List<Slot> = [],
  playing: Slot = Slot { content: :news, seconds: 180 },
}

const filler = Slot { content: :filler, seconds: 0 }

// Part of the message that the server has to refuse a call with.
pub data Refusal { words: Text }

fn refuse_if(is_refused: Bool, words: Str) {
  if is_refused { fail Refusal { words } }
}

// ## What people see

pub fn PlainHour.time_left(self) -> Int { 3600 - @logged.sum(slot => slot.seconds) }

// The items that are to come and the filler between them, which take up all of `room`.
fn PlainHour.planned(self, room: Int) -> List<Slot> {
  queue = @items.filter(item => item.settled is none)
  times = timed_by_hand(queue.map(item => item.details), room)
  var slots = List<Slot>(), now = 3600 - room
  while now < 3600 {
    if times.find_where(((start, seconds)) => start == now and seconds > 0) is some(i) {
      slots.push(Slot { content: :item(queue[i].id), seconds: times[i].1 })
    } else {
      next = times.map(it => it.0).filter(start => start > now).min() else 3600
      slots.push(Slot { content: :filler, seconds: next - now })
    }

    now += slots[slots.size - 1].seconds
  }

  slots
}

// The whole hour, from its news to the next.
pub fn PlainHour.slots(self) -> List<Slot> {
  if @time_left() == 0 { return copy @logged }
  var on_air = Slot { ..@playing, seconds: min(@playing.seconds, @time_left()) }
  if on_air.content is :filler and @clock < 3600 {
    on_air.seconds = max(0, @time_left() - (3600 - max(0, @clock)))
  }

  var to_come = @planned(@time_left() - on_air.seconds)
  if on_air.content is :filler and to_come.first()?.content == :filler {
    on_air.seconds += to_come.remove(0).seconds
  }

  @logged + [on_air] + to_come
}

pub fn PlainHour.status(self, item: PlainItem) -> Status {
  if item.settled is some(status) { return status }
  slot = @slots().first_where(it => it.content == :item(item.id)) else return :dropped
  if slot.seconds == item.details.full.seconds { :planned } else { :shortened }
}

// Whether the item is planned, and the clock is past its start, or its fixed start.
pub fn PlainHour.is_locked(self, id: Str) -> Bool {
  slots = @slots()
  at = slots.find_where(slot => slot.content == :item(id)) else return false
  fixed = @items.first_where(item => item.id == id)?.details.fixed_start
  at > @logged.size
    and (slots[..at].sum(slot => slot.seconds) < @clock
      or (fixed is some(it) and it.seconds < @clock))
}

// ## What producers do

// Whatever a producer does has to pass this, once nothing else has refused it.
pub fn PlainHour.check_locks(self, before: PlainHour) {
  is_freed = before.items.any(item => before.is_locked(item.id) and not @is_locked(item.id))
  refuse_if(is_freed, "The log is behind")
}

pub fn PlainHour.place(edit self, item: PlainItem) {
  refuse_if(@clock >= 3600, "That hour is over")
  @check_fixed(item.details, @items, is_new: true)
  refuse_if(@clock + (item.details.short else item.details.full).seconds > 3600, "too late")
  @items.push(PlainItem { ..item, settled: none })
}

pub fn PlainHour.take_out(edit self, at: Int, by_ann: Bool) -> PlainItem {
  @check_own(@items[at], by_ann)
  @items.remove(at)
}

pub fn PlainHour.reword(edit self, at: Int, by_ann: Bool, details: Details) {
  @check_own(@items[at], by_ann)
  refuse_if(@clock >= 3600, "Its hour is over")
  is_new = details.fixed_start != @items[at].details.fixed_start
  @check_fixed(details, @items[..at] + @items[at + 1..], is_new: is_new)
  @items[at].details = details
}

fn PlainHour.check_fixed(self, details: Details, others: [PlainItem], is_new: Bool) {
  start = details.fixed_start?.seconds else return
  refuse_if(details.priority != :essential, "Only an essential item")
  refuse_if(start + details.full.seconds > 3600, "would run into the news")
  refuse_if(is_new and @clock > start, "The clock is already past")
  for other in others {
    from = other.details.fixed_start?.seconds else continue
    for second in from..from + other.details.full.seconds {
      refuse_if(start <= second < start + details.full.seconds, "That would overlap")
    }
  }
}

fn PlainHour.check_own(self, item: PlainItem, by_ann: Bool) {
  status = @status(item)
  refuse_if(item.is_anns != by_ann, "Only its own producer")
  refuse_if(status is :aired, "has already aired")
  refuse_if(@clock >= 3600 and status is not :dropped | :pulled, "may have aired")
  refuse_if(status is :on_air, "is on air")
  refuse_if(@is_locked(item.id), "may have aired. Ask the presenter to bring the log up to date")
}

// ## What the presenter does

pub fn PlainHour.set_pulled(edit self, at: Int, is_pulled: Bool) {
  @check_to_come(at)
  @items[at].settled = if is_pulled { :pulled } else { none }
}

// Puts one item just before another, or last.
pub fn PlainHour.reorder(edit self, at: Int, before: Text?) {
  @check_to_come(at)
  refuse_if(@items[at].details.fixed_start is not none, "can't be dragged")
  has_aired = @items.any(other => other.id == before and other.settled == :aired)
  is_fixed = @items.any(other => other.id == before and other.details.fixed_start is not none)
  refuse_if(has_aired or is_fixed or before == @items[at].id, "The order has just changed")
  was = copy self
  item = @items.remove(at)
  @items.insert(@items.find_where(other => other.id == before) else @items.size, item)

  planned = was.unfixed_with([:planned, :shortened])
  passed_none = @items.filter(it => planned.has(it)) == planned
  if passed_none and planned.has(was.items[at]) {
    @items = was.items
  } else if planned.any(it => @status(it) is :dropped) {
    dropped = was.unfixed_with([:dropped])
    for waiting in @items.filter(it => dropped.has(it)).reversed() {
      while @has_equal_behind(waiting, planned) {
        from = @items.find(waiting) else panic("it has gone missing")
        @items.swap(from, from + 1)
      }
    }
  }
}

fn PlainHour.unfixed_with(self, statuses: [Status]) -> List<PlainItem> {
  @items.filter(item => item.details.fixed_start is none and statuses.has(@status(item)))
}

fn PlainHour.has_equal_behind(self, item: PlainItem, among: [PlainItem]) -> Bool {
  at = @items.find(item) else panic("it has gone missing")
  @items[at + 1..].any(it => among.has(it) and it.details.priority == item.details.priority)
}

pub fn PlainHour.record(edit self, seconds: Int) {
  @check_begun()
  @check_length(@playing.content, seconds, @time_left())
  @logged.push(Slot { content: @playing.content, seconds })
  if @position_of(@playing.content) is some(at) { @items[at].cued = @playing.seconds }
  @start_next(:aired)
}

pub fn PlainHour.correct(edit self, line: Int, seconds: Int) {
  @check_length(@logged[line].content, seconds, @time_left() + @logged[line].seconds)
  began = 3600 - @time_left()
  @logged[line].seconds = seconds
  at = @position_of(@playing.content) else return
  needed = if @items[at].details.kind is :recording { @playing.seconds } else { 1 }
  too_soon = @items[at].details.fixed_start is some(fixed)
    and began >= fixed.seconds
    and 3600 - @time_left() < fixed.seconds
    and @clock < fixed.seconds
  if needed > @time_left() or too_soon { @start_next(none) }
}

pub fn PlainHour.skip(edit self) {
  @check_begun()
  refuse_if(@playing.content is not :item(_), "no item on air")
  @start_next(:pulled)
}

pub fn PlainHour.skip_after_filler(edit self) {
  @check_begun()
  refuse_if(@clock >= 3600, "is over")
  refuse_if(@playing.content is not :item(_), "no item on air")
  waited = @clock - @logged.sum(slot => slot.seconds)
  if waited > 0 { @logged.push(Slot { content: :filler, seconds: waited }) }
  @start_next(:pulled)
}

pub fn PlainHour.play_instead(edit self, next: Slot) {
  @check_begun()
  refuse_if(@playing.content is :news, "The news opens the hour")
  if @position_of(next.content) is some(at) {
    @check_to_come(at)
    needed = if @items[at].details.kind is :recording { next.seconds } else { 1 }
    refuse_if(needed > @time_left(), "would run into the news")
  }

  @set_playing_status(none)
  @play(next)
}

// `leaving` is what becomes of the item that was on air.
fn PlainHour.start_next(edit self, leaving: Status?) {
  @set_playing_status(leaving)
  next = @planned(@time_left()).first() else filler
  @play(if next.content is :filler { filler } else { next })
}

fn PlainHour.play(edit self, next: Slot) {
  @playing = next
  @set_playing_status(:on_air)
}

fn PlainHour.set_playing_status(edit self, status: Status?) {
  if @position_of(@playing.content) is some(at) { @items[at].settled = status }
}

fn PlainHour.position_of(self, content: Content) -> Int? {
  @items.find_where(item => content == :item(item.id))
}

fn PlainHour.check_begun(self) { refuse_if(@clock < 0, "hasn't begun") }

fn PlainHour.check_to_come(self, at: Int) {
  refuse_if(@items[at].settled is some(:on_air | :aired), "already gone on air")
}

fn PlainHour.check_length(self, content: Content, seconds: Int, most: Int) {
  if @position_of(content) is some(at) and @items[at].details.kind is :recording {
    (full, short) = (@items[at].details.full, @items[at].details.short)
    refuse_if(seconds != full.seconds and seconds != short?.seconds, "That's a recording")
  }

  refuse_if(seconds > most, "The news starts on the hour")
}
