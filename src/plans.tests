// Everyone does things in a random order. The server has to accept and refuse just what the plain
// version in model.tests does, and then show the same running orders and the same dropped items.
import calls { CallError, Edit, Seen }
import server/scenarios
import ../share/details { Details, ItemForm, Kind, Priority }
import ../share/length { Length }
import ../share/log { Entry, open_filler }
import ../share/sheet { Sheet, ShownItem }
import ./arranging
import ./drawn_hours { Miss }
import ./fixtures {
  Crew, busy_morning, details_edit, fixed_at, nine, piece, set_clock, sheet_of, ten,
}
import ./items
import ./lists
import ./main { play }
import ./model { PlainHour, PlainItem, Refusal, Slot }
import ./studio

with scenarios

type Minutes = Int where 1 <= it <= 25

// A fixed start, in minutes past the hour.
type FixedMinute = Int where 1 <= it <= 59

// With true, the producer who takes one of the first three steps isn't the item's own.
type ItemStep =
  | reword(Minutes, Bool)
  | move(Bool)
  | withdraw(Bool)
  | copy_to_ten(by_ann: Bool)
  | fix(FixedMinute?)
  | pull(Bool)
  | put_last
  | put_before(u8)
  | play_instead(is_short: Bool)

// A u8 picks one of the items, or of the log's lines.
type Step =
  | add(Kind, Priority, Minutes)
  | add_fixed(Kind, FixedMinute, Minutes)
  | on_item(u8, ItemStep)
  | end_on_time
  | end_after(Minutes)
  | end_at_news(Miss)
  | end_at_fixed_start(Miss)
  | correct(u8, Minutes)
  | skip
  | skip_after_filler
  | play_filler
  | pass_time(Minutes)
  | wait_for_news(Miss)
  | wait_for_fixed_start(Miss)
  | turn_to_other_hour

// `hours` are nine and ten o'clock, and `at` is the one that people are working on.
data Run { crew: Crew, hours: List<PlainHour>, at: Int = 0 }

test "whatever people do, the server agrees with a plain version" (steps: List<Step>) {
  set_time_limit(10m)
  check_run(steps)
}

// The floods are fixed at 25:00, and two short items at 40:00 and 58:00.
test "it agrees in an hour that begins with fixed items" (steps: List<Step>) {
  set_time_limit(10m)
  fixing: List<Step> = [
    :on_item(3, :fix(25)), :add_fixed(:live, 40, 1), :add_fixed(:recording, 58, 1),
  ]
  check_run(fixing + steps)
}

// Random runs seldom take a step at just the right second.
test "it agrees in the last seconds of an hour whose log is unfinished, and the first of the next" {
  last_step: Step = each(
    :add(:live, :low, 1),
    :on_item(0, :withdraw(false)),
    :on_item(1, :reword(5, false)),
    :on_item(2, :reword(5, false)),
    :on_item(2, :move(false)),
    :on_item(3, :move(false)),
    :end_at_news(0),
    :end_at_news(1),
  )

  // The news and the interview overrun, which drops the quiz and leaves the choir on air.
  overrun: List<Step> = [:end_after(8), :end_after(25)]
  check_run(overrun + [:wait_for_news(each(-1, 0)), last_step])
}

// After filler and the mayor, either the recorded choir or the live floods go on air.
test "it agrees on what stays on air when a correction leaves it too little time, or none" {
  floods_first: List<Step> = if each(true, false) { [:on_item(3, :put_before(1))] } else { [] }
  logged: List<Step> = [:end_on_time, :play_filler, :end_after(15), :end_after(20)]
  check_run(floods_first + logged + [:correct(0, each(10, 11, 16, 25)), :correct(0, 3)])
}

// After the news and the mayor, the recorded choir, the live floods or a live item of 25:10 or 0:45
// is chosen.
test "it agrees on what can be put on with a second left, or none, and after the hour" {
  waiting: List<Step> = if each(true, false) { [:wait_for_news(1)] } else { [] }
  logged: List<Step> = [:end_on_time, :end_at_news(each(-1, 0))]
  chosen: Step = each(
    :on_item(1, :play_instead(is_short: true)),
    :on_item(3, :play_instead(is_short: false)),
    :on_item(4, :play_instead(is_short: false)),
    :on_item(4, :play_instead(is_short: true)),
  )

  ending: List<Step> = [chosen, :end_at_news(1), :end_at_news(0)]
  check_run([Step.add(:live, :low, 25)] + waiting + logged + ending)
}

// Once the hour is over, they may have been played without being logged.
test "it agrees on the items that wait behind filler, just before the news and just after" {
  check_run([:end_on_time, :play_filler, :wait_for_news(each(-1, 0)), :on_item(0, :move(false))])
}

// A last item of 12:00 drops the quiz, which would otherwise delay the floods from 38:00 to 48:00.
// One of 25:00 would drop the choir.
test "it agrees on which changes would free an item that may have aired" {
  overbook: List<Step> = [:add(:live, :low, 1), :on_item(4, :reword(12, false))]
  action: ItemStep = each(:withdraw(false), :move(false), :reword(1, false), :reword(25, false))
  late: List<Step> = [:pass_time(25), :pass_time(each(11, 12, 21)), :on_item(4, action)]
  check_run(overbook + late)
}

// Ten o'clock's log is behind, and its item of 25:10 is locked. A copy of the floods fits after it,
// but one of the fixed item would delay it, or comes too late.
test "it agrees on copies into an hour that's going out" {
  booking: List<Step> = [
    :add_fixed(:live, 20, 5), :turn_to_other_hour, :add(:live, :low, 25), :turn_to_other_hour,
  ]
  copying: Step = :on_item(each(3, 4), :copy_to_ten(by_ann: false))
  late: List<Step> = [:wait_for_news(0), :pass_time(each(4, 20)), copying, copying]
  check_run(booking + late)
}

// The new items are all low, like the quiz, and the two long ones are dropped.
test "it agrees on where dropped items go when a planned one is dragged past them" {
  adding: List<Step> = [
    :on_item(0, :pull(true)), :add(:live, :low, 15), :add(:live, :low, 16), :add(:live, :low, 15),
    :add(:live, :low, 2),
  ]
  dragging: Step = :on_item(each(2, 4, 5, 7), each(:put_last, :put_before(1), :put_before(7)))
  check_run(adding + [dragging, :on_item(1, :pull(true))])
}

test "it agrees on a skip with filler, before the item's start, after it and around the news" {
  waiting: Step = each(:pass_time(1), :pass_time(2), :pass_time(25), :wait_for_news(each(-1, 0)))
  check_run([:end_on_time, waiting, :skip_after_filler, :skip_after_filler])
}

// The floods are fixed at 25:00, and go on air once the mayor has been logged as ending then.
test "it agrees on when a correction takes a fixed item off air" {
  logged: List<Step> = [:on_item(3, :fix(25)), :end_on_time, :end_at_fixed_start(each(0, 1))]
  check_run(logged + [:pass_time(each(23, 24)), :correct(1, each(5, 22)), :correct(0, 1)])
}

test "it agrees on when the next hour can begin" {
  check_run([:wait_for_news(each(-2, -1)), :turn_to_other_hour, :end_on_time])
}

fn check_run(steps: [Step]) {
  play(() => {
    crew = busy_morning()
    booked = sheet_of(crew.ann).items
      .map(it => PlainItem { id: it.id, is_anns: it.is_mine, details: it.details })
    var run = Run {
      crew,
      hours: [PlainHour { clock: 60, items: booked }, PlainHour { clock: 60 - 3600 }],
    }

    for step in steps {
      run.pass(1)
      aired = sheet_of(crew.pat).items.filter(item => item.status is :aired)
      run.take_step(step)
      expect aired.all(item => sheet_of(crew.pat).items.has(item))
      run.compare()
    }
  })
}

fn Run.pass(edit self, seconds: Int) {
  for edit hour in @hours { hour.clock += seconds }
  set_clock(@crew.pat, @hours[0].clock)
}

fn Run.compare(self) {
  var dropped = List<PlainItem>()
  for at, plain in @hours {
    shown = sheet_of(@crew.pat, nine + at * 3600)
    check_sound(shown)
    expect shown.order.lines.map(it => Slot { content: it.content, seconds: it.seconds })
      == plain.slots()

    // An item that has aired is placed by the log, and not by this list.
    expected = plain.items.map(it => (it.id, it.details, plain.status(it), it.cued))
    found =
      shown.items.map(it => (it.id, it.details, it.status, it.cued.map(cued => Int(cued.seconds))))
    expect found.filter(it => it.2 != :aired) == expected.filter(it => it.2 != :aired)
    expect found.size == expected.size and found.all(it => expected.has(it))
    expect shown.order.dropped == expected.filter(it => it.2 is :dropped).map(it => it.0)
    expect shown.items.all(
      it => it.is_locked_in_live_hour == (plain.clock < 3600 and plain.is_locked(it.id))
    )
    dropped.append(plain.items.filter(it => plain.status(it) is :dropped | :pulled))
  }

  expect @crew.ann.send(Server.lists.dropped()).map(it => (it.id, it.is_mine))
    == dropped.map(it => (it.id, it.is_anns))
  expect @crew.ann.send(Server.lists.my_dropped_count()) == dropped.count(it => it.is_anns)
}

fn check_sound(hour: Sheet) {
  expect hour.order.lines.sum(line => line.seconds) == 3600 and hour.order.lines[0].content is :news
  for item in hour.items {
    lines = hour.order.lines.filter(line => line.content == :item(item.id))
    expect lines.size == (if item.status.is_dropped { 0 } else { 1 })
    if item.details.fixed_start is some(fixed) {
      expect lines.all(line => line.progress != :to_come or line.start >= fixed.seconds)
    }

    if item.details.kind is :recording {
      expect lines.all(
        line => [some(item.details.full), item.details.short].has(Length.of(line.seconds))
      )
    }
  }
}

// Takes one step on the server and in the plain version. Either both refuse it, for the same
// reason, or neither does.
fn Run.both(edit self, call: fn() fails CallError, plain: fn(edit List<PlainHour>) fails Refusal) {
  var changed = copy @hours
  plain(edit changed) catch refusal {
    expect call() fails e and e.kind is :invalid | :forbidden and e.message.contains(refusal.words)
    return
  }

  expect call() succeeds
  @hours = changed
}

// The same for a producer's step, which mustn't free a locked item in either hour.
fn Run.as_producer(
  edit self,
  call: fn() fails CallError,
  plain: fn(edit List<PlainHour>) fails Refusal,
) {
  before = copy @hours
  @both(call, hours => {
    plain(edit hours)
    for at, hour in hours { hour.check_locks(before[at]) }
  })
}

fn Run.take_step(edit self, step: Step) {
  (pat, at, plain) = (copy @crew.pat, @at, copy @hours[@at])
  hour = sheet_of(pat, nine + at * 3600)
  cue = Seen.of(hour.cue)
  match step {
    :add(kind, priority, long) => @add(hour, piece("New", kind, priority, "{long}:10", "0:45"))
    :add_fixed(kind, start, long) => {
      @add(hour, fixed_at("{start}:00", piece("Fixed", kind, :essential, "{long}:00", "0:45")))
    }
    :on_item(pick, action) => if not plain.items.is_empty() {
      @act_on(hour, pick % plain.items.size, action)
    }
    :end_on_time => @record(hour, plain.playing.seconds)
    :end_after(long) => @record(hour, long * 60)
    :end_at_news(miss) => @record(hour, plain.time_left() + miss)
    :end_at_fixed_start(miss) => @record(hour, next_fixed_start(plain) - hour.cue.start + miss)
    :correct(pick, long) => if not plain.logged.is_empty() {
      line = pick % plain.logged.size
      change =
        Edit.of(Length { seconds: plain.logged[line].seconds }, Length { seconds: long * 60 })
      @both(
        () => {
          _ = pat.send(Server.studio.correct(hour.when.id, line, change))
        },
        hours => hours[at].correct(line, long * 60),
      )
    }
    :skip => @both(() => pat.send(Server.studio.skip(cue)), hours => hours[at].skip())
    :skip_after_filler => @both(
      () => pat.send(Server.studio.skip_after_filler(cue)),
      hours => hours[at].skip_after_filler(),
    )
    :play_filler => @play_instead(hour, open_filler)
    :pass_time(long) => @pass(long * 60)
    // The next step is a second later still.
    :wait_for_news(miss) => @pass(max(0, 3599 + miss - plain.clock))
    :wait_for_fixed_start(miss) => @pass(max(0, next_fixed_start(plain) - 1 + miss - plain.clock))
    :turn_to_other_hour => @at = 1 - at
  }
}

fn next_fixed_start(plain: PlainHour) -> Int {
  waiting = plain.items.filter(item => item.settled is none)
  waiting.filter_map(item => item.details.fixed_start?.seconds).min() else 0
}

fn Run.add(edit self, hour: Sheet, added: Details) {
  (ann, at) = (copy @crew.ann, @at)
  var id = ""
  @as_producer(
    () => {
      id = ann.send(Server.items.add(hour.when.id, ItemForm { details: added }))
    },
    hours => hours[at].place(PlainItem { id: "", is_anns: true, details: added }),
  )
  if id != "" { @hours[at].items[hour.items.size].id = id }
}

fn Run.copy_to_ten(edit self, original: PlainItem, is_anns: Bool) {
  (copier, at) = (if is_anns { copy @crew.ann } else { copy @crew.bo }, @at)
  (own_hour, count) = (sheet_of(copier), @hours[1].items.size)
  var id = ""
  @as_producer(
    () => { id = copier.send(Server.items.copy_to(original.id, ten)) },
    hours => {
      if at == 1 { fail Refusal { words: "only be copied to a later hour" } }
      hours[1].place(PlainItem { id: "", is_anns, details: original.details })
    },
  )
  if id != "" { @hours[1].items[count].id = id }
  expect sheet_of(copier) == own_hour
}

fn Run.record(edit self, hour: Sheet, seconds: Int) {
  (pat, at, ran) = (copy @crew.pat, @at, Length { seconds: seconds.clamp(1, 3600) })
  @both(
    () => pat.send(Server.studio.record(Seen.of(hour.cue), ran)),
    hours => hours[at].record(ran.seconds),
  )
}

fn Run.play_instead(edit self, hour: Sheet, next: Entry) {
  (pat, at) = (copy @crew.pat, @at)
  @both(
    () => pat.send(Server.studio.play_instead(Seen.of(hour.cue), next)),
    hours => hours[at].play_instead(Slot { content: next.content, seconds: next.seconds }),
  )
}

fn Run.act_on(edit self, hour: Sheet, i: Int, action: ItemStep) {
  (Crew { pat, ann, bo }, at, listed) = (copy @crew, @at, copy @hours[@at].items)
  (id, details) = (listed[i].id, listed[i].details)
  seen = Seen.of((hour.item_of(:item(id)) else panic("it has gone missing")).placed())
  by_ann = listed[i].is_anns != (action is :reword(_, true) | :move(true) | :withdraw(true))
  producer = if by_ann { ann } else { bo }
  match action {
    :reword(_, _) | :fix(_) => {
      edited = match action {
        :reword(long, _) if details.fixed_start is none =>
          piece("Edited", :recording, :high, "{long}:00")
        :reword(long, _) => Details { ..details, full: Length { seconds: long * 60 }, short: none }
        :fix(some(start)) => fixed_at("{start}:00", details)
        else => fixed_at("", details)
      }

      @as_producer(
        () => {
          _ = producer.send(Server.items.update(id, details_edit(details, edited)))
        },
        hours => hours[at].reword(i, by_ann, edited),
      )
    }
    :move(_) => @as_producer(
      () => producer.send(Server.items.move(seen, ten)),
      hours => {
        moved = hours[at].take_out(i, by_ann)
        if at == 1 { fail Refusal { words: "only move to a later hour" } }
        hours[1].place(moved)
      },
    )
    :copy_to_ten(is_anns) => @copy_to_ten(listed[i], is_anns)
    :withdraw(_) => @as_producer(
      () => producer.send(Server.items.withdraw(seen)),
      hours => { _ = hours[at].take_out(i, by_ann) },
    )
    :pull(is_pulled) => @both(
      () => pat.send(Server.arranging.set_pulled(hour.when.id, id, is_pulled)),
      hours => hours[at].set_pulled(i, is_pulled),
    )
    :put_last | :put_before(_) => {
      before: Text? = if action is :put_before(pick) { listed[pick % listed.size].id } else { none }
      @both(
        () => pat.send(Server.arranging.reorder(hour.when.id, id, before)),
        hours => hours[at].reorder(i, before),
      )
    }
    :play_instead(is_short) => {
      version = if is_short { details.short else details.full } else { details.full }
      @play_instead(hour, Entry { content: :item(id), seconds: version.seconds })
    }
  }
}
