// Everyone does things in a random order, and the running orders have to stay sound throughout.
import calls { Edit, Seen }
import server/scenarios { TestClient, wait }
import ../share/details { Kind, Priority }
import ../share/length { Length }
import ../share/log { Entry, open_filler }
import ../share/sheet { Sheet, ShownItem }
import ./arranging
import ./fixtures { Crew, add_item, busy_morning, details_edit, nine, piece, sheet_of, ten }
import ./items
import ./main { play }
import ./studio

type Minutes = Int where 1 <= it <= 25

type ItemStep = reword(Minutes) | move | withdraw | pull(Bool) | put_last | play_instead

// A u8 picks one of the items, or of the log's lines.
type Step =
  | add(Kind, Priority, Minutes)
  | on_item(u8, ItemStep)
  | end_on_time
  | end_after(Minutes)
  | correct(u8, Minutes)
  | skip
  | play_filler
  | pass_time(Minutes)

test "whatever people do, each hour adds up and no item is lost or played twice" (steps: List<Step>)
    with scenarios {
  set_time_limit(10m)
  play(() => {
    crew = busy_morning()
    for step in steps {
      aired = sheet_of(crew.pat).items.filter(item => item.status is :aired)
      take_step(crew, step) catch refusal { expect refusal.kind is :invalid | :forbidden }

      after = sheet_of(crew.pat)
      expect aired.all(item => after.items.has(item))
      check_sound(after)
      check_sound(sheet_of(crew.pat, ten))
    }
  })
}

fn check_sound(hour: Sheet) {
  expect hour.order.lines.sum(line => line.seconds) == 3600 and hour.order.lines[0].content is :news
  for item in hour.items {
    lines = hour.order.lines.filter(line => line.content == :item(item.id))
    expect lines.size == (if item.status.is_dropped { 0 } else { 1 })
    if item.details.kind is :recording {
      expect lines.all(
        line => [some(item.details.full), item.details.short].has(Length.of(line.seconds))
      )
    }
  }
}

fn take_step(crew: Crew, step: Step) {
  (pat, hour) = (crew.pat, sheet_of(crew.ann))
  cue = Seen.of(hour.cue)
  match step {
    :add(kind, priority, long) =>
      add_item(crew.ann, nine, piece("New", kind, priority, "{long}:10", "0:45"))
    :on_item(pick, action) => if not hour.items.is_empty() {
      act_on(crew, hour, hour.items[pick % hour.items.size], action)
    }
    :end_on_time =>
      pat.send(Server.studio.record(cue, Length { seconds: max(1, hour.cue.on_air.seconds) }))
    :end_after(long) => pat.send(Server.studio.record(cue, Length { seconds: long * 60 }))
    :correct(pick, long) => correct_one(pat, hour, pick, Length { seconds: long * 60 })
    :skip => pat.send(Server.studio.skip(cue))
    :play_filler => pat.send(Server.studio.play_instead(cue, open_filler))
    :pass_time(long) => wait(1m * long)
  }
}

fn correct_one(presenter: TestClient, hour: Sheet, pick: Int, ran: Length) {
  logged = hour.order.lines.filter(line => line.start < hour.cue.start)
  if logged.is_empty() { return }
  line = pick % logged.size
  was = Length { seconds: logged[line].seconds }
  _ = presenter.send(Server.studio.correct(nine, line, Edit.of(was, ran)))
}

fn act_on(crew: Crew, hour: Sheet, item: ShownItem, action: ItemStep) {
  owner = if item.is_mine { crew.ann } else { crew.bo }
  match action {
    :reword(long) => {
      change = details_edit(item.details, piece("Edited", :recording, :high, "{long}:00"))
      _ = owner.send(Server.items.update(item.id, change))
    }
    :move => owner.send(Server.items.move(Seen.of(item.placed()), ten))
    :withdraw => owner.send(Server.items.withdraw(Seen.of(item.placed())))
    :pull(is_pulled) => crew.pat.send(Server.arranging.set_pulled(nine, item.id, is_pulled))
    :put_last => crew.pat.send(Server.arranging.reorder(nine, item.id, none))
    :play_instead => {
      next = Entry { content: :item(item.id), seconds: item.details.full.seconds }
      crew.pat.send(Server.studio.play_instead(Seen.of(hour.cue), next))
    }
  }
}
