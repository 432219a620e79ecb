// What the scenes share. Each begins on Monday 2027-03-01, just after 09:00 UTC.
import calls { Edit, ExportCall, Seen }
import test_tabs { BrowserTab, css }
import time
import server/scenarios { TestClient, move_clock, wait }
import ../share/details { Details, FixedStart, ItemForm, Kind, Priority, Title }
import ../share/hours { HourId, Show }
import ../share/length { Length, minutes }
import ../share/log { Content, Entry }
import ../share/sheet { Sheet, ShownItem }
import ./arranging
import ./items
import ./people { invited }
import ./schedule
import ./sheets
import ./shows { Booking }
import ./studio

pub const nine: HourId = 1_803_891_600
pub const ten: HourId = nine + 3600
pub const eleven: HourId = ten + 3600

pub fn length(text: Str) -> Length { Length.read(text) else panic("not a length") }

pub fn march(day: Int) -> time.Date { time.Date.of(2027, 3, day) else panic("not a day") }

pub fn morning_show(presenter_id: Str) -> Show {
  Show { title: "Morning Mix", presenter_id, news: length("3:00") }
}

pub fn piece(title: Title, kind: Kind, priority: Priority, full: Str, short: Str = "") -> Details {
  Details { title, kind, priority, full: length(full), short: Length.read(short) }
}

// Returns the item with this fixed start, or with none if that's "".
pub fn fixed_at(start: Str, item: Details) -> Details {
  Details { ..item, fixed_start: FixedStart.read(start) }
}

pub fn spot(start: Str) -> Details {
  fixed_at(start, piece("Spot", :recording, :essential, "0:30"))
}

pub fn travel() -> Details {
  fixed_at("30:00", piece("Travel", :live, :essential, "2:00"))
}

// Pat presents from nine until noon, and Ann and Bo are producers.
pub data Crew { pat: TestClient, ann: TestClient, bo: TestClient }

pub fn empty_morning() -> Crew {
  (pat, pat_id) = invited("pat", :presenter)
  booking = Booking { date: march(1), starts: 9, hour_count: 3 }
  pat.send(Server.shows.add(morning_show(pat_id), booking))
  Crew { pat, ann: invited("ann").0, bo: invited("bo").0 }
}

// With its news, this fills all but two minutes of the nine o'clock hour.
pub fn busy_morning() -> Crew {
  crew = empty_morning()
  add_item(crew.ann, nine, piece("Mayor", :live, :high, "20:00"))
  add_item(crew.bo, nine, piece("Choir", :recording, :normal, "15:00", "12:00"))
  add_item(crew.ann, nine, piece("Quiz", :recording, :low, "10:00", "8:00"))
  add_item(crew.bo, nine, piece("Floods", :live, :essential, "10:00"))
  crew
}

// These start at 3:00, 8:00 and 45:00, and leave five minutes of filler.
pub fn phone_in_morning(interview: Kind = :live) -> Crew {
  crew = empty_morning()
  add_item(crew.ann, nine, piece("Report", :recording, :low, "5:00"))
  add_item(crew.bo, nine, piece("Phone-in", :live, :high, "37:00"))
  add_item(crew.bo, nine, piece("Interview", interview, :normal, "10:00"))
  crew
}

// Everything fits, with half a minute of filler before the travel and two minutes at the end.
pub fn travel_morning() -> Crew {
  crew = empty_morning()
  add_item(crew.ann, nine, piece("Mayor", :live, :high, "15:00"))
  add_item(crew.bo, nine, piece("Choir", :recording, :normal, "10:00", "8:00"))
  add_item(crew.ann, nine, piece("Song", :recording, :low, "1:30"))
  add_item(crew.bo, nine, piece("Phone-in", :live, :high, "20:00"))
  add_item(crew.ann, nine, piece("Quiz", :recording, :low, "6:00"))
  add_item(crew.bo, nine, travel())
  crew
}

pub const travel_cue = "Ring the bus depot first"

// Bo has a recording and the travel at nine, Ann has most of ten, and eleven is empty.
pub fn repeating_morning() -> Crew {
  crew = empty_morning()
  add_item(crew.bo, nine, piece("Choir", :recording, :normal, "10:00", "8:00"))
  _ = crew.bo.send(Server.items.add(nine, ItemForm { details: travel(), note: travel_cue }))
  add_item(crew.ann, ten, piece("Phone-in", :live, :high, "49:00"))
  crew
}

pub fn add_item(producer: TestClient, hour: HourId, entered: Details) {
  _ = producer.send(Server.items.add(hour, ItemForm { details: entered }))
}

pub fn details_edit(was: Details, now: Details) -> Edit<ItemForm> {
  Edit.of(ItemForm { details: was }, ItemForm { details: now })
}

pub fn edit_item(producer: TestClient, title: Str, change: fn(edit ItemForm)) {
  item = item_named(producer, title)
  was = ItemForm { details: item.details, note: item.note }
  var now = copy was
  change(edit now)
  _ = producer.send(Server.items.update(item.id, Edit.of(was, now)))
}

pub fn move_to_ten(producer: TestClient, title: Str) {
  producer.send(Server.items.move(Seen.of(item_named(producer, title).placed()), ten))
}

// Copies one of nine o'clock's items.
pub fn copy_item(producer: TestClient, title: Str, hour: HourId) {
  _ = producer.send(Server.items.copy_to(item_named(producer, title).id, hour))
}

pub fn withdraw(producer: TestClient, title: Str) {
  producer.send(Server.items.withdraw(Seen.of(item_named(producer, title).placed())))
}

pub fn drop_by_hand(presenter: TestClient, title: Str, hour: HourId = nine) {
  presenter.send(Server.arranging.set_pulled(hour, item_named(presenter, title, hour).id, true))
}

pub fn put_back(presenter: TestClient, title: Str) {
  presenter.send(Server.arranging.set_pulled(nine, item_named(presenter, title).id, false))
}

pub fn hand_over(client: TestClient, hour: HourId, presenter_id: Str) {
  show = sheet_of(client, hour).show
  _ = client.send(Server.shows.update(hour, Edit.of(show, Show { ..show, presenter_id })))
}

pub fn sheet_of(client: TestClient, hour: HourId = nine) -> Sheet {
  client.send(Server.sheets.get(hour))
}

pub fn item_named(client: TestClient, title: Str, hour: HourId = nine) -> ShownItem {
  sheet_of(client, hour).items.first_where(it => it.details.title == title) else panic("not there")
}

// Waits for the middle of a second past nine o'clock, which leaves the next steps inside it.
pub fn wait_until(client: TestClient, past_nine: Str) {
  target = Moment.from_ms((nine + length(past_nine).seconds) * 1000 + 400)
  wait(target - client.send(Server.schedule.clock()))
}

// Sets the server's clock to early in a second past nine o'clock, with no time passing.
pub fn set_clock(client: TestClient, past_nine: Int) {
  move_clock(Moment.from_ms((nine + past_nine) * 1000 + 100) - client.send(Server.schedule.clock()))
}

// The call that logs whatever is on air now.
pub fn ending(client: TestClient, ran: Str, hour: HourId = nine) -> ExportCall<()> {
  Server.studio.record(Seen.of(sheet_of(client, hour).cue), length(ran))
}

pub fn log_lengths(presenter: TestClient, lengths: [Str]) {
  for ran in lengths { presenter.send(ending(presenter, ran)) }
}

pub fn correct_line(presenter: TestClient, line: Int, was: Str, ran: Str) {
  _ = presenter.send(Server.studio.correct(nine, line, Edit.of(length(was), length(ran))))
}

// Plays filler, or one version of an item, in place of what's on air.
pub fn swap(presenter: TestClient, content: Content, seconds: Int = 0, hour: HourId = nine) {
  cue = Seen.of(sheet_of(presenter, hour).cue)
  presenter.send(Server.studio.play_instead(cue, Entry { content, seconds }))
}

// The call that skips whatever is on air now.
pub fn skipping(client: TestClient, hour: HourId = nine) -> ExportCall<()> {
  Server.studio.skip(Seen.of(sheet_of(client, hour).cue))
}

// Returns each line's start, name and length, as in "3:00 Mayor 20:00".
pub fn lines_of(client: TestClient, hour: HourId = nine) -> List<Text> {
  shown = sheet_of(client, hour)
  shown.order.lines.map(
    it => "{minutes(it.start)} {shown.title_of(it.content)} {minutes(it.seconds)}"
  )
}

// Returns the same from the hour's screen, as in "09:03:00 Mayor 20:00".
pub fn rows(tab: BrowserTab) -> List<Text> {
  (starts, titles) = (tab.texts(css(".line time")), tab.texts(css(".line strong")))
  lengths = tab.texts(css(".line .length"))
  List.filled_by(lengths.size, i => "{starts[i]} {titles[i]} {lengths[i]}")
}

// Returns the line that's on air and those after it, as in "Mayor 3:00, Choir 18:00".
pub fn starts(client: TestClient, hour: HourId = nine) -> Text {
  shown = sheet_of(client, hour)
  shown.order.lines
    .filter(line => line.progress != :aired)
    .map(line => "{shown.title_of(line.content)} {minutes(line.start)}")
    .join(", ")
}

// Returns each of the studio's clocks: its label, and then its time.
pub fn countdowns(tab: BrowserTab) -> List<Text> { tab.texts(css(".studio dt, .studio dd")) }

// Returns each fixed item that's shown as late or early, and then by how much.
pub fn mistimed(tab: BrowserTab) -> List<Text> {
  tab.texts(css(".line:has(.mistimed) :is(strong, .mistimed)"))
}

// Returns what an item's menu offers.
pub fn actions_for(tab: BrowserTab, title: Str) -> List<Text> {
  tab.click("Actions for {title}")
  offered = tab.texts(css("[role=menuitem]"))
  tab.press("escape")
  offered
}

pub fn choose(tab: BrowserTab, title: Str, action: Str) {
  tab.click("Actions for {title}")
  tab.click(action)
}

// Picks an item up by its handle, presses each arrow key, and puts it down.
pub fn move_by_keys(tab: BrowserTab, title: Str, arrows: [Str]) {
  tab.press_in("Move {title}", "space")
  for arrow in arrows { tab.press(arrow) }
  tab.press("space")
}

pub fn log_typed(tab: BrowserTab, ran: Str) {
  tab.type("It really ran", ran)
  tab.click("Log it")
}
