// While the log is behind, an item whose start has passed may have aired, so it's locked.
import calls { Edit, Seen }
import server/scenarios { TestClient }
import ../share/details { ItemForm }
import ./arranging
import ./fixtures {
  add_item, details_edit, item_named, length, lines_of, log_lengths, nine, phone_in_morning, piece,
  set_clock, sheet_of, ten,
}
import ./items
import ./main { play }

with scenarios

const may_have_aired = "It may have aired. Ask the presenter to bring the log up to date."

fn edit_item(producer: TestClient, title: Str, change: fn(edit ItemForm)) {
  item = item_named(producer, title)
  was = ItemForm { details: item.details, note: item.note }
  var now = copy was
  change(edit now)
  _ = producer.send(Server.items.update(item.id, Edit.of(was, now)))
}

fn give_short_version(producer: TestClient, title: Str, short: Str) {
  edit_item(producer, title, form => { form.details.short = length(short) })
}

fn move_to_ten(producer: TestClient, title: Str) {
  producer.send(Server.items.move(Seen.of(item_named(producer, title).placed()), ten))
}

fn withdraw(producer: TestClient, title: Str) {
  producer.send(Server.items.withdraw(Seen.of(item_named(producer, title).placed())))
}

test "an item is locked from the second after its start" {
  play(() => {
    ann = phone_in_morning().ann
    set_clock(ann, 180)
    edit_item(ann, "Report", form => { form.details.title = "Bees" })

    set_clock(ann, 181)
    before = sheet_of(ann)
    expect edit_item(ann, "Bees", form => { form.details.title = "Wasps" }) fails e
      and e.message == may_have_aired
    expect edit_item(ann, "Bees", form => { form.note = "Hello" }) fails e
      and e.message == may_have_aired
    expect move_to_ten(ann, "Bees") fails e and e.message == may_have_aired
    expect withdraw(ann, "Bees") fails e and e.message == may_have_aired
    expect sheet_of(ann) == before
  })
}

test "a new item can't drop one that may have aired, but can use the filler" {
  play(() => {
    bo = phone_in_morning().bo
    set_clock(bo, 12 * 60)
    before = sheet_of(bo)
    expect add_item(bo, nine, piece("Flood", :live, :essential, "6:00")) fails e
      and e.message.starts_with("The log is behind")
    expect sheet_of(bo) == before

    add_item(bo, nine, piece("Flood", :live, :essential, "5:00"))
    expect lines_of(bo)[3..] == ["45:00 Interview 10:00", "55:00 Flood 5:00"]
    give_short_version(bo, "Interview", "8:00")
    expect give_short_version(bo, "Phone-in", "30:00") fails e and e.message == may_have_aired
  })
}

test "an item that the log's own overrun drops is free to move" {
  play(() => {
    crew = phone_in_morning()
    set_clock(crew.pat, 12 * 60)
    log_lengths(crew.pat, ["12:00"])
    expect lines_of(crew.pat)[1..]
      == ["12:00 Phone-in 37:00", "49:00 Interview 10:00", "59:00 Filler 1:00"]
    expect item_named(crew.bo, "Phone-in").status is :on_air
    expect item_named(crew.ann, "Report").status is :dropped
    move_to_ten(crew.ann, "Report")
    expect lines_of(crew.ann, ten)[1] == "3:00 Report 5:00"
  })
}

test "the presenter can drop a locked item, and the locks then follow the new order" {
  play(() => {
    crew = phone_in_morning()
    set_clock(crew.pat, 12 * 60)
    crew.pat.send(Server.arranging.set_pulled(nine, item_named(crew.pat, "Report").id, true))
    withdraw(crew.ann, "Report")
    expect lines_of(crew.bo)[1..3] == ["3:00 Phone-in 37:00", "40:00 Interview 10:00"]
    expect withdraw(crew.bo, "Phone-in") fails e and e.message == may_have_aired
    withdraw(crew.bo, "Interview")
  })
}
