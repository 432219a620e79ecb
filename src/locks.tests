// While the log is behind, an item whose start has passed may have aired, so it's locked.
import calls { Seen }
import tasks
import test_tabs { css }
import server/scenarios { TestClient, becomes_true, wait }
import ../share/details { ItemForm }
import ./fixtures {
  actions_for, add_item, busy_morning, choose, drop_by_hand, edit_item, eleven, empty_morning,
  ending, item_named, length, lines_of, log_lengths, move_to_ten, nine, phone_in_morning, piece,
  set_clock, sheet_of, spot, starts, ten, travel_morning, wait_until, withdraw,
}
import ./items
import ./lists
import ./main { play }
import ./sheets

with scenarios

const lock_reason = "It may have aired. Ask the presenter to bring the log up to date."

fn give_short_version(producer: TestClient, title: Str, short: Str) {
  edit_item(producer, title, form => { form.details.short = length(short) })
}

test "an item is locked from the second after its start" {
  play(() => {
    ann = phone_in_morning().ann
    set_clock(ann, 180)
    edit_item(ann, "Report", form => { form.details.title = "Bees" })

    set_clock(ann, 181)
    before = sheet_of(ann)
    expect edit_item(ann, "Bees", form => { form.details.title = "Wasps" }) fails e
      and e.message == lock_reason
    expect edit_item(ann, "Bees", form => { form.note = "Hello" }) fails e
      and e.message == lock_reason
    expect move_to_ten(ann, "Bees") fails e and e.message == lock_reason
    expect withdraw(ann, "Bees") fails e and e.message == lock_reason
    expect sheet_of(ann) == before
  })
}

test "a screen that's open tells the producer when their item is locked, and when it's free again"
    with test_tabs {
  address = each("/hours/{nine}", "/mine")
  play(() => {
    crew = phone_in_morning()
    wait_until(crew.ann, "2:55")
    (ann, bo) = (crew.ann.open_tab(address), crew.bo.open_tab(address))
    expect actions_for(ann, "Report").has("Edit") and not ann.is_visible(lock_reason)

    wait(9s)
    expect ann.texts(css(".heading:has(.warning) :is(strong, .warning)")) == ["Report", lock_reason]
    expect actions_for(ann, "Report") == ["Copy to a later hour"]
    expect actions_for(bo, "Phone-in").has("Edit") and not bo.is_visible(lock_reason)

    log_lengths(crew.pat, ["12:00"])
    expect becomes_true(5s, () => ann.is_visible("Place Report later"))
    expect not ann.is_visible(lock_reason)
  })
}

test "a new item can't drop one that may have aired, but can use the filler" {
  play(() => {
    bo = phone_in_morning().bo
    set_clock(bo, 12 * 60)
    before = sheet_of(bo)
    expect add_item(bo, nine, piece("Flood", :live, :essential, "6:00")) fails e
      and e.message.starts_with("The log is behind")
    expect sheet_of(bo) == before

    add_item(bo, nine, piece("Flood", :live, :essential, "5:00"))
    expect lines_of(bo)[3..] == ["45:00 Interview 10:00", "55:00 Flood 5:00"]
    give_short_version(bo, "Interview", "8:00")
    expect give_short_version(bo, "Phone-in", "30:00") fails e and e.message == lock_reason
  })
}

test "a new item may shorten one that may have aired, which can still be logged in full" {
  play(() => {
    crew = phone_in_morning()
    give_short_version(crew.ann, "Report", "4:00")
    set_clock(crew.bo, 12 * 60)
    add_item(crew.bo, nine, piece("Flood", :live, :essential, "6:00"))
    expect lines_of(crew.bo)[1] == "3:00 Report 4:00"
    expect withdraw(crew.ann, "Report") fails e and e.message == lock_reason
    log_lengths(crew.pat, ["3:00", "5:00"])
    expect lines_of(crew.bo)[1] == "3:00 Report 5:00"
  })
}

test "an item that the log's own overrun drops is free to move" {
  play(() => {
    crew = phone_in_morning()
    set_clock(crew.pat, 12 * 60)
    log_lengths(crew.pat, ["12:00"])
    expect lines_of(crew.pat)[1..]
      == ["12:00 Phone-in 37:00", "49:00 Interview 10:00", "59:00 Filler 1:00"]
    expect item_named(crew.bo, "Phone-in").status is :on_air
    expect item_named(crew.ann, "Report").status is :dropped
    move_to_ten(crew.ann, "Report")
    expect lines_of(crew.ann, ten)[1] == "3:00 Report 5:00"
  })
}

test "the presenter can drop a locked item, and the locks then follow the new order" {
  play(() => {
    crew = phone_in_morning()
    set_clock(crew.pat, 12 * 60)
    drop_by_hand(crew.pat, "Report")
    withdraw(crew.ann, "Report")
    expect lines_of(crew.bo)[1..3] == ["3:00 Phone-in 37:00", "40:00 Interview 10:00"]
    expect withdraw(crew.bo, "Phone-in") fails e and e.message == lock_reason
    withdraw(crew.bo, "Interview")
  })
}

// The flood drops the report, which would otherwise delay the phone-in from 3:00 to 8:00.
test "an item can't leave if that would delay one that may have aired until it's free"
    with test_tabs {
  play(() => {
    bo = phone_in_morning().bo
    add_item(bo, nine, piece("Flood", :live, :essential, "6:00", "5:30"))
    set_clock(bo, 7 * 60)
    tab = bo.open_tab("/hours/{nine}")
    choose(tab, "Flood", "Move to a later hour")
    expect tab.count(css(".openings li")) == 0 and tab.has_text(css("dialog"), "log up to date")
    tab.close()

    set_clock(bo, 8 * 60)
    expect withdraw(bo, "Flood") fails e and e.message.starts_with("The log is behind")
    expect move_to_ten(bo, "Flood") fails e and e.message.starts_with("The log is behind")
    expect give_short_version(bo, "Flood", "5:00") fails e
      and e.message.starts_with("The log is behind")

    // A second later the phone-in is locked at either start.
    set_clock(bo, 8 * 60 + 1)
    expect bo.send(Server.lists.openings(item_named(bo, "Flood").id, none)).size == 2
    move_to_ten(bo, "Flood")
    expect lines_of(bo)[1..3] == ["3:00 Report 5:00", "8:00 Phone-in 37:00"]
  })
}

test "an hour isn't offered if the move would drop an item that may have aired there" {
  play(() => {
    crew = phone_in_morning()
    interview = item_named(crew.bo, "Interview").id
    drop_by_hand(crew.pat, "Interview")
    add_item(crew.ann, ten, piece("Drama", :recording, :low, "50:00"))
    asking = Server.lists.openings(interview, none)

    set_clock(crew.bo, 3600 + 180)
    expect crew.bo.send(asking).map(it => it.when.id) == [ten, eleven]
    set_clock(crew.bo, 3600 + 181)
    expect crew.bo.send(asking).map(it => it.when.id) == [eleven]
    expect move_to_ten(crew.bo, "Interview") fails e and e.message.starts_with("The log is behind")
  })
}

test "the form for a new item says that the log is behind, in place of what it would drop"
    with test_tabs {
  play(() => {
    bo = phone_in_morning().bo
    set_clock(bo, 12 * 60)
    tab = bo.open_tab("/hours/{nine}")
    tab.click("Add an item")
    tab.type("Title", "Flood")
    tab.type("Priority", "Essential")
    tab.type("Full length", "6:00")
    expect tab.texts(css("dialog .alert")) == [
      "The log is behind, and that would drop or delay an item that may have aired. Ask the presenter to bring the log up to date.",
    ]
    tab.type("Full length", "5:00")
    expect tab.texts(css("dialog .alert")) == ["Fits in full. Leaves no filler."]
  })
}

test "a new item and a length that are sent at once never free a locked item between them" {
  play(() => {
    crew = phone_in_morning()
    set_clock(crew.pat, 12 * 60)
    flood = ItemForm { details: piece("Flood", :live, :essential, "6:00") }
    (logging, adding) = (ending(crew.pat, "3:00"), Server.items.add(nine, flood))
    simulate(only: [], () => {
      _ = tasks.map_index(2, i => if i == 0 {
        crew.pat.post_call(logging)
      } else {
        crew.bo.post_call(adding)
      })
    })

    expect lines_of(crew.pat)[1..3] == ["3:00 Report 5:00", "8:00 Phone-in 37:00"]
  })
}

// ## Fixed items

test "a fixed item is locked from the second after its fixed start, although it's running late" {
  (late, start) = each((1, "30:01"), (10, "30:10"))
  play(() => {
    crew = travel_morning()
    log_lengths(crew.pat, ["3:00", "15:00", "10:00", "1:30"])
    set_clock(crew.bo, 30 * 60)
    edit_item(crew.bo, "Travel", form => { form.details.title = "Roads" })

    set_clock(crew.bo, 30 * 60 + late)
    expect starts(crew.bo).starts_with("Filler 29:30, Roads {start},")
    expect edit_item(crew.bo, "Roads", form => { form.details.title = "Rail" }) fails e
      and e.message.starts_with("It may have aired.")
    expect move_to_ten(crew.bo, "Roads") fails e and e.message.starts_with("It may have aired.")
    expect withdraw(crew.bo, "Roads") fails e and e.message.starts_with("It may have aired.")
  })
}

test "a new fixed item can't delay one that may have aired, and waits for one that's on air" {
  play(() => {
    crew = travel_morning()
    set_clock(crew.ann, 12 * 60)
    expect add_item(crew.ann, nine, spot("15:00")) fails e
      and e.message.starts_with("The log is behind")
    log_lengths(crew.pat, ["3:00"])
    add_item(crew.ann, nine, spot("15:00"))
    expect starts(crew.ann)
      == "Mayor 3:00, Spot 18:00, Choir 18:30, Song 28:30, Travel 30:00, Phone-in 32:00, Quiz 52:00, Filler 58:00"
  })
}

// ## Once the hour is over

test "an item stays locked when its hour ends, but in other words" with test_tabs {
  (clock, badge, warnings, reason) = each(
    (3599, "Planned", 1, lock_reason),
    (3600, "Not logged", 0, "It may have aired. Ask the presenter to finish that hour's log."),
  )

  play(() => {
    ann = empty_morning().ann
    add_item(ann, nine, piece("Quiz", :recording, :low, "10:00"))
    set_clock(ann, clock)
    expect withdraw(ann, "Quiz") fails e and e.message == reason
    tab = ann.open_tab("/mine")
    expect tab.texts(css("tbody .badge")) == [badge]
    expect tab.texts(css(".heading .warning")) == List.filled(warnings, Text(reason))
  })
}

test "once an hour is over, nothing is added to it, and what may have aired is locked" {
  play(() => {
    ann = busy_morning().ann
    wait(1h)
    expect add_item(ann, nine, piece("Late", :live, :low, "1:00")) fails e
      and e.message == "That hour is over. Choose a later one."
    expect ann.send(Server.items.withdraw(Seen.of(item_named(ann, "Quiz").placed()))) fails e
      and e.message.starts_with("It may have aired.")
  })
}

test "items wait for an unfinished log, and are freed when the presenter closes it" with test_tabs {
  play(() => {
    crew = busy_morning()
    log_lengths(crew.pat, ["3:00"])
    wait(1h)
    (ann, pat) = (crew.ann.open_tab("/mine"), crew.pat.open_tab("/hours/{nine}"))
    expect ann.texts(css("tbody .badge")) == ["Not logged", "Not logged"]
    for title in ["Mayor", "Quiz"] { expect actions_for(ann, title) == ["Copy to a later hour"] }
    expect ann.count(css("tbody button")) == 2 and not pat.is_visible("Add an item")

    pat.click("Ran up to the news · 57:00")
    expect becomes_true(5s, () => ann.texts(css("tbody .badge")) == ["Dropped", "Aired"])
    expect ann.is_visible("Place Quiz later") and pat.count(css(".studio")) == 0
  })
}

test "filler can be logged after the hour, and the items that followed it stay locked"
    with test_tabs {
  is_left_on_air = each(false, true)
  play(() => {
    crew = busy_morning()
    log_lengths(crew.pat, ["3:00"])
    pat = crew.pat.open_tab("/hours/{nine}")
    if is_left_on_air { pat.click("Filler instead") }
    pat.close()
    wait(1h)
    later = crew.pat.open_tab("/hours/{nine}")
    if not is_left_on_air { later.click("Filler instead") }
    expect crew.ann.send(Server.lists.mine()).map(it => it.may_move) == [false, false]

    later.type("It really ran", "1:30")
    later.click("Log it")
    expect lines_of(crew.pat)[1..3] == ["3:00 Filler 1:30", "4:30 Mayor 20:00"]
  })
}

// ## Pages from an earlier release

// A tab that was opened before a deploy is refused as out of date if a name that it reads has gone.
test "the locks are sent under the names that earlier pages read" {
  play(() => {
    ann = busy_morning().ann
    set_clock(ann, 181)
    expect ann.post_call(Server.sheets.get(nine)).contains(`"is_unlogged":false,"is_overdue":true`)
    offers = Server.lists.copy_openings(item_named(ann, "Quiz").id, none)
    expect ann.post_call(offers).contains(`"is_overdue":false`)
  })
}
