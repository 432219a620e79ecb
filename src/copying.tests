// Copying an item to a later hour.
import calls { Seen }
import tasks
import server/scenarios { TestClient, kill, start }
import ../share/details { ItemForm }
import ../share/hours { Show }
import ../share/hours { HourId }
import ./account { joined, signed_in }
import ./fixtures {
  add_item, copy_item, details_edit, drop_by_hand, edit_item, eleven, hand_over, item_named,
  lines_of, log_lengths, move_to_ten, nine, piece, repeating_morning, set_clock, sheet_of, ten,
  travel_cue, wait_until, withdraw,
}
import ./items
import ./lists
import ./main { play }
import ./people { invited }

with scenarios

const just_travel: List<Text> = [
  "0:00 News 3:00", "3:00 Filler 27:00", "30:00 Travel 2:00", "32:00 Filler 28:00",
]

fn offered(copier: TestClient, title: Str) -> List<HourId> {
  copier.send(Server.lists.copy_openings(item_named(copier, title).id, none)).map(it => it.when.id)
}

test "a copy keeps its fixed start and its note, and is planned like a new item" {
  play(() => {
    crew = repeating_morning()
    before = sheet_of(crew.bo)
    copy_item(crew.bo, "Travel", eleven)
    expect lines_of(crew.bo, eleven) == just_travel and sheet_of(crew.bo) == before
    copied = item_named(crew.bo, "Travel", eleven)
    expect copied.is_mine and copied.note == travel_cue
    expect copied.details == item_named(crew.bo, "Travel").details
    expect copy_item(crew.bo, "Travel", eleven) fails e
      and e.message == "That would overlap “Travel”, which is fixed at 30:00 and runs 2:00."

    copy_item(crew.bo, "Travel", ten)
    expect lines_of(crew.bo, ten) == just_travel
    expect crew.ann.send(Server.lists.dropped()).map(it => (it.details.title, it.is_mine))
      == [("Phone-in", true)]
  })
}

test "a copy belongs to whoever made it, and changes to one of the two never reach the other" {
  play(() => {
    crew = repeating_morning()
    copy_item(crew.ann, "Choir", ten)
    expect lines_of(crew.ann, ten) == ["0:00 News 3:00", "3:00 Phone-in 49:00", "52:00 Choir 8:00"]

    copied = item_named(crew.ann, "Choir", ten)
    retitled = piece("Anthem", :recording, :normal, "10:00", "8:00")
    retitling = Server.items.update(copied.id, details_edit(copied.details, retitled))
    expect crew.bo.send(retitling) fails e and e.kind is :forbidden
    _ = crew.ann.send(retitling)
    expect item_named(crew.bo, "Choir").details == copied.details

    edit_item(crew.bo, "Choir", (edit form) => { form.note = "Fade it in" })
    expect sheet_of(crew.pat, ten).items[1..].map(it => (it.details, it.note)) == [(retitled, "")]
  })
}

test "an item that has aired can be copied, and twice to the same hour" {
  play(() => {
    crew = repeating_morning()
    wait_until(crew.pat, "13:00")
    log_lengths(crew.pat, ["3:00", "10:00"])
    before = sheet_of(crew.pat)
    for _ in 0..2 { copy_item(crew.bo, "Choir", eleven) }
    expect lines_of(crew.bo, eleven)
      == ["0:00 News 3:00", "3:00 Choir 10:00", "13:00 Choir 10:00", "23:00 Filler 37:00"]
    expect sheet_of(crew.bo, eleven).items.map(it => it.status) == [:planned, :planned]
    expect sheet_of(crew.pat) == before and item_named(crew.bo, "Choir").status is :aired
  })
}

test "a copy of a dropped item is planned, and outlasts the original" {
  play(() => {
    crew = repeating_morning()
    drop_by_hand(crew.pat, "Choir")
    copy_item(crew.bo, "Choir", eleven)
    expect crew.bo.send(Server.lists.dropped()).map(it => (it.details.title, it.when.id))
      == [("Choir", nine)]

    withdraw(crew.bo, "Choir")
    expect lines_of(crew.bo, eleven) == ["0:00 News 3:00", "3:00 Choir 10:00", "13:00 Filler 47:00"]
  })
}

test "a locked item can be copied, but only to a later hour that's scheduled" {
  play(() => {
    bo = repeating_morning().bo
    wait_until(bo, "5:00")
    expect move_to_ten(bo, "Choir") fails e and e.message.starts_with("It may have aired.")
    expect offered(bo, "Choir") == [ten, eleven]
    for hour in [ten, eleven] { copy_item(bo, "Choir", hour) }
    expect item_named(bo, "Choir").is_locked_in_live_hour

    for original in [item_named(bo, "Choir"), item_named(bo, "Phone-in", ten)] {
      expect bo.send(Server.items.copy_to(original.id, nine)) fails e
        and e.message == "An item can only be copied to a later hour."
    }

    expect copy_item(bo, "Choir", eleven + 3600) fails e
      and e.message == "That hour isn't on the schedule."
  })
}

test "a copy is refused once its fixed start has passed, it can't finish or the hour is over" {
  play(() => {
    bo = repeating_morning().bo
    set_clock(bo, 3600 + 30 * 60 + 1)
    expect offered(bo, "Travel") == [eleven]
    expect copy_item(bo, "Travel", ten) fails e
      and e.message == "The clock is already past 30:00 in that hour."
    set_clock(bo, 3600 + 52 * 60 + 1)
    expect copy_item(bo, "Choir", ten) fails e
      and e.message == "It's too late for that. The news is in 7:59."
    set_clock(bo, 7200)
    expect offered(bo, "Choir") == [eleven]
    expect copy_item(bo, "Choir", ten) fails e
      and e.message == "That hour is over. Choose a later one."
  })
}

test "a copy can't free an item that may have aired" {
  play(() => {
    bo = repeating_morning().bo
    set_clock(bo, 3600 + 5 * 60)
    expect offered(bo, "Travel") == [eleven]
    expect copy_item(bo, "Travel", ten) fails e and e.message.starts_with("The log is behind")
    expect sheet_of(bo, ten).items.map(it => (it.details.title, it.is_locked_in_live_hour))
      == [("Phone-in", true)]
  })
}

test "a withdrawn item can't be copied, and someone with no role can't copy anything" {
  play(() => {
    crew = repeating_morning()
    copying = Server.items.copy_to(item_named(crew.ann, "Choir").id, eleven)
    expect joined("newcomer").send(copying) fails e and e.kind is :forbidden
    withdraw(crew.bo, "Choir")
    expect crew.ann.send(copying) fails e and e.message == "That item has been withdrawn."
    expect sheet_of(crew.ann, eleven).items.is_empty()
  })
}

test "a copy is of the original as it stands at the press" {
  play(() => {
    crew = repeating_morning()
    id = item_named(crew.pat, "Choir").id
    edited = ItemForm { details: piece("Band", :live, :low, "4:00"), note: "In studio 2" }
    edit_item(crew.bo, "Choir", (edit form) => { form = edited })
    move_to_ten(crew.bo, "Band")
    expect crew.pat.send(Server.items.copy_to(id, ten)) fails e and e.kind is :invalid

    _ = crew.pat.send(Server.items.copy_to(id, eleven))
    expect sheet_of(crew.pat, eleven).items
        .map(it => ItemForm { details: it.details, note: it.note })
      == [edited]
  })
}

type Copier = producer | presenter | manager | other_producer | later_presenter

test "a note is copied only by someone who may read it" {
  who = each(Copier.all)
  play(() => {
    (crew, manager, (sam, sam_id)) =
      (repeating_morning(), signed_in("admin"), invited("sam", :presenter))
    hand_over(manager, eleven, sam_id)
    (copier, note) = match who {
      :producer => (crew.bo, travel_cue)
      :presenter => (crew.pat, travel_cue)
      :manager => (manager, travel_cue)
      :other_producer => (crew.ann, "")
      :later_presenter => (sam, "")
    }

    copy_item(copier, "Travel", eleven)
    expect item_named(crew.bo, "Travel").note == travel_cue
    withdraw(crew.bo, "Travel")
    for reader in [copier, sam, manager] {
      expect item_named(reader, "Travel", eleven).note == note
    }

    if who is not :producer { expect item_named(crew.bo, "Travel", eleven).note == "" }
  })
}

test "of two people who copy a fixed item to one hour at once, just one succeeds" {
  play(() => {
    crew = repeating_morning()
    (copiers, id) = ([crew.ann, crew.bo], item_named(crew.bo, "Travel").id)
    simulate(only: [], () => {
      are_copied = tasks.map_index(2, i => {
        _ = copiers[i].send(Server.items.copy_to(id, eleven)) catch _ { return false }
        true
      })

      expect are_copied.count(it => it) == 1
    })

    kill()
    start([])
    expect lines_of(crew.pat, eleven) == just_travel
  })
}
