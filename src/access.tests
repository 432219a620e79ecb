import calls { Edit, Seen }
import test_tabs { css }
import server/access_test { Customer }
import server/scenarios { TestClient, anonymous, wait }
import server/two_worlds
import ../share/details { ItemForm }
import ./arranging
import ./account { joined, signed_in }
import ./fixtures {
  add_item, details_edit, eleven, empty_morning, ending, hand_over, item_named, length, march,
  morning_show, nine, piece, sheet_of, skipping, swap, ten,
}
import ./main { play }
import ./people { id_of, invited }
import ./shows { Booking }
import ./items
import ./studio
import ./station

// Everyone at the station works on the same running orders, so most routes are shared. This finds
// each export by itself, and fails if a role can use one that isn't listed for it below.
test "each route refuses those whom it isn't for" with scenarios {
  set_time_limit(5m)
  access_test.run(play, set_up_users, [
    :shared("/_calls/account/join"),
    :shared("/_calls/reset/*"),
    :shared("/_calls/schedule/*"),
    :shared("/_calls/shows/presenters"),
    :shared("/_calls/shows/add"),
    :shared_input("/_calls/shows/update", "presenter_id"),
    :shared("/_calls/sheets/*"),
    :shared("/_calls/items/add"),
    :shared("/_calls/items/copy_to"),
    :shared_input("/_calls/items/move", "hour"),
    :shared("/_calls/lists/dropped"),
    :shared("/_calls/lists/openings"),
    :shared("/_calls/lists/copy_openings"),
  ])
}

// This plays a scene twice, changing only a secret, and fails if any route then sends an outsider
// something different.
test "only managers can tell what someone's email address is" with scenarios {
  set_time_limit(5m)
  two_worlds.run(play, worlds => {
    (admin, (bo, _)) = (signed_in("admin"), invited("bo"))
    _ = worlds.secretly_either(
      owner: admin,
      outsiders: [bo, anonymous()],
      () => admin.post_call(Server.people.invite("Ann", "ann@example.com", :producer)),
      () => admin.post_call(Server.people.invite("Ann", "amy@example.com", :producer)),
    )
  })
}

test "an item's note is hidden from other producers and from other hours' presenters"
    with scenarios {
  set_time_limit(5m)
  two_worlds.run(play, worlds => {
    (crew, (sam, _)) = (empty_morning(), invited("sam", :presenter))
    guest = piece("Guest", :live, :high, "5:00")
    _ = worlds.secretly_either(
      owner: crew.ann,
      outsiders: [crew.bo, sam, joined("stranger")],
      () => crew.ann.post_call(Server.items.add(nine, ItemForm {
        details: guest,
        note: "555 0100",
      })),
      () => crew.ann.post_call(Server.items.add(nine, ItemForm {
        details: guest,
        note: "555 0199",
      })),
    )

    // A right guess at the note mustn't be answered differently from a wrong one.
    (shown, guess) = (item_named(crew.bo, "Guest"), ItemForm { details: guest, note: "555 0100" })
    _ = crew.bo.post_call(Server.items.update(shown.id, Edit.of(guess, guess)))

    // A copy is its maker's own, so they could read any note that came with it.
    for copier in [crew.bo, sam] { _ = copier.send(Server.items.copy_to(shown.id, ten)) }
  })
}

type Change = move | handover | presenter_demoted | manager_demoted | producer_demoted

test "a note is hidden from whoever loses the right to it, by a move, a handover or a new role"
    with scenarios {
  set_time_limit(10m)
  change = each(Change.all)
  two_worlds.run(play, worlds => {
    (crew, manager) = (empty_morning(), signed_in("admin"))
    ((sam, sam_id), (max, max_id)) = (invited("sam", :presenter), invited("max", :manager))
    (outsider, reader) = match change {
      :move | :handover => (crew.pat, sam)
      :presenter_demoted => (crew.pat, crew.ann)
      :manager_demoted => (max, crew.ann)
      :producer_demoted => (crew.ann, crew.pat)
    }

    secret = ItemForm { details: piece("Guest", :live, :high, "5:00"), note: "555 0100" }
    _ = worlds.secretly_either(
      owner: reader,
      outsiders: [outsider],
      () => crew.ann.post_call(Server.items.add(nine, secret)),
      () => crew.ann.post_call(Server.items.add(nine, ItemForm { ..secret, note: "" })),
    )

    guest = item_named(crew.bo, "Guest")
    match change {
      :move => {
        hand_over(manager, ten, sam_id)
        crew.ann.send(Server.items.move(Seen.of(guest.placed()), ten))
      }
      :handover => hand_over(manager, nine, sam_id)
      :presenter_demoted => manager.send(Server.people.set_role(id_of(manager, "pat"), :producer))
      :manager_demoted => manager.send(Server.people.set_role(max_id, :presenter))
      :producer_demoted => manager.send(Server.people.set_role(id_of(manager, "ann"), :waiting))
    }

    // The test can't make these up by itself.
    _ = outsider.post_call(Server.items.update(guest.id, Edit.of(secret, secret)))
    _ = outsider.post_call(Server.items.copy_to(guest.id, eleven))
    _ = outsider.post_call(Server.items.move(Seen.of(guest.placed()), eleven))
    _ = outsider.post_call(Server.items.withdraw(Seen.of(guest.placed())))
  })
}

test "a screen that's open stops following a note when its presenter loses the hour or the role"
    with scenarios, test_tabs {
  is_demoted = each(true, false)
  play(() => {
    (crew, manager) = (empty_morning(), signed_in("admin"))
    first = ItemForm { details: piece("Guest", :live, :high, "5:00"), note: "On line 2" }
    id = crew.ann.send(Server.items.add(nine, first))
    tab = crew.pat.open_tab("/hours/{nine}")
    expect tab.texts(css(".note")) == ["On line 2"]

    if is_demoted {
      manager.send(Server.people.set_role(id_of(manager, "pat"), :producer))
    } else {
      hand_over(crew.pat, nine, invited("sam", :presenter).1)
    }

    _ = crew.ann.send(Server.items.update(id, Edit.of(first, ItemForm {
      ..first,
      note: "On line 7",
    })))

    wait(10s)
    expect tab.is_visible("Guest") and tab.count(css(".note")) == 0
    expect not tab.received_text().contains("On line 7")
  })
}

// What a newcomer may use comes after `except`, so a route that's added later is refused too.
const not_for_newcomers = """
  /_calls/* except /_calls/account/* /_calls/reset/* /_calls/session /_calls/sign_out
  """

// This is called for each of two users, on one server.
fn set_up_users(name: Str) -> Customer {
  (newcomer, signed_out, manager) = (joined("new-{name}"), joined("old-{name}"), signed_in("admin"))
  expect signed_out.post("/_calls/sign_out", "").status() == 204
  ((user, user_id), (leaver, leaver_id)) =
    (invited(name, :presenter), invited("left-{name}", :manager))
  use_the_station(user, user_id, name)
  saved = manager.send(Server.station.settings())
  _ = manager.send(Server.station.update(Edit.of(saved, saved)))
  Customer {
    people: [user],
    staff: [copy manager],
    staff_only: ["/_calls/people/*", "/_calls/station/*"],
    refused: [(signed_out, "/_calls/account/me"), (newcomer, not_for_newcomers)],
    leavers: [(leaver, manager.new_call(Server.people.set_disabled(leaver_id, true)))],
  }
}

// Makes the calls that the test can't make up by itself.
fn use_the_station(user: TestClient, user_id: Str, name: Str) {
  (hour, starts) = if name == access_test.names[0] { (nine, 9) } else { (ten, 10) }
  user.send(Server.shows.add(morning_show(user_id), Booking {
    date: march(1),
    starts,
    repeat: :daily,
    until: march(3),
  }))

  show = morning_show(user_id)
  _ = user.send(Server.shows.update(hour, Edit.of(show, show)))
  user.send(Server.shows.cancel(hour + 48 * 3600, Seen.of(show)))
  for title in ["{name} stays", "{name} goes", "{name} moves"] {
    add_item(user, hour, piece(title, :live, :low, "5:00"))
  }

  kept = item_named(user, "{name} stays", hour)
  _ = user.send(Server.items.update(kept.id, details_edit(kept.details, kept.details)))
  user.send(Server.items.withdraw(Seen.of(item_named(user, "{name} goes", hour).placed())))
  moved = item_named(user, "{name} moves", hour)
  user.send(Server.items.move(Seen.of(moved.placed()), hour + 24 * 3600))
  _ = user.send(Server.items.copy_to(kept.id, hour + 24 * 3600))
  user.send(Server.arranging.reorder(hour, kept.id, none))
  user.send(Server.arranging.set_pulled(hour, kept.id, false))
  if hour == ten { wait(1h) }
  user.send(ending(user, "3:00", hour))
  _ = user.send(Server.studio.correct(hour, 0, Edit.of(length("3:00"), length("3:00"))))
  user.send(skipping(user, hour))
  add_item(user, hour, piece("{name} is late", :live, :low, "5:00"))
  swap(user, :item(item_named(user, "{name} is late", hour).id), 300, hour)
  user.send(Server.studio.skip_after_filler(Seen.of(sheet_of(user, hour).cue)))
  swap(user, :filler, hour: hour)
}
