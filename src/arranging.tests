import test_tabs { css, wait }
import server/scenarios
import ./fixtures {
  busy_morning, choose, drop_by_hand, item_named, lines_of, log_lengths, move_by_keys, nine,
  put_back, rows, ten,
}
import ./main { play }
import ./people { invited }

with scenarios

test "the presenter reorders what's still to come" {
  play(() => {
    pat = busy_morning().pat
    [mayor, choir, floods] =
      ["Mayor", "Choir", "Floods"].map(it => item_named(pat, it).id) else never
    pat.send(Server.arranging.reorder(nine, floods, mayor))
    log_lengths(pat, ["3:00", "10:00"])
    pat.send(Server.arranging.reorder(nine, choir, none))
    expect lines_of(pat)[1..5]
      == ["3:00 Floods 10:00", "13:00 Mayor 20:00", "33:00 Quiz 10:00", "43:00 Choir 15:00"]
    expect pat.send(Server.arranging.reorder(nine, each(floods, mayor), none)) fails e
      and e.message == "That item has already gone on air."
  })
}

test "a screen that's out of date can't put an item before one that has since aired" {
  play(() => {
    pat = busy_morning().pat
    late = Server.arranging.reorder(nine, item_named(pat, "Floods").id, item_named(pat, "Mayor").id)
    log_lengths(pat, ["3:00", "20:00"])
    expect pat.send(late) fails e and e.message == "The order has just changed. Try again."
  })
}

test "an item that's dropped by hand stays out until it's put back" {
  play(() => {
    pat = busy_morning().pat
    drop_by_hand(pat, "Mayor")
    log_lengths(pat, ["3:00"])
    expect item_named(pat, "Mayor").status is :pulled and item_named(pat, "Choir").status is :on_air
    put_back(pat, "Mayor")
    expect lines_of(pat)[2] == "18:00 Mayor 20:00"
  })
}

test "nobody else arranges the hour, even for their own item" {
  play(() => {
    crew = busy_morning()
    mayor = item_named(crew.ann, "Mayor").id
    for other in [crew.ann, invited("sam", :presenter).0] {
      expect other.send(Server.arranging.reorder(nine, mayor, none)) fails e
        and e.kind is :forbidden
      expect drop_by_hand(other, "Mayor") fails e and e.kind is :forbidden
    }

    expect crew.pat.send(Server.arranging.set_pulled(ten, mayor, true)) fails e
      and e.message.contains("another hour")
  })
}

test "the presenter rearranges the hour from its screen" with test_tabs {
  play(() => {
    pat = busy_morning().pat
    log_lengths(pat, ["3:00"])
    tab = pat.open_tab("/hours/{nine}")
    move_by_keys(tab, "Floods", ["up"])
    expect rows(tab)[3..5] == ["09:38:00 Floods 10:00", "09:48:00 Quiz 10:00"]

    choose(tab, "Choir", "Drop from this hour")
    expect tab.is_visible("Dropped by presenter")
    choose(tab, "Quiz", "Play instead · 8:00")
    tab.click("Play it")
    choose(tab, "Choir", "Put it back")
    expect rows(tab)[1..4] == ["09:03:00 Quiz 8:00", "09:11:00 Mayor 20:00", "09:31:00 Choir 15:00"]
  })
}
