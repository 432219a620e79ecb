import test_tabs { css, wait }
import server/scenarios
import ./fixtures {
  add_item, busy_morning, choose, drop_by_hand, item_named, lines_of, log_lengths, move_by_keys,
  nine, piece, put_back, rows, ten,
}
import ./main { play }
import ./people { invited }

with scenarios

test "the presenter reorders what's still to come" {
  play(() => {
    pat = busy_morning().pat
    [mayor, choir, floods] =
      ["Mayor", "Choir", "Floods"].map(it => item_named(pat, it).id) else never
    pat.send(Server.arranging.reorder(nine, floods, mayor))
    log_lengths(pat, ["3:00", "10:00"])
    pat.send(Server.arranging.reorder(nine, choir, none))
    expect lines_of(pat)[1..5]
      == ["3:00 Floods 10:00", "13:00 Mayor 20:00", "33:00 Quiz 10:00", "43:00 Choir 15:00"]
    expect pat.send(Server.arranging.reorder(nine, each(floods, mayor), none)) fails e
      and e.message == "That item has already gone on air."
  })
}

test "a screen that's out of date can't put an item before one that has since aired" {
  play(() => {
    pat = busy_morning().pat
    late = Server.arranging.reorder(nine, item_named(pat, "Floods").id, item_named(pat, "Mayor").id)
    log_lengths(pat, ["3:00", "20:00"])
    expect pat.send(late) fails e and e.message == "The order has just changed. Try again."
  })
}

test "an item that's dropped by hand stays out until it's put back" {
  play(() => {
    pat = busy_morning().pat
    drop_by_hand(pat, "Mayor")
    log_lengths(pat, ["3:00"])
    expect item_named(pat, "Mayor").status is :pulled and item_named(pat, "Choir").status is :on_air
    put_back(pat, "Mayor")
    expect lines_of(pat)[2] == "18:00 Mayor 20:00"
  })
}

test "nobody else arranges the hour, even for their own item" {
  play(() => {
    crew = busy_morning()
    mayor = item_named(crew.ann, "Mayor").id
    for other in [crew.ann, invited("sam", :presenter).0] {
      expect other.send(Server.arranging.reorder(nine, mayor, none)) fails e
        and e.kind is :forbidden
      expect drop_by_hand(other, "Mayor") fails e and e.kind is :forbidden
    }

    expect crew.pat.send(Server.arranging.set_pulled(ten, mayor, true)) fails e
      and e.message.contains("another hour")
  })
}

test "the presenter rearranges the hour from its screen" with test_tabs {
  play(() => {
    pat = busy_morning().pat
    log_lengths(pat, ["3:00"])
    tab = pat.open_tab("/hours/{nine}")
    move_by_keys(tab, "Floods", ["up"])
    expect rows(tab)[3..5] == ["09:38:00 Floods 10:00", "09:48:00 Quiz 10:00"]

    choose(tab, "Choir", "Drop from this hour")
    expect tab.is_visible("Dropped by presenter")
    choose(tab, "Quiz", "Play instead · 8:00")
    tab.click("Play it")
    choose(tab, "Choir", "Put it back")
    expect rows(tab)[1..4] == ["09:03:00 Quiz 8:00", "09:11:00 Mayor 20:00", "09:31:00 Choir 15:00"]
  })
}

test "the log shows what ran over and under, and the presenter can correct it" with test_tabs {
  play(() => {
    crew = busy_morning()
    log_lengths(crew.pat, ["2:50", "20:00", "12:00"])
    tab = crew.pat.open_tab("/hours/{nine}")
    tab.click("Correct Mayor")
    tab.type("Length", "21:05")
    tab.click("Save")
    expect tab.texts(css(".outcome")) == ["0:10 under", "1:05 over", "Short version"]
    expect rows(tab)[2] == "09:23:55 Choir 12:00"
    expect not crew.ann.open_tab("/hours/{nine}").is_visible("Correct Mayor")
  })
}

test "the presenter is offered a live item at either length, and told how long it will get"
    with test_tabs {
  (mayor, version, warning) = each(
    ("49:00", "10:00", " The news will cut it off, so it gets 8:00."),
    ("49:00", "8:00", ""),
    ("49:01", "8:00", " The news will cut it off, so it gets 7:59."),
  )

  play(() => {
    crew = busy_morning()
    add_item(crew.bo, nine, piece("Vet", :live, :low, "10:00", "8:00"))
    drop_by_hand(crew.pat, "Vet")
    log_lengths(crew.pat, ["3:00", mayor])
    tab = crew.pat.open_tab("/hours/{nine}")
    choose(tab, "Vet", "Play instead · {version}")
    expect tab.texts(css("dialog p"))[0].ends_with("hadn't gone out.{warning}")
    tab.click("Play it")
    expect rows(tab)[2..]
      == [if mayor == "49:00" { "09:52:00 Vet 8:00" } else { "09:52:01 Vet 7:59" }]
    expect tab.texts(css(".studio .badge")).has("Short version") == (version == "8:00")
  })
}

test "the presenter is offered only the versions of a recording that end before the news"
    with test_tabs {
  play(() => {
    pat = busy_morning().pat
    log_lengths(pat, ["3:00", "45:00"])
    tab = pat.open_tab("/hours/{nine}")
    tab.click("Actions for Choir")
    expect tab.texts(css("[role=menuitem]"))
      == ["Play instead · 12:00", "Drop from this hour", "Copy to a later hour"]
  })
}
