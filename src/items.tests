import tasks
import test_tabs
import server/scenarios { kill, start }
import ./fixtures {
  add_item, busy_morning, details_edit, empty_morning, item_named, lines_of, log_lengths, nine,
  piece, sheet_of, ten, wait_until,
}
import ./account { signed_in }
import ./main { play }

with scenarios

test "items run in the order that they were added, and an overbooked hour is cut at once" {
  play(() => {
    ann = busy_morning().ann
    expect lines_of(ann) == [
      "0:00 News 3:00", "3:00 Mayor 20:00", "23:00 Choir 15:00", "38:00 Quiz 10:00",
      "48:00 Floods 10:00", "58:00 Filler 2:00",
    ]

    add_item(ann, nine, piece("Sport", :live, :high, "3:00"))
    expect lines_of(ann)[3..]
      == ["38:00 Quiz 8:00", "46:00 Floods 10:00", "56:00 Sport 3:00", "59:00 Filler 1:00"]
    expect item_named(ann, "Quiz").status is :shortened

    ann.send(Server.items.withdraw(Seen.of(item_named(ann, "Sport").placed())))
    expect item_named(ann, "Quiz").status is :planned
  })
}

test "nobody else can edit or withdraw an item, even a manager" {
  play(() => {
    crew = busy_morning()
    for other in [crew.bo, crew.pat, signed_in("admin")] {
      quiz = item_named(other, "Quiz")
      expect not quiz.may_edit and not quiz.may_move
      change = details_edit(quiz.details, piece("Mine", :live, :low, "1:00"))
      expect other.send(Server.items.update(quiz.id, change)) fails e
        and e.message == "Only its own producer can change an item."
      expect other.send(Server.items.withdraw(Seen.of(quiz.placed()))) fails e
        and e.kind is :forbidden
    }
  })
}

test "a screen that's out of date can't overwrite or withdraw an edited item" {
  play(() => {
    ann = busy_morning().ann
    quiz = item_named(ann, "Quiz")
    _ = ann.send(
      Server.items.update(quiz.id, details_edit(quiz.details, piece("Quiz", :live, :low, "1:00")))
    )
    expect ann.send(
      Server.items.update(quiz.id, details_edit(quiz.details, piece("Quiz", :live, :low, "2:00")))
    ) fails e and e.code == "changed_elsewhere"
    expect ann.send(Server.items.withdraw(Seen.of(quiz.placed()))) fails e
      and e.code == "changed_elsewhere"
  })
}

test "of two producers who race for the last half hour, one gets it and the other is dropped" {
  play(() => {
    crew = empty_morning()
    producers = [crew.ann, crew.bo]
    simulate(only: [], () => {
      _ = tasks.map_index(2, i => add_item(producers[i], ten, piece("Long", :live, :high, "30:00")))
    })

    kill()
    start([])
    expect sheet_of(crew.pat, ten).items.map(item => item.status) == [:planned, :dropped]
  })
}

test "an item that could no longer finish is turned away, even if the log is behind"
    with test_tabs {
  play(() => {
    ann = empty_morning().ann
    wait_until(ann, "50:00")
    add_item(ann, nine, piece("Just in time", :live, :low, "30:00", "10:00"))
    reason = "It's too late for that. The news is in 10:00."
    expect add_item(ann, nine, piece("Late", :live, :low, "10:01")) fails e and e.message == reason

    tab = ann.open_tab("/hours/{nine}")
    tab.click("Add an item")
    tab.type("Title", "Late")
    tab.type("Full length", "10:01")
    expect tab.is_visible(reason)
  })
}

test "what's on air can't be cut by a new item, or changed by its producer" {
  play(() => {
    crew = busy_morning()
    mayor = item_named(crew.ann, "Mayor")
    editing = Server.items.update(
      mayor.id,
      details_edit(mayor.details, piece("Mayor", :live, :low, "1:00")),
    )
    log_lengths(crew.pat, ["3:00"])
    add_item(crew.bo, nine, piece("Breaking", :live, :essential, "27:00"))
    expect lines_of(crew.pat)[1..]
      == ["3:00 Mayor 20:00", "23:00 Floods 10:00", "33:00 Breaking 27:00"]
    expect crew.ann.send(editing) fails e and e.message == "That item is on air."

    log_lengths(crew.pat, ["20:00"])
    expect crew.ann.send(editing) fails e and e.message == "That item has already aired."
    expect crew.ann.send(Server.items.withdraw(Seen.of(mayor.placed()))) fails e
      and e.message == "That item has already aired."
  })
}
