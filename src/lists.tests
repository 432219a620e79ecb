import calls { Seen }
import test_tabs { css }
import server/scenarios { becomes_true, wait }
import ./fixtures {
  Crew, add_item, busy_morning, details_edit, drop_by_hand, eleven, item_named, lines_of,
  log_lengths, nine, piece, ten,
}
import ./items
import ./main { play }

with scenarios

// The interview overruns, which drops Ann's quiz.
fn after_overrun() -> Crew {
  crew = busy_morning()
  log_lengths(crew.pat, ["3:00", "30:00"])
  crew
}

test "a producer hears of a drop, and places the item where it fits" with test_tabs {
  play(() => {
    crew = busy_morning()
    add_item(crew.bo, ten, piece("Drama", :recording, :high, "50:00"))
    add_item(crew.bo, eleven, piece("Debate", :live, :high, "48:00"))
    tab = crew.ann.open_tab("/dropped")
    expect tab.is_visible("Nothing is waiting for a new hour.")
      and tab.count(css("nav .badge")) == 0

    log_lengths(crew.pat, ["3:00", "40:00"])
    expect becomes_true(5s, () => tab.texts(css("nav .badge")) == ["1"])
    wait(2s)
    expect tab.texts(css("tbody strong")) == ["Quiz", "Choir"]
      and not tab.is_visible("Place Choir later")

    tab.click("Place Quiz later")
    expect tab.texts(css(".openings small")) == [
      "Doesn't fit, so it would be dropped.",
      "Fits as its short version. Leaves 1:00 of filler.",
    ]
    tab.type("Skip ahead to", "2027-03-02")
    expect tab.count(css(".openings li")) == 0
    tab.type("Skip ahead to", "2027-03-01")
    tab.click("Place at Mar 1, 11:00")
    expect tab.texts(css("tbody strong")) == ["Choir"] and tab.count(css("nav .badge")) == 0
    expect tab.is_visible("“Quiz” has moved to Mar 1, 11:00.")
    expect lines_of(crew.ann, eleven)[2] == "51:00 Quiz 8:00"

    tab.click("My items")
    expect tab.texts(css("tbody strong, tbody a, tbody .badge"))
      == ["Quiz", "Mar 1, 11:00", "Shortened", "Mayor", "Mar 1, 09:00", "Aired"]
  })
}

test "only its producer moves an item, and only to a later hour that isn't over" {
  play(() => {
    crew = after_overrun()
    (ann, quiz) = (crew.ann, Seen.of(item_named(crew.ann, "Quiz").placed()))
    expect crew.pat.send(Server.items.move(quiz, ten)) fails e and e.kind is :forbidden
    expect ann.send(Server.items.move(quiz, nine)) fails e
      and e.message == "An item can only move to a later hour."
    expect ann.send(Server.items.move(quiz, ten + 1)) fails e and e.kind is :not_found
    expect ann.send(Server.items.move(Seen.of(item_named(ann, "Mayor").placed()), ten)) fails e
      and e.message == "That item has already aired."

    wait(2h)
    expect ann.send(Server.lists.openings(quiz.value.id, none)).map(it => it.when.id) == [eleven]
    expect ann.send(Server.items.move(quiz, ten)) fails e
      and e.message.starts_with("That hour is over.")
    change = details_edit(quiz.value.details, piece("Quiz", :live, :essential, "1:00"))
    expect ann.send(Server.items.update(quiz.value.id, change)) fails e
      and e.message.starts_with("Its hour is over.")
    ann.send(Server.items.move(quiz, eleven))
    expect item_named(ann, "Quiz", eleven).status is :planned
  })
}

test "an item that has come back isn't moved by someone who still thinks it's dropped" {
  play(() => {
    crew = after_overrun()
    quiz = Seen.of(item_named(crew.ann, "Quiz").placed())
    crew.bo.send(Server.items.withdraw(Seen.of(item_named(crew.bo, "Floods").placed())))
    expect crew.ann.send(Server.items.move(quiz, ten)) fails e and e.code == "changed_elsewhere"
  })
}

test "after a week a dropped item is still listed for its producer, and for nobody else" {
  play(() => {
    crew = after_overrun()
    wait(167h)
    expect crew.bo.send(Server.lists.dropped()).size == 1
    wait(2h)
    expect crew.bo.send(Server.lists.dropped()).is_empty()
    expect crew.ann.send(Server.lists.dropped()).map(it => it.details.title) == ["Quiz"]
    expect crew.ann.send(Server.lists.mine()).map(it => it.details.title) == ["Quiz"]
    expect crew.ann.send(Server.lists.my_dropped_count()) == 1
  })
}

test "an opening leaves out what was dropped by hand, and closes when it's too late" {
  play(() => {
    crew = after_overrun()
    add_item(crew.bo, ten, piece("Drama", :recording, :high, "50:00"))
    drop_by_hand(crew.pat, "Drama", ten)
    asking = Server.lists.openings(item_named(crew.ann, "Quiz").id, none)

    wait(1h + 51m)
    fit = crew.ann.send(asking)[0].fit
    expect fit.status is :planned and fit.others.summary() == "Leaves 47:00 of filler."
    expect fit.is_locked
    expect crew.ann.send(asking).map(it => it.when.id) == [ten, eleven]
    wait(2m)
    expect crew.ann.send(asking).map(it => it.when.id) == [eleven]
  })
}
