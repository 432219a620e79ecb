// How an hour goes out around its fixed items.
import server/scenarios { TestClient }
import ../share/log { open_filler }
import ./fixtures {
  add_item, drop_by_hand, item_named, lines_of, log_lengths, move_to_ten, nine, set_clock, sheet_of,
  spot, starts, ten, travel_morning,
}
import ./main { play }

with scenarios

fn cuts(client: TestClient) -> List<Text> {
  sheet_of(client).items
    .filter(item => item.status is :shortened | :dropped)
    .map(item => "{item.details.title} {item.status.name}")
}

const from_travel_on = "Travel 30:00, Phone-in 32:00, Quiz 52:00, Filler 58:00"

test "filler covers the gap before a fixed item" {
  play(() => {
    pat = travel_morning().pat
    expect starts(pat)
      == "News 0:00, Mayor 3:00, Choir 18:00, Song 28:00, Filler 29:30, {from_travel_on}"
    expect cuts(pat) == []
  })
}

test "an overrun moves an item to after the fixed one, or shortens it to stay before" {
  play(() => {
    pat = travel_morning().pat
    log_lengths(pat, ["3:00", "17:00"])
    expect starts(pat)
      == "Choir 20:00, Travel 30:00, Song 32:00, Phone-in 33:30, Quiz 53:30, Filler 59:30"
    expect sheet_of(pat).cue.on_air.seconds == 600
  })

  play(() => {
    pat = travel_morning().pat
    log_lengths(pat, ["3:00", "17:01"])
    expect starts(pat) == "Choir 20:01, Song 28:01, Filler 29:31, {from_travel_on}"
    expect sheet_of(pat).cue.on_air.seconds == 480
  })
}

test "an overrun past a fixed start is logged as it ran, and the fixed item follows at once" {
  play(() => {
    pat = travel_morning().pat
    set_clock(pat, 31 * 60)
    log_lengths(pat, ["3:00", "28:00"])
    expect starts(pat) == "Travel 31:00, Song 33:00, Phone-in 34:30, Filler 54:30"
    expect item_named(pat, "Travel").status is :on_air
    expect cuts(pat) == ["Choir dropped", "Quiz dropped"]
  })
}

test "logging puts filler on air until a fixed start, as often as it's ended early" {
  play(() => {
    pat = travel_morning().pat
    set_clock(pat, 29 * 60 + 30)
    log_lengths(pat, ["3:00", "15:00", "10:00", "1:30"])
    expect starts(pat) == "Filler 29:30, {from_travel_on}"

    set_clock(pat, 29 * 60 + 40)
    log_lengths(pat, ["0:10"])
    expect starts(pat) == "Filler 29:40, {from_travel_on}"
      and sheet_of(pat).cue.on_air == open_filler
  })
}

test "a fixed item that's dropped by hand leaves no gap, and has its time in a later hour" {
  play(() => {
    crew = travel_morning()
    drop_by_hand(crew.pat, "Travel")
    expect lines_of(crew.pat)[4] == "29:30 Phone-in 20:00"
    move_to_ten(crew.bo, "Travel")
    expect lines_of(crew.bo, ten)
      == ["0:00 News 3:00", "3:00 Filler 27:00", "30:00 Travel 2:00", "32:00 Filler 28:00"]
  })
}

test "of two late fixed items, the later one gives way to the news" {
  (mayor, expected, kept) = each(
    ("54:30", "Spot 57:30, Travel 58:00", "Travel"),
    ("54:31", "Spot 57:31, Song 58:01, Filler 59:31", "Song"),
  )

  play(() => {
    crew = travel_morning()
    add_item(crew.ann, nine, spot("29:30"))
    set_clock(crew.pat, 57 * 60 + 31)
    log_lengths(crew.pat, ["3:00", mayor])
    expect starts(crew.pat) == expected and item_named(crew.pat, "Spot").status is :on_air
    expect cuts(crew.pat)
      == ["Choir", "Song", "Phone-in", "Quiz", "Travel"]
        .filter(it => it != kept)
        .map(it => "{it} dropped")
  })
}
