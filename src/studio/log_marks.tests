// How the log compares each line with the length that it should have run.
import test_tabs { css }
import server/scenarios { TestClient, kill, start }
import ../../share/details { Kind }
import ../../share/length { minutes }
import ../fixtures {
  Crew, add_item, busy_morning, correct_line, empty_morning, item_named, lines_of, log_lengths,
  nine, piece, put_back, rows, set_clock, skipping, swap,
}
import ../main { play }

with scenarios, test_tabs

fn outcomes(client: TestClient) -> List<Text> {
  tab = client.open_tab("/hours/{nine}")
  marks = tab.texts(css(".outcome"))
  tab.close()
  marks
}

test "the log shows what ran over and under, and the presenter can correct it" {
  play(() => {
    crew = busy_morning()
    log_lengths(crew.pat, ["2:50", "20:00", "12:00"])
    tab = crew.pat.open_tab("/hours/{nine}")
    tab.click("Correct Mayor")
    tab.type("Length", "21:05")
    tab.click("Save")
    expect tab.texts(css(".outcome")) == ["0:10 under", "1:05 over", "Short version"]
    expect rows(tab)[2] == "09:23:55 Choir 12:00"
    expect not crew.ann.open_tab("/hours/{nine}").is_visible("Correct Mayor")
  })
}

test "a live item that was cued short is compared with its short version" {
  play(() => {
    crew = empty_morning()
    add_item(crew.ann, nine, piece("Mayor", :live, :high, "20:00", "10:00"))
    add_item(crew.bo, nine, piece("Choir", :recording, :normal, "47:00"))
    log_lengths(crew.pat, ["3:00", "12:00"])
    expect outcomes(crew.ann) == ["2:00 over"]

    kill()
    start([])
    correct_line(crew.pat, 1, "12:00", "9:00")
    expect outcomes(crew.ann) == ["1:00 under"]
    correct_line(crew.pat, 1, "9:00", "10:00")
    expect outcomes(crew.ann) == ["Short version"]
    correct_line(crew.pat, 1, "10:00", "20:00")
    expect outcomes(crew.ann) == ["10:00 over"]
  })
}

test "one that was cued in full is under, even at the length of its short version" {
  (ran, mark) = each(("12:00", "8:00 under"), ("10:00", "10:00 under"))
  play(() => {
    crew = empty_morning()
    add_item(crew.ann, nine, piece("Mayor", :live, :high, "20:00", "10:00"))
    log_lengths(crew.pat, ["3:00", ran])
    expect outcomes(crew.ann) == [mark]
  })
}

test "one that was skipped and put back is compared with the version that it was last cued as" {
  play(() => {
    Crew { pat, ann, .. } = empty_morning()
    add_item(ann, nine, piece("Mayor", :live, :high, "20:00", "10:00"))
    add_item(ann, nine, piece("Choir", :recording, :normal, "37:00"))
    set_clock(pat, 3 * 60)
    log_lengths(pat, ["3:00"])
    expect lines_of(pat)[1] == "3:00 Mayor 20:00"
    pat.send(skipping(pat))
    put_back(pat, "Mayor")
    correct_line(pat, 0, "3:00", "4:00")

    set_clock(pat, 53 * 60)
    log_lengths(pat, ["37:00"])
    expect lines_of(pat)[2] == "41:00 Mayor 10:00"
    log_lengths(pat, ["12:00"])
    expect outcomes(ann) == ["1:00 over", "2:00 over"]
  })
}

type FewMinutes = Int where 1 <= it <= 5

// The presenter puts an item on by hand, whatever the plan had, and may correct its length later.
data Airing {
  kind: Kind,
  short: FewMinutes,
  is_cued_short: Bool,
  ran: FewMinutes,
  corrected: FewMinutes?,
}

// The full version is a minute longer than the short, and a recording can only run as one of them.
fn Airing.as_run(self, long: FewMinutes) -> Int {
  60 * (if @kind is :live { long } else { @short + long % 2 })
}

test "each line's mark says how it ran against what went on air" (
  drawn: (Airing, Airing, Airing, Airing),
) {
  set_time_limit(5m)
  play(() => {
    pat = empty_morning().pat
    log_lengths(pat, ["3:00"])
    var expected = List<Text>()
    for i, airing in [drawn.0, drawn.1, drawn.2, drawn.3] {
      (short, full) = (airing.short * 60, airing.short * 60 + 60)
      cued = if airing.is_cued_short { short } else { full }
      (first, last) = (airing.as_run(airing.ran), airing.as_run(airing.corrected else airing.ran))

      add_item(pat, nine, piece("Item {i}", airing.kind, :low, minutes(full), minutes(short)))
      swap(pat, :item(item_named(pat, "Item {i}").id), cued)
      log_lengths(pat, [minutes(first)])
      correct_line(pat, i + 1, minutes(first), minutes(last))

      due = if airing.kind is :live { cued } else { last }
      if last > due { expected.push("{minutes(last - due)} over") }
      if last < due { expected.push("{minutes(due - last)} under") }
      if last == due == short { expected.push("Short version") }
    }

    expect outcomes(pat) == expected
  })
}
