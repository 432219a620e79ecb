// How the log compares each line with the length that it should have run.
import test_tabs { css }
import server/scenarios { TestClient, kill, start }
import ./fixtures { add_item, correct_line, empty_morning, log_lengths, nine, piece }
import ./main { play }

with scenarios, test_tabs

fn outcomes(client: TestClient) -> List<Text> {
  tab = client.open_tab("/hours/{nine}")
  marks = tab.texts(css(".outcome"))
  tab.close()
  marks
}

test "a live item that was cued short is compared with its short version" {
  play(() => {
    crew = empty_morning()
    add_item(crew.ann, nine, piece("Mayor", :live, :high, "20:00", "10:00"))
    add_item(crew.bo, nine, piece("Choir", :recording, :normal, "47:00"))
    log_lengths(crew.pat, ["3:00", "12:00"])
    expect outcomes(crew.ann) == ["2:00 over"]

    kill()
    start([])
    correct_line(crew.pat, 1, "12:00", "9:00")
    expect outcomes(crew.ann) == ["1:00 under"]
    correct_line(crew.pat, 1, "9:00", "10:00")
    expect outcomes(crew.ann) == ["Short version"]
    correct_line(crew.pat, 1, "10:00", "20:00")
    expect outcomes(crew.ann) == ["10:00 over"]
  })
}

test "one that was cued in full is under, even at the length of its short version" {
  (ran, mark) = each(("12:00", "8:00 under"), ("10:00", "10:00 under"))
  play(() => {
    crew = empty_morning()
    add_item(crew.ann, nine, piece("Mayor", :live, :high, "20:00", "10:00"))
    log_lengths(crew.pat, ["3:00", ran])
    expect outcomes(crew.ann) == [mark]
  })
}
