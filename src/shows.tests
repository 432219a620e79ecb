import test_tabs { css }
import server/scenarios { TestClient, move_clock }
import ./fixtures {
  add_item, empty_morning, length, log_lengths, march, morning_show, nine, piece, rows, sheet_of,
  ten,
}
import ./main { play }
import ./people { invited }
import ./schedule

with scenarios

fn starts_on(client: TestClient, day: Int) -> List<Int> {
  client.send(Server.schedule.day(march(day))).hours.map(hour => hour.when.of_day)
}

test "a presenter schedules a show that runs past midnight" with test_tabs {
  play(() => {
    tab = invited("pat", :presenter).0.open_tab("/")
    tab.click("Schedule a show")
    tab.type("Show", "Night Owls")
    tab.type("Starts", "08:00")
    tab.type("Hours", "3")
    tab.click("Add to the schedule")
    expect tab.is_visible("That hour is already over.")

    tab.type("Starts", "22:00")
    tab.type("Repeat", "Every week")
    tab.type("Until", "2027-03-08")
    tab.click("Add to the schedule")
    expect tab.texts(css("main li time")) == ["22:00", "23:00"]
    tab.click("Next day")
    expect tab.texts(css("main li time")) == ["00:00"]
    tab.type("Day", "2027-03-08")
    tab.press("enter")
    expect tab.texts(css("main li time")) == ["22:00", "23:00"]
  })
}

test "a show repeats on just the days that were asked for" {
  booking = Booking { date: march(4), starts: 7, until: march(11) }
  expect booking.dates() == [march(4)]
  expect Booking { ..booking, repeat: :weekdays }.dates().map(it => it.day) == [4, 5, 8, 9, 10, 11]
  expect Booking { ..booking, repeat: :weekly }.dates() == [march(4), march(11)]
  expect Booking { ..booking, repeat: :daily }.dates().size == 8
  expect Booking { ..booking, repeat: :daily, until: each(none, some(march(3))) }.dates() fails _
}

test "a booking that clashes anywhere is refused whole" {
  play(() => {
    (pat, pat_id) = invited("pat", :presenter)
    pat.send(Server.shows.add(morning_show(pat_id), Booking { date: march(2), starts: 8 }))
    longer = Booking { date: march(2), starts: 6, hour_count: 3 }
    expect pat.send(Server.shows.add(morning_show(pat_id), longer)) fails e
      and e.message == "There's already a show at 08:00 on 2027-03-02."
    expect starts_on(pat, 2) == [8]
  })
}

fn day_of(text: Str) -> time.Date { time.Date.parse(text) else panic("not a day") }

fn hour_count_on(client: TestClient, date: time.Date) -> Int {
  client.send(Server.schedule.day(date)).hours.size
}

test "a booking is refused whole if it begins or ends more than 730 days ahead" {
  play(() => {
    move_clock(-52 * 24h)
    (pat, pat_id) = invited("pat", :presenter)
    expect pat.send(Server.schedule.day(none)).today == day_of("2027-01-08")
    show = morning_show(pat_id)
    pat.send(Server.shows.add(show, Booking { date: day_of("2029-01-07"), starts: 9 }))
    expect hour_count_on(pat, day_of("2029-01-07")) == 1

    refused: List<(Str, Repeat, Str, Str)> = [
      ("2029-01-08", :once, "", "date"),
      ("2028-06-01", :weekly, "2029-01-08", "until"),
      ("2072-01-08", :daily, "2072-06-01", "date"),
      ("2072-01-08", :daily, "2027-06-01", "date"),
      ("2027-01-09", :daily, "2072-06-01", "until"),
    ]

    for (first, repeat, last, field) in refused {
      booking = Booking { date: day_of(first), starts: 9, repeat, until: time.Date.parse(last) }
      expect pat.send(Server.shows.add(show, booking)) fails e
        and e.message == "That's too far ahead. The last day that can be booked is 2029-01-07."
        and e.field == field
      expect hour_count_on(pat, booking.date) == 0
    }
  })
}

test "the form says that a mistyped year is too far ahead" with test_tabs {
  play(() => {
    tab = invited("pat", :presenter).0.open_tab("/")
    tab.click("Schedule a show")
    tab.type("Show", "Night Owls")
    tab.type("Starts", "22:00")
    tab.type("Date", "2072-03-01")
    tab.click("Add to the schedule")
    expect tab.is_visible("That's too far ahead. The last day that can be booked is 2029-02-28.")
  })
}

test "a producer can't schedule a show, or be given one" with test_tabs {
  play(() => {
    ((pat, pat_id), (ann, ann_id)) = (invited("pat", :presenter), invited("ann"))
    booking = Booking { date: march(2), starts: 8 }
    expect not ann.open_tab("/").is_visible("Schedule a show")
    expect ann.send(Server.shows.add(morning_show(pat_id), booking)) fails e
      and e.kind is :forbidden
    expect pat.send(Server.shows.add(morning_show(ann_id), booking)) fails e
      and e.message == "Choose one of the station's presenters."
  })
}

test "a presenter lengthens the news and hands the hour over" with test_tabs {
  play(() => {
    (pat, sam) = (empty_morning().pat, invited("sam", :presenter).0)
    tab = pat.open_tab("/hours/{nine}")
    tab.click("Change this hour")
    tab.click("Edit or hand over")
    tab.type("Presenter", "sam")
    tab.type("Length of the news", "5:30")
    tab.click("Save")
    expect rows(tab) == ["09:00:00 News 5:30", "09:05:30 Filler 54:30"]
    expect not tab.is_visible("Change this hour")

    show = sheet_of(pat).show
    shorter = Server.shows.update(nine, Edit.of(show, Show { ..show, news: length("1:00") }))
    expect pat.send(shorter) fails e and e.kind is :forbidden
    expect pat.send(Server.shows.cancel(nine, Seen.of(show))) fails e and e.kind is :forbidden
    log_lengths(sam, ["5:30"])
    expect sam.send(shorter) fails e and e.message.starts_with("The news has gone out.")
  })
}

test "an empty hour can be canceled" with test_tabs {
  play(() => {
    tab = empty_morning().pat.open_tab("/hours/{ten}")
    tab.click("Change this hour")
    tab.click("Take off the schedule")
    tab.click("Take it off")
    expect tab.texts(css("main li time")) == ["09:00", "11:00"]
  })
}

test "an hour that has items or a log can't" {
  play(() => {
    crew = empty_morning()
    seen = Seen.of(sheet_of(crew.pat).show)
    add_item(crew.ann, ten, piece("Bees", :live, :low, "4:00"))
    log_lengths(crew.pat, ["3:00"])
    expect crew.pat.send(Server.shows.cancel(nine, seen)) fails e
      and e.message.contains("has a log")
    expect crew.pat.send(Server.shows.cancel(ten, seen)) fails e and e.message.contains("has items")
  })
}
