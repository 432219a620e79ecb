import test_tabs { css }
import server/scenarios { TestClient }
import ./fixtures { march, morning_show }
import ./main { play }
import ./people { invited }
import ./schedule

with scenarios

fn starts_on(client: TestClient, day: Int) -> List<Int> {
  client.send(Server.schedule.day(march(day))).hours.map(hour => hour.when.of_day)
}

test "a presenter schedules a show that runs past midnight" with test_tabs {
  play(() => {
    tab = invited("pat", :presenter).0.open_tab("/")
    tab.click("Schedule a show")
    tab.type("Show", "Night Owls")
    tab.type("Starts", "08:00")
    tab.type("Hours", "3")
    tab.click("Add to the schedule")
    expect tab.is_visible("That hour is already over.")

    tab.type("Starts", "22:00")
    tab.type("Repeat", "Every week")
    tab.type("Until", "2027-03-08")
    tab.click("Add to the schedule")
    expect tab.texts(css("main li time")) == ["22:00", "23:00"]
    tab.click("Next day")
    expect tab.texts(css("main li time")) == ["00:00"]
    tab.visit("/?date=2027-03-08")
    expect tab.texts(css("main li time")) == ["22:00", "23:00"]
  })
}

test "a show repeats on just the days that were asked for" {
  booking = Booking { date: march(4), starts: 7, until: march(11) }
  expect booking.dates() == [march(4)]
  expect Booking { ..booking, repeat: :weekdays }.dates().map(it => it.day) == [4, 5, 8, 9, 10, 11]
  expect Booking { ..booking, repeat: :weekly }.dates() == [march(4), march(11)]
  expect Booking { ..booking, repeat: :daily }.dates().size == 8
  expect Booking { ..booking, repeat: :daily, until: each(none, some(march(3))) }.dates() fails _
}

test "a booking that clashes anywhere is refused whole" {
  play(() => {
    (pat, pat_id) = invited("pat", :presenter)
    pat.send(Server.shows.add(morning_show(pat_id), Booking { date: march(2), starts: 8 }))
    longer = Booking { date: march(2), starts: 6, hour_count: 3 }
    expect pat.send(Server.shows.add(morning_show(pat_id), longer)) fails e
      and e.message == "There's already a show at 08:00 on 2027-03-02."
    expect starts_on(pat, 2) == [8]
  })
}

test "a producer can't schedule a show, or be given one" with test_tabs {
  play(() => {
    ((pat, pat_id), (ann, ann_id)) = (invited("pat", :presenter), invited("ann"))
    booking = Booking { date: march(2), starts: 8 }
    expect not ann.open_tab("/").is_visible("Schedule a show")
    expect ann.send(Server.shows.add(morning_show(pat_id), booking)) fails e
      and e.kind is :forbidden
    expect pat.send(Server.shows.add(morning_show(ann_id), booking)) fails e
      and e.message == "Choose one of the station's presenters."
  })
}
