import test_tabs { css }
import time
import server/scenarios { TestClient, wait }
import ./account { signed_in }
import ./fixtures { empty_morning, march, morning_show, nine }
import ./main { play }
import ./people { invited }
import ./schedule
import ./shows { Booking, Repeat }

with scenarios

fn set_zone(client: TestClient, zone: Str) {
  was = Settings { name: "Airtime", zone: "UTC" }
  _ = client.send(Server.station.update(Edit.of(was, Settings { ..was, zone })))
}

test "a manager names the station, and its hours follow its zone" with test_tabs {
  play(() => {
    _ = empty_morning()
    tab = signed_in("admin").open_tab("/station")
    tab.type("Name", "Harbor FM")
    tab.type("Time zone", "new york")
    tab.click("America/New York")
    tab.click("Save")
    tab.click("Harbor FM")
    expect tab.texts(css("main li time")) == ["04:00", "05:00", "06:00"]
  })
}

test "a zone is refused if it's unknown, or would take the news off the hour" {
  play(() => {
    (pat, manager) = (empty_morning().pat, signed_in("admin"))
    expect set_zone(pat, "Asia/Tokyo") fails e and e.kind is :forbidden
    expect set_zone(manager, "Mars/Olympus") fails e and e.message.contains("from the list")
    expect set_zone(manager, "Asia/Kolkata") fails e and e.message.contains("on the hour")
  })
}

test "an hour that's over is shown at its true time in a zone that's half an hour out"
    with test_tabs {
  play(() => {
    pat = empty_morning().pat
    wait(3h)
    set_zone(signed_in("admin"), "Asia/Kolkata")
    tab = pat.open_tab("/hours/{nine}")
    expect tab.texts(css("h1, .line time"))
      == ["14:30 Morning Mix", "14:30:00", "14:33:00", "15:30:00"]
  })
}

test "a show keeps to its clock times on the nights that the clocks change" {
  play(() => {
    set_zone(signed_in("admin"), "Europe/London")
    (pat, pat_id) = invited("pat", :presenter)
    autumn = time.Date.of(2027, 10, 31) else never
    nights: List<(time.Date, List<Int>)> = [(march(28), [0, 2]), (autumn, [0, 1, 1, 2])]
    for (date, expected) in nights {
      pat.send(Server.shows.add(morning_show(pat_id), Booking { date, starts: 0, hour_count: 3 }))
      expect pat.send(Server.schedule.day(date)).hours.map(it => Int(it.when.of_day)) == expected
    }
  })
}

test "a daily show doesn't miss the day when the clocks move by half an hour" {
  play(() => {
    set_zone(signed_in("admin"), "Australia/Lord_Howe")
    (pat, pat_id) = invited("pat", :presenter)
    days = [3, 4, 5].map(day => time.Date.of(2027, 4, day) else never)
    booking = Booking { date: days[0], starts: 9, repeat: :daily, until: days[2] }
    pat.send(Server.shows.add(morning_show(pat_id), booking))
    expect days.map(day => pat.send(Server.schedule.day(day)).hours.size) == [1, 1, 1]
  })
}

type DaysAhead = Int where 728 <= it <= 732

// These zones keep the same distance from UTC all year, and are never both on its date.
test "a booking is accepted just if it's within 730 days of the station's own date" (
  hours_later: time.Hour,
  first: DaysAhead,
  last: DaysAhead,
  repeat: Repeat,
) {
  set_time_limit(5m)
  (zone, offset) = each(("Pacific/Kiritimati", 14), ("Pacific/Pago_Pago", -11))
  play(() => {
    set_zone(signed_in("admin"), zone)
    (pat, pat_id) = invited("pat", :presenter)
    wait(1h * hours_later)
    today = march(1).plus_days((9 + Int(hours_later) + offset).floor_div(24)) else never

    // A show that repeats begins a week earlier. One that doesn't has no use for `until`.
    date = today.plus_days(if repeat is :once { first } else { first - 7 }) else never
    booking = Booking { date, starts: 23, hour_count: 2, repeat, until: today.plus_days(last) }
    adding = Server.shows.add(morning_show(pat_id), booking)
    if (if repeat is :once { first } else { last }) <= 730 {
      pat.send(adding)
    } else {
      expect pat.send(adding) fails e and e.message.ends_with("{today.plus_days(730) else never}.")
    }
  })
}

test "the largest booking, round the clock for a year, doesn't clash with itself" {
  set_time_limit(2m)
  play(() => {
    set_zone(signed_in("admin"), "America/New_York")
    (pat, pat_id) = invited("pat", :presenter)
    booking = Booking {
      date: march(2),
      starts: 6,
      hour_count: 24,
      repeat: :daily,
      until: march(2).plus_days(366),
    }

    pat.send(Server.shows.add(morning_show(pat_id), booking))
    expect [13, 14, 15].map(day => pat.send(Server.schedule.day(march(day))).hours.size)
      == [24, 23, 24]
  })
}
