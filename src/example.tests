// The example in README.md, step by step.
import test_tabs { BrowserTab, css }
import server/scenarios { wait }
import ./account { signed_in }
import ./fixtures { log_typed, rows, set_clock }
import ./main { play }

with scenarios, test_tabs

fn add_on_page(tab: BrowserTab, title: Str, kind: Str, priority: Str, full: Str, short: Str = "") {
  tab.click("Add an item")
  tab.type("Title", title)
  tab.type("Kind", kind)
  tab.type("Priority", priority)
  tab.type("Full length", full)
  tab.type("Short version", short)
  tab.click("Add to the hour")
}

// The last three are what its command prints at that time, which is in seconds past 09:00 UTC.
test "the example works at any time of day, with a quarter of an hour to add its items" {
  set_time_limit(3m)
  (clock, delay, zone, date, hour) = each(
    (29 * 60 + 59, 14m + 30s, "UTC", "2027-03-01", "09"),
    (30 * 60, 0s, "Asia/Kolkata", "2027-03-01", "15"),
    (15 * 3600 - 1, 14m + 30s, "Asia/Kolkata", "2027-03-02", "05"),
    (15 * 3600, 0s, "UTC", "2027-03-02", "00"),
  )

  play(() => {
    manager = signed_in("admin")
    set_clock(manager, clock)
    tab = manager.open_tab("/")
    if zone != "UTC" {
      tab.click("Station")
      tab.type("Time zone", zone)
      tab.click(css("[role=option]", text: zone))
      tab.click("Save")
      tab.click("Schedule")
    }

    tab.click("Schedule a show")
    tab.type("Show", "Morning Mix")
    tab.type("Date", date)
    tab.type("Starts", "{hour}:00")
    tab.click("Add to the schedule")
    tab.click(css("a.hour"))

    wait(delay)
    add_on_page(tab, "Mayor", "Live", "High", "15:00")
    add_on_page(tab, "Floods", "Live", "Essential", "15:00")
    add_on_page(tab, "Choir", "Recording", "Normal", "15:00", "12:00")
    add_on_page(tab, "Quiz", "Recording", "Low", "10:00")
    expect rows(tab)[4..] == ["{hour}:48:00 Quiz 10:00", "{hour}:58:00 Filler 2:00"]

    for ran in ["3:00", "29:00"] {
      wait(1s)
      log_typed(tab, ran)
      if tab.is_visible("Log it early") { tab.click("Log it early") }
    }

    expect rows(tab) == [
      "{hour}:00:00 News 3:00",
      "{hour}:03:00 Mayor 29:00",
      "{hour}:32:00 Floods 15:00",
      "{hour}:47:00 Choir 12:00",
      "{hour}:59:00 Filler 1:00",
    ]
    expect tab.texts(css(".line .badge")) == ["14:00 over", "Shortened"]
    expect tab.texts(css(".dropped strong")) == ["Quiz"] and tab.is_visible("Place Quiz later")
  })
}
