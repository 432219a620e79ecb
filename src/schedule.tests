import test_tabs { css, open_tab }
import server/scenarios { anonymous, becomes_true }
import ./account { join_by_form, signed_in }
import ./main { play }

with scenarios

test "a newcomer sees the schedule only once a manager has let them in" with test_tabs {
  play(() => {
    expect anonymous().send(Server.schedule.day(none)) fails e and e.kind is :signed_out
    tab = open_tab("/")
    join_by_form(tab, "ann")
    expect tab.has_text(css("main"), "ask a station manager to let you in")

    signed_in("admin").open_tab("/people").click("Let ann@example.com in")
    expect becomes_true(15s, () => tab.is_visible("Nothing is scheduled for this day."))
    expect tab.is_visible("Monday, March 1, 2027")
  })
}
