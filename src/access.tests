import server/access_test { Customer }
import server/scenarios { anonymous }
import server/two_worlds
import ./account { joined, signed_in }
import ./main { play }
import ./people { invited }

// Everyone at the station works on the same running orders, so most routes are shared. This finds
// each export by itself, and fails if a role can use one that isn't listed for it below.
test "each route refuses those whom it isn't for" with scenarios {
  set_time_limit(5m)
  access_test.run(play, set_up_users, [
    :shared("/_calls/account/join"),
    :shared("/_calls/reset/*"),
    :shared("/_calls/schedule/*"),
    :shared("/_calls/shows/presenters"),
    :shared("/_calls/shows/add"),
  ])
}

// This plays a scene twice, changing only a secret, and fails if any route then sends an outsider
// something different.
test "only managers can tell what someone's email address is" with scenarios {
  set_time_limit(5m)
  two_worlds.run(play, worlds => {
    (admin, (bo, _)) = (signed_in("admin"), invited("bo"))
    _ = worlds.secretly_either(
      owner: admin,
      outsiders: [bo, anonymous()],
      () => admin.post_call(Server.people.invite("Ann", "ann@example.com", :producer)),
      () => admin.post_call(Server.people.invite("Ann", "amy@example.com", :producer)),
    )
  })
}

// What a newcomer may use comes after `except`, so a route that's added later is refused too.
const not_for_newcomers = """
  /_calls/* except /_calls/account/* /_calls/reset/* /_calls/session /_calls/sign_out
  """

// This is called for each of two users, on one server.
fn set_up_users(name: Str) -> Customer {
  (newcomer, signed_out, manager) = (joined("new-{name}"), joined("old-{name}"), signed_in("admin"))
  expect signed_out.post("/_calls/sign_out", "").status() == 204
  ((user, _), (leaver, leaver_id)) = (invited(name, :presenter), invited("left-{name}", :manager))
  Customer {
    people: [user],
    staff: [copy manager],
    staff_only: ["/_calls/people/*"],
    refused: [(signed_out, "/_calls/account/me"), (newcomer, not_for_newcomers)],
    leavers: [(leaver, manager.new_call(Server.people.set_disabled(leaver_id, true)))],
  }
}
