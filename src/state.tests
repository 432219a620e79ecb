// These tests break each rule on purpose. The mutations never do, so nothing else would notice if
// one were weakened.
import ../share/length { Length }

fn is_allowed(user_id: Str, role: Role, make_edit: fn(edit State)) -> Bool {
  before = State {}
  var after = copy before
  var tx = saved_state.fake_tx(user_id, Moment.from_ms(10_000 * 1000), role.rank())
  make_edit(edit after)
  saved_state.run_rules(before, after, edit tx)
  tx.broken_rule is none
}

test "only a manager changes the station or someone else's name" {
  expect is_allowed("ann", :waiting, db => db.names.put("ann", "Ann"))
  role = each(Role.presenter, Role.manager)
  expect is_allowed("bo", role, db => db.names.put("ann", "Ann")) == (role is :manager)
  expect is_allowed("bo", role, db => { db.station.zone = "Asia/Tokyo" }) == (role is :manager)
}

fn new_hour() -> Hour {
  Hour { show: Show { title: "Drive", presenter_id: "pat", news: Length { seconds: 180 } } }
}

test "only a presenter schedules an hour, and not in the past" {
  expect is_allowed("pat", :presenter, db => db.hours.put(36_000, new_hour()))
  expect not is_allowed("pat", :producer, db => db.hours.put(36_000, new_hour()))
  expect not is_allowed("pat", :presenter, db => db.hours.put(0, new_hour()))
}

test "no two hours overlap" {
  gap = each(1800, 3599, 3600)
  expect (gap == 3600) == is_allowed("pat", :presenter, db => {
    db.hours.put(36_000, new_hour())
    db.hours.put(36_000 + gap, new_hour())
  })
}
