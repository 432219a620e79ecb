// These tests break each rule on purpose. The mutations never do, so nothing else would notice if
// one were weakened.

fn is_allowed(user_id: Str, role: Role, make_edit: fn(edit State)) -> Bool {
  before = State {}
  var after = copy before, tx = saved_state.fake_tx(user_id, Moment.epoch(), role.rank())
  make_edit(edit after)
  saved_state.run_rules(before, after, edit tx)
  tx.broken_rule is none
}

test "only a manager changes the station or someone else's name" {
  expect is_allowed("ann", :waiting, db => db.names.put("ann", "Ann"))
  role = each(Role.presenter, Role.manager)
  expect is_allowed("bo", role, db => db.names.put("ann", "Ann")) == (role is :manager)
  expect is_allowed("bo", role, db => { db.station.zone = "Asia/Tokyo" }) == (role is :manager)
}
