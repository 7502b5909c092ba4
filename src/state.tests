// These tests break each rule on purpose. The mutations never do, so nothing else would notice if
// one were weakened.
import ./rows { Place }

// Olga is an officer, and everyone else is a field worker.
fn is_allowed(user_id: Str, make_edit: fn(edit State)) -> Bool {
  role = if user_id == "olga" { Role.officer } else { Role.field_worker }
  before = sample_state()
  var after = copy before, tx = saved_state.fake_tx(user_id, Moment.epoch(), role.rank())
  make_edit(edit after)
  saved_state.run_rules(before, after, edit tx)
  tx.broken_rule is none
}

fn sample_state() -> State {
  var sample = State {}
  sample.villages.insert("sabon", Village { place: Place { name: "Sabon" } })
  sample
}

test "only an officer can set someone else's name" {
  expect is_allowed(each("ann", "olga"), current => current.names.put("ann", "Ann"))
  expect not is_allowed("bo", current => current.names.put("ann", "Ann"))
}

test "only an officer can edit or remove a village" {
  renamed = Village { place: Place { name: "Sabon Gari" } }
  expect is_allowed("ann", current => current.villages.put("new", renamed))
  expect is_allowed("olga", current => current.villages.put("sabon", renamed))
  expect is_allowed("olga", current => current.villages.remove("sabon"))
  expect not is_allowed("ann", current => current.villages.put("sabon", renamed))
  expect not is_allowed("ann", current => current.villages.remove("sabon"))
}
