// These tests break each rule in `State.rules` on purpose. The routes never do, so nothing else
// would notice if a rule were weakened or removed.

// Returns whether the rules let `user_id` make this edit, once Ann has joined.
fn is_allowed(user_id: Str, make_edit: fn(edit State)) -> Bool {
  var before = State {}, rng = random.new(1)
  before.town.found(edit rng, Moment.epoch())
  before.trainees.put("ann", Trainee { name: "Ann" })
  var after = copy before, tx = saved_state.fake_tx(user_id, Moment.epoch())
  make_edit(edit after)
  saved_state.run_rules(before, after, edit tx)
  tx.broken_rule is none
}

test "the town's history never changes" {
  expect not is_allowed("", state => { state.town = Town() })
}

test "a trainee joins and leaves only as themselves" {
  expect is_allowed("ann", state => state.trainees.remove("ann"))
  expect not is_allowed("bo", state => state.trainees.remove("ann"))
  expect not is_allowed("bo", state => state.trainees.put("cy", Trainee { name: "Cy" }))
}
