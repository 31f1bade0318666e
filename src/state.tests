// These tests break each rule in `State.rules` on purpose. The routes never do, so nothing else
// would notice if a rule were weakened.

// Rita runs the study "s".
fn sample() -> State {
  var state = State {}
  state.studies.insert("s", Study { researcher: "rita", title: "Gaze" })
  state
}

fn is_allowed(account: Str, make_edit: fn(edit State)) -> Bool {
  before = sample()
  var after = copy before, tx = saved_state.fake_tx(account, Moment.epoch())
  make_edit(edit after)
  saved_state.run_rules(before, after, edit tx)
  tx.broken_rule is none
}

test "a study stays with the researcher who began it" {
  ottos = Study { researcher: "otto", title: "Gaze" }
  expect is_allowed("otto", state => state.studies.put("t", ottos))
  expect not is_allowed("rita", state => state.studies.put("t", ottos))
  expect not is_allowed("otto", state => state.studies.put("s", ottos))
}
