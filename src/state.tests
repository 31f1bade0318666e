// These tests break each rule in `State.rules` on purpose. The routes never do, so nothing else
// would notice if a rule were weakened.

import ./permitted { all_uses, Uses }

const analysis = Uses { analyze: true }

// Rita runs the study "s". Vera is its participant 1, and permits analysis.
fn sample() -> State {
  var state = State {}
  state.studies.insert("s", Study { researcher: "rita", researcher_name: "rita", title: "Gaze" })
  enroll(edit state, "vera")
  state.ledger.set_consent("s", 1, analysis)
  state
}

fn enroll(edit state: State, account: Str) {
  participant = state.ledger.enroll("s") catch _ { panic("the study has room") }
  state.people.put(("s", participant), Private("s", Person { name: "A", account_name: account }))
  state.enrollments.put((account, "s"), participant)
}

fn is_allowed(account: Str, make_edit: fn(edit State)) -> Bool {
  before = sample()
  var after = copy before, tx = saved_state.fake_tx(account, Moment.epoch())
  make_edit(edit after)
  saved_state.run_rules(before, after, edit tx)
  tx.broken_rule is none
}

test "a study stays with the researcher who began it" {
  ottos = Study { researcher: "otto", researcher_name: "otto", title: "Gaze" }
  expect is_allowed("otto", state => state.studies.put("t", ottos))
  expect not is_allowed("rita", state => state.studies.put("t", ottos))
  expect not is_allowed("otto", state => state.studies.put("s", ottos))
}

test "only the researcher enrolls someone, and nobody takes their place" {
  expect is_allowed("rita", state => enroll(edit state, "walt"))
  expect not is_allowed("otto", state => enroll(edit state, "walt"))
  expect not is_allowed("rita", state => state.enrollments.put(("rita", "s"), 1))
}

test "only a volunteer can widen their consent" {
  expect is_allowed("vera", state => state.ledger.set_consent("s", 1, all_uses))
  expect not is_allowed("rita", state => state.ledger.set_consent("s", 1, all_uses))
  expect is_allowed("rita", state => state.ledger.set_consent("s", 1, no_uses))
  expect not is_allowed("otto", state => state.ledger.set_consent("s", 1, no_uses))
}
