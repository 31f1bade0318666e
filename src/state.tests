// These tests break each rule in `State.rules` on purpose. The routes never do, so nothing else
// would notice if a rule were weakened.

import ./ledger { Choice, Entry, put_item, put_sources }
import ./items { Loss }
import ./permitted { all_uses }
import ./sheets

const analysis = Uses { analyze: true }

// Rita runs the study "s". Vera is its participant 1, and permits analysis. "r" is
// her recording.
fn sample() -> State {
  var state = State {}
  rita = Account { id: "rita", name: "rita" }
  state.studies.insert("s", Study {
    researcher: rita,
    title: "Gaze",
    code_key: List.filled(32, u8(0)),
  })

  enroll(edit state, "vera")
  choose(edit state, analysis)
  entry = Entry { study: "s", id: "r", title: "A", holder: rita, at: Moment.epoch() }
  state.ledger.add_recording(entry, 1) catch _ { panic("Vera permits it") }
  state
}

fn enroll(edit state: State, account: Str) {
  participant = state.ledger.enroll("s") catch _ { panic("the study has room") }
  state.people.put(("s", participant), Private("s", Person { name: "A", account_name: account }))
  state.enrollments.put((account, "s"), participant)
}

fn choose(edit state: State, chosen: Uses) {
  choice = Choice {
    study: "s",
    participant: 1,
    uses: chosen,
    id: "w",
    by: :volunteer,
    at: Moment.epoch(),
  }

  _ = state.ledger.change_consent(choice) catch _ { panic("it's within the quota") }
}

fn is_allowed(account: Str, make_edit: fn(edit State)) -> Bool {
  before = sample()
  var after = copy before, tx = saved_state.fake_tx(account, Moment.epoch())
  make_edit(edit after)
  saved_state.run_rules(before, after, edit tx)
  tx.broken_rule is none
}

test "a study stays with the researcher who began it" {
  ottos = Study {
    researcher: Account { id: "otto", name: "otto" },
    title: "Gaze",
    code_key: List.filled(32, u8(0)),
  }

  expect is_allowed("otto", state => state.studies.put("t", ottos))
  expect not is_allowed("rita", state => state.studies.put("t", ottos))
  expect not is_allowed("otto", state => state.studies.put("s", ottos))
}

test "only the researcher enrolls someone, and nobody takes their place" {
  expect is_allowed("rita", state => enroll(edit state, "walt"))
  expect not is_allowed("otto", state => enroll(edit state, "walt"))
  expect not is_allowed("rita", state => state.enrollments.put(("rita", "s"), 1))
}

test "only a volunteer can widen their consent" {
  expect is_allowed("vera", state => choose(edit state, all_uses))
  expect not is_allowed("rita", state => choose(edit state, all_uses))
  expect is_allowed("rita", state => choose(edit state, no_uses))
  expect not is_allowed("otto", state => choose(edit state, no_uses))
}

test "only its holder can account for an item" {
  account = each("rita", "vera")
  expect (account == "rita") == is_allowed(account, state => {
    choose(edit state, no_uses)
    state.ledger.confirm("s", "r", "rita", no_uses, Moment.epoch()) catch _ {
      panic("it's ordered")
    }
  })
}

// The ledger has no method that could break this rule, so this tests it on single items.
test "apart from an undone recall, an item never regains a use" {
  item = sample().ledger.item("s", "r")
  expect only_shrank(item, Item { ..item, uses: no_uses })
  expect not only_shrank(Item { ..item, uses: no_uses }, item)
  expect not only_shrank(
    Item { ..item, uses: no_uses, held_for: no_uses },
    Item { ..item, uses: no_uses },
  )
  expect not only_shrank(item, Item { ..item, contributors: [] })
  expect not only_shrank(item, Item { ..item, is_separable: true })
}

// "d" is a dataset that Rita made from "r".
fn sample_with_dataset() -> State {
  var state = sample()
  holder = state.study("s").researcher
  entry = Entry { study: "s", id: "d", title: "A", holder, at: Moment.epoch() }
  state.ledger.add_dataset(entry, ["r"], none) catch _ { panic("Vera permits it") }
  state
}

// The rule that Rita would break by this edit, if any.
fn broken_by(make_edit: fn(edit State), before: State = sample_with_dataset()) -> Text? {
  var after = copy before, tx = saved_state.fake_tx("rita", Moment.epoch())
  make_edit(edit after)
  saved_state.run_rules(before, after, edit tx)
  tx.broken_rule.map(rule => copy Str(rule.text()))
}

test "an item's sources are saved with it, and never change" {
  rule = "an item's sources are saved with it, and never change"
  dataset = sample_with_dataset().ledger.item("s", "d")
  sources: List<Text>? = each(none, some([]), some(["r", "r"]))
  expect broken_by(state => put_sources(edit state.ledger, ("s", "d"), sources)) == rule
  expect broken_by(state => put_item(edit state.ledger, ("s", "e"), dataset)) == rule
  expect broken_by(state => put_sources(edit state.ledger, ("s", "e"), ["d"])) == rule
}

fn broken_by_dataset(given: Uses, sources: List<Text>) -> Text? {
  broken_by(state => {
    dataset = state.ledger.items.get(("s", "d")) else panic("the sample has it")
    put_item(edit state.ledger, ("s", "e"), Item { ..dataset, uses: given, held_for: given })
    put_sources(edit state.ledger, ("s", "e"), sources)
  })
}

test "a new item has only uses that its sources have" {
  rule = "a new item has only uses that its sources have"
  expect broken_by_dataset(analysis, ["r", "d"]) is none
  expect broken_by_dataset(all_uses, ["r", "d"]) == rule
  expect broken_by_dataset(analysis, []) == rule
  expect broken_by_dataset(analysis, ["e"]) == rule
}

test "a withdrawal is never edited or removed" {
  var before = State {}, tx = saved_state.fake_tx("vera", Moment.epoch())
  before.enrollments.put(("vera", "s"), 1)
  choose(edit before, analysis)
  after = copy before
  choose(edit before, no_uses)
  saved_state.run_rules(before, after, edit tx)
  expect tx.broken_rule?.text() == "a withdrawal is never edited or removed"
}

test "only the researcher gives a copy, and only to its holder" {
  expect is_allowed("rita", state => state.copies.put(("rita", "r"), "s"))
  expect not is_allowed("rita", state => state.copies.put(("otto", "r"), "s"))
  expect not is_allowed("otto", state => state.copies.put(("rita", "r"), "s"))
}

test "a dataset's table goes with its last use" {
  var state = sample(), tx = saved_state.fake_tx("vera", Moment.epoch())
  holder = state.study("s").researcher
  state.ledger.add_dataset(
    Entry { study: "s", id: "d", title: "A", holder, at: Moment.epoch() },
    ["r"],
    none,
  )
  state.shelf.add(state.ledger, "s", "d", Frozen.of(sheets.parse("participant,x\n1,2")))
  before = copy state
  choose(edit state, no_uses)  // This goes straight to the ledger, and forgets the shelf.
  saved_state.run_rules(before, state, edit tx)
  expect tx.broken_rule?.text() == "a dataset's table goes with its last use"
}

test "a publication is added by its item's holder" {
  talk = Publication { item: "r", title: "A", use: :analyze, by: "rita", at: Moment.epoch() }
  expect is_allowed("rita", state => state.publications.put(("s", "p"), talk))
  expect not is_allowed("otto", state => state.publications.put(("s", "p"), talk))
}

fn broken_by_talk(before: State, use: Use, at: Moment) -> Text? {
  talk = Publication { item: "d", title: "A", use, by: "rita", at }
  broken_by(state => state.publications.put(("s", "p"), talk), before)
}

test "a publication is for a use that its item allowed" {
  rule = "a publication is for a use that its item allowed"
  (now, earlier) = (Moment.epoch(), Moment.epoch() - 1s)
  var state = sample_with_dataset()
  expect broken_by_talk(state, :analyze, now) is none
  expect broken_by_talk(state, :analyze, now + 1s) == rule
  expect broken_by_talk(state, :present, earlier) == rule

  choose(edit state, no_uses)
  expect broken_by_talk(state, :analyze, earlier) is none
  expect broken_by_talk(state, :analyze, now) == rule
  expect broken_by_talk(state, :present, earlier) == rule
}

test "a collaborator keeps to their share of the publications" {
  (by, earlier) = (each("rita", "cleo"), each(99, 100))
  talk = Publication { item: "d", title: "A", use: :analyze, by, at: Moment.epoch() }
  var before = sample_with_dataset()
  for at in 0..earlier { before.publications.put(("s", "p{at}"), talk) }
  broken = broken_by(state => state.publications.put(("s", "q"), talk), before)
  expect (broken is none) == (by == "rita" or earlier < 100)
}

test "an item records just what it loses, and when" {
  rule = "an item records just what it loses, and when"
  dataset = sample_with_dataset().ledger.item("s", "d")
  loss = Loss { at: Moment.epoch(), uses: analysis }
  emptied = Item { ..dataset, uses: no_uses, losses: [loss] }
  expect broken_by(state => put_item(edit state.ledger, ("s", "d"), emptied)) is none

  wrong = each(
    Item { ..dataset, losses: [loss] },
    Item { ..emptied, losses: [] },
    Item { ..emptied, losses: [Loss { ..loss, uses: all_uses }] },
    Item { ..emptied, losses: [Loss { ..loss, at: loss.at + 1s }] },
  )
  expect broken_by(state => put_item(edit state.ledger, ("s", "d"), wrong)) == rule
}

// "c" is Cleo's copy of "d", which Rita has recalled.
fn sample_with_recall() -> State {
  var state = sample()
  choose(edit state, all_uses)
  holder = state.study("s").researcher
  entry = Entry { study: "s", id: "d", title: "A", holder, at: Moment.epoch() }
  state.ledger.add_dataset(entry, ["r"], none)
  cleos = Entry { ..entry, id: "c", holder: Account { id: "cleo", name: "cleo" } }
  state.ledger.add_copy(cleos, "d", analysis)
  state.ledger.recall("s", "c", Moment.epoch())
  state
}

fn restored(item: Item) -> Item {
  given = item.registered_uses()
  Item { ..item, uses: given, held_for: given, losses: [], is_recalled: false }
}

test "only the researcher undoes a recall" {
  (before, account) = (sample_with_recall(), each("rita", "cleo", "vera"))
  var after = copy before, tx = saved_state.fake_tx(account, Moment.epoch())
  after.ledger.undo_recall("s", "c")
  saved_state.run_rules(before, after, edit tx)
  expect (tx.broken_rule is none) == (account == "rita")
}

test "a copy only comes back as it was given, and not once it's deleted or withdrawn" {
  rule = "an item keeps its contributors, and never regains a withdrawn use"
  var before = sample_with_recall()
  recalled = before.ledger.item("s", "c")
  var item = restored(recalled)
  expect broken_by(state => put_item(edit state.ledger, ("s", "c"), item), before) is none

  match each(0..4) {
    0 => item = Item { ..item, uses: all_uses, held_for: all_uses }
    1 => item = Item { ..recalled, is_recalled: false }
    2 => before.ledger.confirm("s", "c", "cleo", no_uses, Moment.epoch())
    else => {
      choose(edit before, analysis)
      choose(edit before, all_uses)
    }
  }

  expect broken_by(state => put_item(edit state.ledger, ("s", "c"), item), before) == rule
}

test "a recall that was saved without its mark can be undone" {
  var state = sample_with_recall()
  recalled = state.ledger.item("s", "c")
  put_item(edit state.ledger, ("s", "c"), Item { ..recalled, is_recalled: false })
  state.ledger.undo_recall("s", "c")
  expect state.ledger.item("s", "c") == restored(recalled)
}

test "a recalled copy has no use and no replacement" {
  var before = sample_with_recall()
  before.ledger.undo_recall("s", "c")
  given = before.ledger.item("s", "c")
  var ended = copy given
  ended.narrow(no_uses, Moment.epoch())
  (recalled, replaced) =
    (Item { ..ended, is_recalled: true }, Item { ..ended, replacements: ["e"] })
  both = Item { ..replaced, is_recalled: true }

  (was, now) =
    each((given, Item { ..given, is_recalled: true }), (recalled, both), (replaced, both))
  put_item(edit before.ledger, ("s", "c"), was)
  expect broken_by(state => put_item(edit state.ledger, ("s", "c"), now), before)
    == "a recalled copy has no use and no replacement"
}

test "a copy that an older version recalled after its replacement can still be confirmed deleted" {
  var before = sample_with_recall()
  both = Item { ..before.ledger.item("s", "c"), replacements: ["e"] }
  put_item(edit before.ledger, ("s", "c"), both)
  var after = copy before, tx = saved_state.fake_tx("cleo", Moment.epoch())
  after.ledger.confirm("s", "c", "cleo", no_uses, Moment.epoch())
  saved_state.run_rules(before, after, edit tx)
  expect tx.broken_rule is none
}
