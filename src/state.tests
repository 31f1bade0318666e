// These tests break each rule in state_rules.stet on purpose. The routes never do, so nothing else
// would notice if a rule were weakened.

import error
import ./items { Loss }
import ./ledger { Choice, Entry, put_item, put_sources }
import ./permitted { all_uses }
import ./sheets

// The rule that this account would break by this edit, if any.
fn broken_by(account: Str, before: State, make_edit: fn(edit State) fails error.Error) -> Text? {
  var after = copy before, tx = saved_state.fake_tx(account, Moment.epoch())
  make_edit(edit after)
  saved_state.run_rules(before, after, edit tx)
  tx.broken_rule.map(rule => copy Str(rule.text()))
}

// ## Samples

const analysis = Uses { analyze: true }

// Rita runs the study "s". Vera is its participant 1, and permits these uses. "r" is her recording.
fn sample(permits: Uses = analysis) -> State {
  var state = State {}
  state.studies.insert("s", study_of("rita"))
  enroll(edit state, "vera")
  choose(edit state, permits)
  state.ledger.add_recording(entry("r", "rita"), 1)
  state
}

// "d" is a dataset that Rita made from "r".
fn sample_with_dataset(permits: Uses = analysis) -> State {
  var state = sample(permits)
  state.ledger.add_dataset(entry("d", "rita"), ["r"], none)
  state
}

// "c" is Cleo's copy of "d", which Rita has recalled.
fn sample_with_recall() -> State {
  var state = sample_with_dataset(all_uses)
  state.ledger.add_copy(entry("c", "cleo"), "d", analysis)
  state.ledger.recall("s", "c", Moment.epoch())
  state
}

fn study_of(name: Str) -> Study {
  Study { researcher: Account { id: name, name }, title: "Gaze", code_key: List.filled(32, u8(0)) }
}

fn entry(id: Str, name: Str) -> Entry {
  Entry { study: "s", id, title: "A", holder: Account { id: name, name }, at: Moment.epoch() }
}

fn enroll(edit state: State, account: Str) {
  participant = state.ledger.enroll("s")
  state.people.put(("s", participant), Private("s", Person { name: "A", account_name: account }))
  state.enrollments.put((account, "s"), participant)
}

// This goes straight to the ledger, and forgets the shelf.
fn choose(edit state: State, chosen: Uses) {
  choice = Choice {
    study: "s",
    participant: 1,
    uses: chosen,
    id: "w",
    by: :volunteer,
    at: Moment.epoch(),
  }

  _ = state.ledger.change_consent(choice)
}

// ## Studies

test "a study stays with the researcher who began it" {
  rule = "a study stays with the researcher who began it"
  ottos = study_of("otto")
  expect broken_by("otto", sample(), state => state.studies.put("t", ottos)) is none
  expect broken_by("rita", sample(), state => state.studies.put("t", ottos)) == rule
  expect broken_by("otto", sample(), state => state.studies.put("s", ottos)) == rule
}

test "only the researcher enrolls someone, and nobody takes their place" {
  rule = "only the researcher enrolls someone, and nobody takes their place"
  expect broken_by("rita", sample(), state => enroll(edit state, "walt")) is none
  expect broken_by("otto", sample(), state => enroll(edit state, "walt")) == rule
  expect broken_by("rita", sample(), state => state.enrollments.put(("rita", "s"), 1)) == rule
}

// ## Consent and withdrawals

test "only a volunteer can widen their consent" {
  rule = "only a volunteer can widen their consent"
  expect broken_by("vera", sample(), state => choose(edit state, all_uses)) is none
  expect broken_by("rita", sample(), state => choose(edit state, all_uses)) == rule
  expect broken_by("rita", sample(), state => choose(edit state, no_uses)) is none
  expect broken_by("otto", sample(), state => choose(edit state, no_uses)) == rule
}

test "a withdrawal is never edited or removed" {
  var before = State {}
  before.enrollments.put(("vera", "s"), 1)
  choose(edit before, analysis)
  earlier = copy before
  choose(edit before, no_uses)
  expect broken_by("vera", before, state => state = copy earlier)
    == "a withdrawal is never edited or removed"
}

// ## Items

// The ledger has no method that could break this rule, so this tests it on single items.
test "apart from an undone recall, an item never regains a use" {
  item = sample().ledger.item("s", "r")
  expect only_shrank(item, Item { ..item, uses: no_uses })
  expect not only_shrank(Item { ..item, uses: no_uses }, item)
  expect not only_shrank(
    Item { ..item, uses: no_uses, held_for: no_uses },
    Item { ..item, uses: no_uses },
  )
  expect not only_shrank(item, Item { ..item, contributors: [] })
  expect not only_shrank(item, Item { ..item, is_separable: true })
}

test "an item records just what it loses, and when" {
  before = sample_with_dataset()
  dataset = before.ledger.item("s", "d")
  loss = Loss { at: Moment.epoch(), uses: analysis }
  emptied = Item { ..dataset, uses: no_uses, losses: [loss] }
  expect broken_by("rita", before, state => put_item(edit state.ledger, "d", emptied)) is none

  wrong = each(
    Item { ..dataset, losses: [loss] },
    Item { ..emptied, losses: [] },
    Item { ..emptied, losses: [Loss { ..loss, uses: all_uses }] },
    Item { ..emptied, losses: [Loss { ..loss, at: loss.at + 1s }] },
  )
  expect broken_by("rita", before, state => put_item(edit state.ledger, "d", wrong))
    == "an item records just what it loses, and when"
}

test "only its holder can account for an item" {
  account = each("rita", "vera")
  broken = broken_by(account, sample(), state => {
    choose(edit state, no_uses)
    state.ledger.confirm("s", "r", "rita", no_uses, Moment.epoch())
  })

  rule = "only its holder can account for an item"
  expect if account == "rita" { broken is none } else { broken == rule }
}

test "a dataset's table goes with its last use" {
  var before = sample_with_dataset()
  before.shelf.add(before.ledger, "s", "d", Frozen.of(sheets.parse("participant,x\n1,2")))
  expect broken_by("vera", before, state => choose(edit state, no_uses))
    == "a dataset's table goes with its last use"
}

// ## Sources

test "an item's sources are saved with it, and never change" {
  rule = "an item's sources are saved with it, and never change"
  before = sample_with_dataset()
  dataset = before.ledger.item("s", "d")
  sources: List<Text>? = each(none, some([]), some(["r", "r"]))
  expect broken_by("rita", before, state => put_sources(edit state.ledger, "d", sources)) == rule
  expect broken_by("rita", before, state => put_item(edit state.ledger, "e", dataset)) == rule
  expect broken_by("rita", before, state => put_sources(edit state.ledger, "e", ["d"])) == rule
}

// Adds the dataset "e", without asking whether it may have these uses or sources.
fn derive(edit state: State, given: Uses, sources: List<Text>) {
  put_item(edit state.ledger, "e", Item {
    ..state.ledger.item("s", "d"),
    uses: given,
    held_for: given,
  })

  put_sources(edit state.ledger, "e", sources)
}

test "a new item has only uses that its sources have" {
  rule = "a new item has only uses that its sources have"
  before = sample_with_dataset()
  expect broken_by("rita", before, state => derive(edit state, analysis, ["r", "d"])) is none
  expect broken_by("rita", before, state => derive(edit state, all_uses, ["r", "d"])) == rule
  expect broken_by("rita", before, state => derive(edit state, analysis, [])) == rule
  expect broken_by("rita", before, state => derive(edit state, analysis, ["e"])) == rule
}

// ## Copies and recalls

test "only the researcher gives a copy, and only to its holder" {
  rule = "only the researcher gives a copy, and only to its holder"
  expect broken_by("rita", sample(), state => state.copies.put(("rita", "r"), "s")) is none
  expect broken_by("rita", sample(), state => state.copies.put(("otto", "r"), "s")) == rule
  expect broken_by("otto", sample(), state => state.copies.put(("rita", "r"), "s")) == rule
}

test "only the researcher undoes a recall" {
  before = sample_with_recall()
  expect broken_by("rita", before, state => state.ledger.undo_recall("s", "c")) is none
  expect broken_by(each("cleo", "vera"), before, state => state.ledger.undo_recall("s", "c"))
    == "only the researcher undoes a recall"
}

fn restored(item: Item) -> Item {
  given = item.registered_uses()
  Item { ..item, uses: given, held_for: given, losses: [], is_recalled: false }
}

test "a copy only comes back as it was given, and not once it's deleted or withdrawn" {
  var before = sample_with_recall()
  recalled = before.ledger.item("s", "c")
  var item = restored(recalled)
  expect broken_by("rita", before, state => put_item(edit state.ledger, "c", item)) is none

  match each(0..4) {
    0 => item = Item { ..item, uses: all_uses, held_for: all_uses }
    1 => item = Item { ..recalled, is_recalled: false }
    2 => before.ledger.confirm("s", "c", "cleo", no_uses, Moment.epoch())
    else => {
      choose(edit before, analysis)
      choose(edit before, all_uses)
    }
  }

  expect broken_by("rita", before, state => put_item(edit state.ledger, "c", item))
    == "an item keeps its contributors, and never regains a withdrawn use"
}

test "a recall that was saved without its mark can be undone" {
  var state = sample_with_recall()
  recalled = state.ledger.item("s", "c")
  put_item(edit state.ledger, "c", Item { ..recalled, is_recalled: false })
  state.ledger.undo_recall("s", "c")
  expect state.ledger.item("s", "c") == restored(recalled)
}

test "a recalled copy has no use and no replacement" {
  var before = sample_with_recall()
  before.ledger.undo_recall("s", "c")
  given = before.ledger.item("s", "c")
  var ended = copy given
  ended.narrow(no_uses, Moment.epoch())
  (recalled, replaced) =
    (Item { ..ended, is_recalled: true }, Item { ..ended, replacements: ["e"] })
  both = Item { ..replaced, is_recalled: true }

  (was, now) =
    each((given, Item { ..given, is_recalled: true }), (recalled, both), (replaced, both))
  put_item(edit before.ledger, "c", was)
  expect broken_by("rita", before, state => put_item(edit state.ledger, "c", now))
    == "a recalled copy has no use and no replacement"
}

test "a copy that an older version recalled after its replacement can still be confirmed deleted" {
  var before = sample_with_recall()
  both = Item { ..before.ledger.item("s", "c"), replacements: ["e"] }
  put_item(edit before.ledger, "c", both)
  broken = broken_by("cleo", before, state => {
    state.ledger.confirm("s", "c", "cleo", no_uses, Moment.epoch())
  })

  expect broken is none
}

// ## Publications

// Registers a talk that drew on "d".
fn publish(edit state: State, use: Use, at: Moment = Moment.epoch(), by: Str = "rita") {
  id = "p{state.publications.size()}"
  state.publications.put(("s", id), Publication { item: "d", title: "A", use, by, at })
}

test "a publication is added by its item's holder" {
  before = sample_with_dataset()
  expect broken_by("rita", before, state => publish(edit state, :analyze)) is none
  expect broken_by("otto", before, state => publish(edit state, :analyze))
    == "a publication is added by its item's holder, and then stays"
}

test "a publication is for a use that its item allowed" {
  rule = "a publication is for a use that its item allowed"
  (now, earlier) = (Moment.epoch(), Moment.epoch() - 1s)
  var before = sample_with_dataset()
  expect broken_by("rita", before, state => publish(edit state, :analyze, now)) is none
  expect broken_by("rita", before, state => publish(edit state, :analyze, now + 1s)) == rule
  expect broken_by("rita", before, state => publish(edit state, :present, earlier)) == rule

  choose(edit before, no_uses)
  expect broken_by("rita", before, state => publish(edit state, :analyze, earlier)) is none
  expect broken_by("rita", before, state => publish(edit state, :analyze, now)) == rule
  expect broken_by("rita", before, state => publish(edit state, :present, earlier)) == rule
}

test "a collaborator keeps to their share of the publications" {
  rule = "a collaborator keeps to their share of the publications"
  (by, earlier) = (each("rita", "cleo"), each(99, 100))
  var before = sample_with_dataset()
  for _ in 0..earlier { publish(edit before, :analyze, by: by) }
  broken = broken_by("rita", before, state => publish(edit state, :analyze, by: by))
  expect if by == "rita" or earlier < 100 { broken is none } else { broken == rule }
}
