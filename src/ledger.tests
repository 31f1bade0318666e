// Compares the server with a slow model. The model keeps no lists of contributors, and finds them
// by walking back through the sources each time.
import json
import time
import server/scenarios { minute, Reply, TestClient, wait }
import ./scenes {
  created, is_refused, is_unavailable, kept_in, Lab, open_lab, sign_up, Volunteer, with_server,
}

type Person = Int where 0 <= it <= 2
type Holder = rita | cleo | dave

// Any set of uses, as a bit for each.
type Bits = Int where 0 <= it <= 7

fn listed(bits: Bits) -> List<Use> { Use.all.filter(use => (bits >> Int(use)) % 2 == 1) }

// A u8 picks one of the items so far, as `Model.pick` says.
type Step =
  | record(Person)
  | derive(u8, u8, wanted: Bits?, is_separable: Bool)
  | replace(replaced: u8, source: u8)
  | waive(u8)
  | run(u8, wanted: Bits?)
  | share(u8, is_for_dave: Bool, granted: Bits)
  | recall(u8)
  | undo_recall(u8)
  | choose(Person, kept: Bits)
  | record_withdrawal(Person, withdraws: Bits)
  | confirm(u8, by: Holder?)  // by its own holder, if none
  | publish(u8, Use, steps_ago: u8?)

type Origin = recorded(Person) | derived(List<Size>) | copied(Size)

// The model's time is a count of its steps.
data Thing {
  id: Text,
  origin: Origin,
  uses: List<Use>,
  holder: Holder = :rita,
  owed: List<Use> = [],  // what it has lost, and its holder hasn't confirmed
  lost_at: List<(Use, Int)> = [],
  to_rebuild: List<Use> = [],
  is_separable: Bool = false,
  is_recalled: Bool = false,
  first_uses: List<Use> = [],
  step: Int = 0,
  replaces: Size? = none,
  is_from_run: Bool = false,
}

data Request {
  id: Text,
  person: Person,
  withdrawn: List<Use>,
  kept: List<Use>,
  waits_for: List<Size>,
  step: Int,
}

data Talk { id: Text, thing: Size, step: Int }

type Model {
  consents: List<List<Use>> = List.filled(3, listed(7)),
  things: List<Thing> = [],
  requests: List<Request> = [],
  talks: List<Talk> = [],
  ends: List<Moment> = [],  // for each step so far, a time between it and the next
}

fn Model.ancestors(self, at: Size) -> List<Size> {
  match @things[at].origin {
    :recorded(_) => [at]
    :derived(sources) =>
      sources.flat_map(source => @ancestors(source)).sorted().chunks_by(it => it).map(run => run[0])
    :copied(source) => @ancestors(source)
  }
}

fn Model.holds(self, at: Size, person: Person) -> Bool {
  @ancestors(at).any(recording => @things[recording].origin == :recorded(person))
}

fn Model.people_in(self, at: Size) -> List<Person> {
  everyone: List<Person> = [0, 1, 2]
  everyone.filter(person => @holds(at, person))
}

fn Model.allowed(self, at: Size) -> List<Use> {
  @things[at].uses.filter(use => @people_in(at).all(person => @consents[person].has(use)))
}

// The recordings that a dataset could be made from again, for this use.
fn Model.salvage(self, at: Size, use: Use) -> List<Size> {
  @ancestors(at).filter(recording => @allowed(recording).has(use))
}

fn Model.due(self, at: Size) -> List<Use> {
  Use.all.filter(use => @things[at].to_rebuild.has(use) and not @salvage(at, use).is_empty())
}

// Whether this person has taken the use away since that dataset was registered.
fn Model.has_withdrawn(self, at: Size, person: Person, use: Use) -> Bool {
  @requests.any(it => it.person == person and it.step > @things[at].step and it.withdrawn.has(use))
}

fn Model.replacements(self, at: Size) -> List<Size> {
  @indexes().filter(other => @things[other].replaces == at)
}

// The dataset whose table was uploaded, which this one's was rebuilt from.
fn Model.uploaded(self, at: Size) -> Size {
  if @things[at].is_from_run and @things[at].replaces is some(earlier) {
    @uploaded(earlier)
  } else {
    at
  }
}

fn Model.must_delete_first(self, at: Size) -> Bool {
  @things[at].replaces is some(earlier)
    and (not @things[earlier].owed.is_empty() or @must_delete_first(earlier))
}

fn Model.indexes(self) -> List<Size> { List.filled_by(@things.size, at => at) }

fn Model.ids(self, chosen: [Size]) -> List<Text> { chosen.map(at => @things[at].id) }

// Most steps would be refused if they took any item, so three in four take one that suits them.
fn Model.pick(self, number: u8, suits: fn(Thing) -> Bool) -> Size {
  suitable = @indexes().filter(at => suits(@things[at]))
  choices = if number % 4 == 3 or suitable.is_empty() { @indexes() } else { suitable }
  choices[Int(number) % (choices.size * 4) / 4]
}

fn Thing.is_dataset(self) -> Bool { @origin is :derived(_) }
fn Thing.is_copy(self) -> Bool { @origin is :copied(_) }
fn Thing.is_source(self) -> Bool { not @is_copy() and not @uses.is_empty() }

fn Thing.exceeds(self, kept: [Use]) -> Bool {
  held = @uses + @owed
  if @origin is :recorded(_) {
    kept.is_empty() and not held.is_empty()
  } else {
    held.any(use => not kept.has(use))
  }
}

fn Thing.lose(edit self, lost: [Use], step: Int) {
  @uses.retain(use => not lost.has(use))
  @owed.extend(lost)
  @lost_at.extend(lost.map(use => (use, step)))
  if @is_dataset() { @to_rebuild.extend(lost) }
}

fn expect_created(reply: Reply, is_valid: Bool) {
  expect (reply.status() == 201) == is_valid and reply.status() < 500
}

fn Model.add(edit self, reply: Reply, is_valid: Bool, take thing: Thing) {
  expect_created(reply, is_valid)
  if is_valid { @register(reply.text_at("id"), thing) }
}

fn Model.register(edit self, id: Str, thing: Thing) {
  @things.push(Thing { ..thing, id, first_uses: thing.uses, step: @ends.size })
}

fn Model.withdraw(edit self, id: Str, person: Person, withdrawn: [Use], kept: [Use]) {
  step = @ends.size
  waits_for = @indexes().filter(at => @holds(at, person) and @things[at].exceeds(kept))
  for at in waits_for {
    edit thing = @things[at]
    thing.lose(thing.uses.filter(use => not thing.is_dataset() or not kept.has(use)), step)
  }

  @requests.push(Request { id, person, withdrawn, kept, waits_for, step })
}

// ## The steps

data World { lab: Lab, volunteers: List<Volunteer>, holders: List<TestClient> }

fn take_step(edit model: Model, world: World, step: Step) {
  lab = world.lab
  count = model.things.size
  match step {
    :record(person) => {
      reply = lab.post("/recordings", "\{\"title\":\"A\",\"participant\":{person + 1}}")
      thing = Thing { id: "", origin: :recorded(person), uses: listed(7) }
      model.add(reply, not model.consents[person].is_empty(), thing)
    }
    :derive(first, second, wanted, is_separable) => {
      (a, b) = (model.pick(first, it => it.is_source()), model.pick(second, it => it.is_source()))
      common = model.allowed(a).filter(use => model.allowed(b).has(use))
      asked = wanted.map(bits => listed(bits))
      given = asked else common
      is_valid = [a, b].all(at => model.things[at].is_source())
        and not given.is_empty()
        and given.all(use => common.has(use))
        and (not is_separable
          or [a, b].all(at => model.things[at].is_separable or not model.things[at].is_dataset()))
      thing = Thing { id: "", origin: :derived([a, b]), uses: given, is_separable }
      model.add(lab.try_derive(model.ids([a, b]), asked, is_separable), is_valid, thing)
    }
    :replace(replaced, source) => {
      at = model.pick(replaced, it => not it.to_rebuild.is_empty())
      from = model.pick(source, it => it.is_source())
      given = model.allowed(from)
      is_valid =
        model.things[from].is_source() and given.any(use => model.things[at].to_rebuild.has(use))
      thing = Thing { id: "", origin: :derived([from]), uses: given, replaces: at }
      model.add(lab.replace(model.things[at].id, model.ids([from])), is_valid, thing)
      if is_valid {
        model.things[at].to_rebuild.retain(use => not given.has(use))
      }
    }
    :waive(number) => {
      at = model.pick(number, it => not it.to_rebuild.is_empty())
      edit thing = model.things[at]
      reply = lab.waive(thing.id)
      expect reply.status() == if thing.to_rebuild.is_empty() { 404 } else { 204 }
      thing.to_rebuild.clear()
    }
    :run(number, wanted) => {
      at = model.pick(number, it => it.is_separable and not it.to_rebuild.is_empty())
      run(edit model, lab, at, wanted.map(bits => listed(bits)))
    }
    :share(number, is_for_dave, granted) => {
      at = model.pick(number, it => it.is_dataset())
      holder: Holder = if is_for_dave { :dave } else { :cleo }
      needed = Use.all.filter(use => use == :share or listed(granted).has(use))
      is_valid = model.things[at].is_dataset() and needed.all(use => model.allowed(at).has(use))
      reply = lab.try_share(model.things[at].id, holder.name, listed(granted))
      model.add(reply, is_valid, Thing { id: "", origin: :copied(at), uses: needed, holder })
    }
    :recall(number) => recall(edit model, lab, model.pick(number, it => it.is_copy()))
    :undo_recall(number) => undo_recall(edit model, lab, model.pick(number, it => it.is_recalled))
    :choose(person, bits) => {
      kept = listed(bits)
      withdrawn = model.consents[person].filter(use => not kept.has(use))
      is_withdrawal = not withdrawn.is_empty()
      reply = world.volunteers[person].choose(kept)
      expect reply.status() == 200 and reply.contains("receipt") == is_withdrawal
      model.consents[person] = kept
      if is_withdrawal {
        model.withdraw(reply.text_at("receipt.id"), person, withdrawn, kept)
      }
    }
    :record_withdrawal(person, bits) => {
      kept = model.consents[person].filter(use => not listed(bits).has(use))
      withdrawn = model.consents[person].filter(use => not kept.has(use))
      is_withdrawal = not withdrawn.is_empty()
      body = json.object().put("participant", person + 1).put("withdraws", listed(bits))
      reply = lab.post("/withdrawals", body.finish())
      expect_created(reply, is_withdrawal)
      model.consents[person] = kept
      if is_withdrawal { model.withdraw(reply.text_at("id"), person, withdrawn, kept) }
    }
    :confirm(number, by) => {
      at = model.pick(number, it => not it.owed.is_empty())
      confirm(edit model.things[at], world, by)
    }
    :publish(number, use, steps_ago) => {
      at = model.pick(number, it => it.is_dataset() or it.is_copy())
      publish(edit model, world, at, use, steps_ago)
    }
  }

  if model.things.size > count and model.things[count].is_dataset() and step is not :run(_, _) {
    numbers = model.people_in(count).map(person => "{person + 1}")
    expect lab.upload(model.things[count].id, table_of(count, numbers)).status() == 204
  }

  wait(minute)
  model.ends.push(Clock.now())
  wait(minute)
}

fn recall(edit model: Model, lab: Lab, at: Size) {
  reply = lab.recall(model.things[at].id)
  if not model.things[at].is_copy() {
    expect reply.status() == 404
  } else if not model.replacements(at).is_empty() {
    expect is_refused(reply, 409, "already_replaced")
  } else {
    expect reply.status() == 204
    now = model.ends.size
    edit thing = model.things[at]
    thing.lose(copy thing.uses, now)
    thing.is_recalled = true
  }
}

fn undo_recall(edit model: Model, lab: Lab, at: Size) {
  thing = model.things[at]
  reply = lab.undo_recall(thing.id)
  refusals: List<(Bool, Int, Text)> = [
    (not thing.is_copy(), 404, "not_found"),
    (not thing.is_recalled, 409, "not_recalled"),
    (thing.owed.is_empty(), 409, "already_deleted"),
    (model.requests.any(request => request.waits_for.has(at)), 409, "not_permitted"),
  ]

  if refusals.first_where(it => it.0) is some((_, status, code)) {
    expect is_refused(reply, status, code)
    return
  }

  expect reply.status() == 204
  model.things[at] = Thing {
    ..thing,
    uses: thing.first_uses,
    owed: [],
    lost_at: [],
    is_recalled: false,
  }
}

fn run(edit model: Model, lab: Lab, at: Size, asked: List<Use>?) {
  dataset = model.things[at]
  reply = lab.run(dataset.id, asked)
  wanted = asked else model.due(at)
  left_out =
    model.people_in(at).filter(person => wanted.any(use => model.has_withdrawn(at, person, use)))
  remaining = model.people_in(at).filter(person => not left_out.has(person))
  refusals: List<(Bool, Int, Text)> = [
    (model.due(at).is_empty(), 404, "not_found"),
    (not dataset.is_separable, 422, "not_separable"),
    (wanted.is_empty() or wanted.any(use => not model.due(at).has(use)), 409, "no_rebuild"),
    (remaining.is_empty(), 409, "nobody_left"),
  ]

  if refusals.first_where(it => it.0) is some((_, status, code)) {
    expect is_refused(reply, status, code)
    return
  }

  given = dataset.first_uses.filter(
    use => not remaining.any(person => model.has_withdrawn(at, person, use))
  )
  expect reply.json_at("uses") == json.encode(given)
  expect reply.json_at("left_out") == numbers_of(left_out)
  sources = model.ancestors(at).filter(it => remaining.any(person => model.holds(it, person)))
  rebuilt = model.things.size
  model.things[at].to_rebuild.retain(use => not given.has(use))
  model.register(created(reply), Thing {
    id: "",
    origin: :derived(sources),
    uses: given,
    is_separable: true,
    replaces: at,
    is_from_run: true,
  })

  ended = model.indexes().filter(other => {
    thing = model.things[other]
    thing.origin == :copied(at)
      and thing.uses.is_empty()
      and not thing.is_recalled
      and model.replacements(other).is_empty()
      and thing.first_uses.all(use => given.has(use))
  })

  expect reply.int_at("copies.size") == ended.size
  for index, other in ended {
    (holder, granted) = (model.things[other].holder, model.things[other].first_uses)
    thing = Thing { id: "", origin: :copied(rebuilt), uses: granted, holder, replaces: other }
    model.register(reply.text_at("copies.{index}"), thing)
  }
}

// No two datasets are given the same table.
fn table_of(dataset: Size, people: [Text]) -> Text {
  "participant,x{dataset}\n" + people.map(person => "{person},{dataset}\n").join("")
}

fn confirm(edit thing: Thing, world: World, by: Holder?) {
  sender = by else thing.holder
  reply = if sender == :rita {
    world.lab.confirm(thing.id, thing.uses)
  } else {
    world.holders[Int(sender)].post("/copies/{thing.id}/deletion", "")
  }

  if sender != thing.holder {
    expect reply.status() == if sender == :rita { 403 } else { 404 }
    return
  }

  expect reply.status() == if thing.owed.is_empty() { 409 } else { 204 }
  thing.owed.clear()
}

fn publish(edit model: Model, world: World, at: Size, use: Use, steps_ago: u8?) {
  thing = model.things[at]
  var body = json.object().put("title", "A").put("use", use), step = model.ends.size
  if steps_ago is some(ago) {
    step -= 1 + Int(ago) % step
    body = body.put("published_at", time.format(model.ends[step]))
  }

  had_use =
    model.allowed(at).has(use) or thing.lost_at.any(((lost, when)) => lost == use and step < when)
  is_valid = had_use and (thing.is_dataset() or (thing.is_copy() and use != :share))
  folder = if thing.is_copy() { "/copies" } else { "/studies/{world.lab.study}/datasets" }
  reply = world.holders[Int(thing.holder)].post("{folder}/{thing.id}/publications", body.finish())
  expect_created(reply, is_valid)
  if thing.is_copy() and not is_valid { expect is_unavailable(reply) }
  if is_valid {
    model.talks.push(Talk { id: reply.text_at("id"), thing: at, step })
  }
}

// ## What's compared

fn compare(model: Model, world: World) {
  shown = world.lab.get("/items?limit=200")
  for at in model.indexes() {
    expect shown.json_at("items.{at}.uses") == json.encode(model.allowed(at))
    expect shown.json_at("items.{at}.contributors") == numbers_of(model.people_in(at))
    expect shown.json_at("items.{at}.replaced_by") == json.encode(model.ids(model.replacements(at)))
    if model.things[at].is_from_run {
      expect shown.json_at("items.{at}.sources") == json.encode(model.ids(model.ancestors(at)))
    }

    if model.things[at].is_dataset() { compare_kept_rows(model, at) }
  }

  ordered = model.indexes().filter(at => not model.things[at].owed.is_empty())
  expect ids_in(world.lab.get("/orders?limit=200"), "items") == model.ids(ordered)

  for holder in [Holder.cleo, :dave] {
    held = model.indexes().filter(at => model.things[at].holder == holder)
    expect ids_in(world.holders[Int(holder)].get("/copies"), "items") == model.ids(held)
  }

  for request in model.requests { compare_receipt(model, world, request) }
  compare_rebuilds(model, world.lab)
}

fn compare_kept_rows(model: Model, at: Size) {
  thing = model.things[at]
  kept = model.people_in(at).filter(person => {
    is_to_rebuild = thing.to_rebuild.any(use => not model.has_withdrawn(at, person, use))
    thing.is_separable and (not thing.uses.is_empty() or is_to_rebuild)
  })

  expect json.encode(kept_in(thing.id)) == numbers_of(kept)
}

fn compare_receipt(model: Model, world: World, request: Request) {
  receipt = world.volunteers[request.person].receipt(request.id)
  left = request.waits_for.filter(at => model.things[at].exceeds(request.kept))
  expect ids_in(receipt, "outstanding") == model.ids(left)
  expect ids_in(receipt, "finished") == model.ids(request.waits_for.filter(at => not left.has(at)))
  expect (receipt.text_at("status") == "complete") == left.is_empty()

  earlier =
    model.talks.filter(talk => talk.step < request.step and model.holds(talk.thing, request.person))
  expect ids_in(receipt, "already_published") == earlier.map(talk => talk.id)
}

fn compare_rebuilds(model: Model, lab: Lab) {
  waiting = model.indexes().filter(at => not model.due(at).is_empty())
  expect ids_in(lab.get("/rebuilds?limit=200"), "items") == model.ids(waiting)
  for at in waiting {
    plans = lab.get("/rebuilds/{model.things[at].id}")
    expect plans.int_at("plans.size") == model.due(at).size
    for index, use in model.due(at) {
      recordings = model.salvage(at, use)
      left_out =
        model.people_in(at).filter(person => not recordings.any(it => model.holds(it, person)))
      expect plans.text_at("plans.{index}.use") == use.name
      expect plans.json_at("plans.{index}.recordings") == json.encode(model.ids(recordings))
      expect plans.json_at("plans.{index}.leave_out") == numbers_of(left_out)
    }
  }
}

// Every table is asked for, for every use. A code has to mean one person to one collaborator.
fn compare_downloads(model: Model, world: World) {
  var meanings = Set<(Text, Holder, Person)>()
  for at, thing in model.things {
    people = model.people_in(at)
    match thing.origin {
      :recorded(_) => {}
      :derived(_) => for use in Use.all {
        csv = table_of(model.uploaded(at), people.map(person => "{person + 1}"))
        expect_table(world.lab.download(thing.id, use), model.allowed(at).has(use), csv)
      }
      :copied(dataset) => {
        pairs = world.lab.get("/copies/{thing.id}/codes")
        codes = List.filled_by(people.size, index => pairs.text_at("codes.{index}.code"))
        for index, person in people { meanings.add((codes[index], thing.holder, person)) }
        reply = world.holders[Int(thing.holder)].get("/copies/{thing.id}/table")
        if thing.uses.is_empty() {
          expect is_unavailable(reply)
        } else if model.must_delete_first(at) {
          expect is_refused(reply, 409, "delete_first")
        } else {
          expect reply.body == table_of(model.uploaded(dataset), codes.sorted())
        }
      }
    }
  }

  expect Set.of(meanings.map(((code, _, _)) => code)).size == meanings.size
  expect Set.of(meanings.map(((_, holder, person)) => (holder, person))).size == meanings.size
}

fn expect_table(reply: Reply, is_allowed: Bool, csv: Str) {
  expect if is_allowed { reply.body == csv } else { is_refused(reply, 409, "not_permitted") }
}

fn numbers_of(people: [Person]) -> Text { json.encode(people.map(person => person + 1)) }

fn ids_in(reply: Reply, list: Str) -> List<Text> {
  List.filled_by(reply.int_at("{list}.size"), at => reply.text_at("{list}.{at}.id"))
}

// Three recordings, two layers of datasets, two copies and a talk, so that a short run has
// something to affect.
fn opening(is_separable: Bool) -> List<Step> {
  [
    :record(0),
    :record(1),
    :record(2),
    :derive(0, 4, none, is_separable),
    :derive(12, 8, none, is_separable),
    :share(4, false, 1),
    :share(0, true, 5),
    :publish(0, :present, none),
  ]
}

type Steps = List<Step> where it.size <= 40

test "the server agrees with the model after every step" (steps: Steps, is_separable: Bool)
    with scenarios {
  set_time_limit(5m)
  compare_history(steps, is_separable)
}

// Few of those histories have a run that's accepted, so here each follows a small withdrawal.
data Round { person: Person, withdraws: Use, other: Step, dataset: u8, is_for_all: Bool }
type Rounds = List<Round> where it.size <= 8

test "the server agrees with the model through many runs" (rounds: Rounds) with scenarios {
  set_time_limit(5m)
  var steps = List<Step>()
  for round in rounds {
    bits: Bits = 1 << Int(round.withdraws)
    steps.push(:record_withdrawal(round.person, bits))
    steps.push(round.other)
    steps.push(:run(round.dataset, if round.is_for_all { none } else { some(bits) }))
  }

  compare_history(steps, is_separable: true)
}

// Nor do many have an undo of a recalled copy, so here each comes a few steps after a recall.
type Interlude = List<Step> where it.size <= 3
data Regret { recalled: u8, between: Interlude, undone: u8 }
type Regrets = List<Regret> where it.size <= 6

test "the server agrees with the model through many undone recalls" (regrets: Regrets)
    with scenarios {
  set_time_limit(5m)
  var steps = List<Step>()
  for regret in regrets {
    steps.push(:recall(regret.recalled))
    steps.extend(regret.between)
    steps.push(:undo_recall(regret.undone))
  }

  compare_history(steps, is_separable: true)
}

fn compare_history(steps: [Step], is_separable: Bool) {
  with_server(() => {
    lab = open_lab()
    volunteers = ["vera", "walt", "yuki"].map(name => lab.recruit(name))
    world = World { lab, volunteers, holders: [lab.researcher, sign_up("cleo"), sign_up("dave")] }
    var model = Model {}
    for step in opening(is_separable) { take_step(edit model, world, step) }
    for step in steps {
      take_step(edit model, world, step)
      compare(model, world)
    }

    compare_downloads(model, world)
  })
}

// ## For state.tests

// The ledger's methods can't break the rules about these rows, so the rules' tests write them here.
// They're all in the study "s".
pub fn put_item(edit ledger: Ledger, id: Str, item: Item) { ledger.items.put(("s", id), item) }

pub fn put_sources(edit ledger: Ledger, id: Str, sources: List<Text>?) {
  key: Key = ("s", id)
  if sources is some(ids) { ledger.sources.put(key, ids) } else { ledger.sources.remove(key) }
}
