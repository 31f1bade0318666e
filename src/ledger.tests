// Compares the server with a slow model. The model keeps no lists of contributors, and finds them
// by walking back through the sources each time.
import json
import server/scenarios { Reply, TestClient }
import ./scenes { Lab, open_lab, sign_up, Volunteer, with_server }

type Person = Int where 0 <= it <= 2

// A u8 picks one of the items so far.
type Step =
  | record(Person)
  | derive(u8, u8)
  | share(u8, Bool, Bool)
  | choose(Person, Bool, Bool, Bool)
  | confirm(u8)

type Origin = recorded(Person) | derived(Size, Size) | copied(Size)

// `owed` is what it has lost, and its holder hasn't confirmed.
data Thing { id: Text, origin: Origin, uses: List<Use>, owed: List<Use> = [] }
data Request { id: Text, person: Person, kept: List<Use>, waits_for: List<Size> }

type Model {
  consents: List<List<Use>> = List.filled(3, Use.all.map(use => use)),
  things: List<Thing> = [],
  requests: List<Request> = [],
}

fn Model.holds(self, at: Size, person: Person) -> Bool {
  match @things[at].origin {
    :recorded(whose) => whose == person
    :derived(a, b) => @holds(a, person) or @holds(b, person)
    :copied(source) => @holds(source, person)
  }
}

fn Model.is_permitted(self, at: Size, use: Use) -> Bool {
  [0, 1, 2].all(person => not @holds(at, person) or @consents[person].has(use))
}

fn Model.allowed(self, at: Size) -> List<Use> {
  @things[at].uses.filter(use => @is_permitted(at, use))
}

fn Thing.exceeds(self, kept: [Use]) -> Bool {
  held = @uses + @owed
  if @origin is :recorded(_) {
    kept.is_empty() and not held.is_empty()
  } else {
    held.any(use => not kept.has(use))
  }
}

fn Model.add(edit self, reply: Reply, is_valid: Bool, origin: Origin, given: [Use]) {
  expect (reply.status() == 201) == is_valid and reply.status() < 500
  if is_valid {
    @things.push(Thing { id: reply.text_at("id"), origin, uses: given })
  }
}

fn Model.choose(edit self, reply: Reply, person: Person, kept: [Use]) {
  is_withdrawal = @consents[person].any(use => not kept.has(use))
  @consents[person] = kept
  expect reply.status() == 200 and reply.contains("receipt") == is_withdrawal
  if not is_withdrawal { return }

  var waits_for = List<Size>()
  for at in 0..@things.size {
    if not @holds(at, person) or not @things[at].exceeds(kept) { continue }
    waits_for.push(at)
    edit thing = @things[at]
    lost = if thing.origin is :derived(_, _) {
      thing.uses.filter(use => not kept.has(use))
    } else {
      copy thing.uses
    }

    thing.uses.retain(use => not lost.has(use))
    thing.owed.extend(lost)
  }

  @requests.push(Request { id: reply.text_at("receipt.id"), person, kept, waits_for })
}

fn listed(analyze: Bool, share: Bool, present: Bool) -> List<Use> {
  Use.all.filter(use => match use {
    :analyze => analyze
    :share => share
    :present => present
  })
}

data World { lab: Lab, volunteers: List<Volunteer>, cleo: TestClient }

fn take_step(edit model: Model, world: World, step: Step) {
  World { lab, volunteers, cleo } = world
  count = model.things.size
  match step {
    :record(person) => {
      reply = lab.post("/recordings", "\{\"title\":\"A\",\"participant\":{person + 1}}")
      model.add(reply, not model.consents[person].is_empty(), :recorded(person), Use.all)
    }
    :derive(first, second) => {
      (a, b) = (Int(first) % count, Int(second) % count)
      common = Use.all.filter(use => model.allowed(a).has(use) and model.allowed(b).has(use))
      is_usable = [a, b].all(
        at => model.things[at].origin is not :copied(_) and not model.things[at].uses.is_empty()
      )
      reply = lab.try_derive([model.things[a].id, model.things[b].id])
      model.add(reply, is_usable and not common.is_empty(), :derived(a, b), common)
    }
    :share(pick, analyze, present) => {
      (at, needed) = (Int(pick) % count, listed(analyze, true, present))
      is_valid =
        model.things[at].origin is :derived(_, _) and needed.all(use => model.allowed(at).has(use))
      reply = lab.try_share(model.things[at].id, "cleo", listed(analyze, false, present))
      model.add(reply, is_valid, :copied(at), needed)
    }
    :choose(person, analyze, share, present) => {
      kept = listed(analyze, share, present)
      model.choose(volunteers[person].choose(kept), person, kept)
    }
    :confirm(pick) => {
      edit thing = model.things[Int(pick) % count]
      reply = if thing.origin is :copied(_) {
        cleo.post("/copies/{thing.id}/deletion", "")
      } else {
        lab.confirm(thing.id, thing.uses)
      }

      expect reply.status() == if thing.owed.is_empty() { 409 } else { 204 }
      thing.owed.clear()
    }
  }
}

fn compare(model: Model, world: World) {
  shown = world.lab.get("/items?limit=200")
  for at in 0..model.things.size {
    expect shown.json_at("items.{at}.uses") == json.encode(model.allowed(at))
  }

  ordered = model.things.filter(thing => not thing.owed.is_empty()).map(thing => thing.id)
  expect ids_in(world.lab.get("/orders?limit=200"), "items") == ordered

  for request in model.requests {
    receipt = world.volunteers[request.person].receipt(request.id)
    left = request.waits_for.filter(at => model.things[at].exceeds(request.kept))
    expect ids_in(receipt, "outstanding") == left.map(at => model.things[at].id)
    expect receipt.int_at("finished.size") == request.waits_for.size - left.size
    expect (receipt.text_at("status") == "complete") == left.is_empty()
  }
}

fn ids_in(reply: Reply, list: Str) -> List<Text> {
  List.filled_by(reply.int_at("{list}.size"), at => reply.text_at("{list}.{at}.id"))
}

// Three recordings, two layers of datasets and a copy, so that a short run has something to affect.
const opening: List<Step> = [
  :record(0),
  :record(1),
  :record(2),
  :derive(0, 1),
  :derive(3, 2),
  :share(4, true, false),
]

type Steps = List<Step> where it.size <= 40

test "the server agrees with the model after every step" (steps: Steps) with scenarios {
  set_time_limit(5m)
  with_server(() => {
    lab = open_lab()
    volunteers = ["vera", "walt", "yuki"].map(name => lab.recruit(name))
    world = World { lab, volunteers, cleo: sign_up("cleo") }
    var model = Model {}
    for step in opening { take_step(edit model, world, step) }
    for step in steps {
      take_step(edit model, world, step)
      compare(model, world)
    }
  })
}
