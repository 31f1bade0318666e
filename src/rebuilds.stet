// The datasets that have to be made again for the uses that they lost, and what to make them from.
// A rebuild is closed by registering a dataset that `replaces` the old one, or by waiving it.
// runs.stet makes that dataset for the researcher, if the old one is separable.
import error
import json { Json }
import server/http { Request, Response, SignedIn }
import server/verbs { Verbs }
import ./access
import ./items { Item, Participant }
import ./ledger { Ledger }
import ./paging { Listing, Wanted }
import ./permitted { no_uses, Use, Uses }
import ./saving
import ./state { database }

pub fn add_routes(edit router: http.Router<Text>) {
  router.read("GET /studies/:study/rebuilds", list)
  router.read("GET /studies/:study/rebuilds/:id", show)
  saving.routes(edit router, group => group.write("DELETE /studies/:study/rebuilds/:id", waive))
}

// For each item, the uses that at least one of the recordings behind it still allows.
type Salvage { by_item: Map<Text, Uses> }

fn Salvage.new(ledger: Ledger, study: Str) -> Salvage {
  var by_item = Map<Text, Uses>()

  // Ids sort by age, so every source is reached before what was made from it.
  for row in ledger.items.all().under(study) {
    (id, item) = (row.key().1, row.value())
    var left = if item.kind == :recording { ledger.allowed_uses(study, item) } else { no_uses }
    for source in ledger.sources_of(study, id) {
      left = left.union(by_item.get(source) else panic("a source is older than its dataset"))
    }

    by_item[id] = left
  }

  Salvage { by_item }
}

fn Salvage.left_in(self, id: Str) -> Uses { @by_item.get(id) else panic("it has every item") }

// There's nothing to rebuild for a use that nobody in the dataset still allows.
fn Salvage.due(self, id: Str, item: Item) -> Uses { item.to_rebuild.intersection(@left_in(id)) }

pub fn listed_uses(ledger: Ledger, study: Str, id: Str, item: Item) -> Uses {
  Salvage(ledger, study).due(id, item)
}

data Rebuild is Json { id: Text, title: Text, uses: List<Use> }

// Each dataset comes after its sources, so this is an order to work in.
fn list(caller: SignedIn<Text>, request: Request, study: Str, wanted: Wanted) -> Listing<Rebuild> {
  database.read(request, state => {
    researcher = access.researcher(state, caller, study)
    salvage = Salvage(state.ledger, researcher.study)
    rows = state.ledger.items.all().under(researcher.study)
    paging.listing(rows.page(wanted.from, wanted.limit, ((_, id), item) => {
      due = salvage.due(id, item)
      if due.is_empty() { none } else { some(Rebuild { id, title: item.title, uses: due.list() }) }
    }))
  })
}

// Different people may have withdrawn different uses, so each use has its own plan.
data Plan { use: Use, recordings: List<Text>, leave_out: List<Participant> }
data Plans is Json { id: Text, title: Text, plans: List<Plan> }

fn show(caller: SignedIn<Text>, request: Request, study: Str, id: Str) -> Plans {
  database.read(request, state => {
    researcher = access.researcher(state, caller, study)
    dataset = state.ledger.item(researcher.study, id)
    salvage = Salvage(state.ledger, study)
    due = salvage.due(id, dataset)
    if due.is_empty() { fail error.not_found() }

    behind = recordings_behind(state.ledger, study, id)
    plans = due.list().map(use => {
      recordings = behind.filter(recording => salvage.left_in(recording).has(use))
      staying =
        Set.of(recordings.flat_map(recording => state.ledger.item(study, recording).contributors))
      Plan { use, recordings, leave_out: dataset.contributors.filter(one => not staying.has(one)) }
    })

    Plans { id, title: dataset.title, plans }
  })
}

pub fn recordings_behind(ledger: Ledger, study: Str, id: Str) -> List<Text> {
  var recordings = List<Text>(), seen = Set<Text>(), waiting: List<Text> = [id]
  while waiting.pop() is some(next) {
    sources = ledger.sources_of(study, next)
    if sources.is_empty() { recordings.push(next) }
    for source in sources {
      if seen.add(source) { waiting.push(source) }
    }
  }

  recordings.sorted()
}

fn waive(caller: SignedIn<Text>, request: Request, study: Str, id: Str) -> Response {
  database.write(request, caller, (state, _) => {
    researcher = access.researcher(state, caller, study)
    state.waive_rebuild(researcher.study, id)
    http.empty(204)
  })
}
