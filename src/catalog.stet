// The researcher's recordings and datasets.
import json { Json }
import server/http { Created, Reply, Request, Response, SignedIn }
import server/saved_state { Tx }
import server/verbs { Verbs }
import ./access { Researcher }
import ./items { Kind, Participant, Status }
import ./ledger { Entry, Ledger }
import ./paging { Listing, Wanted }
import ./permitted { Use, Uses }
import ./room
import ./saving
import ./state { database, Title }

pub fn add_routes(edit router: http.Router<Text>) {
  saving.routes(edit router, group => {
    group.write("POST /studies/:study/recordings", add_recording)
    group.write("POST /studies/:study/datasets", add_dataset)
  })

  router.read("GET /studies/:study/items", list)
  router.read("GET /studies/:study/items/:id", show)
}

// `uses` is what the item may be used for now.
pub data ItemView is Json {
  id: Text,
  kind: Kind,
  title: Text,
  holder: Text,
  registered_at: Moment,
  sources: List<Text>,
  contributors: List<Participant>,
  uses: List<Use>,
  status: Status,
  replaced_by: List<Text>,
  separable: Bool?,  // only for a dataset
}

pub fn view(ledger: Ledger, study: Str, id: Str) -> ItemView {
  item = ledger.item(study, id)
  ItemView {
    id,
    kind: item.kind,
    title: item.title,
    holder: item.holder.name,
    registered_at: item.registered_at,
    sources: ledger.sources_of(study, id),
    contributors: item.contributors,
    uses: ledger.allowed_uses(study, item).list(),
    status: item.status(),
    replaced_by: item.replacements,
    separable: if item.kind == :dataset { some(item.is_separable) } else { none },
  }
}

fn entry_for(researcher: Researcher, edit tx: Tx, title: Str) -> Entry {
  Entry { study: researcher.study, id: tx.new_id(), title, holder: researcher.account, at: tx.now }
}

data NewRecording is Json { title: Title, participant: Participant }

fn add_recording(
  caller: SignedIn<Text>,
  request: Request,
  study: Str,
  new: NewRecording,
) -> Response {
  room.write(request, caller, (state, tx) => {
    researcher = access.researcher(state, caller, study)
    entry = entry_for(researcher, edit tx, new.title)
    state.ledger.add_recording(entry, new.participant)
    Created(view(state.ledger, study, entry.id)).respond()
  })
}

pub const max_dataset_sources = 1_000

type Sources = List<Text> where 1 <= it.size <= max_dataset_sources, "must have 1 to 1,000 ids"

// Without `uses`, the dataset is for all that its sources allow.
data NewDataset is Json {
  title: Title,
  sources: Sources,
  uses: List<Use>? = none,
  replaces: Text? = none,
  separable: Bool = false,
}

fn add_dataset(caller: SignedIn<Text>, request: Request, study: Str, new: NewDataset) -> Response {
  room.write(request, caller, (state, tx) => {
    researcher = access.researcher(state, caller, study)
    entry = entry_for(researcher, edit tx, new.title)
    state.ledger.add_dataset(
      entry,
      Set.of(new.sources).keys(),
      new.uses.map(listed => Uses.of(listed)),
      new.separable,
    )
    if new.replaces is some(old_id) { state.note_replacement(study, old_id, entry.id) }
    Created(view(state.ledger, study, entry.id)).respond()
  })
}

fn list(caller: SignedIn<Text>, request: Request, study: Str, wanted: Wanted) -> Listing<ItemView> {
  database.read(request, state => {
    researcher = access.researcher(state, caller, study)
    rows = state.ledger.items.all().under(researcher.study)
    paging.listing(
      rows.page(wanted.from, wanted.limit, ((_, id), _) => view(state.ledger, study, id))
    )
  })
}

fn show(caller: SignedIn<Text>, request: Request, study: Str, id: Str) -> ItemView {
  database.read(request, state => {
    view(state.ledger, access.researcher(state, caller, study).study, id)
  })
}
