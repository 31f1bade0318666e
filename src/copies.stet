// The copies that a collaborator holds. Nothing here shows a participant's name or number, the
// study, or the datasets that a copy came from.
import json { Json }
import server/http { Request, Response, SignedIn }
import server/verbs { Verbs }
import ./access { Collaborator }
import ./codes
import ./items { Status }
import ./names { Names }
import ./paging { Listing, Wanted }
import ./permitted { no_uses, Use }
import ./saving
import ./state { database, State }

// A large study's names are slow to gather, and anyone can give a copy from one.
const max_studies_on_page = 5

pub fn add_routes(edit router: http.Router<Text>) {
  router.read("GET /copies", list)
  router.read("GET /copies/:id", show)
  saving.routes(edit router, group => group.write("POST /copies/:id/deletion", confirm_deletion))
}

// A copy that's `suspended` has to be deleted, along with whatever was made from it.
pub data CopyView is Json {
  id: Text,
  title: Text,
  researcher: Text,
  uses: List<Use>,
  status: Status,
  replaced_by: List<Text>,
  participants: List<Text>? = none,  // their codes, which a list of copies leaves out
}

fn view(state: State, collaborator: Collaborator, names: Names) -> CopyView {
  CopyView {
    id: collaborator.id,
    title: names.screen(collaborator.item.title, "(withheld)"),
    researcher: state.study(collaborator.study).researcher.name,
    uses: collaborator.allowed_uses(state).list(),
    status: collaborator.item.status(),
    replaced_by: collaborator.item.replacements,
  }
}

fn list(caller: SignedIn<Text>, request: Request, wanted: Wanted) -> Listing<CopyView> {
  database.read(request, state => held_by(state, caller, wanted))
}

pub fn held_by(state: State, caller: SignedIn<Text>, wanted: Wanted) -> Listing<CopyView> {
  claim if succeeds {
    every item in result.items { is_screened(state, caller.id, item) }
  }

  claim access.names_in.calls.size <= max_studies_on_page

  rows = state.copies.all().under(caller.id)
  (studies, size) = first_studies(rows.page(wanted.from, wanted.limit, (_, study) => study).items)
  page = rows.page(wanted.from, max(size, 1), ((_, id), study) => (study, id))

  var shown = List<CopyView>()
  for study in studies {
    invariant every item in shown { is_screened(state, caller.id, item) }

    names = access.names_in(state, study)
    for (_, id) in page.items {
      if state.copies.get((caller.id, id)) != study { continue }
      shown.push(view(state, access.collaborator(state, caller, id), names))
    }
  }

  Listing { items: shown.sorted_by(item => item.id[..]), next: page.next }
}

// Given the study of each copy, returns those that fit on a page, and how many copies that is.
fn first_studies(of_copies: [Text]) -> (List<Text>, Size) {
  claim result.0.size <= max_studies_on_page

  var studies = List<Text>()
  for at, study in of_copies {
    if studies.has(study) { continue }
    if studies.size == max_studies_on_page { return (studies, at) }
    studies.push(study)
  }

  (studies, of_copies.size)
}

// It's this account's copy, and its title is withheld unless no name is found in it.
spec fn is_screened(state: State, account: Str, shown: CopyView) -> Bool {
  state.copies.row((account, shown.id)) is some(study)
    and (shown.title == "(withheld)"
      or (state.ledger.items.row((study, shown.id))?.title == shown.title
        and not access.names_in(state, study).appear_in(shown.title)))
}

fn show(caller: SignedIn<Text>, request: Request, id: Str) -> CopyView {
  database.read(request, state => details(state, caller, id))
}

pub fn details(state: State, caller: SignedIn<Text>, id: Str) -> CopyView {
  claim if succeeds { result.id == id and is_screened(state, caller.id, result) }

  collaborator = access.collaborator(state, caller, id)
  var shown = view(state, collaborator, access.names_in(state, collaborator.study))
  if shown.status == :active {
    key = state.study(collaborator.study).code_key
    listed =
      collaborator.item.contributors.map(participant => codes.code(key, caller.id, participant))
    shown.participants = listed.sorted()  // In their numbers' order, two lists could be matched.
  }

  shown
}

// The header that the holder gets for a table with these columns.
pub fn shown_columns(state: State, collaborator: Collaborator, columns: [Text]) -> List<Text> {
  claim if succeeds {
    every at in 1..result.size {
      result[at] == stand_in(at)
        or not access.names_in(state, collaborator.study).appear_in(result[at])
    }
  }

  screened(columns, access.names_in(state, collaborator.study))
}

// The first column's name is the service's own word, and not the researcher's.
fn screened(columns: [Text], names: Names) -> List<Text> {
  List.filled_by(columns.size, at => {
    if at == 0 { copy columns[at] } else { names.screen(columns[at], stand_in(at)) }
  })
}

pub fn stand_in(column: Size) -> Text { "withheld_{column + 1}" }

fn confirm_deletion(caller: SignedIn<Text>, request: Request, id: Str) -> Response {
  database.write(request, caller, (state, tx) => {
    collaborator = access.collaborator(state, caller, id)
    tx.allow_when_full()
    state.ledger.confirm(collaborator.study, id, tx.user_id, no_uses, tx.now)
    http.empty(204)
  })
}
