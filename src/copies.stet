// The copies that a collaborator holds. Nothing here shows a participant's name or number, the
// study, or the datasets that a copy came from.
import json { Json }
import server/http { Request, Response, SignedIn }
import server/verbs { Verbs }
import ./access { Collaborator }
import ./codes
import ./items { Status }
import ./paging { Listing, Wanted }
import ./permitted { no_uses, Use }
import ./state { database, State }

pub fn add_routes(edit router: http.Router<Text>) {
  router.read("GET /copies", list)
  router.read("GET /copies/:id", show)
  router.write("POST /copies/:id/deletion", confirm_deletion)
}

// A copy that's `suspended` has to be deleted, along with whatever was made from it.
data CopyView is Json {
  id: Text,
  title: Text,
  researcher: Text,
  uses: List<Use>,
  status: Status,
  participants: List<Text>? = none,  // their codes, which a list of copies leaves out
}

fn view(state: State, collaborator: Collaborator) -> CopyView {
  CopyView {
    id: collaborator.id,
    title: collaborator.item.title,
    researcher: state.study(collaborator.study).researcher.name,
    uses: collaborator.allowed_uses(state).list(),
    status: collaborator.item.status(),
  }
}

fn list(caller: SignedIn<Text>, request: Request, wanted: Wanted) -> Listing<CopyView> {
  database.read(request, state => {
    rows = state.copies.all().under(caller.id)
    paging.listing(rows.page(wanted.from, wanted.limit, ((_, id), _) => {
      view(state, access.collaborator(state, caller, id))
    }))
  })
}

fn show(caller: SignedIn<Text>, request: Request, id: Str) -> CopyView {
  database.read(request, state => {
    collaborator = access.collaborator(state, caller, id)
    var shown = view(state, collaborator)
    if shown.status == :active {
      key = state.study(collaborator.study).code_key
      listed =
        collaborator.item.contributors.map(participant => codes.code(key, caller.id, participant))
      shown.participants = listed.sorted()  // In their numbers' order, two lists could be matched.
    }

    shown
  })
}

fn confirm_deletion(caller: SignedIn<Text>, request: Request, id: Str) -> Response {
  database.write(request, caller, (state, tx) => {
    collaborator = access.collaborator(state, caller, id)
    tx.allow_when_full()
    state.ledger.confirm(collaborator.study, id, tx.user_id, no_uses, tx.now)
    http.empty(204)
  })
}
