// Giving a copy of a dataset to a collaborator, and taking it back. copies.stet has their side.
import json { Json }
import server/http { Created, Reply, Request, Response, SignedIn }
import server/verbs { Verbs }
import ./access
import ./accounts
import ./catalog
import ./codes
import ./items { Account }
import ./ledger { Entry }
import ./permitted { Use, Uses }
import ./refusals { names_someone }
import ./room
import ./saving
import ./state { database, Title }

pub fn add_routes(edit router: http.Router<Text>) {
  saving.routes(edit router, group => {
    group.write("POST /studies/:study/copies", share)
    group.write("POST /studies/:study/copies/:id/recall", recall)
    group.write("DELETE /studies/:study/copies/:id/recall", undo_recall)
  })

  router.read("GET /studies/:study/copies/:id/codes", show_codes)
}

// `uses` is what the collaborator may do with it. They see this title, and not the dataset's.
data NewCopy is Json { title: Title, dataset: Text, collaborator: Title, uses: List<Use> }

fn share(caller: SignedIn<Text>, request: Request, study: Str, new: NewCopy) -> Response {
  researcher = access.researcher_before_turn(caller, study)
  has_name = database.read(request, state => researcher.finds_name(state, [new.title]))
  room.write(request, caller, (state, tx) => {
    if has_name { fail names_someone() }
    member = accounts.named(tx, new.collaborator)
    holder = Account { id: member.id, name: member.name }
    entry = Entry { study: researcher.study, id: tx.new_id(), title: new.title, holder, at: tx.now }
    state.ledger.add_copy(entry, new.dataset, Uses.of(new.uses))
    state.copies.insert((member.id, entry.id), study)
    Created(catalog.view(state.ledger, study, entry.id)).respond()
  })
}

data Pairing { participant: Int, code: Text }
data Pairings is Json { codes: List<Pairing> }

// Lets the researcher tell whom a collaborator is asking about.
fn show_codes(caller: SignedIn<Text>, request: Request, study: Str, id: Str) -> Pairings {
  database.read(request, state => {
    researcher = access.researcher(state, caller, study)
    item = state.ledger.item_of_kind(researcher.study, id, :shared_copy)
    key = state.study(study).code_key
    Pairings {
      codes: item.contributors.map(participant => {
        Pairing { participant, code: codes.code(key, item.holder.id, participant) }
      }),
    }
  })
}

fn recall(caller: SignedIn<Text>, request: Request, study: Str, id: Str) -> Response {
  database.write(request, caller, (state, tx) => {
    researcher = access.researcher(state, caller, study)
    tx.allow_when_full()
    state.ledger.recall(researcher.study, id, tx.now)
    http.empty(204)
  })
}

fn undo_recall(caller: SignedIn<Text>, request: Request, study: Str, id: Str) -> Response {
  researcher = access.researcher_before_turn(caller, study)
  room.write(request, caller, (state, _) => {
    state.ledger.undo_recall(researcher.study, id)
    http.empty(204)
  })
}
