// Talks, papers and data releases. A withdrawal can't undo one, so its receipt lists them.
import error
import format
import json { Json }
import server/http { Created, Reply, Request, Response, SignedIn }
import server/saved_state { Tx }
import server/verbs { Verbs }
import ./access
import ./items { Item }
import ./paging { Listing, Wanted }
import ./permitted { Use }
import ./refusals { not_usable }
import ./room
import ./saving
import ./state { database, max_collaborator_publications, Publication, State, Title }

pub const max_publications = 2_000

pub fn add_routes(edit router: http.Router<Text>) {
  saving.routes(edit router, group => {
    group.write("POST /studies/:study/datasets/:id/publications", publish_dataset)
    group.write("POST /copies/:id/publications", publish_copy)
  })

  router.read("GET /studies/:study/publications", list)
}

pub data PublicationView is Json { id: Text, title: Text, use: Use, by: Text, published_at: Moment }

pub fn view(id: Str, publication: Publication) -> PublicationView {
  Publication { title, use, by, at, .. } = publication
  PublicationView { id, title, use, by, published_at: at }
}

// `published_at` is for one that's registered late, perhaps even after a withdrawal.
data NewPublication is Json { title: Title, use: Use, published_at: Moment? = none }

fn publish_dataset(
  caller: SignedIn<Text>,
  request: Request,
  study: Str,
  id: Str,
  new: NewPublication,
) -> Response {
  room.write(request, caller, (state, tx) => {
    researcher = access.researcher(state, caller, study)
    dataset = state.ledger.item_of_kind(researcher.study, id, :dataset)
    publish(edit state, edit tx, study, id, dataset, new)
  })
}

fn publish_copy(
  caller: SignedIn<Text>,
  request: Request,
  id: Str,
  new: NewPublication,
) -> Response {
  room.write(request, caller, (state, tx) => {
    collaborator = access.collaborator(state, caller, id)
    if new.use == :share { fail not_usable(:shared_copy) }  // A copy can't be passed on.
    publish(edit state, edit tx, collaborator.study, id, collaborator.item, new)
  })
}

fn publish(
  edit state: State,
  edit tx: Tx,
  study: Str,
  item_id: Str,
  item: Item,
  new: NewPublication,
) -> Response {
  at: Moment = new.published_at else tx.now
  error.check(at <= tx.now, "published_at can't be in the future.", code: "in_the_future")
  is_allowed = state.ledger.allowed_uses(study, item).has(new.use)
    or (new.published_at is not none and item.lost_after(new.use, at))
  if not is_allowed { fail not_usable(item.kind) }

  if state.publications.count_under(study) >= max_publications {
    fail error.conflict("A study can have {max_publications} publications.", code: "over_quota")
  }

  by = item.holder.name
  if by != state.study(study).researcher.name
      and state.publications.count_by(it => it.author, (study, by))
        >= max_collaborator_publications {
    fail error.conflict(
      "A collaborator can register {max_collaborator_publications} publications from a study.",
      code: "over_quota",
    )
  }

  id = tx.new_id()
  publication = Publication { item: item_id, title: new.title, use: new.use, by, at }
  state.publications.insert((study, id), publication)
  Created(view(id, publication)).respond()
}

data Listed is Json { item: Text, publication: format.Flat<PublicationView> }

fn list(caller: SignedIn<Text>, request: Request, study: Str, wanted: Wanted) -> Listing<Listed> {
  database.read(request, state => {
    researcher = access.researcher(state, caller, study)
    rows = state.publications.all().under(researcher.study)
    paging.listing(rows.page(wanted.from, wanted.limit, ((_, id), publication) => {
      Listed { item: publication.item, publication: format.Flat(view(id, publication)) }
    }))
  })
}
