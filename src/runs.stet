// Running a separable dataset's rebuild, by dropping the rows of those who have withdrawn, and
// giving its copies out again.
import error
import json { Json }
import system
import server/http { Created, Reply, Request, Response, SignedIn }
import server/saved_state { Tx }
import server/verbs { Verbs }
import ./access
import ./catalog { max_dataset_sources }
import ./footprint
import ./history { History, withdrew_any }
import ./items { Item, Participant }
import ./ledger { Entry, Key, Ledger }
import ./permitted { Use, Uses }
import ./rebuilds
import ./refusals { no_rebuild, no_table }
import ./room
import ./saving
import ./state { database, State }

pub fn add_routes(edit router: http.Router<Text>) {
  saving.routes(edit router, group => group.write("POST /studies/:study/rebuilds/:id/run", run))
}

// Without `uses`, it's for all that the rebuild lists.
data NewRun is Json { uses: List<Use>? = none }
data RunView is Json { id: Text, uses: List<Use>, left_out: List<Participant>, copies: List<Text> }

fn run(caller: SignedIn<Text>, request: Request, study: Str, id: Str, new: NewRun) -> Response {
  researcher = access.researcher_before_turn(caller, study)
  asked = new.uses.map(listed => Uses.of(listed))

  // A run goes alone, since what it needs could grow with any other request.
  room.in_turn(system.no_limit, () => {
    needed = database.read(request, state => bytes_needed(state, study, id))
    if not room.is_left() or not room.can_hold(needed) {
      // These refusals come before a full server's.
      _ = database.read(request, state => decide(state, study, id, asked))
      fail room.none_left()
    }

    room.write_in_turn(request, caller, (state, tx) => {
      Created(carry_out(edit state, edit tx, researcher.study, id, asked)).respond()
    })
  })
}

// This counts every copy, since a withdrawal may end them before the run is saved.
fn bytes_needed(state: State, study: Str, id: Str) -> Size {
  copies_bytes = state.ledger.bytes_to_rewrite_copies(study, id)
  footprint.of_run(state.shelf.kept_bytes(study, id), copies_bytes)
}

fn carry_out(edit state: State, edit tx: Tx, study: Str, id: Str, asked: Uses?) -> RunView {
  claim if (old state).ledger.is_sound() { state.ledger.is_sound() }
  claim if succeeds and (old state).keeps_only_wanted() { state.keeps_only_wanted() }
  claim state.ledger.settles_nothing_since((old state).ledger)
  claim every key: Key {
    if (old state).ledger.items.row(key) is none and state.ledger.items.row(key) is some(made) {
      made.losses.is_empty()
    }
  }

  // Nobody in the new dataset has withdrawn one of its uses.
  claim if succeeds {
    state.ledger.items.row((study, result.id)) is some(made)
      and every participant in made.contributors {
        not withdrew_any((old state).ledger, study, participant, id, made.uses)
      }
  }

  selection = decide(state, study, id, asked)
  new_id = tx.new_id()
  replace_dataset(edit state, study, id, new_id, selection, tx.now)
  copies = replace_copies(edit state, edit tx, study, id, new_id)
  RunView { id: new_id, uses: selection.uses.list(), left_out: selection.left_out, copies }
}

fn replace_dataset(
  edit state: State,
  study: Str,
  id: Str,
  new_id: Str,
  selection: Selection,
  at: Moment,
) {
  claim if succeeds and (old state).keeps_only_wanted() { state.keeps_only_wanted() }

  sources = recordings_of(state.ledger, study, id, selection.remaining)
  if sources.size > max_dataset_sources {
    fail error.conflict("A dataset can have {max_dataset_sources} sources.", code: "over_quota")
  }

  Item { title, holder, .. } = state.ledger.item(study, id)
  entry = Entry { study, id: new_id, title, holder, at }
  state.ledger.add_dataset(entry, sources, selection.uses, is_separable: true)
  if state.ledger.item(study, new_id).contributors != selection.remaining {
    panic("everyone in a dataset has a recording behind it")
  }

  state.ledger.note_replacement(study, id, new_id)
  state.shelf.rebuild(state.ledger, study, id, new_id)
}

fn replace_copies(
  edit state: State,
  edit tx: Tx,
  study: Str,
  old_dataset: Str,
  new_dataset: Str,
) -> List<Text> {
  claim if (old state).ledger.is_sound() { state.ledger.is_sound() }
  claim if (old state).keeps_only_wanted() { state.keeps_only_wanted() }
  claim state.ledger.only_adds_copies_to((old state).ledger)

  allowed = state.ledger.item(study, new_dataset).uses
  ended = state.ledger.replaceable_copies(study, old_dataset, allowed)
  state.ledger.check_source_quota(study, ended.size)

  var given = List<Text>()
  for old_id in ended {
    invariant if (old state).ledger.is_sound() { state.ledger.is_sound() }

    id = tx.new_id()
    state.ledger.replace_copy(study, old_id, id, new_dataset, tx.now)
    state.copies.insert((state.ledger.item(study, id).holder.id, id), study)
    given.push(id)
  }

  given
}

// Who is in the new dataset, and what it's for.
data Selection { remaining: List<Participant>, left_out: List<Participant>, uses: Uses }

fn decide(state: State, study: Str, id: Str, asked: Uses?) -> Selection {
  dataset = state.ledger.item(study, id)
  listed = rebuilds.listed_uses(state.ledger, study, id, dataset)
  if listed.is_empty() { fail error.not_found() }
  if not dataset.is_separable {
    fail error.new(422, "The dataset isn't separable. Rebuild it by hand.", code: "not_separable")
  }

  wanted = asked else listed
  if wanted.is_empty() or not wanted.is_within(listed) { fail no_rebuild() }

  selection = select(state.ledger, study, id, dataset, wanted)
  if selection.remaining.is_empty() {
    fail error.conflict("Everyone has withdrawn one of those uses.", code: "nobody_left")
  }

  if not state.shelf.has_portions(study, id) { fail no_table() }
  selection
}

fn select(ledger: Ledger, study: Str, id: Str, dataset: Item, wanted: Uses) -> Selection {
  // It leaves out exactly those who have withdrawn a wanted use, and keeps the others.
  claim every participant: Participant {
    result.left_out.has(participant)
      == (dataset.contributors.has(participant)
        and withdrew_any(ledger, study, participant, id, wanted))
  }

  claim every participant: Participant {
    result.remaining.has(participant)
      == (dataset.contributors.has(participant) and not result.left_out.has(participant))
  }

  claim every participant in result.remaining {
    not withdrew_any(ledger, study, participant, id, result.uses)
  }

  var remaining = List<Participant>(), left_out = List<Participant>()
  var allowed = dataset.registered_uses()
  for participant in dataset.contributors {
    withdrawn = History(ledger, study, participant).since(id)
    if withdrawn.intersection(wanted).is_empty() {
      remaining.push(participant)
      allowed = allowed.without(withdrawn)
    } else {
      left_out.push(participant)
    }
  }

  Selection { remaining, left_out, uses: allowed }
}

fn recordings_of(ledger: Ledger, study: Str, id: Str, people: [Participant]) -> List<Text> {
  rebuilds.recordings_behind(ledger, study, id).filter(recording => {
    ledger.items.get((study, recording)) is some(item)
      and item.contributors.all(it => people.has(it))
  })
}
