// Who may do what. Handlers get their keys from the values made here, and don't test the caller
// themselves. Whatever isn't the caller's gets 404, as if it didn't exist.
import error
import settings
import server/http { SignedIn }
import server/private_rows { Private }
import ./items { Account, Item, Participant }
import ./ledger { Withdrawal }
import ./names { Names }
import ./permitted { Uses }
import ./sheets { Sheet }
import ./state { database, Person, State }
import ./study_key { StudyKey }

// Refuses a caller who may not begin a study.
pub fn check_approved(sent_key: Text?) {
  claim last StudyKey.admits(_, sent) returned is_admitted
    and sent == sent_key
    and succeeds == is_admitted

  if not settings.Given<StudyKey>.get().admits(sent_key) {
    fail error.new(403, "Beginning a study needs this server's key.", code: "not_approved")
  }
}

// A caller who runs this study.
pub check Researcher { pub readonly study: Text, pub readonly account: Account }

pub fn researcher(state: State, caller: SignedIn<Text>, study: Str) -> Researcher {
  claim succeeds == (state.studies.row(study)?.researcher.id == caller.id)
  claim if succeeds { result.study == study }

  found = error.found(state.studies.get(study))
  if found.researcher.id != caller.id { fail error.not_found() }
  Researcher { study, account: found.researcher }
}

// Begins a write whose 404 for a stranger has to come first: before it waits for its turn, does any
// costly work or gets a full server's 507. The answer still holds in the write, since a study stays
// with its researcher.
pub fn researcher_before_turn(caller: SignedIn<Text>, study: Str) -> Researcher {
  researcher(database.state(), caller, study)
}

pub fn read_person(researcher: Researcher, stored: Private<Person>) -> Person? {
  claim (result is not none) == (stored.owner == researcher.study)

  stored.read(private_rows.read_as(researcher.study))
}

// What's returned can only say whether a text has a name in it, so it's for any caller's request.
pub fn names_in(state: State, study: Str) -> Names {
  reader = private_rows.read_as(study)
  people = state.people.all().under(study).values().filter_map(stored => copy stored.read(reader))
  Names(people.map(person => copy person.name), people.map(person => copy person.account_name))
}

// Whether any of these texts, which a collaborator will see, has a participant's name or account in
// it. This is asked before the write. If someone is enrolled in between, the text is withheld when
// it's shown.
pub fn Researcher.finds_name(self, state: State, texts: [Text]) -> Bool {
  known = names_in(state, @study)
  texts.any(text => known.appear_in(text))
}

// A caller who takes part in this study.
pub check Volunteer { pub readonly study: Text, pub readonly participant: Participant }

pub fn volunteer(state: State, caller: SignedIn<Text>, study: Str) -> Volunteer {
  Volunteer { study, participant: error.found(state.enrollments.get((caller.id, study))) }
}

pub fn own_withdrawal(state: State, volunteer: Volunteer, id: Str) -> Withdrawal {
  claim if succeeds { result.participant == volunteer.participant }

  withdrawal = error.found(state.ledger.withdrawals.get((volunteer.study, id)))
  if withdrawal.participant != volunteer.participant { fail error.not_found() }
  withdrawal
}

// A caller who holds this copy.
pub check Collaborator { pub readonly study: Text, pub readonly id: Text, pub readonly item: Item }

pub fn collaborator(state: State, caller: SignedIn<Text>, id: Str) -> Collaborator {
  study = error.found(state.copies.get((caller.id, id)))
  Collaborator { study, id, item: state.ledger.known_item(study, id) }
}

// The researcher may share a copy, but its holder may never pass it on.
pub fn Collaborator.allowed_uses(self, state: State) -> Uses {
  Uses { ..state.ledger.allowed_uses(@study, @item), share: false }
}

// The copy's table, for as long as it may be shared. Its rows and columns aren't yet fit to show.
pub fn Collaborator.sheet(self, state: State) -> Frozen<Sheet> {
  state.shelf.download(state.ledger, @study, @id, :share)
}
