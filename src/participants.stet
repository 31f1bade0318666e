// The researcher's list of participants.
import error
import json { Json }
import server/http { Created, Reply, Request, Response, SignedIn }
import server/private_rows { Private }
import server/verbs { Verbs }
import ./access
import ./accounts
import ./paging { Listing, Wanted }
import ./permitted { Use }
import ./room
import ./saving
import ./state { database, Person, Title }

pub fn add_routes(edit router: http.Router<Text>) {
  saving.routes(edit router, group => group.write("POST /studies/:study/participants", enroll))
  router.read("GET /studies/:study/participants", list)
}

// `account` is the name that the volunteer logs in with.
data NewParticipant is Json { account: Title, name: Title }
data ParticipantView is Json { participant: Int, account: Text, name: Text, uses: List<Use> }

fn enroll(caller: SignedIn<Text>, request: Request, study: Str, new: NewParticipant) -> Response {
  room.write(request, caller, (state, tx) => {
    researcher = access.researcher(state, caller, study)
    member = accounts.named(tx, new.account)
    if state.enrollments.has((member.id, study)) {
      fail error.conflict("That account is already in the study.", code: "already_enrolled")
    }

    participant = state.ledger.enroll(researcher.study)
    person = Person { name: new.name, account_name: member.name }
    state.people.insert((study, participant), Private(study, person))
    state.enrollments.insert((member.id, study), participant)
    Created(ParticipantView { participant, account: member.name, name: new.name, uses: [] })
      .respond()
  })
}

fn list(
  caller: SignedIn<Text>,
  request: Request,
  study: Str,
  wanted: Wanted,
) -> Listing<ParticipantView> {
  database.read(request, state => {
    researcher = access.researcher(state, caller, study)
    rows = state.people.all().under(researcher.study)
    paging.listing(rows.page(wanted.from, wanted.limit, ((_, participant), stored) => {
      person = try access.read_person(researcher, stored)
      permits = state.ledger.consent(study, participant).list()
      ParticipantView {
        participant,
        account: person.account_name,
        name: person.name,
        uses: permits,
      }
    }))
  })
}
