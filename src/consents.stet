// A volunteer's own consents.
import json { Json }
import server/http { Request, Response, SignedIn }
import server/verbs { Verbs }
import ./access
import ./paging { Listing, Wanted }
import ./permitted { Use, Uses }
import ./state { database, State }

pub fn add_routes(edit router: http.Router<Text>) {
  router.read("GET /consents", list)
  router.write("PUT /consents/:study", choose)
}

data ConsentView is Json { study: Text, title: Text, researcher: Text, uses: List<Use> }

fn list(caller: SignedIn<Text>, request: Request, wanted: Wanted) -> Listing<ConsentView> {
  database.read(request, state => {
    rows = state.enrollments.all().under(caller.id)
    paging.listing(rows.page(wanted.from, wanted.limit, ((_, id), participant) => {
      study = state.studies.get(id) else panic("a study is never removed")
      ConsentView {
        study: id,
        title: study.title,
        researcher: study.researcher.name,
        uses: state.ledger.consent(id, participant).list(),
      }
    }))
  })
}

// All that the volunteer permits from now on.
data Choice is Json { uses: List<Use> }

fn choose(caller: SignedIn<Text>, request: Request, study: Str, choice: Choice) -> Response {
  database.write(request, caller, (state, tx) => {
    volunteer = access.volunteer(state, tx.user_id, study)
    chosen = Uses.of(choice.uses)
    tx.allow_when_full()  // A withdrawal has to work on a full server.
    state.ledger.set_consent(volunteer.study, volunteer.participant, chosen)
    http.json_of(200, Choice { uses: chosen.list() })
  })
}
