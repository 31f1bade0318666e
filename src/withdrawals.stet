// Withdrawals, as the researcher sees them. consents.stet has the volunteer's side.
import error
import json { Json }
import server/http { Created, Reply, Request, Response, SignedIn }
import server/verbs { Verbs }
import ./access
import ./items { Participant }
import ./ledger { Choice }
import ./paging { Listing, Wanted }
import ./permitted { Use, Uses }
import ./receipts { Receipt, Summary }
import ./saving
import ./state { database }

pub fn add_routes(edit router: http.Router<Text>) {
  saving.routes(edit router, group => group.write("POST /studies/:study/withdrawals", record))
  router.read("GET /studies/:study/withdrawals", list)
  router.read("GET /studies/:study/withdrawals/:id", show)
}

// It lists what's taken away and not what's left, so that it can't widen a consent.
data NewWithdrawal is Json { participant: Participant, withdraws: List<Use> }

// Records a withdrawal that a volunteer asked for in person, or by mail.
fn record(caller: SignedIn<Text>, request: Request, study: Str, new: NewWithdrawal) -> Response {
  database.write(request, caller, (state, tx) => {
    researcher = access.researcher(state, caller, study)
    tx.allow_when_full()
    choice = Choice {
      study: researcher.study,
      participant: new.participant,
      uses: state.ledger.enrolled_consent(study, new.participant).without(Uses.of(new.withdraws)),
      id: tx.new_id(),
      by: :researcher,
      at: tx.now,
    }

    withdrawal = state.change_consent(choice)
      else fail error.conflict("They permit none of those uses.", code: "nothing_to_withdraw")
    Created(receipts.receipt(state, study, choice.id, withdrawal)).respond()
  })
}

fn list(caller: SignedIn<Text>, request: Request, study: Str, wanted: Wanted) -> Listing<Summary> {
  database.read(request, state => {
    researcher = access.researcher(state, caller, study)
    rows = state.ledger.withdrawals.all().under(researcher.study)
    paging.listing(rows.page(wanted.from, wanted.limit, ((_, id), withdrawal) => {
      receipts.summary(state.ledger, study, id, withdrawal)
    }))
  })
}

fn show(caller: SignedIn<Text>, request: Request, study: Str, id: Str) -> Receipt {
  database.read(request, state => {
    researcher = access.researcher(state, caller, study)
    withdrawal = error.found(state.ledger.withdrawals.get((researcher.study, id)))
    receipts.receipt(state, study, id, withdrawal)
  })
}
