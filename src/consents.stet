// A volunteer's own consents, and the receipts for their withdrawals.
import json { Json }
import server/http { Request, Response, SignedIn }
import server/verbs { Verbs }
import ./access
import ./ledger { Choice }
import ./paging { Listing, Wanted }
import ./permitted { Use, Uses }
import ./receipts { Receipt, Summary }
import ./room
import ./saving
import ./state { database }

pub fn add_routes(edit router: http.Router<Text>) {
  router.read("GET /consents", list)
  saving.routes(edit router, group => group.write("PUT /consents/:study", choose))
  router.read("GET /consents/:study/receipts", list_receipts)
  router.read("GET /consents/:study/receipts/:id", show_receipt)
}

data ConsentView is Json { study: Text, title: Text, researcher: Text, uses: List<Use> }

fn list(caller: SignedIn<Text>, request: Request, wanted: Wanted) -> Listing<ConsentView> {
  database.read(request, state => {
    rows = state.enrollments.all().under(caller.id)
    paging.listing(rows.page(wanted.from, wanted.limit, ((_, id), participant) => {
      study = state.study(id)
      ConsentView {
        study: id,
        title: study.title,
        researcher: study.researcher.name,
        uses: state.ledger.consent(id, participant).list(),
      }
    }))
  })
}

// All that the volunteer permits from now on.
data NewConsent is Json { uses: List<Use> }

// There's a receipt if any use was taken away.
data Chosen is Json { uses: List<Use>, receipt: Receipt? }

fn choose(caller: SignedIn<Text>, request: Request, study: Str, new: NewConsent) -> Response {
  has_room = room.is_left()
  database.write(request, caller, (state, tx) => {
    volunteer = access.volunteer(state, caller, study)
    tx.allow_when_full()  // A withdrawal has to work on a full server.
    choice = Choice {
      study: volunteer.study,
      participant: volunteer.participant,
      uses: Uses.of(new.uses),
      id: tx.new_id(),
      by: :volunteer,
      at: tx.now,
    }

    // Widening makes way for another withdrawal, so the two in turn could use up the room.
    earlier = state.ledger.consent(choice.study, choice.participant)
    if not has_room and not choice.uses.is_within(earlier) { fail room.none_left() }

    withdrawal = state.change_consent(choice)
    receipt = withdrawal.map(made => receipts.receipt(state, study, choice.id, made))
    http.json_of(200, Chosen { uses: choice.uses.list(), receipt })
  })
}

fn list_receipts(
  caller: SignedIn<Text>,
  request: Request,
  study: Str,
  wanted: Wanted,
) -> Listing<Summary> {
  database.read(request, state => {
    volunteer = access.volunteer(state, caller, study)
    rows = state.ledger.withdrawals.all_with_key(
      it => it.participant,
      (volunteer.study, volunteer.participant),
    )
    paging.listing(rows.page(wanted.from, wanted.limit, ((_, id), withdrawal) => {
      receipts.summary(state.ledger, study, id, withdrawal)
    }))
  })
}

fn show_receipt(caller: SignedIn<Text>, request: Request, study: Str, id: Str) -> Receipt {
  database.read(request, state => {
    volunteer = access.volunteer(state, caller, study)
    receipts.receipt(state, study, id, access.own_withdrawal(state, volunteer, id))
  })
}
