// A withdrawal's receipt. It's worked out from the items at each request, so it can't be stale.
// It leaves out the items' titles, which the researcher may have named other volunteers in.
import format
import json { Json }
import ./items { Kind }
import ./ledger { Author, Ledger, Withdrawal }
import ./permitted { Use }
import ./publications { PublicationView }
import ./state { State }

pub type Progress = open | complete

pub data Summary is Json {
  id: Text,
  participant: Int,
  requested_at: Moment,
  recorded_by: Author,
  withdrawn: List<Use>,
  kept: List<Use>,
  status: Progress,
}

pub fn summary(ledger: Ledger, study: Str, id: Str, withdrawal: Withdrawal) -> Summary {
  claim (result.status == :complete) == ledger.is_complete(study, withdrawal)

  Summary {
    id,
    participant: withdrawal.participant,
    requested_at: withdrawal.at,
    recorded_by: withdrawal.by,
    withdrawn: withdrawal.withdrawn.list(),
    kept: withdrawal.kept.list(),
    status: if ledger.is_complete(study, withdrawal) { :complete } else { :open },
  }
}

pub data Outstanding { id: Text, kind: Kind, holder: Text }

pub type Outcome = deleted | restricted
pub data Finished { id: Text, kind: Kind, holder: Text, outcome: Outcome, at: Moment }

pub data Receipt is Json {
  summary: format.Flat<Summary>,
  completed_at: Moment?,
  outstanding: List<Outstanding>,
  finished: List<Finished>,
  already_published: List<PublicationView>,
}

pub fn receipt(state: State, study: Str, id: Str, withdrawal: Withdrawal) -> Receipt {
  claim (result.summary.value.status == :complete) == state.ledger.is_complete(study, withdrawal)
  claim (result.completed_at is not none) == state.ledger.is_complete(study, withdrawal)

  var outstanding = List<Outstanding>(), finished = List<Finished>(), latest = withdrawal.at
  for item_id in withdrawal.affected {
    item = state.ledger.items.get((study, item_id)) else panic("an item is never removed")
    if item.confirmation_for(withdrawal.kept) is some(confirmation) {
      outcome: Outcome = if confirmation.keeps.is_empty() { :deleted } else { :restricted }
      at = confirmation.at
      finished.push(Finished {
        id: item_id,
        kind: item.kind,
        holder: item.holder.name,
        outcome,
        at,
      })

      latest = max(latest, at)
    } else {
      outstanding.push(Outstanding { id: item_id, kind: item.kind, holder: item.holder.name })
    }
  }

  head = summary(state.ledger, study, id, withdrawal)
  completed_at = if head.status == :complete { some(latest) } else { none }
  already_published = published_before(state, study, id, withdrawal)
  Receipt { summary: format.Flat(head), completed_at, outstanding, finished, already_published }
}

// What was published from the volunteer's data, whether or not this withdrawal affects its item.
fn published_before(
  state: State,
  study: Str,
  withdrawal_id: Str,
  withdrawal: Withdrawal,
) -> List<PublicationView> {
  var found = List<PublicationView>()
  for row in state.publications.all().under(study) {
    (id, publication) = (row.key().1, row.value())
    item = state.ledger.items.get((study, publication.item)) else panic("an item is never removed")

    // Ids keep their order even if the clock is set back. The time is for one registered late.
    is_earlier = id < withdrawal_id or publication.at < withdrawal.at
    if is_earlier and item.contributors.has(withdrawal.participant) {
      found.push(publications.view(id, publication))
    }
  }

  found
}
