// A withdrawal's receipt. It's worked out from the items at each request, so it can't be stale.
// It leaves out the items' titles, which the researcher may have named other volunteers in.
import format
import json { Json }
import ./items { Kind }
import ./ledger { Author, Ledger, Withdrawal }
import ./permitted { Use }
import ./publications { PublicationView }
import ./state { State }

pub type Progress = open | complete

pub data Summary is Json {
  id: Text,
  participant: Int,
  requested_at: Moment,
  recorded_by: Author,
  withdrawn: List<Use>,
  kept: List<Use>,
  status: Progress,
}

pub fn summary(ledger: Ledger, study: Str, id: Str, withdrawal: Withdrawal) -> Summary {
  claim (result.status == :complete) == ledger.is_complete(study, withdrawal)

  Summary {
    id,
    participant: withdrawal.participant,
    requested_at: withdrawal.at,
    recorded_by: withdrawal.by,
    withdrawn: withdrawal.withdrawn.list(),
    kept: withdrawal.kept.list(),
    status: if ledger.is_complete(study, withdrawal) { :complete } else { :open },
  }
}

pub data Outstanding { id: Text, kind: Kind, holder: Text }

pub type Outcome = deleted | restricted
pub data Finished { id: Text, kind: Kind, holder: Text, outcome: Outcome, at: Moment }

pub data Receipt is Json {
  summary: format.Flat<Summary>,
  completed_at: Moment?,
  outstanding: List<Outstanding>,
  finished: List<Finished>,
  already_published: List<PublicationView>,
}

pub fn receipt(state: State, study: Str, id: Str, withdrawal: Withdrawal) -> Receipt {
  claim (result.summary.value.status == :complete) == state.ledger.is_complete(study, withdrawal)
  claim (result.completed_at is not none) == state.ledger.is_complete(study, withdrawal)

  // Each affected item is in exactly one list, and a complete receipt has nothing outstanding.
  claim if state.ledger.is_sound() and state.ledger.withdrawals.row((study, id)) == withdrawal {
    are_sorted_out(state.ledger, study, withdrawal, result.outstanding, result.finished)
      and (result.summary.value.status == :complete) == result.outstanding.is_empty()
  }

  claim every other: Text {
    result.already_published.any(line => line.id == other)
      == was_published(state, study, other, id, withdrawal)
  }

  (outstanding, finished) = sort_out(state.ledger, study, id, withdrawal)
  head = summary(state.ledger, study, id, withdrawal)
  var latest = withdrawal.at
  for done in finished { latest = max(latest, done.at) }
  completed_at = if head.status == :complete { some(latest) } else { none }
  already_published = published_before(state, study, id, withdrawal)
  Receipt { summary: format.Flat(head), completed_at, outstanding, finished, already_published }
}

// Of the items that a withdrawal waits for, those that are still held for a use that it took away
// are outstanding, and the others are finished.
spec fn are_sorted_out(
  ledger: Ledger,
  study: Str,
  withdrawal: Withdrawal,
  outstanding: [Outstanding],
  finished: [Finished],
) -> Bool {
  outstanding.map(line => line.id)
      == withdrawal.affected.filter(id => ledger.is_held_beyond(study, id, withdrawal.kept))
    and finished.map(line => line.id)
      == withdrawal.affected.filter(id => not ledger.is_held_beyond(study, id, withdrawal.kept))
}

fn sort_out(
  ledger: Ledger,
  study: Str,
  id: Str,
  withdrawal: Withdrawal,
) -> (List<Outstanding>, List<Finished>) {
  spec is_saved = ledger.is_sound() and ledger.withdrawals.row((study, id)) == withdrawal
  claim if is_saved {
    are_sorted_out(ledger, study, withdrawal, result.0, result.1)
  }

  var outstanding = List<Outstanding>(), finished = List<Finished>()
  for done, item_id in withdrawal.affected {
    invariant if is_saved {
      outstanding.map(line => line.id) == withdrawal.affected[..done].filter(
        it => ledger.is_held_beyond(study, it, withdrawal.kept)
      )
    }

    invariant if is_saved {
      finished.map(line => line.id) == withdrawal.affected[..done].filter(
        it => not ledger.is_held_beyond(study, it, withdrawal.kept)
      )
    }

    item = ledger.known_item(study, item_id)
    (kind, holder) = (item.kind, item.holder.name)
    confirmed = item.confirmation_for(withdrawal.kept)
    prove if is_saved {
      (confirmed is none) == ledger.is_held_beyond(study, item_id, withdrawal.kept)
    }

    if confirmed is some(confirmation) {
      outcome: Outcome = if confirmation.keeps.is_empty() { :deleted } else { :restricted }
      finished.push(Finished { id: item_id, kind, holder, outcome, at: confirmation.at })
    } else {
      outstanding.push(Outstanding { id: item_id, kind, holder })
    }
  }

  (outstanding, finished)
}

// Whether this publication is from the volunteer's data, and was either registered before the
// withdrawal or dated before it.
spec fn was_published(
  state: State,
  study: Str,
  id: Str,
  withdrawal_id: Str,
  withdrawal: Withdrawal,
) -> Bool {
  state.publications.row((study, id)) is some(publication)
    and state.ledger.items.row((study, publication.item)) is some(item)
    and item.contributors.has(withdrawal.participant)
    and (id < withdrawal_id or publication.at < withdrawal.at)
}

// What was published from the volunteer's data, whether or not this withdrawal affects its item.
fn published_before(
  state: State,
  study: Str,
  withdrawal_id: Str,
  withdrawal: Withdrawal,
) -> List<PublicationView> {
  claim every id: Text {
    result.any(line => line.id == id) == was_published(state, study, id, withdrawal_id, withdrawal)
  }

  var found = List<PublicationView>()
  keys = state.publications.keys_in(:under(study))
  for done, key in keys {
    invariant every other: Text {
      found.any(line => line.id == other)
        == (keys[..done].has((study, other))
          and was_published(state, study, other, withdrawal_id, withdrawal))
    }

    id = key.1
    publication = state.publications.get(key) else panic("the key has just been listed")
    item = state.ledger.known_item(study, publication.item)

    // Ids keep their order even if the clock is set back. The time is for one registered late.
    is_earlier = id < withdrawal_id or publication.at < withdrawal.at
    if is_earlier and item.contributors.has(withdrawal.participant) {
      found.push(publications.view(id, publication))
    }
  }

  found
}
