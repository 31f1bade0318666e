// What's proved of every ledger that its methods can build.
part of ledger

pub spec fn Ledger.is_sound(self) -> Bool {
  @respects_consent()
    and @traces_sources()
    and @awaits_every_item()
    and @confirmations_agree()
    and @copies_match_datasets()
    and @withdrawn_copies_stay_ended()
}

// No item has a use that one of its contributors doesn't permit.
spec fn Ledger.respects_consent(self) -> Bool {
  every key: Key {
    if @items.row(key) is some(item) {
      every participant in item.contributors {
        item.kind.is_covered(item.uses, @consent(key.0, participant))
      }
    }
  }
}

// Whoever contributed to a source contributes to what was made from it.
spec fn Ledger.traces_sources(self) -> Bool {
  every key: Key {
    if @sources.row(key) is some(listed) {
      @items.row(key) is some(item)
        and every id in listed { @is_traced(key.0, id, item.contributors) }
    }
  }
}

spec fn Ledger.is_traced(self, study: Str, source_id: Str, contributors: [Participant]) -> Bool {
  @items.row((study, source_id)) is some(source)
    and every participant in source.contributors { contributors.has(participant) }
}

// If an item is still held for a use that a contributor doesn't permit, one of their withdrawals
// is waiting for it.
spec fn Ledger.awaits_every_item(self) -> Bool {
  every key: Key {
    if @items.row(key) is some(item) {
      every participant in item.contributors {
        item.kind.is_covered(item.held_for, @consent(key.0, participant)) or any id: Text {
          @withdrawals.row((key.0, id)) is some(withdrawal)
            and withdrawal.participant == participant
            and withdrawal.affected.has(key.1)
            and not item.kind.is_covered(item.held_for, withdrawal.kept)
        }
      }
    }
  }
}

// A receipt's status is read from `held_for`, and its lists from `confirmations`. This ties them.
spec fn Ledger.confirmations_agree(self) -> Bool {
  @keeps_its_word() and every key: Key {
    if @withdrawals.row(key) is some(withdrawal) {
      every id in withdrawal.affected {
        @items.row((key.0, id)) is some(item) and is_confirmed_if_covered(item, withdrawal.kept)
      }
    }
  }
}

// No item is held for more than its holder has confirmed.
spec fn Ledger.keeps_its_word(self) -> Bool {
  every key: Key {
    if @items.row(key) is some(item) {
      every confirmation in item.confirmations { item.held_for.is_within(confirmation.keeps) }
    }
  }
}

spec fn is_confirmed_if_covered(item: Item, kept: Uses) -> Bool {
  not item.kind.is_covered(item.held_for, kept) or item.confirmations.last()?.keeps == item.held_for
}

// A copy has the same people as its dataset, and keeps all of its uses or none.
spec fn Ledger.copies_match_datasets(self) -> Bool {
  every key: Key {
    if @items.row(key) is some(item) and item.kind == :shared_copy {
      @sources.row(key) is some([id])
        and @items.row((key.0, id)) is some(dataset)
        and dataset.kind == :dataset
        and dataset.contributors == item.contributors
        and (item.uses.is_empty() or item.uses == item.held_for)
    }
  }
}

// A copy that's on a receipt has no use. Until it's deleted, it's held for one that its dataset has
// lost, which is how an undo can tell.
spec fn Ledger.withdrawn_copies_stay_ended(self) -> Bool {
  every key: Key {
    if @withdrawals.row(key) is some(withdrawal) {
      every id in withdrawal.affected { @is_ended_if_copy(key.0, id) }
    }
  }
}

spec fn Ledger.is_ended_if_copy(self, study: Str, id: Str) -> Bool {
  item = @items.row((study, id)) else return false
  item.kind != :shared_copy
    or (item.uses.is_empty()
      and @sources.row((study, id)) is some([dataset_id])
      and @items.row((study, dataset_id)) is some(dataset)
      and (item.held_for.is_empty() or not item.held_for.is_within(dataset.uses)))
}

// Whether this item is still held for more than `kept` allows.
pub spec fn Ledger.is_held_beyond(self, study: Str, id: Str, kept: Uses) -> Bool {
  @items.row((study, id)) is some(item) and not item.kind.is_covered(item.held_for, kept)
}

// How a withdrawal leaves a row of `items`. One that it doesn't affect is untouched.
spec fn is_narrowed(was: Item?, now: Item?, is_affected: Bool, kept: Uses, at: Moment) -> Bool {
  if not is_affected { return now == was }
  was is some(earlier)
    and now is some(item)
    and item.kind == earlier.kind
    and item.holder == earlier.holder
    and item.contributors == earlier.contributors
    and item.is_separable == earlier.is_separable
    and item.is_recalled == earlier.is_recalled
    and item.held_for == earlier.held_for
    and item.confirmations == earlier.confirmations
    and item.uses.is_within(earlier.uses)
    and item.records_loss(earlier, at)
    and (item.kind != :dataset or item.wanted_for() == earlier.wanted_for())
    and (item.kind == :dataset or item.uses.is_empty() or item.uses == earlier.uses)
    and item.kind.is_covered(item.uses, kept)
}

// Nothing has changed since `earlier`, except that copies have been given in place of others.
pub spec fn Ledger.only_adds_copies_to(self, earlier: Ledger) -> Bool {
  every key: Key {
    if earlier.items.row(key) is none and @items.row(key) is not none {
      earlier.sources.row(key) is none and @is_new_copy(key)
    } else {
      @sources.row(key) == earlier.sources.row(key)
        and is_only_replaced(earlier.items.row(key), @items.row(key))
    }
  }
}

spec fn Ledger.is_new_copy(self, key: Key) -> Bool {
  @items.row(key) is some(item)
    and item.kind == :shared_copy
    and item.losses.is_empty()
    and not item.is_recalled
    and @sources.row(key) is some([id])
    and @items.row((key.0, id)) is some(source)
    and source.kind == :dataset
    and item.uses.is_within(source.uses)
}

spec fn is_only_replaced(was: Item?, now: Item?) -> Bool {
  earlier = was else return now is none
  now is some(item)
    and item == Item { ..earlier, replacements: item.replacements }
    and (not earlier.is_recalled or item.replacements == earlier.replacements)
}

// Every item that there was `earlier` has the same order, and the same place on every receipt.
pub spec fn Ledger.settles_nothing_since(self, earlier: Ledger) -> Bool {
  identical(@withdrawals, earlier.withdrawals) and every key: Key {
    if earlier.items.row(key) is some(was) {
      @items.row(key) is some(item)
        and item.kind == was.kind
        and item.uses == was.uses
        and item.held_for == was.held_for
        and item.confirmations == was.confirmations
    }
  }
}

// ## What that means for a volunteer

// Each item in `chain` was made from the one before it.
spec fn Ledger.is_chain(self, study: Str, chain: [Text]) -> Bool {
  every at in 1..chain.size {
    @sources.row((study, chain[at])) is some(listed) and listed.has(chain[at - 1])
  }
}

// However many datasets lie between a recording and a dataset or a copy, that has no use which the
// recording's volunteer doesn't permit.
pub proof fn consent_reaches_all_that_is_derived(
  ledger: Ledger,
  study: Str,
  chain: [Text],
  participant: Participant,
) {
  require ledger.is_sound() and chain.size > 0 and ledger.is_chain(study, chain)
  require ledger.items.row((study, chain[0])) is some(first) and first.contributors.has(participant)
  claim ledger.items.row((study, chain[chain.size - 1])) is some(item)
    and item.contributors.has(participant)
    and (item.kind == :recording or item.uses.is_within(ledger.consent(study, participant)))

  if chain.size > 1 {
    consent_reaches_all_that_is_derived(ledger, study, chain[..chain.size - 1], participant)
  }
}

// Once all of a volunteer's withdrawals are complete, nobody holds their data for a use that they
// don't permit. If they permit nothing, every item that had it has been confirmed as deleted.
pub proof fn complete_means_nothing_is_left(
  ledger: Ledger,
  study: Str,
  participant: Participant,
  id: Text,
  item: Item,
) {
  require ledger.is_sound()
  require ledger.items.row((study, id)) == item and item.contributors.has(participant)
  require every other: Text {
    if ledger.withdrawals.row((study, other)) is some(withdrawal)
        and withdrawal.participant == participant {
      ledger.is_complete(study, withdrawal)
    }
  }

  claim item.kind == :recording or item.held_for.is_within(ledger.consent(study, participant))
  claim if ledger.consent(study, participant).is_empty() { item.status() == :deleted }
}

// Once a copy is on a volunteer's receipt, it's never active again, whatever they permit later and
// whichever recalls are undone.
pub proof fn withdrawn_copy_never_returns(ledger: Ledger, key: Key, id: Text, item: Item) {
  require ledger.is_sound()
  require ledger.withdrawals.row(key) is some(withdrawal) and withdrawal.affected.has(id)
  require ledger.items.row((key.0, id)) == item and item.kind == :shared_copy
  claim item.status() is :suspended | :deleted
}
