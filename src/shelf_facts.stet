// What's proved of the rows that the shelf keeps for rebuilding.
part of shelf

pub spec fn Shelf.keeps_only_wanted(self, ledger: Ledger) -> Bool {
  every key: PortionKey {
    if @holds(key) { is_of_contributor(ledger, key) and has_use_left(ledger, key) }
  }
}

// The same, except that this dataset's rebuild may have just been closed.
pub spec fn Shelf.keeps_only_wanted_outside(self, ledger: Ledger, study: Str, id: Str) -> Bool {
  every key: PortionKey {
    if @holds(key) {
      is_of_contributor(ledger, key)
        and ((key.0, key.2) == (study, id) or has_use_left(ledger, key))
    }
  }
}

spec fn Shelf.holds(self, key: PortionKey) -> Bool { @portions.row(key) is not none }

spec fn is_of_contributor(ledger: Ledger, key: PortionKey) -> Bool {
  ledger.items.row((key.0, key.2)) is some(item)
    and item.kind == :dataset
    and item.contributors.any(it => it == key.1)
}

// The dataset has a use, or is to be rebuilt for one, that this participant hasn't withdrawn.
spec fn has_use_left(ledger: Ledger, key: PortionKey) -> Bool {
  (study, participant, id) = key
  ledger.items.row((study, id)) is some(item) and any use: Use {
    (item.uses.has(use) or item.to_rebuild.has(use))
      and not has_withdrawn(ledger, study, participant, id, use)
  }
}
