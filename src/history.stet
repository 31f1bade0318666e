// What one participant has withdrawn. For a dataset that's whatever they took away after it was
// registered, even if they've permitted it again.
import ./ledger { Key, Ledger }
import ./permitted { no_uses, Use, Uses }

// Ids keep their order even if the clock is set back, so this goes by them.
pub spec fn has_withdrawn(
  ledger: Ledger,
  study: Str,
  participant: Int,
  dataset: Str,
  use: Use,
) -> Bool {
  any id: Text {
    ledger.withdrawals.row((study, id)) is some(withdrawal)
      and withdrawal.participant == participant
      and withdrawal.withdrawn.has(use)
      and dataset < id
  }
}

pub spec fn withdrew_any(
  ledger: Ledger,
  study: Str,
  participant: Int,
  id: Str,
  among: Uses,
) -> Bool {
  any use: Use {
    among.has(use) and has_withdrawn(ledger, study, participant, id, use)
  }
}

// Each of their withdrawals' ids, and the uses that it took away.
pub type History { taken: List<(Text, Uses)> }

pub fn History.new(ledger: Ledger, study: Str, participant: Int) -> History {
  claim every dataset: Text {
    every use: Use {
      result.has(dataset, use) == has_withdrawn(ledger, study, participant, dataset, use)
    }
  }

  var taken = List<(Text, Uses)>()
  keys = ledger.withdrawals.all_with_key(it => it.participant, (study, participant)).keys()
  prove every key: Key {
    keys.has(key)
      == (key.0 == study
        and ledger.withdrawals.row(key) is some(row)
        and row.participant == participant)
  }

  for done, key in keys {
    invariant taken.size == done and every at in 0..done {
      taken[at].0 == keys[at].1 and ledger.withdrawals.row(keys[at])?.withdrawn == taken[at].1
    }

    withdrawn =
      ledger.withdrawals.read(key, it => it.withdrawn) else panic("the key has just been listed")
    taken.push((key.1, withdrawn))
  }

  History { taken }
}

pub spec fn History.has(self, dataset: Str, use: Use) -> Bool {
  any entry in @taken { dataset < entry.0 and entry.1.has(use) }
}

pub fn History.since(self, dataset: Str) -> Uses {
  claim every use: Use { result.has(use) == @has(dataset, use) }

  var withdrawn = no_uses
  for (id, taken) in @taken {
    if dataset < id { withdrawn = withdrawn.union(taken) }
  }

  withdrawn
}
