// What one participant has withdrawn. For a dataset that's whatever they took away after it was
// registered, even if they've permitted it again.
import ./ledger { Ledger }
import ./permitted { no_uses, Uses }

// Each of their withdrawals' ids, and the uses that it took away.
pub type History { taken: List<(Text, Uses)> }

pub fn History.new(ledger: Ledger, study: Str, participant: Int) -> History {
  rows = ledger.withdrawals.all_with_key(it => it.participant, (study, participant))
  History { taken: rows.map(row => (row.key().1, row.read(it => it.withdrawn))) }
}

// Ids keep their order even if the clock is set back, so this goes by them.
pub fn History.since(self, dataset: Str) -> Uses {
  var withdrawn = no_uses
  for (id, taken) in @taken {
    if dataset < id { withdrawn = withdrawn.union(taken) }
  }

  withdrawn
}
