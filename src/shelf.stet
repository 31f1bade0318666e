// The datasets' tables. They're private to this module, so their rows leave only by `download`,
// which asks the ledger each time. Rows that are kept for rebuilding only ever go into a new table.
part shelf_facts

import error
import server/store
import ./history { has_withdrawn, History }
import ./ledger { Ledger }
import ./permitted { Use, Uses }
import ./portions { Portion }
import ./refusals { no_table, not_permitted, not_usable }
import ./sheets { Sheet }

const max_study_bytes = 256 << 20

// A study, a participant and a dataset. In that order, what a withdrawal removes lies together, and
// the store needs little memory to do it.
type PortionKey = (Text, Int, Text)

// How many portions a table has left, and what they and its header would take as a Sheet.
data Tally { portions: Size, bytes: Size }

pub type Shelf {
  // By study and dataset. A Frozen sheet is shared with a download, and not copied for it.
  sheets: store.Table<(Text, Text), Frozen<Sheet>> = store.Table(),
  // A separable table is also saved in portions, which outlast its sheet. So a withdrawal only has
  // to remove some. If it had to rewrite a study's tables, it could be refused for its size.
  portions: store.Table<PortionKey, Frozen<Portion>> = store.Table(),
  // These two are for each table that has a portion left. A header is too large to rewrite.
  headers: store.Table<(Text, Text), Frozen<List<Text>>> = store.Table(),
  tallies: store.Table<(Text, Text), Tally> = store.Table(),
}

pub Shelf is store.Tables

pub fn Shelf.new() -> Shelf {
  claim result.keeps_only_wanted(Ledger())

  Shelf {}
}

// A table is never replaced, so that a copy always means the same rows. A separable one comes
// with the portions that it was `split` into.
pub fn Shelf.add(
  edit self,
  ledger: Ledger,
  study: Str,
  id: Str,
  take sheet: Frozen<Sheet>,
  split: [Frozen<Portion>] = [],
) {
  claim if (old self).keeps_only_wanted(ledger) { @keeps_only_wanted(ledger) }
  claim @sheets.differs_only_at(old @sheets, (study, id))
  claim if succeeds {
    (old @sheets).row((study, id)) is none
      and @sheets.row((study, id)) is some(saved)
      and identical(saved, old sheet)
      and ledger.items.row((study, id)) is some(item)
      and every participant in saved.participants { item.contributors.has(participant) }
  }

  dataset = ledger.item_of_kind(study, id, :dataset)
  if dataset.uses.is_empty() { fail not_permitted() }
  if @sheets.has((study, id)) {
    fail error.conflict("The dataset already has its table.", code: "table_exists")
  }

  // Otherwise that participant's withdrawal would miss these rows.
  if not sheet.participants.all(participant => dataset.contributors.has(participant)) {
    fail error.new(
      422,
      "It has a row for someone who isn't in the dataset's sources.",
      code: "not_a_contributor",
    )
  }

  if @bytes_in(study) + sheet.size() > max_study_bytes {
    fail error.conflict("A study can have 256 MiB of tables.", code: "over_quota")
  }

  @sheets.insert((study, id), sheet)
  if dataset.is_separable {
    @headers.insert((study, id), Frozen.of(sheet.columns))
    @tallies.insert((study, id), Tally { portions: split.size, bytes: sheet.size() })
    for portion in split {
      withdrawn = History(ledger, study, portion.participant).since(id)
      if not dataset.contributors.has(portion.participant) or dataset.uses.is_within(withdrawn) {
        panic("a portion is a contributor's, and they permit their dataset's uses")
      }

      @portions.insert((study, portion.participant, id), portion)
    }
  }
}

// Gives a dataset its own contributors' rows of the one that it has just replaced.
pub fn Shelf.rebuild(edit self, ledger: Ledger, study: Str, old_id: Str, new_id: Str) {
  claim if succeeds and (old self).keeps_only_wanted_outside(ledger, study, old_id) {
    @keeps_only_wanted(ledger)
  }

  claim before portions.join(_, joined) {
    ledger.items.row((study, new_id)) is some(item)
      and joined.size == item.contributors.size
      and every at, participant in item.contributors {
        (old self).portions.row((study, participant, old_id)) is some(kept)
          and identical(kept, joined[at])
      }
  }

  claim if succeeds {
    last portions.join returned sheet and @sheets.row((study, new_id))?.rows == sheet.rows
  }

  columns = @headers.get((study, old_id)) else fail no_table()
  remaining = ledger.item(study, new_id).contributors.map(participant => {
    @portions.get((study, participant, old_id))
      else panic("whoever remains has had their rows kept")
  })

  @discard_unwanted(ledger, study, old_id)  // This comes first, since it makes room.
  @add(ledger, study, new_id, Frozen.of(portions.join(columns, remaining)), remaining)
}

pub fn Shelf.has_portions(self, study: Str, id: Str) -> Bool { @headers.has((study, id)) }

// What's kept of a separable table, as it would be in a Sheet.
pub fn Shelf.kept_bytes(self, study: Str, id: Str) -> Size {
  @tallies.get((study, id))?.bytes else 0
}

// A table counts once: as its sheet while it has one, and then as what's kept of it.
fn Shelf.bytes_in(self, study: Str) -> Int {
  var total = @sheets.all().under(study).values().sum(sheet => sheet.size())
  for tally in @tallies.all().under(study) {
    if not @sheets.has(tally.key()) { total += tally.value().bytes }
  }

  total
}

// The table of a dataset, or of the dataset that a copy was made from.
pub fn Shelf.download(self, ledger: Ledger, study: Str, id: Str, use: Use) -> Frozen<Sheet> {
  claim if succeeds {
    ledger.items.row((study, id)) is some(item)
      and item.uses.has(use)
      and every participant in item.contributors { ledger.consent(study, participant).has(use) }
  }

  // It's the right table, and one that's allowed is never refused.
  spec stored = @sheets.row((study, dataset_behind(ledger, study, id)))
  claim if succeeds { stored is some(sheet) and identical(sheet, result) }
  claim if ledger.items.row((study, id)) is some(item)
      and ledger.allowed_uses(study, item).has(use) {
    succeeds == (stored is not none)
  }

  item = ledger.item(study, id)
  if not ledger.allowed_uses(study, item).has(use) { fail not_usable(item.kind) }
  dataset = if item.kind == :shared_copy { ledger.sources_of(study, id)[0] } else { copy id }
  @sheets.get((study, dataset)) else fail no_table()
}

spec fn dataset_behind(ledger: Ledger, study: Str, id: Text) -> Text {
  is_copy = ledger.items.row((study, id))?.kind == :shared_copy
  if is_copy and ledger.sources.row((study, id)) is some([dataset, ..]) { dataset } else { id }
}

// The service's own copy needs no order. It goes as soon as the dataset has no use left.
pub fn Shelf.discard_unusable(edit self, ledger: Ledger, study: Str, ids: [Text]) {
  for id in ids {
    if ledger.items.get((study, id))?.uses.is_empty() == true { @sheets.remove((study, id)) }
  }
}

// After a withdrawal. Nobody else's rows can go then, since what a dataset loses is to be rebuilt.
pub fn Shelf.discard_withdrawn(edit self, ledger: Ledger, study: Str, participant: Int) {
  claim every key: PortionKey {
    if @holds(key) {
      (old self).holds(key)
        and ((key.0, key.1) != (study, participant) or has_use_left(ledger, key))
    }
  }

  history = History(ledger, study, participant)
  keys = @portions.keys_in(:under((study, participant)))
  for done, key in keys {
    invariant every other: PortionKey {
      if @holds(other) {
        (old self).holds(other) and (not keys[..done].has(other) or has_use_left(ledger, other))
      }
    }

    @discard_if_unwanted(ledger, key, history.since(key.2))
  }
}

// After a dataset's rebuild is closed for some uses, by a waiver or a replacement.
pub fn Shelf.discard_unwanted(edit self, ledger: Ledger, study: Str, id: Str) {
  claim if succeeds and (old self).keeps_only_wanted_outside(ledger, study, id) {
    @keeps_only_wanted(ledger)
  }

  contributors = ledger.item(study, id).contributors
  for done, participant in contributors {
    invariant every other: PortionKey { not @holds(other) or (old self).holds(other) }
    invariant every earlier in contributors[..done] {
      not @holds((study, earlier, id)) or has_use_left(ledger, (study, earlier, id))
    }

    key: PortionKey = (study, participant, id)
    if @portions.has(key) {
      @discard_if_unwanted(ledger, key, History(ledger, study, participant).since(id))
    }
  }
}

fn Shelf.discard_if_unwanted(edit self, ledger: Ledger, key: PortionKey, withdrawn: Uses) {
  dataset = (key.0, key.2)
  if not ledger.wanted_for(dataset).is_within(withdrawn) { return }

  portion = @portions.get(key) else panic("the portion has just been found")
  tally = @tallies.get(dataset) else panic("every portion is tallied")
  @portions.remove(key)
  if tally.portions == 1 {
    @headers.remove(dataset)
    @tallies.remove(dataset)
  } else {
    @tallies.put(dataset, Tally { portions: tally.portions - 1, bytes: tally.bytes - portion.size })
  }
}

pub fn Shelf.has(self, key: (Text, Text)) -> Bool { @sheets.has(key) }
