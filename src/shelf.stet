// The datasets' tables. They're private to this module, so their rows leave only by `download`,
// which asks the ledger each time.
import error
import server/store
import ./ledger { Ledger, not_permitted }
import ./permitted { Use }
import ./sheets { Sheet }

const max_study_bytes = 256 << 20

// By study and dataset. A Frozen sheet is shared with a download, and not copied for it.
pub type Shelf { sheets: store.Table<(Text, Text), Frozen<Sheet>> = store.Table() }
pub Shelf is store.Tables

pub fn Shelf.new() -> Shelf { Shelf {} }

// A table is never replaced, so that a copy always means the same rows.
pub fn Shelf.add(edit self, ledger: Ledger, study: Str, id: Str, take sheet: Frozen<Sheet>) {
  claim @sheets.differs_only_at(old @sheets, (study, id))
  claim if succeeds {
    (old @sheets).row((study, id)) is none
      and @sheets.row((study, id)) is some(saved)
      and identical(saved, old sheet)
      and ledger.items.row((study, id)) is some(item)
      and every participant in saved.participants { item.contributors.has(participant) }
  }

  dataset = ledger.item_of_kind(study, id, :dataset)
  if dataset.uses.is_empty() { fail not_permitted() }
  if @sheets.has((study, id)) {
    fail error.conflict("The dataset already has its table.", code: "table_exists")
  }

  // Otherwise that participant's withdrawal would miss these rows.
  if not sheet.participants.all(participant => dataset.contributors.has(participant)) {
    fail error.new(
      422,
      "It has a row for someone who isn't in the dataset's sources.",
      code: "not_a_contributor",
    )
  }

  stored = @sheets.all().under(study).values().sum(other => other.size())
  if stored + sheet.size() > max_study_bytes {
    fail error.conflict("A study can have 256 MiB of tables.", code: "over_quota")
  }

  @sheets.insert((study, id), sheet)
}

// The table of a dataset, or of the dataset that a copy was made from.
pub fn Shelf.download(self, ledger: Ledger, study: Str, id: Str, use: Use) -> Frozen<Sheet> {
  claim if succeeds {
    ledger.items.row((study, id)) is some(item)
      and item.uses.has(use)
      and every participant in item.contributors { ledger.consent(study, participant).has(use) }
  }

  // It's the right table, and one that's allowed is never refused.
  spec stored = @sheets.row((study, dataset_behind(ledger, study, id)))
  claim if succeeds { stored is some(sheet) and identical(sheet, result) }
  claim if ledger.items.row((study, id)) is some(item)
      and ledger.allowed_uses(study, item).has(use) {
    succeeds == (stored is not none)
  }

  item = ledger.item(study, id)
  if not ledger.allowed_uses(study, item).has(use) { fail not_permitted() }
  dataset = if item.kind == :shared_copy { ledger.sources_of(study, id)[0] } else { copy id }
  @sheets.get((study, dataset))
    else fail error.new(404, "The dataset has no table.", code: "no_table")
}

spec fn dataset_behind(ledger: Ledger, study: Str, id: Text) -> Text {
  is_copy = ledger.items.row((study, id))?.kind == :shared_copy
  if is_copy and ledger.sources.row((study, id)) is some([dataset, ..]) { dataset } else { id }
}

// The service's own copy needs no order. It goes as soon as the dataset has no use left.
pub fn Shelf.discard_unusable(edit self, ledger: Ledger, study: Str, ids: [Text]) {
  for id in ids {
    if ledger.items.get((study, id))?.uses.is_empty() == true { @sheets.remove((study, id)) }
  }
}

pub fn Shelf.has(self, key: (Text, Text)) -> Bool { @sheets.has(key) }
