// What each participant permits, and which items hold their data. Any module can read the ledger,
// and only this one can change it.
part ledger_facts

import error
import server/store
import ./footprint
import ./items { Account, Item, Kind, max_participants, Participant }
import ./permitted { all_uses, no_uses, Use, Uses }
import ./refusals { no_rebuild, not_permitted }

pub const max_items = 10_000
const max_sources = 500_000
const max_withdrawals = 100

// A study's id, and the id of an item or a withdrawal.
pub type Key = (Text, Text)

pub type Items = store.Table<Key, Item, store.InMemory, ItemIndexes>

pub type Ledger {
  pub readonly consents: store.Table<(Text, Int), Uses> = store.Table(),
  pub readonly items: Items = store.Table(),
  // What each item was made from. It's kept apart so that a change to an item stays small.
  pub readonly sources: store.Table<Key, List<Text>> = store.Table(),
  pub readonly withdrawals: store.Table<Key, Withdrawal, store.InMemory, WithdrawalIndexes> =
    store.Table(),
}

pub Ledger is store.Tables

pub fn Ledger.new() -> Ledger {
  claim result.is_sound()

  Ledger {}
}

// ## Consent

pub fn Ledger.consent(self, study: Str, participant: Int) -> Uses {
  claim result == (@consents.row((study, participant)) else no_uses)

  @consents.get((study, participant)) else no_uses
}

pub fn Ledger.enrolled_consent(self, study: Str, participant: Participant) -> Uses {
  @consents.get((study, participant))
    else fail error.new(422, "The study has no such participant.", code: "no_such_participant")
}

// A new participant permits nothing until they say otherwise.
pub fn Ledger.enroll(edit self, study: Str) -> Participant {
  claim if (old self).is_sound() { @is_sound() }

  participant = Participant.of(@consents.count_under(study) + 1) else fail error.conflict(
    "A study can have {max_participants} participants.",
    code: "over_quota",
  )
  @consents.insert((study, participant), no_uses)
  participant
}

// The uses that all of these participants permit.
fn Ledger.common_uses(self, study: Str, participants: [Participant]) -> Uses {
  claim every use: Use {
    result.has(use) == every participant in participants { @consent(study, participant).has(use) }
  }

  var common = all_uses
  for participant in participants { common = common.intersection(@consent(study, participant)) }
  common
}

// ## Looking up an item

pub fn Ledger.item(self, study: Str, id: Str) -> Item { error.found(@items.get((study, id))) }

pub fn Ledger.item_of_kind(self, study: Str, id: Str, kind: Kind) -> Item {
  item = @item(study, id)
  if item.kind != kind { fail error.not_found() }
  item
}

// For an item's id that was read from another row.
pub fn Ledger.known_item(self, study: Str, id: Str) -> Item { known(@items.get((study, id))) }

// The same for just its `wanted_for`, which saves copying its contributors.
pub fn Ledger.wanted_for(self, key: Key) -> Uses { known(@items.read(key, it => it.wanted_for())) }

fn known<T>(take row: T?) -> T { row else panic("an item is never removed") }

pub fn Ledger.sources_of(self, study: Str, id: Str) -> List<Text> {
  @sources.get((study, id)) else []
}

// What the item may be used for now.
pub fn Ledger.allowed_uses(self, study: Str, item: Item) -> Uses {
  claim every use: Use {
    result.has(use)
      == (item.uses.has(use)
        and every participant in item.contributors { @consent(study, participant).has(use) })
  }

  item.uses.intersection(@common_uses(study, item.contributors))
}

// ## Registering an item

// What's known of an item before it's registered.
pub data Entry { study: Text, id: Text, title: Text, holder: Account, at: Moment }

fn Ledger.register(
  edit self,
  entry: Entry,
  kind: Kind,
  contributors: [Participant],
  initial: Uses,
  sources: [Text],
  is_separable: Bool = false,
  replaced_copy: Text? = none,
) {
  if @items.count_under(entry.study) >= max_items {
    fail error.conflict("A study can have {max_items} items.", code: "over_quota")
  }

  item = Item {
    kind,
    title: entry.title,
    holder: entry.holder,
    registered_at: entry.at,
    contributors,
    uses: initial,
    held_for: initial,
    is_separable,
    replaced_copy,
  }

  @items.insert((entry.study, entry.id), item)
  @sources.insert((entry.study, entry.id), sources)
}

pub fn Ledger.check_source_quota(self, study: Str, added: Size) {
  if @sources.all().under(study).map(row => row.value().size).sum() + added > max_sources {
    fail error.conflict(
      "A study's items can have {max_sources} sources in all.",
      code: "over_quota",
    )
  }
}

fn no_such_source() -> error.Error {
  error.new(422, "The study has no such source.", code: "no_such_source")
}

// ## Recordings and datasets

pub fn Ledger.add_recording(edit self, entry: Entry, participant: Participant) {
  claim if (old self).is_sound() { @is_sound() }
  claim if succeeds {
    @items.row((entry.study, entry.id))?.contributors == [participant]
  }

  if @enrolled_consent(entry.study, participant).is_empty() { fail not_permitted() }
  @register(entry, :recording, [participant], all_uses, [])
}

// With no `wanted` uses, the dataset is for all that its contributors permit and its sources have.
pub fn Ledger.add_dataset(
  edit self,
  entry: Entry,
  sources: [Text],
  wanted: Uses?,
  is_separable: Bool = false,
) {
  require not sources.is_empty()
  claim if (old self).is_sound() { @is_sound() }
  claim if succeeds { @sources.row((entry.study, entry.id)) == sources }

  @check_source_quota(entry.study, sources.size)
  contributors = @contributors_to(entry.study, sources)
  if is_separable and not sources.all(id => @can_be_separated(entry.study, id)) {
    fail error.new(422, "Its source datasets have to be separable too.", code: "not_separable")
  }

  common = @common_uses(entry.study, contributors)
  inherited = @inherited_uses(entry.study, sources)
  chosen = wanted else common.intersection(inherited)
  if not chosen.is_within(common) or common.is_empty() { fail not_permitted() }
  if not chosen.is_within(inherited) or chosen.is_empty() {
    fail error.conflict(
      "A dataset needs a use, and can only have those that all its sources have.",
      code: "not_permitted",
    )
  }

  @register(entry, :dataset, contributors, chosen, sources, is_separable)
}

// Everyone whose data is in any of these sources. It fails unless a dataset may be made from them.
fn Ledger.contributors_to(self, study: Str, sources: [Text]) -> List<Participant> {
  claim if succeeds {
    every id in sources { @is_traced(study, id, result) }
  }

  claim if succeeds {
    every id in sources { @items.row((study, id))?.kind != :shared_copy }
  }

  var everyone = Set<Participant>()
  for done, id in sources {
    invariant every earlier in sources[..done] {
      @items.row((study, earlier)) is some(item)
        and every participant in item.contributors { everyone.has(participant) }
    }

    source = @items.get((study, id)) else fail no_such_source()
    if source.kind == :shared_copy { fail no_such_source() }
    if source.uses.is_empty() {
      fail error.conflict("A source has been withdrawn.", code: "source_withdrawn")
    }

    everyone.extend(source.contributors)
  }

  everyone.keys().sorted()
}

// The uses that all of these sources have. Consent alone isn't enough for a new dataset, since a
// use that a source has lost would come back in it once the volunteer permitted that again.
fn Ledger.inherited_uses(self, study: Str, sources: [Text]) -> Uses {
  claim if succeeds {
    every id in sources {
      @items.row((study, id)) is some(source) and result.is_within(source.uses)
    }
  }

  var inherited = all_uses
  for id in sources {
    source = @items.get((study, id)) else fail no_such_source()
    inherited = inherited.intersection(source.uses)
  }

  inherited
}

fn Ledger.can_be_separated(self, study: Str, id: Str) -> Bool {
  @items.get((study, id)) is some(source) and (source.kind == :recording or source.is_separable)
}

// ## Copies

// Every copy is for sharing, as well as for the uses that its holder is `granted`.
pub fn Ledger.add_copy(edit self, entry: Entry, dataset_id: Str, granted: Uses) {
  claim if (old self).is_sound() { @is_sound() }
  claim if succeeds { @sources.row((entry.study, entry.id)) == [dataset_id] }
  claim if succeeds {
    @items.row((entry.study, entry.id))?.uses.has(:share) == true
  }

  dataset = @items.get((entry.study, dataset_id)) else fail no_such_source()
  if dataset.kind != :dataset { fail no_such_source() }
  needed = Uses { ..granted, share: true }
  if not needed.is_within(@allowed_uses(entry.study, dataset)) { fail not_permitted() }
  @register(entry, :shared_copy, dataset.contributors, needed, [dataset_id])
}

// ## Recalls

// Orders a copy's deletion, though no consent has changed.
pub fn Ledger.recall(edit self, study: Str, id: Str, now: Moment) {
  claim if (old self).is_sound() { @is_sound() }
  claim if fails { identical(self, old self) }
  claim if succeeds { @items.row((study, id))?.is_recalled == true }

  var item = @item_of_kind(study, id, :shared_copy)
  if not item.replacements.is_empty() {
    fail error.conflict(
      "That copy has been replaced. Recall its replacement instead.",
      code: "already_replaced",
    )
  }

  item.narrow(no_uses, now)
  item.is_recalled = true
  @items.put((study, id), item)
}

// Leaves a copy as it was before it was recalled.
pub fn Ledger.undo_recall(edit self, study: Str, id: Str) {
  claim if (old self).is_sound() { @is_sound() }
  claim if fails { identical(self, old self) }
  claim identical(self, Ledger { ..old self, items: @items })
  claim @items.differs_only_at(old @items, (study, id))
  claim if succeeds {
    (old @items).row((study, id))?.status() == :suspended
      and @items.row((study, id)) is some(restored)
      and restored.status() == :active
      and not restored.is_recalled
  }

  item = @item_of_kind(study, id, :shared_copy)
  [dataset_id] = @sources_of(study, id) else panic("a copy has one source")

  // Consent alone isn't enough, since a volunteer may have withdrawn a use and permitted it again.
  // That leaves no mark on a copy that was already suspended, but its dataset has lost the use.
  is_permitted = item.held_for.is_within(@common_uses(study, item.contributors))
    and item.held_for.is_within(@item(study, dataset_id).uses)

  // Versions from before runs didn't set `is_recalled`.
  is_old_recall = item.status() == :suspended and is_permitted
  if not item.is_recalled and not is_old_recall {
    fail error.conflict("The copy isn't recalled.", code: "not_recalled")
  }

  if item.status() != :suspended {
    fail error.conflict("Its holder has confirmed deleting it.", code: "already_deleted")
  }

  if not is_permitted {
    fail error.conflict("A withdrawal has also ordered its deletion.", code: "not_permitted")
  }

  @items.put((study, id), Item { ..item, uses: item.held_for, losses: [], is_recalled: false })
}

// ## Closing a dataset's rebuild

// Closes the old dataset's rebuild, for the uses that the new one has.
pub fn Ledger.note_replacement(edit self, study: Str, old_id: Str, new_id: Str) {
  claim if (old self).is_sound() { @is_sound() }

  var replaced = @items.get((study, old_id)) else fail no_rebuild()
  restored = replaced.to_rebuild.intersection(@item(study, new_id).uses)
  if replaced.kind != :dataset or restored.is_empty() { fail no_rebuild() }
  replaced.to_rebuild = replaced.to_rebuild.without(restored)
  replaced.replacements.push(new_id)
  @items.put((study, old_id), replaced)
}

pub fn Ledger.waive_rebuild(edit self, study: Str, id: Str) {
  claim if (old self).is_sound() { @is_sound() }

  var dataset = @item(study, id)
  if dataset.to_rebuild.is_empty() { fail error.not_found() }
  dataset.to_rebuild = no_uses
  @items.put((study, id), dataset)
}

// ## Replacing its copies

// This dataset's copies that are to be given again, oldest first.
pub fn Ledger.replaceable_copies(self, study: Str, dataset_id: Str, allowed: Uses) -> List<Text> {
  @items.keys_in(:under(study)).map(key => copy key.1).filter(id => {
    @items.get((study, id))?.is_replaceable(allowed) == true
      and @sources_of(study, id) == [dataset_id]
  })
}

// Gives the old copy's holder a copy of this dataset, with the same title and uses.
pub fn Ledger.replace_copy(
  edit self,
  study: Str,
  old_id: Str,
  new_id: Str,
  dataset_id: Str,
  at: Moment,
) {
  claim if (old self).is_sound() { @is_sound() }
  claim @only_adds_copies_to(old self)

  var replaced = @item(study, old_id)
  dataset = @item_of_kind(study, dataset_id, :dataset)
  if not replaced.is_replaceable(dataset.uses) { fail not_permitted() }
  entry = Entry { study, id: new_id, title: replaced.title, holder: replaced.holder, at }
  given = replaced.registered_uses()
  @register(entry, :shared_copy, dataset.contributors, given, [dataset_id], replaced_copy: old_id)
  replaced.replacements.push(new_id)
  @items.put((study, old_id), replaced)
}

// Whether every copy that this one replaces, directly or not, is confirmed as deleted.
pub fn Ledger.are_earlier_copies_deleted(self, study: Str, item: Item) -> Bool {
  var next = copy item.replaced_copy
  while next is some(id) {
    earlier = @known_item(study, id)
    if earlier.status() != :deleted { return false }
    next = earlier.replaced_copy
  }

  true
}

// ## Withdrawals

pub type Author = volunteer | researcher

// All that a participant permits from now on. If it's a withdrawal, that's saved under `id`.
pub data Choice {
  study: Text,
  participant: Participant,
  uses: Uses,
  id: Text,
  by: Author,
  at: Moment,
}

pub data Withdrawal {
  participant: Participant,
  by: Author,
  at: Moment,
  withdrawn: Uses,
  kept: Uses,
  affected: List<Text>,  // the ids of the items that it has to wait for
}

pub data WithdrawalIndexes { participant: store.Index<(Text, Int)> }

pub WithdrawalIndexes is store.Indexes<Key, Withdrawal> {
  fn add_keys(edit self, key: Key, withdrawal: Withdrawal) {
    @participant.add((key.0, withdrawal.participant))
  }
}

// Returns the withdrawal, if the choice takes any use away. The quota is on widening, so that a
// choice that only narrows is never refused.
pub fn Ledger.change_consent(edit self, choice: Choice) -> Withdrawal? {
  claim if (old self).is_sound() { @is_sound() }
  claim if choice.uses.is_within((old self).consent(choice.study, choice.participant)) { succeeds }
  claim if succeeds { @consent(choice.study, choice.participant) == choice.uses }
  claim if succeeds {
    (result is none) == (old self).consent(choice.study, choice.participant).is_within(choice.uses)
  }

  claim if succeeds and result is some(made) { @withdrawals.row((choice.study, choice.id)) == made }

  // It waits for exactly the items that hold this participant's data beyond the new consent.
  claim if succeeds and result is some(made) {
    made.kept == choice.uses and every id: Text {
      made.affected.has(id)
        == (@items.row((choice.study, id)) is some(item)
          and item.contributors.has(choice.participant)
          and not item.kind.is_covered(item.held_for, choice.uses))
    }
  }

  Choice { study, participant, uses: kept, id, by, at } = choice
  earlier = @consent(study, participant)
  if not kept.is_within(earlier)
      and @withdrawals.count_by(it => it.participant, (study, participant)) >= max_withdrawals {
    fail error.conflict(
      "After {max_withdrawals} withdrawals, consent can only be narrowed.",
      code: "over_quota",
    )
  }

  @consents.put((study, participant), kept)
  withdrawn = earlier.without(kept)
  if withdrawn.is_empty() { return none }

  affected = @affected_items(study, participant, kept)
  narrow_all(edit @items, study, affected, kept, at)
  withdrawal = Withdrawal { participant, by, at, withdrawn, kept, affected }
  @withdrawals.insert((study, id), withdrawal)
  withdrawal
}

fn Ledger.affected_items(self, study: Str, participant: Participant, kept: Uses) -> List<Text> {
  claim every id: Text {
    result.has(id)
      == (@items.row((study, id)) is some(item) and item.is_affected(participant, kept))
  }

  var affected = List<Text>()
  keys = @items.keys_in(:under(study))
  for done, key in keys {
    invariant every id: Text {
      affected.has(id)
        == (keys[..done].has((study, id))
          and @items.row((study, id)) is some(item)
          and item.is_affected(participant, kept))
    }

    item = @items.get(key) else panic("the key has just been listed")
    if item.is_affected(participant, kept) { affected.push(key.1) }
  }

  affected
}

fn narrow_all(edit items: Items, study: Str, ids: [Text], kept: Uses, now: Moment) {
  claim every key: Key {
    is_narrowed((old items).row(key), items.row(key), key.0 == study and ids.has(key.1), kept, now)
  }

  for id in ids {
    var item = items.get((study, id)) else panic("the item has just been found")
    if item.kind.is_covered(item.uses, kept) { continue }  // Saving it again would take memory.
    item.narrow(kept, now)
    items.put((study, id), item)
  }
}

// ## Accounting for items

pub fn Ledger.confirm(edit self, study: Str, id: Str, by: Str, keeps: Uses, now: Moment) {
  claim if (old self).is_sound() { @is_sound() }

  var item = @item(study, id)
  item.confirm(by, keeps, now)
  @items.put((study, id), item)
}

pub fn Ledger.is_complete(self, study: Str, withdrawal: Withdrawal) -> Bool {
  claim result == every id in withdrawal.affected {
    @items.row((study, id)) is some(item) and item.kind.is_covered(item.held_for, withdrawal.kept)
  }

  withdrawal.affected.all(id => {
    @items.get((study, id)) is some(item) and item.kind.is_covered(item.held_for, withdrawal.kept)
  })
}

// ## The memory that rewriting items takes

// This has one key, under which it keeps a total for all the studies.
pub data ItemIndexes { bytes_to_rewrite: store.Index<Int> }

pub ItemIndexes is store.Indexes<Key, Item> {
  fn add_keys(edit self, _key: Key, item: Item) {
    @bytes_to_rewrite.add_amount(0, footprint.of_rewrite(item))
  }
}

// The memory that it would take to rewrite every study's items.
pub fn Ledger.bytes_to_rewrite(self) -> Size { @items.sum_by(it => it.bytes_to_rewrite, 0) }

// The same for this dataset's copies.
pub fn Ledger.bytes_to_rewrite_copies(self, study: Str, dataset_id: Str) -> Size {
  var total = 0
  for row in @sources.all().under(study) {
    if row.value() != [dataset_id] { continue }
    item = @item(study, row.key().1)
    if item.kind == :shared_copy { total += footprint.of_rewrite(item) }
  }

  total
}
