// The rules that every change to the stored data has to pass, by subject. `State.rules` runs them.
part of state

// ## Studies

inline fn study_rules(before: State, after: State, edit tx: Tx) {
  State { studies, people, enrollments, .. } = after

  stays_with_founder = studies.all_changes(before.studies, (_, was, now) => {
    was is none and now?.researcher.id == tx.user_id
  })

  kept_stays_with_founder =
    tx.keeps_rule("a study stays with the researcher who began it", stays_with_founder)
  proved require kept_stays_with_founder

  enrolled_once = enrollments.all_changes(before.enrollments, ((_, study), was, now) => {
    was is none and now is some(participant) and not before.people.has((study, participant))
  })
    and people.all_changes(before.people, ((study, _), was, now) => {
      was is none and now?.owner == study and before.is_run_by(study, tx.user_id)
    })

  tx.guard_rule("only the researcher enrolls someone, and nobody takes their place", enrolled_once)
}

fn State.is_run_by(self, study: Str, account: Str) -> Bool {
  @studies.get(study)?.researcher.id == account
}

// ## Consent and withdrawals

inline fn consent_rules(before: State, after: State, edit tx: Tx) {
  State { ledger, .. } = after

  own_choice = ledger.consents.all_changes(
    before.ledger.consents,
    ((study, participant), was, now) => {
      is_own = before.enrollments.get((tx.user_id, study)) is some(own) and own == participant
      is_narrower = (now else no_uses).is_within(was else no_uses)
      is_own or (is_narrower and before.is_run_by(study, tx.user_id))
    },
  )

  tx.guard_rule("only a volunteer can widen their consent", own_choice)

  is_fixed = ledger.withdrawals.all_old_rows(before.ledger.withdrawals, _ => false)
  kept_is_fixed = tx.keeps_rule("a withdrawal is never edited or removed", is_fixed)
  proved require kept_is_fixed
}

// ## Items

inline fn item_rules(before: State, after: State, edit tx: Tx) {
  State { ledger, shelf, .. } = after

  only_shrinks = ledger.items.all_changes(before.ledger.items, (key, was, now) => {
    item = now else return false
    earlier = was else return true
    only_shrank(earlier, item) or (is_restored(earlier, item) and before.source_has(key, item.uses))
  })

  kept_only_shrinks =
    tx.keeps_rule("an item keeps its contributors, and never regains a withdrawn use", only_shrinks)
  proved require kept_only_shrinks

  // A publication that's registered late is judged by these records.
  losses_recorded = ledger.items.all_changes(before.ledger.items, (_, was, now) => {
    now is some(item)
      and if was is some(earlier) {
        item.records_loss(earlier, tx.now) or is_restored(earlier, item)
      } else {
        item.losses.is_empty()
      }
  })

  kept_losses_recorded =
    tx.keeps_rule("an item records just what it loses, and when", losses_recorded)
  proved require kept_losses_recorded

  holder_confirms = ledger.items.all_changes(before.ledger.items, (_, was, now) => {
    was is none or was?.held_for == now?.held_for or was?.holder.id == tx.user_id
  })

  kept_holder_confirms = tx.keeps_rule("only its holder can account for an item", holder_confirms)
  proved require kept_holder_confirms

  no_table_left = ledger.items.all_changes(before.ledger.items, (key, _, now) => {
    not (now is some(item) and item.uses.is_empty() and shelf.has(key))
  })

  tx.guard_rule("a dataset's table goes with its last use", no_table_left)
}

fn only_shrank(was: Item, now: Item) -> Bool {
  now.kind == was.kind
    and now.holder == was.holder
    and now.contributors == was.contributors
    and now.is_separable == was.is_separable
    and now.uses.is_within(was.uses)
    and now.held_for.is_within(was.held_for)
    and (now.is_recalled or not was.is_recalled)
}

fn State.source_has(self, key: Key, needed: Uses) -> Bool {
  @ledger.sources.get(key) is some([id])
    and @ledger.items.get((key.0, id)) is some(source)
    and needed.is_within(source.uses)
}

// ## Sources

inline fn source_rules(before: State, after: State, edit tx: Tx) {
  State { ledger, .. } = after

  // Every new item gets its row of sources in the same change.
  sources_fixed = ledger.sources.all_changes(before.ledger.sources, (key, was, _) => {
    was is none and not before.ledger.items.has(key) and ledger.items.has(key)
  })
    and ledger.items.all_changes(before.ledger.items, (key, was, _) => {
      was is not none or ledger.sources.has(key)
    })

  kept_sources_fixed =
    tx.keeps_rule("an item's sources are saved with it, and never change", sources_fixed)
  proved require kept_sources_fixed

  within_sources = ledger.sources.all_changes(before.ledger.sources, (key, _, now) => {
    now is some(listed)
      and ledger.items.get(key) is some(item)
      and listed.is_empty() == (item.kind == :recording)
      and listed.all(id => {
        // A run gives copies of the dataset that it registers. Any other source is older.
        (item.kind == :shared_copy or before.ledger.items.has((key.0, id)))
          and ledger.items.get((key.0, id)) is some(source)
          and can_come_from(item, source)
      })
  })

  kept_within_sources =
    tx.keeps_rule("a new item has only uses that its sources have", within_sources)
  proved require kept_within_sources
}

fn can_come_from(item: Item, source: Item) -> Bool {
  source.kind != :shared_copy and item.uses.is_within(source.uses)
}

// ## Copies and recalls

inline fn copy_rules(before: State, after: State, edit tx: Tx) {
  State { copies, ledger, .. } = after

  given_to_holder = copies.all_changes(before.copies, ((account, id), was, now) => {
    was is none
      and now is some(study)
      and before.is_run_by(study, tx.user_id)
      and ledger.items.get((study, id))?.holder.id == account
  })

  tx.guard_rule("only the researcher gives a copy, and only to its holder", given_to_holder)

  undone_by_researcher = ledger.items.all_changes(before.ledger.items, ((study, _), was, now) => {
    not (was is some(earlier) and now is some(item) and is_restored(earlier, item))
      or before.is_run_by(study, tx.user_id)
  })

  tx.guard_rule("only the researcher undoes a recall", undone_by_researcher)

  // Older versions saved such copies, so those may stay as they are.
  recall_is_whole = ledger.items.all_changes(before.ledger.items, (_, was, now) => {
    not (now is some(item) and outlives_recall(item))
      or (was is some(earlier) and outlives_recall(earlier))
  })

  kept_recall_is_whole =
    tx.keeps_rule("a recalled copy has no use and no replacement", recall_is_whole)
  proved require kept_recall_is_whole
}

// Whether a suspended copy has been put back as it was given.
fn is_restored(was: Item, now: Item) -> Bool {
  was.kind == :shared_copy
    and was.status() == :suspended
    and now.status() == :active
    and now == Item { ..was, uses: was.held_for, losses: [], is_recalled: false }
}

// Whether this copy is recalled, and yet its holder may use it or has been given another for it.
fn outlives_recall(item: Item) -> Bool {
  item.kind == :shared_copy
    and item.is_recalled
    and not (item.uses.is_empty() and item.replacements.is_empty())
}

// ## Publications

inline fn publication_rules(before: State, after: State, edit tx: Tx) {
  State { publications, ledger, .. } = after

  by_holder = publications.all_changes(before.publications, ((study, _), was, now) => {
    was is none
      and now is some(publication)
      and ledger.items.get((study, publication.item))?.holder.id == tx.user_id
  })

  tx.guard_rule("a publication is added by its item's holder, and then stays", by_holder)

  was_allowed = publications.all_changes(before.publications, ((study, _), _, now) => {
    now is some(publication) and publication.at <= tx.now and before.allows(study, publication)
  })

  kept_was_allowed = tx.keeps_rule("a publication is for a use that its item allowed", was_allowed)
  proved require kept_was_allowed

  // The study's quota is shared, and nothing ever frees it.
  within_share = publications.all_changes(before.publications, ((study, _), _, now) => {
    now is some(publication)
      and (before.studies.get(study)?.researcher.name == publication.by
        or publications.count_by(it => it.author, (study, publication.by))
          <= max_collaborator_publications)
  })

  kept_within_share =
    tx.keeps_rule("a collaborator keeps to their share of the publications", within_share)
  proved require kept_within_share
}

// Either the item has this use, which everyone in it permits, or it has lost it since the
// publication's date. This doesn't call the routes' helpers, so that it can't share their mistakes.
fn State.allows(self, study: Str, publication: Publication) -> Bool {
  item = @ledger.items.get((study, publication.item)) else return false
  use = publication.use
  if item.kind == :shared_copy and use == :share { return false }
  is_permitted = item.contributors.all(
    participant => @ledger.consents.get((study, participant))?.has(use) == true
  )
  (item.uses.has(use) and is_permitted)
    or item.losses.any(loss => loss.uses.has(use) and publication.at < loss.at)
}
