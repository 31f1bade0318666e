// The stored data. state_rules.stet has the rules that every change to it has to pass.
part state_rules

import unicode
import server/private_rows { Private }
import server/saved_state { Tx }
import server/store
import ./codes { CodeKey }
import ./items { Account, Item, Participant }
import ./ledger { Choice, Key, Ledger, Withdrawal }
import ./permitted { no_uses, Use, Uses }
import ./shelf { Shelf }

pub type Title = Text
  where not unicode.trim(it).is_empty() and it.char_count() <= 200, "must have 1 to 200 characters"

pub data Study { researcher: Account, title: Title, code_key: CodeKey }

pub data StudyIndexes { researcher: store.Index<Text> }

pub StudyIndexes is store.Indexes<Text, Study> {
  fn add_keys(edit self, _id: Text, study: Study) { @researcher.add(study.researcher.id) }
}

// Who a participant is. Only their study's researcher may read it.
pub data Person { name: Title, account_name: Text }

// `item` is the dataset or the copy that it drew on, and `by` is the name of that item's holder.
pub data Publication { item: Text, title: Title, use: Use, by: Text, at: Moment }

pub data PublicationIndexes { author: store.Index<(Text, Text)> }

pub PublicationIndexes is store.Indexes<(Text, Text), Publication> {
  fn add_keys(edit self, key: (Text, Text), publication: Publication) {
    @author.add((key.0, publication.by))
  }
}

pub const max_collaborator_publications = 100

pub type State {
  pub studies: store.Table<Text, Study, store.InMemory, StudyIndexes> = store.Table(),
  // by study and participant
  pub people: store.Table<(Text, Int), Private<Person>> = store.Table(),
  pub enrollments: store.Table<(Text, Text), Participant> = store.Table(),  // by account and study
  // The study that each copy is from, by its holder's account and its id.
  pub copies: store.Table<(Text, Text), Text> = store.Table(),
  // by study and id
  pub publications: store.Table<(Text, Text), Publication, store.InMemory, PublicationIndexes> =
    store.Table(),
  pub ledger: Ledger = Ledger(),
  pub shelf: Shelf = Shelf(),
}

pub State is store.Tables

pub const database = saved_state.Database<State>.new()

pub State is saved_state.Stored {
  keeps_members = true

  fn rules(before: State, after: State, edit tx: Tx) {
    // A new table won't compile until it's listed here. Give it its rules in state_rules.stet.
    State {
      studies: _,
      people: _,
      enrollments: _,
      copies: _,
      publications: _,
      ledger: _,
      shelf: _,
    } = after

    study_rules(before, after, edit tx)
    consent_rules(before, after, edit tx)
    item_rules(before, after, edit tx)
    source_rules(before, after, edit tx)
    copy_rules(before, after, edit tx)
    publication_rules(before, after, edit tx)

    if not tx.skips_proof {
      proved require if before.ledger.is_sound() { after.ledger.is_sound() }
      proved require if before.keeps_only_wanted() { after.keeps_only_wanted() }
    }
  }
}

pub spec fn State.keeps_only_wanted(self) -> Bool { @shelf.keeps_only_wanted(@ledger) }

pub fn State.change_consent(edit self, choice: Choice) -> Withdrawal? {
  claim if succeeds and (old self).keeps_only_wanted() { @keeps_only_wanted() }

  withdrawal = try @ledger.change_consent(choice)
  @shelf.discard_unusable(@ledger, choice.study, withdrawal.affected)
  @shelf.discard_withdrawn(@ledger, choice.study, choice.participant)
  withdrawal
}

pub fn State.note_replacement(edit self, study: Str, old_id: Str, new_id: Str) {
  claim if succeeds and (old self).keeps_only_wanted() { @keeps_only_wanted() }

  @ledger.note_replacement(study, old_id, new_id)
  @shelf.discard_unwanted(@ledger, study, old_id)
}

pub fn State.waive_rebuild(edit self, study: Str, id: Str) {
  claim if succeeds and (old self).keeps_only_wanted() { @keeps_only_wanted() }

  @ledger.waive_rebuild(study, id)
  @shelf.discard_unwanted(@ledger, study, id)
}

// For a study's id that was read from another row.
pub fn State.study(self, id: Str) -> Study {
  @studies.get(id) else panic("a study is never removed")
}
