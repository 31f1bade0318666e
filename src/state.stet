// The stored data, and the rules that every change to it has to pass.
import unicode
import server/saved_state { Tx }
import server/store

pub type Title = Text
  where not unicode.trim(it).is_empty() and it.char_count() <= 200, "must have 1 to 200 characters"

// `researcher` is the id of the account that runs the study.
pub data Study { researcher: Text, title: Title }

pub data StudyIndexes { researcher: store.Index<Text> }

pub StudyIndexes is store.Indexes<Text, Study> {
  fn add_keys(edit self, _id: Text, study: Study) { @researcher.add(study.researcher) }
}

pub type State {
  pub studies: store.Table<Text, Study, store.InMemory, StudyIndexes> = store.Table(),
}

pub State is store.Tables

pub const database = saved_state.Database<State>.new()

pub State is saved_state.Stored {
  keeps_members = true

  fn rules(before: State, after: State, edit tx: Tx) {
    State { studies } = after  // A new table won't compile until it's listed here.

    stays_with_founder = studies.all_changes(before.studies, (_, was, now) => {
      was is none and now?.researcher == tx.user_id
    })

    tx.guard_rule("a study stays with the researcher who began it", stays_with_founder)
  }
}
