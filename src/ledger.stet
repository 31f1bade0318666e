// What each participant permits. Any module can read the ledger, and only this one can change it.
import error
import server/store
import ./permitted { no_uses, Uses }

pub const max_participants = 1_000

// A participant's number in their study. It's the researcher's code for them.
pub type Participant = Int where 1 <= it <= max_participants

// Every key begins with the study's id.
pub type Ledger { pub readonly consents: store.Table<(Text, Int), Uses> = store.Table() }
pub Ledger is store.Tables

pub fn Ledger.new() -> Ledger { Ledger {} }

pub fn Ledger.consent(self, study: Str, participant: Int) -> Uses {
  @consents.get((study, participant)) else no_uses
}

// A new participant permits nothing until they say otherwise.
pub fn Ledger.enroll(edit self, study: Str) -> Participant {
  participant = Participant.of(@consents.count_under(study) + 1) else fail error.conflict(
    "A study can have {max_participants} participants.",
    code: "over_quota",
  )
  @consents.insert((study, participant), no_uses)
  participant
}

pub fn Ledger.set_consent(edit self, study: Str, participant: Participant, uses: Uses) {
  @consents.put((study, participant), uses)
}
