// Who may do what. Handlers get their keys from the values made here, and don't test the caller
// themselves. Whatever isn't the caller's gets 404, as if it didn't exist.
import error
import server/private_rows { Private }
import ./items { Account, Participant }
import ./ledger { Withdrawal }
import ./state { Person, State }

// A caller who runs this study.
pub check Researcher { pub readonly study: Text, pub readonly account: Account }

pub fn researcher(state: State, account: Str, study: Str) -> Researcher {
  claim succeeds == (state.studies.row(study)?.researcher.id == account)
  claim if succeeds { result.study == study }

  found = error.found(state.studies.get(study))
  if found.researcher.id != account { fail error.not_found() }
  Researcher { study, account: found.researcher }
}

pub fn read_person(researcher: Researcher, stored: Private<Person>) -> Person? {
  claim (result is not none) == (stored.owner == researcher.study)

  stored.read(private_rows.read_as(researcher.study))
}

// A caller who takes part in this study.
pub check Volunteer { pub readonly study: Text, pub readonly participant: Participant }

pub fn volunteer(state: State, account: Str, study: Str) -> Volunteer {
  Volunteer { study, participant: error.found(state.enrollments.get((account, study))) }
}

pub fn own_withdrawal(state: State, volunteer: Volunteer, id: Str) -> Withdrawal {
  claim if succeeds { result.participant == volunteer.participant }

  withdrawal = error.found(state.ledger.withdrawals.get((volunteer.study, id)))
  if withdrawal.participant != volunteer.participant { fail error.not_found() }
  withdrawal
}
