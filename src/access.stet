// Who may do what. Handlers get their keys from the values made here, and don't test the caller
// themselves. Whatever isn't the caller's gets 404, as if it didn't exist.
import error
import ./state { State }

// A caller who runs this study.
pub check Researcher { pub readonly study: Text }

pub fn researcher(state: State, account: Str, study: Str) -> Researcher {
  claim succeeds == (state.studies.row(study)?.researcher == account)
  claim if succeeds { result.study == study }

  if state.studies.get(study)?.researcher != account { fail error.not_found() }
  Researcher { study }
}
