// Proves that a participant's name does nothing to a collaborator's copy but have a title or a
// column's name withheld. Nothing calls this code.
import error
import server/http { SignedIn }
import server/private_rows { Private }
import ./access { Collaborator }
import ./copies { CopyView }
import ./downloads
import ./state { Person, State }

// A refusal could give a name away too, so those are compared as well.
type Outcome<T> = replied(T) | refused(error.Error)

fn outcome<T>(reply: fn() -> T fails error.Error) -> Outcome<T> {
  :replied(reply() catch refusal { return :refused(refusal) })
}

// `other` renames the participant at `key`, or enrolls one there.
pub fn a_name_only_withholds_a_title(
  edit state: State,
  caller: SignedIn<Text>,
  id: Str,
  key: (Text, Int),
  other: Private<Person>,
) -> ProofOnly<Bool> fails nothing {
  claim result

  before = outcome(() => copies.details(state, caller, id))
  state.people.put(key, other)
  after = outcome(() => copies.details(state, caller, id))
  proof_only(
    if before is :replied(was) and after is :replied(now) {
      was == CopyView { ..now, title: was.title }
        and (was.title == now.title or was.title == "(withheld)" or now.title == "(withheld)")
    } else {
      identical(before, after)
    }
  )
}

pub fn a_name_only_withholds_a_column(
  edit state: State,
  collaborator: Collaborator,
  key: (Text, Int),
  other: Private<Person>,
) -> ProofOnly<Bool> fails nothing {
  claim result

  before = outcome(() => downloads.admit_download(state, collaborator))
  state.people.put(key, other)
  after = outcome(() => downloads.admit_download(state, collaborator))
  proof_only(
    if before is :replied(was) and after is :replied(now) {
      was.size == now.size and every at in 0..was.size {
        was[at] == now[at] or was[at] == copies.stand_in(at) or now[at] == copies.stand_in(at)
      }
    } else {
      identical(before, after)
    }
  )
}
