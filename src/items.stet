// An item is anything that holds participants' data.
import json { Json }
import ./permitted { Uses }

pub const max_participants = 1_000

// A participant's number in their study. It's the researcher's code for them.
pub type Participant = Int where 1 <= it <= max_participants

pub type Kind = recording | dataset
pub Kind is Json

pub data Item {
  kind: Kind,
  title: Text,
  holder: Text,  // the id of the account that has it
  registered_at: Moment,
  contributors: List<Participant>,  // everyone whose data is in it, however indirectly
  uses: Uses,                       // A recording is raw material, so it starts with them all.
}
