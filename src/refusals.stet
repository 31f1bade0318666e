// The refusals that more than one module gives.
import error
import ./items { Kind }

pub fn not_permitted() -> error.Error {
  error.conflict("Not everyone whose data this is permits that use.", code: "not_permitted")
}

// For a download or a publication. A copy may lack a use that everyone permits, as after a recall.
pub fn not_usable(kind: Kind) -> error.Error {
  if kind != :shared_copy { return not_permitted() }
  error.conflict("This copy isn't available for that use.", code: "not_permitted")
}

pub fn no_rebuild() -> error.Error {
  error.conflict("There's no such dataset to rebuild for these uses.", code: "no_rebuild")
}

pub fn no_table() -> error.Error {
  error.new(404, "The dataset has no table.", code: "no_table")
}

pub fn names_someone() -> error.Error {
  error.new(422, "That has a word from a participant's name. Reword it.", code: "names_someone")
}
