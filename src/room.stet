// Keeps memory free for withdrawals. The store takes new data until three quarters of it is in use,
// and from then on only small changes, but a withdrawal rewrites every item that it affects.
import error
import runtime
import server/config
import server/http { Request, Response, SignedIn }
import server/saved_state
import ./state { database, State }

// Whether less than half of the memory limit is in use. The library's own mark is at 70%.
pub fn is_left() -> Bool {
  limit = runtime.read(:memory_limit) else return true
  config.has_memory_for_growth(limit / 5)
}

pub fn none_left() -> error.Error {
  error.new(507, "the rest of the memory is kept for withdrawals", code: "memory")
}

// A write that adds data.
pub inline fn write(
  request: Request,
  caller: SignedIn<Text>,
  change: saved_state.Edit<State, Response>,
) -> Response {
  if not is_left() { fail none_left() }
  database.write(request, caller, change)
}
