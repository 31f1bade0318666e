// Keeps memory free for withdrawals. The store takes new data until three quarters of it is in use,
// and from then on only small changes, but a withdrawal rewrites every item that it affects.
import error
import runtime
import system
import server/config
import server/http { Request, Response, SignedIn }
import server/saved_state
import server/slots
import ./state { database, State }

fn memory_limit() -> Size? { Size.of(try runtime.read(:memory_limit)) }

// What the bodies of uploads may take together. They're held while they wait for their turn.
pub fn max_body_memory() -> Size? { (try memory_limit()) / 8 }

// What requests that add data may take together. A larger one goes alone.
fn max_overlap() -> Size { (memory_limit() else system.no_limit) / 32 }

// Whatever the limit, a password takes 19 MiB to hash, and the largest table 32 MiB to receive.
const least_headroom = 40 << 20

// What a publication takes on a receipt, with the longest title.
const publication_bytes = 4_000

// What a withdrawal takes in a study that's at every limit.
const largest_withdrawal = 200 << 20

// At least what a withdrawal from all of any one study takes.
fn withdrawal_bytes(state: State) -> Int {
  all_studies = state.ledger.bytes_to_rewrite() + publication_bytes * state.publications.size()
  min(all_studies, largest_withdrawal)
}

// The memory that's kept free below the library's own mark, which is at 70% of the limit. The
// headroom is for the other requests that are under way, and for the records of withdrawals.
fn kept_free(limit: Size) -> Int {
  headroom = max(limit / 10, min(least_headroom, limit / 3))
  withdrawal_bytes(database.state()) + headroom
}

// Whether less than half of the memory is in use, and all that's kept free still is.
pub fn is_left() -> Bool {
  limit = memory_limit() else return true
  config.has_memory_for_growth(max(limit / 5, kept_free(limit)))
}

// Whether a request whose turn has come may take this much.
pub fn can_hold(bytes: Size) -> Bool {
  limit = memory_limit() else return true
  bytes <= max_overlap() or config.has_memory_for_growth(kept_free(limit) + bytes)
}

pub fn none_left() -> error.Error {
  error.new(507, "the rest of the memory is kept for withdrawals", code: "memory")
}

// Requests that add data take turns, by the `bytes` that each needs, or they would all count on the
// same room. Withdrawals don't wait here.
pub inline fn in_turn(bytes: Size, work: fn() -> Response fails error.Error) -> Response {
  slots.run_when_free_by_size("room", bytes, max_overlap(), 30s, work)
    else fail error.new(503, "too much is waiting to be added", code: "unavailable")
}

// The largest of these is a dataset with 1,000 sources and as many contributors.
const small_write_bytes = 256 << 10

// A write that adds a few rows.
pub inline fn write(
  request: Request,
  caller: SignedIn<Text>,
  change: saved_state.Edit<State, Response>,
) -> Response {
  in_turn(small_write_bytes, () => write_in_turn(request, caller, change))
}

// A write that adds data, for a request whose turn has come.
pub inline fn write_in_turn(
  request: Request,
  caller: SignedIn<Text>,
  change: saved_state.Edit<State, Response>,
) -> Response {
  if not is_left() { fail none_left() }
  database.write(request, caller, change)
}
