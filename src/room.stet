// Keeps memory free for withdrawals. footprint.stet says how much each request takes.
//
// There are three marks, each a share of the memory limit:
// - At 75% the store accepts only small changes, and a withdrawal from many items isn't one.
// - At 70% the library says that data should stop growing. A withdrawal has to fit below this mark.
// - At 50% this service refuses new data, or sooner if a withdrawal would then no longer fit.
import error
import runtime
import system
import server/config
import server/http { Request, Response, SignedIn }
import server/saved_state
import server/slots
import ./footprint
import ./state { database, State }

const library_mark_percent = 70  // This is where `config.has_memory_for_growth` measures from.
const max_data_percent = 50

fn memory_limit() -> Size? { Size.of(try runtime.read(:memory_limit)) }

// What the bodies of uploads may take together. They're held while they wait for their turn.
pub fn max_body_memory() -> Size? { (try memory_limit()) / 8 }

// What requests that add data may take together. A larger one goes alone.
fn max_overlap() -> Size { (memory_limit() else system.no_limit) / 32 }

// Whatever the limit, a password takes 19 MiB to hash, and the largest table 32 MiB to receive.
const least_headroom = 40 << 20

// The memory that's kept free below the library's mark. The headroom is for the other requests that
// are under way, and for the records of withdrawals.
fn kept_free(limit: Size) -> Int {
  state = database.state()
  headroom = max(limit / 10, min(least_headroom, limit / 3))
  footprint.of_withdrawal(state.ledger.bytes_to_rewrite(), state.publications.size()) + headroom
}

// Whether the data is below this service's mark, and all that's kept free still is.
pub fn is_left() -> Bool {
  limit = memory_limit() else return true
  between_marks = limit * (library_mark_percent - max_data_percent) / 100
  config.has_memory_for_growth(max(between_marks, kept_free(limit)))
}

// Whether a request whose turn has come may take this much.
pub fn can_hold(bytes: Size) -> Bool {
  limit = memory_limit() else return true
  bytes <= max_overlap() or config.has_memory_for_growth(kept_free(limit) + bytes)
}

pub fn none_left() -> error.Error {
  error.new(507, "the rest of the memory is kept for withdrawals", code: "memory")
}

// Requests that add data take turns, by the `bytes` that each needs, or they would all count on the
// same room. Withdrawals don't wait here.
pub inline fn in_turn(bytes: Size, work: fn() -> Response fails error.Error) -> Response {
  slots.run_when_free_by_size("room", bytes, max_overlap(), 30s, work)
    else fail error.new(503, "too much is waiting to be added", code: "unavailable")
}

// A write that adds a few rows.
pub inline fn write(
  request: Request,
  caller: SignedIn<Text>,
  change: saved_state.Edit<State, Response>,
) -> Response {
  in_turn(footprint.of_small_write, () => write_in_turn(request, caller, change))
}

// A write that adds data, for a request whose turn has come.
pub inline fn write_in_turn(
  request: Request,
  caller: SignedIn<Text>,
  change: saved_state.Edit<State, Response>,
) -> Response {
  if not is_left() { fail none_left() }
  database.write(request, caller, change)
}
