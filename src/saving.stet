// The CPU time for a request that saves something. However little that is, it needs as much as the
// largest upload, run or withdrawal. While the store compacts its files, each write does a step or
// two of that, and a step may copy anyone's whole table, or all that one run saved.
import server/http

// Wraps the routes that write. A read does none of the store's work, so it keeps the usual limit.
pub fn routes(edit router: http.Router<Text>, add: fn(edit http.Router<Text>)) {
  router.with(http.Options { cpu: 5s }, add)
}
