// Requests that work out a list or ranges take turns, so that a crowd of them can't fill the
// memory, or hold up a decision, whose list needs one of the same helper threads.
import cores
import error
import server/http
import server/slots

// For the routes that take a turn. The usual 250 ms can only be passed while the desk isn't busy,
// and the budget and the list's limits keep this work to about two seconds.
pub const options = http.Options { cpu: 10s }

// Read the list inside `work` too, since that can take as long as the ranges.
pub fn wait_for<R>(work: fn() -> R fails error.Error) -> R {
  at_once = max(cores.count() - 1, 2)
  slots.run_when_free("lists_and_ranges", () => at_once, 20s, work)
    else fail error.unavailable(code: "busy")
}
