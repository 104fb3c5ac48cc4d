// What findings and the report share, since either can take seconds.
import error
import server/http
import server/slots

// `cpu` limits each stretch between waits, and leaves room for a slow machine. The memory is for a
// page of findings, whose JSON can run to 100 MB.
pub fn limits() -> http.Options { http.Options { time_limit: 2m, cpu: 1s, memory: 512 << 20 } }

// Each kind has its own queue, so that looking at a slope doesn't wait for reports.
pub type Kind = report | findings

// Runs `f` when it's the caller's turn. Both kinds together take at most 8 of the server's 16
// connections, so that writes don't wait, and one person gets at most half of those.
pub fn in_turn<R>(kind: Kind, f: fn() -> R fails error.Error) -> R {
  slots.run_when_free(kind.name, () => 4, 1m, max_per_tenant: 2, f)
    else fail error.new(429, "too many of these are waiting, so try again later")
}
