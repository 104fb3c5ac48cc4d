// What findings and the report share, since either can take seconds.
import server/http

// `cpu` limits each stretch between waits, and leaves room for a slow machine. The memory is for a
// page of findings, whose JSON can run to 100 MB.
pub fn limits() -> http.Options { http.Options { time_limit: 2m, cpu: 1s, memory: 512 << 20 } }
