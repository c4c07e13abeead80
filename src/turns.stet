// Reads of many buildings take turns, so that they leave connections for votes and for each other.
import error
import server/slots

// Each kind has its own slots, so that a quick one doesn't wait behind a slow one.
pub type Kind = list | totals | queue

// All three kinds together take 9 of a process's 16 connections at most.
const at_once = 3
const per_account = 2

// A request has 30 s in all.
const longest_wait = 25s

pub inline fn in_turn<R>(kind: Kind, read: fn() -> R fails error.Error) -> R {
  slots.run_when_free(kind.name, () => at_once, longest_wait, max_per_tenant: per_account, read)
    else fail error.unavailable("too many reads are waiting", code: "busy")
}
