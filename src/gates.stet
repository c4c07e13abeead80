// A picture may keep its locks for minutes, and a write that waits for one keeps a connection. So a
// picture closes a gate in front of each thing that it locks, and every write passes those gates
// before it locks a row. Only a few may wait at one, and they hold no row while they do.
//
// Gates are taken in this order: the register's, the calm, an account's, and then squares'.
import error
import sql
import server/db { Tx }
import server/row

// A gate is an advisory lock, so all copies share it, and it lasts until the commit.
pub type Gate { name: Text }

// Row locks wouldn't stop a building from being added to a picture's square, or moved into it.
pub fn register() -> Gate { Gate { name: "register" } }

// A picture closes this once the batches have ended, so while it's closed no building moves.
fn calm() -> Gate { Gate { name: "calm" } }

pub fn account(name: Str) -> Gate { Gate { name: "account {name}" } }

pub fn square(code: Str) -> Gate { Gate { name: "square {code}" } }

// With a picture and the long reads, these take 13 of the 14 connections that transactions can use.
const seats = 3

// The key of the lock that's called `name`. It has 64 bits, so that no two gates share one.
const key: Sql = "hashtextextended(current_schema() || ' ' || name, 0)"

// Any number of writes can be past a gate at once.
pub fn pass(edit tx: Tx, gate: Gate) {
  if passes_at_once(edit tx, gate) { return }
  take_seat(edit tx)
  _ = tx.one<Int>(
    "select count(pg_advisory_xact_lock_shared({key})) from (select {gate.name}::text as name) gate"
  )
}

fn passes_at_once(edit tx: Tx, gate: Gate) -> Bool {
  row.required(
    tx.one<Bool>(
      "select pg_try_advisory_xact_lock_shared({key}) from (select {gate.name}::text as name) gate"
    )
  )
}

// If no picture is under way, this keeps any from beginning until the commit, and returns true. The
// caller then needs no other gate, even if its building is being moved. Otherwise its square's gate
// is the right one, unless that picture ends and a move and another picture overtake the caller. It
// then waits for the row with no seat, which costs a connection and nothing else.
pub fn hold_off_pictures(edit tx: Tx) -> Bool { passes_at_once(edit tx, calm()) }

// Waits for the batches and any picture that are being saved, and keeps others out.
pub fn begin_picture(edit tx: Tx) {
  was_free = row.required(
    tx.one<Bool>(
      "select pg_try_advisory_xact_lock({key}) from (select {register().name}::text as name) gate"
    )
  )
  if not was_free { take_seat(edit tx) }
  close(edit tx, [register(), calm()])
}

// Waits for the writes that are already past these gates. After `begin_picture`, no other picture
// has any of them, so that's brief and needs no seat.
pub fn close(edit tx: Tx, gates: [Gate]) {
  _ = tx.one<Int>("""
    select count(pg_advisory_xact_lock({key})) from unnest({gates.map(gate => gate.name)}::text[]) name
    """)
}

fn take_seat(edit tx: Tx) {
  seat = tx.one<Text>("""
    select name from (select 'seat ' || number as name from generate_series(1, {seats}::int) number) seat
    where pg_try_advisory_xact_lock({key}) limit 1
    """)
  if seat is none {
    fail error.unavailable("too many writes are waiting for a picture", code: "picture_under_way")
  }
}
