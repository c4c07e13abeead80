// A picture may keep its locks for minutes, and a write that waits for one keeps a connection. So a
// picture closes a gate in front of each thing that it locks, and every write passes those gates
// before it locks a row. Only a few may wait at one, and they hold no row while they do.
//
// Only access.stet calls these functions, as it gives a caller leave to write.
import error
import sql
import server/db { Tx }
import ./code { Code }

// Every write takes its gates in this order, so no two can deadlock.
type Gate =
  // In front of the batches. Row locks wouldn't stop a building from being added to a picture's
  // square, or moved into it.
  | register
  // In front of all grading, as a short cut. Whoever is past it keeps any picture from beginning,
  // and so needs neither of the gates below. Nobody waits for it to open.
  | whole_map
  // In front of an account's row.
  | account(Text)
  // In front of the rows of a square's buildings.
  | square(Text)

// ## The gates that each kind of write takes

pub fn before_batch(edit tx: Tx) { pass(edit tx, :register) }

pub fn before_account_change(edit tx: Tx, account: Str) { pass(edit tx, :account(account)) }

// For a vote, a withdrawal, a ruling or a lift. `find_square` returns its building's, if it has
// one.
pub fn before_grading(
  edit tx: Tx,
  account: Str,
  find_square: fn(edit Tx) -> Text? fails error.Error,
) {
  no_picture_is_under_way = try_lock(edit tx, :shared, [Gate.whole_map.lock_name()])
  if no_picture_is_under_way { return }

  // No building moves during a picture, so this is the right square, unless that picture ends and a
  // move and another picture overtake the caller. It then waits for the row with no seat, which
  // costs a connection and nothing else.
  pass(edit tx, :account(account))
  if find_square(edit tx) is some(square) { pass(edit tx, :square(square)) }
}

// Shows that this transaction's picture is the only one under way, and that no batch is.
pub check SolePicture {}

// Waits for the batches and any picture that are being saved, and keeps others out.
pub fn before_picture(edit tx: Tx, sender: Str) -> SolePicture {
  if not try_lock(edit tx, :exclusive, [Gate.register.lock_name()]) { take_seat(edit tx) }
  close(edit tx, [:register, :whole_map, :account(sender)])
  SolePicture {}
}

// This is a second step, so that a picture that's sent again, or by the wrong role, holds up no
// square.
pub fn SolePicture.close_squares(self, edit tx: Tx, squares: [Code]) {
  close(edit tx, squares.map(square => Gate.square(square)))
}

// ## Passing and closing

// Any number of writes can be past a gate at once.
fn pass(edit tx: Tx, gate: Gate) {
  if try_lock(edit tx, :shared, [gate.lock_name()]) { return }
  take_seat(edit tx)
  wait_for_locks(edit tx, :shared, [gate.lock_name()])
}

// Waits for the writes that are already past these gates. Once a picture has the register's, no
// other has any of the rest, so that's brief and needs no seat.
fn close(edit tx: Tx, gates: [Gate]) {
  wait_for_locks(edit tx, :exclusive, gates.map(gate => gate.lock_name()))
}

// A write needs one of these to wait. With a picture and the long reads, they take 13 of the 14
// connections that transactions can use.
const seats: List<Text> = ["seat 1", "seat 2", "seat 3"]

fn take_seat(edit tx: Tx) {
  if not try_lock(edit tx, :exclusive, seats) {
    fail error.unavailable("too many writes are waiting for a picture", code: "picture_under_way")
  }
}

// ## The locks

// Gates and seats are advisory locks, so all copies share them, and they last until the commit.
// Don't change their names, since a copy of the last build may still be serving.
fn Gate.lock_name(self) -> Text {
  match self {
    :register => "register"
    :whole_map => "calm"
    :account(name) => "account {name}"
    :square(code) => "square {code}"
  }
}

// The key of the lock that's called `name`. It has 64 bits, so that no two gates share one.
const key: Sql = "hashtextextended(current_schema() || ' ' || name, 0)"

type Mode = shared | exclusive

// Takes the first of these locks that's free. Returns false if none is.
fn try_lock(edit tx: Tx, mode: Mode, names: [Text]) -> Bool {
  taken = tx.one<Text>("""
    select name from unnest({names}::text[]) name
    where case when {mode == :shared} then pg_try_advisory_xact_lock_shared({key})
      else pg_try_advisory_xact_lock({key}) end
    limit 1
    """)
  taken is not none
}

// Takes all of these locks, in order.
fn wait_for_locks(edit tx: Tx, mode: Mode, names: [Text]) {
  _ = tx.one<Int>("""
    select count(case when {mode == :shared} then pg_advisory_xact_lock_shared({key})
      else pg_advisory_xact_lock({key}) end)
    from unnest({names}::text[]) name
    """)
}
