// Who is calling, and which rows they may reach. A statement takes each table from one of these
// functions, so a handler can't write what its caller may not. This is also where a write passes
// its gates, which gates.stet explains.

import error
import json { Json }
import keys
import sql { Row }
import server/auth
import server/db { Tx }
import server/http { SignedIn, Staff }
import server/tables
import server/verbs
import ./code { Code }
import ./gates
import ./verdict { Answer }

// ## Callers

// The library knows a role by its position here.
pub type Role = volunteer | validator | coordinator
pub Role is Json
pub Role is Row

// The admin is whoever has ADMIN_TOKEN. No account can have this rank, or this id, which isn't a
// Code.
pub const admin_rank = Role.all.size
const admin_id: Str = "(admin)"

pub type Admin = Staff<Identity>

// Whoever may read the totals, which is anyone but a volunteer.
pub type Analyst = verbs.HasRole<Identity, 1>
expect Int(Role.validator) == 1

// Whoever was a coordinator, or the admin, as their request arrived. To write, see `coordinator`.
pub type SignedInCoordinator = verbs.HasRole<Identity, 2>
expect Int(Role.coordinator) == 2

// Who signed in, and by which stored token. The admin has none.
pub type Identity { pub readonly name: Text, token_hash: [u8; 32]? }

data TokenOwner is Row { name: Text, role: Role }

// The admin's token is a setting. Every other is stored, as its hash.
pub fn sign_in(request: http.SignInRequest, admin_token: keys.Key) -> auth.SignIn<Identity> {
  proof = auth.verify_key("ADMIN_TOKEN", request.bearer(), admin_token) catch e {
    return auth.key_unavailable(e)
  }

  if proof is not none {
    admin = Identity { name: admin_id, token_hash: none }
    return auth.by_proof_lookup_with_id(proof, _ => :found(admin, admin_rank), who => who.name)
  }

  auth.by_hash_with_id(
    request.bearer(),
    hash => {
      owner = Accounts.whole().find_by_token<TokenOwner>("token_hash", hash) else return :unknown
      :found(Identity { name: owner.name, token_hash: hash }, Int(owner.role))
    },
    who => who.name,
  )
}

// Anyone who's signed in and is about to write to a building. A request may be much older than its
// transaction, so this has the role as it is now, which is none for the admin.
pub check Writer { caller: SignedIn<Identity>, role: Role? }

pub Writer is verbs.Caller<Identity> {
  checks = ["current token"]
  fn admit(take by: SignedIn<Identity>, given: OnBuilding, edit tx: Tx) -> Writer {
    writer(by, given, edit tx)
  }
}

// This is the path's :code. If it's no building's, refusing it is left to the handler.
pub data OnBuilding { code: Text }

// Any wait for a picture comes before the account is locked, or its other writes would wait too.
fn writer(take caller: SignedIn<Identity>, on: OnBuilding, edit tx: Tx) -> Writer {
  gates.before_grading(edit tx, caller.id.name, same => square_of(edit same, on.code))
  role = lock_role(caller, edit tx)
  Writer { caller, role }
}

fn square_of(edit tx: Tx, building: Str) -> Text? {
  code = try Code.of(building)
  tx.one<Text>("select square from {one_building(code)}")
}

// The account stays locked until the commit, so the admin's change to it comes wholly before the
// write or wholly after. A shared lock would let a stream of writes keep the admin waiting.
fn lock_role(caller: SignedIn<Identity>, edit tx: Tx) -> Role? {
  hash = try caller.id.token_hash
  own = Accounts.writable(caller.owner())
  role = tx.one<Role>("select role from {own} where token_hash = {hash} for no key update")
    else fail error.new(401, "this token has been replaced")
  role
}

pub check Volunteer { pub readonly writer: Writer }

pub Volunteer is verbs.Caller<Identity> {
  checks = ["volunteer"]
  fn admit(take by: SignedIn<Identity>, given: OnBuilding, edit tx: Tx) -> Volunteer {
    current = writer(by, given, edit tx)
    if current.role != :volunteer { fail error.forbidden("only a volunteer can vote") }
    Volunteer { writer: current }
  }
}

pub check Validator { pub readonly name: Text }

pub Validator is verbs.Caller<Identity> {
  checks = ["validator"]
  fn admit(take by: SignedIn<Identity>, given: OnBuilding, edit tx: Tx) -> Validator {
    current = writer(by, given, edit tx)
    if current.role != :validator { fail error.forbidden("only a validator can rule") }
    Validator { name: current.caller.id.name }
  }
}

// The admin, in a batch that no picture can overlap.
pub check Registrar {}

pub fn registrar(_: Admin, edit tx: Tx) -> Registrar {
  gates.before_batch(edit tx)
  Registrar {}
}

// A coordinator or the admin who's recording a picture, with their account locked as a Writer's is.
pub check Coordinator { picture: gates.SolePicture }

// This can't be an `admit`. On a route that takes a large body, the library also runs that ahead of
// the body, in a transaction that can't lock.
pub fn coordinator(by: SignedInCoordinator, edit tx: Tx) -> Coordinator {
  picture = gates.before_picture(edit tx, by.caller.id.name)
  if lock_role(by.caller, edit tx) is some(role) and role != :coordinator {
    fail error.forbidden("only a coordinator or the admin can record a picture")
  }

  Coordinator { picture }
}

// Whoever may set aside a building's votes and ruling, which is for a picture of its square or for
// a move into a shaken one.
pub check Reopener {}

pub fn reopener_for_picture(by: Coordinator, edit tx: Tx, squares: [Code]) -> Reopener {
  by.picture.close_squares(edit tx, squares)
  Reopener {}
}

pub fn reopener_for_move(_: Registrar) -> Reopener { Reopener {} }

// ## Tables

pub type Accounts {}

Accounts is tables.OfMember {
  name = "account"
  member_column = "name"
}

// Waits for any picture that this account has sent.
pub fn account(admin: Admin, edit tx: Tx, name: Code) -> sql.Writable<Accounts, sql.Everyone> {
  gates.before_account_change(edit tx, name)
  Accounts.whole().for_staff(admin).where("name = {name}")
}

pub type Buildings {}

Buildings is tables.Shared {
  name = "building"
  fixed = ["code"]
}

// Read these inside turns.in_turn.
pub fn buildings() -> sql.Rows<Buildings> { Buildings.rows().read_only() }

pub fn one_building(code: Str) -> sql.Rows<Buildings> {
  Buildings.rows().where("code = {code}").read_only()
}

pub fn buildings_to_register(_: Registrar) -> sql.Writable<Buildings, sql.Everyone> {
  Buildings.rows()
}

// For saving verdicts. package.stet lets only grading.stet call this.
pub fn buildings_to_judge() -> sql.Writable<Buildings, sql.Everyone> { Buildings.rows() }

pub fn buildings_to_reopen(_: Reopener) -> sql.Writable<Buildings, sql.Everyone> {
  Buildings.rows()
}

pub type Votes {}

Votes is tables.OfMember {
  name = "vote"
  member_column = "volunteer"
}

pub fn own_votes(caller: SignedIn<Identity>) -> sql.Rows<Votes> { Votes.readable(caller.owner()) }

// The votes of the account that a request names. Even which buildings they're on is a secret, so it
// has to be the caller's. The refusal doesn't depend on the account, or on whether there is one.
pub fn votes_of(caller: SignedIn<Identity>, name: Code) -> sql.Rows<Votes> {
  claim if name == caller.id.name { own_votes(_) called } else { fails }

  if name != caller.id.name {
    fail error.forbidden("you can only name your own account", code: "not_your_account")
  }

  own_votes(caller)
}

pub fn votes_to_cast(by: Writer) -> sql.Writable<Votes> { Votes.writable(by.caller.owner()) }

pub data AnonymousVote is Row { building: Text, answer: Answer }

// Everyone's votes, without who cast them.
pub fn anonymous_votes() -> sql.Rows<AnonymousVote> { Votes.whole().any_owner_read("true") }

pub type Rulings {}

Rulings is tables.Shared {
  name = "ruling"
  fixed = ["building"]
}

pub fn rulings() -> sql.Rows<Rulings> { Rulings.rows().read_only() }

pub fn rulings_to_give(_: Validator) -> sql.Writable<Rulings, sql.Everyone> { Rulings.rows() }

// Ends the votes and rulings on these buildings that have one of the answers. It's the only way to
// end someone else's vote, so it hands out no rows. package.stet lets only pictures.stet call it.
pub fn set_aside(_: Reopener, edit tx: Tx, reached: sql.Rows<Buildings>, answers: [Answer]) {
  tx.execute("""
    delete from {Votes.whole().shared()}
    where answer = any({answers}::text[]) and building in (select code from {reached})
    """)
  tx.execute("""
    delete from {Rulings.rows()}
    where answer = any({answers}::text[]) and building in (select code from {reached})
    """)
}

pub type Pictures {}

Pictures is tables.Shared {
  name = "picture"
  fixed = ["code", "reason", "squares", "reopened"]
}

pub fn pictures_to_record(_: Coordinator) -> sql.Writable<Pictures, sql.Everyone> {
  Pictures.rows()
}

// Has a row for each square that a picture has been recorded for.
pub type LatestPictures {}

LatestPictures is tables.Shared {
  name = "latest_picture"
  fixed = ["square"]
}

pub fn latest_pictures() -> sql.Rows<LatestPictures> { LatestPictures.rows().read_only() }

pub fn latest_pictures_to_set(_: Coordinator) -> sql.Writable<LatestPictures, sql.Everyone> {
  LatestPictures.rows()
}

// Has a row for each square that each aftershock named.
pub type Aftershocks {}

Aftershocks is tables.Shared { name = "aftershock" }

pub fn aftershocks() -> sql.Rows<Aftershocks> { Aftershocks.rows().read_only() }

pub fn aftershocks_to_add(_: Coordinator) -> sql.Writable<Aftershocks, sql.Everyone> {
  Aftershocks.rows()
}

// How each building stood as each of its pictures was replaced. It has no voters' names.
pub type Earlier {}

Earlier is tables.Shared { name = "earlier" }

pub fn earlier(building: Str) -> sql.Rows<Earlier> {
  Earlier.rows().where("building = {building}").read_only()
}

pub fn earlier_to_add(_: Reopener) -> sql.Writable<Earlier, sql.Everyone> { Earlier.rows() }
