// Who is calling, and which rows they may reach. A statement takes each table from one of these
// functions, so a handler can't write what its caller may not.

import error
import json { Json }
import keys
import sql { Row }
import server/auth
import server/http { SignedIn, Staff }
import server/tables
import server/verbs
import ./verdict { Answer }

// ## Callers

// The library knows a role by its position here.
pub type Role = volunteer | validator | coordinator
pub Role is Json
pub Role is Row

// The admin is whoever has ADMIN_TOKEN. No account can have this rank, or this id, which isn't a
// Code.
pub const admin_rank = Role.all.size
const admin_id: Str = "(admin)"

pub type Admin = Staff<Text>

// Whoever may read the totals, which is anyone but a volunteer.
pub type Analyst = verbs.HasRole<Text, 1>
expect Int(Role.validator) == 1

pub check Volunteer { pub readonly caller: SignedIn<Text> }

pub Volunteer is verbs.Caller<Text> {
  checks = ["volunteer"]
  fn admit(take by: SignedIn<Text>, _given: (), edit _tx: verbs.NoDatabase) -> Volunteer {
    if by.role != Int(Role.volunteer) { fail error.forbidden("only a volunteer can vote") }
    Volunteer { caller: by }
  }
}

pub check Validator { pub readonly name: Text }

pub Validator is verbs.Caller<Text> {
  checks = ["validator"]
  fn admit(take by: SignedIn<Text>, _given: (), edit _tx: verbs.NoDatabase) -> Validator {
    if by.role != Int(Role.validator) { fail error.forbidden("only a validator can rule") }
    Validator { name: by.id }
  }
}

data TokenOwner is Row { name: Text, role: Role }

// The admin's token is a setting. Every other is stored, as its hash.
pub fn sign_in(request: http.SignInRequest, admin_token: keys.Key) -> auth.SignIn<Text> {
  proof = auth.verify_key("ADMIN_TOKEN", request.bearer(), admin_token) catch e {
    return auth.key_unavailable(e)
  }

  if proof is not none {
    return auth.by_proof_lookup(proof, _ => :found(copy admin_id, admin_rank))
  }

  auth.by_hash(request.bearer(), hash => {
    owner = Accounts.whole().find_by_token<TokenOwner>("token_hash", hash) else return :unknown
    :found(owner.name, Int(owner.role))
  })
}

// ## Tables

pub type Accounts {}

Accounts is tables.OfMember {
  name = "account"
  member_column = "name"
}

pub fn accounts(admin: Admin) -> sql.Writable<Accounts, sql.Everyone> {
  Accounts.whole().for_staff(admin)
}

pub type Buildings {}

Buildings is tables.Shared {
  name = "building"
  fixed = ["code"]
}

pub fn buildings() -> sql.Rows<Buildings> { Buildings.rows().read_only() }

pub fn buildings_to_register(_: Admin) -> sql.Writable<Buildings, sql.Everyone> { Buildings.rows() }

// For saving verdicts. package.stet lets only grading.stet call this.
pub fn buildings_to_judge() -> sql.Writable<Buildings, sql.Everyone> { Buildings.rows() }

pub type Votes {}

Votes is tables.OfMember {
  name = "vote"
  member_column = "volunteer"
}

pub fn own_votes(caller: SignedIn<Text>) -> sql.Writable<Votes> { Votes.writable(caller.owner()) }

pub data AnonymousVote is Row { answer: Answer }

// Everyone's votes on one building, without who cast them.
pub fn anonymous_votes(building: Str) -> sql.Rows<AnonymousVote> {
  Votes.whole().any_owner_read("building = {building}")
}

pub type Rulings {}

Rulings is tables.Shared {
  name = "ruling"
  fixed = ["building"]
}

pub fn rulings() -> sql.Rows<Rulings> { Rulings.rows().read_only() }

pub fn rulings_to_give(_: Validator) -> sql.Writable<Rulings, sql.Everyone> { Rulings.rows() }
