// Who is calling, and which rows they may reach. A handler's first parameter says which roles may
// call it. A statement takes each table from a function here, which keeps a stall to its own rows.
// If more routes may read a table than may write it, it has a `read_only_` function too.

import error
import json { Json }
import keys
import sql { Row }
import server/auth
import server/db { Tx }
import server/http { SignedIn }
import server/row
import server/row_ids
import server/tables
import server/verbs

// ## Callers

pub type Role = stall | carrier | bookkeeper | office
pub Role is Json
pub Role is Row

// The first migration adds this account, which belongs to the office.
pub const admin_id = 1

// Only a stall's account has a `stall_id`.
data Account is Row { id: Int, role: Role, stall_id: Int? }

// The admin's token is a setting. Every other is stored, as its hash.
pub fn sign_in(request: http.SignInRequest, admin_token: keys.Key) -> auth.SignIn<Text> {
  proof = auth.verify_key("ADMIN_TOKEN", request.bearer(), admin_token) catch e {
    return auth.key_unavailable(e)
  }

  if proof is not none {
    return auth.by_proof_lookup(proof, _ => :found("{admin_id}", Int(Role.office)))
  }

  auth.by_hash(request.bearer(), hash => {
    account = Accounts.whole().find_by_token<Account>("token_hash", hash) else return :unknown
    :found("{account.id}", Int(account.role))
  })
}

// The roles that may call a route.
pub trait Audience { const roles: List<Role> }

// A caller who has one of A's roles. Anyone else gets 403.
pub check User<A> { pub readonly id: Int, role: Role, stall_id: Int? }

pub User<A: Audience> is verbs.Caller<Text> {
  checks = Role.all.filter(role => not A.roles.has(role)).map(role => role.name)

  fn admit(take by: SignedIn<Text>, _given: (), edit tx: Tx) -> User<A> {
    account = row.required(tx.one<Account>("select * from {Accounts.readable(by.owner())}"))
    if not A.roles.has(account.role) { fail error.forbidden() }
    User { id: account.id, role: account.role, stall_id: account.stall_id }
  }
}

pub fn is_office<A>(user: User<A>) -> Bool { user.role is :office }

// The office runs the cooperative, and can also do what any other role can.
pub type Office = User<OfficeRoles>
pub type OfficeRoles {}
pub OfficeRoles is Audience { roles = [:office] }

// May say what a stall wants.
pub type Orderer = User<OrdererRoles>
pub type OrdererRoles {}
pub OrdererRoles is Audience { roles = [:stall, :office] }

// May see a stall's terms, orders and bills.
pub type Reader = User<ReaderRoles>
pub type ReaderRoles {}
pub ReaderRoles is Audience { roles = [:stall, :bookkeeper, :office] }

// May count what arrived at any stall.
pub type Carrier = User<CarrierRoles>
pub type CarrierRoles {}
pub CarrierRoles is Audience { roles = [:carrier, :office] }

// May make the week's bills.
pub type Bookkeeper = User<BookkeeperRoles>
pub type BookkeeperRoles {}
pub BookkeeperRoles is Audience { roles = [:bookkeeper, :office] }

pub type AnyRole = User<AllRoles>
pub type AllRoles {}
pub AllRoles is Audience { roles = Role.all }

// ## Tables

pub type Accounts {}

Accounts is tables.OfMember {
  name = "account"
  member_column = "id"
}

pub fn accounts(_: Office) -> sql.Writable<Accounts, sql.Everyone> { Accounts.whole().shared() }

pub type Stalls {}
Stalls is tables.Shared { name = "stall" }

// This allows an `Id<Stalls>`, which a change needs if it replies with a stall's name.
pub Stalls is row_ids.Table {
  Key = Int
  fn column() -> row_ids.Column { Stalls.whole().ids_in("id") }
}

pub fn stalls<A>(user: User<A>) -> sql.Writable<Stalls, sql.Everyone> {
  own = user.stall_id else return Stalls.rows()
  Stalls.rows().restrict_to("id = {own}")
}

// Changes and festival extras, each for one date.
pub type Adjustments {}
Adjustments is tables.Shared { name = "adjustment" }

pub fn adjustments<A>(user: User<A>) -> sql.Writable<Adjustments, sql.Everyone> {
  own = user.stall_id else return Adjustments.rows()
  Adjustments.rows().restrict_to("stall_id = {own}")
}

pub type Pauses {}
Pauses is tables.Shared { name = "pause" }

pub fn pauses<A>(user: User<A>) -> sql.Writable<Pauses, sql.Everyone> {
  own = user.stall_id else return Pauses.rows()
  Pauses.rows().restrict_to("stall_id = {own}")
}

pub type Firings {}
Firings is tables.Shared { name = "firing" }

pub fn firings(_: Office) -> sql.Writable<Firings, sql.Everyone> { Firings.rows() }

pub type Stocktakes {}
Stocktakes is tables.Shared { name = "stocktake" }

pub fn stocktakes(_: Office) -> sql.Writable<Stocktakes, sql.Everyone> { Stocktakes.rows() }
pub fn read_only_stocktakes(_: Office) -> sql.Rows<Stocktakes> { Stocktakes.rows().read_only() }

// It has one row.
pub type Stock {}
Stock is tables.Shared { name = "stock" }

pub fn stock(_: Office) -> sql.Writable<Stock, sql.Everyone> { Stock.rows() }

pub type Rounds {}
Rounds is tables.Shared { name = "round" }

pub fn rounds(_: Office) -> sql.Writable<Rounds, sql.Everyone> { Rounds.rows() }
pub fn read_only_rounds<A>(_: User<A>) -> sql.Rows<Rounds> { Rounds.rows().read_only() }

pub type Deliveries {}

Deliveries is tables.Shared {
  name = "delivery"
  fixed = [
    "date", "stall_id", "storage", "ordered", "share", "free_makeup", "chargeable_makeup",
    "credited",
  ]
}

pub fn deliveries<A>(user: User<A>) -> sql.Writable<Deliveries, sql.Everyone> {
  own = user.stall_id else return Deliveries.rows()
  Deliveries.rows().restrict_to("stall_id = {own}")
}

pub type BilledWeeks {}
BilledWeeks is tables.Shared { name = "billed_week" }

pub fn billed_weeks(_: Bookkeeper) -> sql.Writable<BilledWeeks, sql.Everyone> { BilledWeeks.rows() }

pub type Bills {}
Bills is tables.Shared { name = "bill" }

pub fn bills<A>(user: User<A>) -> sql.Writable<Bills, sql.Everyone> {
  own = user.stall_id else return Bills.rows()
  Bills.rows().restrict_to("stall_id = {own}")
}

pub type Credits {}
Credits is tables.Shared { name = "credit" }

pub fn credits(_: Bookkeeper) -> sql.Writable<Credits, sql.Everyone> { Credits.rows() }

pub fn read_only_credits(user: Reader) -> sql.Rows<Credits> {
  own = user.stall_id else return Credits.rows().read_only()
  Credits.rows().where("stall_id = {own}").read_only()
}
