// Who is calling, and which rows they may reach. A statement takes each table from one of these
// functions, and the library adds the owner's condition, so a handler can't forget it.

import error
import json { Json }
import keys
import sql { Row }
import server/auth
import server/db { Tx }
import server/http { SignedIn, Staff }
import server/tables
import server/verbs
import ./places { Place }

// ## Callers

// An island's statistics unit, or the regional office that runs the service. They're in order of
// rank, since the library knows a role by its number.
pub type Role = unit | office

// A unit has the hash of the token that it signed in with.
pub type Caller { name: Text, token_hash: List<u8>? = none }

// A unit's name is its island's code, and no code is in lower case.
const office_name: Str = "office"

data TokenOwner is Row { code: Text }

// The office's token is a setting. A unit's is stored, as its hash.
pub fn sign_in(request: http.SignInRequest, admin_token: keys.Key) -> auth.SignIn<Caller> {
  proof = auth.verify_key("ADMIN_TOKEN", request.bearer(), admin_token) catch e {
    return auth.key_unavailable(e)
  }

  if proof is not none {
    return auth.by_proof_lookup_with_id(
      proof,
      _ => :found(Caller { name: office_name }, Int(Role.office)),
      caller => caller.name,
    )
  }

  auth.by_hash_with_id(request.bearer(), hash => find_unit(hash), caller => caller.name)
}

fn find_unit(hash: [u8; 32]) -> auth.LookupResult<Caller> {
  owner = Islands.whole().find_by_token<TokenOwner>("token_hash", hash) else return :unknown
  :found(Caller { name: owner.code, token_hash: copy hash[..] }, Int(Role.unit))
}

// An island's statistics unit. The office has no island, so it isn't one.
pub check Unit { caller: SignedIn<Caller> }

pub Unit is verbs.Caller<Caller> {
  checks = ["unit"]
  fn admit(take by: SignedIn<Caller>, _given: (), edit _tx: verbs.NoDatabase) -> Unit {
    if by.role != Int(Role.unit) { fail error.forbidden("only an island's unit has cards") }
    Unit { caller: by }
  }
}

pub fn Unit.island(self) -> Str { @caller.id.name }

// ## Tables

pub type Islands {}
pub data Island is Json, Row { code: Place, name: Text }

Islands is tables.Unowned {
  name = "island"
  Public = Island
}

pub fn islands() -> sql.Rows<Island> { Islands.readable() }

pub fn islands_for_office(office: Staff<Caller>) -> sql.Writable<Islands, sql.Everyone> {
  Islands.whole().for_staff(office)
}

pub type Cards {}

Cards is tables.OfMember {
  name = "card"
  member_column = "island"
}

pub fn own_cards(unit: Unit) -> sql.Rows<Cards> { Cards.readable(unit.caller.owner()) }

// The serials of withdrawn cards, which stay used.
pub type Withdrawals {}

Withdrawals is tables.OfMember {
  name = "withdrawal"
  member_column = "island"
}

pub data OwnRows { cards: sql.Writable<Cards>, withdrawals: sql.Writable<Withdrawals> }

// Fails with 401 if the unit's token has been replaced since it signed in. Otherwise it can't be
// replaced until `tx` ends. A unit's writes take turns at that lock, since if they shared it, a
// stream of them could keep the office waiting.
pub fn rows_to_change(edit tx: Tx, unit: Unit) -> OwnRows {
  _ = tx.one<Text>("""
    select code from {Islands.whole().shared()} where token_hash = {unit.caller.id.token_hash}
    for no key update
    """)
    else fail error.new(401, code: "token_replaced")
  owner = unit.caller.owner()
  OwnRows { cards: Cards.writable(owner), withdrawals: Withdrawals.writable(owner) }
}

// Every island's, for chaining. package.stet lets only queries.stet call this.
pub fn every_card() -> sql.Rows<Cards> { Cards.whole().shared().read_only() }

pub type CardChanges {}
CardChanges is tables.Shared { name = "card_change" }

// Only the database's own triggers write these.
pub fn card_changes(_office: Staff<Caller>) -> sql.Rows<CardChanges> {
  CardChanges.rows().read_only()
}
