// Who is calling, and which rows they may reach. A statement takes each table from one of these
// functions, and the library adds the owner's condition, so a handler can't forget it.

import error
import json { Json }
import keys
import sql { Row }
import server/auth
import server/http { SignedIn, Staff }
import server/tables
import server/verbs
import ./places { Place }

// ## Callers

// An island's statistics unit, or the regional office that runs the service. They're in order of
// rank, since the library knows a role by its number.
pub type Role = unit | office

// A unit's id is its island's code, and no code is in lower case.
const office_id: Str = "office"

data TokenOwner is Row { code: Text }

// The office's token is a setting. A unit's is stored, as its hash.
pub fn sign_in(request: http.SignInRequest, admin_token: keys.Key) -> auth.SignIn<Text> {
  proof = auth.verify_key("ADMIN_TOKEN", request.bearer(), admin_token) catch e {
    return auth.key_unavailable(e)
  }

  if proof is not none {
    return auth.by_proof_lookup(proof, _ => :found(copy office_id, Int(Role.office)))
  }

  auth.by_hash(request.bearer(), hash => {
    owner = Islands.whole().find_by_token<TokenOwner>("token_hash", hash) else return :unknown
    :found(owner.code, Int(Role.unit))
  })
}

// An island's statistics unit. The office has no island, so it isn't one.
pub check Unit { caller: SignedIn<Text> }

pub Unit is verbs.Caller<Text> {
  checks = ["unit"]
  fn admit(take by: SignedIn<Text>, _given: (), edit _tx: verbs.NoDatabase) -> Unit {
    if by.role != Int(Role.unit) { fail error.forbidden("only an island's unit has cards") }
    Unit { caller: by }
  }
}

pub fn Unit.island(self) -> Str { @caller.id }

// ## Tables

pub type Islands {}
pub data Island is Json, Row { code: Place, name: Text }

Islands is tables.Unowned {
  name = "island"
  Public = Island
}

pub fn islands() -> sql.Rows<Island> { Islands.readable() }

pub fn islands_for_office(office: Staff<Text>) -> sql.Writable<Islands, sql.Everyone> {
  Islands.whole().for_staff(office)
}

pub type Cards {}

Cards is tables.OfMember {
  name = "card"
  member_column = "island"
}

pub fn own_cards(unit: Unit) -> sql.Writable<Cards> { Cards.writable(unit.caller.owner()) }

// Every island's, for chaining. package.stet lets only region.stet call this.
pub fn every_card() -> sql.Rows<Cards> { Cards.whole().shared().read_only() }
