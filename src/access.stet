// Who is calling, and which rows they may reach. A statement takes each table from one of these
// functions, and the library adds the owner's condition, so a handler can't forget it.

import json { Json }
import keys
import sql { Row }
import server/auth
import server/http { Staff }
import server/tables
import ./places { Place }

// ## Callers

// An island's statistics unit, or the regional office that runs the service. They're in order of
// rank, since the library knows a role by its number.
pub type Role = unit | office

// A unit's id is its island's code, and no code is in lower case.
const office_id: Str = "office"

data TokenOwner is Row { code: Text }

// The office's token is a setting. A unit's is stored, as its hash.
pub fn sign_in(request: http.SignInRequest, admin_token: keys.Key) -> auth.SignIn<Text> {
  proof = auth.verify_key("ADMIN_TOKEN", request.bearer(), admin_token) catch e {
    return auth.key_unavailable(e)
  }

  if proof is not none {
    return auth.by_proof_lookup(proof, _ => :found(copy office_id, Int(Role.office)))
  }

  auth.by_hash(request.bearer(), hash => {
    owner = Islands.whole().find_by_token<TokenOwner>("token_hash", hash) else return :unknown
    :found(owner.code, Int(Role.unit))
  })
}

// ## Tables

pub type Islands {}
pub data Island is Json, Row { code: Place, name: Text }

Islands is tables.Unowned {
  name = "island"
  Public = Island
}

pub fn islands() -> sql.Rows<Island> { Islands.readable() }

pub fn islands_for_office(office: Staff<Text>) -> sql.Writable<Islands, sql.Everyone> {
  Islands.whole().for_staff(office)
}
