// Who is calling, and which rows they may reach. A statement takes each table from one of these
// functions, and the library adds the owner's condition, so a handler can't forget it.

import json { Json }
import keys
import sql { Row }
import server/auth
import server/http { Staff }
import server/tables
import ./places { Place }

// ## Callers

// An island's statistics unit, or the regional office that runs the service. They're in order of
// rank, since the library knows a role by its number.
pub type Role = unit | office

const office_id: Str = "office"

// The office's token is a setting.
pub fn sign_in(request: http.SignInRequest, admin_token: keys.Key) -> auth.SignIn<Text> {
  proof = auth.verify_key("ADMIN_TOKEN", request.bearer(), admin_token) catch e {
    return auth.key_unavailable(e)
  }

  auth.by_proof_lookup(proof, _ => :found(copy office_id, Int(Role.office)))
}

// ## Tables

pub type Islands {}
pub data Island is Json, Row { code: Place, name: Text }

Islands is tables.Unowned {
  name = "island"
  Public = Island
}

pub fn islands_for_office(office: Staff<Text>) -> sql.Writable<Islands, sql.Everyone> {
  Islands.whole().for_staff(office)
}
