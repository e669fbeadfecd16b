// The office registers the islands that take part, and hands each unit its token.
import error
import json { Json }
import server/auth
import server/db { Page, Tx }
import server/http { Created, SignedIn, Staff }
import server/owned
import server/verbs { Verbs }
import ./access { Caller, Island }
import ./places { Place }

pub fn add_routes(edit router: http.Router<Caller>) {
  router.read("GET /islands", list_islands)
  router.change("POST /islands", add_island)
  router.change("POST /islands/:code/token", replace_token)
}

fn list_islands(_: SignedIn<Caller>, paging: owned.Wanted<100>) -> Page<Island> {
  db.page<Island>(access.islands(), "code", paging.page())
}

type ShortText = Text where 1 <= it.char_count() <= 100
type Name = ShortText where not it.is_blank(), "can't be only white space"
type NewCode = Place where it == places.as_saved(it), "must be GB, and not UK"
data NewIsland is Json { code: NewCode, name: Name }

fn add_island(office: Staff<Caller>, edit tx: Tx, new: NewIsland) -> Created<Island> {
  Created(
    tx.execute_one<Island>("""
      insert into {access.islands_for_office(office)} (code, name) values ({new.code}, {new.name})
      on conflict (code) do nothing returning code, name
      """)
      else fail error.conflict(code: "code_taken")
  )
}

// The unit's last token stops working.
fn replace_token(office: Staff<Caller>, edit tx: Tx, code: Place) -> http.Response {
  token = auth.new_token()
  tx.must_change(
    "update {access.islands_for_office(office)} set token_hash = {token.hash} where code = {code}"
  )
  http.json_with_token(201, "token", token)
}
