// The office registers the islands that take part.
import error
import json { Json }
import server/db { Tx }
import server/http { Created, Staff }
import server/verbs { Verbs }
import ./access { Island }
import ./places { Place }

pub fn add_routes(edit router: http.Router<Text>) { router.change("POST /islands", add_island) }

type Name = Text where 1 <= it.char_count() <= 100
data NewIsland is Json { code: Place, name: Name }

fn add_island(office: Staff<Text>, edit tx: Tx, new: NewIsland) -> Created<Island> {
  Created(
    tx.execute_one<Island>("""
      insert into {access.islands_for_office(office)} (code, name) values ({new.code}, {new.name})
      on conflict (code) do nothing returning code, name
      """)
      else fail error.conflict(code: "code_taken")
  )
}
