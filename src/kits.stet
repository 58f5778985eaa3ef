// The kits that banders carry to the nets.
import error
import json { Json }
import sql { Row }
import server/db { Tx }
import server/http { Created }
import server/row_ids { Id }
import server/verbs { Verbs }
import ./access { Kits, Leader }
import ./inputs { Name }

pub fn add_routes(edit router: http.Router<Text>) { router.change("POST /kits", add_kit) }

data NewKit is Json { name: Name }
data Kit is Json, Row { id: Id<Kits>, name: Text }

fn add_kit(leader: Leader, edit tx: Tx, new: NewKit) -> Created<Kit> {
  kit = tx.execute_one<Kit>("""
    insert into {access.kits_for(leader)} (name) values ({new.name})
    on conflict (name) do nothing returning *
    """)
    else fail error.conflict("Another kit has that name.", code: "name_taken")

  Created(kit)
}
