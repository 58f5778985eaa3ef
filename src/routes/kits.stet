// The kits that banders carry to the nets, and the bands that are left in each.
import error
import json { Json }
import sql { Row }
import time { Date }
import server/db { Page, Tx }
import server/http { Created }
import server/row_ids { Id }
import server/verbs { Verbs }
import ../access { Kits, Leader, Member }
import ../inputs { Name, Only, Paging }
import ../queries/contents
import ../queries/runs
import ../rules/codes { BandNumber, BandSize }

pub fn add_routes(edit router: http.Router<Text>) {
  router.change("POST /kits", add_kit)
  router.read("GET /kits", list)
  router.query("GET /kits/:id/contents", show_contents)
}

data NewKit is Json { name: Name }
data Kit is Json, Row { id: Id<Kits>, name: Text }

fn add_kit(leader: Leader, edit tx: Tx, new: NewKit) -> Created<Kit> {
  kit = tx.execute_one<Kit>("""
    insert into {access.kits_for(leader)} (name) values ({new.name})
    on conflict (name) do nothing returning *
    """)
    else fail error.conflict("Another kit has that name.", code: "name_taken")

  Created(kit)
}

fn list(_: Member, _: Only<Paging>, paging: Paging) -> Page<Kit> {
  db.page<Kit>(access.kits(), "id", paging.page())
}

// A run's size is shown once, above all the runs that have it.
data RunView is Json, Row { string_id: Int, first: BandNumber, last: BandNumber, count: Int }
data SizedRun is Row { size: BandSize, run: RunView }
data SizeContents is Json { size: BandSize, count: Int, runs: List<RunView> }
data Contents is Json { sizes: List<SizeContents> }

// Asks for the contents at the end of that day. With no day, all that's recorded counts.
data AsOf is http.Query { day: Date = Date { year: 9999, month: 12, day: 31 } }

fn show_contents(_: Member, edit tx: Tx, id: Int, _: Only<AsOf>, as_of: AsOf) -> Contents {
  _ = error.found(tx.find<Kit>(access.kits(), id))

  left = runs.of(contents.of_kit(id, as_of.day))
  sized = tx.all<SizedRun>("select * from {left} run order by size, string_id, first")
  sizes = sized.chunks_by(each => each.size).map(same => SizeContents {
    size: same[0].size,
    count: same.sum(each => each.run.count),
    runs: same.map(each => each.run),
  })

  Contents { sizes }
}
