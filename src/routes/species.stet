// The species that the station catches, and the sizes that each can wear.
import json { Json }
import sql { Row }
import server/db { Page, Tx }
import server/http
import server/verbs { Verbs }
import ../access { Leader, Member }
import ../inputs { Name, Only, Paging }
import ../rules/codes { BandSize, SpeciesCode }

pub fn add_routes(edit router: http.Router<Text>) {
  router.change("PUT /species/:code", describe)
  router.read("GET /species", list)
}

// The usual size comes first.
type Sizes = List<BandSize> where 1 <= it.size <= 20

data Description is Json { name: Name, sizes: Sizes }
data Species is Json, Row { code: SpeciesCode, name: Text, sizes: List<BandSize> }

fn describe(leader: Leader, edit tx: Tx, code: SpeciesCode, new: Description) {
  if Set.of(new.sizes).size < new.sizes.size { fail inputs.invalid("sizes", "has a size twice") }

  tx.execute("""
    insert into {access.species_for(leader)} (code, name, sizes)
    values ({code}, {new.name}, {new.sizes}::text[])
    on conflict (code) do update set name = excluded.name, sizes = excluded.sizes
    """)
}

fn list(_: Member, _: Only<Paging>, paging: Paging) -> Page<Species> {
  db.page<Species>(access.species(), "code", paging.page())
}
