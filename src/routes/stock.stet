// Where the bands are. Nothing here is stored: it all follows from the checkouts and the entries.
import error
import format { Flat }
import json { Json }
import sql { Row }
import server/db { Tx }
import server/http
import server/verbs { Verbs }
import ../access { Member }
import ../queries/records { EntryView }
import ../rules/codes { BandNumber, BandSize }
import ../rules/status { Facts, Group, Status, Tally }

pub fn add_routes(edit router: http.Router<Text>) {
  router.query("GET /bands/:number", show_band)
  router.query("GET /stock", show_stock)
}

// `kit_id` is the kit that has the band's string now.
data State is Row { number: BandNumber, string_id: Int, size: BandSize, kit_id: Int?, facts: Facts }

// Returns one row for each band, since the database lets each of the outer joins find at most one.
fn states() -> sql.Rows<State> {
  """
    select band.number, band.string_id, band_string.size, checkout.kit_id,
      checkout.id is not null as is_checked_out,
      case when spent.kind = 'replaced' then 'fitted' else spent.kind end as used_as,
      removal.id is not null as was_taken_off
    from {access.bands()}
      join {access.strings()} on band_string.id = band.string_id
      left join {access.checkouts()}
        on checkout.string_id = band.string_id and checkout.back_on is null
      left join {access.entries()} spent on spent.used = band.number and spent.standing = 'counted'
      left join {access.entries()} removal
        on removal.old_band = band.number and removal.standing = 'counted'
    """
}

data BandView is Json {
  number: BandNumber,
  string_id: Int,
  size: BandSize,
  status: Status,
  kit_id: Int?,       // only while it's in a kit
  is_disputed: Bool,  // whether a held entry names it, or a contradicted one uses it
  entries: List<EntryView>,
}

fn show_band(_: Member, edit tx: Tx, number: BandNumber) -> BandView {
  state = error.found(tx.one<State>("select * from {states()} state where number = {number}"))
  entries = tx.all<EntryView>("""
    select * from {access.entries()} where used = {number} or worn = {number} order by day, line, id
    """)
  current = state.facts.status()
  BandView {
    number,
    string_id: state.string_id,
    size: state.size,
    status: current,
    kit_id: if current is :in_kit { state.kit_id } else { none },
    is_disputed: records.load_bands(edit tx, [number])[number].is_disputed(),
    entries,
  }
}

data SizedGroup is Row { size: BandSize, group: Group }
data SizeStock is Json { size: BandSize, tally: Flat<Tally> }
data Stock is Json { sizes: List<SizeStock> }

fn show_stock(_: Member, edit tx: Tx) -> Stock {
  groups = tx.all<SizedGroup>("""
    select size, is_checked_out, used_as, was_taken_off, count(*) as count from {states()} state
    group by size, is_checked_out, used_as, was_taken_off order by size
    """)
  sizes = groups.chunks_by(each => each.size).map(same => {
    SizeStock { size: same[0].size, tally: Flat(status.tally(same.map(each => each.group))) }
  })

  Stock { sizes }
}
