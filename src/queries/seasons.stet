// Loads the birds that earlier seasons caught, and the sizes that each species has taken.
import sql { Row }
import time { Date }
import server/db { Tx }
import ../access
import ../rules/calendar { Days }
import ../rules/codes { BandSize, SpeciesCode }
import ../rules/demand { Catch, Shares }

// Returns the birds that were given a band in that year's season, moved to the coming one. A past
// total only adds the birds that it has beyond the entries for its day and species.
pub fn load_catches(edit tx: Tx, coming: Days, years_ago: Int) -> List<Catch> {
  days = coming.earlier(years_ago)
  var catches = load_entered(edit tx, days), entered = Map<(Date, SpeciesCode), Int>()
  for caught in catches {
    entered.get_or_insert((caught.day, caught.species), 0) += caught.birds
  }

  totals = tx.all<Catch>("""
    select day, species, null as size, birds from {access.past_catches()}
    where day between {days.first} and {days.last}
    """)
  for total in totals {
    birds = total.birds - (entered.get((total.day, total.species)) else 0)
    if birds > 0 { catches.push(Catch { ..total, birds }) }
  }

  coming.replayed(catches, years_ago)
}

// An entry's bird has the size that was written, or else its band's, if its species can wear that.
fn load_entered(edit tx: Tx, days: Days) -> List<Catch> {
  tx.all<Catch>("""
    select day, species, case when size = any(sizes) then size end as size, count(*) as birds
    from (
      select entry.day, species.code as species, species.sizes,
        coalesce(entry.size, band_string.size) as size
      from {access.entries()}
        join {access.species()} on species.code = entry.species
        left join {access.bands()} on band.number = entry.used
        left join {access.strings()} on band_string.id = band.string_id
      where entry.day between {days.first} and {days.last}
        and entry.kind in ('fitted', 'replaced') and entry.standing <> 'struck'
    ) bird
    group by 1, 2, 3
    """)
}

data Wearer is Row { code: SpeciesCode, sizes: List<BandSize> }
data Fittings is Row { species: SpeciesCode, size: BandSize, count: u32 }

pub fn load_shares(edit tx: Tx) -> Shares {
  fittings = tx.all<Fittings>("""
    select entry.species, band_string.size, count(*) as count
    from {access.entries()}
      join {access.bands()} on band.number = entry.used
      join {access.strings()} on band_string.id = band.string_id
    where entry.standing = 'counted' and entry.species is not null
    group by entry.species, band_string.size
    """)

  var fitted = Map<SpeciesCode, Map<BandSize, u32>>()
  for each in fittings {
    fitted.get_or_insert(each.species, Map())[each.size] = each.count
  }

  Map.of(tx.all<Wearer>("select code, sizes from {access.species()}"), wearer => {
    (wearer.code, demand.shares(wearer.sizes, fitted.get(wearer.code) else Map()))
  })
}
