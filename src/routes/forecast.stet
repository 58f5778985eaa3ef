// Tells the leader what to order, by replaying earlier years from today's date against the stock.
import error
import json { Json }
import sql { Row }
import time { Date }
import server/db { Tx }
import server/http
import server/verbs { Verbs }
import ../access { Member }
import ../inputs { Only }
import ../queries/supply
import ../rules/calendar { Days, plus_years }
import ../rules/codes { BandSize, SpeciesCode }
import ../rules/demand { Advice, Catch, Demand, Percent, Shares, StringLength, taken_by }

pub fn add_routes(edit router: http.Router<Text>) {
  router.with(http.Options { cpu: 5s }, group => group.query("GET /forecast", show))
}

type Years = Int where 1 <= it <= 30
type LeadDays = Int where 0 <= it <= 365

data Question is http.Query {
  through: Date,  // the last day of the migration
  years: Years = 10,
  margin_percent: Percent = 10,
  lead_days: LeadDays = 30,
  string_length: StringLength = 100,
}

data Season is Json { year: Int, birds: Int }
data Order is Json { strings: Int, bands: Int, by: Date, is_late: Bool }

data Outlook is Json {
  size: BandSize,
  on_hand: Int,
  needed: Int,
  runs_out_on: Date?,
  order: Order?,
}

data Forecast is Json { from: Date, through: Date, seasons: List<Season>, sizes: List<Outlook> }

fn show(_: Member, edit tx: Tx, _: Only<Question>, question: Question) -> Forecast {
  today = time.date(Clock.now())
  if not (today <= question.through < plus_years(today, 1)) {
    fail inputs.invalid("through", "must be from today to less than a year ahead")
  }

  var seasons = List<Season>(), needs = Demand(load_shares(edit tx))
  for years_ago in 1..=question.years {
    catches = load_catches(edit tx, Days { first: today, last: question.through }, years_ago)
    birds = catches.sum(caught => caught.birds)
    if birds == 0 { continue }
    seasons.push(Season { year: today.year - years_ago, birds })

    // The birds may take the sizes that they did that year, or their species' usual mix.
    needs.add(catches)
    needs.add(catches.map(caught => Catch { ..caught, size: none }))
  }

  // An empty forecast would read as "nothing to order".
  if seasons.is_empty() {
    fail error.conflict("No earlier year has catches on those days.", code: "no_earlier_seasons")
  }

  sizes = outlooks(supply.load_on_hand(edit tx), needs, question, today)
  Forecast { from: today, through: question.through, seasons, sizes }
}

fn outlooks(
  stock: Map<BandSize, Size>,
  needs: Demand,
  question: Question,
  today: Date,
) -> List<Outlook> {
  // If I order what this says, I have enough of every size on every day of every season.
  claim every size: BandSize {
    every season in needs.seasons {
      every day: Date {
        lacking = taken_by(day, size, season, needs.shares_of) - (stock.get(size) else 0)
        lacking <= 0 or any listed in result {
          listed.size == size and listed.order is some(order) and order.bands >= lacking
        }
      }
    }
  }

  claim every listed in result {
    listed.on_hand == (stock.get(listed.size) else 0) and is_right(listed, needs, question, today)
  }

  sizes = Set.of(stock.keys() + needs.sizes()).keys().sorted()
  found = sizes.map(size => outlook(size, stock.get(size) else 0, needs, question, today))

  // A size that isn't listed is one that no season takes.
  prove every size: BandSize { sizes.has(size) or needs.is_met_by(size, 0, 0) }
  prove every at, size in sizes { found[at].size == size }
  found
}

spec fn is_right(found: Outlook, needs: Demand, question: Question, today: Date) -> Bool {
  (size, on_hand, margin) = (found.size, found.on_hand, question.margin_percent)
  needs.peaks_at(size, found.needed)
    and needs.is_first_short_on(found.runs_out_on, size, on_hand, 0)
    and match found.order {
      none => needs.is_met_by(size, on_hand, margin)
      some(order) => order.strings > 0
        and needs.calls_for(order.strings, question.string_length, size, on_hand, margin)
        and order.bands == order.strings * question.string_length
        and order.is_late == (order.by < today)
        and any low_on: Date {
          needs.is_first_short_on(low_on, size, on_hand, margin)
            and time.epoch_day(order.by) + question.lead_days == time.epoch_day(low_on)
        }
    }
}

fn outlook(
  size: BandSize,
  on_hand: Size,
  needs: Demand,
  question: Question,
  today: Date,
) -> Outlook {
  claim result.size == size and result.on_hand == on_hand
  claim is_right(result, needs, question, today)
  claim needs.is_met_by(size, on_hand + (result.order?.bands else 0), 0)

  advice = needs.advice(size, on_hand, question.margin_percent, question.string_length)
  order = order_for(advice, question, today)
  Outlook { size, on_hand, needed: advice.needed, runs_out_on: advice.runs_out_on, order }
}

fn order_for(advice: Advice, question: Question, today: Date) -> Order? {
  claim (result is none) == (advice.runs_low_on is none)

  // Placed on the day that's shown, the bands come on the day that the stock runs low.
  claim if result is some(order) and advice.runs_low_on is some(low_on) {
    order.strings == advice.strings
      and order.bands == advice.strings * question.string_length
      and order.by.day_number() + question.lead_days == low_on.day_number()
      and order.is_late == (order.by < today)
  }

  low_on = try advice.runs_low_on
  by = low_on.plus_days(-question.lead_days) else panic("it's within a year of today")
  bands = advice.strings * question.string_length
  Order { strings: advice.strings, bands, by, is_late: by < today }
}

// Returns the birds that were given a band in that year's season, moved to the coming one. A past
// total only adds the birds that it has beyond the entries for its day and species.
fn load_catches(edit tx: Tx, coming: Days, years_ago: Int) -> List<Catch> {
  days = coming.earlier(years_ago)
  var catches = load_entered(edit tx, days), entered = Map<(Date, SpeciesCode), Int>()
  for caught in catches {
    entered.get_or_insert((caught.day, caught.species), 0) += caught.birds
  }

  totals = tx.all<Catch>("""
    select day, species, null as size, birds from {access.past_catches()}
    where day between {days.first} and {days.last}
    """)
  for total in totals {
    birds = total.birds - (entered.get((total.day, total.species)) else 0)
    if birds > 0 { catches.push(Catch { ..total, birds }) }
  }

  coming.replayed(catches, years_ago)
}

// An entry's bird has the size that was written, or else its band's, if its species can wear that.
fn load_entered(edit tx: Tx, days: Days) -> List<Catch> {
  tx.all<Catch>("""
    select day, species, case when size = any(sizes) then size end as size, count(*) as birds
    from (
      select entry.day, species.code as species, species.sizes,
        coalesce(entry.size, band_string.size) as size
      from {access.entries()}
        join {access.species()} on species.code = entry.species
        left join {access.bands()} on band.number = entry.used
        left join {access.strings()} on band_string.id = band.string_id
      where entry.day between {days.first} and {days.last}
        and entry.kind in ('fitted', 'replaced') and entry.standing <> 'struck'
    ) bird
    group by 1, 2, 3
    """)
}

data Wearer is Row { code: SpeciesCode, sizes: List<BandSize> }
data Fittings is Row { species: SpeciesCode, size: BandSize, count: u32 }

fn load_shares(edit tx: Tx) -> Shares {
  fittings = tx.all<Fittings>("""
    select entry.species, band_string.size, count(*) as count
    from {access.entries()}
      join {access.bands()} on band.number = entry.used
      join {access.strings()} on band_string.id = band.string_id
    where entry.standing = 'counted' and entry.species is not null
    group by entry.species, band_string.size
    """)

  var fitted = Map<SpeciesCode, Map<BandSize, u32>>()
  for each in fittings {
    fitted.get_or_insert(each.species, Map())[each.size] = each.count
  }

  Map.of(tx.all<Wearer>("select code, sizes from {access.species()}"), wearer => {
    (wearer.code, demand.shares(wearer.sizes, fitted.get(wearer.code) else Map()))
  })
}
