// Tells the leader what to order, by replaying earlier years from today's date against the stock.
import error
import json { Json }
import time { Date }
import server/db { Tx }
import server/http
import server/verbs { Verbs }
import ../access { Member }
import ../inputs { Only }
import ../queries/seasons
import ../queries/supply
import ../rules/calendar { Days, plus_years }
import ../rules/demand { Catch, Demand, Percent, StringLength }
import ../rules/orders { LeadDays, Outlook, Policy }

pub fn add_routes(edit router: http.Router<Text>) {
  router.with(http.Options { cpu: 5s }, group => group.query("GET /forecast", show))
}

type Years = Int where 1 <= it <= 30

data Question is http.Query {
  through: Date,  // the last day of the migration
  years: Years = 10,
  margin_percent: Percent = 10,
  lead_days: LeadDays = 30,
  string_length: StringLength = 100,
}

fn Question.policy(self) -> Policy {
  Policy { margin_percent: @margin_percent, lead_days: @lead_days, string_length: @string_length }
}

data Season is Json { year: Int, birds: Int }
data Forecast is Json { from: Date, through: Date, seasons: List<Season>, sizes: List<Outlook> }

fn show(_: Member, edit tx: Tx, _: Only<Question>, question: Question) -> Forecast {
  today = time.date(Clock.now())
  if not (today <= question.through < plus_years(today, 1)) {
    fail inputs.invalid("through", "must be from today to less than a year ahead")
  }

  coming = Days { first: today, last: question.through }
  var replayed = List<Season>(), needs = Demand(seasons.load_shares(edit tx))
  for years_ago in 1..=question.years {
    catches = seasons.load_catches(edit tx, coming, years_ago)
    birds = catches.sum(caught => caught.birds)
    if birds == 0 { continue }
    replayed.push(Season { year: today.year - years_ago, birds })

    // The birds may take the sizes that they did that year, or their species' usual mix.
    needs.add(catches)
    needs.add(catches.map(caught => Catch { ..caught, size: none }))
  }

  // An empty forecast would read as "nothing to order".
  if replayed.is_empty() {
    fail error.conflict("No earlier year has catches on those days.", code: "no_earlier_seasons")
  }

  sizes = orders.outlooks(supply.load_on_hand(edit tx), needs, question.policy(), today)
  Forecast { from: today, through: question.through, seasons: replayed, sizes }
}
