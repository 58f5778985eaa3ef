// Inputs that several routes read.
import error
import format
import time { Date }
import url
import server/db { Tx }
import server/http
import server/owned
import ./access

// A list's `after` and `limit`, from the query string.
pub type Paging = owned.Wanted<100>
pub type ShortPaging = owned.Wanted<20>  // for a list whose items each take several queries

// The library skips a query parameter that it doesn't know. As a handler's input, this refuses any
// that isn't a field of A or B. Put it before them, so that a misspelling is what's reported.
pub type Only<A, B = NoOthers> {}

pub data NoOthers {}
pub NoOthers is http.Query

const names<T: http.Query>: List<Str> = format.names_of<T, http.InQuery>()

pub Only<A: http.Query, B: http.Query> is http.Input {
  source = :query

  fn read(request: http.Request, _name: Str) -> Only<A, B> {
    for given in url.parse_query(request.target().cut('?').1 else "") {
      if not names<A>.has(given.name) and not names<B>.has(given.name) {
        fail invalid(given.name, "isn't one of this route's parameters")
      }
    }

    Only {}
  }
}

pub type Name = Text where 1 <= it.char_count() <= 100
pub type Note = Text where 1 <= it.char_count() <= 1000

pub fn invalid(field: Str, reason: Literal) -> error.Error {
  error.with_field(error.bad_request("{reason}"), field)
}

pub fn check_kit(edit tx: Tx, kit_id: Int) {
  if tx.one<Int>("select id from {access.kits()} where id = {kit_id}") is none {
    fail invalid("kit_id", "isn't a kit")
  }
}

// Fails unless the day has begun somewhere. The station's time zone isn't known, and the earliest
// is 14 hours ahead of UTC.
pub fn check_has_come(field: Str, day: Date) {
  if day.start_of_day() > Clock.now() + 14h {
    fail error.with_field(error.bad_request("That day hasn't come yet.", code: "future_day"), field)
  }
}
