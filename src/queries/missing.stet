// What each stocktake should have found.
import sql { Row }
import time { Date }
import ../access

pub data Compared is Row { stocktake_id: Int, day: Date, checkout_id: Int, string_id: Int }

// Pairs each stocktake that isn't struck with the checkouts whose strings it's compared with. If
// one began or ended that day, the days can't say which came first, so that goes by whether any of
// the string was found. A string that came back and went out again is there twice.
pub fn compared() -> sql.Rows<Compared> {
  """
    select stocktake.id as stocktake_id, stocktake.day,
      checkout.id as checkout_id, checkout.string_id
    from {access.stocktakes()} join {access.checkouts()} on checkout.kit_id = stocktake.kit_id
    where not stocktake.is_struck
      and stocktake.day between checkout.out_on and coalesce(checkout.back_on, 'infinity')
      and (stocktake.day not in (checkout.out_on, coalesce(checkout.back_on, 'infinity'))
        or checkout.string_id in (
          select string_id from {access.found_runs()} where found_run.stocktake_id = stocktake.id))
    """
}
