// Sets the stock against the demand, and says for each size what to order and by when.
import json { Json }
import time { Date }
import ./codes { BandSize }
import ./demand { Advice, Demand, Percent, StringLength, taken_by }

pub type LeadDays = Int where 0 <= it <= 365

// How the station orders its bands.
pub data Policy { margin_percent: Percent, lead_days: LeadDays, string_length: StringLength }

pub data Order is Json { strings: Int, bands: Int, by: Date, is_late: Bool }

pub data Outlook is Json {
  size: BandSize,
  on_hand: Int,
  needed: Int,
  runs_out_on: Date?,
  order: Order?,
}

pub fn outlooks(
  stock: Map<BandSize, Size>,
  needs: Demand,
  policy: Policy,
  today: Date,
) -> List<Outlook> {
  // If I order what this says, I have enough of every size on every day of every season.
  claim every size: BandSize {
    every season in needs.seasons {
      every day: Date {
        lacking = taken_by(day, size, season, needs.shares_of) - (stock.get(size) else 0)
        lacking <= 0 or any listed in result {
          listed.size == size and listed.order is some(order) and order.bands >= lacking
        }
      }
    }
  }

  claim every listed in result {
    listed.on_hand == (stock.get(listed.size) else 0) and is_right(listed, needs, policy, today)
  }

  sizes = Set.of(stock.keys() + needs.sizes()).keys().sorted()
  found = sizes.map(size => outlook(size, stock.get(size) else 0, needs, policy, today))

  // A size that isn't listed is one that no season takes.
  prove every size: BandSize { sizes.has(size) or needs.is_met_by(size, 0, 0) }
  prove every at, size in sizes { found[at].size == size }
  found
}

spec fn is_right(found: Outlook, needs: Demand, policy: Policy, today: Date) -> Bool {
  (size, on_hand, margin) = (found.size, found.on_hand, policy.margin_percent)
  needs.peaks_at(size, found.needed)
    and needs.is_first_short_on(found.runs_out_on, size, on_hand, 0)
    and match found.order {
      none => needs.is_met_by(size, on_hand, margin)
      some(order) => order.strings > 0
        and needs.calls_for(order.strings, policy.string_length, size, on_hand, margin)
        and order.bands == order.strings * policy.string_length
        and order.is_late == (order.by < today)
        and any low_on: Date {
          needs.is_first_short_on(low_on, size, on_hand, margin)
            and time.epoch_day(order.by) + policy.lead_days == time.epoch_day(low_on)
        }
    }
}

fn outlook(size: BandSize, on_hand: Size, needs: Demand, policy: Policy, today: Date) -> Outlook {
  claim result.size == size and result.on_hand == on_hand
  claim is_right(result, needs, policy, today)
  claim needs.is_met_by(size, on_hand + (result.order?.bands else 0), 0)

  advice = needs.advice(size, on_hand, policy.margin_percent, policy.string_length)
  order = order_for(advice, policy, today)
  Outlook { size, on_hand, needed: advice.needed, runs_out_on: advice.runs_out_on, order }
}

fn order_for(advice: Advice, policy: Policy, today: Date) -> Order? {
  claim (result is none) == (advice.runs_low_on is none)

  // Placed on the day that's shown, the bands come on the day that the stock runs low.
  claim if result is some(order) and advice.runs_low_on is some(low_on) {
    order.strings == advice.strings
      and order.bands == advice.strings * policy.string_length
      and order.by.day_number() + policy.lead_days == low_on.day_number()
      and order.is_late == (order.by < today)
  }

  low_on = try advice.runs_low_on
  by = low_on.plus_days(-policy.lead_days) else panic("it's within a year of today")
  bands = advice.strings * policy.string_length
  Order { strings: advice.strings, bands, by, is_late: by < today }
}
