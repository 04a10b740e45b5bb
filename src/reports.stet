// What the planning routes reply with. Each is worked out afresh from the records.
import error
import json { Json }
import time { Date, YearMonth }
import ./early_retirement { Retirement }
import ./forecast { Assumptions, Forecast }
import ./projection { Amount, Balance, project }
import ./records { Fleet, History, PartRecords }
import ./sizing
import ./wear { Rate }

pub data YearOfAge {
  age_years: Int,
  handset_days: Int,
  repairs: Int,
  repairs_per_handset_year: Rate,
}

pub data FailureRates is Json { as_of: Date, rates: List<YearOfAge> }

pub fn failure_rates(fleet: Fleet, history: History) -> FailureRates {
  var rates = List<YearOfAge>()
  for age_years, year in history.rates(fleet).years {
    wear.Year { handset_days, repairs, rate } = year
    rates.push(YearOfAge { age_years, handset_days, repairs, repairs_per_handset_year: rate })
  }

  FailureRates { as_of: fleet.today, rates }
}

pub type PartCount = Decimal(3)

fn in_parts(amount: Amount) -> PartCount { PartCount.units(amount) }

expect in_parts(projection.one_part) == 1

pub data MonthLine {
  month: YearMonth,
  in_service: Int,
  retiring: Int,
  demand: PartCount,
  arrived: PartCount,
  expired: PartCount,
  used: PartCount,
  shortage: PartCount,
  left: PartCount,
}

pub data Projection is Json {
  as_of: Date,
  assumptions: Assumptions,
  packs: Int,
  months: List<MonthLine>,
}

// Projects with the packs that are on order, or with `trial_packs` in their place.
pub fn stock_projection(fleet: Fleet, known: PartRecords, trial_packs: Size?) -> Projection {
  if trial_packs is not none and known.undelivered_order() is none { fail no_offer() }
  packs = trial_packs else known.packs_on_order()
  ahead = known.forecast(fleet)
  tabulate(ahead, packs, project(ahead.outlook(known.offer(ahead)), packs))
}

fn no_offer() -> error.Error {
  error.conflict("The part has no last order to come.", code: "no_offer")
}

fn tabulate(ahead: Forecast, packs: Int, balances: [Balance]) -> Projection {
  var months = List<MonthLine>()
  for number, balance in balances {
    months.push(MonthLine {
      month: ahead.months[number],
      in_service: ahead.fleet[number].in_service,
      retiring: ahead.fleet[number].retiring,
      demand: in_parts(ahead.demand(number)),
      arrived: in_parts(balance.arrived),
      expired: in_parts(balance.expired),
      used: in_parts(balance.used),
      shortage: in_parts(balance.shortage),
      left: in_parts(balance.available - balance.used),
    })
  }

  Projection { as_of: ahead.today, assumptions: ahead.assumptions, packs, months }
}

// If no number of packs avoids a shortage, `packs` and `quantity` are none. The projection then has
// the fewest packs that do all that buying can.
pub data Recommendation {
  packs: Int?,
  quantity: Int?,
  first_shortage: YearMonth?,
  projection: Projection,
}

pub Recommendation is Json { writes_null = true }

// Sizes the whole order, so it's in place of any packs that are already on order.
pub fn recommendation(fleet: Fleet, known: PartRecords) -> Recommendation {
  order = known.order else fail no_offer()
  order.check_open(fleet.today)

  // "Buy none" would be the worst answer to give someone who has yet to enter the history.
  if not known.has_history() {
    fail error.conflict("No repair of this part has been recorded.", code: "no_history")
  }

  ahead = known.forecast(fleet)
  sized = sizing.size_order(ahead.outlook(known.offer(ahead)))
  packs: Int? = if sized.avoids_shortage { sized.packs } else { none }
  Recommendation {
    packs,
    quantity: packs.map(count => count * order.pack_size),
    first_shortage: first_shortage(ahead, sized.balances),
    projection: tabulate(ahead, sized.packs, sized.balances),
  }
}

fn first_shortage(ahead: Forecast, balances: [Balance]) -> YearMonth? {
  ahead.months[try balances.find_where(month => month.shortage > 0)]
}

pub data Warning is Json {
  part_id: Int,
  part: Text,
  first_shortage: YearMonth,
  shortage: PartCount,
  unavoidable_shortage: PartCount,  // What falls in this month, or before the order arrives.
  can_still_order: Bool,
  retirements: List<Retirement>,
}

// Until the last order is settled, a shortage calls for a purchase and not for a warning.
pub fn warning(fleet: Fleet, known: PartRecords) -> Warning? {
  order = try known.order
  if order.packs is none and order.is_open(fleet.today) { return none }

  ahead = known.forecast(fleet)
  (offer, packs) = (known.offer(ahead), known.packs_on_order())
  balances = project(ahead.outlook(offer), packs)
  too_soon = balances.first_items(early_retirement.first_month_to_mend(offer, packs))
  Warning {
    part_id: known.part.id.value,
    part: known.part.name(),
    first_shortage: try first_shortage(ahead, balances),
    shortage: in_parts(balances.sum(month => month.shortage)),
    unavoidable_shortage: in_parts(too_soon.sum(month => month.shortage)),
    can_still_order: order.is_open(fleet.today),
    retirements: early_retirement.choose(ahead, offer, packs),
  }
}
