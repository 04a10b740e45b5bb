// What the planning routes reply with. Each is worked out afresh from the records.
import error
import json { Json }
import time { Date, YearMonth }
import ./forecast { Assumptions, Forecast }
import ./projection { Amount, Balance, project }
import ./records { Fleet, PartRecords }
import ./wear { Rate }

pub data YearOfAge {
  age_years: Int,
  handset_days: Int,
  repairs: Int,
  repairs_per_handset_year: Rate,
}

pub data FailureRates is Json { as_of: Date, rates: List<YearOfAge> }

pub fn failure_rates(fleet: Fleet, known: PartRecords) -> FailureRates {
  var rates = List<YearOfAge>()
  for age_years, year in known.rates(fleet).years {
    wear.Year { handset_days, repairs, rate } = year
    rates.push(YearOfAge { age_years, handset_days, repairs, repairs_per_handset_year: rate })
  }

  FailureRates { as_of: fleet.today, rates }
}

pub type PartCount = Decimal(3)

fn in_parts(amount: Amount) -> PartCount { PartCount.units(amount) }

expect in_parts(projection.one_part) == 1

pub data MonthLine {
  month: YearMonth,
  in_service: Int,
  retiring: Int,
  demand: PartCount,
  arrived: PartCount,
  expired: PartCount,
  used: PartCount,
  shortage: PartCount,
  left: PartCount,
}

pub data Projection is Json {
  as_of: Date,
  assumptions: Assumptions,
  packs: Int,
  months: List<MonthLine>,
}

// Projects with the packs that are on order, or with `trial_packs` in their place.
pub fn stock_projection(fleet: Fleet, known: PartRecords, trial_packs: Size?) -> Projection {
  if trial_packs is not none and known.undelivered_order() is none { fail no_offer() }
  packs = trial_packs else known.packs_on_order()
  ahead = known.forecast(fleet)
  tabulate(ahead, packs, project(ahead.outlook(known.offer(ahead)), packs))
}

fn no_offer() -> error.Error {
  error.conflict("The part has no last order to come.", code: "no_offer")
}

fn tabulate(ahead: Forecast, packs: Int, balances: [Balance]) -> Projection {
  var months = List<MonthLine>()
  for number, balance in balances {
    months.push(MonthLine {
      month: ahead.months[number],
      in_service: ahead.fleet[number].in_service,
      retiring: ahead.fleet[number].retiring,
      demand: in_parts(ahead.demand(number)),
      arrived: in_parts(balance.arrived),
      expired: in_parts(balance.expired),
      used: in_parts(balance.used),
      shortage: in_parts(balance.shortage),
      left: in_parts(balance.available - balance.used),
    })
  }

  Projection { as_of: ahead.today, assumptions: ahead.assumptions, packs, months }
}
