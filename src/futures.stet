// Draws ways in which a forecast could turn out: the failures and the salvage of each month. The
// draws don't depend on the stock or the packs, so every purchase is judged against the same luck.
import random { Rng }
import time
import ./delivery { Demand }
import ./draws { Binomial }
import ./forecast { Forecast }
import ./projection { Batch, one_part }
import ./wear { Ages, days_in_year }

// Both lists have an item for each month. Its salvage is on the shelf from its start, and expires
// no sooner than the month before's.
pub data Future { demand: List<Demand>, salvage: List<Batch> }

// The years of age that share a factor: its shape, and the failures to expect of them in each
// period.
data Hazard { shape: Int, failures: List<F64> }

// The phones that retired in the month before, and when what they yield expires.
data Donors { yield: Binomial, expires: Int }

// Failures are drawn for each period. That's a whole month, or one side of a delivery in mid-month,
// since the order can serve only the failures after it. `end` is the day after the period, and day
// 0 is today.
data Period { month: Int, end: Int, is_before_order: Bool = false }

fn periods_of(ahead: Forecast) -> List<Period> {
  var periods = List<Period>(), start = 0
  for month, calendar in ahead.months {
    if ahead.days_before_order(month) is some(days) {
      periods.push(Period { month, end: start + days, is_before_order: true })
    }

    start = time.days_between(ahead.today, calendar.last_day()) + 1
    periods.push(Period { month, end: start })
  }

  periods
}

// What a forecast says about luck, in a form that's quick to draw thousands of futures from.
pub type Sampler { periods: List<Period>, hazards: List<Hazard>, donors: List<Donors> }

// A year with few repairs mostly has the rate of other years, so it's surer than its own would say.
const least_shape = 10

// The part has to have some history, since its rates' uncertainty comes from that.
pub fn Sampler.new(ahead: Forecast) -> Sampler {
  periods = periods_of(ahead)
  years = ahead.rates.years
  least = min(least_shape, years.sum(year => year.repairs))
  margin = F64(100 + ahead.assumptions.margin_percent) / 100.0
  var hazards = List<Hazard>()
  for age, by_period in days_at_each_age(ahead, periods) {
    daily_rate = F64(years[age].rate) * margin / F64(days_in_year)
    failures = by_period.map(days => F64(days) * daily_rate)
    if age == 0 or years[age].repairs > 0 {
      hazards.push(Hazard { shape: max(years[age].repairs, least), failures })
    } else {
      // What there is of its rate comes from the year before, so it's wrong whenever that one is.
      edit shared = hazards[hazards.size - 1].failures
      for period, more in failures { shared[period] += more }
    }
  }

  donors = List.filled_by(ahead.months.size, month => {
    if month == 0 { return Donors { yield: Binomial(0, 0), expires: 0 } }
    retired = ahead.fleet[month - 1].retiring
    Donors {
      yield: Binomial(retired, ahead.assumptions.salvage_percent),
      expires: ahead.salvage(retired, month - 1).expires,
    }
  })

  Sampler { periods, hazards, donors }
}

// For each year of age on record, the handset-days to be served at that age in each period. They're
// whole numbers, so the order of the phones can't change them.
fn days_at_each_age(ahead: Forecast, periods: [Period]) -> List<List<Int>> {
  (today, ends) = (ahead.today, periods.map(period => period.end))
  oldest = ahead.rates.years.size - 1

  // How many more phones are of that age on each day than on the day before.
  var changes = List.filled(oldest + 1, List.filled(ends[ends.size - 1] + 1, 0))
  for phone in ahead.phones {
    Ages { first, end } = Ages.between(phone.in_service_on, today, phone.last_day(today))
    for year in first / days_in_year..end.ceil_div(days_in_year) {
      edit by_day = changes[min(year, oldest)]
      by_day[max(year * days_in_year, first) - first] += 1
      by_day[min((year + 1) * days_in_year, end) - first] -= 1
    }
  }

  changes.map(by_day => days_by_period(by_day, ends))
}

fn days_by_period(changes: [Int], ends: [Int]) -> List<Int> {
  var totals = List.filled(ends.size, 0), phones = 0, day = 0
  for period, end in ends {
    while day < end {
      phones += changes[day]
      totals[period] += phones
      day += 1
    }
  }

  totals
}

pub fn Sampler.draw(self, edit rng: Rng) -> Future {
  var means = List.filled(@periods.size, 0.0)
  for hazard in @hazards {
    factor = draws.gamma_factor(edit rng, hazard.shape)
    for period, failures in hazard.failures { means[period] += factor * failures }
  }

  months = @donors.size
  var demand = List.filled(months, Demand { total: 0 })
  for at, period in @periods {
    failures = draws.poisson(edit rng, means[at]) * one_part
    demand[period.month].total += failures
    if period.is_before_order { demand[period.month].before_order = failures }
  }

  Future {
    demand,
    salvage: @donors.map(donors => Batch {
      amount: donors.yield.draw(edit rng) * one_part,
      expires: donors.expires,
    }),
  }
}
