// Draws ways in which a forecast could turn out: the failures and the salvage of each month. The
// draws don't depend on the stock or the packs, so every purchase is judged against the same luck.
import random { Rng }
import time
import ./draws { Binomial }
import ./forecast { Forecast }
import ./projection { Amount, Batch, one_part }
import ./wear { Ages, days_in_year }

// Both lists have an item for each month. Its salvage is on the shelf from its start, and expires
// no sooner than the month before's. If the order comes in mid-month, `before_order` is the part of
// that month's demand that falls before it.
pub data Future { demand: List<Amount>, salvage: List<Batch>, before_order: Amount = 0 }

// The years of age that share a factor: its shape, and the failures to expect of them in each
// period.
data Hazard { shape: Int, failures: List<F64> }

// The phones that retired in the month before, and when what they yield expires.
data Donors { yield: Binomial, expires: Int }

// Each month is one period, except that a delivery in mid-month splits its month in two. `ends` has
// the day after each period, and day 0 is today.
data Periods { ends: List<Int>, split_month: Int? }

fn Periods.new(ahead: Forecast) -> Periods {
  var ends = ahead.months.map(month => time.days_between(ahead.today, month.last_day()) + 1)
  if ahead.offer is some(order) and order.wait > 0 and order.arrives < ends.size {
    start = if order.arrives == 0 { 0 } else { ends[order.arrives - 1] }
    ends.insert(order.arrives, start + order.wait)
    return Periods { ends, split_month: order.arrives }
  }

  Periods { ends, split_month: none }
}

// All that futures are drawn from.
pub type Prospect { periods: Periods, hazards: List<Hazard>, donors: List<Donors> }

// A year with few repairs mostly has the rate of other years, so it's surer than its own would say.
const least_shape = 10

// The part has to have some history, since its rates' uncertainty comes from that.
pub fn Prospect.new(ahead: Forecast) -> Prospect {
  periods = Periods(ahead)
  years = ahead.rates.years
  least = min(least_shape, years.sum(year => year.repairs))
  margin = F64(100 + ahead.assumptions.margin_percent) / 100.0
  var hazards = List<Hazard>()
  for age, by_period in days_at_each_age(ahead, periods) {
    daily_rate = F64(years[age].rate) * margin / F64(days_in_year)
    failures = by_period.map(days => F64(days) * daily_rate)
    if age == 0 or years[age].repairs > 0 {
      hazards.push(Hazard { shape: max(years[age].repairs, least), failures })
    } else {
      // What there is of its rate comes from the year before, so it's wrong whenever that one is.
      edit shared = hazards[hazards.size - 1].failures
      for period, more in failures { shared[period] += more }
    }
  }

  donors = List.filled_by(ahead.months.size, month => {
    if month == 0 { return Donors { yield: Binomial(0, 0), expires: 0 } }
    retired = ahead.fleet[month - 1].retiring
    Donors {
      yield: Binomial(retired, ahead.assumptions.salvage_percent),
      expires: ahead.salvage(retired, month - 1).expires,
    }
  })

  Prospect { periods, hazards, donors }
}

// For each year of age on record, the handset-days to be served at that age in each period. They're
// whole numbers, so the order of the phones can't change them.
fn days_at_each_age(ahead: Forecast, periods: Periods) -> List<List<Int>> {
  (today, ends) = (ahead.today, periods.ends)
  oldest = ahead.rates.years.size - 1

  // How many more phones are of that age on each day than on the day before.
  var changes = List.filled(oldest + 1, List.filled(ends[ends.size - 1] + 1, 0))
  for phone in ahead.phones {
    Ages { first, end } = Ages.between(phone.in_service_on, today, phone.last_day(today))
    for year in first / days_in_year..end.ceil_div(days_in_year) {
      edit by_day = changes[min(year, oldest)]
      by_day[max(year * days_in_year, first) - first] += 1
      by_day[min((year + 1) * days_in_year, end) - first] -= 1
    }
  }

  changes.map(by_day => days_by_period(by_day, ends))
}

fn days_by_period(changes: [Int], ends: [Int]) -> List<Int> {
  var totals = List.filled(ends.size, 0), phones = 0, day = 0
  for period, end in ends {
    while day < end {
      phones += changes[day]
      totals[period] += phones
      day += 1
    }
  }

  totals
}

pub fn Prospect.draw(self, edit rng: Rng) -> Future {
  var means = List.filled(@periods.ends.size, 0.0)
  for hazard in @hazards {
    factor = draws.gamma_factor(edit rng, hazard.shape)
    for period, failures in hazard.failures { means[period] += factor * failures }
  }

  var demand: List<Amount> = means.map(mean => draws.poisson(edit rng, mean) * one_part)
  var before_order = 0
  if @periods.split_month is some(month) {
    before_order = demand.remove(month)
    demand[month] += before_order
  }

  Future {
    demand,
    before_order,
    salvage: @donors.map(donors => Batch {
      amount: donors.yield.draw(edit rng) * one_part,
      expires: donors.expires,
    }),
  }
}
