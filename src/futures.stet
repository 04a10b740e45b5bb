// Draws ways in which a forecast could turn out: the failures and the salvage of each month. The
// draws don't depend on the stock or the order, so every purchase is judged against the same luck.
import random { Rng }
import time
import ./draws { Binomial }
import ./forecast { Forecast }
import ./projection { Amount, Batch, one_part }
import ./wear { Ages, days_in_year }

// Both have an item for each month. Its salvage is on the shelf from its start, and expires no
// sooner than the month before's.
pub data Future { demand: List<Amount>, salvage: List<Batch> }

// One year of age: the shape of its rate's factor, and the failures to expect of it in each month.
data Hazard { shape: Int, failures: List<F64> }

// The phones that retired in the month before, and when what they yield expires.
data Donors { yield: Binomial, expires: Int }

// All that futures are drawn from.
pub type Prospect { hazards: List<Hazard>, donors: List<Donors> }

// A year with few repairs mostly has the rate of other years, so it's surer than its own would say.
const least_shape = 10

// The part has to have some history, since its rates' uncertainty comes from that.
pub fn Prospect.new(ahead: Forecast) -> Prospect {
  years = ahead.rates.years
  least = min(least_shape, years.sum(year => year.repairs))
  margin = F64(100 + ahead.assumptions.margin_percent) / 100.0
  var hazards = List<Hazard>()
  for age, monthly_days in days_at_each_age(ahead) {
    daily_rate = F64(years[age].rate) * margin / F64(days_in_year)
    failures = monthly_days.map(days => F64(days) * daily_rate)
    hazards.push(Hazard { shape: max(years[age].repairs, least), failures })
  }

  donors = List.filled_by(ahead.months.size, month => {
    if month == 0 { return Donors { yield: Binomial(0, 0), expires: 0 } }
    retired = ahead.fleet[month - 1].retiring
    Donors {
      yield: Binomial(retired, ahead.assumptions.salvage_percent),
      expires: ahead.salvage(retired, month - 1).expires,
    }
  })

  Prospect { hazards, donors }
}

// For each year of age on record, the handset-days to be served at that age in each month. They're
// whole numbers, so the order of the phones can't change them.
fn days_at_each_age(ahead: Forecast) -> List<List<Int>> {
  today = ahead.today
  month_ends = ahead.months.map(month => time.days_between(today, month.last_day()) + 1)
  oldest = ahead.rates.years.size - 1

  // How many more phones are of that age on each day than on the day before. Day 0 is today.
  var changes = List.filled(oldest + 1, List.filled(month_ends[month_ends.size - 1] + 1, 0))
  for phone in ahead.phones {
    Ages { first, end } = Ages.between(phone.in_service_on, today, phone.last_day(today))
    for year in first / days_in_year..end.ceil_div(days_in_year) {
      edit by_day = changes[min(year, oldest)]
      by_day[max(year * days_in_year, first) - first] += 1
      by_day[min((year + 1) * days_in_year, end) - first] -= 1
    }
  }

  changes.map(by_day => days_by_month(by_day, month_ends))
}

fn days_by_month(changes: [Int], month_ends: [Int]) -> List<Int> {
  var totals = List.filled(month_ends.size, 0), phones = 0, day = 0
  for month, end in month_ends {
    while day < end {
      phones += changes[day]
      totals[month] += phones
      day += 1
    }
  }

  totals
}

pub fn Prospect.draw(self, edit rng: Rng) -> Future {
  var means = List.filled(@donors.size, 0.0)
  for hazard in @hazards {
    factor = draws.gamma_factor(edit rng, hazard.shape)
    for month, failures in hazard.failures { means[month] += factor * failures }
  }

  Future {
    demand: means.map(mean => draws.poisson(edit rng, mean) * one_part),
    salvage: @donors.map(donors => Batch {
      amount: donors.yield.draw(edit rng) * one_part,
      expires: donors.expires,
    }),
  }
}
