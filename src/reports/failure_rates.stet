// A part's repairs per handset-year, for each year of age.
import json { Json }
import time { Date }
import ../records { Fleet, History }
import ../wear { Rate }

pub data YearOfAge {
  age_years: Int,
  handset_days: Int,
  repairs: Int,
  repairs_per_handset_year: Rate,
}

pub data FailureRates is Json { as_of: Date, rates: List<YearOfAge> }

pub fn FailureRates.new(fleet: Fleet, history: History) -> FailureRates {
  var rates = List<YearOfAge>()
  for age_years, year in history.rates(fleet).years {
    wear.Year { handset_days, repairs, rate, .. } = year
    rates.push(YearOfAge { age_years, handset_days, repairs, repairs_per_handset_year: rate })
  }

  FailureRates { as_of: fleet.today, rates }
}
