// Derives a part's failure rate for each year of a handset's age. Ages are in days.
import time { Date }

pub const days_in_year = 365

// With less history than this, one repair more or less would swing a year's rate wildly.
const enough_days = 30 * days_in_year

// Where fewer repairs than this were to be expected, a lower rate may be only luck.
const enough_repairs = 10

// A large fleet piles up history in days, but a few quiet days may be only a holiday.
const enough_days_each = 180

// Repairs for each handset in a year.
pub type Rate = Decimal(6)

// A run of a handset's ages, from `first` up to but not including `end`.
pub data Ages { first: Size, end: Size }

// Both of the days are included.
pub fn Ages.between(in_service_on: Date, first_day: Date, last_day: Date) -> Ages {
  Ages {
    first: time.days_between(in_service_on, first_day),
    end: time.days_between(in_service_on, last_day) + 1,
  }
}

// `handsets` counts those that have any history at that age.
pub data Year { handsets: Size = 0, handset_days: Size = 0, repairs: Size = 0, rate: Rate = 0 }

// Handsets that are older than any on record fail at the last year's rate.
pub type Rates { pub readonly years: List<Year> } where years.size >= 1
  claim every age in 1..@years.size { outlasts_luck(@years[age - 1].rate, @years[age]) }

pub fn Rates.new(watched: [Ages], repair_ages: [Size]) -> Rates {
  // However large the fleet, a quiet month takes at most a sixth off the rate of the year before.
  claim every age in 1..result.years.size {
    if has_just_begun(watched, age) {
      6 * result.years[age].rate.units >= 5 * result.years[age - 1].rate.units
    }
  }

  var years: List<Year> = [Year {}]
  for ages in watched {
    invariant are_young_if_just_begun(watched, years)

    for year in ages.first / days_in_year..ages.end.ceil_div(days_in_year) {
      days = ages.days_in(year)
      years.grow_to(year + 1, Year {})
      years[year].handset_days += days
      if days > 0 { years[year].handsets += 1 }
    }
  }

  for age in repair_ages {
    invariant are_young_if_just_begun(watched, years)

    years.grow_to(age / days_in_year + 1, Year {})
    years[age / days_in_year].repairs += 1
  }

  all_days = max(years.sum(year => year.handset_days), 1)
  var assumed = Rate.from_ratio(repair_ages.size * days_in_year, all_days, :up)
    else panic("no history that fits in memory has that many repairs")
  for age in 0..years.size {
    invariant age == 0 or assumed == years[age - 1].rate
    invariant every done in 1..age { outlasts_luck(years[done - 1].rate, years[done]) }
    invariant every done in 1..age { outlasts_a_quiet_month(years[done - 1].rate, years[done]) }

    assumed = years[age].blended_with(assumed)
    years[age].rate = assumed
  }

  Rates { years }
}

fn Ages.days_in(self, year: Int) -> Size {
  max(min(@end, (year + 1) * days_in_year) - max(@first, year * days_in_year), 0)
}

// A year that has too little history is topped up with days at the assumed rate. That's the rate of
// the year before, or for the first year, of all ages together.
fn Year.blended_with(self, assumed: Rate) -> Rate {
  require assumed >= 0
  claim outlasts_luck(assumed, Year { ..self, rate: result })
  claim outlasts_a_quiet_month(assumed, Year { ..self, rate: result })

  missing_days = max(@days_needed(assumed) - @handset_days, 0)
  one: Rate = 1
  days = @handset_days + missing_days
  rate = (one * (@repairs * days_in_year) + assumed * missing_days).div(days, :up)

  // A rate that's falling keeps the share of the assumed one that its missing days have.
  prove rate.units * days >= assumed.units * missing_days
  prove rate >= assumed or days >= enough_days_each * @handsets
  rate
}

// A fall needs more history than a rise, since spares that weren't bought can't be had later.
fn Year.days_needed(self, assumed: Rate) -> Int {
  one: Rate = 1
  is_falling = one * (@repairs * days_in_year) < assumed * @handset_days
  if not is_falling { return enough_days }
  days_for_repairs = (one * (enough_repairs * days_in_year)).units.ceil_div(assumed.units)
  max(max(enough_days, days_for_repairs), enough_days_each * @handsets)
}

// Adds up the yearly rate of each of these days. Divide by `days_in_year` for the expected repairs,
// but only after adding up the fleet, so that nothing is rounded for each handset.
pub fn Rates.sum_over(self, ages: Ages) -> Rate {
  claim result.units == @added_up(ages.first, ages.end)

  var total: Rate = 0
  for year in ages.first / days_in_year..ages.end.ceil_div(days_in_year) {
    invariant total.units == @added_up(ages.first, min(year * 365, ages.end))

    proof one_year_more(self, ages.first, year, min((year + 1) * 365, ages.end))
    total += @years[min(year, @years.size - 1)].rate * ages.days_in(year)
  }

  total
}

// ## What the claims mean

// Where fewer than three repairs were to be expected, seeing none is ordinary luck. So a history
// that short takes at most a third off the rate of the year before.
spec fn outlasts_luck(before: Rate, year: Year) -> Bool {
  if before.units * year.handset_days < 3 * 365 * 1_000_000 {
    3 * year.rate.units >= 2 * before.units
  }
}

spec fn outlasts_a_quiet_month(before: Rate, year: Year) -> Bool {
  if year.handset_days <= 30 * year.handsets { 6 * year.rate.units >= 5 * before.units }
}

// Whether no handset has been watched for more than 30 days of that year of age.
spec fn has_just_begun(watched: [Ages], year: Int) -> Bool {
  every ages in watched {
    min(ages.end, (year + 1) * 365) - max(ages.first, year * 365) <= 30
  }
}

spec fn are_young_if_just_begun(watched: [Ages], years: [Year]) -> Bool {
  every age, year in years {
    if has_just_begun(watched, age) { year.handset_days <= 30 * year.handsets }
  }
}

// In millionths, a day at a time.
pub spec fn Rates.added_up(self, first_age: Int, end: Int) -> Int {
  decreases max(end - first_age, 0)

  if end <= first_age { return 0 }
  year = min(max(end - 1, 0) / 365, @years.size - 1)
  @added_up(first_age, end - 1) + @years[year].rate.units
}

proof fn one_year_more(rates: Rates, first_age: Int, year: Int, end: Int) {
  require year >= 0, year * 365 <= end <= (year + 1) * 365
  claim rates.added_up(first_age, end)
    == rates.added_up(first_age, year * 365)
      + rates.years[min(year, rates.years.size - 1)].rate.units * max(
        end - max(first_age, year * 365),
        0,
      )
  decreases end - year * 365

  if end > year * 365 { one_year_more(rates, first_age, year, end - 1) }
}
