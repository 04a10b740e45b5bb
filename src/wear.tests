import random
import ./plain_plan { Company, Part, Phone, Repair }
import ./samples { days_after, on }

fn watched(handsets: Size, first: Size, end: Size) -> List<Ages> {
  List.filled(handsets, Ages { first, end })
}

fn repairs(count: Size, age: Size) -> List<Size> { List.filled(count, age) }

fn Rates.each_year(self) -> List<Rate> { @years.map(year => year.rate) }

expect Rates([], []).each_year() == [0]

test "each year of age has its own rate" {
  rates = Rates(watched(100, 0, 730), repairs(5, 364) + repairs(20, 365))
  expect rates.each_year() == [0.05, 0.2]
  expect rates.sum_over(Ages { first: 355, end: 375 }) == 2.5
  expect rates.sum_over(Ages { first: 5000, end: 5010 }) == 2
}

test "a handset counts only for the days that it was watched" {
  rates = Rates(watched(40, 0, 365) + watched(50, 292, 365), repairs(5, 300))
  expect rates.years == [Year { handsets: 90, handset_days: 50 * 365, repairs: 5, rate: 0.1 }]
}

test "a few days at a new age neither erase the rate nor inflate it" {
  fleet = watched(99, 0, 365) + watched(1, 0, 367)
  expect Rates(fleet, repairs(10, 0)).each_year() == [0.1, 0.099995]
  expect Rates(fleet, repairs(10, 0) + repairs(1, 366)).each_year() == [0.1, 0.133316]
}

test "a rate falls only as the quiet goes on, but rises as soon as there's history for it" {
  (days, count, rate): (Size, Size, Rate) =
    each((0, 0, 0.05), (73, 0, 0.04), (146, 0, 0.03), (365, 0, 0), (365, 4, 0.02), (73, 20, 0.5))
  fleet = watched(200, 0, 365) + watched(200, 365, 365 + days)
  expect Rates(fleet, repairs(10, 0) + repairs(count, 365)).each_year().last() == rate
}

test "ages that are younger than any on record get the overall rate" {
  expect Rates(watched(100, 730, 1095), repairs(30, 800)).each_year() == [0.3, 0.3, 0.3]
}

type Age = Int where 0 <= it <= 2000

test "matches counting a day at a time" (
  spans: List<(Age, Age)>,
  repaired: List<Age>,
  first: Age,
  end: Age,
) {
  fleet = spans.map(span => Ages { first: span.0, end: span.1 })
  rates = Rates(fleet, repaired.map(age => Size(age)))
  var days = List.filled(rates.years.size, 0), total: Rate = 0
  for ages in fleet {
    for age in ages.first..ages.end { days[age / 365] += 1 }
  }

  for age in first..end {
    total += rates.years[min(age / 365, rates.years.size - 1)].rate
  }

  expect rates.years.map(year => Int(year.handset_days)) == days
  for at, year in rates.years {
    expect year.handsets
      == fleet.count(ages => max(ages.first, at * 365) < min(ages.end, (at + 1) * 365))
  }

  expect rates.years.sum(year => year.repairs) == repaired.size
  expect rates.sum_over(Ages { first, end }) == total
}

// The made-up companies are too small for 180 days a handset to come to 30 handset-years.
test "the rates of large batches are the plain model's" (seed: u32) {
  var rng = random.new(seed), fleet = List<Ages>(), repair_ages = List<Size>()
  today = on("2027-01-09")
  recorded_days = 1 + rng.below(500)
  var company = Company { today, phones: [] }
  var part = Part {
    id: 1,
    model_id: 1,
    history_from: days_after(today, 1 - recorded_days),
    shelf_life: none,
    salvage_life: none,
    salvage_percent: 0,
    margin_percent: 0,
    max_risk_percent: none,
  }

  for _ in 0..1 + rng.below(3) {
    (age, percent_repaired) = (rng.below(900), rng.below(2) * rng.below(100))
    ages = Ages { first: max(age + 1 - recorded_days, 0), end: age + 1 }
    for _ in 0..rng.below(250) {
      id = company.phones.size
      phone = Phone {
        id,
        model_id: 1,
        since: days_after(today, -age),
        planned: today,
        retired_on: none,
      }

      company.phones.push(phone)
      fleet.push(ages)
      if rng.below(100) < percent_repaired {
        repair_ages.push(ages.first)
        part.repairs.push(Repair { phone, day: days_after(today, ages.first - age) })
      }
    }
  }

  expect Rates(fleet, repair_ages).years.map(year => year.rate.units)
    == company.years_of_age(part).map(year => year.rate)
}
