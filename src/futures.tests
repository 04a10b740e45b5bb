import ./assumptions { Assumptions, Margin }
import ./forecast { Phone }
import ./projection { Amount }
import ./samples { days_after, on, phones_until, steady_rates }
import ./wear { Rates }

// A hundred phones have been watched for a year for each item, which is that year's repairs.
fn rates_from(repairs: [Int]) -> Rates {
  var repair_ages = List<Size>()
  for year, count in repairs { repair_ages.grow_by(count, year * 365) }
  Rates(List.filled(100, Ages { first: 0, end: repairs.size * 365 }), repair_ages)
}

fn shapes(repairs: [Int]) -> List<Int> {
  ahead = Forecast(on("2027-03-22"), Assumptions {}, rates_from(repairs), [], [])
  Sampler(ahead).hazards.map(hazard => hazard.shape)
}

test "a shape is the year's repairs, but at least 10, or all the repairs if those are fewer" {
  expect shapes([40, 6, 11]) == [40, 10, 11]
  expect shapes([7, 4]) == [10, 10]
  expect shapes([3, 1]) == [4, 4]
}

test "a year with no repair has no factor of its own, unless it's the first" {
  expect shapes([40, 6, 0, 11]) == [40, 10, 11]
  expect shapes([3, 0, 1]) == [4, 4]
  expect shapes([0, 0, 25, 0]) == [10, 25]
}

test "a phone's days go to the year of age that it has on each, or else to the last on record" {
  phones = [
    Phone { id: 1, in_service_on: on("2026-04-21"), retire_on: on("2027-05-10") },
    Phone { id: 2, in_service_on: on("2019-01-01"), retire_on: on("2026-12-31") },
  ]

  ahead = Forecast(on("2027-03-22"), Assumptions {}, rates_from([5, 5, 5]), phones, [])
  expect days_at_each_age(ahead, periods_of(ahead)) == [[10, 20, 0], [0, 10, 10], [10, 0, 0]]
}

type Days = Int where 0 <= it <= 1500

fn rounds_up_to(failures: F64, demand: Amount) -> Bool {
  -0.000001 < F64(demand) - 1000.0 * failures < 1.000001
}

test "the failures to expect are the projection's demand, before that's rounded up" (
  careers: List<(Days, Days)>,
  margin_percent: Margin,
  delivery: Days,
) {
  today = on("2027-03-22")
  phones = careers.map(((age, life)) => Phone {
    id: 0,
    in_service_on: days_after(today, -age),
    retire_on: days_after(today, life - age),
  })

  var ahead = Forecast(today, Assumptions { margin_percent }, rates_from([9, 70, 30]), phones, [])
  ahead.set_offer(1, days_after(today, delivery / 4 - 30))
  hazards = Sampler(ahead).hazards
  var period = 0
  for number, month in ahead.outlook().months {
    var expected = 0.0
    if ahead.offer is some(offer)
        and number == offer.delivery.month
        and offer.delivery.days_before > 0 {
      expected = hazards.sum(hazard => hazard.failures[period])
      period += 1
    }

    expect rounds_up_to(expected, month.demand.before_order)
    expected += hazards.sum(hazard => hazard.failures[period])
    expect rounds_up_to(expected, month.demand.total)
    period += 1
  }
}

// A rate that rests on n repairs has a relative variance of 1/n. However the years are weighed,
// those with no repair add nothing to n, apart from the first, which has the rate of all ages.
test "the failures to come are no surer than the years with repairs can make them" (seed: u32) {
  var rng = random.new(seed)
  var repairs = List.filled_by(1 + rng.below(6), _ => rng.below(2) * rng.below(30))
  repairs[rng.below(repairs.size)] += 1
  least = min(10, repairs.sum())
  evidence = max(repairs[0], least)
    + repairs[1..].sum(count => if count > 0 { max(count, least) } else { 0 })

  // A single phone is watched, so each year's rate is near that of the year before.
  var repair_ages = List<Size>()
  for year, count in repairs { repair_ages.grow_by(count, year * 365) }
  rates = Rates([Ages { first: 0, end: repairs.size * 365 }], repair_ages)
  phones = phones_until(["{2028 + rng.below(6)}-12-31"])
  hazards = Sampler(Forecast(on("2026-01-01"), Assumptions {}, rates, phones, [])).hazards

  mean = hazards.sum(hazard => hazard.failures.sum())
  variance = hazards.sum(hazard => hazard.failures.sum().powi(2) / F64(hazard.shape))
  expect variance >= 0.999999 * mean * mean / F64(evidence)
}

test "salvage comes in the month after the retirement, and expires as in the projection" (
  seed: u32,
) {
  assumptions = Assumptions { salvage_percent: 100, salvage_life_months: 2 }
  phones = phones_until(["2027-03-31", "2027-04-10", "2027-04-30", "2027-06-30"])
  var rng = random.new(seed)
  future =
    Sampler(Forecast(on("2027-03-22"), assumptions, steady_rates(), phones, [])).draw(edit rng)
  expect future.salvage.map(batch => (batch.amount, batch.expires))
    == [(0, 0), (1000, 2), (2000, 3), (0, 4)]
}
