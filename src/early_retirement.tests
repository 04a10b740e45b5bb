import ./assumptions { Assumptions, Life, Percent }
import ./forecast { Spares }
import ./samples { Few, days_after, on, phones_until, steady_rates }
import ./wear { Ages, Rates }

// Each phone needs 0.31 of a part in March, 0.3 in April and 0.31 in May.
fn chosen_with(spares: Size, plan: [Str], salvage_percent: Percent = 0) -> List<Text> {
  phones = phones_until(plan)
  stock = [Spares { quantity: spares, use_by: none }]
  ahead = Forecast(on("2027-03-01"), Assumptions { salvage_percent }, steady_rates(), phones, stock)
  choose(ahead, 0).map(early => "{early.handset_id} on {early.retire_on}")
}

test "phones go as late as they can, and those that were nearly due go first" {
  plan: List<Str> = ["2027-05-31", "2027-04-30"]
  expect chosen_with(2, plan) == []
  expect chosen_with(1, plan) == ["1 on 2027-03-31", "0 on 2027-04-30"]
  expect chosen_with(0, plan) == ["1 on 2027-03-31", "0 on 2027-03-31"]
}

test "a donor's part keeps other phones going" {
  expect chosen_with(0, ["2027-05-31", "2027-05-31"], 100) == ["0 on 2027-03-31"]
}

test "no phone is given up over a wait for a delivery" {
  phones = phones_until(["2027-12-31"])
  var ahead = Forecast(on("2027-03-01"), Assumptions {}, steady_rates(), phones, [])
  ahead.set_offer(5, on("2027-06-01"))
  expect choose(ahead, 1) == []
}

test "a phone that neither needs nor yields the part is kept" {
  rates = Rates(List.filled(100, Ages { first: 0, end: 730 }), List.filled(20, 400))
  young = Phone { id: 1, in_service_on: on("2027-01-01"), retire_on: on("2027-04-10") }
  phones = phones_until(["2027-04-30"]) + [young]
  ahead = Forecast(on("2027-03-01"), Assumptions {}, rates, phones, [])
  expect choose(ahead, 0).map(early => early.handset_id) == [0]
}

type Weeks = Int where 0 <= it <= 60

test "following the advice leaves no shortage" (
  plan: List<(Weeks, Weeks)>,
  lots: List<(Few, Weeks)>,
  salvage_percent: Percent,
  life: Few,
  delivery: Weeks,
  packs: Few,
) {
  today = on("2027-03-10")
  assumptions = Assumptions { salvage_percent, shelf_life_months: Life.of(life) }
  rates =
    Rates(List.filled(30, Ages { first: 0, end: 730 }), List.filled_by(60, n => Size(345 + n)))
  stock =
    lots.map(((quantity, weeks)) => Spares { quantity, use_by: days_after(today, 7 * (weeks - 4)) })
  var phones = List.filled_by(plan.size, id => {
    Phone {
      id,
      in_service_on: days_after(today, 7 * (-4 - plan[id].0)),
      retire_on: days_after(today, 7 * (56 - plan[id].1)),
    }
  })

  delivery_on = days_after(today, 7 * (delivery - 4))
  var before = Forecast(today, assumptions, rates, phones, stock)
  before.set_offer(1, delivery_on)
  chosen = choose(before, packs)
  for early in chosen { phones[early.handset_id].retire_on = early.retire_on }
  var after = Forecast(today, assumptions, rates, phones, stock)
  after.set_offer(1, delivery_on)

  expect chosen.all(early => today <= early.retire_on < early.instead_of)
  expect Set.of(chosen.map(early => early.handset_id)).size == chosen.size
  expect chosen.is_empty() == is_covered(before, packs)
  expect is_covered(after, packs)
}

fn is_covered(ahead: Forecast, packs: Size) -> Bool {
  balances = projection.project(ahead.outlook(), packs)
  every month in first_month_to_mend(ahead.offer, packs)..balances.size {
    balances[month].shortage == 0
  }
}
