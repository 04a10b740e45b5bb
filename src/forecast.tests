import ./samples { Few, days_after, on, phones_until, steady_rates }

fn forecast_of(
  retire_on: [Str],
  assumptions: Assumptions = Assumptions {},
  stock: [Spares] = [],
) -> Forecast {
  Forecast(on("2027-03-22"), assumptions, steady_rates(), phones_until(retire_on), stock)
}

fn Forecast.demands(self) -> List<Amount> { @outlook().months.map(month => month.demand.total) }

test "demand covers each day from today to a phone's retirement" {
  plan: List<Str> = ["2027-04-30", "2027-05-03"]
  expect forecast_of(plan).demands() == [200, 600, 30]
  expect forecast_of(plan).fleet.map(month => (month.in_service, month.retiring))
    == [(2, 0), (2, 1), (1, 1)]
  expect forecast_of(plan, Assumptions { margin_percent: 15 }).demands() == [230, 690, 35]
  expect forecast_of([]).demands() == [0]
}

test "a phone that has outstayed its plan serves to the end of this month" {
  expect forecast_of(["2026-12-31"]).demands() == [100]
}

test "demand rises on the day that a phone reaches a worse age" {
  rates = Rates(List.filled(100, Ages { first: 0, end: 730 }), List.filled(365, Size(400)))
  phone = Phone { id: 1, in_service_on: on("2026-04-21"), retire_on: on("2027-05-31") }
  expect Forecast(on("2027-03-22"), Assumptions {}, rates, [phone], []).demands() == [0, 100, 310]
}

test "salvage is expected once, in the month after the retirement, and ages from the retirement" {
  assumptions = Assumptions { salvage_percent: 60, shelf_life_months: 24, salvage_life_months: 2 }
  months = forecast_of(["2027-04-10", "2027-06-30"], assumptions).outlook().months
  expect months.map(month => month.arrivals.sum(batch => batch.amount)) == [0, 0, 600, 0]
  expect months[2].arrivals[0].expires == 3
}

test "stock counts only in the months that it's good through" {
  dates: List<Date?> = [on("2027-02-01"), on("2027-04-29"), on("2027-04-30"), none]
  stock = dates.map(date => Spares { quantity: 1, use_by: date })
  expect forecast_of(["2027-07-01"], stock: stock).arrivals(0).map(batch => batch.expires)
    == [-1, 1, 2, no_expiry]
}

// For packs of 5, which keep for a year.
fn offer_due(delivery_on: Str) -> Offer {
  var ahead = forecast_of(["2028-12-31"], Assumptions { shelf_life_months: 12 })
  ahead.set_offer(5, on(delivery_on))
  ahead.offer else panic("it has just been set")
}

test "an order counts from its delivery day or else next month, and ages from its delivery" {
  expect offer_due("2027-05-01")
    == Offer { pack: 5000, delivery: Delivery { month: 2 }, expires: 14 }
  expect offer_due("2027-05-02")
    == Offer { pack: 5000, delivery: Delivery { month: 2, days_before: 1 }, expires: 14 }
  for (day, month, days_before) in [
    ("2027-03-22", 0, 0),
    ("2027-03-31", 0, 9),
    ("2027-03-21", 1, 0),
    ("2027-01-01", 1, 0),
  ] {
    expect offer_due(day).delivery == Delivery { month, days_before }
  }
}

type Days = Int where 0 <= it <= 120

// Nothing expires, and each phone needs 10 thousandths a day, so this needs no months or rounding.
test "an order serves every repair from its delivery day on, and none before" (
  last_days: List<Days>,
  delivery: Days,
  on_hand: Few,
  packs: Few,
) {
  today = on("2027-03-22")
  phones = last_days.map(last => Phone {
    id: 0,
    in_service_on: on("2026-01-01"),
    retire_on: days_after(today, last),
  })

  stock = [Spares { quantity: on_hand, use_by: none }]
  var ahead = Forecast(today, Assumptions {}, steady_rates(), phones, stock)
  ahead.set_offer(1, days_after(today, delivery))
  balances = projection.project(ahead.outlook(), packs)

  short_before = last_days.sum(last => 10 * min(last + 1, delivery)) - 1000 * on_hand
  short_in_all = last_days.sum(last => 10 * (last + 1)) - 1000 * (on_hand + packs)
  expect balances.sum(month => month.shortage) == max(max(short_before, short_in_all), 0)
}
