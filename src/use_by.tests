// How long a spare keeps is worked out by the forecast, by the query that dates the lots, and by a
// rule of the database. These tests hold all three to one plain calendar.
import json
import keys
import time { Date }
import server/scenarios
import ./assumptions { Assumptions, Life, use_by }
import ./requests { add_handset, assume, order_packs, put_terms, take_delivery }
import ./samples { months_after, next_day, on }
import ./scene { added, manager, ok, refuses_fitting, set_today, test_keys, write_directly }
import ./starts { with_catalog }

with scenarios
with Keys, keys.KeyChecks = test_keys()

expect months_after(on("2023-12-31"), 2) == on("2024-02-29")
expect months_after(on("2024-02-29"), 12) == on("2025-02-28")
expect months_after(on("2024-02-29"), 1) == on("2024-03-29")

type Source = bought | salvaged | salvaged_with_no_life_of_its_own

// Part 1 gets a lot of one that ages from each of these days, and phone 1 is there to take them.
fn add_lots(source: Source, days: List<Date>) {
  added(add_handset("A", since: "2020-01-01"))
  match source {
    :bought => write_directly("""
      insert into lot (part_id, received_on, quantity, remaining)
      select 1, day, 1, 1 from unnest({days}::date[]) day order by day
      """)
    :salvaged | :salvaged_with_no_life_of_its_own => write_directly("""
      with donor as (
        insert into handset (model_id, serial, in_service_on, planned_retirement, retired_on)
        select 1, 'D' || day, '2020-01-01', '2030-01-01', day from unnest({days}::date[]) day
        returning id, retired_on)
      insert into lot (part_id, donor_id, received_on, quantity, remaining)
      select 1, id, retired_on + 9, 1, 1 from donor order by retired_on
      """)
  }
}

fn set_lives(shelf_life_months: Life, salvage_life_months: Life? = none) {
  ok(assume(1, json.encode(Assumptions { shelf_life_months, salvage_life_months })))
}

fn listed_dates() -> List<Date> {
  lots = json.parse(manager().get("/parts/1/lots?limit=200").body)
  lots.at("items").items().map(lot => on(lot.at("use_by").text()))
}

test "the forecast, the list of lots and the database give a spare the same last day" {
  // 912 months lead from a leap year to 2100, which isn't one.
  (source, life) = (each(Source.all), each(1, 6, 912))
  days = on("2023-12-01").through(on("2024-12-31")).filter(day => day.day == 1 or day.day >= 28)
  last_days = days.map(day => months_after(day, life))
  for at, day in days { expect use_by(day, life) == last_days[at] }

  with_catalog(() => {
    add_lots(source, days)
    match source {
      :bought => set_lives(life, 3)
      :salvaged => set_lives(3, life)
      :salvaged_with_no_life_of_its_own => set_lives(life)
    }

    expect listed_dates() == last_days
    for at, last_day in last_days {
      expect refuses_fitting(at + 1, "{next_day(last_day)}")
      expect not refuses_fitting(at + 1, "{last_day}")
    }
  })
}

// No phone needs the part, so this is the month in which all of it expires.
fn month_of_expiry() -> Text {
  reply = json.parse(manager().get("/parts/1/projection").body)
  months = reply.at("months").items().filter(month => month.at("expired").float() > 0)
  expect months.map(month => month.at("expired").float()) == [5]
  months[0].at("month").text()
}

test "an order expires in the same month before and after it's delivered" {
  day = on(each("2027-03-01", "2027-03-30", "2027-03-31", "2027-08-28", "2027-08-29", "2028-02-29"))
  with_catalog(() => {
    added(add_handset("A", until: "2030-12-31"))
    ok(put_terms(1, deadline: "2027-03-15", delivery_on: "{day}", pack_size: 5))
    ok(order_packs(1, 1))
    check_expiry(day)

    set_today(day)
    check_expiry(day)
    added(take_delivery(1, 5))
    check_expiry(day)
  })
}

fn check_expiry(delivery_on: Date) {
  for life in [1, 6, 11, 12, 18] {
    set_lives(life)
    expect month_of_expiry() == "{next_day(months_after(delivery_on, life)).year_month()}"
  }
}
