// The rates that the route shows, and the orders that they lead to.
import keys
import server/scenarios
import ../requests {
  assume, buy, change_part, fit, get_recommendation, get_warnings, order_packs, put_terms,
  retire_on,
}
import ../scene { added, let_days_pass, manager, ok, test_keys, write_directly }
import ../starts { add_phones, add_repairs, with_catalog, with_one_part, with_two_phones }

with scenarios
with Keys, keys.KeyChecks = test_keys()

fn first_year() -> Text { manager().get("/parts/2/failure-rates").json_at("rates.0") }

test "a failure rate counts the part's own repairs, over the days that have been recorded" {
  with_two_phones(() => {
    added(fit(2, 1, none))
    expect first_year()
      == `{"age_years":0,"handset_days":200,"repairs":10,"repairs_per_handset_year":18.250000}`

    added(retire_on(1, "2027-02-19"))
    ok(change_part(2, `{"history_from":"2027-01-11"}`))
    expect first_year()
      == `{"age_years":0,"handset_days":90,"repairs":9,"repairs_per_handset_year":36.500000}`
  })
}

// ## A year of age that has hardly begun

fn rates() -> List<F64> {
  years = json.parse(manager().get("/parts/1/failure-rates").body).at("rates").items()
  years.map(year => year.at("repairs_per_handset_year").float())
}

// Two thousand phones had 600 repairs in their first year.
fn with_batch(since: Str, scene: fn()) {
  with_one_part("2027-01-09", () => {
    add_phones(1, 2000, since, until: "2028-12-31")
    add_repairs(1, 600, "2026-06-01")
    ok(put_terms(1, deadline: "2027-01-20", delivery_on: "2027-01-09", pack_size: 10))
    scene()
  })
}

test "a quiet week after a large batch's birthday hardly lowers its order" {
  (since, expected, packs): (Str, List<F64>, Int) = each(
    ("2026-01-03", [0.3, 0.288334], 115),
    ("2026-01-09", [0.3, 0.298334], 119),
    ("2026-01-10", [0.3], 119),
  )

  with_batch(since, () => {
    expect rates() == expected and get_recommendation(1).int_at("packs") == packs
  })
}

test "a fall stands by itself after 180 days, and a rise doesn't wait for that" {
  (since, repairs, day, rate, packs): (Str, Int, Str, F64, Int) = each(
    ("2025-07-14", 100, "2026-10-01", 0.101389, 41),
    ("2026-01-03", 20, "2027-01-05", 0.521429, 207),
  )

  with_batch(since, () => {
    add_repairs(1, repairs, day)
    expect rates() == [0.3, rate] and get_recommendation(1).int_at("packs") == packs
  })
}

test "a large new batch's quiet weeks don't erase the first year's rate" {
  with_one_part("2027-01-09", () => {
    ok(change_part(1, `{"history_from":"2026-01-10"}`))
    add_phones(1, 100, since: "2025-01-10", until: "2028-12-31")
    add_phones(1, 2000, since: "2026-12-21", until: "2028-12-31")
    add_repairs(1, 50, "2026-06-01")
    ok(put_terms(1, deadline: "2027-01-20", delivery_on: "2027-01-09", pack_size: 10))
    expect rates() == [0.212056, 0.5] and get_recommendation(1).int_at("packs") == 154
  })
}

// A thousand phones were bought together, and have needed 60 batteries in each of their two years.
// They have 23 months to go. Eleven days pass without a repair about one time in six.
test "a few quiet days after a fleet's birthday don't cancel its last order" {
  with_catalog(() => {
    write_directly("""
      insert into handset (model_id, serial, in_service_on, planned_retirement)
      select 1, 'S' || n, '2025-03-02', '2029-01-31' from generate_series(1, 1000) n
      """)
    write_directly("""
      insert into repair (handset_id, part_id, fitted_on)
      select id, 2, in_service_on + 6 * id::int + 3 from handset where id <= 120
      """)
    ok(assume(2, `{"shelf_life_months":36}`))
    added(buy(2, 10))
    ok(put_terms(2, deadline: "2027-03-15", delivery_on: "2027-04-01", pack_size: 10))
    expect get_recommendation(2).int_at("packs") == 11

    let_days_pass(11)
    expect get_recommendation(2).int_at("packs") >= 8
    ok(order_packs(2, 1))
    expect get_warnings(1).int_at("warnings.size") == 1
  })
}
