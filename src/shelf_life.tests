// How a lot's use-by date follows its part's assumptions, in every route that goes by it.
import json
import keys
import server/scenarios
import ./scene { add_handset, added, buy, conflict, fit, manager, test_keys, with_catalog }

with scenarios
with Keys, keys.KeyChecks = test_keys()

// Part 1 has no assumptions yet.
fn with_handset(scene: fn()) {
  with_catalog(() => {
    added(add_handset("A", since: "2026-01-09", until: "2027-12-31"))
    scene()
  })
}

fn assume(name: Str, months: Int?) {
  value = months.map(count => "{count}") else "null"
  expect manager().patch("/parts/1", "\{\"assumptions\":\{\"{name}\":{value}}}").status() == 200
}

fn set_shelf_life(months: Int?) { assume("shelf_life_months", months) }

fn use_by_dates() -> List<Text> {
  lots = json.parse(manager().get("/parts/1/lots").body)
  lots.at("items").items().map(lot => lot.at("use_by").opt_text() else "null")
}

fn record_four_repairs() {
  for month in ["03", "06", "09", "12"] { added(fit(1, 1, none, "2026-{month}-01")) }
}

// The deadline and the delivery are both on that day.
fn offer_packs_of_five(day: Str) {
  terms = json.object().text("deadline", day).text("delivery_on", day).int("pack_size", 5)
  expect manager().put("/parts/1/last-order", terms.finish()).status() == 200
}

test "dead batteries don't count, whenever their shelf life was entered" {
  first_life: Int? = each(none, some(18), some(60))
  with_handset(() => {
    set_shelf_life(first_life)
    added(buy(1, 50, "2024-04-13"))
    record_four_repairs()
    set_shelf_life(18)
    offer_packs_of_five("2027-03-01")

    expect manager().get("/parts/1/recommendation").int_at("packs") == 1
    expect use_by_dates() == ["2025-10-13"]
    expect manager().get("/parts/1/lots?usable=true").int_at("items.size") == 0
    expect conflict(fit(1, 1, 1)) == "expired"
  })
}
