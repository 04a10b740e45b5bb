// The records that tests start from. A start that only one file uses is at the top of that file.
import ./requests { add_handset, add_part, fit, put_terms }
import ./samples { on }
import ./scene { added, manager, ok, set_today, with_server, write_directly }

// ## A catalog, on 2027-03-01

// Model 1 has a screen, which is part 1, and a battery, which is part 2. Model 2 has part 3.
pub fn with_catalog(scene: fn()) {
  with_server(() => {
    added(manager().post("/models", `{"name":"Finch"}`))
    added(manager().post("/models/1/parts", `{"name":"screen"}`))
    lives = `{"shelf_life_months":12,"salvage_life_months":3}`
    added(manager().post("/models/1/parts", `{"name":"battery","assumptions":` + lives + "}"))
    added(manager().post("/models", `{"name":"Heron"}`))
    added(manager().post("/models/2/parts", `{"name":"screen"}`))
    scene()
  })
}

// Two phones of model 1 have each served 100 days, and needed 5 of the battery, which is part 2. So
// each needs one every 20 days until it retires, which is 3.1 in March, 3 in April, 1.55 in May and
// 1.5 in June, or 9.15 in all.
pub fn with_two_phones(scene: fn()) {
  with_catalog(() => {
    added(add_handset("A", since: "2026-11-22", until: "2027-04-30"))
    added(add_handset("B", since: "2026-11-22", until: "2027-06-30"))
    for repair in 0..10 { added(fit(1 + repair % 2, 2, none, "2027-01-{10 + repair}")) }
    scene()
  })
}

// ## One part

// Model 1 has just a battery, which is part 1 and has no assumptions.
pub fn with_one_part(today: Str, scene: fn()) {
  with_server(() => {
    set_today(on(today))
    added(manager().post("/models", `{"name":"Finch 4"}`))
    added(add_part(1, "battery"))
    scene()
  })
}

// One handset needs four batteries a year until December. The last order is open until 2027-03-01,
// for delivery today in packs of 5. The scene runs on two days, and is given today's date.
pub fn with_open_order(scene: fn(Str)) {
  today = each("2027-01-08", "2027-03-01")
  with_one_part(today, () => {
    added(add_handset("A", since: "2026-01-09", until: "2027-12-31"))
    for month in ["03", "06", "09", "12"] { added(fit(1, 1, none, "2026-{month}-01")) }
    ok(put_terms(1, deadline: "2027-03-01", delivery_on: today, pack_size: 5))
    scene(today)
  })
}

// It's 2027-01-08. A hundred phones needed 18 batteries in their first year, and have a year to go.
// The last order is open until 2027-03-01, for delivery today in packs of 5.
pub fn with_fleet_and_open_order(scene: fn()) {
  with_one_part("2027-01-08", () => {
    add_phones(1, 100, since: "2026-01-09", until: "2028-01-07")
    add_repairs(1, 18, "2026-06-01")
    ok(put_terms(1, deadline: "2027-03-01", delivery_on: "2027-01-08", pack_size: 5))
    scene()
  })
}

// It's 2027-01-09. A hundred phones had that many repairs in their first year, and retire on
// 2027-12-31. There's no last order yet.
pub fn with_hundred_phones(repairs: Int, scene: fn()) {
  with_one_part("2027-01-09", () => {
    add_phones(1, 100, since: "2026-01-10", until: "2027-12-31")
    add_repairs(1, repairs, "2026-06-01")
    scene()
  })
}

// ## More rows than are worth a request each

pub fn add_phones(model_id: Int, count: Int, since: Str, until: Str) {
  write_directly("""
    insert into handset (model_id, serial, in_service_on, planned_retirement)
    select {model_id}, 'S' || (n + (select count(*) from handset)), {on(since)}, {on(until)}
    from generate_series(1, {count}::int) n
    """)
}

// They're all of the first phone of the part's model.
pub fn add_repairs(part_id: Int, count: Int, day: Str) {
  write_directly("""
    insert into repair (handset_id, part_id, fitted_on)
    select (select min(id) from handset where model_id = part.model_id), part.id, {on(day)}
    from part, generate_series(1, {count}::int) where part.id = {part_id}
    """)
}
