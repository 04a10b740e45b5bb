// Makes up a company's records from a seed, and enters them in a service that has the test catalog.
import json { Json }
import random { Rng }
import time { Date }
import ./plain_plan { Company, Order, Part, Phone, Pile, Repair, aged }
import ./requests { change_part, fit, order_packs, put_terms, salvage_from }
import ./samples { days_after, on }
import ./scene { added, manager, ok, set_today, write_directly }

// Half of the days are at the start or the end of a month, where the rounding is decided.
fn day_between(edit rng: Rng, first: Date, last: Date) -> Date {
  day = days_after(first, rng.below(time.days_between(first, last) + 1))
  month = day.year_month()
  edges = [month.first_day(), month.last_day(), days_after(month.last_day(), -1)]
  max(first, min(last, edges.get(rng.below(6)) else day))
}

fn day_near(edit rng: Rng, day: Date, before: Int, after: Int) -> Date {
  day_between(edit rng, days_after(day, -before), days_after(day, after))
}

fn one_of<T: Copy>(edit rng: Rng, choices: [T]) -> T { choices[rng.below(choices.size)] }

fn new_phone(edit rng: Rng, id: Int, today: Date) -> Phone {
  since = day_near(edit rng, today, 1000, 0)
  Phone {
    id,
    model_id: if rng.below(6) == 0 { 2 } else { 1 },
    since,
    planned: max(since, day_near(edit rng, today, 50, 450)),
    retired_on: if rng.below(4) == 0 { day_between(edit rng, since, today) } else { none },
  }
}

fn enter_phones(phones: [Phone]) {
  write_directly("""
    insert into handset (model_id, serial, in_service_on, planned_retirement, retired_on)
    select model_id, 'S' || id, since, planned, retired_on
    from json_to_recordset({json.encode(phones)}::text::json)
      as phone (id int, model_id int, since date, planned date, retired_on date)
    order by id
    """)
}

data Assumptions {
  shelf_life_months: Int?,
  salvage_life_months: Int?,
  salvage_percent: Int,
  margin_percent: Int,
  max_risk_percent: Int?,
}

Assumptions is Json { writes_null = true }

data Details { history_from: Date?, assumptions: Assumptions }
Details is Json { writes_null = true }

fn make_up_part(edit rng: Rng, id: Int, model_id: Int, today: Date) -> Part {
  lives: List<Int?> = [none, none, 1, 2, 6, 12, 24]
  limits: List<Int?> = [none, 1, 5, 20, 50]
  part = Part {
    id,
    model_id,
    history_from: if rng.below(3) == 0 { day_near(edit rng, today, 700, 0) } else { none },
    shelf_life: one_of(edit rng, lives),
    salvage_life: one_of(edit rng, lives),
    salvage_percent: one_of(edit rng, [0, 7, 33, 100]),
    margin_percent: one_of(edit rng, [0, 15, 250]),
    max_risk_percent: one_of(edit rng, limits),
  }

  assumptions = Assumptions {
    shelf_life_months: part.shelf_life,
    salvage_life_months: part.salvage_life,
    salvage_percent: part.salvage_percent,
    margin_percent: part.margin_percent,
    max_risk_percent: part.max_risk_percent,
  }

  details = Details { history_from: part.history_from, assumptions }
  ok(change_part(id, json.encode(details)))
  part
}

// One part in four seldom fails, so that a fall in its rate may be only luck.
fn add_history(edit rng: Rng, edit part: Part, phones: [Phone], today: Date) {
  is_sturdy = rng.below(4) == 0
  for phone in phones {
    if is_sturdy and rng.below(8) > 0 { continue }
    for _ in 0..rng.below(4) {
      day = day_between(edit rng, phone.since, phone.retired_on else today)
      part.repairs.push(Repair { phone, day })
    }
  }

  (ids, days) =
    (part.repairs.map(repair => repair.phone.id), part.repairs.map(repair => repair.day))
  write_directly("""
    insert into repair (handset_id, part_id, fitted_on)
    select id, {part.id}, day from unnest({ids}::bigint[], {days}::date[]) as made (id, day)
    """)
}

data NewLot is Json { quantity: Int, received_on: Date, use_by: Date? }

// One spare of the lot is fitted today, if it's good and there's a phone to take it.
fn receive(edit rng: Rng, edit part: Part, route: Str, phones: [Phone], today: Date) {
  new = NewLot {
    quantity: 1 + rng.below(phones.size / 2 + 2),
    received_on: day_near(edit rng, today, 200, 0),
    use_by: if rng.below(2) == 0 { day_near(edit rng, today, 30, 300) } else { none },
  }

  lot_id = manager().post("/parts/{part.id}/{route}", json.encode(new)).int_at("id")
  var pile = Pile {
    amount: 1000 * new.quantity,
    use_by: new.use_by else aged(new.received_on, part.shelf_life),
  }

  taker = phones.first_where(phone => phone.retired_on is none)
  if taker is some(phone) and today <= (pile.use_by else today) and rng.below(2) == 0 {
    added(fit(phone.id, part.id, lot_id, "{today}"))
    part.repairs.push(Repair { phone, day: today })
    pile.amount -= 1000
  }

  part.stock.push(pile)
}

fn add_stock(edit rng: Rng, edit part: Part, phones: [Phone], today: Date) {
  for _ in 0..rng.below(4) { receive(edit rng, edit part, "lots", phones, today) }
  for phone in phones.first_items(8) {
    if phone.retired_on is some(day) and rng.below(2) == 0 {
      added(salvage_from(phone.id, part.id, "{today}"))
      part.stock.push(Pile { amount: 1000, use_by: part.aged_as_salvage(day) })
    }
  }
}

fn add_order(edit rng: Rng, edit part: Part, phones: [Phone], today: Date) {
  deadline = days_after(today, one_of(edit rng, [-1, 0, 0, 20]))
  delivery_on = if rng.below(4) == 0 { today } else { day_near(edit rng, today, 40, 100) }
  pack_size = one_of(edit rng, [1, 3, 10])
  ok(put_terms(part.id, "{deadline}", "{delivery_on}", pack_size))

  packs: Int? = if rng.below(4) == 0 { none } else { rng.below(4) }
  if packs is some(count) {
    ok(order_packs(part.id, count, ordered_on: "{min(deadline, today)}"))
  }

  has_come = (packs else 0) > 0 and rng.below(4) == 0
  if has_come {
    receive(edit rng, edit part, "last-order/delivery", phones, today)
  }

  part.order = Order { deadline, delivery_on, pack_size, packs, has_come }
}

// The largest fleet has enough history for its first year's rate to stand by itself.
pub fn enter_company(seed: u32) -> Company {
  var rng = random.new(seed)
  today = day_between(edit rng, on("2027-03-01"), on("2028-03-31"))
  set_today(today)
  size = one_of(edit rng, [1, 4, 12, 25, 60])
  var company = Company {
    today,
    phones: List.filled_by(size, at => new_phone(edit rng, at + 1, today)),
  }

  enter_phones(company.phones)
  for (id, model_id) in [(1, 1), (2, 1), (3, 2)] {
    phones = company.phones.filter(phone => phone.model_id == model_id)
    var part = make_up_part(edit rng, id, model_id, today)
    add_history(edit rng, edit part, phones, today)
    add_stock(edit rng, edit part, phones, today)
    if rng.below(10) > 0 { add_order(edit rng, edit part, phones, today) }
    company.parts.push(part)
  }

  company
}
