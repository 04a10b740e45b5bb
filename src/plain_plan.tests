// A slow, plain model of the planning routes, written from README.md and NOTES.md. It goes by
// dates, a day at a time, and calls none of the service's code.
import json { Json }
import random { Rng }
import time { Date, YearMonth }
import ./samples { months_after, next_day }

pub data Phone is Json { id: Int, model_id: Int, since: Date, planned: Date, retired_on: Date? }
pub data Repair { phone: Phone, day: Date }

// An amount is in thousandths of a part, and a rate is in millionths.
pub data Pile { amount: Int, use_by: Date? }

pub data Order { deadline: Date, delivery_on: Date, pack_size: Int, packs: Int?, has_come: Bool }

pub data Part {
  id: Int,
  model_id: Int,
  history_from: Date?,
  shelf_life: Int?,
  salvage_life: Int?,
  salvage_percent: Int,
  margin_percent: Int,
  max_risk_percent: Int?,
  repairs: List<Repair> = [],
  stock: List<Pile> = [],
  order: Order? = none,
}

pub data Company { today: Date, phones: List<Phone>, parts: List<Part> = [] }

pub fn aged(day: Date, life: Int?) -> Date? { months_after(day, try life) }

pub fn Part.aged_as_salvage(self, day: Date) -> Date? { aged(day, @salvage_life else @shelf_life) }

fn Part.was_watched(self, day: Date) -> Bool { day >= (@history_from else day) }

pub fn Part.has_history(self) -> Bool { @repairs.any(repair => @was_watched(repair.day)) }

pub fn Part.is_to_come(self) -> Bool { @order is some(order) and not order.has_come }

fn Part.is_open(self, today: Date) -> Bool {
  @order is some(order) and not order.has_come and today <= order.deadline
}

pub fn Part.packs_to_come(self) -> Int {
  if @order is some(order) and not order.has_come { order.packs else 0 } else { 0 }
}

pub data Year { days: Int = 0, repairs: Int = 0, rate: Int = 0 }

fn Year.topped_up(self, days: Int, rate: Int) -> Int {
  top_up = max(days - @days, 0)
  (@repairs * 365_000_000 + rate * top_up).ceil_div(@days + top_up)
}

pub fn Company.years_of_age(self, part: Part) -> List<Year> {
  var years: List<Year> = [Year {}], seen = Set<(Int, Int)>()
  for phone in @phones.filter(phone => phone.model_id == part.model_id) {
    for age, day in phone.since.through(phone.retired_on else @today) {
      if not part.was_watched(day) { continue }
      years.grow_to(age / 365 + 1, Year {})
      years[age / 365].days += 1
      seen.add((phone.id, age / 365))
    }
  }

  for repair in part.repairs.filter(repair => part.was_watched(repair.day)) {
    years[time.days_between(repair.phone.since, repair.day) / 365].repairs += 1
  }

  (days, repairs) = (years.sum(year => year.days), years.sum(year => year.repairs))
  var before = if days == 0 { 0 } else { (repairs * 365_000_000).ceil_div(days) }
  for age, edit year in years {
    handsets = seen.count(((_, seen_at)) => seen_at == age)
    days_for_ten = if before == 0 { 0 } else { (10 * 365_000_000).ceil_div(before) }
    days_for_a_fall = max(max(30 * 365, days_for_ten), 180 * handsets)
    lowest = min(before, year.topped_up(days_for_a_fall, before))
    year.rate = max(year.topped_up(30 * 365, before), lowest)
    before = year.rate
  }

  years
}

// `before_order` is the part of the demand that falls before the order is due.
pub data Need { month: YearMonth, in_service: Int, retiring: Int, demand: Int, before_order: Int }

// The first day on which the order can be counted on.
pub fn Order.due(self, today: Date) -> Date {
  if @delivery_on < today { next_day(today.year_month().last_day()) } else { @delivery_on }
}

fn Company.is_waiting(self, part: Part, day: Date) -> Bool {
  part.order is some(order) and not order.has_come and day < order.due(@today)
}

fn Part.demand_for(self, rates: Int) -> Int {
  (rates * (100 + @margin_percent)).ceil_div(100 * 365 * 1000)
}

fn Company.in_service(self, part: Part) -> List<Phone> {
  @phones
    .filter(phone => phone.model_id == part.model_id and phone.retired_on is none)
    .map(phone => Phone {
      ..phone,
      planned: if phone.planned < @today { @today.year_month().last_day() } else { phone.planned },
    })
}

pub fn Company.needs(self, part: Part) -> List<Need> {
  (years, phones) = (@years_of_age(part), @in_service(part))
  last_day = phones.map(phone => phone.planned).max() else @today
  @today.year_month().through(last_day.year_month()).map(month => {
    var rates = 0, rates_before_order = 0
    for day in month.first_day().through(month.last_day()) {
      for phone in phones {
        if not (@today <= day <= phone.planned) { continue }
        rates += years[min(time.days_between(phone.since, day) / 365, years.size - 1)].rate
      }

      if @is_waiting(part, day) { rates_before_order = rates }
    }

    Need {
      month,
      in_service: phones.count(phone => phone.planned >= month.first_day()),
      retiring: phones.count(phone => phone.planned.year_month() == month),
      demand: part.demand_for(rates),
      before_order: part.demand_for(rates_before_order),
    }
  })
}

pub data Line {
  month: YearMonth,
  in_service: Int,
  retiring: Int,
  demand: Int,
  arrived: Int,
  expired: Int,
  used: Int,
  shortage: Int,
  left: Int,
}

// Throws out what won't be good on `last_day`, and takes the repairs' spares from the rest.
fn repair_from(edit shelf: List<Pile>, edit line: Line, demand: Int, last_day: Date) {
  line.expired += shelf.sum(pile => if (pile.use_by else last_day) < last_day {
    pile.amount
  } else {
    0
  })

  shelf.retain(pile => (pile.use_by else last_day) >= last_day)
  shelf.sort_by(pile => (pile.use_by is none, pile.use_by else last_day))
  var shortage = demand
  for edit pile in shelf {
    taken = min(pile.amount, shortage)
    pile.amount -= taken
    shortage -= taken
  }

  line.used += demand - shortage
  line.shortage += shortage
  line.left = shelf.sum(pile => pile.amount)
}

pub fn Company.project(self, part: Part, needs: [Need], packs: Int) -> List<Line> {
  var shelf = List<Pile>(), lines = List<Line>(), arrivals = copy part.stock
  for need in needs {
    Need { month, in_service, retiring, demand, before_order } = need
    arrived = arrivals.sum(pile => pile.amount)
    var line = Line {
      month,
      in_service,
      retiring,
      demand,
      arrived,
      expired: 0,
      used: 0,
      shortage: 0,
      left: 0,
    }

    shelf.extend(arrivals)
    repair_from(edit shelf, edit line, before_order, month.last_day())
    if part.order is some(order) and order.due(@today).year_month() == month {
      ordered = 1000 * packs * order.pack_size
      shelf.push(Pile { amount: ordered, use_by: aged(order.delivery_on, part.shelf_life) })
      line.arrived += ordered
    }

    repair_from(edit shelf, edit line, demand - before_order, month.last_day())
    lines.push(line)

    amount = 10 * retiring * part.salvage_percent
    arrivals = [Pile { amount, use_by: part.aged_as_salvage(month.first_day()) }]
  }

  lines
}

// Tries every number of packs, up to one that's more than all of the demand.
pub fn Company.fewest_packs(self, part: Part, needs: [Need]) -> Int {
  shortages = List.filled_by(needs.sum(need => need.demand) / 1000 + 2, packs => {
    @project(part, needs, packs).sum(line => line.shortage)
  })

  shortages.find_min_by(shortage => shortage) else panic("some number was tried")
}

// ## Chances

// The failures to expect on those days, for each year of age.
fn Company.failures_by_age(self, part: Part, years: [Year], days: [Date]) -> List<F64> {
  var failures = List.filled(years.size, 0.0)
  for phone in @in_service(part) {
    for day in days {
      if not (@today <= day <= phone.planned) { continue }
      age = min(time.days_between(phone.since, day) / 365, years.size - 1)
      failures[age] += F64(years[age].rate * (100 + part.margin_percent)) / 36_500_000_000.0
    }
  }

  failures
}

// The time until the next of some events that come at random, at one per unit of time.
fn wait_for_one(edit rng: Rng) -> F64 { -(1.0 - rng.float()).ln() }

fn draw_failures(edit rng: Rng, factors: [F64], expected: [F64]) -> Int {
  span = List.filled_by(factors.size, age => factors[age] * expected[age]).sum()
  var count = 0, elapsed = wait_for_one(edit rng)
  while elapsed < span {
    count += 1
    elapsed += wait_for_one(edit rng)
  }

  count
}

// The time until the nth such event is gamma-distributed, with shape n.
fn factor_for(edit rng: Rng, year: Year, all_repairs: Int) -> F64 {
  shape = max(year.repairs, if all_repairs < 10 { all_repairs } else { 10 })
  List.filled_by(shape, _ => wait_for_one(edit rng)).sum() / F64(shape)
}

// Each is a number of futures.
pub data Tally { run_out_by: List<Int>, too_few: Int = 0 }

pub fn Company.try_futures(self, edit rng: Rng, part: Part, packs: Int, futures: Int) -> Tally {
  (years, needs) = (@years_of_age(part), @needs(part))
  months = needs.map(need => need.month.first_day().through(need.month.last_day()))
  before =
    months.map(days => @failures_by_age(part, years, days.filter(day => @is_waiting(part, day))))
  after = months.map(
    days => @failures_by_age(part, years, days.filter(day => not @is_waiting(part, day)))
  )

  // In a future, `retiring` counts only the phones that yield a part.
  lucky_part = Part { ..part, salvage_percent: 100 }
  var tally = Tally { run_out_by: List.filled(needs.size, 0) }
  for _ in 0..futures {
    var factors = years.map(year => factor_for(edit rng, year, years.sum(each => each.repairs)))
    for age in 1..years.size {
      if years[age].repairs == 0 { factors[age] = factors[age - 1] }
    }

    var future = copy needs
    for month, edit need in future {
      need.before_order = 1000 * draw_failures(edit rng, factors, before[month])
      need.demand = need.before_order + 1000 * draw_failures(edit rng, factors, after[month])
      need.retiring = List
        .filled_by(need.retiring, _ => rng.below(100))
        .count(roll => roll < part.salvage_percent)
    }

    lines = @project(lucky_part, future, packs)
    first_short = lines.find_where(line => line.shortage > 0) else continue
    for month in first_short..lines.size { tally.run_out_by[month] += 1 }
    if not part.is_to_come() { continue }

    with_more = @project(lucky_part, future, packs + 1_000_000)
    if with_more.sum(line => line.used) > lines.sum(line => line.used) { tally.too_few += 1 }
  }

  tally
}

// ## Cautions

pub data Caution is Json {
  code: Text,
  handsets: Int? = none,
  part_id: Int? = none,
  deadline: Date? = none,
}

pub fn Company.overdue_phones(self, model_id: Int) -> List<Phone> {
  @phones.filter(phone => {
    phone.model_id == model_id and phone.retired_on is none and phone.planned < @today
  })
}

// Each part comes with the undelivered packs that its figures count.
pub fn Company.cautions(self, model_id: Int, parts: [(Part, Int)]) -> List<Caution> {
  var cautions = List<Caution>()
  handsets = @overdue_phones(model_id).size
  if handsets > 0 { cautions.push(Caution { code: "plan_overdue", handsets }) }
  for (part, packs) in parts {
    is_late = part.order is some(order) and order.delivery_on < @today
    if is_late and (packs >= 1 or part.is_open(@today)) {
      cautions.push(Caution { code: "order_overdue", part_id: part.id })
    }

    if not part.has_history() {
      cautions.push(Caution { code: "no_history", part_id: part.id })
    }
  }

  cautions
}

pub fn Company.cautions_with_warnings(self, model_id: Int) -> List<Caution> {
  var cautions = List<Caution>()
  parts = @parts.filter(part => part.model_id == model_id and part.order is not none)
  for part in parts {
    if part.order is some(order) and order.packs is none and part.is_open(@today) {
      cautions.push(Caution { code: "order_undecided", part_id: part.id, deadline: order.deadline })
    }
  }

  others = @cautions(model_id, parts.map(part => (part, part.packs_to_come())))
  (others + cautions).sorted_by(caution => caution.part_id else 0)
}
