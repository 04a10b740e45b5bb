// What the planning routes reply with. Each is worked out afresh from the records.
import error
import json { Json }
import time { Date, YearMonth }
import ./assumptions { Assumptions }
import ./bridge
import ./cautions { Caution }
import ./chances { Chance, Chances }
import ./early_retirement { Retirement }
import ./forecast { Forecast }
import ./meaning { Facts, Situation, calendar_month, has_unique_ids, month_of }
import ./projection { Amount, Balance, project }
import ./records { Fleet, History, PartRecords }
import ./sizing
import ./wear { Rate }

pub data YearOfAge {
  age_years: Int,
  handset_days: Int,
  repairs: Int,
  repairs_per_handset_year: Rate,
}

pub data FailureRates is Json { as_of: Date, rates: List<YearOfAge> }

pub fn failure_rates(fleet: Fleet, history: History) -> FailureRates {
  var rates = List<YearOfAge>()
  for age_years, year in history.rates(fleet).years {
    wear.Year { handset_days, repairs, rate, .. } = year
    rates.push(YearOfAge { age_years, handset_days, repairs, repairs_per_handset_year: rate })
  }

  FailureRates { as_of: fleet.today, rates }
}

pub type PartCount = Decimal(3)

fn in_parts(amount: Amount) -> PartCount { PartCount.units(amount) }

expect in_parts(projection.one_part) == 1

pub data MonthLine {
  month: YearMonth,
  in_service: Int,
  retiring: Int,
  demand: PartCount,
  arrived: PartCount,
  expired: PartCount,
  used: PartCount,
  shortage: PartCount,
  left: PartCount,
}

pub data Projection is Json {
  as_of: Date,
  assumptions: Assumptions,
  packs: Int,
  cautions: List<Caution>,
  months: List<MonthLine>,
}

// Projects with the packs that are on order, or with `trial_packs` in their place.
pub fn stock_projection(fleet: Fleet, known: PartRecords, trial_packs: Size?) -> Projection {
  spec situation = known.situation(fleet, known.rates(fleet))
  claim fails == (trial_packs is not none and known.awaited() is none)
  claim if succeeds {
    result.packs == (trial_packs else known.packs_awaited()) and shows(result, situation)
  }

  claim if succeeds { is_candid(result.cautions, fleet, known, result.packs) }

  packs = packs_to_count(known, trial_packs)
  ahead = known.forecast(fleet)
  outlook = ahead.outlook()
  proof bridge.figures_agree(outlook, situation, packs)
  tabulate(ahead, packs, project(outlook, packs), cautions_for(fleet, known, packs))
}

fn packs_to_count(known: PartRecords, trial_packs: Size?) -> Size {
  if trial_packs is not none and known.undelivered_order() is none { fail no_offer() }
  trial_packs else known.packs_on_order()
}

// "Buy none" or "no risk" would be the worst answer to give someone who has yet to enter it.
fn check_history(known: PartRecords) {
  if not known.has_history() {
    fail error.conflict("No repair of this part has been recorded.", code: "no_history")
  }
}

fn no_offer() -> error.Error {
  error.conflict("The part has no last order to come.", code: "no_offer")
}

fn cautions_for(fleet: Fleet, known: PartRecords, packs: Int) -> List<Caution> {
  cautions.about_plan(fleet) + cautions.about_part(fleet.today, known, packs)
}

fn tabulate(
  ahead: Forecast,
  packs: Int,
  balances: [Balance],
  take noted: List<Caution>,
) -> Projection {
  claim result.as_of == ahead.today
    and result.assumptions == ahead.assumptions
    and result.packs == packs
    and result.cautions == noted
  claim result.months.size == balances.size
  claim every month in 0..balances.size {
    is_line_of(result.months[month], ahead.facts(), month, balances[month])
  }

  var months = List<MonthLine>()
  for number, balance in balances {
    invariant months.size == number

    months.push(MonthLine {
      month: ahead.months[number],
      in_service: ahead.fleet[number].in_service,
      retiring: ahead.fleet[number].retiring,
      demand: in_parts(ahead.demand(number)),
      arrived: in_parts(balance.arrived),
      expired: in_parts(balance.expired),
      used: in_parts(balance.used),
      shortage: in_parts(balance.shortage),
      left: in_parts(balance.available - balance.used),
    })
  }

  Projection { as_of: ahead.today, assumptions: ahead.assumptions, packs, cautions: noted, months }
}

pub data MonthRisk { month: YearMonth, run_out_percent: Chance }

pub data Risk {
  as_of: Date,
  packs: Int,
  cautions: List<Caution>,
  run_out_percent: Chance,
  too_few_percent: Chance?,  // None if no order is to come.
  months: List<MonthRisk>,
}

pub Risk is Json { writes_null = true }

// The chances with the packs that are on order, or with `trial_packs` in their place.
pub fn stock_risk(fleet: Fleet, known: PartRecords, trial_packs: Size?) -> Risk {
  claim fails
    == ((trial_packs is not none and known.awaited() is none) or known.repairs_counted() == 0)
  claim if succeeds {
    result.packs == (trial_packs else known.packs_awaited())
      and shows_risk(result, fleet, known, Chances(known.forecast(fleet)))
      and result.months.size == known.forecast(fleet).months.size
  }

  packs = packs_to_count(known, trial_packs)
  check_history(known)

  ahead = known.forecast(fleet)
  assess(fleet, known, ahead, Chances(ahead), packs)
}

fn assess(fleet: Fleet, known: PartRecords, ahead: Forecast, odds: Chances, packs: Int) -> Risk {
  proved require ahead.today == fleet.today
  claim result.packs == packs and shows_risk(result, fleet, known, odds)
  claim result.months.size == ahead.months.size

  months = List.filled_by(ahead.months.size, number => MonthRisk {
    month: ahead.months[number],
    run_out_percent: odds.run_out_by(number, packs),
  })

  Risk {
    as_of: ahead.today,
    packs,
    cautions: cautions_for(fleet, known, packs),
    run_out_percent: months[months.size - 1].run_out_percent,
    too_few_percent: known.undelivered_order().map(_ => odds.too_few(packs)),
    months,
  }
}

pub data SafeOrder { packs: Int, quantity: Int, risk: Risk }

// If no number of packs avoids a shortage, `packs` and `quantity` are none. The projection then has
// the fewest packs that do all that buying can.
pub data Recommendation {
  packs: Int?,
  quantity: Int?,
  first_shortage: YearMonth?,
  projection: Projection,
  risk: Risk,              // With the projection's packs.
  safe_order: SafeOrder?,  // None if the part has no limit.
}

pub Recommendation is Json { writes_null = true }

// Sizes the whole order, so it's in place of any packs that are already on order.
pub fn recommendation(fleet: Fleet, known: PartRecords) -> Recommendation {
  spec situation = known.situation(fleet, known.rates(fleet))
  claim succeeds
    == (known.awaited() is some(order) and fleet.today <= order.deadline and known.has_history())
  claim if succeeds { shows(result.projection, situation) }
  claim if succeeds {
    is_candid(result.projection.cautions, fleet, known, result.projection.packs)
  }

  claim if succeeds {
    is_first_shortage(result.first_shortage, situation, result.projection.packs)
  }

  // It's enough whenever any number is, and no smaller number is.
  claim if succeeds and result.packs is some(count) {
    count == result.projection.packs and situation.is_enough(count)
  }

  claim every other: Size {
    if succeeds and situation.is_enough(other) { result.packs is some(count) and count <= other }
  }

  // Even if no number is enough, the projection's does all that buying can, and no pack is wasted.
  claim if succeeds { situation.is_best_buy(result.projection.packs) }
  claim if succeeds and known.order is some(order) {
    if result.packs is some(count) {
      result.quantity == count * order.pack_size
    } else {
      result.quantity is none
    }
  }

  // Advice on what to buy never rests on a past delivery date without a caution, whatever it comes
  // to.
  claim if succeeds and known.order is some(order) and order.delivery_on < fleet.today {
    not result.projection.cautions.is_empty()
  }

  // Its risks are the risk route's, and the safe order is the fewest packs within the limit.
  claim if succeeds {
    result.risk.packs == result.projection.packs
      and shows_risk(result.risk, fleet, known, Chances(known.forecast(fleet)))
  }

  spec max_risk = situation.facts.assumptions.max_risk_percent
  claim if succeeds { (result.safe_order is none) == (max_risk is none) }
  claim if succeeds and result.safe_order is some(advised) and max_risk is some(most) {
    Chances(known.forecast(fleet)).is_safe_order(advised.packs, most, result.projection.packs)
      and advised.risk.packs == advised.packs
      and shows_risk(advised.risk, fleet, known, Chances(known.forecast(fleet)))
      and known.order is some(order)
      and advised.quantity == advised.packs * order.pack_size
  }

  order = known.order else fail no_offer()
  order.check_open(fleet.today)
  check_history(known)

  ahead = known.forecast(fleet)
  outlook = ahead.outlook()
  sized = sizing.size_order(outlook)
  proof bridge.figures_agree(outlook, situation, sized.packs)
  proof bridge.sizes_agree(outlook, situation, sized.packs)
  packs: Int? = if sized.avoids_shortage { sized.packs } else { none }

  odds = Chances(ahead)
  safe_order = ahead.assumptions.max_risk_percent.map(limit => {
    safe = odds.fewest_packs_within(limit, sized.packs)
    SafeOrder {
      packs: safe,
      quantity: safe * order.pack_size,
      risk: assess(fleet, known, ahead, odds, safe),
    }
  })

  Recommendation {
    packs,
    quantity: packs.map(count => count * order.pack_size),
    first_shortage: first_shortage(ahead, sized.balances),
    projection: tabulate(
      ahead,
      sized.packs,
      sized.balances,
      cautions_for(fleet, known, sized.packs),
    ),
    risk: assess(fleet, known, ahead, odds, sized.packs),
    safe_order,
  }
}

fn first_shortage(ahead: Forecast, balances: [Balance]) -> YearMonth? {
  claim (result is none) == balances.all(month => month.shortage == 0)
  claim if result is some(named) {
    first = month_of(ahead.today, named.first_day())
    0 <= first < balances.size
      and balances[first].shortage > 0
      and every month in 0..first { balances[month].shortage == 0 }
  }

  ahead.months[try balances.find_where(month => month.shortage > 0)]
}

pub data Warning is Json {
  part_id: Int,
  part: Text,
  first_shortage: YearMonth,
  shortage: PartCount,
  unavoidable_shortage: PartCount,  // In this month, or one that begins before the order arrives.
  can_still_order: Bool,
  retirements: List<Retirement>,
}

// `from` is the first month whose chance is above the part's limit.
pub data Alert is Json { part_id: Int, part: Text, run_out_percent: Chance, from: YearMonth }

pub data Warnings is Json { warnings: List<Warning>, at_risk: List<Alert>, cautions: List<Caution> }

// A part that isn't warned of still has its cautions, since silence is advice too.
pub fn warnings(fleet: Fleet, parts: [PartRecords]) -> Warnings {
  claim every caution: Caution {
    result.cautions.has(caution)
      == (caution.is_true_of_plan(fleet)
        or any known in parts { caution.is_true_of_warnings(fleet.today, known) })
  }

  // It's never an all-clear while a part's warning is held back, or its open order is overdue.
  claim every known in parts {
    if known.awaited() is some(order)
        and (not is_settled(known, fleet.today)
          or order.delivery_on < fleet.today <= order.deadline) {
      not result.cautions.is_empty()
    }
  }

  Warnings {
    warnings: parts.filter_map(known => warning(fleet, known)),
    at_risk: parts.filter_map(known => alert(fleet, known)),
    cautions: cautions.about_plan(fleet)
      + parts.flat_map(known => cautions.about_warnings(fleet.today, known)),
  }
}

// Until the last order is settled, a shortage calls for a purchase and not for a warning.
fn warning(fleet: Fleet, known: PartRecords) -> Warning? {
  spec situation = known.situation(fleet, known.rates(fleet))
  spec awaited = known.packs_awaited()
  claim (result is not none)
    == (is_settled(known, fleet.today) and not situation.is_enough(awaited))
  claim if result is some(warned) {
    warned.part_id == known.part.id.value
      and is_first_shortage(warned.first_shortage, situation, awaited)
  }

  claim if result is some(warned) {
    warned.unavoidable_shortage.units
        == situation.shortage_before(awaited, situation.first_avoidable(awaited))
      and warned.shortage.units == situation.shortage_before(awaited, forecast.no_expiry)
  }

  // Following it ends the shortage, and it names no phone if none of that can be avoided.
  claim if result is some(warned) and has_unique_ids(situation.facts.phones) {
    situation.is_mended_by(awaited, warned.retirements)
  }

  claim if result is some(warned) {
    warned.retirements.is_empty() or situation.needs_mending(awaited)
  }

  order = try known.order
  if not order.is_settled(fleet.today) { return none }

  ahead = known.forecast(fleet)
  packs = known.packs_on_order()
  outlook = ahead.outlook()
  proof bridge.figures_agree(outlook, situation, packs)
  balances = project(outlook, packs)
  proof bridge.totals_agree(balances, situation, packs, situation.first_avoidable(packs))
  proof bridge.totals_agree(balances, situation, packs, forecast.no_expiry)
  too_soon = balances.first_items(early_retirement.first_month_to_mend(ahead.offer, packs))
  Warning {
    part_id: known.part.id.value,
    part: known.part.name(),
    first_shortage: try first_shortage(ahead, balances),
    shortage: in_parts(balances.sum(month => month.shortage)),
    unavoidable_shortage: in_parts(too_soon.sum(month => month.shortage)),
    can_still_order: order.is_open(fleet.today),
    retirements: early_retirement.choose(ahead, packs),
  }
}

fn alert(fleet: Fleet, known: PartRecords) -> Alert? {
  spec max_risk = known.part.details.value.assumptions.max_risk_percent
  spec awaited = known.packs_awaited()
  spec odds = Chances(known.forecast(fleet))
  spec last = known.forecast(fleet).months.size - 1
  claim (result is not none)
    == (is_settled(known, fleet.today)
      and known.repairs_counted() > 0
      and max_risk is some(most)
      and odds.tenths_run_out(last, awaited) > 10 * most)
  claim if result is some(entry) and max_risk is some(most) {
    first = month_of(fleet.today, entry.from.first_day())
    entry.part_id == known.part.id.value
      and entry.run_out_percent.units == odds.tenths_run_out(last, awaited)
      and 0 <= first <= last
      and odds.tenths_run_out(first, awaited) > 10 * most
      and every month in 0..first { odds.tenths_run_out(month, awaited) <= 10 * most }
  }

  limit = try known.part.assumptions().max_risk_percent
  order = try known.order
  if not order.is_settled(fleet.today) or not known.has_history() { return none }

  ahead = known.forecast(fleet)
  risk = assess(fleet, known, ahead, Chances(ahead), known.packs_on_order())
  if chances.is_within(risk.run_out_percent, limit) { return none }

  first_above = risk.months.first_where(
    month => not chances.is_within(month.run_out_percent, limit)
  ) else panic("the last month is above the limit")
  Alert {
    part_id: known.part.id.value,
    part: known.part.name(),
    run_out_percent: risk.run_out_percent,
    from: first_above.month,
  }
}

// ## What the claims mean

// Every figure is the one that the records call for, and the months end with the last retirement.
spec fn shows(shown: Projection, situation: Situation) -> Bool {
  (facts, packs, end) = (situation.facts, shown.packs, shown.months.size)
  shown.as_of == facts.today
    and shown.assumptions == facts.assumptions
    and facts.is_over_by(end)
    and (end == 1 or not facts.is_over_by(end - 1))
    and every month, line in shown.months {
      is_fleet_of(line, facts, month)
        and line.arrived.units == situation.arrived(packs, month)
        and line.expired.units == situation.expired(packs, month)
        and line.shortage.units == situation.shortage(packs, month)
        and line.used.units == facts.demand(month) - situation.shortage(packs, month)
        and line.left.units == situation.available(packs, month) - line.used.units
    }
}

// It has each caution that applies, and no other.
spec fn is_candid(noted: [Caution], fleet: Fleet, known: PartRecords, packs: Int) -> Bool {
  every caution: Caution {
    noted.has(caution)
      == (caution.is_true_of_plan(fleet) or caution.is_true_of_part(fleet.today, known, packs))
  }
}

// Every chance is the one that `odds` has for the packs shown.
spec fn shows_risk(shown: Risk, fleet: Fleet, known: PartRecords, odds: Chances) -> Bool {
  end = shown.months.size
  shown.as_of == fleet.today
    and is_candid(shown.cautions, fleet, known, shown.packs)
    and end >= 1
    and shown.run_out_percent == shown.months[end - 1].run_out_percent
    and (shown.too_few_percent is none) == (known.awaited() is none)
    and (if shown.too_few_percent is some(chance) {
      chance.units == odds.tenths_too_few(shown.packs)
    })
    and every month, line in shown.months {
      calendar_month(fleet.today, month) == line.month
        and line.run_out_percent.units == odds.tenths_run_out(month, shown.packs)
    }
}

spec fn is_settled(known: PartRecords, today: Date) -> Bool {
  known.order is some(order)
    and (order.packs is not none or order.lot_id is not none or today > order.deadline)
}

spec fn is_fleet_of(line: MonthLine, facts: Facts, month: Int) -> Bool {
  calendar_month(facts.today, month) == line.month
    and line.in_service == facts.in_service(month)
    and line.retiring == facts.retiring(month)
    and line.demand.units == facts.demand(month)
}

spec fn is_line_of(line: MonthLine, facts: Facts, month: Int, balance: Balance) -> Bool {
  is_fleet_of(line, facts, month)
    and line.arrived.units == balance.arrived
    and line.expired.units == balance.expired
    and line.shortage.units == balance.shortage
    and line.used.units == balance.used
    and line.left.units == balance.available - balance.used
}

spec fn is_first_shortage(named: YearMonth?, situation: Situation, packs: Int) -> Bool {
  calendar = named else return situation.is_enough(packs)
  first = month_of(situation.facts.today, calendar.first_day())
  first >= 0
    and situation.shortage(packs, first) > 0
    and every month in 0..first { situation.shortage(packs, month) == 0 }
}
