// A part's demand and stock in each month ahead, with average luck.
import json { Json }
import time { Date, YearMonth }
import ../assumptions { Assumptions }
import ../bridge
import ../cautions { Caution, is_candid }
import ../forecast { Forecast }
import ../meaning { Facts, Situation, calendar_month, month_of }
import ../projection { Amount, Balance, project }
import ../records { Fleet, PartRecords }
import ./refusals

pub type PartCount = Decimal(3)

pub fn in_parts(amount: Amount) -> PartCount { PartCount.units(amount) }

expect in_parts(projection.one_part) == 1

pub data MonthLine {
  month: YearMonth,
  in_service: Int,
  retiring: Int,
  demand: PartCount,
  arrived: PartCount,
  expired: PartCount,
  used: PartCount,
  shortage: PartCount,
  left: PartCount,
}

pub data Projection is Json {
  as_of: Date,
  assumptions: Assumptions,
  packs: Int,
  cautions: List<Caution>,
  months: List<MonthLine>,
}

// Projects with the packs that are on order, or with `trial_packs` in their place.
pub fn Projection.new(fleet: Fleet, known: PartRecords, trial_packs: Size?) -> Projection {
  spec situation = known.situation(fleet, known.rates(fleet))
  claim fails == (trial_packs is not none and known.awaited() is none)
  claim if succeeds {
    result.packs == (trial_packs else known.packs_awaited()) and shows(result, situation)
  }

  claim if succeeds { is_candid(result.cautions, fleet, known, result.packs) }

  packs = refusals.packs_to_count(known, trial_packs)
  ahead = known.forecast(fleet)
  outlook = ahead.outlook()
  proof bridge.figures_agree(outlook, situation, packs)
  tabulate(ahead, packs, project(outlook, packs), cautions.about_figures(fleet, known, packs))
}

pub fn tabulate(
  ahead: Forecast,
  packs: Int,
  balances: [Balance],
  take noted: List<Caution>,
) -> Projection {
  claim result.as_of == ahead.today
    and result.assumptions == ahead.assumptions
    and result.packs == packs
    and result.cautions == noted
  claim result.months.size == balances.size
  claim every month in 0..balances.size {
    is_line_of(result.months[month], ahead.facts(), month, balances[month])
  }

  var months = List<MonthLine>()
  for number, balance in balances {
    invariant months.size == number

    months.push(MonthLine {
      month: ahead.months[number],
      in_service: ahead.fleet[number].in_service,
      retiring: ahead.fleet[number].retiring,
      demand: in_parts(ahead.demand(number)),
      arrived: in_parts(balance.arrived),
      expired: in_parts(balance.expired),
      used: in_parts(balance.used),
      shortage: in_parts(balance.shortage),
      left: in_parts(balance.available - balance.used),
    })
  }

  Projection { as_of: ahead.today, assumptions: ahead.assumptions, packs, cautions: noted, months }
}

pub fn first_shortage(ahead: Forecast, balances: [Balance]) -> YearMonth? {
  claim (result is none) == balances.all(month => month.shortage == 0)
  claim if result is some(named) {
    first = month_of(ahead.today, named.first_day())
    0 <= first < balances.size
      and balances[first].shortage > 0
      and every month in 0..first { balances[month].shortage == 0 }
  }

  ahead.months[try balances.find_where(month => month.shortage > 0)]
}

// ## What the claims mean

// Every figure is the one that the records call for, and the months end with the last retirement.
pub spec fn shows(shown: Projection, situation: Situation) -> Bool {
  (facts, packs, end) = (situation.facts, shown.packs, shown.months.size)
  shown.as_of == facts.today
    and shown.assumptions == facts.assumptions
    and facts.is_over_by(end)
    and (end == 1 or not facts.is_over_by(end - 1))
    and every month, line in shown.months {
      is_fleet_of(line, facts, month)
        and line.arrived.units == situation.arrived(packs, month)
        and line.expired.units == situation.expired(packs, month)
        and line.shortage.units == situation.shortage(packs, month)
        and line.used.units == facts.demand(month) - situation.shortage(packs, month)
        and line.left.units == situation.available(packs, month) - line.used.units
    }
}

spec fn is_fleet_of(line: MonthLine, facts: Facts, month: Int) -> Bool {
  calendar_month(facts.today, month) == line.month
    and line.in_service == facts.in_service(month)
    and line.retiring == facts.retiring(month)
    and line.demand.units == facts.demand(month)
}

spec fn is_line_of(line: MonthLine, facts: Facts, month: Int, balance: Balance) -> Bool {
  is_fleet_of(line, facts, month)
    and line.arrived.units == balance.arrived
    and line.expired.units == balance.expired
    and line.shortage.units == balance.shortage
    and line.used.units == balance.used
    and line.left.units == balance.available - balance.used
}

pub spec fn is_first_shortage(named: YearMonth?, situation: Situation, packs: Int) -> Bool {
  calendar = named else return situation.is_enough(packs)
  first = month_of(situation.facts.today, calendar.first_day())
  first >= 0
    and situation.shortage(packs, first) > 0
    and every month in 0..first { situation.shortage(packs, month) == 0 }
}
