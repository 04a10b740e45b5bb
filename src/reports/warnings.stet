// Which of a model's parts will run short, and which are more likely to than their limits allow.
import json { Json }
import time { YearMonth }
import ../bridge
import ../cautions { Caution }
import ../chances { Chance, Chances }
import ../early_retirement { Retirement }
import ../forecast
import ../meaning { has_unique_ids, month_of }
import ../projection { project }
import ../records { Fleet, PartRecords }
import ./stock_projection { PartCount, first_shortage, in_parts, is_first_shortage }

pub data Warning is Json {
  part_id: Int,
  part: Text,
  first_shortage: YearMonth,
  shortage: PartCount,
  unavoidable_shortage: PartCount,  // In this month, or one that begins before the order arrives.
  can_still_order: Bool,
  retirements: List<Retirement>,
}

// `from` is the first month whose chance is above the part's limit.
pub data Alert is Json { part_id: Int, part: Text, run_out_percent: Chance, from: YearMonth }

pub data Warnings is Json { warnings: List<Warning>, at_risk: List<Alert>, cautions: List<Caution> }

// A part that isn't warned of still has its cautions, since silence is advice too.
pub fn Warnings.new(fleet: Fleet, parts: [PartRecords]) -> Warnings {
  // Rule 8: it has each caution that applies, and no other.
  claim every caution: Caution {
    result.cautions.has(caution)
      == (caution.is_true_of_plan(fleet)
        or any known in parts { caution.is_true_of_warnings(fleet.today, known) })
  }

  // It's never an all-clear while a part's warning is held back, or its open order is overdue.
  claim every known in parts {
    if known.awaited() is some(order)
        and (not known.has_settled_order(fleet.today)
          or order.delivery_on < fleet.today <= order.deadline) {
      not result.cautions.is_empty()
    }
  }

  Warnings {
    warnings: parts.filter_map(known => warning(fleet, known)),
    at_risk: parts.filter_map(known => alert(fleet, known)),
    cautions: cautions.about_plan(fleet)
      + parts.flat_map(known => cautions.about_warnings(fleet.today, known)),
  }
}

// Until the last order is settled, a shortage calls for a purchase and not for a warning.
fn warning(fleet: Fleet, known: PartRecords) -> Warning? {
  spec situation = known.situation(fleet, known.rates(fleet))
  spec awaited = known.packs_awaited()

  // Rule 7: once the order is settled, a coming shortage is warned of, with its month and amounts.
  claim (result is not none)
    == (known.has_settled_order(fleet.today) and not situation.is_enough(awaited))
  claim if result is some(warned) {
    warned.part_id == known.part.id.value
      and is_first_shortage(warned.first_shortage, situation, awaited)
  }

  claim if result is some(warned) {
    warned.unavoidable_shortage.units
        == situation.shortage_before(awaited, situation.first_avoidable(awaited))
      and warned.shortage.units == situation.shortage_before(awaited, forecast.no_expiry)
  }

  // Following it ends the shortage, and it names no phone if none of that can be avoided.
  claim if result is some(warned) and has_unique_ids(situation.facts.phones) {
    situation.is_mended_by(awaited, warned.retirements)
  }

  claim if result is some(warned) {
    warned.retirements.is_empty() or situation.needs_mending(awaited)
  }

  order = try known.order
  if not order.is_settled(fleet.today) { return none }

  ahead = known.forecast(fleet)
  packs = known.packs_on_order()
  outlook = ahead.outlook()
  proof bridge.figures_agree(outlook, situation, packs)
  balances = project(outlook, packs)
  proof bridge.totals_agree(balances, situation, packs, situation.first_avoidable(packs))
  proof bridge.totals_agree(balances, situation, packs, forecast.no_expiry)
  too_soon = balances.first_items(early_retirement.first_month_to_mend(ahead.offer, packs))
  Warning {
    part_id: known.part.id.value,
    part: known.part.name(),
    first_shortage: try first_shortage(ahead, balances),
    shortage: in_parts(balances.sum(month => month.shortage)),
    unavoidable_shortage: in_parts(too_soon.sum(month => month.shortage)),
    can_still_order: order.is_open(fleet.today),
    retirements: early_retirement.choose(ahead, packs),
  }
}

fn alert(fleet: Fleet, known: PartRecords) -> Alert? {
  spec max_risk = known.part.details.value.assumptions.max_risk_percent
  spec awaited = known.packs_awaited()
  spec true_odds = Chances(known.forecast(fleet))
  spec last = known.forecast(fleet).months.size - 1
  spec is_watched = known.has_settled_order(fleet.today) and known.repairs_counted() > 0

  // It takes a settled order, some history and a limit.
  claim if not is_watched or max_risk is none { result is none }

  // Then there's one just when the risk route's chance is above the limit, from the month named.
  claim if is_watched and max_risk is some(most) {
    tenths = true_odds.tenths_run_out(last, awaited)
    (result is not none) == (tenths > 10 * most)
      and if result is some(entry) {
        first = month_of(fleet.today, entry.from.first_day())
        entry.part_id == known.part.id.value
          and entry.run_out_percent.units == tenths
          and first <= last
          and true_odds.is_first_month_above(first, most, awaited)
      }
  }

  limit = try known.part.assumptions().max_risk_percent
  order = try known.order
  if not order.is_settled(fleet.today) or not known.has_history() { return none }

  ahead = known.forecast(fleet)
  odds = Chances(ahead)
  (packs, last_month) = (known.packs_on_order(), ahead.months.size - 1)
  first_above = try odds.first_month_above(limit, packs, last_month)
  Alert {
    part_id: known.part.id.value,
    part: known.part.name(),
    run_out_percent: odds.run_out_by(last_month, packs),
    from: ahead.months[first_above],
  }
}
