// How many packs to buy: for average luck, and to keep within the part's limit on risk.
import json { Json }
import time { YearMonth }
import ../bridge
import ../cautions { is_candid }
import ../chances { Chances }
import ../records { Fleet, PartRecords }
import ../sizing
import ./refusals
import ./stock_projection { Projection, first_shortage, is_first_shortage, shows, tabulate }
import ./stock_risk { Risk, assess, shows_risk }

pub data SafeOrder { packs: Int, quantity: Int, risk: Risk }

// If no number of packs avoids a shortage, `packs` and `quantity` are none. The projection then has
// the fewest packs that do all that buying can.
pub data Recommendation {
  packs: Int?,
  quantity: Int?,
  first_shortage: YearMonth?,
  projection: Projection,
  risk: Risk,              // With the projection's packs.
  safe_order: SafeOrder?,  // None if the part has no limit.
}

pub Recommendation is Json { writes_null = true }

// Sizes the whole order, so it's in place of any packs that are already on order.
pub fn Recommendation.new(fleet: Fleet, known: PartRecords) -> Recommendation {
  spec situation = known.situation(fleet, known.rates(fleet))
  claim succeeds
    == (known.awaited() is some(order) and fleet.today <= order.deadline and known.has_history())
  claim if succeeds { shows(result.projection, situation) }
  claim if succeeds {
    is_candid(result.projection.cautions, fleet, known, result.projection.packs)
  }

  claim if succeeds {
    is_first_shortage(result.first_shortage, situation, result.projection.packs)
  }

  // It's enough whenever any number is, and no smaller number is.
  claim if succeeds and result.packs is some(count) {
    count == result.projection.packs and situation.is_enough(count)
  }

  claim every other: Size {
    if succeeds and situation.is_enough(other) { result.packs is some(count) and count <= other }
  }

  // Even if no number is enough, the projection's does all that buying can, and no pack is wasted.
  claim if succeeds { situation.is_best_buy(result.projection.packs) }
  claim if succeeds and known.order is some(order) {
    if result.packs is some(count) {
      result.quantity == count * order.pack_size
    } else {
      result.quantity is none
    }
  }

  // Advice on what to buy never rests on a past delivery date without a caution, whatever it comes
  // to.
  claim if succeeds and known.order is some(order) and order.delivery_on < fleet.today {
    not result.projection.cautions.is_empty()
  }

  // Its risks are the risk route's, and the safe order is the fewest packs within the limit.
  claim if succeeds {
    result.risk.packs == result.projection.packs
      and shows_risk(result.risk, fleet, known, Chances(known.forecast(fleet)))
  }

  spec max_risk = situation.facts.assumptions.max_risk_percent
  claim if succeeds { (result.safe_order is none) == (max_risk is none) }
  claim if succeeds and result.safe_order is some(advised) and max_risk is some(most) {
    Chances(known.forecast(fleet)).is_safe_order(advised.packs, most, result.projection.packs)
      and advised.risk.packs == advised.packs
      and shows_risk(advised.risk, fleet, known, Chances(known.forecast(fleet)))
      and known.order is some(order)
      and advised.quantity == advised.packs * order.pack_size
  }

  order = known.order else fail refusals.no_offer()
  order.check_open(fleet.today)
  refusals.check_history(known)

  ahead = known.forecast(fleet)
  outlook = ahead.outlook()
  sized = sizing.size_order(outlook)
  proof bridge.figures_agree(outlook, situation, sized.packs)
  proof bridge.sizes_agree(outlook, situation, sized.packs)
  packs: Int? = if sized.avoids_shortage { sized.packs } else { none }

  odds = Chances(ahead)
  safe_order = ahead.assumptions.max_risk_percent.map(limit => {
    safe = odds.fewest_packs_within(limit, sized.packs)
    SafeOrder {
      packs: safe,
      quantity: safe * order.pack_size,
      risk: assess(fleet, known, ahead, odds, safe),
    }
  })

  Recommendation {
    packs,
    quantity: packs.map(count => count * order.pack_size),
    first_shortage: first_shortage(ahead, sized.balances),
    projection: tabulate(
      ahead,
      sized.packs,
      sized.balances,
      cautions.about_figures(fleet, known, sized.packs),
    ),
    risk: assess(fleet, known, ahead, odds, sized.packs),
    safe_order,
  }
}
