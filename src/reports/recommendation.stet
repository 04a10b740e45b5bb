// How many packs to buy: for average luck, and to keep within the part's limit on risk.
import json { Json }
import time { YearMonth }
import ../assumptions { RiskLimit }
import ../bridge
import ../cautions { is_candid }
import ../chances { Chances }
import ../meaning { Situation }
import ../records { Fleet, PartRecords }
import ../sizing
import ./refusals
import ./stock_projection { Projection, first_shortage, is_first_shortage, shows, tabulate }
import ./stock_risk { Risk, assess, shows_risk }

pub data SafeOrder { packs: Int, quantity: Int, risk: Risk }

// If no number of packs avoids a shortage, `packs` and `quantity` are none. The projection then has
// the fewest packs that do all that buying can.
pub data Recommendation {
  packs: Int?,
  quantity: Int?,
  first_shortage: YearMonth?,
  projection: Projection,
  risk: Risk,              // With the projection's packs.
  safe_order: SafeOrder?,  // None if the part has no limit.
}

pub Recommendation is Json { writes_null = true }

// Sizes the whole order, so it's in place of any packs that are already on order.
pub fn Recommendation.new(fleet: Fleet, known: PartRecords) -> Recommendation {
  spec situation = known.situation(fleet, known.rates(fleet))
  spec true_odds = Chances(known.forecast(fleet))

  // It's refused just when there's no open order or no history.
  claim succeeds
    == (known.awaited() is some(order) and fleet.today <= order.deadline and known.has_history())

  // Rule 4: it's the fewest packs that avoid a shortage in its projection, which fits the records.
  claim if succeeds { result.shows_its_projection(situation) }
  claim if succeeds { result.is_fewest_that_do(situation) }
  claim if succeeds and known.order is some(order) { result.is_in_packs_of(order.pack_size) }

  // Rule 5: the safe order is the fewest packs within the limit, by the risk route's chances.
  claim if succeeds { result.shows_its_risks(fleet, known, true_odds) }
  claim if succeeds {
    result.has_safe_order(true_odds, situation.facts.assumptions.max_risk_percent)
  }

  // Rule 8: it has its cautions, and never rests on a past delivery date without one.
  claim if succeeds {
    is_candid(result.projection.cautions, fleet, known, result.projection.packs)
  }

  claim if succeeds and known.order is some(order) and order.delivery_on < fleet.today {
    not result.projection.cautions.is_empty()
  }

  order = known.order else fail refusals.no_offer()
  order.check_open(fleet.today)
  refusals.check_history(known)

  ahead = known.forecast(fleet)
  outlook = ahead.outlook()
  sized = sizing.size_order(outlook)
  proof bridge.figures_agree(outlook, situation, sized.packs)
  proof bridge.sizes_agree(outlook, situation, sized.packs)
  packs: Int? = if sized.avoids_shortage { sized.packs } else { none }

  odds = Chances(ahead)
  safe_order = ahead.assumptions.max_risk_percent.map(limit => {
    safe = odds.fewest_packs_within(limit, sized.packs)
    SafeOrder {
      packs: safe,
      quantity: safe * order.pack_size,
      risk: assess(fleet, known, ahead, odds, safe),
    }
  })

  noted = cautions.about_figures(fleet, known, sized.packs)
  Recommendation {
    packs,
    quantity: packs.map(count => count * order.pack_size),
    first_shortage: first_shortage(ahead, sized.balances),
    projection: tabulate(ahead, sized.packs, sized.balances, noted),
    risk: assess(fleet, known, ahead, odds, sized.packs),
    safe_order,
  }
}

// ## What the claims mean

spec fn Recommendation.shows_its_projection(self, situation: Situation) -> Bool {
  shows(@projection, situation) and is_first_shortage(@first_shortage, situation, @projection.packs)
}

// It's enough whenever any number is, and no smaller number is. Even if no number is enough, the
// projection's does all that buying can, and no pack is wasted.
spec fn Recommendation.is_fewest_that_do(self, situation: Situation) -> Bool {
  (if @packs is some(count) { count == @projection.packs and situation.is_enough(count) })
    and (every other: Size {
      if situation.is_enough(other) { @packs is some(count) and count <= other }
    })
    and situation.is_best_buy(@projection.packs)
}

spec fn Recommendation.is_in_packs_of(self, pack_size: Int) -> Bool {
  (if @packs is some(count) { @quantity == count * pack_size } else { @quantity is none })
    and if @safe_order is some(safe) { safe.quantity == safe.packs * pack_size }
}

spec fn Recommendation.shows_its_risks(
  self,
  fleet: Fleet,
  known: PartRecords,
  odds: Chances,
) -> Bool {
  @risk.packs == @projection.packs
    and shows_risk(@risk, fleet, known, odds)
    and if @safe_order is some(safe) {
      safe.risk.packs == safe.packs and shows_risk(safe.risk, fleet, known, odds)
    }
}

// It has one just when there's a limit.
spec fn Recommendation.has_safe_order(self, odds: Chances, max_risk: RiskLimit?) -> Bool {
  limit = max_risk else return @safe_order is none
  @safe_order is some(safe) and odds.is_safe_order(safe.packs, limit, @projection.packs)
}
