// Estimates a part's chances of running out, by counting the futures in which it does.
import random
import ./assumptions { RiskLimit }
import ./forecast { Forecast }
import ./futures { Sampler }
import ./outcome { Outcome, Stock }

// In percent.
pub type Chance = Decimal(1)

// An estimate has to be within 2 points, or within 1 if the chance is under 10. With this many
// futures, that's at least five standard errors, which leaves about one miss in two million.
const futures_drawn = 25_000

// It never varies, so the same records always give the same chances.
const seed = 1

pub type Chances { outcomes: List<Outcome> }

pub fn Chances.new(ahead: Forecast) -> Chances {
  (sampler, stock) = (Sampler(ahead), Stock(ahead.arrivals(0), ahead.months.size))
  var rng = random.new(seed)
  Chances {
    outcomes: List.filled_by(
      futures_drawn,
      _ => Outcome(sampler.draw(edit rng), stock, ahead.offer),
    ),
  }
}

// That some repair has found no spare by the end of that month.
pub fn Chances.run_out_by(self, month: Size, packs: Int) -> Chance {
  claim result.units == @tenths_run_out(month, packs)

  chance_of(@outcomes.count(outcome => outcome.runs_out_by(month, packs)))
}

// That more packs would have served more repairs.
pub fn Chances.too_few(self, packs: Int) -> Chance {
  claim result.units == @tenths_too_few(packs)

  chance_of(@outcomes.count(outcome => packs < outcome.packs_of_use))
}

// It goes by the chance as that's shown, so a rounded 5.0 is within a limit of 5.
fn is_within(chance: Chance, limit: RiskLimit) -> Bool { chance.units <= 10 * limit }

// The first month whose chance of running out is above the limit, or none if even the last's isn't.
pub fn Chances.first_month_above(self, limit: RiskLimit, packs: Int, last_month: Size) -> Size? {
  claim (result is none) == (@tenths_run_out(last_month, packs) <= 10 * limit)
  claim if result is some(first) {
    first <= last_month and @is_first_month_above(first, limit, packs)
  }

  if is_within(@run_out_by(last_month, packs), limit) { return none }
  for month in 0..last_month {
    if not is_within(@run_out_by(month, packs), limit) { return month }
  }

  last_month
}

// The fewest packs, from `least` up, whose chance of being too few is within the limit.
pub fn Chances.fewest_packs_within(self, limit: RiskLimit, least: Size) -> Size {
  claim @is_safe_order(result, limit, least)

  most_of_use = @outcomes.map(outcome => outcome.packs_of_use).max() else 0
  var low = least, high = max(least, most_of_use)
  while low < high {
    invariant least <= low <= high and @tenths_too_few(high) <= 10 * limit
    invariant low == least or @tenths_too_few(low - 1) > 10 * limit

    middle = low + (high - low) / 2
    if is_within(@too_few(middle), limit) { high = middle } else { low = middle + 1 }
  }

  // One pack fewer is over the limit, and no smaller number does better than that.
  prove every fewer in least..high { @tenths_too_few(high - 1) <= @tenths_too_few(fewer) } by {
    more_packs_never_raise_a_chance(self, fewer, high - 1)
  }

  high
}

// To the nearest tenth of a point.
fn chance_of(futures: Size) -> Chance {
  Chance.units((1000 * futures + futures_drawn / 2) / futures_drawn)
}

expect [0, 12, 13, 7850, futures_drawn].map(futures => "{chance_of(futures)}")
  == ["0.0", "0.0", "0.1", "31.4", "100.0"]

// ## What the claims mean
// A chance is in tenths of a point.

spec fn tenths(futures: Int) -> Int { (1000 * futures + futures_drawn / 2) / futures_drawn }

pub spec fn Chances.tenths_run_out(self, month: Size, packs: Int) -> Int {
  tenths(@outcomes.count(outcome => outcome.runs_out_by(month, packs)))
}

pub spec fn Chances.tenths_too_few(self, packs: Int) -> Int {
  tenths(@outcomes.count(outcome => packs < outcome.packs_of_use))
}

pub spec fn Chances.is_first_month_above(self, first: Int, limit: Int, packs: Int) -> Bool {
  first >= 0
    and @tenths_run_out(first, packs) > 10 * limit
    and every month in 0..first { @tenths_run_out(month, packs) <= 10 * limit }
}

pub spec fn Chances.is_safe_order(self, packs: Int, limit: Int, least: Int) -> Bool {
  packs >= least
    and @tenths_too_few(packs) <= 10 * limit
    and every fewer in least..packs { @tenths_too_few(fewer) > 10 * limit }
}

pub proof fn more_packs_never_raise_a_chance(odds: Chances, few: Int, more: Int) {
  require few <= more
  claim odds.tenths_too_few(more) <= odds.tenths_too_few(few)
  claim every month: Size {
    odds.tenths_run_out(month, more) <= odds.tenths_run_out(month, few)
  }
}
