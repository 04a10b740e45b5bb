// Estimates a part's chances of running out, by counting the futures in which it does.
import random
import ./forecast { Forecast, RiskLimit }
import ./futures { Prospect }
import ./outcome { Outcome, Stock }
import ./projection { Offer }

// In percent.
pub type Chance = Decimal(1)

// An estimate has to be within 2 points, or within 1 if the chance is under 10. With this many
// futures, that's at least five standard errors, which leaves about one miss in two million.
const futures_drawn = 25_000

// It never varies, so the same records always give the same chances.
const seed = 1

pub type Chances { outcomes: List<Outcome> }

pub fn Chances.new(ahead: Forecast, offer: Offer?) -> Chances {
  (prospect, stock) = (Prospect(ahead), Stock(ahead.arrivals(0), ahead.months.size))
  var rng = random.new(seed)
  Chances {
    outcomes: List.filled_by(futures_drawn, _ => Outcome(prospect.draw(edit rng), stock, offer)),
  }
}

// That some repair has found no spare by the end of that month.
pub fn Chances.run_out_by(self, month: Size, packs: Int) -> Chance {
  chance_of(@outcomes.count(outcome => outcome.runs_out_by(month, packs)))
}

// That more packs would have served more repairs.
pub fn Chances.too_few(self, packs: Int) -> Chance {
  chance_of(@outcomes.count(outcome => packs < outcome.packs_of_use))
}

// It goes by the chance as that's shown, so a rounded 5.0 is within a limit of 5.
pub fn is_within(chance: Chance, limit: RiskLimit) -> Bool { chance.units <= 10 * limit }

// The fewest packs, from `least` up, whose chance of being too few is within the limit.
pub fn Chances.fewest_packs_within(self, limit: RiskLimit, least: Size) -> Size {
  most_of_use = @outcomes.map(outcome => outcome.packs_of_use).max() else 0
  var low = least, high = max(least, most_of_use)
  while low < high {
    middle = low + (high - low) / 2
    if is_within(@too_few(middle), limit) { high = middle } else { low = middle + 1 }
  }

  high
}

// To the nearest tenth of a point.
fn chance_of(futures: Size) -> Chance {
  Chance.units((1000 * futures + futures_drawn / 2) / futures_drawn)
}

expect [0, 12, 13, 7850, futures_drawn].map(futures => "{chance_of(futures)}")
  == ["0.0", "0.0", "0.1", "31.4", "100.0"]
