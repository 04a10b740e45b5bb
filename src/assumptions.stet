// What the manager says about a part, which the history can't. It's stored with the part.
import json { Json }
import sql { Row }
import time { Date }

pub type Life = Int where 1 <= it <= 1200
pub type Percent = Int where 0 <= it <= 100
pub type Margin = Int where 0 <= it <= 1000
pub type RiskLimit = Int where 1 <= it <= 50

pub data Assumptions {
  shelf_life_months: Life? = none,  // From delivery. With none, the part doesn't age.
  salvage_life_months: Life? = none,  // From the donor's retirement, if it's not the shelf life.
  salvage_percent: Percent = 0,  // How many of the retiring handsets will yield a usable part.
  margin_percent: Margin = 0,  // Added to the expected failures.
  max_risk_percent: RiskLimit? = none,  // With none, there's no safe order and no alert.
}

pub Assumptions is Json { writes_null = true }
pub Assumptions is Row

pub fn Assumptions.salvage_life(self) -> Life? { @salvage_life_months else @shelf_life_months }

// The last day on which a spare that's yet to come may be fitted, or none if it doesn't age.
// Once it has come, stock.dated_lots and a rule of the database have to give it the same day.
pub fn use_by(aging_from: Date, life: Life?) -> Date? {
  some(aging_from.plus_months(try life) else panic("the service takes no date near the year 9999"))
}
