// What several routes read from a request.
import error
import time { Date }
import server/owned

pub type Name = Text
  where 1 <= it.char_count() <= 100 and not it.is_blank(), "must have 1 to 100 characters"

// A date outside these years is a typing mistake.
pub type Day = Date where 1980 <= it.year <= 2199, "must be in the years 1980 to 2199"

pub const max_quantity = 1_000_000
pub type Quantity = Int where 1 <= it <= max_quantity

// A list's `after` and `limit`.
pub type Paging = owned.Wanted<200>

pub fn today() -> Date { time.date(Clock.now()) }

// The day on which something happened, which is today unless the request says otherwise.
pub fn past_day(field: Str, given: Day?) -> Date {
  day = given else return today()
  check(field, day <= today(), "can't be in the future")
  day
}

pub fn check(field: Str, is_valid: Bool, message: Literal) {
  _ = error.check_field(field, if is_valid { some(true) } else { none }, message)
}
