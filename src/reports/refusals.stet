// What more than one of the replies is refused for.
import error
import ../records { PartRecords }

pub fn no_offer() -> error.Error {
  error.conflict("The part has no last order to come.", code: "no_offer")
}

// The packs that are on order, or `trial_packs` in their place. A trial needs an order to try.
pub fn packs_to_count(known: PartRecords, trial_packs: Size?) -> Size {
  if trial_packs is not none and known.undelivered_order() is none { fail no_offer() }
  trial_packs else known.packs_on_order()
}

// "Buy none" or "no risk" would be the worst answer to give someone who has yet to enter it.
pub fn check_history(known: PartRecords) {
  if not known.has_history() {
    fail error.conflict("No repair of this part has been recorded.", code: "no_history")
  }
}
