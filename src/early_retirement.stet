// Chooses phones to retire early, when a part's spares won't last. A phone that goes needs no more
// repairs, and may give its part to another.
part proofs/early_retirement

import json { Json }
import time { Date }
import ./bridge { agree_before }
import ./forecast { Forecast, Phone }
import ./meaning {
  Facts, Situation, calendar_month, has_unique_ids, last_month, month_of, replanned,
}
import ./projection { Amount, Offer, Shelf }

pub data Retirement is Json { handset_id: Int, retire_on: Date, instead_of: Date }

// Goes through the months, and retires phones on the eve of each one that's short, until it isn't.
// Those that were due to go soonest go first, since they lose the least service. `packs` of the
// offer are on their way.
pub fn choose(take forecast: Forecast, packs: Size) -> List<Retirement> {
  spec before = (old forecast).situation()
  claim if has_unique_ids(before.facts.phones) { before.is_mended_by(packs, result) }
  claim result.is_empty() or before.needs_mending(packs)

  queue = in_order_of_retirement(forecast.phones)
  var shelf = Shelf(forecast.months.size), chosen = List<Retirement>()
  for month in 0..forecast.months.size {
    // The forecast follows the retirements so far.
    invariant has_followed(before.facts, forecast.facts(), chosen, month)

    // They have mended each month before this one.
    invariant is_mended_until(before, forecast.facts(), packs, chosen, month)
    invariant every later, amount in shelf.lasting {
      amount == forecast.situation().carried_into(packs, month, later)
    }

    spec was = forecast.situation()
    spec had_chosen = chosen
    delivered = projection.delivered_in(forecast.offer, packs, month)
    if month >= first_month_to_mend(forecast.offer, packs) {
      on_shelf = shelf.good_in(month) + projection.good_in(delivered, month)
      mend_month(edit forecast, edit chosen, queue, month, on_shelf, proof_only(before.facts))
    }

    mended = forecast.month(month)
    spec now = forecast.situation()
    proof one_month_more(before, was, now, packs, had_chosen, chosen, month)
    _ = shelf.go_through(month, mended, delivered)
  }

  proof mended_for_good(before, forecast.facts(), packs, chosen, forecast.months.size)
  chosen
}

// It's too late to plan for this month, and no phone is given up over a wait for a delivery, or for
// the month in which that wait ends.
pub fn first_month_to_mend(offer: Offer?, packs: Size) -> Int {
  order = offer else return 1
  if packs > 0 { max(order.delivery.first_whole_month(), 1) } else { 1 }
}

// Returns their places in `phones`.
fn in_order_of_retirement(phones: [Phone]) -> List<Int> {
  claim every at in 0..phones.size { result.has(at) }

  var queue = List.filled_by(phones.size, at => at)
  queue.sort_by(at => (phones[at].retire_on, phones[at].in_service_on, phones[at].id))
  queue
}

fn mend_month(
  edit forecast: Forecast,
  edit chosen: List<Retirement>,
  queue: [Int],
  month: Int,
  on_shelf: Amount,
  original: ProofOnly<Facts>,
) {
  spec start = (old forecast).facts()
  proved require every at in 0..forecast.phones.size { queue.has(at) }
  proved require has_followed(original, forecast.facts(), chosen, month)
  claim has_followed(original, forecast.facts(), chosen, month)
  claim forecast.months == (old forecast).months and forecast.offer == (old forecast).offer
  claim is_retiring_for(month, on_shelf, start, forecast.facts(), chosen.size - (old chosen).size)
  claim need(forecast.facts(), month) <= on_shelf

  eve = forecast.months[month - 1].last_day()
  var needed = needed_from_shelf(forecast, month)
  for turn, at in queue {
    invariant is_retiring_for(
      month,
      on_shelf,
      start,
      forecast.facts(),
      chosen.size - (old chosen).size,
    )
    invariant needed == need(forecast.facts(), month)
    invariant every place, phone in forecast.phones {
      if queue[..turn].has(place) { forecast.facts().is_spared(phone, month) }
    }

    if needed <= on_shelf { return }
    phone = forecast.phones[at]
    if forecast.gains_by_retiring(phone, month) {
      spec was = forecast.facts()
      early = Retirement { handset_id: phone.id, retire_on: eve, instead_of: phone.retire_on }
      forecast.retire_early(at, eve)
      proof earlier_months_stand(was, forecast.facts(), at, eve, month)
      proof one_more_followed(original, was, forecast.facts(), chosen, at, early, month)
      chosen.push(early)
      needed = needed_from_shelf(forecast, month)
    }
  }

  proof no_need_once_spared(forecast.facts(), month)
}

fn needed_from_shelf(forecast: Forecast, month: Int) -> Int {
  claim result == need(forecast.facts(), month)

  forecast.demand(month) - projection.good_in(forecast.arrivals(month), month)
}
