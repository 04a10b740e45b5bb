// Chooses phones to retire early, when a part's spares won't last. A phone that goes needs no more
// repairs, and may give its part to another.
import json { Json }
import time { Date }
import ./forecast { Forecast, Phone }
import ./projection { Offer, Shelf }

pub data Retirement is Json { handset_id: Int, retire_on: Date, instead_of: Date }

// Goes through the months, and retires phones on the eve of each one that's short, until it isn't.
// Those that were due to go soonest go first, since they lose the least service. `packs` of the
// offer are on their way.
pub fn choose(take forecast: Forecast, offer: Offer?, packs: Size) -> List<Retirement> {
  queue = in_order_of_retirement(forecast.phones)
  var shelf = Shelf(forecast.months.size), chosen = List<Retirement>()
  for month in 0..forecast.months.size {
    if offer is some(order) and order.arrives == month { shelf.receive([order.batch(packs)]) }
    if month >= first_month_to_mend(offer, packs) {
      chosen.append(mend_month(edit forecast, queue, month, shelf.good_in(month)))
    }

    shelf.receive(forecast.arrivals(month))
    shelf.serve(month, forecast.demand(month))
  }

  chosen
}

// It's too late to plan for this month, and no phone is given up over a wait for a delivery.
pub fn first_month_to_mend(offer: Offer?, packs: Size) -> Int {
  if offer is some(order) and packs > 0 { max(order.arrives, 1) } else { 1 }
}

// Returns their places in `phones`.
fn in_order_of_retirement(phones: [Phone]) -> List<Int> {
  var queue = List.filled_by(phones.size, at => at)
  queue.sort_by(at => (phones[at].retire_on, phones[at].in_service_on, phones[at].id))
  queue
}

fn mend_month(
  edit forecast: Forecast,
  queue: [Int],
  month: Int,
  on_shelf: Int,
) -> List<Retirement> {
  eve = forecast.months[month - 1].last_day()
  var chosen = List<Retirement>()
  var needed = needed_from_shelf(forecast, month)
  for at in queue {
    if needed <= on_shelf { break }
    phone = forecast.phones[at]
    if forecast.gains_by_retiring(phone, month) {
      forecast.retire_early(at, eve)
      chosen.push(Retirement { handset_id: phone.id, retire_on: eve, instead_of: phone.retire_on })
      needed = needed_from_shelf(forecast, month)
    }
  }

  chosen
}

fn needed_from_shelf(forecast: Forecast, month: Int) -> Int {
  forecast.demand(month) - projection.good_in(forecast.arrivals(month), month)
}
