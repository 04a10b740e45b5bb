// Works out how one future goes for every size of order at once.
//
// Taking the spares that expire first serves as many repairs as can be served, by the end of any
// month. An order's spares are all alike, so each one serves one more repair until more are no
// help. So it's enough to know the shortages with no order, and with an endless one. This gives
// what `projection.project` would, but is quick enough to run for thousands of futures.
import ./futures { Future }
import ./projection { Amount, Batch, Offer, one_part }

pub data Outcome {
  // For each month, the fewest packs that leave no repair without a spare by its end. It stops at
  // the first month for which no number would do.
  packs_to_last: List<Size>,

  // With fewer packs than this, more would have served more repairs.
  packs_of_use: Size,
}

pub fn Outcome.runs_out_by(self, month: Size, packs: Int) -> Bool {
  month >= @packs_to_last.size or packs < @packs_to_last[month]
}

// The spares on hand, as one batch for each month in which some expire, soonest first.
pub type Stock { batches: List<Batch> }

pub fn Stock.new(on_hand: [Batch], months: Size) -> Stock {
  var batches = List.filled_by(months + 1, expires => Batch { amount: 0, expires })
  for batch in on_hand {
    if batch.expires > 0 { batches[min(batch.expires, months)].amount += batch.amount }
  }

  Stock { batches: batches.filter(batch => batch.amount > 0) }
}

pub fn Outcome.new(future: Future, stock: Stock, offer: Offer?) -> Outcome {
  demand = future.demand.map(month => month.total)

  // An endless order meets all of the demand from its delivery until it expires, and takes none of
  // the longer-lasting spares to do so.
  var out_of_reach = copy demand
  if offer is some(order) {
    for month in order.delivery.month..min(order.expires, out_of_reach.size) {
      out_of_reach[month] = future.demand[month].before_order
    }
  }

  with_none = shortages(demand, stock, future.salvage)
  with_endless = shortages(out_of_reach, stock, future.salvage)

  pack = offer?.pack else one_part
  beyond_help = with_endless.find_where(shortage => shortage > 0) else with_endless.size
  var short = 0
  packs_to_last = List.filled_by(beyond_help, month => {
    short += with_none[month]
    Size(short.ceil_div(pack))
  })

  Outcome { packs_to_last, packs_of_use: (with_none.sum() - with_endless.sum()).ceil_div(pack) }
}

// Each batch, in order of expiry, serves the earliest repairs that it can of those that are left.
fn shortages(take unserved: List<Amount>, stock: Stock, salvage: [Batch]) -> List<Amount> {
  // Stock and salvage each go on from the month in which their last batch gave out.
  var stock_reached = 0, salvage_reached = 0, next = 0
  for arrives, salvaged in salvage {
    while next < stock.batches.size and stock.batches[next].expires <= salvaged.expires {
      stock_reached = serve(edit unserved, stock.batches[next], stock_reached)
      next += 1
    }

    salvage_reached = serve(edit unserved, salvaged, max(salvage_reached, arrives))
  }

  for batch in stock.batches[next..] { stock_reached = serve(edit unserved, batch, stock_reached) }

  unserved
}

// Returns the month in which the batch runs out or expires.
fn serve(edit unserved: List<Amount>, batch: Batch, first_month: Int) -> Int {
  var left = batch.amount, month = first_month
  while left > 0 and month < min(batch.expires, unserved.size) {
    used = min(left, unserved[month])
    unserved[month] -= used
    left -= used
    if left > 0 { month += 1 }
  }

  month
}
