// Finds how many packs to buy.
import ./projection { Balance, Outlook, project }

pub data Sizing {
  packs: Size,  // The fewest that prevent every shortage that buying can prevent.
  avoids_shortage: Bool,
  balances: List<Balance>,  // The projection with that many packs.
}

pub fn size_order(outlook: Outlook) -> Sizing {
  // More packs never make a month worse, so bisect for the fewest that do as well as plenty.
  var low = 0, high = plenty(outlook)
  best = project(outlook, high)
  while low < high {
    middle = low + (high - low) / 2
    if is_as_good(project(outlook, middle), best) { high = middle } else { low = middle + 1 }
  }

  balances = project(outlook, high)
  Sizing { packs: high, avoids_shortage: balances.all(month => month.shortage == 0), balances }
}

// Enough packs to meet all of the demand by themselves.
fn plenty(outlook: Outlook) -> Size {
  offer = outlook.offer else return 0
  outlook.months.sum(month => month.demand).ceil_div(offer.pack)
}

fn is_as_good(tried: [Balance], best: [Balance]) -> Bool {
  require tried.size == best.size

  every month in 0..best.size { tried[month].shortage <= best[month].shortage }
}
