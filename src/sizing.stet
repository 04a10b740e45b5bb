// Finds how many packs to buy.
import ./laws { is_plenty }
import ./projection { Balance, Outlook, is_balance_of, project, shortage }

pub data Sizing {
  packs: Size,  // The fewest that prevent every shortage that buying can prevent.
  avoids_shortage: Bool,
  balances: List<Balance>,  // The projection with that many packs.
}

pub fn size_order(outlook: Outlook) -> Sizing {
  // It's enough whenever any number is, and no smaller number is.
  claim result.avoids_shortage == is_enough(outlook, result.packs)
  claim every other: Size {
    if is_enough(outlook, other) { result.avoids_shortage and result.packs <= other }
  }

  // Even if no number is enough, no repair goes without for want of a pack, and no pack is wasted.
  claim every other: Size { does_as_well(outlook, result.packs, other) }
  claim every fewer in 0..result.packs { not does_as_well(outlook, fewer, result.packs) }

  // The projection that's shown is the one that was judged.
  claim result.balances.size == outlook.months.size
  claim every month in 0..outlook.months.size {
    is_balance_of(result.balances[month], outlook, result.packs, month)
  }

  packs = fewest_packs(outlook)
  balances = project(outlook, packs)
  Sizing { packs, avoids_shortage: balances.all(month => month.shortage == 0), balances }
}

// More packs never make a month worse, so this bisects for the fewest that do as well as plenty.
fn fewest_packs(outlook: Outlook) -> Size {
  claim every other: Size { does_as_well(outlook, result, other) }
  claim every fewer in 0..result { not does_as_well(outlook, fewer, result) }

  most = plenty(outlook)
  best = project(outlook, most)
  var low = 0, high = most
  while low < high {
    invariant does_as_well(outlook, high, most)
    invariant low == 0 or not does_as_well(outlook, low - 1, most)

    middle = low + (high - low) / 2
    if is_as_good(project(outlook, middle), best) { high = middle } else { low = middle + 1 }
  }

  prove every other: Size { does_as_well(outlook, most, other) } by {
    no_better(outlook, most, other)
  }

  // One pack fewer falls short, and no smaller number does better than that.
  prove every fewer in 0..high { does_as_well(outlook, high - 1, fewer) } by {
    // More packs never hurt, which is why halving the range finds the fewest.
    no_better(outlook, high - 1, fewer)
  }

  high
}

// Enough packs to meet all of the demand by themselves.
fn plenty(outlook: Outlook) -> Size {
  claim is_plenty(outlook, result)

  offer = outlook.offer else return 0
  outlook.months.sum(month => month.demand.total).ceil_div(offer.pack)
}

fn is_as_good(tried: [Balance], best: [Balance]) -> Bool {
  require tried.size == best.size

  every month in 0..best.size { tried[month].shortage <= best[month].shortage }
}

// ## What the claims mean

pub spec fn is_enough(outlook: Outlook, packs: Int) -> Bool {
  every month in 0..outlook.months.size { shortage(outlook, packs, month) == 0 }
}

pub spec fn does_as_well(outlook: Outlook, packs: Int, other: Int) -> Bool {
  every month in 0..outlook.months.size {
    shortage(outlook, packs, month) <= shortage(outlook, other, month)
  }
}

proof fn no_better(outlook: Outlook, packs: Int, other: Int) {
  require packs >= 0, other >= 0, other <= packs or is_plenty(outlook, packs)
  claim does_as_well(outlook, packs, other)

  prove every month in 0..outlook.months.size {
    shortage(outlook, packs, month) <= shortage(outlook, other, month)
  } by {
    if other <= packs {
      laws.more_packs_never_hurt(outlook, other, packs, month, month)
    } else {
      laws.more_than_plenty_is_no_help(outlook, packs, other, month)
    }
  }
}
