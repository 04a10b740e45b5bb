import random { Rng }
import ./delivery { Delivery, Demand }
import ./projection { Month, Outlook, project }

fn outcome_of(totals: List<Amount>, on_hand: [Batch], offer: Offer?) -> Outcome {
  demand = totals.map(total => Demand { total })
  salvage = List.filled(demand.size, Batch { amount: 0, expires: 0 })
  Outcome(Future { demand, salvage }, Stock(on_hand, demand.size), offer)
}

test "no packs are of use for the months that they can't reach" {
  offer = Offer { pack: 10, delivery: Delivery { month: 1 }, expires: 3 }
  expect outcome_of([0, 12, 9, 50], [], offer)
    == Outcome { packs_to_last: [0, 2, 3], packs_of_use: 3 }
  expect outcome_of([50, 12, 9, 0], [], offer) == Outcome { packs_to_last: [], packs_of_use: 3 }
}

test "packs are of use after they expire, if they save spares that last longer" {
  offer = Offer { pack: 1, delivery: Delivery { month: 0 }, expires: 1 }
  expect outcome_of([3, 5], [Batch { amount: 4, expires: 9 }], offer)
    == Outcome { packs_to_last: [0], packs_of_use: 3 }
}

// `on_hand` and the offer include spares that have expired, come too late or outlast the months.
fn check_against_projection(edit rng: Rng) {
  (months, life) = (1 + rng.below(10), 1 + rng.below(12))
  var future = Future {
    demand: List.filled_by(months, _ => Demand { total: rng.below(5) }),
    salvage: List.filled_by(months, month => Batch {
      amount: rng.below(2) * rng.below(7),
      expires: month - 1 + life,
    }),
  }

  on_hand =
    List.filled_by(rng.below(5), _ => Batch { amount: rng.below(9), expires: rng.below(14) - 1 })
  drawn = Offer {
    pack: 1 + rng.below(3),
    delivery: Delivery { month: rng.below(months + 1) },
    expires: rng.below(14),
  }

  offer: Offer? = if rng.below(8) == 0 { none } else { drawn }

  if offer is some(order) and order.delivery.month < months {
    edit split = future.demand[order.delivery.month]
    split.before_order = rng.below(split.total + 1)
  }

  var outlook = Outlook { months: [], offer }
  for month, demand in future.demand {
    outlook.months.push(Month { demand, arrivals: [future.salvage[month]] })
  }

  outlook.months[0].arrivals.extend(on_hand)
  outcome = Outcome(future, Stock(on_hand, months), offer)
  most_served = project(outlook, 40).sum(month => month.used)
  for packs in 0..=future.demand.sum(month => month.total) {
    balances = project(outlook, packs)
    expect (packs < outcome.packs_of_use) == (balances.sum(month => month.used) < most_served)
    for month in 0..months {
      expect outcome.runs_out_by(month, packs)
        == balances[..month + 1].any(each => each.shortage > 0)
    }
  }
}

test "for every number of packs, an outcome is what the projection of its future shows" (
  seed: u32,
) {
  var rng = random.new(seed)
  for _ in 0..20 { check_against_projection(edit rng) }
}
