import ./delivery { Delivery, Demand }
import ./projection { Month, Offer }
import ./samples { Sample, spare_by_spare }

fn in_packs_of_ten(demands: [Int], arrives: Int = 0, expires: Int = 99) -> (Int, Bool) {
  months = demands.map(total => Month { demand: Demand { total } })
  sizing = size_order(Outlook {
    months,
    offer: Offer { pack: 10, delivery: Delivery { month: arrives }, expires },
  })

  (sizing.packs, sizing.avoids_shortage)
}

test "demand is rounded up to whole packs, and no further" {
  expect in_packs_of_ten([]) == (0, true)
  expect in_packs_of_ten([12, 8]) == (2, true)
  expect in_packs_of_ten([12, 9]) == (3, true)
}

test "no packs are bought for the months that they can't reach" {
  expect in_packs_of_ten([50, 10], arrives: 1) == (1, false)
  expect in_packs_of_ten([10, 50], expires: 1) == (1, false)
}

test "matches trying each number of packs in turn" (sample: Sample) {
  outlook = sample.outlook()

  // An order lasts at most seven months, and each needs at most seven parts.
  shortages =
    List.filled_by(51, packs => spare_by_spare(outlook, packs).sum(month => month.shortage))
  sizing = size_order(outlook)
  expect shortages.find(shortages[50]) == sizing.packs
  expect sizing.avoids_shortage == shortages.has(0)
}
