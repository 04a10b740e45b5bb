import ./samples { Few, Sample, spare_by_spare }

expect project(Outlook { months: [] }, 3) == []

test "the spares that expire first are used first" {
  arrivals: List<Batch> = [Batch { amount: 2, expires: 9 }, Batch { amount: 2, expires: 1 }]
  outlook = Outlook {
    months: [
      Month { demand: Demand { total: 2 }, arrivals },
      Month { demand: Demand { total: 2 } },
    ],
  }

  expect project(outlook, 0).map(month => (month.expired, month.shortage)) == [(0, 0), (0, 0)]
}

test "expired spares leave a shortage, however many there are" {
  arrivals: List<Batch> = [Batch { amount: 100, expires: 1 }]
  outlook = Outlook {
    months: [
      Month { demand: Demand { total: 1 }, arrivals },
      Month { demand: Demand { total: 1 } },
    ],
  }

  expect project(outlook, 0).map(month => (month.expired, month.shortage)) == [(0, 0), (99, 1)]
}

test "repairs before the order take the other spares, even if those would have outlasted it" {
  first = Month {
    demand: Demand { total: 3, before_order: 2 },
    arrivals: [Batch { amount: 3, expires: 9 }],
  }

  offer = Offer { pack: 10, delivery: Delivery { month: 0 }, expires: 1 }
  outlook = Outlook { months: [first, Month { demand: Demand { total: 3 } }], offer }
  expect project(outlook, 1).map(month => (month.expired, month.shortage)) == [(0, 0), (9, 2)]
}

test "matches a projection that follows each spare" (sample: Sample, packs: Few) {
  expect project(sample.outlook(), packs) == spare_by_spare(sample.outlook(), packs)
}
