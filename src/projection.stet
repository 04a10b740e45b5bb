// Projects one part's stock month by month. Months are numbered from 0, which is the current one.
// Repairs take the spares that expire first, and a repair that finds no spare isn't carried over.

// Thousandths of a part, since the failures expected in a month are seldom a whole number.
pub type Amount = Int where it >= 0
pub const one_part = 1000

// Spares that expire together. `expires` is the first month in which they don't count.
pub data Batch { amount: Amount, expires: Int }

// The arrivals are on the shelf from the start of the month.
pub data Month { demand: Amount, arrivals: List<Batch> = [] }

// The terms of the last order: the size of a pack, and the months in which it arrives and expires.
pub data Offer { pack: Amount, arrives: Int, expires: Int } where pack >= 1

pub fn Offer.batch(self, packs: Size) -> Batch {
  Batch { amount: packs * @pack, expires: @expires }
}

// All that a projection depends on, apart from how many packs are bought.
pub data Outlook { months: List<Month>, offer: Offer? = none }

pub data Balance {
  arrived: Amount,
  expired: Amount,
  available: Amount,
  used: Amount,
  shortage: Amount,
}

pub fn good_in(batches: [Batch], month: Int) -> Amount {
  batches.sum(batch => if month < batch.expires { batch.amount } else { 0 })
}

// `lasting[n]` is how much of the stock would still be good in month n.
pub type Shelf { pub readonly lasting: List<Amount> }

pub fn Shelf.new(months: Size) -> Shelf { Shelf { lasting: List.filled(months, 0) } }

pub fn Shelf.good_in(self, month: Int) -> Amount { @lasting[month] }

pub fn Shelf.receive(edit self, batches: [Batch]) {
  claim @lasting.size == (old @lasting).size
  claim every month in 0..@lasting.size {
    @lasting[month] == (old @lasting)[month] + unexpired(batches, month)
  }

  for month in 0..@lasting.size { @lasting[month] += good_in(batches, month) }
}

// The spares that expire first are taken first, so those that are left are the longest lasting.
pub fn Shelf.serve(edit self, month: Int, demand: Amount) {
  claim @lasting.size == (old @lasting).size
  claim every later in 0..@lasting.size {
    @lasting[later] == min((old @lasting)[later], max((old @lasting)[month] - demand, 0))
  }

  left = max(@lasting[month] - demand, 0)
  for later in 0..@lasting.size { @lasting[later] = min(@lasting[later], left) }
}

// What reaches the shelf in this month, if that many packs are bought.
pub fn Outlook.arrivals(self, packs: Size, month: Int) -> List<Batch> {
  claim every later: Int {
    unexpired(result, later) == arriving(self, packs, month, later)
  }

  claim result.sum(batch => batch.amount) == all_arriving(self, packs, month)

  var batches = copy @months[month].arrivals
  if @offer is some(offer) and offer.arrives == month { batches.push(offer.batch(packs)) }

  batches
}

pub fn project(outlook: Outlook, packs: Size) -> List<Balance> {
  claim result.size == outlook.months.size
  claim every month in 0..result.size { is_balance_of(result[month], outlook, packs, month) }

  // Nothing appears or vanishes between one month and the next.
  claim every month in 0..result.size {
    result[month].available
      == left_before(result, month) + result[month].arrived - result[month].expired
  }

  var shelf = Shelf(outlook.months.size), balances = List<Balance>(), carried = 0
  for number, month in outlook.months {
    invariant balances.size == number and shelf.lasting.size == outlook.months.size
    invariant every later in 0..shelf.lasting.size {
      shelf.lasting[later] == carried_into(outlook, packs, number, later)
    }

    // The months so far are as claimed, and `carried` is what the last of them left.
    invariant every done in 0..number { is_balance_of(balances[done], outlook, packs, done) }
    invariant carried == carried_into(outlook, packs, number, number - 1)
    invariant every done in 0..number {
      balances[done].available
        == left_before(balances, done) + balances[done].arrived - balances[done].expired
    }

    arrivals = outlook.arrivals(packs, number)
    arrived = arrivals.sum(batch => batch.amount)
    shelf.receive(arrivals)
    available = shelf.good_in(number)
    shelf.serve(number, month.demand)

    used = min(available, month.demand)
    expired = carried + arrived - available
    balances.push(Balance { arrived, expired, available, used, shortage: month.demand - used })
    carried = available - used
  }

  balances
}

// ## What the claims mean by each figure

pub spec fn unexpired(batches: [Batch], month: Int) -> Int {
  claim result >= 0

  batches.sum(batch => if month < batch.expires { batch.amount } else { 0 })
}

pub spec fn demand_in(outlook: Outlook, month: Int) -> Int {
  if 0 <= month < outlook.months.size { outlook.months[month].demand } else { 0 }
}

// All that arrives in `month`, even if it has expired.
pub spec fn all_arriving(outlook: Outlook, packs: Int, month: Int) -> Int {
  if not (0 <= month < outlook.months.size) { return 0 }
  others = outlook.months[month].arrivals.sum(batch => batch.amount)
  if outlook.offer is some(offer) and offer.arrives == month {
    others + packs * offer.pack
  } else {
    others
  }
}

// What arrives in `month` and is still good in `later`.
pub spec fn arriving(outlook: Outlook, packs: Int, month: Int, later: Int) -> Int {
  if not (0 <= month < outlook.months.size) { return 0 }
  others = unexpired(outlook.months[month].arrivals, later)
  offer = outlook.offer else return others
  if offer.arrives == month and later < offer.expires {
    others + packs * offer.pack
  } else {
    others
  }
}

// What's left from before `month` and is still good in `later`.
pub spec fn carried_into(outlook: Outlook, packs: Int, month: Int, later: Int) -> Int {
  if month <= 0 { return 0 }
  last = month - 1
  available = carried_into(outlook, packs, last, last) + arriving(outlook, packs, last, last)
  lasting = carried_into(outlook, packs, last, later) + arriving(outlook, packs, last, later)
  min(lasting, max(available - demand_in(outlook, last), 0))
}

// What's on the shelf in `month`, before its repairs, and is still good in `later`.
pub spec fn stock(outlook: Outlook, packs: Int, month: Int, later: Int) -> Int {
  carried_into(outlook, packs, month, later) + arriving(outlook, packs, month, later)
}

pub spec fn shortage(outlook: Outlook, packs: Int, month: Int) -> Int {
  max(demand_in(outlook, month) - stock(outlook, packs, month, month), 0)
}

// What was left in the month before and is no longer good, and what was no good when it arrived.
pub spec fn expiring(outlook: Outlook, packs: Int, month: Int) -> Int {
  on_shelf =
    carried_into(outlook, packs, month, month - 1) - carried_into(outlook, packs, month, month)
  on_shelf + all_arriving(outlook, packs, month) - arriving(outlook, packs, month, month)
}

pub spec fn is_balance_of(balance: Balance, outlook: Outlook, packs: Int, month: Int) -> Bool {
  balance.arrived == all_arriving(outlook, packs, month)
    and balance.expired == expiring(outlook, packs, month)
    and balance.available == stock(outlook, packs, month, month)
    and balance.shortage == shortage(outlook, packs, month)
    and balance.used + balance.shortage == demand_in(outlook, month)
}

spec fn left_before(balances: [Balance], month: Int) -> Int {
  if 0 < month <= balances.size {
    balances[month - 1].available - balances[month - 1].used
  } else {
    0
  }
}
