// Projects one part's stock month by month. Months are numbered from 0, which is the current one.
// Repairs take the spares that expire first, and a repair that finds no spare isn't carried over.
import ./delivery { Delivery, Demand }

// Thousandths of a part, since the failures expected in a month are seldom a whole number.
pub type Amount = Int where it >= 0
pub const one_part = 1000

// Spares that expire together. `expires` is the first month in which they don't count.
pub data Batch { amount: Amount, expires: Int }

// The arrivals are on the shelf from the start of the month.
pub data Month { demand: Demand, arrivals: List<Batch> = [] }

// The last order that's to come: the size of a pack, when it comes, and the month in which it
// expires.
pub data Offer { pack: Amount, delivery: Delivery, expires: Int } where pack >= 1

// What the order brings in that month, if that many packs are bought.
pub fn delivered_in(offer: Offer?, packs: Size, month: Int) -> List<Batch> {
  claim every later: Int {
    unexpired(result, later) == ordered(offer, packs, month, later)
  }

  claim result.sum(batch => batch.amount) == all_ordered(offer, packs, month)

  if offer is some(order) and order.delivery.month == month {
    [Batch { amount: packs * order.pack, expires: order.expires }]
  } else {
    []
  }
}

// What's kept of a forecast: all that a projection depends on, apart from how many packs are
// bought.
pub data Outlook { months: List<Month>, offer: Offer? = none }

pub data Balance {
  arrived: Amount,
  expired: Amount,
  available: Amount,
  used: Amount,
  shortage: Amount,
}

pub fn good_in(batches: [Batch], month: Int) -> Amount {
  batches.sum(batch => if month < batch.expires { batch.amount } else { 0 })
}

// `lasting[n]` is how much of the stock would still be good in month n.
pub type Shelf { pub readonly lasting: List<Amount> }

pub fn Shelf.new(months: Size) -> Shelf { Shelf { lasting: List.filled(months, 0) } }

pub fn Shelf.good_in(self, month: Int) -> Amount { @lasting[month] }

fn Shelf.receive(edit self, batches: [Batch]) {
  claim @lasting.size == (old @lasting).size
  claim every month in 0..@lasting.size {
    @lasting[month] == (old @lasting)[month] + unexpired(batches, month)
  }

  for month in 0..@lasting.size { @lasting[month] += good_in(batches, month) }
}

// The spares that expire first are taken first, so those that are left are the longest lasting.
// Returns how much of the demand found a spare.
fn Shelf.serve(edit self, month: Int, demand: Amount) -> Amount {
  claim result == min((old @lasting)[month], demand)
  claim @lasting.size == (old @lasting).size
  claim every later in 0..@lasting.size {
    @lasting[later] == min((old @lasting)[later], max((old @lasting)[month] - demand, 0))
  }

  used = min(@lasting[month], demand)
  left = @lasting[month] - used
  for later in 0..@lasting.size { @lasting[later] = min(@lasting[later], left) }
  used
}

// Takes in a month's spares and serves its repairs, each in its turn. Returns how many were used.
pub fn Shelf.go_through(edit self, number: Int, month: Month, delivered: [Batch]) -> Amount {
  spec on_hand = (old @lasting)[number] + unexpired(month.arrivals, number)
  spec rest = month.demand.total - month.demand.before_order
  spec spare = max(on_hand - month.demand.before_order, 0)
  spec left = max(spare + unexpired(delivered, number) - rest, 0)
  claim result == on_hand + unexpired(delivered, number) - left
  claim @lasting.size == (old @lasting).size
  claim every later in 0..@lasting.size {
    lasting = (old @lasting)[later] + unexpired(month.arrivals, later)
    @lasting[later] == min(min(lasting, spare) + unexpired(delivered, later), left)
  }

  @receive(month.arrivals)
  used_before = @serve(number, month.demand.before_order)
  @receive(delivered)
  used_before + @serve(number, month.demand.total - month.demand.before_order)
}

pub fn project(outlook: Outlook, packs: Size) -> List<Balance> {
  claim result.size == outlook.months.size
  claim every month in 0..result.size { is_balance_of(result[month], outlook, packs, month) }

  // Nothing appears or vanishes between one month and the next.
  claim every month in 0..result.size {
    result[month].available
      == left_before(result, month) + result[month].arrived - result[month].expired
  }

  var shelf = Shelf(outlook.months.size), balances = List<Balance>(), carried = 0
  for number, month in outlook.months {
    invariant balances.size == number and shelf.lasting.size == outlook.months.size
    invariant every later in 0..shelf.lasting.size {
      shelf.lasting[later] == carried_into(outlook, packs, number, later)
    }

    // The months so far are as claimed, and `carried` is what the last of them left.
    invariant every done in 0..number { is_balance_of(balances[done], outlook, packs, done) }
    invariant carried == carried_into(outlook, packs, number, number - 1)
    invariant every done in 0..number {
      balances[done].available
        == left_before(balances, done) + balances[done].arrived - balances[done].expired
    }

    delivered = delivered_in(outlook.offer, packs, number)
    arrived = month.arrivals.sum(batch => batch.amount) + delivered.sum(batch => batch.amount)
    used = shelf.go_through(number, month, delivered)
    available = shelf.good_in(number) + used
    expired = carried + arrived - available
    balances.push(Balance {
      arrived,
      expired,
      available,
      used,
      shortage: month.demand.total - used,
    })

    carried = available - used
  }

  balances
}

// ## What the claims mean by each figure

pub spec fn unexpired(batches: [Batch], month: Int) -> Int {
  claim result >= 0

  batches.sum(batch => if month < batch.expires { batch.amount } else { 0 })
}

pub spec fn demand_in(outlook: Outlook, month: Int) -> Int {
  if 0 <= month < outlook.months.size { outlook.months[month].demand.total } else { 0 }
}

pub spec fn demand_before_order(outlook: Outlook, month: Int) -> Int {
  if 0 <= month < outlook.months.size { outlook.months[month].demand.before_order } else { 0 }
}

// All that the order brings in `month`, even if it has expired.
spec fn all_ordered(offer: Offer?, packs: Int, month: Int) -> Int {
  if offer is some(order) and order.delivery.month == month { packs * order.pack } else { 0 }
}

// What the order brings in `month` that's still good in `later`.
pub spec fn ordered(offer: Offer?, packs: Int, month: Int, later: Int) -> Int {
  if offer is some(order) and later < order.expires { all_ordered(offer, packs, month) } else { 0 }
}

// What comes in `month` apart from the order, and is still good in `later`.
spec fn supply(outlook: Outlook, month: Int, later: Int) -> Int {
  if 0 <= month < outlook.months.size {
    unexpired(outlook.months[month].arrivals, later)
  } else {
    0
  }
}

// All that arrives in `month`, even if it has expired.
pub spec fn all_arriving(outlook: Outlook, packs: Int, month: Int) -> Int {
  if not (0 <= month < outlook.months.size) { return 0 }
  outlook.months[month].arrivals.sum(batch => batch.amount)
    + all_ordered(outlook.offer, packs, month)
}

// What arrives in `month` and is still good in `later`.
pub spec fn arriving(outlook: Outlook, packs: Int, month: Int, later: Int) -> Int {
  if month < 0 { return 0 }
  supply(outlook, month, later) + ordered(outlook.offer, packs, month, later)
}

// What's left from before `month` and is still good in `later`.
pub spec fn carried_into(outlook: Outlook, packs: Int, month: Int, later: Int) -> Int {
  if month <= 0 { return 0 }
  last = month - 1
  on_hand = carried_into(outlook, packs, last, last) + supply(outlook, last, last)
  lasting = carried_into(outlook, packs, last, later) + supply(outlook, last, later)
  spare = max(on_hand - demand_before_order(outlook, last), 0)
  rest = demand_in(outlook, last) - demand_before_order(outlook, last)
  min(
    min(lasting, spare) + ordered(outlook.offer, packs, last, later),
    max(spare + ordered(outlook.offer, packs, last, last) - rest, 0),
  )
}

// What's there for `month`'s repairs, sooner or later in it, and is still good in `later`.
pub spec fn stock(outlook: Outlook, packs: Int, month: Int, later: Int) -> Int {
  carried_into(outlook, packs, month, later) + arriving(outlook, packs, month, later)
}

pub spec fn shortage(outlook: Outlook, packs: Int, month: Int) -> Int {
  on_hand = carried_into(outlook, packs, month, month) + supply(outlook, month, month)
  short_before = max(demand_before_order(outlook, month) - on_hand, 0)
  max(demand_in(outlook, month) - stock(outlook, packs, month, month), short_before)
}

// What was left in the month before and is no longer good, and what was no good when it arrived.
pub spec fn expiring(outlook: Outlook, packs: Int, month: Int) -> Int {
  on_shelf =
    carried_into(outlook, packs, month, month - 1) - carried_into(outlook, packs, month, month)
  on_shelf + all_arriving(outlook, packs, month) - arriving(outlook, packs, month, month)
}

pub spec fn is_balance_of(balance: Balance, outlook: Outlook, packs: Int, month: Int) -> Bool {
  balance.arrived == all_arriving(outlook, packs, month)
    and balance.expired == expiring(outlook, packs, month)
    and balance.available == stock(outlook, packs, month, month)
    and balance.shortage == shortage(outlook, packs, month)
    and balance.used + balance.shortage == demand_in(outlook, month)
}

spec fn left_before(balances: [Balance], month: Int) -> Int {
  if 0 < month <= balances.size {
    balances[month - 1].available - balances[month - 1].used
  } else {
    0
  }
}
