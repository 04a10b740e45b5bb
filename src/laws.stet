// Facts about every projection, each proved by induction on the month. Nothing here runs.
import ./projection { Outlook, arriving, carried_into, demand_in, shortage, stock }

// All that has arrived by `month` and hasn't expired in `later`, whether or not it has been used.
spec fn unexpired_supply(outlook: Outlook, packs: Int, month: Int, later: Int) -> Int {
  if month < 0 { return 0 }
  unexpired_supply(outlook, packs, month - 1, later) + arriving(outlook, packs, month, later)
}

spec fn repairs_served(outlook: Outlook, packs: Int, first: Int, last: Int) -> Int {
  decreases max(last - first + 1, 0)

  if last < first { return 0 }
  served = demand_in(outlook, last) - shortage(outlook, packs, last)
  repairs_served(outlook, packs, first, last - 1) + served
}

// In any run of months, no more repairs are served than there are spares which arrive by its end
// and haven't expired at its start. So no spare counts too early, too late or twice.
pub proof fn expired_spares_never_count(outlook: Outlook, packs: Size, first: Int, last: Int) {
  require 0 <= first <= last
  claim repairs_served(outlook, packs, first, last) <= unexpired_supply(outlook, packs, last, first)

  supply_covers_stock(outlook, packs, first, last)
  stock_only_expires(outlook, packs, last, first, last)
}

proof fn supply_covers_stock(outlook: Outlook, packs: Size, first: Int, month: Int) {
  require first >= 0, month >= 0
  claim repairs_served(outlook, packs, first, month - 1) + stock(outlook, packs, month, first)
    <= unexpired_supply(outlook, packs, month, first)

  if month > 0 { supply_covers_stock(outlook, packs, first, month - 1) }
  if month > first {
    stock_only_expires(outlook, packs, month - 1, first, month - 1)
  }
}

proof fn stock_only_expires(outlook: Outlook, packs: Int, month: Int, sooner: Int, later: Int) {
  require packs >= 0, sooner <= later
  claim 0
    <= carried_into(outlook, packs, month, later)
    <= carried_into(outlook, packs, month, sooner)
  claim 0 <= stock(outlook, packs, month, later) <= stock(outlook, packs, month, sooner)

  if month > 0 { stock_only_expires(outlook, packs, month - 1, sooner, later) }
}

pub proof fn more_packs_never_hurt(outlook: Outlook, few: Int, more: Int, month: Int, later: Int) {
  require few <= more
  claim carried_into(outlook, few, month, later) <= carried_into(outlook, more, month, later)
  claim if later == month {
    shortage(outlook, more, month) <= shortage(outlook, few, month)
  }

  if month > 0 {
    more_packs_never_hurt(outlook, few, more, month - 1, month - 1)
    more_packs_never_hurt(outlook, few, more, month - 1, later)
  }
}

// Whether that many packs could meet all of the demand by themselves.
pub spec fn is_plenty(outlook: Outlook, packs: Int) -> Bool {
  offer = outlook.offer else return true
  packs * offer.pack >= outlook.months.sum(month => month.demand.total)
}

spec fn demand_from(outlook: Outlook, first: Int) -> Int {
  claim result >= 0

  if 0 <= first < outlook.months.size {
    outlook.months[first..].sum(month => month.demand.total)
  } else {
    0
  }
}

// Whether the order has arrived by `month` and is still good in `later`.
spec fn order_reaches(outlook: Outlook, month: Int, later: Int) -> Bool {
  outlook.offer is some(offer) and 0 <= offer.delivery.month <= month and later < offer.expires
}

pub proof fn more_than_plenty_is_no_help(outlook: Outlook, packs: Int, more: Int, month: Int) {
  require 0 <= packs <= more, is_plenty(outlook, packs), 0 <= month < outlook.months.size
  claim shortage(outlook, packs, month) <= shortage(outlook, more, month)

  if outlook.offer is some(offer) and order_reaches(outlook, month, month) {
    plenty_lasts(outlook, packs, month, month, offer.expires)
    stock_only_expires(outlook, packs, month, month, offer.expires)
    if month == offer.delivery.month { same_until_it_comes(outlook, packs, more, month, month) }
  } else {
    other_stock_is_the_same(outlook, packs, more, month, month)
  }
}

// While a plentiful order is good, the rest of the demand can be met without the stock that
// outlasts it.
proof fn plenty_lasts(outlook: Outlook, packs: Int, month: Int, sooner: Int, later: Int) {
  require packs >= 0, is_plenty(outlook, packs), month < outlook.months.size, month <= sooner
  require order_reaches(outlook, month, sooner), not order_reaches(outlook, month, later)
  claim stock(outlook, packs, month, sooner) - stock(outlook, packs, month, later)
    >= demand_from(outlook, month)

  stock_only_expires(outlook, packs, month, sooner, later)
  if order_reaches(outlook, month - 1, sooner) {
    plenty_lasts(outlook, packs, month - 1, sooner, later)
  }
}

proof fn other_stock_is_the_same(outlook: Outlook, packs: Int, more: Int, month: Int, later: Int) {
  require 0 <= packs <= more, is_plenty(outlook, packs), month < outlook.months.size
  require not order_reaches(outlook, month, later)
  claim stock(outlook, packs, month, later) == stock(outlook, more, month, later)

  if month > 0 {
    last = month - 1
    other_stock_is_the_same(outlook, packs, more, last, later)
    if order_reaches(outlook, last, last) {
      plenty_lasts(outlook, packs, last, last, later)
      plenty_lasts(outlook, more, last, last, later)
      if not order_reaches(outlook, last - 1, last) {
        same_until_it_comes(outlook, packs, more, last, last)
      }
    } else {
      other_stock_is_the_same(outlook, packs, more, last, last)
    }
  }
}

proof fn same_until_it_comes(outlook: Outlook, packs: Int, more: Int, month: Int, later: Int) {
  require outlook.offer is some(offer) and month <= offer.delivery.month
  claim carried_into(outlook, packs, month, later) == carried_into(outlook, more, month, later)

  if month > 0 {
    same_until_it_comes(outlook, packs, more, month - 1, month - 1)
    same_until_it_comes(outlook, packs, more, month - 1, later)
  }
}
