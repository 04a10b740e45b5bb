// Carries what's proved of a projection's numbered months over to the records. Nothing here runs.
import ./forecast { Phone, Spares, is_outlook_of, offer_facts }
import ./meaning { Facts, Situation }
import ./projection { Balance, Outlook, all_arriving, carried_into, expiring, shortage, stock }
import ./sizing { does_as_well, is_enough }

pub spec fn stands_for(outlook: Outlook, situation: Situation) -> Bool {
  is_outlook_of(outlook, situation.facts)
    and offer_facts(outlook.offer) == situation.offer
    and situation.facts.is_over_by(outlook.months.size)
}

pub proof fn figures_agree(outlook: Outlook, situation: Situation, packs: Size) {
  require stands_for(outlook, situation)
  claim every month in 0..outlook.months.size {
    all_arriving(outlook, packs, month) == situation.arrived(packs, month)
      and expiring(outlook, packs, month) == situation.expired(packs, month)
      and stock(outlook, packs, month, month) == situation.available(packs, month)
  }

  claim shortages_agree(outlook, situation, packs)

  prove every month in 0..outlook.months.size {
    carried_into(outlook, packs, month, month) == situation.carried_into(packs, month, month)
      and carried_into(outlook, packs, month, month - 1)
        == situation.carried_into(packs, month, month - 1)
  } by {
    shelves_agree(outlook, situation, packs, month, month)
  }

  prove every month: Size {
    if month >= outlook.months.size { situation.shortage(packs, month) == 0 }
  } by {
    no_shortage_once_over(situation, packs, month)
  }
}

spec fn shortages_agree(outlook: Outlook, situation: Situation, packs: Int) -> Bool {
  every month: Size {
    situation.shortage(packs, month)
      == if month < outlook.months.size { shortage(outlook, packs, month) } else { 0 }
  }
}

pub proof fn sizes_agree(outlook: Outlook, situation: Situation, packs: Size) {
  require stands_for(outlook, situation)
  require every other: Size { does_as_well(outlook, packs, other) }
  require every fewer in 0..packs { not does_as_well(outlook, fewer, packs) }
  claim every other: Size { situation.is_enough(other) == is_enough(outlook, other) }
  claim situation.is_best_buy(packs)

  prove every other: Size {
    situation.is_enough(other) == is_enough(outlook, other)
      and situation.does_as_well(packs, other) == does_as_well(outlook, packs, other)
      and situation.does_as_well(other, packs) == does_as_well(outlook, other, packs)
  } by {
    verdicts_agree(outlook, situation, packs, other)
    verdicts_agree(outlook, situation, other, packs)
  }
}

proof fn verdicts_agree(outlook: Outlook, situation: Situation, packs: Size, other: Size) {
  require stands_for(outlook, situation)
  claim situation.is_enough(packs) == is_enough(outlook, packs)
  claim situation.does_as_well(packs, other) == does_as_well(outlook, packs, other)

  figures_agree(outlook, situation, packs)
  figures_agree(outlook, situation, other)
}

pub proof fn totals_agree(balances: [Balance], situation: Situation, packs: Size, end: Size) {
  require every month: Size {
    situation.shortage(packs, month)
      == if month < balances.size { balances[month].shortage } else { 0 }
  }

  claim balances[..min(end, balances.size)].sum(month => month.shortage)
    == situation.shortage_before(packs, end)

  if end > 0 { totals_agree(balances, situation, packs, end - 1) }
}

proof fn shelves_agree(
  outlook: Outlook,
  situation: Situation,
  packs: Size,
  month: Int,
  later: Int,
) {
  require stands_for(outlook, situation),
    month <= outlook.months.size,
    -1 <= later <= outlook.months.size
  claim carried_into(outlook, packs, month, later) == situation.carried_into(packs, month, later)

  if month > 0 {
    shelves_agree(outlook, situation, packs, month - 1, month - 1)
    shelves_agree(outlook, situation, packs, month - 1, later)
  }
}

pub proof fn no_shortage_once_over(situation: Situation, packs: Size, month: Int) {
  require situation.facts.is_over_by(month), situation.offer.pack >= 0
  claim situation.shortage(packs, month) == 0

  never_below_nothing(situation, packs, month, month)
}

pub proof fn never_below_nothing(situation: Situation, packs: Size, month: Int, later: Int) {
  require situation.offer.pack >= 0
  claim situation.carried_into(packs, month, later) >= 0
    and situation.facts.supply(month, later) >= 0

  if month > 0 { never_below_nothing(situation, packs, month - 1, later) }
}

pub spec fn agree_before(one: Facts, other: Facts, end: Int) -> Bool {
  every month in 0..end {
    one.demand(month) == other.demand(month)
      and (every days: Int {
        one.demand_of_first_days(month, days) == other.demand_of_first_days(month, days)
      })
      and every later: Int { one.supply(month, later) == other.supply(month, later) }
  }
}

pub proof fn same_until(one: Situation, other: Situation, packs: Int, month: Size) {
  require one.offer == other.offer, agree_before(one.facts, other.facts, month)
  claim every later: Int {
    one.carried_into(packs, month, later) == other.carried_into(packs, month, later)
  }

  claim every done in 0..month { one.shortage(packs, done) == other.shortage(packs, done) }

  if month > 0 { same_until(one, other, packs, month - 1) }
}

// The database gives the phones and the stock in no particular order.
pub proof fn order_of_rows_is_ignored(
  situation: Situation,
  phones: List<Phone>,
  spares: List<Spares>,
  packs: Size,
  month: u32,
) {
  require is_permutation(phones, situation.facts.phones),
    is_permutation(spares, situation.facts.stock)

  spec other = Situation { ..situation, facts: Facts { ..situation.facts, phones, stock: spares } }
  claim other.shortage(packs, month) == situation.shortage(packs, month)

  same_until(situation, other, packs, month + 1)
}
