// Carries what's proved of a projection's numbered months over to the records. Nothing here runs.
import ./forecast { Phone, Spares, is_outlook_of, terms_of }
import ./meaning { Facts, Plan }
import ./projection { Balance, Outlook, all_arriving, carried_into, expiring, shortage, stock }
import ./sizing { does_as_well, is_enough }

pub spec fn stands_for(outlook: Outlook, plan: Plan) -> Bool {
  is_outlook_of(outlook, plan.facts)
    and terms_of(outlook.offer) == plan.terms
    and plan.facts.is_over_by(outlook.months.size)
}

pub proof fn figures_agree(outlook: Outlook, plan: Plan, packs: Size) {
  require stands_for(outlook, plan)
  claim every month in 0..outlook.months.size {
    all_arriving(outlook, packs, month) == plan.arrived(packs, month)
      and expiring(outlook, packs, month) == plan.expired(packs, month)
      and stock(outlook, packs, month, month) == plan.available(packs, month)
  }

  claim shortages_agree(outlook, plan, packs)

  prove every month in 0..outlook.months.size {
    carried_into(outlook, packs, month, month) == plan.carried_into(packs, month, month)
      and carried_into(outlook, packs, month, month - 1)
        == plan.carried_into(packs, month, month - 1)
  } by {
    shelves_agree(outlook, plan, packs, month, month)
  }

  prove every month: Size {
    if month >= outlook.months.size { plan.shortage(packs, month) == 0 }
  } by {
    no_shortage_once_over(plan, packs, month)
  }
}

spec fn shortages_agree(outlook: Outlook, plan: Plan, packs: Int) -> Bool {
  every month: Size {
    plan.shortage(packs, month)
      == if month < outlook.months.size { shortage(outlook, packs, month) } else { 0 }
  }
}

pub proof fn sizes_agree(outlook: Outlook, plan: Plan, packs: Size) {
  require stands_for(outlook, plan)
  require every other: Size { does_as_well(outlook, packs, other) }
  require every fewer in 0..packs { not does_as_well(outlook, fewer, packs) }
  claim every other: Size { plan.is_enough(other) == is_enough(outlook, other) }
  claim plan.is_best_buy(packs)

  prove every other: Size {
    plan.is_enough(other) == is_enough(outlook, other)
      and plan.does_as_well(packs, other) == does_as_well(outlook, packs, other)
      and plan.does_as_well(other, packs) == does_as_well(outlook, other, packs)
  } by {
    verdicts_agree(outlook, plan, packs, other)
    verdicts_agree(outlook, plan, other, packs)
  }
}

proof fn verdicts_agree(outlook: Outlook, plan: Plan, packs: Size, other: Size) {
  require stands_for(outlook, plan)
  claim plan.is_enough(packs) == is_enough(outlook, packs)
  claim plan.does_as_well(packs, other) == does_as_well(outlook, packs, other)

  figures_agree(outlook, plan, packs)
  figures_agree(outlook, plan, other)
}

pub proof fn totals_agree(balances: [Balance], plan: Plan, packs: Size, end: Size) {
  require every month: Size {
    plan.shortage(packs, month) == if month < balances.size { balances[month].shortage } else { 0 }
  }

  claim balances[..min(end, balances.size)].sum(month => month.shortage)
    == plan.shortage_before(packs, end)

  if end > 0 { totals_agree(balances, plan, packs, end - 1) }
}

proof fn shelves_agree(outlook: Outlook, plan: Plan, packs: Size, month: Int, later: Int) {
  require stands_for(outlook, plan),
    month <= outlook.months.size,
    -1 <= later <= outlook.months.size
  claim carried_into(outlook, packs, month, later) == plan.carried_into(packs, month, later)

  if month > 0 {
    shelves_agree(outlook, plan, packs, month - 1, month - 1)
    shelves_agree(outlook, plan, packs, month - 1, later)
  }
}

pub proof fn no_shortage_once_over(plan: Plan, packs: Size, month: Int) {
  require plan.facts.is_over_by(month), plan.terms.pack >= 0
  claim plan.shortage(packs, month) == 0

  never_below_nothing(plan, packs, month, month)
}

pub proof fn never_below_nothing(plan: Plan, packs: Size, month: Int, later: Int) {
  require plan.terms.pack >= 0
  claim plan.carried_into(packs, month, later) >= 0 and plan.facts.supply(month, later) >= 0

  if month > 0 { never_below_nothing(plan, packs, month - 1, later) }
}

pub spec fn agree_before(one: Facts, other: Facts, end: Int) -> Bool {
  every month in 0..end {
    one.demand(month) == other.demand(month)
      and (every days: Int {
        one.early_demand(month, days) == other.early_demand(month, days)
      })
      and every later: Int { one.supply(month, later) == other.supply(month, later) }
  }
}

pub proof fn same_until(one: Plan, other: Plan, packs: Int, month: Size) {
  require one.terms == other.terms, agree_before(one.facts, other.facts, month)
  claim every later: Int {
    one.carried_into(packs, month, later) == other.carried_into(packs, month, later)
  }

  claim every done in 0..month { one.shortage(packs, done) == other.shortage(packs, done) }

  if month > 0 { same_until(one, other, packs, month - 1) }
}

// The database gives the phones and the stock in no particular order.
pub proof fn order_of_rows_is_ignored(
  plan: Plan,
  phones: List<Phone>,
  spares: List<Spares>,
  packs: Size,
  month: u32,
) {
  require is_permutation(phones, plan.facts.phones), is_permutation(spares, plan.facts.stock)

  spec other = Plan { ..plan, facts: Facts { ..plan.facts, phones, stock: spares } }
  claim other.shortage(packs, month) == plan.shortage(packs, month)

  same_until(plan, other, packs, month + 1)
}
