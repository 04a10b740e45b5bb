// Why the chosen retirements end a shortage. Retiring a phone on the eve of a month changes no
// month before it, and once every phone that would wear has gone, that month needs nothing.
part of early_retirement

// ## One phone

// What the month's repairs need beyond its own salvage.
spec fn need(facts: Facts, month: Int) -> Int { facts.demand(month) - facts.supply(month, month) }

// Whether `now` is `original` with the chosen phones retired, all of them before `month`.
spec fn has_followed(original: Facts, now: Facts, chosen: [Retirement], month: Int) -> Bool {
  now == Facts { ..original, phones: now.phones }
    and now.phones.size == original.phones.size
    and (every early in chosen { month_of(now.today, early.retire_on) < month })
    and if has_unique_ids(original.phones) {
      original.can_follow(chosen)
        and every at, phone in original.phones { now.phones[at] == replanned(phone, chosen) }
    }
}

// Whether `now` is `was` with a phone that would have served in `month` retired on its eve.
spec fn moves_one(was: Facts, now: Facts, at: Int, eve: Date, month: Int) -> Bool {
  0 <= at < was.phones.size
    and 1 <= month <= last_month(was.today, was.phones[at])
    and calendar_month(was.today, month - 1) is some(calendar)
    and eve == calendar.last_day()
    and now == Facts {
      ..was,
      phones: was.phones.with_item_at(at, Phone { ..was.phones[at], retire_on: eve }),
    }
}

proof fn one_more_followed(
  original: Facts,
  was: Facts,
  now: Facts,
  chosen: [Retirement],
  at: Int,
  early: Retirement,
  month: Int,
) {
  require has_followed(original, was, chosen, month),
    moves_one(was, now, at, early.retire_on, month)
  require early.handset_id == was.phones[at].id, early.instead_of == was.phones[at].retire_on
  claim has_followed(original, now, chosen + [early], month)
}

proof fn earlier_months_stand(was: Facts, now: Facts, at: Int, eve: Date, month: Int) {
  require moves_one(was, now, at, eve, month)
  claim agree_before(was, now, month)
}

proof fn no_need_once_spared(facts: Facts, month: Int) {
  require every phone in facts.phones { facts.is_spared(phone, month) }
  claim need(facts, month) <= 0
}

// ## One month

// What `month` has apart from its own salvage.
spec fn before_salvage(situation: Situation, packs: Int, month: Int) -> Int {
  situation.carried_into(packs, month, month) + situation.ordered(packs, month, month)
}

// No earlier month has changed, and phones have gone only if the shelf fell short of the need.
spec fn is_retiring_for(month: Int, on_shelf: Int, was: Facts, now: Facts, gone: Int) -> Bool {
  agree_before(was, now, month)
    and if gone == 0 { now == was } else { gone > 0 and need(was, month) > on_shelf }
}

spec fn is_mended_until(
  before: Situation,
  facts: Facts,
  packs: Int,
  chosen: [Retirement],
  end: Int,
) -> Bool {
  first = before.first_avoidable(packs)
  (if chosen.is_empty() {
    facts == before.facts
  } else {
    end > first and before.needs_mending(packs)
  })
    and every month in 0..end {
      Situation { ..before, facts }.shortage(packs, month)
        == if month < first { before.shortage(packs, month) } else { 0 }
    }
}

proof fn one_month_more(
  before: Situation,
  was: Situation,
  now: Situation,
  packs: Size,
  had_chosen: [Retirement],
  chosen: [Retirement],
  month: Size,
) {
  spec on_shelf = before_salvage(was, packs, month)

  require was.offer == before.offer, now.offer == before.offer, before.offer.pack >= 0
  require now.before_order(month) <= now.facts.demand(month)
  require is_mended_until(before, was.facts, packs, had_chosen, month)
  require if month < before.first_avoidable(packs) {
    now == was and chosen == had_chosen
  } else {
    is_retiring_for(month, on_shelf, was.facts, now.facts, chosen.size - had_chosen.size)
      and need(now.facts, month) <= on_shelf
  }

  claim is_mended_until(before, now.facts, packs, chosen, month + 1)
  claim every later: Int {
    now.carried_into(packs, month, later) == was.carried_into(packs, month, later)
  }

  bridge.same_until(was, now, packs, month)
  bridge.never_below_nothing(now, packs, month, month)
}

// ## Every month

proof fn mended_for_good(
  before: Situation,
  facts: Facts,
  packs: Size,
  chosen: [Retirement],
  end: Size,
) {
  require before.offer.pack >= 0, before.facts.is_over_by(end), facts.is_over_by(end)
  require has_followed(before.facts, facts, chosen, end),
    is_mended_until(before, facts, packs, chosen, end)
  claim if has_unique_ids(before.facts.phones) { before.is_mended_by(packs, chosen) }

  after = Situation { ..before, facts }
  prove if has_unique_ids(before.facts.phones) { before.following(chosen) == after }
  prove every month: Size {
    if month >= end {
      after.shortage(packs, month) == 0 and before.shortage(packs, month) == 0
    }
  } by {
    bridge.no_shortage_once_over(after, packs, month)
  }
}
