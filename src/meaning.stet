// What the records say about each month ahead, as README.md and NOTES.md have it. The claims of the
// forecast and the reports are in these terms. Nothing here runs, and it calls none of the
// service's code.
//
// Months are numbered from 0, which is today's. Amounts are in thousandths of a part.
import time { Date, YearMonth, epoch_day, month_length }
import ./assumptions { Assumptions, Life }
import ./early_retirement { Retirement }
import ./forecast { Phone, Spares, no_expiry }
import ./wear { Rates }

pub spec data Facts {
  today: Date,
  assumptions: Assumptions,
  rates: Rates,
  phones: List<Phone>,  // Those that are in service.
  stock: List<Spares>,
}

// ## The calendar

pub spec fn month_of(today: Date, day: Date) -> Int {
  (day.year - today.year) * 12 + day.month - today.month
}

pub spec fn calendar_month(today: Date, month: Int) -> YearMonth? {
  if 0 <= month < 120_000 { today.year_month().plus_months(month) } else { none }
}

// ## Demand

// A phone that has outstayed its plan retires in this month.
pub spec fn last_month(today: Date, phone: Phone) -> Int {
  max(month_of(today, phone.retire_on), 0)
}

// The phone's ages on the days that it has yet to serve in that month: the first, and one past the
// last.
pub spec fn ages_in(today: Date, phone: Phone, month: Int) -> (Int, Int) {
  if month > last_month(today, phone) { return (0, 0) }
  calendar = calendar_month(today, month) else return (0, 0)
  first_day = if month == 0 { today } else { calendar.first_day() }
  is_cut_short = month == last_month(today, phone) and phone.retire_on >= today
  last_day = if is_cut_short { phone.retire_on } else { calendar.last_day() }
  born = epoch_day(phone.in_service_on)
  (epoch_day(first_day) - born, epoch_day(last_day) - born + 1)
}

// The yearly failure rate at the phone's age, added up over those days.
pub spec fn wear_in(today: Date, rates: Rates, phone: Phone, month: Int) -> Int {
  (first, end) = ages_in(today, phone, month)
  rates.added_up(first, end)
}

// The same, over no more than the first so many `days` of them.
pub spec fn Facts.wear_of_first_days(self, phone: Phone, month: Int, days: Int) -> Int {
  (first, end) = ages_in(@today, phone, month)
  @rates.added_up(first, min(end, first + days))
}

pub spec fn Facts.in_service(self, month: Int) -> Int {
  @phones.count(phone => month <= last_month(@today, phone))
}

pub spec fn Facts.retiring(self, month: Int) -> Int {
  @phones.count(phone => month == last_month(@today, phone))
}

// Whether every phone has retired before `month`.
pub spec fn Facts.is_over_by(self, month: Int) -> Bool {
  every phone in @phones { last_month(@today, phone) < month }
}

pub spec fn Facts.wear(self, month: Int) -> Int {
  @phones.sum(phone => wear_in(@today, @rates, phone, month))
}

pub spec fn Facts.is_spared(self, phone: Phone, month: Int) -> Bool {
  wear_in(@today, @rates, phone, month) <= 0
}

pub spec fn Facts.demand_for(self, wear: Int) -> Int {
  (wear * (100 + @assumptions.margin_percent)).ceil_div(100 * 365 * 1000)
}

pub spec fn Facts.demand(self, month: Int) -> Int { @demand_for(@wear(month)) }

pub spec fn Facts.demand_of_first_days(self, month: Int, days: Int) -> Int {
  @demand_for(@phones.sum(phone => @wear_of_first_days(phone, month, days)))
}

// ## Supply

// The first month that a spare isn't good through.
pub spec fn expiry(today: Date, use_by: Date?) -> Int {
  day = use_by else return no_expiry
  month_of(today, day) + if day.day == month_length(day.year, day.month) { 1 } else { 0 }
}

spec fn Facts.salvage_life(self) -> Life? {
  @assumptions.salvage_life_months else @assumptions.shelf_life_months
}

// Expected salvage ages from the first day of the month in which its donors retire.
pub spec fn Facts.salvage_expiry(self, retired_in: Int) -> Int {
  life = @salvage_life() else return no_expiry
  retired_in + life
}

// All that comes in `month` apart from the order, even if it has expired.
pub spec fn Facts.all_supply(self, month: Int) -> Int {
  if month == 0 { return @stock.sum(spares => 1000 * spares.quantity) }
  10 * @assumptions.salvage_percent * @retiring(month - 1)
}

// What comes in `month` apart from the order, and is still good in `later`.
pub spec fn Facts.supply(self, month: Int, later: Int) -> Int {
  if month == 0 {
    @stock.sum(spares => if later < expiry(@today, spares.use_by) {
      1000 * spares.quantity
    } else {
      0
    })
  } else if later < @salvage_expiry(month - 1) {
    @all_supply(month)
  } else {
    0
  }
}

// How many days of its month come before `day`, leaving out those that are before today.
spec fn days_into_month(today: Date, day: Date) -> Int {
  day.day - if month_of(today, day) == 0 { today.day } else { 1 }
}

// What an `Offer` stands for: the size of a pack, the months in which it arrives and expires, and
// how many days of its first month are still to pass before it comes.
pub spec data OfferFacts { pack: Int, arrives: Int, expires: Int, days_before: Int }

pub spec fn no_offer() -> OfferFacts {
  OfferFacts { pack: 0, arrives: 0, expires: 0, days_before: 0 }
}

pub spec fn Facts.offer(self, pack_size: Int, delivery_on: Date) -> OfferFacts {
  is_overdue = delivery_on < @today
  OfferFacts {
    pack: 1000 * pack_size,
    arrives: if is_overdue { 1 } else { month_of(@today, delivery_on) },
    days_before: if is_overdue { 0 } else { days_into_month(@today, delivery_on) },
    expires: if @assumptions.shelf_life_months is some(life) {
      expiry(@today, delivery_on.plus_months(life))
    } else {
      no_expiry
    },
  }
}

// ## The shelf, if that many packs are bought
// These are projection.stet's figures, with no end to the months.

// The facts, together with the last order that may be added to them.
pub spec data Situation { facts: Facts, offer: OfferFacts }

// The part of the month's demand that falls before an order that comes in mid-month.
pub spec fn Situation.before_order(self, month: Int) -> Int {
  if month == @offer.arrives and @offer.days_before > 0 {
    @facts.demand_of_first_days(month, @offer.days_before)
  } else {
    0
  }
}

// What the order brings in `month` that's still good in `later`.
pub spec fn Situation.ordered(self, packs: Int, month: Int, later: Int) -> Int {
  if month == @offer.arrives and later < @offer.expires { packs * @offer.pack } else { 0 }
}

// What's left from before `month`, and is still good in `later`. The repairs before the order have
// only the other spares, and the rest have all that are then there. Those that expire first go
// first.
pub spec fn Situation.carried_into(self, packs: Int, month: Int, later: Int) -> Int {
  if month <= 0 { return 0 }
  last = month - 1
  on_hand = @carried_into(packs, last, last) + @facts.supply(last, last)
  lasting = @carried_into(packs, last, later) + @facts.supply(last, later)
  spare = max(on_hand - @before_order(last), 0)
  rest = @facts.demand(last) - @before_order(last)
  min(
    min(lasting, spare) + @ordered(packs, last, later),
    max(spare + @ordered(packs, last, last) - rest, 0),
  )
}

// What's on the shelf at the start of `month`, before any order comes in it.
pub spec fn Situation.on_hand(self, packs: Int, month: Int) -> Int {
  @carried_into(packs, month, month) + @facts.supply(month, month)
}

pub spec fn Situation.available(self, packs: Int, month: Int) -> Int {
  @on_hand(packs, month) + @ordered(packs, month, month)
}

pub spec fn Situation.arrived(self, packs: Int, month: Int) -> Int {
  @facts.all_supply(month) + if month == @offer.arrives { packs * @offer.pack } else { 0 }
}

pub spec fn Situation.expired(self, packs: Int, month: Int) -> Int {
  @carried_into(packs, month, month - 1) + @arrived(packs, month) - @available(packs, month)
}

pub spec fn Situation.shortage(self, packs: Int, month: Int) -> Int {
  short_before = max(@before_order(month) - @on_hand(packs, month), 0)
  max(@facts.demand(month) - @available(packs, month), short_before)
}

pub spec fn Situation.shortage_before(self, packs: Int, end: Int) -> Int {
  if end <= 0 { 0 } else { @shortage_before(packs, end - 1) + @shortage(packs, end - 1) }
}

pub spec fn Situation.is_enough(self, packs: Int) -> Bool {
  every month: Size { @shortage(packs, month) == 0 }
}

pub spec fn Situation.does_as_well(self, packs: Int, other: Int) -> Bool {
  every month: Size { @shortage(packs, month) <= @shortage(other, month) }
}

// No number does better in any month, and each smaller one does worse in some month.
pub spec fn Situation.is_best_buy(self, packs: Int) -> Bool {
  (every other: Size { @does_as_well(packs, other) })
    and every fewer in 0..packs { not @does_as_well(fewer, packs) }
}

// ## Retiring phones early

// A shortage before this month is put up with: it's in today's month, or in one that begins before
// the order arrives.
pub spec fn Situation.first_avoidable(self, packs: Int) -> Int {
  if packs > 0 {
    max(@offer.arrives + if @offer.days_before > 0 { 1 } else { 0 }, 1)
  } else {
    1
  }
}

pub spec fn has_unique_ids(phones: [Phone]) -> Bool {
  every at in 0..phones.size {
    every other in 0..at { phones[other].id != phones[at].id }
  }
}

// What a change to the plan has to be: it names each phone once, with the date that it has now.
pub spec fn Facts.can_follow(self, retirements: [Retirement]) -> Bool {
  every at, early in retirements {
    @today <= early.retire_on < early.instead_of
      and (any phone in @phones {
        phone.id == early.handset_id and phone.retire_on == early.instead_of
      })
      and every other in 0..at { retirements[other].handset_id != early.handset_id }
  }
}

pub spec fn replanned(phone: Phone, retirements: [Retirement]) -> Phone {
  early = retirements.first_where(each => each.handset_id == phone.id) else return phone
  Phone { ..phone, retire_on: early.retire_on }
}

pub spec fn Situation.following(self, retirements: [Retirement]) -> Situation {
  phones = @facts.phones.map(phone => replanned(phone, retirements))
  Situation { ..self, facts: Facts { ..@facts, phones } }
}

// No shortage that can be avoided is left, and the others are no worse.
pub spec fn Situation.is_mended_by(self, packs: Int, retirements: [Retirement]) -> Bool {
  @facts.can_follow(retirements) and every month: Size {
    @following(retirements).shortage(packs, month)
      == if month < @first_avoidable(packs) { @shortage(packs, month) } else { 0 }
  }
}

pub spec fn Situation.needs_mending(self, packs: Int) -> Bool {
  any month: Size {
    month >= @first_avoidable(packs) and @shortage(packs, month) > 0
  }
}

// ## That those months are the right ones

// A spare counts in a month just if it may be fitted on each of that month's days.
pub proof fn counts_only_while_good(today: Date, use_by: Date, day: Date) {
  claim (month_of(today, day) < expiry(today, use_by)) == (day.year_month().last_day() <= use_by)
  claim if day > use_by { month_of(today, day) >= expiry(today, use_by) }
}

// An order that isn't overdue counts on a day just if it has been delivered by then, and it doesn't
// expire in the month in which it comes.
pub proof fn counts_only_once_delivered(facts: Facts, delivery_on: Date, day: Date) {
  require facts.today <= delivery_on, facts.today <= day

  spec offer = facts.offer(1, delivery_on)
  spec month = month_of(facts.today, day)
  claim (delivery_on <= day)
    == (month > offer.arrives
      or (month == offer.arrives and days_into_month(facts.today, day) >= offer.days_before))
  claim offer.arrives < offer.expires
}

// No number of packs helps an earlier month, or the repairs before the order in its own month. But
// the rest of that month goes short only once the order's spares have all been used.
pub proof fn serves_from_its_day_on(situation: Situation, packs: Size) {
  spec month = situation.offer.arrives

  require situation.offer.pack >= 0, 0 <= month < situation.offer.expires

  claim every earlier in 0..month {
    situation.shortage(packs, earlier) == situation.shortage(0, earlier)
  }

  spec short_before = max(situation.before_order(month) - situation.on_hand(0, month), 0)
  claim situation.shortage(packs, month)
    == max(situation.shortage(0, month) - packs * situation.offer.pack, short_before)

  prove every earlier in 0..=month {
    situation.on_hand(packs, earlier) == situation.on_hand(0, earlier)
  } by {
    nothing_comes_early(situation, packs, earlier, earlier)
  }
}

proof fn nothing_comes_early(situation: Situation, packs: Int, month: Int, later: Int) {
  require month <= situation.offer.arrives
  claim situation.carried_into(packs, month, later) == situation.carried_into(0, month, later)

  if month > 0 {
    nothing_comes_early(situation, packs, month - 1, month - 1)
    nothing_comes_early(situation, packs, month - 1, later)
  }
}

// Whichever day of the month the donor retires on, its part isn't counted on for longer than it
// will keep, and at most one month of its life goes unused.
pub proof fn salvage_keeps_as_long_as_expected(facts: Facts, retired_on: Date, use_by: Date) {
  require facts.salvage_life() is some(life) and retired_on.plus_months(life) == use_by

  spec expected = facts.salvage_expiry(month_of(facts.today, retired_on))
  claim expected <= expiry(facts.today, use_by) <= expected + 1
}
