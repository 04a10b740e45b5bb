// Turns the fleet, its retirement plan, the stock and the last order, which go by dates, into
// numbered months. Whatever has to be rounded is rounded toward a shortage.
//
// All of the advice about a part starts from its Forecast, which `PartRecords.forecast` makes. It
// still knows the phones, so it can try retiring some early. From there, it goes two ways:
// - For average luck, an Outlook keeps just each month's demand and spares, and the offer. With a
//   number of packs, `projection.project` turns that into a Balance for each month.
// - For the chances, a Sampler keeps the odds of the failures and the salvage. Each Future that it
//   draws is one way that those could turn out, and has an Outcome, which says how many packs it
//   would take. Chances counts the outcomes.
import sql { Row }
import time { Date, YearMonth }
import ./assumptions { Assumptions, use_by }
import ./delivery { Delivery, Demand }
import ./meaning { Facts, Situation, OfferFacts, calendar_month, last_month, month_of, wear_in }
import ./projection { Amount, Batch, Month, Offer, Outlook, one_part, unexpired }
import ./wear { Ages, Rate, Rates, days_in_year }

// A handset in service. `retire_on` is the last day of service in the plan.
pub data Phone is Row { id: Int, in_service_on: Date, retire_on: Date }
pub data Spares is Row { quantity: Size, use_by: Date? }

pub data FleetMonth { in_service: Size = 0, retiring: Size = 0, summed_rates: Rate = 0 }

// It runs from the rest of this month to the month in which the last phone retires.
pub type Forecast {
  pub readonly today: Date,
  pub readonly assumptions: Assumptions,
  pub readonly rates: Rates,
  pub readonly phones: List<Phone>,
  stock: List<Spares>,
  pub readonly months: List<YearMonth>,
  pub readonly fleet: List<FleetMonth>,
  pub readonly offer: Offer? = none,  // None unless the part has a last order that's undelivered.
}
  claim @fleet.size == @months.size and are_months_from(@today, @months)
  claim every phone in @phones { last_month(@today, phone) < @months.size }

  // The totals never fall out of step with the plan.
  claim every month in 0..@fleet.size { adds_up(@fleet[month], @today, @rates, @phones, month) }

pub fn Forecast.new(
  today: Date,
  assumptions: Assumptions,
  rates: Rates,
  phones: [Phone],
  stock: [Spares],
) -> Forecast {
  claim result.facts() == Facts { today, assumptions, rates, phones, stock }
  claim result.offer is none
  claim result.months.size == 1 or not result.facts().is_over_by(result.months.size - 1)

  last_day = phones.map(phone => phone.last_day(today)).max() else today
  months = months_through(today, last_day)
  var fleet = List.filled(months.size, FleetMonth {})
  for at, phone in phones {
    invariant every month in 0..fleet.size {
      adds_up(fleet[month], today, rates, phones[..at], month)
    }

    count(edit fleet, today, months, rates, phone, 1)
  }

  Forecast { today, assumptions, rates, phones, stock, months, fleet }
}

fn months_through(today: Date, last_day: Date) -> List<YearMonth> {
  require today <= last_day
  claim result.size == month_of(today, last_day) + 1 and are_months_from(today, result)

  List.filled_by(month_number(today, last_day) + 1, month => {
    today.year_month().plus_months(month) else panic("it's no later than the last day")
  })
}

// A phone that has outstayed its plan is taken to retire at the end of this month.
pub fn Phone.last_day(self, today: Date) -> Date {
  if @retire_on < today { today.year_month().last_day() } else { @retire_on }
}

// Whether `month` would be better off if this phone retired just before it.
pub fn Forecast.gains_by_retiring(self, phone: Phone, month: Int) -> Bool {
  claim if result { month <= last_month(@today, phone) } else { @facts().is_spared(phone, month) }

  if month > month_number(@today, phone.last_day(@today)) { return false }
  salvage = @salvage(1, month - 1)
  (salvage.amount > 0 and month < salvage.expires)
    or @rates.sum_over(phone.ages_in(@months[month], @today)) > 0
}

// Changes the plan for `phones[at]`.
pub fn Forecast.retire_early(edit self, at: Int, retire_on: Date) {
  require 0 <= at < @phones.size, @today <= retire_on < @phones[at].last_day(@today)
  claim @facts() == Facts {
    ..(old self).facts(),
    phones: (old @phones).with_item_at(at, Phone { ..(old @phones)[at], retire_on }),
  }

  claim @months == old @months and @offer == old @offer

  count(edit @fleet, @today, @months, @rates, @phones[at], -1)
  @phones[at].retire_on = retire_on
  count(edit @fleet, @today, @months, @rates, @phones[at], 1)
}

// Adds a phone's share to each month, or with a `sign` of -1 takes it away.
fn count(
  edit fleet: List<FleetMonth>,
  today: Date,
  months: [YearMonth],
  rates: Rates,
  phone: Phone,
  sign: Int,
) {
  proved require fleet.size == months.size and are_months_from(today, months)
  proved require sign == 1 or sign == -1
  spec last = last_month(today, phone)
  claim fleet.size == months.size and last < months.size
  claim every month in 0..fleet.size {
    fleet[month].in_service
        == (old fleet)[month].in_service + (if month <= last { sign } else { 0 })
      and fleet[month].retiring
        == (old fleet)[month].retiring + (if month == last { sign } else { 0 })
      and fleet[month].summed_rates.units
        == (old fleet)[month].summed_rates.units + wear_in(today, rates, phone, month) * sign
  }

  retires_in = month_number(today, phone.last_day(today))
  for month in 0..retires_in + 1 {
    fleet[month].in_service += sign
    fleet[month].summed_rates += rates.sum_over(phone.ages_in(months[month], today)) * sign
  }

  fleet[retires_in].retiring += sign
}

// The phone's ages on the days of this month that it has yet to serve.
fn Phone.ages_in(self, month: YearMonth, today: Date) -> Ages {
  first_day = max(month.first_day(), today)
  last_day = min(month.last_day(), @last_day(today))
  Ages.between(@in_service_on, first_day, last_day)
}

pub fn Forecast.demand(self, month: Int) -> Amount {
  claim result == @facts().demand(month)

  @demand_for(@fleet[month].summed_rates)
}

// The demand of no more than the first so many `days` that are left of that month.
fn Forecast.demand_of_first_days(self, month: Int, days: Size) -> Amount {
  require 0 <= month < @months.size
  claim result == @facts().demand_of_first_days(month, days)

  var summed_rates: Rate = 0
  for at, phone in @phones {
    invariant summed_rates.units
      == @phones[..at].sum(each => @facts().wear_of_first_days(each, month, days))

    if month > month_number(@today, phone.last_day(@today)) { continue }
    Ages { first, end } = phone.ages_in(@months[month], @today)
    summed_rates += @rates.sum_over(Ages { first, end: min(end, first + days) })
  }

  @demand_for(summed_rates)
}

fn Forecast.demand_for(self, summed_rates: Rate) -> Amount {
  claim result == @facts().demand_for(summed_rates.units)

  parts = summed_rates.mul_div(100 + @assumptions.margin_percent, 100 * days_in_year, :up)
    else panic("the fraction is less than one")
  (parts * one_part).to_int(:up)
}

// This month has the stock on hand. Each later one has the salvage from the month before.
pub fn Forecast.arrivals(self, month: Int) -> List<Batch> {
  claim result.sum(batch => batch.amount) == @facts().all_supply(month)
  claim every later: Int { unexpired(result, later) == @facts().supply(month, later) }

  if month == 0 {
    return @stock.map(spares => Batch {
      amount: spares.quantity * one_part,
      expires: @expiry(spares.use_by),
    })
  }

  [@salvage(@fleet[month - 1].retiring, month - 1)]
}

pub fn Forecast.salvage(self, donors: Size, retired_in: Int) -> Batch {
  claim result.amount == 10 * @assumptions.salvage_percent * donors
  claim result.expires == @facts().salvage_expiry(retired_in)

  amount = donors * one_part * @assumptions.salvage_percent / 100
  earliest_use_by = use_by(@months[retired_in].first_day(), @assumptions.salvage_life())
  Batch { amount, expires: @expiry(earliest_use_by) }
}

pub fn Forecast.set_offer(edit self, pack_size: Int, delivery_on: Date) {
  claim offer_facts(@offer) == @facts().offer(pack_size, delivery_on)
  claim @facts() == (old self).facts() and @months == old @months

  expires = @expiry(use_by(delivery_on, @assumptions.shelf_life_months))
  @offer = Offer { pack: pack_size * one_part, delivery: Delivery(@today, delivery_on), expires }
}

// How many of the month's days pass before the order comes, or none unless it comes in mid-month.
pub fn Forecast.days_before_order(self, month: Int) -> Size? {
  (try @offer).delivery.splits_after(month)
}

pub fn Forecast.month(self, number: Int) -> Month {
  claim is_month_of(result, @situation(), number)

  days = @days_before_order(number)
  before_order = days.map(count => @demand_of_first_days(number, count)) else 0
  Month { demand: Demand { total: @demand(number), before_order }, arrivals: @arrivals(number) }
}

pub fn Forecast.outlook(self) -> Outlook {
  claim result.months.size == @months.size and result.offer == @offer
  claim is_outlook_of(result, @facts())

  Outlook { months: List.filled_by(@months.size, number => @month(number)), offer: @offer }
}

// It's later than any month of the calendar.
pub const no_expiry = 12 * 10_000

fn Forecast.expiry(self, last_good_day: Date?) -> Int {
  claim result == meaning.expiry(@today, last_good_day)

  first_expired_month(@today, last_good_day else return no_expiry)
}

fn month_number(today: Date, day: Date) -> Int { today.year_month().months_until(day.year_month()) }

// A spare counts in a month only if it's good through all of it.
fn first_expired_month(today: Date, last_good_day: Date) -> Int {
  claim every day: Date {
    if day > last_good_day { month_of(today, day) >= result }
  }

  claim result >= month_of(today, last_good_day)

  month = month_number(today, last_good_day)
  if last_good_day == last_good_day.year_month().last_day() { month + 1 } else { month }
}

// ## What the claims mean

pub spec fn Forecast.facts(self) -> Facts {
  Facts { today: @today, assumptions: @assumptions, rates: @rates, phones: @phones, stock: @stock }
}

pub spec fn Forecast.situation(self) -> Situation {
  Situation { facts: @facts(), offer: offer_facts(@offer) }
}

pub spec fn offer_facts(offer: Offer?) -> OfferFacts {
  order = offer else return meaning.no_offer()
  OfferFacts {
    pack: order.pack,
    arrives: order.delivery.month,
    days_before: order.delivery.days_before,
    expires: order.expires,
  }
}

spec fn are_months_from(today: Date, months: [YearMonth]) -> Bool {
  1 <= months.size <= no_expiry
    and every month in 0..months.size { calendar_month(today, month) == months[month] }
}

spec fn adds_up(
  totals: FleetMonth,
  today: Date,
  rates: Rates,
  phones: [Phone],
  month: Int,
) -> Bool {
  totals.in_service == phones.count(phone => month <= last_month(today, phone))
    and totals.retiring == phones.count(phone => month == last_month(today, phone))
    and totals.summed_rates.units == phones.sum(phone => wear_in(today, rates, phone, month))
}

pub spec fn is_month_of(month: Month, situation: Situation, number: Int) -> Bool {
  month.demand.total == situation.facts.demand(number)
    and month.demand.before_order == situation.before_order(number)
    and month.arrivals.sum(batch => batch.amount) == situation.facts.all_supply(number)
    and every later: Int {
      unexpired(month.arrivals, later) == situation.facts.supply(number, later)
    }
}

pub spec fn is_outlook_of(outlook: Outlook, facts: Facts) -> Bool {
  every number, month in outlook.months {
    is_month_of(month, Situation { facts, offer: offer_facts(outlook.offer) }, number)
  }
}
