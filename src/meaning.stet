// What the records say about each month ahead, as NOTES.md has it. The claims of the forecast and
// the reports are in these terms. Nothing here runs, and it calls none of the service's code.
//
// Months are numbered from 0, which is today's. Amounts are in thousandths of a part.
import time { Date, YearMonth, epoch_day }
import ./forecast { Assumptions, Phone, Spares }
import ./wear { Rates }

pub spec data Facts {
  today: Date,
  assumptions: Assumptions,
  rates: Rates,
  phones: List<Phone>,  // Those that are in service.
  stock: List<Spares>,
}

// ## The calendar

pub spec fn month_of(today: Date, day: Date) -> Int {
  (day.year - today.year) * 12 + day.month - today.month
}

pub spec fn calendar_month(today: Date, month: Int) -> YearMonth? {
  if 0 <= month < 120_000 { today.year_month().plus_months(month) } else { none }
}

// ## Demand

// A phone that has outstayed its plan retires in this month.
pub spec fn last_month(today: Date, phone: Phone) -> Int {
  max(month_of(today, phone.retire_on), 0)
}

// The yearly failure rate at the phone's age, added up over the days that it has yet to serve in
// that month.
pub spec fn wear_in(today: Date, rates: Rates, phone: Phone, month: Int) -> Int {
  if month > last_month(today, phone) { return 0 }
  calendar = calendar_month(today, month) else return 0
  first_day = if month == 0 { today } else { calendar.first_day() }
  is_cut_short = month == last_month(today, phone) and phone.retire_on >= today
  last_day = if is_cut_short { phone.retire_on } else { calendar.last_day() }
  born = epoch_day(phone.in_service_on)
  rates.added_up(epoch_day(first_day) - born, epoch_day(last_day) - born + 1)
}

pub spec fn Facts.in_service(self, month: Int) -> Int {
  @phones.count(phone => month <= last_month(@today, phone))
}

pub spec fn Facts.retiring(self, month: Int) -> Int {
  @phones.count(phone => month == last_month(@today, phone))
}

pub spec fn Facts.wear(self, month: Int) -> Int {
  @phones.sum(phone => wear_in(@today, @rates, phone, month))
}

pub spec fn Facts.demand(self, month: Int) -> Int {
  (@wear(month) * (100 + @assumptions.margin_percent)).ceil_div(100 * 365 * 1000)
}
