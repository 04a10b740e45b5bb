// Inputs for tests of the planning code, and a slow projection to compare the real one with.
import time { Date }
import ./delivery { Delivery, Demand }
import ./forecast { Phone }
import ./projection { Balance, Batch, Month, Offer, Outlook }
import ./wear { Ages, Rates }

pub type Few = Int where 0 <= it <= 7

pub data Sample {
  months: List<(Few, List<(Few, Few)>)>,
  pack: Few,
  arrives: Few,
  life: Few,
  before_order: Few,
}

pub fn Sample.outlook(self) -> Outlook {
  var months = List<Month>()
  for number, (total, batches) in @months {
    arrivals =
      batches.first_items(2).map(((amount, life)) => Batch { amount, expires: number + life - 1 })
    before_order = if number == @arrives { min(@before_order, total) } else { 0 }
    months.push(Month { demand: Demand { total, before_order }, arrivals })
  }

  Outlook {
    months,
    offer: Offer {
      pack: @pack + 1,
      delivery: Delivery { month: @arrives },
      expires: @arrives + @life,
    },
  }
}

// Keeps each spare by itself, as the month in which it expires.
pub fn spare_by_spare(outlook: Outlook, packs: Int) -> List<Balance> {
  var spares = List<Int>(), balances = List<Balance>()
  for number, month in outlook.months {
    var arrived = 0, expired = 0, used = 0, shortage = 0
    for is_order_in in [false, true] {
      carried = spares.size
      if not is_order_in {
        for batch in month.arrivals { spares.grow_by(batch.amount, batch.expires) }
      } else if outlook.offer is some(offer) and offer.delivery.month == number {
        for _ in 0..packs { spares.grow_by(offer.pack, offer.expires) }
      }

      arrived += spares.size - carried
      expired += spares.count(expires => expires <= number)
      spares.retain(expires => expires > number)
      spares.sort_by(expires => -expires)
      Demand { total, before_order } = month.demand
      repairs = if is_order_in { total - before_order } else { before_order }
      for _ in 0..repairs {
        if spares.pop() is none { shortage += 1 } else { used += 1 }
      }
    }

    available = spares.size + used
    balances.push(Balance { arrived, expired, available, used, shortage })
  }

  balances
}

pub fn on(date: Str) -> Date { Date.parse(date) else panic("the test's date is valid") }

pub fn days_after(day: Date, days: Int) -> Date {
  day.plus_days(days) else panic("the test's date is near")
}

pub fn next_day(day: Date) -> Date { days_after(day, 1) }

// Turns the calendar's pages, and goes back to the last day that the month has.
pub fn months_after(day: Date, months: Int) -> Date {
  var year = Int(day.year), month = day.month + months
  while month > 12 {
    year += 1
    month -= 12
  }

  for number in reverse 1..=day.day {
    if Date.of(year, month, number) is some(date) { return date }
  }

  panic("every month has a first day")
}

// A handset of any age needs a hundredth of a part each day.
pub fn steady_rates() -> Rates { Rates([Ages { first: 0, end: 100 }], [0]) }

pub fn phones_until(retire_on: [Str]) -> List<Phone> {
  List.filled_by(retire_on.size, id => Phone {
    id,
    in_service_on: on("2026-01-01"),
    retire_on: on(retire_on[id]),
  })
}
