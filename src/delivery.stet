// When the last order comes. It serves its month from its delivery day on, so a delivery in
// mid-month splits that month in two: the days before it have only the other spares, and the rest
// have the order too.
import time { Date }
import ./projection { Amount }

// The month in which it comes, and how many of that month's days are still to pass before it does.
pub data Delivery { month: Int, days_before: Size = 0 }

// An order that's overdue is expected at the start of next month.
pub fn Delivery.new(today: Date, delivery_on: Date) -> Delivery {
  if delivery_on < today { return Delivery { month: 1 } }
  month = today.year_month().months_until(delivery_on.year_month())
  Delivery { month, days_before: delivery_on.day - if month == 0 { today.day } else { 1 } }
}

// After how many days it splits that month, or none if it leaves the month whole.
pub fn Delivery.splits_after(self, month: Int) -> Size? {
  if month == @month and @days_before > 0 { @days_before } else { none }
}

// The first month that has the order for all of its days.
pub fn Delivery.first_whole_month(self) -> Int {
  if @splits_after(@month) is none { @month } else { @month + 1 }
}

// A month's repairs. If a delivery splits the month, `before_order` is those that come before it.
pub data Demand { total: Amount, before_order: Amount = 0 } where before_order <= total
