# Notes

## Open questions

None.

## Rules that must always hold

Comments in src/reports/ cite these by number.

1. A handset gives up each of its parts at most once, whatever case or spacing a new part's name is
   typed in, and only after it has been retired.
2. An expired spare is never fitted, never counts toward a future repair and never lowers a chance,
   whenever its shelf life was entered.
3. No spare is used or counted twice. The stock is what came in, less what was fitted or written off.
   The last order is either awaited or in its lot, even when an undo races a repair or a delivery.
4. The recommendation is the smallest whole number of packs that avoids a shortage in the projection
   that comes with it.
5. The safe order is the fewest packs, and no fewer than the recommendation's projection has, for which
   the risk route shows a `too_few_percent` at or under the limit.
6. More packs never raise a chance that's shown.
7. Once the order is settled, a coming shortage is warned of, and retiring the phones that the warning
   names prevents it, unless it falls in this month, before the order arrives, or in the month of a
   mid-month delivery.
8. Advice never rests on an overdue phone, an overdue order or missing history without a caution, and
   the warnings reply has one whenever an open order is overdue or undecided.
9. In its month, an order that isn't overdue counts from its delivery day on, and never before.
10. In its first 30 days, a year of age keeps at least five sixths of the year before's rate.
11. The same records and assumptions give exactly the same figures and chances all day, whichever were
    entered first, and whether a retirement's day was right at first or has been corrected.
12. Changing the assumptions or correcting a retirement alters no repair, quantity, stated date or
    planned retirement. No repair blocks a change of the assumptions, and a refused correction alters
    nothing.
13. Only a manager changes the retirement plan, the assumptions or the order, undoes a delivery, or
    gives a lot a later date than it has. That goes for a stated or an assumed date, and for one that
    moves when its donor's retirement is corrected.
14. A token stops working once a reply says that it has been revoked or replaced.

## Other rules

These are the ones that neither SPEC.md nor README.md gives.

Records:

- It serves one company: every account sees the whole fleet.
- Days are in UTC. Something that happened is dated today unless the request says otherwise, and
  never in the future.
- A handset has one of each of its model's parts. It's in service on its first and last days.
- A serial has only letters and digits, and its case is ignored.
- In a name, a tab or a no-break space counts as a space, and "ß" is "ss" in another case. Accents count,
  so "ecran" and "écran" are two names.
- Changing only the case or spacing of a part's name is a renaming, so it's refused for either of a pair
  that an earlier build saved.
- A part's old name is free. If "battery" is renamed and a new "battery" is added, a handset that yielded
  the first can yield the second.
- A salvage's own day can't be corrected, so if that was entered too early, the retirement can go no later
  than it.
- If a retirement's correction has several faults, `not_retired` comes before the 400 for a day that's in
  the future or before service, and `salvaged_earlier` comes before a technician's 403.
- An order's `delivery_on` may be before its deadline.
- A delivery can be undone after the deadline too. For a part with no last order, an undo gets 404.
- A change to the plan is made wholly or not at all, and is refused if an `instead_of` is out of date.
- Dates are in 1980 to 2199, a plan ends within 20 years of this one, and a lot or an order has at
  most a million spares.

Use-by dates:

- A spare may be fitted on its use-by date.
- A lot that has its date from a late fitting can take another repair on or before that day. If that's
  today, the lot is usable until today ends.
- A life that ends in a month too short for its day ends on that month's last day.
- Correcting a lot states its date, even if that's the date it had. It's refused if a spare was fitted
  after it. A stated date can be corrected again, but not withdrawn.

Failure rates:

- A year of age is 365 days. Its rate is its repairs over the time that handsets, including retired
  ones, have spent at that age, rounded up to a millionth.
- A year with under 30 handset-years of history is topped up to 30 at the rate of the year before, or
  for the first year, at the rate of all ages together. Ages past the record keep the last rate.
- If a year's own rate is lower than the one that it would be topped up at, even the first year's, it also
  needs enough history to expect ten repairs at that rate, and 180 days for each handset that has any in
  that year. It's topped up to the most of those. So a quiet spell lowers a rate only slowly.
- The oldest age on record usually has the least history. So luck can still move an order by a third or
  more.

The projection:

- It runs from today to the last planned retirement, in thousandths of a part, with demand rounded up.
  A shortage of any size counts, and isn't carried into the next month.
- The spares that expire first are used first. A spare counts in a month only if it's good for all
  that's left of that month.
- An order shows as `arrived` in the month of its delivery. That month's demand before the day is rounded
  up by itself.
- An overdue order has its caution even if every phone retires before next month.
- Salvage is expected in the month after a planned retirement, and is taken to age from the first day
  of the retirement's month. So it may gain a month once it's recorded. Once a phone has retired,
  only what's recorded as salvaged from it counts, so one that hasn't been stripped counts for
  nothing.

Warnings:

- Phones go as late as they can, at the end of the month before a shortage, beginning with those that
  were due to go soonest. That may be far more phones than if some went sooner.
- If some packs are to come in mid-month, all of that month's shortage is in `unavoidable_shortage`, even
  what falls after they've come.
- Each part is advised on by itself, so ask again after changing the plan.

Chances:

- Failures are Poisson, at the failure rates with the margin, over the days that the projection counts.
  They aren't rounded up, as its demand is.
- Each year of age's rate is multiplied, for the whole future, by a gamma-distributed factor with
  mean 1. Its shape is that year's repairs, but at least 10, or at least the repairs of all years if
  those are under 10. But a year with no repairs, other than the first, shares the factor of the year
  before, as do ages past the record.
- Each retiring phone yields one whole part with a chance of `salvage_percent`. All else goes as in the
  projection.
- A chance is rounded to the nearest tenth, and it's that figure which is compared with the limit.
- `too_few_percent` counts a repair after the order expires if more packs would have saved a
  longer-lasting spare for it.
- An alert goes by `run_out_percent`, even when no purchase could help. So a part can be in `at_risk` as
  soon as its safe order is placed.
- The risk route refuses `?packs=` as `no_offer` before it refuses a part as `no_history`.
- A safe order, like a recommendation, is given even if it's more than an order may have.
