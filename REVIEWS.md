# Reviews

## 2027-01-09, at 3dc712d

One bug, which takes an unusual delivery date. Every example was seen in the built server on that day.

### Bug: a delivery date that has passed can turn the advice into "0 packs", with no caution

- **Input.** 100 phones entered service on 2026-01-10, are planned to retire on 2027-12-31, and had 50
  repairs from no lot on 2026-06-01. The part has `shelf_life_months` 12, `max_risk_percent` 5 and a new
  lot of 5. The last order has `deadline` 2027-01-20 and `pack_size` 5, and its `delivery_on` is typed with
  last year's number, as 2026-02-01. Ask for the recommendation.
- **Right answer.** The reply says that it rests on an overdue order, as NOTES.md's rule 11 requires, or
  else the date is refused. That date alone decides the advice: with 2027-02-01, it's 9 packs, and the safe
  order is 12.
- **What it did.** `packs` is null, `projection.packs` is 0, and the safe order is 0 packs with a
  `too_few_percent` of 0.0. All three `cautions` lists are empty. `first_shortage` is 2027-02 and
  `run_out_percent` is 100.0, so the manager is told that buying can't help, while the order is still open.
  It's the same with 10 packs on order, although the projection route then has `order_overdue`.

The reply does meet README.md's narrower wording of that caution, so the two rules disagree here.

### For the owner to decide

These follow NOTES.md or README.md, but could hurt. The worst is first.

1. **A delivery in mid-month makes the safe order too small.** The rest of that month's repairs are taken
   to be beyond help, though they'll use the order's spares. Take 100 phones as above, but retiring on
   2027-03-31, with 100 repairs, no shelf life, no stock, packs of 1 and a limit of 5. For delivery today,
   the safe order is 31. For delivery tomorrow it's 24, shown as 3.5% too few, although those 24 show 33.9%
   if they come a day sooner. The reply does have a null `packs` and a high `run_out_percent`, but README.md
   says that more packs won't remove that danger. Should the order cover the month in which it arrives?
2. **Stripping the wrong phone retires it for good.** Even with the lot written off, a manager can't undo
   the retirement, delete the phone or add its serial again, and its later repairs get `not_in_service`. So
   a working phone drops out of the demand. Should a manager be able to undo an unused salvage?
3. **A small fleet's wear is much understated.** Ten phones are three years old, and each had its one repair
   in the third year. That year's rate shows 0.45, and not 1.0. For two more years, the recommendation is 9
   spares and the safe order at 5% is 16, with no caution, where a repair a year would take about 20.
4. **Two corrections that the last ticket allows are refused** (NOTES.md's open questions). A technician who
   moved a stripped phone back to 2026-03-31 gets 403 for 2026-04-30, though its spare is dead on either
   date. If a retirement and its salvage were both entered as 2026-03-01, not even a manager can move the
   retirement later, so the spare's date and the rates stay wrong.
5. **Spares that outlast the last phone can still be called short.** With 100 phones retiring on 2028-01-05,
   and 1,000 spares good until 2028-01-09, the warning has all 100 go on 2027-12-31. With an order that
   keeps until that day in place of the stock, the recommendation's `packs` is null.
6. **Some names that look alike are two parts.** One phone yielded both "battery" and "battery" followed by
   a zero-width space, as pasted text may have. It also yielded the Turkish "ışık" and its capitals, "IŞIK".
7. **`too_few_percent` isn't null when the deadline has passed with nothing ordered.** It showed 99.9.
   That's as the ticket on risk asked, but README.md says that it's null "if no order is to come".

### What else was tried, with no fault found

- 120 random companies, with corrected retirements, against a model written apart from the project's. The
  rates, demand, shortages and packs were exact, and the chances were within the model's sampling error.
  Following each of 73 warnings left only its unavoidable shortage.
- The ends of every range of dates, lives, margins and pack sizes, odd names, misspelt and repeated fields,
  and huge ids. Every manager's route as a technician and as a stranger.
- 32 callers at once fitting, retiring, salvaging, correcting, deleting, naming, delivering and undoing, and
  repeating one `Idempotency-Key`. A second copy of the server was killed among 2,000 repairs, which were
  then all sent again, and each was recorded once. A revoked token stopped working on both copies.
- 120,000 phones over 20 years, with a warning that named 100,001, and the whole plan changed while repairs
  came in. None of those took over 2 seconds, and 40 recommendations at once took 9.

Not tried: upgrading an earlier build's database, and a request across midnight.
