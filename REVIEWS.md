# Reviews

Both bugs below have since been fixed, as have the points on one old phone, an undecided order and a delivery
in mid-month. The owner has chosen to keep the other points as built.

## 2027-01-09, at 422c0ec (second review)

One new bug, which takes only ordinary records. This review looked where the one below didn't. The code
hasn't changed since, so that one's bug and points still stand.

### Bug: on a large batch's birthday, the advice drops to "0 packs" and "0.0% risk", with no caution

- **Input.** On 2027-01-09, 20,000 phones entered service on 2026-01-09, and are planned to retire on
  2028-12-31. They had 4,000 repairs from no lot, spread evenly up to yesterday, and none has been entered
  yet today. The part has `max_risk_percent` 5 and no stock. The last order has `deadline` 2027-01-19,
  `delivery_on` 2027-01-09 and `pack_size` 10. Ask for the recommendation.
- **Right answer.** About 790 packs. If the phones are one day younger, it's 793, and the safe order is 818.
  The only news is a day that has hardly begun, which can't show that the part has stopped failing. NOTES.md
  says that "a quiet spell lowers a rate only slowly", and its rule 11 forbids advice that rests on missing
  history without saying so.
- **What it did.** The second year's rate is 0.000000, from 20,000 handset-days, after 0.200000 in the
  first. So there's no demand for two years: `packs` is 0, the safe order is 0, `run_out_percent` is 0.0, and
  `cautions` is empty. With 0 packs ordered, `warnings`, `at_risk` and `cautions` are all empty too, which
  README.md presents as the all-clear. Entering one repair today makes it 73 packs, and 115 to be safe.
- **Smaller fleets get it too, if entry lags.** Take 2,000 phones that entered service on 2026-01-03, with 600
  repairs in their first year and none entered for the last seven days, as after a holiday. They also get 0
  packs and 0.0%, where phones a week younger get 119. And 5,000 phones with 1,000 repairs go from 199 packs
  to 144 on the birthday itself.

Those were seen in the built server. On a test's clock, the 20,000 phones' rate also fell from 0.2 to 0 from
one day to the next, with no record changed. The figures do follow NOTES.md's formula for the rates, and the
proved floor of two thirds doesn't reach them. So that formula and the two rules above disagree here.

### For the owner to decide

These follow NOTES.md or README.md, but could hurt. The worst is first.

1. **One old phone makes the safe order too small.** 200 phones entered service on 2026-07-01, which is also
   `history_from`, retire on 2030-12-31, and had 10 repairs. With no stock, delivery today and packs of 1, the
   safe order at 5% is 121. If just one of them entered service on 2022-07-01 instead, it's 100, shown as 4.8%
   too few, though the first fleet shows 15.8% for 100. The rates are all but the same, and three of the added
   years have no history at all. Should years that borrow one rate also share its uncertainty?
2. **The warnings are silent until it's too late to buy, if nobody decides the order.** 100 phones entered
   service on 2026-01-10, retire on 2027-12-31, and had 50 repairs. There's no stock, the limit is 5, and
   delivery would be on 2027-02-01. On the deadline's own day, `warnings`, `at_risk` and `cautions` are all
   empty. With the deadline a day earlier, all 100 phones are to retire this month. Should an undecided order
   have a caution?
3. **An early shipment misleads, whichever way it's recorded.** Take those phones, with 5 in stock and packs
   of 10. If 6 packs are on order and the first box of 10 is recorded as the delivery, the other 50 are
   forgotten, and the warning retires all 100 phones by April. If 3 packs are on order and they're recorded as
   an ordinary lot, they count twice, and a true warning of 13.9 short goes away. Neither has a caution.

### What else was tried, with no fault found

- Upgrading databases that five earlier builds had filled (067df8f, 4121aa8, 417509c, 26ea49b and e7fd5bb),
  with two new copies starting at once. Records, technicians' tokens and a retry's key survived. The lots'
  dates and advice changed only for the first build's part whose shelf life came late, as README.md says, and
  the rates changed only from the two builds before their formula did. The first build then refused to start.
- Moving a test's clock from 2027-12-31 into 2028, past a lot's date, a deadline, a delivery date and a
  planned retirement, with a repair retried across it.
- Cutting the database's connections several times a second during 1,500 repairs with retries. Each was
  recorded once. Also a dump and restore, with another date style and time zone for the database's role.
- 150,000 phones, 50,000 salvaged lots and 1.1 million repairs, of which 100,000 came from one lot while 16
  callers fitted more from it. No request took a second, and the lot added up.
- One `Idempotency-Key` across accounts, routes, bodies and a refusal, other content types, odd queries,
  paging, partial changes to the assumptions, and README.md's examples, which gave the figures that it says.

Not tried: a request that's still running at midnight, and two copies whose clocks differ.

## 2027-01-09, at 3dc712d

One bug, which takes an unusual delivery date. Every example was seen in the built server on that day.

### Bug: a delivery date that has passed can turn the advice into "0 packs", with no caution

- **Input.** 100 phones entered service on 2026-01-10, are planned to retire on 2027-12-31, and had 50
  repairs from no lot on 2026-06-01. The part has `shelf_life_months` 12, `max_risk_percent` 5 and a new
  lot of 5. The last order has `deadline` 2027-01-20 and `pack_size` 5, and its `delivery_on` is typed with
  last year's number, as 2026-02-01. Ask for the recommendation.
- **Right answer.** The reply says that it rests on an overdue order, as NOTES.md's rule 11 requires, or
  else the date is refused. That date alone decides the advice: with 2027-02-01, it's 9 packs, and the safe
  order is 12.
- **What it did.** `packs` is null, `projection.packs` is 0, and the safe order is 0 packs with a
  `too_few_percent` of 0.0. All three `cautions` lists are empty. `first_shortage` is 2027-02 and
  `run_out_percent` is 100.0, so the manager is told that buying can't help, while the order is still open.
  It's the same with 10 packs on order, although the projection route then has `order_overdue`.

The reply does meet README.md's narrower wording of that caution, so the two rules disagree here.

### For the owner to decide

These follow NOTES.md or README.md, but could hurt. The worst is first.

1. **A delivery in mid-month makes the safe order too small.** The rest of that month's repairs are taken
   to be beyond help, though they'll use the order's spares. Take 100 phones as above, but retiring on
   2027-03-31, with 100 repairs, no shelf life, no stock, packs of 1 and a limit of 5. For delivery today,
   the safe order is 31. For delivery tomorrow it's 24, shown as 3.5% too few, although those 24 show 33.9%
   if they come a day sooner. The reply does have a null `packs` and a high `run_out_percent`, but README.md
   says that more packs won't remove that danger. Should the order cover the month in which it arrives?
2. **Stripping the wrong phone retires it for good.** Even with the lot written off, a manager can't undo
   the retirement, delete the phone or add its serial again, and its later repairs get `not_in_service`. So
   a working phone drops out of the demand. Should a manager be able to undo an unused salvage?
3. **A small fleet's wear is much understated.** Ten phones are three years old, and each had its one repair
   in the third year. That year's rate shows 0.45, and not 1.0. For two more years, the recommendation is 9
   spares and the safe order at 5% is 16, with no caution, where a repair a year would take about 20.
4. **Two corrections that the last ticket allows are refused** (NOTES.md's open questions). A technician who
   moved a stripped phone back to 2026-03-31 gets 403 for 2026-04-30, though its spare is dead on either
   date. If a retirement and its salvage were both entered as 2026-03-01, not even a manager can move the
   retirement later, so the spare's date and the rates stay wrong.
5. **Spares that outlast the last phone can still be called short.** With 100 phones retiring on 2028-01-05,
   and 1,000 spares good until 2028-01-09, the warning has all 100 go on 2027-12-31. With an order that
   keeps until that day in place of the stock, the recommendation's `packs` is null.
6. **Some names that look alike are two parts.** One phone yielded both "battery" and "battery" followed by
   a zero-width space, as pasted text may have. It also yielded the Turkish "ışık" and its capitals, "IŞIK".
7. **`too_few_percent` isn't null when the deadline has passed with nothing ordered.** It showed 99.9.
   That's as the ticket on risk asked, but README.md says that it's null "if no order is to come".

### What else was tried, with no fault found

- 120 random companies, with corrected retirements, against a model written apart from the project's. The
  rates, demand, shortages and packs were exact, and the chances were within the model's sampling error.
  Following each of 73 warnings left only its unavoidable shortage.
- The ends of every range of dates, lives, margins and pack sizes, odd names, misspelt and repeated fields,
  and huge ids. Every manager's route as a technician and as a stranger.
- 32 callers at once fitting, retiring, salvaging, correcting, deleting, naming, delivering and undoing, and
  repeating one `Idempotency-Key`. A second copy of the server was killed among 2,000 repairs, which were
  then all sent again, and each was recorded once. A revoked token stopped working on both copies.
- 120,000 phones over 20 years, with a warning that named 100,001, and the whole plan changed while repairs
  came in. None of those took over 2 seconds, and 40 recommendations at once took 9.

Not tried: upgrading an earlier build's database, and a request across midnight.
