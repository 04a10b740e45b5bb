# The Last Order of Spares

When a supplier stops making a screen or a battery, a company's phone fleet manager gets one last chance
to buy it. This HTTP service works out how many to buy. Technicians record the parts that they fit, the
phones that they retire and the pieces that they salvage. From those records, the service derives failure
rates by handset age, and projects the stock month by month against the retirement plan. It recommends a
number of packs, gives the chance of running out, and later names the phones to retire early if the
spares won't last.

## Running it

You need Stet, and Postgres 14 or later.

    export ADMIN_TOKEN=$(openssl rand -hex 16)
    stet build
    kit/bin/with-database tmp/main

That serves http://127.0.0.1:8080 on a development database. Set `DATABASE_URL` to use your own,
`HOST` and `PORT` to listen elsewhere, and `HOSTS` to the names that it's called by. `ADMIN_TOKEN` is
the bearer token of account 1, the first manager. It can't be revoked, so to end it, change the
setting and restart.

## Sizing a last order

This example needs an empty database, `curl` 7.82 or later and GNU `date`. Open another shell, set
`ADMIN_TOKEN` to the same token, and define two shortcuts:

    api() { curl -s -X "$1" "127.0.0.1:8080$2" -H "Authorization: Bearer $ADMIN_TOKEN" ${3:+--json "$3"}; echo; }
    on() { date -u -d "$1" '+"%F"'; }

Record a model with a battery that keeps for two years, one phone, two spares and one repair:

    api POST /models '{"name": "Finch 4"}'
    api POST /models/1/parts '{"name": "battery", "assumptions": {"shelf_life_months": 24}}'
    api POST /handsets '{"model_id": 1, "serial": "F001", "in_service_on": '$(on '-6 months')', "planned_retirement": '$(on '+20 months')'}'
    api POST /parts/1/lots '{"quantity": 2}'
    api POST /handsets/1/repairs '{"part_id": 1, "lot_id": 1}'

Enter the supplier's terms, and ask how many to buy. The reply has `"packs":2`, and the projection
behind that.

    api PUT /parts/1/last-order '{"deadline": '$(on '+1 week')', "delivery_on": '$(on '+1 month')', "pack_size": 2}'
    api GET /parts/1/recommendation

If you order only one pack, a warning says that the phone should retire early:

    api PUT /parts/1/last-order/packs '{"packs": 1}'
    api GET /models/1/warnings

Even two packs cover only average luck. To accept just one chance in twenty of buying too few, set a
limit of 5 percent. The recommendation then has a `safe_order` of 5 packs, which the last line orders.

    api PATCH /parts/1 '{"assumptions": {"max_risk_percent": 5}}'
    api GET /parts/1/recommendation
    api PUT /parts/1/last-order/packs '{"packs": 5}'

## Reading the advice

This section says what the figures mean, and NOTES.md says exactly how they're counted.

### What it rests on

**Repairs that haven't been entered yet still lower the failure rates,** since their days count as days
without one. Enter any backlog before you order, and set a part's `history_from` if its repairs have only
been recorded since some date. A part with no history gets 409 `no_history` in place of a recommendation
or a risk.

A part's `assumptions` say what its history can't:

| Assumption | Meaning | Default |
|-|-|-|
| `shelf_life_months` | How long a bought spare keeps, from delivery. **Set this for batteries** | It doesn't age |
| `salvage_life_months` | How long a salvaged one keeps, from its donor's retirement | The shelf life |
| `salvage_percent` | How many retiring phones will yield a usable part | 0 |
| `margin_percent` | Added to the expected failures. With none, the recommendation covers only average luck | 0 |
| `max_risk_percent` | The limit for the safe order and for alerts, from 1 to 50 | Null, so there are neither |

### The recommendation

The recommendation is the fewest packs that avoid a shortage in its projection. It sizes the whole order,
in place of any packs that are already on order, and it places nothing. If no order avoids a shortage,
its `packs` is null, `first_shortage` says when the shortage comes, and `projection.packs` is the fewest
that do all that buying can.

An order serves its month from its delivery day on, and the days before that have only the other spares.
So a month of a projection can show both a `shortage` and spares `left`.

### The chances and the safe order

A part's risk allows for luck in the failures and the salvage, and for rates that rest on few repairs. It
has two chances, in percent:

- `run_out_percent` is the chance that some repair finds no spare. Each of `months` has that chance up
  to the month's end.
- `too_few_percent` is the chance that more packs would have served more repairs. It leaves out what no
  purchase could help, before the order arrives or after it expires. It's null if the part has no last
  order, or once that has been delivered. Otherwise it's given, even if the deadline has passed with
  nothing ordered.

Each is estimated from 25,000 possible futures, to within 2 points, or within 1 if it's under 10. So 0.0
isn't a guarantee. **These chances don't foresee wear that hasn't begun, or a wrong assumption.** If you
expect older phones to do worse than any have yet, add a `margin_percent`, which the chances include.

If the part has a limit, the recommendation has a `safe_order`, with `packs`, `quantity` and their `risk`.
It's the fewest packs whose `too_few_percent` is at or under the limit, and never fewer than the
recommendation's projection has. Look at its `run_out_percent` too. If that's still high, the danger is
before the order arrives or after it expires, and more packs won't remove it. The limit changes no figure
of a projection, a recommendation or a warning.

### Warnings and alerts

A part's order is settled once its packs have been decided or its deadline has passed. From then on, the
warnings reply has a warning for the part if its projection has a shortage. Send that warning's
`retirements` to `PATCH /retirement-plan`, and they end the shortage, apart from its
`unavoidable_shortage`. That's what falls in this month, before the order arrives, or in the month of a
mid-month delivery.

The reply also lists a settled part in `at_risk` if it has some history and its `run_out_percent` is above
its limit, whether or not it's warned of. Such an alert has `part_id`, `part`, `run_out_percent`, and
`from`, the first month that's above the limit. When you get one:

1. Deal with any cautions, and check the part's stock and assumptions.
2. If the order is still open, ask for the recommendation again, and raise the order to the safe one.
3. If it's closed, or more packs wouldn't help, get spares elsewhere and record them as a lot, strip
   the phones that have retired, or ask for an earlier delivery if the gap is before it.
4. Otherwise retire some phones earlier, with `PATCH /retirement-plan`. Start with those that would
   still be in service in `from`. An alert names no phones, so move some and ask again. A warning's
   `retirements` cover only average luck.

### Cautions

Every projection and risk, including a recommendation's, and the warnings reply have a list, `cautions`.
Each names records that can't settle what will happen. The figures still go by those records, so **don't
take "0 packs" or "no warnings" as an all-clear until the list is empty.**

| `code` | Meaning | What to do |
|-|-|-|
| `plan_overdue` | That many `handsets` of the model haven't retired, and were planned to before today. The figures have them go at the end of this month | List them with `GET /handsets?model_id=1&overdue=true`. Record the retirement of those that have gone, and give the rest their real dates with `PATCH /retirement-plan` |
| `order_overdue` | The undelivered order of `part_id` was due before today, and either it's still open or the figures count some of its packs. They expect it next month, aged from the day that it was due | If the packs have come, record the delivery. If they're late or the date is wrong, give the right `delivery_on` with `PUT /parts/:id/last-order`. If they'll never come, set `packs` to 0, with an `ordered_on` no later than the deadline, which ends the caution once that has passed. `?packs=0` shows the projection without them |
| `no_history` | No recorded repair counts toward the rates of `part_id`, so its demand is zero | Record its past repairs, with a null `lot_id`, and check that `history_from` doesn't leave them all out. If it really has never failed, judge its stock yourself |
| `order_undecided` | Only in the warnings reply. The order of `part_id` is open until `deadline`, and its packs haven't been decided, so the part has no warning or alert yet, however short it will run | Ask for the recommendation, and set the packs with `PUT /parts/:id/last-order/packs` by that day. If you want none, set them to 0 |

The plan's caution comes first, and then each part's by id, in the table's order. The warnings reply
covers every part that has a last order, whether or not it's warned of.

## Keeping the records

### Names

No two models may have the same name, nor any two parts of one model, ignoring case, spaces at the ends
and repeated spaces. Such a name gets 409 `name_taken`. Names are shown as they were typed. Pairs that
were already saved are the exception (see Upgrading).

### Use-by dates

A lot is some spares that came in together. Its `use_by` never moves with the assumptions if somebody
stated it, on receipt or by correcting the lot. Every other lot's date follows the part's current
assumptions, and is null if they give it no life. Recorded repairs stand, so if a spare was fitted after
the date that the assumptions give, its lot's date is the day of its latest fitting.

Only a manager may correct a lot to a later date than it has, whether that's stated or assumed. A
technician gets 403, but may give the same date or an earlier one, or give any date to a new lot or to
one that has none.

### Correcting a retirement

A retirement can be corrected to an earlier or a later day, even once the phone has been stripped. The
failure rates follow at once, as do the dates of its salvaged spares that have no stated date, and so all
the advice. No repair, quantity, stated date or planned retirement changes. A correction is refused with:

- 400 if the day is missing, null, in the future or before the phone entered service.
- 409 `not_retired` if the phone is in service.
- 409 if the day is before one of the phone's repairs, or 409 `salvaged_earlier` if it's after a part was
  salvaged from it.
- 403 if it's a technician's, and would give one of the phone's lots a later `use_by` than it has.

### The last order's delivery

An order can be changed through its deadline, until it's delivered. It has one delivery at a time, which
becomes a lot, and any later shipment is an ordinary lot.

Undoing a delivery removes its lot, with any write-offs. The order is awaited again with the same terms
and packs, and can be delivered again. An undo gets 409 `not_delivered` if there's nothing to undo, and
`lot_in_use` while a recorded repair has a spare from that lot.

## Known limits

- **A part shipment misleads, whichever way it's recorded.** If it's recorded as the delivery, the rest of
  the order is dropped until you record that as a lot. If it's recorded as a lot, it counts twice, since
  the whole order is still awaited.
- **Stripping the wrong phone retires it for good.** A retirement can't be undone once a part has been
  salvaged, even if that spare is written off.
- **A small fleet's wear is understated.** A year of age with little history takes much of its rate from
  the year before, so a rise shows only in part.
- **Spares that expire partway through the last phone's month don't count in it,** even if they outlast
  the phone. That can bring a warning of a shortage that wouldn't happen.
- **Some names that look alike count as two.** That's so if they differ only by a zero-width space, or by
  the case of a Turkish dotless i. One handset can then yield both parts.

## Routes

Bodies are JSON, and `?` marks an optional field. Anyone with an account may use a route unless it's
marked **M**, for managers. A list takes `limit`, and `after` from the last page's `next`. A write that
repeats an `Idempotency-Key` header within a day isn't done twice, except that issuing a token always
makes a new one.

| Route | Takes or gives |
|-|-|
| `GET`, `POST /accounts` **M** | `name`, `role` (`technician` or `manager`) |
| `POST`, `DELETE /accounts/:id/token` **M** | Issues or revokes the account's token, except account 1's |
| `GET /models`, `POST` **M** | `name` |
| `GET /models/:id/parts`, `POST` **M** | `name`, `history_from?`, `assumptions?` |
| `GET /parts/:id`, `PATCH` **M** | Any of the same |
| `POST /handsets` **M** | `model_id`, `serial`, `in_service_on`, `planned_retirement` |
| `GET /handsets` | Filters by `model_id`, `serial`, `retired` or `overdue` |
| `GET /handsets/:id`, `DELETE` **M** | Only one with no repairs or salvage can be deleted |
| `PATCH /retirement-plan` **M** | `retirements`: a list of `handset_id`, `retire_on`, `instead_of?` |
| `POST /handsets/:id/retirement`, `DELETE` **M** | `retired_on?` |
| `PATCH /handsets/:id/retirement` | `retired_on`. Corrects the day, and gives the handset. **M** if that gives a lot a later date |
| `POST /handsets/:id/salvage` | `part_id`, `salvaged_on?`. Gives a lot of one |
| `POST /handsets/:id/repairs` | `part_id`, `lot_id` (null if the spare wasn't from stock), `fitted_on?` |
| `GET /repairs`, `DELETE /repairs/:id` | Filters by `handset_id` or `part_id`. Deleting puts the spare back |
| `GET`, `POST /parts/:id/lots` | `quantity`, `received_on?`, `use_by?`. Filters by `usable` |
| `POST /lots/:id/write-offs` | `quantity` |
| `PUT /lots/:id/use-by` | `use_by`. **M** if it's later than the date that the lot has |
| `GET /parts/:id/last-order`, `PUT` **M** | The supplier's `deadline`, `delivery_on` and `pack_size` |
| `PUT /parts/:id/last-order/packs` **M** | `packs`, `ordered_on?` |
| `POST /parts/:id/last-order/delivery`, `DELETE` **M** | What arrived, as for a lot. Deleting undoes a mistaken one |
| `GET /parts/:id/failure-rates` | Gives repairs per handset-year, for each year of age |
| `GET /parts/:id/projection` | Gives each month's demand and stock, and `cautions`. `?packs=3` tries another order |
| `GET /parts/:id/risk` | Gives the chances of running out, and `cautions`. `?packs=3` tries another order |
| `GET /parts/:id/recommendation` | Gives `packs`, `quantity`, their `projection` and `risk`, and the `safe_order` |
| `GET /models/:id/warnings` | Gives each part that will run short, with `retirements` to send to the plan, and `at_risk` and `cautions` |

## Upgrading

Earlier builds dated a lot once, and didn't record whether its date was stated. So of the lots that
they saved, one with no date, or with just the date that its part's assumptions give at the upgrade,
follows the assumptions from then on, even if somebody did state that date. Any other is taken as
stated, even if it came from a shelf life that had since been corrected. **Check those lots,** and mend
a wrong date with `PUT /lots/:id/use-by`.

Stop every copy of such a build before you start this one, which upgrades the database. An earlier
build won't start on it again.

If a token was issued to account 1 through the API, the upgrade ends it. Use `ADMIN_TOKEN`, or add
another manager.

Earlier builds compared names exactly, so a model may have both "battery" and "Battery". Such pairs of
parts or models stay, and keep working. **They're still two parts:** each has its own history, stock and
order, and one handset can yield both. Nothing merges them, so pick one to use, and rename the other,
say to "old battery". A model can't be renamed.

## What's proved, and what's only tested

**These are proved,** for any phones, stock, order, assumptions and failure rates. A shortage here means
one in the projection, which takes average luck. Most of the claims are in src/reports/, and
src/meaning.stet says what their words mean.

- Every figure of a projection follows from the records. A spare counts only in months that it's good
  through, and never twice. An order that isn't overdue serves from its delivery day on, and not before.
- The recommendation is the fewest packs that avoid a shortage, or else that do all that buying can. It's
  refused only if there's no open order or no history.
- A part has a warning, with the right month and amounts, just when its order is settled and a shortage
  is coming. Retiring the phones that it names ends all but that part's unavoidable shortage. It isn't
  proved that each of them has to go, or what that does to other parts.
- Each reply has just the cautions that the table above calls for.
- Every route gives the same chances for the same packs, and more packs never raise one. The safe order
  and each part's alert follow from those chances as described above.
- After the first year of age, a year's rate is at least five sixths of the year before's while no handset
  has over 30 days in it. It's at least two thirds while fewer than three repairs were to be expected.
- Given a lot's date before and after a correction, a technician is refused just when the spare would
  keep longer, and a manager never is.

The proofs take each handset's id to be unique, and say nothing of a request that panics or runs out of
time.

**The database checks these on every write.** A handset yields each part at most once, and only after it
has been retired, and that record can't be deleted or moved. No repair is recorded or edited to have a
spare that had expired, and no date is stated that's earlier than a repair. Each lot's stock is what came
in, less what was fitted or written off. A delivered order is awaited again only if its lot is gone.

**Everything else is only tested,** including these:

- Reading the records, dating the lots, deriving the rates, gathering each part's warning and alert into
  one reply, and writing the JSON are compared with plain models, on made-up records.
- The chances themselves are compared with true chances in a few cases, and more loosely with a plain
  model's. An estimate can miss its bounds by luck, about once in two million.
- Tests check that the order of entry changes no figure, and that an expired spare changes no chance.
- Tests cover who may do what, names, tokens, upgrades, retries, and requests that come at the same time.

`stet prove` checks the proofs, and `stet test --scripts` runs the tests. One of those is
test/large_fleet.py, which needs Python and `psql`. It plans 20 years for 100,000 phones, where a
recommendation or a risk takes a second or two, and warnings take up to five for each part. The warnings
reply is allowed ten minutes, and slow/many_parts.py, which is run by hand, tries it on 40 such parts.
