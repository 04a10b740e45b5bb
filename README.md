# The Last Order of Spares

An HTTP service on Postgres that sizes the final purchase of a discontinued phone part. Technicians
record parts fitted, phones retired and pieces salvaged. The service derives failure rates by handset
age, projects the stock month by month against the retirement plan, recommends how many packs to buy,
and later names the phones to retire early if the spares won't last. It also gives the chance of running
out, and the order that holds that to a limit. NOTES.md says how it counts.

## Running it

Postgres 14 or later has to be installed.

    export ADMIN_TOKEN=$(openssl rand -hex 16)
    stet build
    kit/bin/with-database tmp/main

That serves http://127.0.0.1:8080 on a development database. Set `DATABASE_URL` to use your own,
`HOST` and `PORT` to listen elsewhere, and `HOSTS` to the names that it's called by. `ADMIN_TOKEN` is
the bearer token of account 1, the first manager. It can't be revoked, so to end it, change the
setting and restart. With the same token in another shell (and GNU `date`):

    api() { curl -s -X "$1" "127.0.0.1:8080$2" -H "Authorization: Bearer $ADMIN_TOKEN" ${3:+--json "$3"}; echo; }
    on() { date -u -d "$1" '+"%F"'; }

    api POST /models '{"name": "Finch 4"}'
    api POST /models/1/parts '{"name": "battery", "assumptions": {"shelf_life_months": 24}}'
    api POST /handsets '{"model_id": 1, "serial": "F001", "in_service_on": '$(on '-6 months')', "planned_retirement": '$(on '+20 months')'}'
    api POST /parts/1/lots '{"quantity": 2}'
    api POST /handsets/1/repairs '{"part_id": 1, "lot_id": 1}'
    api PUT /parts/1/last-order '{"deadline": '$(on '+1 week')', "delivery_on": '$(on '+1 month')', "pack_size": 2}'
    api GET /parts/1/recommendation                     # 2 packs, and the projection behind that
    api PUT /parts/1/last-order/packs '{"packs": 1}'
    api GET /models/1/warnings                          # so F001 should retire early

## Routes

Bodies are JSON, and `?` marks an optional field. Anyone with an account may use a route unless it's
marked **M**, for managers. A list takes `limit`, and `after` from the last page's `next`. A write that
repeats an `Idempotency-Key` header within a day isn't done twice, except that issuing a token always
makes a new one.

| Route | Takes or gives |
|-|-|
| `GET`, `POST /accounts` **M** | `name`, `role` (`technician` or `manager`) |
| `POST`, `DELETE /accounts/:id/token` **M** | Issues or revokes the account's token, except account 1's |
| `GET /models`, `POST` **M** | `name` |
| `GET /models/:id/parts`, `POST` **M** | `name`, `history_from?`, `assumptions?` |
| `GET /parts/:id`, `PATCH` **M** | Any of the same |
| `POST /handsets` **M** | `model_id`, `serial`, `in_service_on`, `planned_retirement` |
| `GET /handsets` | Filters by `model_id`, `serial`, `retired` or `overdue` |
| `GET /handsets/:id`, `DELETE` **M** | Only one with no repairs or salvage can be deleted |
| `PATCH /retirement-plan` **M** | `retirements`: a list of `handset_id`, `retire_on`, `instead_of?` |
| `POST /handsets/:id/retirement`, `DELETE` **M** | `retired_on?` |
| `PATCH /handsets/:id/retirement` | `retired_on`. Corrects the day, and gives the handset. **M** if that gives a lot a later date |
| `POST /handsets/:id/salvage` | `part_id`, `salvaged_on?`. Gives a lot of one |
| `POST /handsets/:id/repairs` | `part_id`, `lot_id` (null if the spare wasn't from stock), `fitted_on?` |
| `GET /repairs`, `DELETE /repairs/:id` | Filters by `handset_id` or `part_id`. Deleting puts the spare back |
| `GET`, `POST /parts/:id/lots` | `quantity`, `received_on?`, `use_by?`. Filters by `usable` |
| `POST /lots/:id/write-offs` | `quantity` |
| `PUT /lots/:id/use-by` | `use_by`. **M** if it's later than the date that the lot has |
| `GET /parts/:id/last-order`, `PUT` **M** | The supplier's `deadline`, `delivery_on` and `pack_size` |
| `PUT /parts/:id/last-order/packs` **M** | `packs`, `ordered_on?` |
| `POST /parts/:id/last-order/delivery`, `DELETE` **M** | What arrived, as for a lot. Deleting undoes a mistaken one |
| `GET /parts/:id/failure-rates` | Gives repairs per handset-year, for each year of age |
| `GET /parts/:id/projection` | Gives each month's demand and stock, and `cautions`. `?packs=3` tries another order |
| `GET /parts/:id/risk` | Gives the chances of running out, and `cautions`. `?packs=3` tries another order |
| `GET /parts/:id/recommendation` | Gives `packs`, `quantity`, their `projection` and `risk`, and the `safe_order` |
| `GET /models/:id/warnings` | Gives each part that will run short, with `retirements` to send to the plan, and `at_risk` and `cautions` |

No two models may have the same name, nor any two parts of one model, ignoring case, spaces at the ends
and repeated spaces. Such a name gets 409 `name_taken`. Names are shown as they were typed. Pairs that
were already saved are the exception (see Upgrading).

An order serves its month from its delivery day on, and the days before that have only the other spares.
So a month can show both a `shortage` and spares `left`.

If no order avoids a shortage, the recommendation's `packs` is null, `first_shortage` says when it
comes, and `projection.packs` is the fewest that do all that buying can.

A retirement can be corrected to an earlier or a later day, even once the phone has been stripped. The
failure rates follow at once, as do the dates of its salvaged spares that have no stated date, and so all
the advice. No repair, quantity, stated date or planned retirement changes. A correction is refused with:

- 400 if the day is missing, null, in the future or before the phone entered service.
- 409 `not_retired` if the phone is in service.
- 409 if the day is before one of the phone's repairs, or 409 `salvaged_earlier` if it's after a part was
  salvaged from it.
- 403 if it's a technician's, and would give one of the phone's lots a later `use_by` than it has.

Undoing a delivery removes its lot, with any write-offs. The order is awaited again with the same terms
and packs, can be changed through its deadline, and can be delivered again. An undo gets 409
`not_delivered` if there's nothing to undo, and `lot_in_use` while a recorded repair has a spare from
that lot.

**Repairs that haven't been entered yet still lower the failure rates,** since their days count as days
without one. Enter any backlog before you order.

Set a part's `history_from` if its repairs have only been recorded since some date. Its `assumptions`:

| Assumption | Meaning | Default |
|-|-|-|
| `shelf_life_months` | How long a bought spare keeps, from delivery. **Set this for batteries** | It doesn't age |
| `salvage_life_months` | How long a salvaged one keeps, from its donor's retirement | The shelf life |
| `salvage_percent` | How many retiring phones will yield a usable part | 0 |
| `margin_percent` | Added to the expected failures. With none, the recommendation covers only average luck | 0 |
| `max_risk_percent` | The limit for the safe order and for alerts, from 1 to 50 | Null, so there are neither |

A lot's `use_by` never moves with the assumptions if somebody stated it, on receipt or by correcting
the lot. Every other lot's date follows the part's current assumptions, and is null if they give it
no life. Recorded repairs stand, so if a spare was fitted after the date that the assumptions give,
its lot's date is the day of its latest fitting.

Only a manager may correct a lot to a later date than it has, whether that's stated or assumed. A
technician gets 403, but may give the same date or an earlier one, or date a lot that has none.

## Ordering to a limit

The recommendation covers average luck, so it may well run out. A part's risk says how likely that is,
allowing for luck in the failures and the salvage, and for rates that rest on few repairs.

| Field | The chance, in percent |
|-|-|
| `run_out_percent` | That some repair finds no spare. Each of `months` has it up to that month's end |
| `too_few_percent` | That more packs would have served more repairs. It leaves out what no purchase could help, before the order arrives or after it expires. It's null if no order is to come |

Each is estimated from 25,000 possible futures, to within 2 points, or within 1 if it's under 10. So 0.0
isn't a guarantee. A part with no history gets 409 `no_history`. **These chances don't foresee wear that
hasn't begun, or a wrong assumption.** If you expect older phones to do worse than any have yet, add a
`margin_percent`, which the chances include.

To accept one chance in twenty of buying too few, go on from the example above:

    api PATCH /parts/1 '{"assumptions": {"max_risk_percent": 5}}'
    api GET /models/1/warnings                          # the battery is in at_risk
    api GET /parts/1/recommendation                     # safe_order has 5 packs
    api PUT /parts/1/last-order/packs '{"packs": 5}'

`safe_order` has `packs`, `quantity` and their `risk`. It's the fewest packs whose `too_few_percent` is
at or under the limit, and never fewer than the recommendation's projection has. It sizes the whole
order, and places nothing. Look at its `run_out_percent` too. If that's still high, the danger is before
the order arrives or after it expires, and more packs won't remove it. The limit changes no figure of a
projection, a recommendation or a warning.

### Alerts

Once a part's order is settled, the warnings reply lists it in `at_risk` if it has some history and its
`run_out_percent` is above its limit, whether or not it's warned of. An entry has `part_id`, `part`,
`run_out_percent`, and `from`, the first month that's above the limit. When you get one:

1. Deal with any cautions, and check the part's stock and assumptions.
2. If the order is still open, ask for the recommendation again, and raise the order to the safe one.
3. If it's closed, or more packs wouldn't help, get spares elsewhere and record them as a lot, strip
   the phones that have retired, or ask for an earlier delivery if the gap is before it.
4. Otherwise retire some phones earlier, with `PATCH /retirement-plan`. Start with those that would
   still be in service in `from`. An alert names no phones, so move some and ask again. A warning's
   `retirements` cover only average luck.

## Cautions

Every projection and risk, including a recommendation's, and the warnings reply have a list, `cautions`.
Each names records that can't settle what will happen. The figures still go by those records, so **don't
take "0 packs" or "no warnings" as an all-clear until the list is empty.**

| `code` | Meaning | What to do |
|-|-|-|
| `plan_overdue` | That many `handsets` of the model haven't retired, and were planned to before today. The figures have them go at the end of this month | List them with `GET /handsets?model_id=1&overdue=true`. Record the retirement of those that have gone, and give the rest their real dates with `PATCH /retirement-plan` |
| `order_overdue` | The undelivered order of `part_id` was due before today, and either it's still open or the figures count some of its packs. They expect it next month, aged from the day that it was due | If the packs have come, record the delivery. If they're late or the date is wrong, give the right `delivery_on` with `PUT /parts/:id/last-order`. If they'll never come, set `packs` to 0, with an `ordered_on` no later than the deadline, which ends the caution once that has passed. `?packs=0` shows the projection without them |
| `no_history` | No recorded repair counts toward the rates of `part_id`, so its demand is zero | Record its past repairs, with a null `lot_id`, and check that `history_from` doesn't leave them all out. If it really has never failed, judge its stock yourself |
| `order_undecided` | Only in the warnings reply. The order of `part_id` is open until `deadline`, and its packs haven't been decided, so the part has no warning or alert yet, however short it will run | Ask for the recommendation, and set the packs with `PUT /parts/:id/last-order/packs` by that day. If you want none, set them to 0 |

The plan's caution comes first, and then each part's by id, in the table's order. The warnings reply
covers every part that has a last order, whether or not it's warned of.

## Upgrading

Earlier builds dated a lot once, and didn't record whether its date was stated. So of the lots that
they saved, one with no date, or with just the date that its part's assumptions give at the upgrade,
follows the assumptions from then on, even if somebody did state that date. Any other is taken as
stated, even if it came from a shelf life that had since been corrected. **Check those lots,** and mend
a wrong date with `PUT /lots/:id/use-by`.

Stop every copy of such a build before you start this one, which upgrades the database. An earlier
build won't start on it again.

If a token was issued to account 1 through the API, the upgrade ends it. Use `ADMIN_TOKEN`, or add
another manager.

Earlier builds compared names exactly, so a model may have both "battery" and "Battery". Such pairs of
parts or models stay, and keep working. **They're still two parts:** each has its own history, stock and
order, and one handset can yield both. Nothing merges them, so pick one to use, and rename the other,
say to "old battery". A model can't be renamed.

## How sure it is

**Proved,** for any phones, stock, order, assumptions and failure rates. The claims are in
src/reports.stet, and src/meaning.stet says what their terms mean.

A shortage here means one in the projection, which takes average luck.

- Every figure of a projection follows from the records by the rules in NOTES.md, from this month to the
  last planned retirement.
- A spare counts only in months that it's good through. An order that isn't overdue serves repairs from
  its delivery day on, and none before. An overdue one counts from next month. If a phone retires when
  planned, its salvage isn't counted on for longer than it will keep. No spare is counted twice
  (src/laws.stet).
- If some number of packs avoids a shortage, the recommended number does, and no smaller one does.
  If none does, the projection has the fewest packs that do all that buying can. A recommendation is
  refused only if there's no open order or no history.
- A part has a warning just when a shortage is coming and its order is settled, which means that the packs
  have been decided or the deadline has passed. The warning has the right month and amounts.
- Retiring the phones that a warning names ends that part's shortage, except for what falls in this month,
  before the order arrives or in the month of a mid-month delivery, which stays as it was. It names none if
  that's all there is. It isn't proved that every phone it names has to go, or what that does to other parts.
- Each reply has just the cautions that the table above calls for, with the right count, part or deadline.
  So no recommendation rests on a past delivery date without a caution, and the warnings reply has one
  whenever an open order is overdue or undecided.
- The risk route, a recommendation and an alert give the same chances for the same packs, and more packs
  never raise a chance (src/chances.stet).
- A recommendation has a safe order just when the part has a limit. It's the fewest packs, and no fewer
  than the recommendation's projection has, whose `too_few_percent` is at or under that limit.
- A part has an alert just when it has some history and a limit, its order is settled, and its
  `run_out_percent` is above the limit. `from` is the first month that's above it.
- If a year of age has so little history that the year before's rate would give it fewer than three
  repairs, its rate is at least two thirds of that one. If no handset has more than 30 days of history in
  it, its rate is at least five sixths of that one (src/wear.stet). Nothing else is proved of the rates, so
  the first year's is only tested.
- Given a lot's date before and after a correction, a technician is refused just when the spare would
  keep longer, and a manager never is (src/access.stet). That the routes make this check, with the right
  dates, is only tested.

Those rules share three gaps, which are only tested:

- **That the chances are right.** The safe order and the alerts are proved to follow the chances that are
  shown, whatever those are.
- **That each part's warning and alert reach the warnings reply.** They're proved one part at a time, and
  gathering them isn't. Nor is a warning's `can_still_order`.
- **Reading the records and writing the JSON.** That includes working out each lot's use-by date.

The proofs take each handset's id to be unique, and say nothing of a request that panics or runs out of
time.

**Checked by the database on every write** (src/database.stet): a handset yields each part at most
once, and only after it has been retired, and that record can't be deleted or moved; no repair is
added that's later than its lot's use-by date, and none from stock is moved to another lot or a
later day; no date is stated that's earlier than a repair; each lot's stock is what came in, less
what was fitted or written off; and a delivered order is awaited again only if its lot is gone.

**Only tested:**

- Reading the records, deriving the failure rates and writing the JSON. For made-up companies of up
  to 60 phones, the planning routes are compared with a plain model that goes a day at a time
  (src/reports.tests). That covers which repairs count as history, which parts the warnings reply
  covers, the order of the cautions and that none is repeated, and the list of overdue phones.
- On those companies, that the plan accepts a warning's retirements, that following one part's after
  another comes to an end, that the phones due soonest go first, and that no more go once a month is
  covered.
- That the chances are near the true ones. They're compared with true chances in a few scenes
  (src/risk.tests), and with the plain model's own futures on the made-up companies, which is a looser
  check. Each kind of draw is compared with its distribution (src/draws.tests), and how a future goes
  with the proved projection (src/outcome.tests). An estimate can miss its bounds by luck, about once
  in two million.
- That an expired spare changes no chance, that like records give exactly the same chances all day in
  whatever order they were entered, that a limit changes no other figure, and that `at_risk` lists the
  alerts by part id, and has no part without history.
- That the forecast, the list of lots and the database give a spare the same last day, including in
  short months, and before and after an order's delivery (src/use_by.tests).
- That lots follow the assumptions and their donors' retirements, in whatever order things are entered
  (src/stock_model.tests).
- That a corrected retirement gives the figures that its day would have given at first, and alters no
  other record (src/retirement_day.tests).
- That a name is refused if it's another's in a different case or spacing, so that a handset can't yield
  one part under two spellings (src/catalog.tests). The routes check that, and the database doesn't.
- That a projection counts the last order once, as awaited or as its lot, when any two of ordering,
  delivering, undoing, fitting and writing off happen at once (src/order_model.tests).
- The upgrades, who may do what (including who may give a lot a later date), that a revoked token
  stops working, and races and retries.

test/large_fleet.py, which needs Python and `psql`, plans 20 years for 100,000 phones, where a
recommendation or a risk takes a second or two, and warnings up to five for each part. Of that, the
chances take about a second and 50 MB. It then changes the life of 20,000 salvaged lots, corrects a
retirement, makes the plan and the order overdue, and undoes a delivery. slow/many_parts.py, which is run
by hand, asks for the alerts of 40 such parts. The warnings reply may take up to ten minutes.
