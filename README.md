# The Last Order of Spares

An HTTP service on Postgres that sizes the final purchase of a discontinued phone part. Technicians
record parts fitted, phones retired and pieces salvaged. The service derives failure rates by handset
age, projects the stock month by month against the retirement plan, recommends how many packs to buy,
and later names the phones to retire early if the spares won't last. NOTES.md says how it counts.

## Running it

Postgres 14 or later has to be installed.

    export ADMIN_TOKEN=$(openssl rand -hex 16)
    stet build
    kit/bin/with-database tmp/main

That serves http://127.0.0.1:8080 on a development database. Set `DATABASE_URL` to use your own,
`HOST` and `PORT` to listen elsewhere, and `HOSTS` to the names that it's called by. `ADMIN_TOKEN` is
the bearer token of account 1, the first manager. It can't be revoked, so to end it, change the
setting and restart. With the same token in another shell (and GNU `date`):

    api() { curl -s -X "$1" "127.0.0.1:8080$2" -H "Authorization: Bearer $ADMIN_TOKEN" ${3:+--json "$3"}; echo; }
    on() { date -u -d "$1" '+"%F"'; }

    api POST /models '{"name": "Finch 4"}'
    api POST /models/1/parts '{"name": "battery", "assumptions": {"shelf_life_months": 24}}'
    api POST /handsets '{"model_id": 1, "serial": "F001", "in_service_on": '$(on '-6 months')', "planned_retirement": '$(on '+20 months')'}'
    api POST /parts/1/lots '{"quantity": 2}'
    api POST /handsets/1/repairs '{"part_id": 1, "lot_id": 1}'
    api PUT /parts/1/last-order '{"deadline": '$(on '+1 week')', "delivery_on": '$(on '+1 month')', "pack_size": 2}'
    api GET /parts/1/recommendation                     # 2 packs, and the projection behind that
    api PUT /parts/1/last-order/packs '{"packs": 1}'
    api GET /models/1/warnings                          # so F001 should retire early

## Routes

Bodies are JSON, and `?` marks an optional field. Anyone with an account may use a route unless it's
marked **M**, for managers. A list takes `limit`, and `after` from the last page's `next`. A write that
repeats an `Idempotency-Key` header within a day isn't done twice, except that issuing a token always
makes a new one.

| Route | Takes or gives |
|-|-|
| `GET`, `POST /accounts` **M** | `name`, `role` (`technician` or `manager`) |
| `POST`, `DELETE /accounts/:id/token` **M** | Issues or revokes the account's token, except account 1's |
| `GET /models`, `POST` **M** | `name` |
| `GET /models/:id/parts`, `POST` **M** | `name`, `history_from?`, `assumptions?` |
| `GET /parts/:id`, `PATCH` **M** | Any of the same |
| `POST /handsets` **M** | `model_id`, `serial`, `in_service_on`, `planned_retirement` |
| `GET /handsets` | Filters by `model_id`, `serial`, `retired` or `overdue` |
| `GET /handsets/:id`, `DELETE` **M** | Only one with no repairs or salvage can be deleted |
| `PATCH /retirement-plan` **M** | `retirements`: a list of `handset_id`, `retire_on`, `instead_of?` |
| `POST /handsets/:id/retirement`, `DELETE` **M** | `retired_on?` |
| `POST /handsets/:id/salvage` | `part_id`, `salvaged_on?`. Gives a lot of one |
| `POST /handsets/:id/repairs` | `part_id`, `lot_id` (null if the spare wasn't from stock), `fitted_on?` |
| `GET /repairs`, `DELETE /repairs/:id` | Filters by `handset_id` or `part_id`. Deleting puts the spare back |
| `GET`, `POST /parts/:id/lots` | `quantity`, `received_on?`, `use_by?`. Filters by `usable` |
| `POST /lots/:id/write-offs` | `quantity` |
| `PUT /lots/:id/use-by` | `use_by`. **M** if it's later than the date that the lot has |
| `GET /parts/:id/last-order`, `PUT` **M** | The supplier's `deadline`, `delivery_on` and `pack_size` |
| `PUT /parts/:id/last-order/packs` **M** | `packs`, `ordered_on?` |
| `POST /parts/:id/last-order/delivery`, `DELETE` **M** | What arrived, as for a lot. Deleting undoes a mistaken one |
| `GET /parts/:id/failure-rates` | Gives repairs per handset-year, for each year of age |
| `GET /parts/:id/projection` | Gives each month's demand and stock, and `cautions`. `?packs=3` tries another order |
| `GET /parts/:id/recommendation` | Gives `packs`, `quantity` and their `projection` |
| `GET /models/:id/warnings` | Gives each part that will run short, with `retirements` to send to the plan, and `cautions` |

No two models may have the same name, nor any two parts of one model, ignoring case, spaces at the ends
and repeated spaces. Such a name gets 409 `name_taken`. Names are shown as they were typed. Pairs that
were already saved are the exception (see Upgrading).

If no order avoids a shortage, the recommendation's `packs` is null, `first_shortage` says when it
comes, and `projection.packs` is the fewest that do all that buying can.

Undoing a delivery removes its lot, with any write-offs. The order is awaited again with the same terms
and packs, can be changed through its deadline, and can be delivered again. An undo gets 409
`not_delivered` if there's nothing to undo, and `lot_in_use` while a recorded repair has a spare from
that lot.

Set a part's `history_from` if its repairs have only been recorded since some date. Its `assumptions`:

| Assumption | Meaning | Default |
|-|-|-|
| `shelf_life_months` | How long a bought spare keeps, from delivery. **Set this for batteries** | It doesn't age |
| `salvage_life_months` | How long a salvaged one keeps, from its donor's retirement | The shelf life |
| `salvage_percent` | How many retiring phones will yield a usable part | 0 |
| `margin_percent` | Added to the expected failures. With none, an order covers only average luck | 0 |

A lot's `use_by` never moves with the assumptions if somebody stated it, on receipt or by correcting
the lot. Every other lot's date follows the part's current assumptions, and is null if they give it
no life. Recorded repairs stand, so if a spare was fitted after the date that the assumptions give,
its lot's date is the day of its latest fitting.

Only a manager may correct a lot to a later date than it has, whether that's stated or assumed. A
technician gets 403, but may give the same date or an earlier one, or date a lot that has none.

## Cautions

Every projection, including a recommendation's, and the warnings reply have a list, `cautions`. Each
names records that can't settle what will happen. The figures still go by those records, so **don't
take "0 packs" or "no warnings" as an all-clear until the list is empty.**

| `code` | Meaning | What to do |
|-|-|-|
| `plan_overdue` | That many `handsets` of the model haven't retired, and were planned to before today. The figures have them go at the end of this month | List them with `GET /handsets?model_id=1&overdue=true`. Record the retirement of those that have gone, and give the rest their real dates with `PATCH /retirement-plan` |
| `order_overdue` | The figures count undelivered packs of `part_id` that were due before today, and expect them next month | If they've come, record the delivery. If they're late, give the new `delivery_on` with `PUT /parts/:id/last-order`. If they'll never come, set `packs` to 0, with an `ordered_on` no later than the deadline. `?packs=0` shows the projection without them |
| `no_history` | No recorded repair counts toward the rates of `part_id`, so its demand is zero | Record its past repairs, with a null `lot_id`, and check that `history_from` doesn't leave them all out. If it really has never failed, judge its stock yourself |

The plan's caution comes first, and then each part's by id, in the table's order. The warnings reply
covers every part that has a last order, whether or not it's warned of.

## Upgrading

Earlier builds dated a lot once, and didn't record whether its date was stated. So of the lots that
they saved, one with no date, or with just the date that its part's assumptions give at the upgrade,
follows the assumptions from then on, even if somebody did state that date. Any other is taken as
stated, even if it came from a shelf life that had since been corrected. **Check those lots,** and mend
a wrong date with `PUT /lots/:id/use-by`.

Stop every copy of such a build before you start this one, which upgrades the database. An earlier
build won't start on it again.

If a token was issued to account 1 through the API, the upgrade ends it. Use `ADMIN_TOKEN`, or add
another manager.

Earlier builds compared names exactly, so a model may have both "battery" and "Battery". Such pairs of
parts or models stay, and keep working. **They're still two parts:** each has its own history, stock and
order, and one handset can yield both. Nothing merges them, so pick one to use, and rename the other,
say to "old battery". A model can't be renamed.

## How sure it is

**Proved,** for any phones, stock, order, assumptions and failure rates. The claims are in
src/reports.stet, and src/meaning.stet says what their terms mean.

- Every figure of a projection is the one that those call for, from this month to the last planned
  retirement.
- A spare counts only in months that it's good through, and an order only once it's due, though an
  overdue one still counts. If a phone retires when planned, its salvage isn't counted on for longer
  than it will keep. In any run of months, no more repairs are served than there are spares which
  arrive by its end and haven't expired at its start (src/laws.stet).
- If some number of packs avoids a shortage, the recommended number does, and no smaller one does.
  If none does, no other number does better than the projection's in any month, and each smaller one
  does worse in some month. A recommendation is refused only if there's no open order or no history.
- There's a warning just when the order is settled and a shortage is coming, and it has the right
  month and amounts. Retiring the phones that it names ends that part's shortage, except for what
  falls in this month or before the order arrives, which stays as it was. It names none if that's
  all there is. It isn't proved that every phone it names has to go, or what that does to other parts.
- A projection, a recommendation's projection and the warnings reply each have every caution that
  applies, with the right count or part, and no other. src/cautions.stet says when each applies.

Of the failure rates themselves, one thing is proved (src/wear.stet): if a year of age has so little
history that fewer than three repairs were to be expected, its rate is at least two thirds of the
year before's.

The proofs start from the rows that were read, and end at the reply before it's written as JSON.
They take each handset's id to be unique, and say nothing of a request that panics or runs out of
time.

**Checked by the database on every write** (src/database.stet): a handset yields each part at most
once, and only after it has been retired, and that record can't be deleted or moved; no repair is
added that's later than its lot's use-by date, and none from stock is moved to another lot or a
later day; no date is stated that's earlier than a repair; each lot's stock is what came in, less
what was fitted or written off; and a delivered order is awaited again only if its lot is gone.

**Only tested:**

- Reading the records, deriving the failure rates and writing the JSON. For made-up companies of up
  to 60 phones, the planning routes are compared with a plain model that goes a day at a time
  (src/reports.tests). That covers which repairs count as history, which parts the warnings reply
  covers, the order of the cautions and that none is repeated, and the list of overdue phones.
- On those companies, that the plan accepts a warning's retirements, that following one part's after
  another comes to an end, that the phones due soonest go first, and that no more go once a month is
  covered.
- That the forecast, the list of lots and the database give a spare the same last day, including in
  short months, and before and after an order's delivery (src/use_by.tests).
- That lots follow the assumptions in whatever order things are entered (src/stock_model.tests).
- That a name is refused if it's another's in a different case or spacing, so that a handset can't yield
  one part under two spellings (src/catalog.tests). The routes check that, and the database doesn't.
- That a projection counts the last order once, as awaited or as its lot, when any two of ordering,
  delivering, undoing, fitting and writing off happen at once (src/order_model.tests).
- The upgrades, who may do what (including who may give a lot a later date), that a revoked token
  stops working, and races and retries.

test/large_fleet.py, which needs Python and `psql`, plans 20 years for 100,000 phones, where a
recommendation takes a second or two, and warnings up to five for each part. It then changes the life
of 20,000 salvaged lots, makes the plan and the order overdue, and undoes a delivery.
