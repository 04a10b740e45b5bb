#!/usr/bin/env python3
"""Runs the built server on a large fleet, whose plan is as long as a plan may be.

The records are slow to load, so the checks share them. Before each check, `reset` undoes what the
others change, so they can run alone or in any order.
"""
import datetime
import json
import os
import subprocess
import time
import urllib.request

HANDSETS = 100_000
DONORS = 20_000
TOKEN = "the-admin-token-for-this-script"
TODAY = datetime.datetime.now(datetime.timezone.utc).date()
SOON = str(TODAY + datetime.timedelta(days=7))
PLANNED_RETIREMENT = f"date '{TODAY}' + (id * 7 % 7300)::int"  # In SQL, for a handset's id.


def call(method, path, body=None):
    request = urllib.request.Request(
        os.environ["URL"] + path,
        method=method,
        data=None if body is None else json.dumps(body).encode(),
        headers={"authorization": f"Bearer {TOKEN}", "content-type": "application/json"},
    )
    started = time.monotonic()
    with urllib.request.urlopen(request, timeout=60) as reply:
        text = reply.read()
    print(f"{method} {path}: {len(text)} bytes in {time.monotonic() - started:.2f} s")
    return json.loads(text) if text else None


def wait_until_up():
    for _ in range(600):
        try:
            return call("GET", "/models")
        except OSError:
            time.sleep(0.1)
    raise SystemExit("the server didn't start")


def run_sql(statements):
    subprocess.run(["psql", os.environ["DATABASE_URL"], "-qc", statements], check=True)


# Setting up


def load_records():
    """Model 1 gets part 1, phones of every age up to ten years, one repair for each, and a lot of
    spares for a tenth of them. More phones retired one to two years ago, and each gave a lot."""
    call("POST", "/models", {"name": "Finch"})
    call("POST", "/models/1/parts", {"name": "screen"})
    call("POST", "/parts/1/lots", {"quantity": HANDSETS // 10})
    run_sql(f"""
        insert into handset (model_id, serial, in_service_on, planned_retirement)
        select 1, 'S' || id, date '{TODAY}' - id % 3650, {PLANNED_RETIREMENT}
        from generate_series(1, {HANDSETS}) id;
        insert into repair (handset_id, part_id, fitted_on)
        select id, 1, in_service_on + (id * 31 % (date '{TODAY}' - in_service_on + 1))::int
        from handset;
        insert into handset (model_id, serial, in_service_on, planned_retirement, retired_on)
        select 1, 'D' || n, date '{TODAY}' - 800, date '{TODAY}', date '{TODAY}' - 365 - n % 365
        from generate_series(1, {DONORS}) n;
        insert into lot (part_id, donor_id, received_on, quantity, remaining)
        select 1, id, retired_on, 1, 1 from handset where retired_on is not null;
        analyze handset, repair, lot""")


def reset():
    """Leaves the plan as it was loaded, no last order, no limit, and every salvaged lot expired."""
    run_sql(f"""
        update handset set planned_retirement = {PLANNED_RETIREMENT}
        where retired_on is null and planned_retirement <> {PLANNED_RETIREMENT};
        delete from last_order""")
    assume(salvage_percent=10, salvage_life_months=6, max_risk_percent=None)


def assume(**assumptions):
    call("PATCH", "/parts/1", {"assumptions": assumptions})


def open_order():
    call("PUT", "/parts/1/last-order", {"deadline": SOON, "delivery_on": SOON, "pack_size": 1})


def order_packs(packs):
    call("PUT", "/parts/1/last-order/packs", {"packs": packs})


# The checks


def is_short(projection):
    return any(month["shortage"] > 0 for month in projection["months"])


def check_recommendation():
    """Every repair counts, and the recommended packs are enough, where one fewer isn't."""
    open_order()

    rates = call("GET", "/parts/1/failure-rates")["rates"]
    assert sum(year["repairs"] for year in rates) == HANDSETS
    undecided = {"code": "order_undecided", "part_id": 1, "deadline": SOON}
    assert undecided in call("GET", "/models/1/warnings")["cautions"]

    advice = call("GET", "/parts/1/recommendation")
    packs, enough = advice["packs"], advice["projection"]
    fewer = call("GET", f"/parts/1/projection?packs={packs - 1}")
    assert not is_short(enough)
    if fewer["as_of"] == enough["as_of"]:  # They can't be compared across midnight.
        assert is_short(fewer)


def check_risk():
    """The safe order is within the limit, and one pack fewer brings an alert."""
    assume(max_risk_percent=5)
    open_order()

    advice = call("GET", "/parts/1/recommendation")
    safe = advice["safe_order"]
    assert safe["packs"] > advice["packs"] and safe["risk"]["too_few_percent"] <= 5

    order_packs(safe["packs"] - 1)
    fewer = call("GET", "/parts/1/risk")
    reply = call("GET", "/models/1/warnings")
    if call("GET", "/parts/1/failure-rates")["as_of"] == safe["risk"]["as_of"]:  # Same day.
        assert fewer["too_few_percent"] > 5
        [alert] = reply["at_risk"]
        assert alert["run_out_percent"] == fewer["run_out_percent"] and reply["warnings"] == []


def check_warning():
    """Half of the recommended packs bring a warning, and following it ends the shortage."""
    assume(max_risk_percent=5)
    open_order()
    order_packs(call("GET", "/parts/1/recommendation")["packs"] // 2)

    [warning] = call("GET", "/models/1/warnings")["warnings"]
    call("PATCH", "/retirement-plan", {"retirements": warning["retirements"]})
    assert call("GET", "/models/1/warnings")["warnings"] == []


def check_redating():
    """A longer life revives all of the salvaged lots at once."""
    assert call("GET", "/parts/1/projection")["months"][0]["expired"] == DONORS
    assert len(call("GET", "/parts/1/lots?usable=true")["items"]) == 1

    assume(salvage_life_months=1200)
    assert call("GET", "/parts/1/projection")["months"][0]["expired"] == 0
    assert call("GET", "/parts/1/lots?usable=false")["items"] == []


def check_correction():
    """Correcting one donor's retirement expires its spare alone, and putting it back revives it."""
    assume(salvage_life_months=25)

    donor = call("GET", f"/handsets/{HANDSETS + 1}")
    for day, dead in [(donor["in_service_on"], [donor["id"]]), (donor["retired_on"], [])]:
        call("PATCH", f"/handsets/{donor['id']}/retirement", {"retired_on": day})
        lots = call("GET", "/parts/1/lots?usable=false")["items"]
        assert [lot["donor_id"] for lot in lots] == dead


def check_stale_records():
    """Overdue phones and an overdue order have cautions. Undoing a delivery brings one back."""
    assume(salvage_life_months=25, max_risk_percent=5)
    open_order()
    order_packs(HANDSETS)
    yesterday = str(TODAY - datetime.timedelta(days=1))
    run_sql(f"""
        update handset set planned_retirement = '{yesterday}' where in_service_on < '{TODAY}';
        update handset set planned_retirement = date '{TODAY}' + 60 where in_service_on = '{TODAY}';
        update last_order set delivery_on = '{yesterday}'""")

    new = HANDSETS // 3650  # These entered service today.
    stale = [
        {"code": "plan_overdue", "handsets": HANDSETS - new},
        {"code": "order_overdue", "part_id": 1},
    ]
    assert call("GET", "/models/1/warnings")["cautions"] == stale
    assert len(call("GET", "/handsets?overdue=false&retired=false&limit=200")["items"]) == new

    call("POST", "/parts/1/last-order/delivery", {"quantity": 1_000_000})
    assert call("GET", "/parts/1/projection")["cautions"] == stale[:1]
    call("DELETE", "/parts/1/last-order/delivery")
    assert call("GET", "/parts/1/projection")["cautions"] == stale


CHECKS = [
    check_recommendation,
    check_risk,
    check_warning,
    check_redating,
    check_correction,
    check_stale_records,
]

server = subprocess.Popen([os.environ["PROGRAM"]], env={**os.environ, "ADMIN_TOKEN": TOKEN})
try:
    wait_until_up()
    load_records()
    for check in CHECKS:
        print(f"{check.__name__}:")
        reset()
        check()
finally:
    server.terminate()
    server.wait()
