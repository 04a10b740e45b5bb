#!/usr/bin/env python3
"""Runs the built server on a large fleet, whose plan is as long as a plan may be."""
import datetime
import json
import os
import subprocess
import time
import urllib.request

HANDSETS = 100_000
DONORS = 20_000
TOKEN = "the-admin-token-for-this-script"
TODAY = datetime.datetime.now(datetime.timezone.utc).date()


def call(method, path, body=None):
    request = urllib.request.Request(
        os.environ["URL"] + path,
        method=method,
        data=None if body is None else json.dumps(body).encode(),
        headers={"authorization": f"Bearer {TOKEN}", "content-type": "application/json"},
    )
    started = time.monotonic()
    with urllib.request.urlopen(request, timeout=60) as reply:
        text = reply.read()
    print(f"{method} {path}: {len(text)} bytes in {time.monotonic() - started:.2f} s")
    return json.loads(text) if text else None


def wait_until_up():
    for _ in range(600):
        try:
            return call("GET", "/models")
        except OSError:
            time.sleep(0.1)
    raise SystemExit("the server didn't start")


def run_sql(statements):
    subprocess.run(["psql", os.environ["DATABASE_URL"], "-qc", statements], check=True)


def load_history():
    """Adds phones of every age up to ten years, and one repair for each."""
    statements = f"""
        insert into handset (model_id, serial, in_service_on, planned_retirement)
        select 1, 'S' || n, date '{TODAY}' - n % 3650, date '{TODAY}' + n * 7 % 7300
        from generate_series(1, {HANDSETS}) n;
        insert into repair (handset_id, part_id, fitted_on)
        select id, 1, in_service_on + (id * 31 % (date '{TODAY}' - in_service_on + 1))::int
        from handset;
        analyze handset, repair"""
    run_sql(statements)


def is_short(projection):
    return any(month["shortage"] > 0 for month in projection["months"])


def check_risk():
    """Orders to a limit, and then one pack fewer than that."""
    call("PATCH", "/parts/1", {"assumptions": {"max_risk_percent": 5}})
    advice = call("GET", "/parts/1/recommendation")
    safe = advice["safe_order"]
    assert safe["packs"] > advice["packs"] and safe["risk"]["too_few_percent"] <= 5

    call("PUT", "/parts/1/last-order/packs", {"packs": safe["packs"] - 1})
    fewer = call("GET", "/parts/1/risk")
    reply = call("GET", "/models/1/warnings")
    if call("GET", "/parts/1/failure-rates")["as_of"] == safe["risk"]["as_of"]:  # Same day.
        assert fewer["too_few_percent"] > 5
        [alert] = reply["at_risk"]
        assert alert["run_out_percent"] == fewer["run_out_percent"] and reply["warnings"] == []


def check():
    call("POST", "/models", {"name": "Finch"})
    assumptions = {"salvage_percent": 10, "salvage_life_months": 6}
    call("POST", "/models/1/parts", {"name": "screen", "assumptions": assumptions})
    load_history()
    rates = call("GET", "/parts/1/failure-rates")["rates"]
    assert sum(year["repairs"] for year in rates) == HANDSETS

    soon = str(TODAY + datetime.timedelta(days=7))
    call("POST", "/parts/1/lots", {"quantity": HANDSETS // 10})
    call("PUT", "/parts/1/last-order", {"deadline": soon, "delivery_on": soon, "pack_size": 1})
    undecided = {"code": "order_undecided", "part_id": 1, "deadline": soon}
    assert undecided in call("GET", "/models/1/warnings")["cautions"]

    advice = call("GET", "/parts/1/recommendation")
    packs, enough = advice["packs"], advice["projection"]
    fewer = call("GET", f"/parts/1/projection?packs={packs - 1}")
    assert not is_short(enough)
    if fewer["as_of"] == enough["as_of"]:  # They can't be compared across midnight.
        assert is_short(fewer)

    check_risk()
    call("PUT", "/parts/1/last-order/packs", {"packs": packs // 2})
    [warning] = call("GET", "/models/1/warnings")["warnings"]
    call("PATCH", "/retirement-plan", {"retirements": warning["retirements"]})
    assert call("GET", "/models/1/warnings")["warnings"] == []


def check_redating():
    """Salvages some more phones, and then lengthens the life of all those lots at once."""
    run_sql(f"""
        insert into handset (model_id, serial, in_service_on, planned_retirement, retired_on)
        select 1, 'D' || n, date '{TODAY}' - 800, date '{TODAY}', date '{TODAY}' - 365 - n % 365
        from generate_series(1, {DONORS}) n;
        insert into lot (part_id, donor_id, received_on, quantity, remaining)
        select 1, id, retired_on, 1, 1 from handset where retired_on is not null;
        analyze handset, lot""")
    assert call("GET", "/parts/1/projection")["months"][0]["expired"] == DONORS
    assert len(call("GET", "/parts/1/lots?usable=true")["items"]) == 1

    call("PATCH", "/parts/1", {"assumptions": {"salvage_life_months": 1200}})
    assert call("GET", "/parts/1/projection")["months"][0]["expired"] == 0
    assert call("GET", "/parts/1/lots?usable=false")["items"] == []


def check_correction():
    """Corrects one donor's retirement, so that its spare alone expires, and then puts it back."""
    call("PATCH", "/parts/1", {"assumptions": {"salvage_life_months": 25}})
    donor = call("GET", f"/handsets/{HANDSETS + 1}")
    for day, dead in [(donor["in_service_on"], [donor["id"]]), (donor["retired_on"], [])]:
        call("PATCH", f"/handsets/{donor['id']}/retirement", {"retired_on": day})
        lots = call("GET", "/parts/1/lots?usable=false")["items"]
        assert [lot["donor_id"] for lot in lots] == dead


def check_stale_records():
    """Makes the order and most phones overdue, and then delivers the order and undoes that."""
    yesterday = str(TODAY - datetime.timedelta(days=1))
    run_sql(f"""
        update handset set planned_retirement = '{yesterday}' where in_service_on < '{TODAY}';
        update handset set planned_retirement = date '{TODAY}' + 60 where in_service_on = '{TODAY}';
        update last_order set delivery_on = '{yesterday}'""")
    new = HANDSETS // 3650  # These entered service today.
    stale = [
        {"code": "plan_overdue", "handsets": HANDSETS - new},
        {"code": "order_overdue", "part_id": 1},
    ]
    assert call("GET", "/models/1/warnings")["cautions"] == stale
    assert len(call("GET", "/handsets?overdue=false&retired=false&limit=200")["items"]) == new

    call("POST", "/parts/1/last-order/delivery", {"quantity": 1_000_000})
    assert call("GET", "/parts/1/projection")["cautions"] == stale[:1]
    call("DELETE", "/parts/1/last-order/delivery")
    assert call("GET", "/parts/1/projection")["cautions"] == stale


server = subprocess.Popen([os.environ["PROGRAM"]], env={**os.environ, "ADMIN_TOKEN": TOKEN})
try:
    wait_until_up()
    check()
    check_redating()
    check_correction()
    check_stale_records()
finally:
    server.terminate()
    server.wait()
