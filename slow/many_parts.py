#!/usr/bin/env python3
"""Asks for the alerts of so many parts of a large fleet that the reply takes over 30 seconds.

After `stet build`, run it on an empty database:

    DATA=$(mktemp -d) kit/bin/with-database slow/many_parts.py tmp/main
"""
import json
import os
import subprocess
import sys
import time
import urllib.request

PARTS = 40
TOKEN = "the-admin-token-for-this-script"
PORT = os.environ.get("PORT", "8080")

RECORDS = f"""
    insert into model (name) values ('Finch');
    insert into part (model_id, name, salvage_percent, margin_percent, max_risk_percent)
    select 1, 'part ' || n, 0, 0, 5 from generate_series(1, {PARTS}) n;
    insert into handset (model_id, serial, in_service_on, planned_retirement)
    select 1, 'S' || n, current_date - 2 - n % 3650, current_date + 7300
    from generate_series(1, 100000) n;
    insert into repair (handset_id, part_id, fitted_on)
    select handset.id, part.id, current_date - 2 from handset, part where handset.id % 10 = 0;
    insert into last_order (part_id, deadline, delivery_on, pack_size, packs)
    select id, current_date, current_date + 40, 1, 1000000 from part;
    analyze handset, repair"""


def get(path):
    request = urllib.request.Request(
        f"http://127.0.0.1:{PORT}{path}", headers={"authorization": f"Bearer {TOKEN}"}
    )
    with urllib.request.urlopen(request, timeout=600) as reply:
        return json.load(reply)


def wait_until_up():
    for _ in range(600):
        try:
            return get("/models")
        except OSError:
            time.sleep(0.1)
    raise SystemExit("the server didn't start")


server = subprocess.Popen([sys.argv[1]], env={**os.environ, "ADMIN_TOKEN": TOKEN, "PORT": PORT})
try:
    wait_until_up()
    subprocess.run(["psql", os.environ["DATABASE_URL"], "-qc", RECORDS], check=True)
    started = time.monotonic()
    alerts = get("/models/1/warnings")["at_risk"]
    print(f"{len(alerts)} alerts in {time.monotonic() - started:.0f} s")
    assert [alert["part_id"] for alert in alerts] == list(range(1, PARTS + 1))
finally:
    server.terminate()
    server.wait()
