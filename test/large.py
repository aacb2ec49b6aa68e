#!/usr/bin/env python3
"""Runs the built program on many regions and suppliers, starting from full histories and ledgers.

Every other region has terms, and every tenth round has a misprice.
large.py [REGIONS SUPPLIERS ROUNDS] tries another size.
"""
import json
import os
import random
import subprocess
import sys
import time
from pathlib import Path

region_count, supplier_count, round_count = map(int, sys.argv[1:] or (100, 20, 100))
port = os.environ["PORT"]
names = [f"s{n}" for n in range(supplier_count)]
regions = [f"r{n}" for n in range(region_count)]
random.seed(1)


def save(path, value):
    Path(path).parent.mkdir(parents=True, exist_ok=True)
    Path(path).write_text(json.dumps(value))


def moment(seconds_ago):
    return time.strftime("%Y-%m-%dT%H:%M:%SZ", time.gmtime(time.time() - seconds_ago))


def past_round(has_misprice):
    trip = {"from": "LHR", "to": "CDG", "date": "2027-01-01", "currency": "EUR"}
    replies = [
        {
            "supplier": name,
            "after_ms": random.randint(50, 9000),
            "outcome": {"fare": random.randint(50, 500)},
        }
        for name in names
    ]
    if has_misprice:
        random.choice(replies)["outcome"] = {"fare": 1}
    return {"trip": trip, "started": moment(3600), "replies": replies}


def patience(*arguments):
    began = time.monotonic()
    command = [os.environ["PROGRAM"], *arguments, "--config", "config.json", "--data", "tuned"]
    result = subprocess.run(command, capture_output=True, text=True, timeout=300)
    assert result.returncode == 0, result.stderr
    print(f"{arguments[0]} took {time.monotonic() - began:.1f} s")
    return result.stdout


quota = {"searches": 10_000_000, "per_seconds": 86_400}
url = f"http://127.0.0.1:{port}/cheap"
trips = [{"from": "LHR", "to": "CDG", "days_ahead": 7}]
terms = {"pinned": names[:2], "watched": names[-2:], "wait_limit_ms": 6000}
with_terms = regions[::2]
save("config.json", {
    "currency": "EUR",
    "suppliers": [{"name": name, "url": url, "quota": quota} for name in names],
    "regions": [
        {"name": region, "suppliers": names, "trips": trips}
        | ({"terms": terms} if region in with_terms else {})
        for region in regions
    ],
    "patience": {"misprice_below_percent": 10},
    "sampling": {"round_every_seconds": 5, "max_rounds": round_count},
})

batches = [{"sent_by": moment(800 * n), "count": 1000} for n in range(100, 0, -1)]
ledgers = {name: {"batches": batches} for name in names}
save("tuned/quotas.json", {"steady": moment(0), "wall": moment(0), "ledgers": ledgers})
for region in regions:
    history = [past_round(n % 10 == 0) for n in range(round_count)]
    save(f"tuned/regions/{region}.json", {"name": region, "history": history})

demo = Path(__file__).parent.parent / "demo" / "suppliers.py"
with open("searches", "w") as log:
    server = subprocess.Popen([sys.executable, demo, port, "330"], stdout=log)
try:
    while "ready" not in Path("searches").read_text():
        assert server.poll() is None
        time.sleep(0.1)
    patience("run", "--rounds", "2")
finally:
    server.kill()

rows = json.loads(Path("tuned/table.json").read_text())["regions"]
assert list(rows) == regions and all(row["is_tuned"] and row["ask"] for row in rows.values())
assert Path("searches").read_text().count("/cheap") == 2 * region_count * supplier_count
for region in with_terms:
    row = rows[region]
    assert set(terms["pinned"]) <= set(row["ask"]) and row["wait_ms"] <= terms["wait_limit_ms"]
    assert not set(terms["watched"]) & set(row["ask"] + row["benched"])

report = patience("report")
assert report.count("the table's choice") == region_count
assert report.count("What the terms cost") == len(with_terms)
assert report.count("Misprices: ") == region_count
