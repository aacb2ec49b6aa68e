#!/usr/bin/env python3
"""Checks the built program's times against its suppliers' own clock, while it's busy.

The simulated tests can't, since work takes no time there.
"""
import asyncio
import json
import os
import statistics
import tempfile
import time
from pathlib import Path
from urllib.parse import parse_qsl, urlsplit

port = int(os.environ["PORT"])
suppliers = {}  # each gives a delay in seconds, a status and a body, for a trip and a try's number
arrivals = {}  # the times of the searches, by supplier and region
taken_ms = {}  # how long each of those took to answer


async def serve(reader, writer):
    try:
        url = urlsplit((await reader.readuntil(b"\r\n\r\n")).split()[1].decode())
        name, trip = url.path[1:], dict(parse_qsl(url.query))
        times = arrivals.setdefault((name, trip["to"]), [])
        began = time.monotonic()
        times.append(began)
        delay, status, body = suppliers[name](trip, len(times))
        await asyncio.sleep(delay)
        writer.write(f"HTTP/1.1 {status} -\r\ncontent-length: {len(body)}\r\n\r\n".encode())
        for at in range(0, len(body), 1 << 18):
            writer.write(body[at:at + (1 << 18)])
            await writer.drain()
        taken_ms.setdefault((name, trip["to"]), []).append(1000 * (time.monotonic() - began))
    except (asyncio.IncompleteReadError, ConnectionError):
        pass  # The tuner's time ran out.
    writer.close()


def offers(trip, price):
    return json.dumps({"offers": [dict(trip, price=price)]}).encode()


def answering(delay):
    return lambda trip, _: (delay, 200, offers(trip, 50))


def large(delay, offer):
    """A supplier that answers with 15 MiB of this offer."""
    body = b'{"offers":[' + b",".join([offer] * ((15 << 20) // (len(offer) + 1))) + b"]}"
    return lambda *_: (delay, 200, body)


VALID = b'{"from":"A","to":"B","date":"2027-01-15","currency":"EUR","price":90.00}'
JUNK = b"0"


async def run(regions, max_wait_ms, rounds, saved=()):
    """Runs the tuner on these regions' suppliers and saved regions, and returns its data folder."""
    arrivals.clear()
    taken_ms.clear()
    folder = Path(tempfile.mkdtemp(dir="."))
    quota = {"searches": 1_000_000, "per_seconds": 3600}
    (folder / "config.json").write_text(json.dumps({
        "currency": "EUR",
        "suppliers": [
            {"name": name, "url": f"http://127.0.0.1:{port}/{name}", "quota": quota}
            for name in suppliers
        ],
        "regions": [
            {"name": name, "suppliers": names, "trips": [{"from": "A", "to": name, "days_ahead": 7}]}
            for name, names in regions.items()
        ],
        "patience": {"max_wait_ms": max_wait_ms},
        "sampling": {"round_every_seconds": 1, "trial_every_seconds": 1, "max_rounds": 10_000},
    }))
    (folder / "tuned" / "regions").mkdir(parents=True)
    for region in saved:
        (folder / "tuned" / "regions" / f"{region['name']}.json").write_text(json.dumps(region))
    command = f"run --config config.json --data tuned --rounds {rounds}".split()
    with open(folder / "log", "w") as log:
        tuner = await asyncio.create_subprocess_exec(
            os.environ["PROGRAM"], *command, cwd=folder, stderr=log
        )
    try:
        assert await asyncio.wait_for(tuner.wait(), 120) == 0, (folder / "log").read_text()
    finally:
        if tuner.returncode is None:
            tuner.kill()
    return folder / "tuned"


def replies(data, region, supplier):
    history = json.loads((data / "regions" / f"{region}.json").read_text())["history"]
    return [each for round in history for each in round["replies"] if each["supplier"] == supplier]


def expect_true_times(label, data, region, names):
    """In most rounds, none of these suppliers is recorded as much slower than it was."""
    errors = [
        [reply["after_ms"] - ms for reply, ms in zip(replies(data, region, name), taken_ms[name, region])]
        for name in names
    ]
    worst = [round(max(each)) for each in zip(*errors)]
    print(f"{label}: the worst times were off by {worst} ms")
    assert statistics.median(worst) < 40


async def times_beside_a_large_answer():
    for label, offer in [("valid offers", VALID), ("junk", JUNK)]:
        suppliers.update(big=large(0.05, offer), quick=answering(0.1))
        data = await run({"eu": ["big", "quick"]}, max_wait_ms=2000, rounds=3)
        expect_true_times(label, data, "eu", ["quick"])


async def late_answer_beside_a_large_one():
    suppliers.update(big=large(0.96, VALID), late=answering(1.03))
    data = await run({"eu": ["big", "late"]}, max_wait_ms=1000, rounds=3)
    assert [reply["outcome"] for reply in replies(data, "eu", "late")] == ["timed_out"] * 3


async def times_beside_any_work():
    """A probe answers every 20 ms all through each round, so any stall of the tuner meets one."""
    probes, others = [f"p{n}" for n in range(48)], [f"s{n}" for n in range(20)]
    suppliers.update({name: answering(0.02 * (n + 1)) for n, name in enumerate(probes)})

    trip = {"from": "A", "to": "B", "date": "2027-01-01", "currency": "EUR"}
    errors = [{"supplier": name, "after_ms": 50, "outcome": {"failed": "500"}} for name in others]
    history = [{"trip": trip, "started": "2027-01-01T00:00:00Z", "replies": errors}] * 10_000
    full = [{"name": "busy", "history": history}]

    for label, busy, saved in [
        ("two large answers", [large(0.05, VALID), large(0.05, JUNK)], []),
        ("10,000 rounds to save", [answering(0.02)] * 20, full),
        ("10,000 rounds and an outage", [lambda *_: (0.02, 500, b"")] * 20, full),
    ]:
        suppliers.update(zip(others, busy))
        regions = {"probed": probes, "busy": others[:len(busy)]}
        data = await run(regions, max_wait_ms=5000, rounds=5, saved=saved)
        expect_true_times(label, data, "probed", probes)


async def retries_in_a_wide_outage():
    names = [f"s{n}" for n in range(20)]
    for name in names:
        suppliers[name] = lambda trip, number: (0.02, 500 if number == 1 else 200, offers(trip, 50))
    data = await run({f"r{n}": names for n in range(100)}, max_wait_ms=2000, rounds=1)

    # This server may itself be half a second late in seeing a search.
    gaps = [times[-1] - times[0] for times in arrivals.values() if len(times) > 1]
    print(f"{len(gaps)} retries, the latest after {max(gaps):.2f} s")
    assert len(arrivals) == 2000 and max(gaps) < 2.5
    for (name, region), times in arrivals.items():
        if len(times) == 1:
            assert replies(data, region, name)[0]["outcome"] == {"failed": "status 500"}


async def main():
    await asyncio.start_server(serve, "127.0.0.1", port, backlog=4096)
    await times_beside_a_large_answer()
    await late_answer_beside_a_large_one()
    await times_beside_any_work()
    await retries_in_a_wide_outage()


asyncio.run(main())
