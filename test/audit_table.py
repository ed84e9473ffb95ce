#!/usr/bin/env python3
"""Runs $PROGRAM --table on generated depots, and audits each table against the input files."""
import csv
import io
import json
import math
import os
import random
import re
import subprocess
from collections import Counter

import audit
from audit import milli


def in_steps(buses, slots, cabinets):
    """The job in whole tenths of a kilowatt, with just the headroom in each slot."""
    return (
        {
            name: (stay, -(-need // 100), limit // 100, cabinet)
            for name, (stay, need, limit, cabinet) in buses.items()
        },
        [((capacity - other) // 100, 0) for capacity, other in slots],
        {name: limit // 100 for name, limit in cabinets.items()},
    )


def audit_table(text, buses, slots, cabinets):
    """Returns the table's powers in watts, and the feeder's loads."""
    header, *rows = csv.reader(io.StringIO(text))
    assert header == ["bus", "slot", "power_kw"] and text.endswith("\n") and "\r" not in text
    places = [[name, str(t)] for name, (stay, *_) in buses.items() for t in stay]
    assert [row[:2] for row in rows] == places
    loads, given, drawn = [other for _, other in slots], Counter(), Counter()
    for name, slot, power in rows:
        assert re.fullmatch(r"(0|[1-9]\d*)\.\d", power), power
        _, _, limit, cabinet = buses[name]
        assert milli(power) <= limit
        loads[int(slot)] += milli(power)
        given[name] += milli(power)
        drawn[cabinet, slot] += milli(power)
    assert all(need <= given[name] < need + 100 for name, (_, need, _, _) in buses.items())
    assert all(load <= capacity for load, (capacity, _) in zip(loads, slots))
    assert all(total <= cabinets[name] for (name, _), total in drawn.items() if name)
    return [milli(power) for _, _, power in rows], loads


def audit_summary(line, loads, result):
    """The gap has to cover the table's distance from the JSON's bound. Returns the status."""
    pattern = r"depot-charge: (\w+): .*peak (\S+) kW, relative gap (\S+), after .*\n"
    status, peak, gap = re.fullmatch(pattern, line).groups()
    assert milli(peak) == max(loads), line
    cost = sum(load * load for load in loads)
    from_bound = (cost - int(result["lower_bound_w2"])) / max(cost, 1)
    assert float(gap) >= max(from_bound * (1 - 1e-12), 0), line
    if all(row["price"] >= 0 for row in result["buses"]):
        assert math.isclose(float(gap), from_bound), line
    assert status == "stalled" or result["status"] == "optimal", line
    assert status in ("stalled", "optimal" if float(gap) <= 1e-9 else "rounded"), line
    return status


def run(minutes, *options):
    """Returns the status, once the run has passed its audit."""
    command = [os.environ["PROGRAM"], "buses.csv", "site.csv", "--slot-minutes", str(minutes)]
    plain = subprocess.run([*command, *options], capture_output=True)
    done = subprocess.run([*command, *options, "--table"], capture_output=True)
    if plain.returncode == 1:
        assert (done.returncode, done.stdout, done.stderr) == (1, plain.stdout, plain.stderr)
        return "infeasible"

    job = audit.read_job(minutes, "--cabinets" in options)
    if done.returncode == 2:
        assert not done.stdout and done.stderr.startswith(b"depot-charge: no table: ")
        assert len(job[0]) <= 12, "too many buses to try every group"
        assert audit.least_shortfall(*in_steps(*job)) > 0
        return "no table"

    result = json.loads(plain.stdout, parse_float=str)
    powers, loads = audit_table(done.stdout.decode(), *job)
    fine = [milli(power) for row in result["buses"] for power in row["power_kw"]]
    assert powers == fine or any(power % 100 for power in fine)
    status = audit_summary(done.stderr.decode(), loads, result)
    assert done.returncode == (3 if status == "stalled" else 0)
    return status


def main():
    seen = set()
    for seed in range(100):
        rng = random.Random(seed)
        minutes, fleet = rng.choice([7, 15, 45, 60, 120]), rng.randint(1, 12)
        audit.write_job(rng, fleet, 1, minutes, rng.uniform(25, 60))
        count = rng.randint(1, 4)
        limit = f"{math.ceil(fleet / count) * rng.uniform(30, 70):.3f}"
        options = audit.share_cabinets(count, limit) if seed % 2 else ()
        assert run(minutes, *options) != "stalled", seed
        seen.add(run(minutes, *options, "--max-iterations", str(seed % 6)))
    assert seen >= {"rounded", "infeasible", "stalled"}

    statuses = Counter()
    for seed in range(600):
        rng = random.Random(seed)
        minutes = rng.choice([1, 7, 15, 60, 120])
        statuses[run(minutes, *audit.write_extreme_job(rng, minutes, "ZAM"[: seed % 4]))] += 1
    assert set(statuses) == {"optimal", "rounded", "infeasible", "no table"}, statuses
    assert min(statuses.values()) > 20, statuses

    # A large fleet, a long horizon, short slots, and a week of 300 buses on 100 cabinets.
    for fleet, days, minutes in [(2000, 1, 15), (200, 30, 15), (300, 1, 1)]:
        audit.write_job(random.Random(fleet), fleet, days, minutes, 40)
        assert run(minutes) == "rounded", fleet
    audit.write_job(random.Random(300), 300, 7, 15, 60, night_share=1)
    assert run(15, *audit.share_cabinets(100, 165)) == "rounded"

    audit.write_chain(20000)
    assert run(60) == "rounded"


if __name__ == "__main__":
    main()
