#!/usr/bin/env python3
"""Runs $PROGRAM --table on generated depots, and audits each table against the input files."""
import json
import math
import random
from collections import Counter

import auditor
import jobs
import program


def run(minutes, *options):
    """Returns the status, once the run has passed its audit."""
    plain = program.run(minutes, *options)
    done = program.run(minutes, *options, "--table")
    if plain.returncode == 1:
        assert (done.returncode, done.stdout, done.stderr) == (1, plain.stdout, plain.stderr)
        return "infeasible"

    job = auditor.read_job(minutes, "--cabinets" in options)
    if done.returncode == 2:
        assert not done.stdout and done.stderr.startswith(b"depot-charge: no table: ")
        assert len(job[0]) <= 12, "too many buses to try every group"
        assert auditor.least_shortfall(*auditor.in_steps(*job)) > 0
        return "no table"

    result = json.loads(plain.stdout, parse_float=str)
    powers, loads = auditor.audit_table(done.stdout.decode(), *job)
    fine = [auditor.milli(power) for row in result["buses"] for power in row["power_kw"]]
    assert powers == fine or any(power % 100 for power in fine)
    status = auditor.audit_table_summary(done.stderr.decode(), loads, result)
    assert done.returncode == (3 if status == "stalled" else 0)
    return status


def check_ordinary():
    seen = set()
    for seed in range(100):
        rng = random.Random(seed)
        minutes, fleet = rng.choice([7, 15, 45, 60, 120]), rng.randint(1, 12)
        jobs.write_job(rng, fleet, 1, minutes, rng.uniform(25, 60))
        count = rng.randint(1, 4)
        limit = f"{math.ceil(fleet / count) * rng.uniform(30, 70):.3f}"
        options = jobs.share_cabinets(count, limit) if seed % 2 else ()
        assert run(minutes, *options) != "stalled", seed
        seen.add(run(minutes, *options, "--max-iterations", str(seed % 6)))
    assert seen >= {"rounded", "infeasible", "stalled"}


def check_extreme():
    statuses = Counter()
    for seed in range(600):
        rng = random.Random(seed)
        minutes = rng.choice([1, 7, 15, 60, 120])
        statuses[run(minutes, *jobs.write_extreme_job(rng, minutes, "ZAM"[: seed % 4]))] += 1
    assert set(statuses) == {"optimal", "rounded", "infeasible", "no table"}, statuses
    assert min(statuses.values()) > 20, statuses


def check_large():
    """A large fleet, a long horizon, short slots, a week on 100 cabinets and a long chain."""
    for fleet, days, minutes in [(2000, 1, 15), (200, 30, 15), (300, 1, 1)]:
        jobs.write_job(random.Random(fleet), fleet, days, minutes, 40)
        assert run(minutes) == "rounded", fleet
    jobs.write_job(random.Random(300), 300, 7, 15, 60, night_share=1)
    assert run(15, *jobs.share_cabinets(100, 165)) == "rounded"

    jobs.write_chain(20000)
    assert run(60) == "rounded"


if __name__ == "__main__":
    check_ordinary()
    check_extreme()
    check_large()
