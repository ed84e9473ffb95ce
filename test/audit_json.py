#!/usr/bin/env python3
"""Runs $PROGRAM on generated depots, and audits each JSON result against the input files."""
import json
import math
import random
import time
from decimal import Decimal

import auditor
import jobs
import program


def run(minutes, *options):
    """Returns the status, once the result has passed its audit."""
    done = program.run(minutes, *options)
    assert done.stdout, done.stderr
    result = json.loads(done.stdout, parse_float=Decimal)
    status = result["status"]
    assert done.returncode == {"optimal": 0, "infeasible": 1, "stalled": 3}[status]
    audit = auditor.audit_certificate if status == "infeasible" else auditor.audit_schedule
    has_cabinets = "--cabinets" in options
    assert has_cabinets == (b"cabinet" in done.stdout)
    audit(result, *auditor.read_job(minutes, has_cabinets))
    auditor.audit_summary(done.stderr.decode(), result, minutes)
    return status


def ordinary_job(rng, minutes):
    """Like the next two, it writes a job and returns the options that the job needs."""
    jobs.write_job(rng, rng.randint(1, 25), rng.randint(1, 2), minutes, rng.uniform(15, 60))
    return ()


def ordinary_job_with_cabinets(rng, minutes):
    fleet = rng.randint(1, 25)
    jobs.write_job(rng, fleet, rng.randint(1, 2), minutes, rng.uniform(25, 60))
    count = rng.randint(1, 6)
    return jobs.share_cabinets(count, f"{math.ceil(fleet / count) * rng.uniform(30, 70):.3f}")


def extreme_job_with_cabinets(rng, minutes):
    return jobs.write_extreme_job(rng, minutes, "ZAM"[: rng.randint(1, 3)])


def check_ordinary(write_job):
    """Only a solver that's cut short stalls, and that never changes whether a job is feasible."""
    seen = set()
    for seed in range(150):
        rng = random.Random(seed)
        minutes = rng.choice([7, 15, 45, 60, 120])
        options = write_job(rng, minutes)
        status = run(minutes, *options)
        assert status != "stalled", seed
        cut_short = run(minutes, *options, "--max-iterations", str(seed % 6))
        assert (cut_short == "infeasible") == (status == "infeasible"), seed
        seen |= {status, cut_short}
    assert seen == {"optimal", "infeasible", "stalled"}


def check_extreme(write_job):
    statuses = []
    for seed in range(500):
        rng = random.Random(seed)
        minutes = rng.choice([1, 7, 15, 60, 120])
        statuses.append(run(minutes, *write_job(rng, minutes)))
        assert statuses[-1] != "stalled", seed
    assert min(statuses.count("optimal"), statuses.count("infeasible")) > 100


def check_long_slots():
    """The longer the slot, the more of a bus's need is only rounding."""
    for seed in range(100):
        rng = random.Random(seed)
        jobs.write_extreme_job(rng, 60)
        assert run(rng.randint(1, 10 ** rng.randint(2, 18))) != "stalled", seed


def check_large():
    """A large fleet, a long horizon, short slots and a long chain of stays."""
    for fleet, days, minutes in [(2000, 1, 15), (200, 30, 15), (300, 1, 1)]:
        for kw_per_bus, expected in [(40, "optimal"), (25, "infeasible")]:
            jobs.write_job(random.Random(fleet), fleet, days, minutes, kw_per_bus)
            assert run(minutes) == expected, (fleet, kw_per_bus)

    jobs.write_chain(20000)
    assert run(60) == "optimal"


def check_large_with_cabinets():
    """A week of 300 buses a day, and then one cabinet for a large fleet. The audit is timed too."""
    for fleet, days, count, limit_kw, expected in [
        (300, 7, 100, 165, "optimal"),
        (300, 7, 100, 100, "infeasible"),
        (2000, 1, 1, 48_000, "optimal"),
    ]:
        jobs.write_job(random.Random(fleet), fleet, days, 15, 60, night_share=1)
        start = time.monotonic()
        assert run(15, *jobs.share_cabinets(count, limit_kw)) == expected, (fleet, limit_kw)
        assert time.monotonic() - start < 20, (fleet, limit_kw)


if __name__ == "__main__":
    check_ordinary(ordinary_job)
    check_extreme(jobs.write_extreme_job)
    check_long_slots()
    check_large()

    check_ordinary(ordinary_job_with_cabinets)
    check_extreme(extreme_job_with_cabinets)
    check_large_with_cabinets()
