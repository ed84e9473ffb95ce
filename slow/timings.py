#!/usr/bin/env python3
"""Prints the rows of README.md's table of timings, which takes some minutes.

Run it as `PROGRAM=$PWD/tmp/depot-charge slow/timings.py`.
"""
import os
import random
import subprocess
import sys
import tempfile
from pathlib import Path

sys.path.insert(0, str(Path(__file__).resolve().parent.parent / "test"))
import jobs
import program


def by_night(fleet, days, minutes):
    jobs.write_job(random.Random(fleet), fleet, days, minutes, 60, night_share=1)


def round_the_clock(fleet, days, minutes):
    """Stays of 8 hours begin evenly through the day, so that no cabinet is ever empty."""
    rng, per_day, buses = random.Random(fleet), 24 * 60 // minutes, []
    for day in range(days):
        for b in range(fleet):
            t = day * per_day + b * per_day // fleet
            buses.append((f"B{b}-{day}", t, t + per_day // 3, rng.randint(150, 400), 150))
    jobs.write_rows("buses.csv", "bus,arrival_slot,departure_slot,energy_kwh,charger_kw", buses)
    slots = ((t, 40_000, rng.randint(500, 1500)) for t in range((days + 1) * per_day))
    jobs.write_rows("site.csv", "slot,capacity_kw,other_load_kw", slots)


def print_row(write_job, fleet, cabinets, days, minutes):
    write_job(fleet, days, minutes)
    options = jobs.share_cabinets(cabinets, 65 * fleet // cabinets) if cabinets else ()
    command = program.command(minutes, *options)
    with subprocess.Popen(command, stdout=subprocess.DEVNULL, stderr=subprocess.PIPE) as process:
        summary = process.stderr.read()
        _, status, usage = os.wait4(process.pid, 0)
    assert status == 0, summary
    seconds, megabytes = usage.ru_utime + usage.ru_stime, usage.ru_maxrss // 1024
    timetable = write_job.__name__.replace("_", " ")
    job = f"{fleet:,} {timetable} | {cabinets} | {days} | {minutes}"
    print(f"| {job} | {seconds:.1f} s | {megabytes:,} MB |", flush=True)


if __name__ == "__main__":
    with tempfile.TemporaryDirectory() as folder:
        os.chdir(folder)
        for fleet, days, minutes in [(300, 7, 15), (200, 365, 15), (1000, 1, 1)]:
            print_row(by_night, fleet, 0, days, minutes)
            print_row(by_night, fleet, fleet // 4, days, minutes)
        print_row(by_night, 5000, 0, 1, 1)
        for days in [7, 60]:
            print_row(round_the_clock, 740, 100, days, 15)
