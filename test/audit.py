#!/usr/bin/env python3
"""Runs $PROGRAM on generated depots, and audits what it prints against the input files.

The audit follows README.md, in exact fractions, and shares no code with the program.
"""
import csv
import itertools
import json
import math
import os
import random
import re
import subprocess
import time
from collections import Counter
from decimal import Decimal
from fractions import Fraction


def milli(number):
    """A number of kW, kWh or kW-slots, as a whole number of thousandths."""
    scaled = Decimal(number) * 1000
    assert scaled == int(scaled), number
    return int(scaled)


def read_job(minutes, has_cabinets):
    with open("site.csv") as file:
        slots = [(milli(r["capacity_kw"]), milli(r["other_load_kw"])) for r in csv.DictReader(file)]
    with open("buses.csv") as file:
        buses = {
            r["bus"]: (
                range(int(r["arrival_slot"]), int(r["departure_slot"])),
                math.ceil(milli(r["energy_kwh"]) / Fraction(minutes, 60)),
                milli(r["charger_kw"]),
                r.get("cabinet", ""),
            )
            for r in csv.DictReader(file)
        }
    if not has_cabinets:
        return buses, slots, {}
    with open("cabinets.csv") as file:
        return buses, slots, {r["cabinet"]: milli(r["limit_kw"]) for r in csv.DictReader(file)}


def chargers_by_cabinet(group, t):
    """The group's chargers in a slot, added up for each cabinet. Those on none are under ""."""
    totals = Counter()
    for stay, _, limit, cabinet in group:
        totals[cabinet] += limit if t in stay else 0
    return totals


def most_drawn(group, cabinets, t):
    totals = chargers_by_cabinet(group, t)
    return sum(min(total, cabinets[name]) if name else total for name, total in totals.items())


def least_shortfall(buses, slots, cabinets):
    """By Gale's theorem, it's the most by which any group needs more than it could get alone."""
    return max(
        sum(need for _, need, _, _ in group)
        - sum(
            min(capacity - other, most_drawn(group, cabinets, t))
            for t, (capacity, other) in enumerate(slots)
        )
        for size in range(len(buses) + 1)
        for group in itertools.combinations(buses.values(), size)
    )


def audit_shortage(result, buses, slots, cabinets):
    """A bus could be the one to go short if the shortfall would be less if it needed less."""
    least = least_shortfall(buses, slots, cabinets)
    assert milli(result["shortfall_kw_slots"]) == least
    assert [row["bus"] for row in result["buses"]] == [
        name
        for name, (stay, need, *rest) in buses.items()
        if least_shortfall({**buses, name: (stay, need - 1, *rest)}, slots, cabinets) < least
    ]


def audit_fewest(group, full, rows, slots, cabinets):
    """A slot or a cabinet is listed just where that makes the shortfall larger."""
    for t, (capacity, other) in enumerate(slots):
        assert (t in full) == (capacity - other < most_drawn(group, cabinets, t))
        totals = chargers_by_cabinet(group, t)
        for name, limit in cabinets.items():
            assert ((name, t) in rows) == (t not in full and limit < totals[name])


def audit_certificate(result, buses, slots, cabinets):
    full = {row["slot"]: milli(row["headroom_kw"]) for row in result["full_slots"]}
    assert all(room == slots[t][0] - slots[t][1] for t, room in full.items())
    assert len({row["bus"] for row in result["buses"]}) == len(result["buses"])
    listed = result.get("full_cabinets", [])
    rows = {(row["cabinet"], row["slot"]): milli(row["limit_kw"]) for row in listed}
    assert all(limit == cabinets[name] and t not in full for (name, t), limit in rows.items())
    assert [(row["cabinet"], row["slot"]) for row in listed] == [
        place for place in itertools.product(cabinets, range(len(slots))) if place in rows
    ]
    needed = from_chargers = 0
    for row in result["buses"]:
        stay, need, limit, cabinet = buses[row["bus"]]
        assert (milli(row["needed_kw_slots"]), milli(row["charger_kw"])) == (need, limit)
        assert row["other_slots"] == sum(t not in full and (cabinet, t) not in rows for t in stay)
        needed += need
        from_chargers += limit * row["other_slots"]
    assert milli(result["needed_kw_slots"]) == needed
    assert milli(result["from_chargers_kw_slots"]) == from_chargers
    assert milli(result["from_feeder_kw_slots"]) == sum(full.values())
    assert milli(result.get("from_cabinets_kw_slots", 0)) == sum(rows.values())
    available = from_chargers + sum(rows.values()) + sum(full.values())
    assert milli(result["shortfall_kw_slots"]) == needed - available > 0

    assert [row["slot"] for row in result["full_slots"]] == sorted(full)
    overloaded = [t for t, (capacity, other) in enumerate(slots) if other > capacity]
    if overloaded:
        assert (result["buses"], list(full), rows) == ([], overloaded, {})
        return
    audit_fewest([buses[row["bus"]] for row in result["buses"]], full, rows, slots, cabinets)
    if len(buses) <= 6:
        audit_shortage(result, buses, slots, cabinets)


def audit_schedule(result, buses, slots, cabinets):
    assert [row["bus"] for row in result["buses"]] == list(buses)
    assert [row["slot"] for row in result["slots"]] == list(range(len(slots)))
    prices = [row["price"] for row in result["slots"]]
    loads = [other for _, other in slots]
    assert [row["cabinet"] for row in result.get("cabinets", [])] == list(cabinets)
    surcharges = {row["cabinet"]: row["surcharge"] for row in result.get("cabinets", [])}
    surcharges[""] = [0] * len(slots)
    drawn = {name: [0] * len(slots) for name in surcharges}
    bound = 0
    for row in result["buses"]:
        stay, need, limit, cabinet = buses[row["bus"]]
        powers = [milli(power) for power in row["power_kw"]]
        assert row["arrival_slot"] == stay.start and len(powers) == len(stay)
        assert sum(powers) == need and all(0 <= power <= limit for power in powers)
        for t, power in zip(stay, powers):
            loads[t] += power
            drawn[cabinet][t] += power
        discounts = sum(max(row["price"] - prices[t] - surcharges[cabinet][t], 0) for t in stay)
        bound += row["price"] * need - limit * discounts

    for row in result.get("cabinets", []):
        limit, powers = cabinets[row["cabinet"]], drawn[row["cabinet"]]
        assert [milli(power) for power in row["charging_kw"]] == powers
        assert milli(row["peak_kw"]) == max(powers) <= limit == milli(row["limit_kw"])
        assert len(row["surcharge"]) == len(slots) and min(row["surcharge"]) >= 0
        bound -= limit * sum(row["surcharge"])

    for (capacity, other), load, price, row in zip(slots, loads, prices, result["slots"]):
        assert load <= capacity
        assert (milli(row["load_kw"]), milli(row["charging_kw"])) == (load, load - other)
        best = min(max(price // 2, other), capacity)
        bound += best * best - price * (best - other)

    cost, bound = sum(load * load for load in loads), max(bound, 0)
    assert milli(result["peak_kw"]) == max(loads)
    assert (int(result["sum_of_squares_w2"]), int(result["lower_bound_w2"])) == (cost, bound)
    assert math.isclose(result["relative_gap"], (cost - bound) / max(cost, 1))
    assert (result["status"] == "optimal") == ((cost - bound) * 10**9 <= cost)


def energy_of(names):
    with open("buses.csv") as file:
        return sum(milli(r["energy_kwh"]) for r in csv.DictReader(file) if r["bus"] in names)


def audit_summary(line, result, minutes):
    """The line on standard error has to agree with the JSON and the input."""
    assert line.startswith(f"depot-charge: {result['status']}: "), line
    if result["status"] != "infeasible":
        peak, gap = re.search(r"peak (\S+) kW, relative gap (\S+),", line).groups()
        assert (Decimal(peak), Decimal(gap)) == (result["peak_kw"], result["relative_gap"]), line
    elif result["buses"]:
        count = re.search(r"(\S+) bus", line).group(1)
        assert int(count.replace(",", "")) == len(result["buses"]), line
        asked = energy_of({row["bus"] for row in result["buses"]})
        deliverable = milli(result["needed_kw_slots"]) - milli(result["shortfall_kw_slots"])
        most = Fraction(deliverable * minutes, 60)
        amounts = [milli(amount) for amount in re.findall(r"(\S+) kWh", line)]
        if most < asked:
            assert amounts == [asked, math.floor(most)], line
        else:
            assert amounts == [asked] and "whole watts" in line, line
    else:
        assert f"capacity in {len(result['full_slots']):,} slot" in line, line


def run(minutes, *options):
    """Returns the status, once the result has passed its audit."""
    command = [os.environ["PROGRAM"], "buses.csv", "site.csv", "--slot-minutes", str(minutes)]
    done = subprocess.run(command + list(options), capture_output=True)
    assert done.stdout, done.stderr
    result = json.loads(done.stdout, parse_float=Decimal)
    assert done.returncode == {"optimal": 0, "infeasible": 1, "stalled": 3}[result["status"]]
    audit = audit_certificate if result["status"] == "infeasible" else audit_schedule
    has_cabinets = "--cabinets" in options
    assert has_cabinets == (b"cabinet" in done.stdout)
    audit(result, *read_job(minutes, has_cabinets))
    audit_summary(done.stderr.decode(), result, minutes)
    return result["status"]


def write_job(rng, fleet, days, minutes, kw_per_bus, night_share=0.8):
    """Most of the fleet charges each night, and the rest between the rush hours."""
    per_day = 24 * 60 // minutes
    with open("site.csv", "w") as file:
        print("slot,capacity_kw,other_load_kw", file=file)
        for t in range(days * per_day):
            hour = t % per_day * minutes / 60  # Since noon.
            other = fleet * (6 - 8 * math.cos(hour * math.pi / 12) + rng.random())
            derating = 0.6 if 5 <= hour < 8 else 1
            print(f"{t},{fleet * kw_per_bus * derating:.3f},{other:.3f}", file=file)
    with open("buses.csv", "w") as file:
        print("bus,arrival_slot,departure_slot,energy_kwh,charger_kw", file=file)
        for day in range(days):
            for bus in range(fleet):
                if rng.random() < night_share:
                    start, hours = rng.uniform(5, 11), rng.uniform(7, 12)
                else:
                    start, hours = rng.uniform(0, 2), rng.uniform(2, 4)
                first, last = (day * per_day + int(h * 60 / minutes) for h in (start, start + hours))
                limit = rng.choice([50, 75, 150])
                energy = min(450, limit * (last - first) * minutes / 60) * rng.uniform(0.3, 0.99)
                print(f"B{bus}-{day},{first},{last},{energy:.3f},{limit}", file=file)


def add_cabinets(limits, cabinet_of):
    """Gives each bus in the file the cabinet `cabinet_of(name)`, and returns the option."""
    with open("cabinets.csv", "w") as file:
        print("cabinet,limit_kw", file=file)
        file.writelines(f"{name},{limit}\n" for name, limit in limits.items())
    with open("buses.csv") as file:
        header, *rows = file.read().splitlines()
    with open("buses.csv", "w") as file:
        print(f"{header},cabinet", file=file)
        file.writelines(f"{row},{cabinet_of(row.split(',')[0])}\n" for row in rows)
    return "--cabinets", "cabinets.csv"


def share_cabinets(count, limit_kw):
    """Each bus of `write_job` has the same cabinet every day."""
    limits = {f"C{c}": limit_kw for c in range(count)}
    return add_cabinets(limits, lambda name: f"C{int(name[1:].split('-')[0]) % count}")


def write_chain(length):
    """Each stay overlaps the next, so leveling the load moves every bus a little."""
    with open("site.csv", "w") as file:
        print("slot,capacity_kw,other_load_kw", file=file)
        file.writelines(f"{t},1000,0\n" for t in range(length + 1))
    with open("buses.csv", "w") as file:
        print("bus,arrival_slot,departure_slot,energy_kwh,charger_kw\nfirst,0,1,77,100", file=file)
        file.writelines(f"B{t},{t},{t + 2},100,200\n" for t in range(length))


def write_extreme_job(rng, minutes, cabinets=()):
    """A few buses, with amounts from a watt to the largest, and limits that often only just do.

    Returns the options that the job needs.
    """
    most = 10**9

    def amount():
        return rng.choice([rng.randint(0, most), rng.randint(0, 10 ** rng.randint(0, 9))])

    def kilo(number):
        return Decimal(min(max(number, -most), most)) / 1000

    used = [0] * rng.randint(1, 8)
    drawn, cabinet_of = {name: [0] * len(used) for name in ["", *cabinets]}, {}
    with open("buses.csv", "w") as file:
        print("bus,arrival_slot,departure_slot,energy_kwh,charger_kw", file=file)
        for name in rng.sample("ABCDEF", rng.randint(1, 6)):
            first, last = sorted(rng.randint(0, len(used)) for _ in range(2))
            limit, need = amount() // rng.choice([1, 8]), 0
            cabinet_of[name] = rng.choice(list(drawn)) if cabinets else ""
            for t in range(first, last):
                power = rng.choice([limit, limit, 0, rng.randint(0, limit)])
                used[t] += power
                drawn[cabinet_of[name]][t] += power
                need += power
            energy = need * minutes // 60 + (amount() if rng.random() < 0.1 else 0)
            print(f"{name},{first},{last},{kilo(energy)},{kilo(limit)}", file=file)
    with open("site.csv", "w") as file:
        print("slot,capacity_kw,other_load_kw", file=file)
        for t, charging in enumerate(used):
            other = amount() * rng.choice([-1, 0, 1]) // 2
            spare = rng.choices([0, amount(), -1], [10, 10, 1])[0]
            print(f"{t},{kilo(max(other + charging + spare, 0))},{kilo(other)}", file=file)
    spares = {c: rng.choices([0, amount(), -1, -amount()], [10, 3, 2, 1])[0] for c in cabinets}
    limits = {name: kilo(max(max(drawn[name]) + spare, 0)) for name, spare in spares.items()}
    return add_cabinets(limits, cabinet_of.get) if cabinets else ()


def audit_cabinets():
    seen = set()
    for seed in range(150):
        rng = random.Random(seed)
        minutes, fleet = rng.choice([7, 15, 45, 60, 120]), rng.randint(1, 25)
        write_job(rng, fleet, rng.randint(1, 2), minutes, rng.uniform(25, 60))
        count = rng.randint(1, 6)
        options = share_cabinets(count, f"{math.ceil(fleet / count) * rng.uniform(30, 70):.3f}")
        status = run(minutes, *options)
        assert status != "stalled", seed
        cut_short = run(minutes, *options, "--max-iterations", str(seed % 6))
        assert (cut_short == "infeasible") == (status == "infeasible"), seed
        seen |= {status, cut_short}
    assert seen == {"optimal", "infeasible", "stalled"}

    statuses = []
    for seed in range(500):
        rng = random.Random(seed)
        minutes = rng.choice([1, 7, 15, 60, 120])
        statuses.append(run(minutes, *write_extreme_job(rng, minutes, "ZAM"[: rng.randint(1, 3)])))
        assert statuses[-1] != "stalled", seed
    assert min(statuses.count("optimal"), statuses.count("infeasible")) > 100

    # A week of 300 buses a day, and then one cabinet for a large fleet. The audit is timed too.
    for fleet, days, count, limit_kw, expected in [
        (300, 7, 100, 165, "optimal"),
        (300, 7, 100, 100, "infeasible"),
        (2000, 1, 1, 48_000, "optimal"),
    ]:
        write_job(random.Random(fleet), fleet, days, 15, 60, night_share=1)
        start = time.monotonic()
        assert run(15, *share_cabinets(count, limit_kw)) == expected, (fleet, limit_kw)
        assert time.monotonic() - start < 20, (fleet, limit_kw)


def main():
    seen = set()
    for seed in range(150):
        rng = random.Random(seed)
        minutes = rng.choice([7, 15, 45, 60, 120])
        write_job(rng, rng.randint(1, 25), rng.randint(1, 2), minutes, rng.uniform(15, 60))
        status = run(minutes)
        assert status != "stalled", seed
        cut_short = run(minutes, "--max-iterations", str(seed % 6))
        assert (cut_short == "infeasible") == (status == "infeasible"), seed
        seen |= {status, cut_short}
    assert seen == {"optimal", "infeasible", "stalled"}

    statuses = []
    for seed in range(500):
        rng = random.Random(seed)
        minutes = rng.choice([1, 7, 15, 60, 120])
        write_extreme_job(rng, minutes)
        statuses.append(run(minutes))
        assert statuses[-1] != "stalled", seed
    assert min(statuses.count("optimal"), statuses.count("infeasible")) > 100

    # The longer the slot, the more of a bus's need is only rounding.
    for seed in range(100):
        rng = random.Random(seed)
        write_extreme_job(rng, 60)
        assert run(rng.randint(1, 10 ** rng.randint(2, 18))) != "stalled", seed

    # A large fleet, a long horizon and short slots.
    for fleet, days, minutes in [(2000, 1, 15), (200, 30, 15), (300, 1, 1)]:
        for kw_per_bus, expected in [(40, "optimal"), (25, "infeasible")]:
            write_job(random.Random(fleet), fleet, days, minutes, kw_per_bus)
            assert run(minutes) == expected, (fleet, kw_per_bus)

    write_chain(20000)
    assert run(60) == "optimal"

    audit_cabinets()


if __name__ == "__main__":
    main()
