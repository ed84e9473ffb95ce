"""Audits what the program printed against the input files in the working folder.

The audit follows README.md, in exact fractions, and shares no code with the program.
"""
import csv
import io
import itertools
import math
import re
from collections import Counter
from decimal import Decimal
from fractions import Fraction


def milli(number):
    """A number of kW, kWh or kW-slots, as a whole number of thousandths."""
    scaled = Decimal(number) * 1000
    assert scaled == int(scaled), number
    return int(scaled)


def read_job(minutes, has_cabinets):
    with open("site.csv") as file:
        slots = [(milli(r["capacity_kw"]), milli(r["other_load_kw"])) for r in csv.DictReader(file)]
    with open("buses.csv") as file:
        buses = {
            r["bus"]: (
                range(int(r["arrival_slot"]), int(r["departure_slot"])),
                math.ceil(milli(r["energy_kwh"]) / Fraction(minutes, 60)),
                milli(r["charger_kw"]),
                r.get("cabinet", ""),
            )
            for r in csv.DictReader(file)
        }
    if not has_cabinets:
        return buses, slots, {}
    with open("cabinets.csv") as file:
        return buses, slots, {r["cabinet"]: milli(r["limit_kw"]) for r in csv.DictReader(file)}


def chargers_by_cabinet(group, t):
    """The group's chargers in a slot, added up for each cabinet. Those on none are under ""."""
    totals = Counter()
    for stay, _, limit, cabinet in group:
        totals[cabinet] += limit if t in stay else 0
    return totals


def most_drawn(group, cabinets, t):
    totals = chargers_by_cabinet(group, t)
    return sum(min(total, cabinets[name]) if name else total for name, total in totals.items())


def least_shortfall(buses, slots, cabinets):
    """By Gale's theorem, it's the most by which any group needs more than it could get alone."""
    return max(
        sum(need for _, need, _, _ in group)
        - sum(
            min(capacity - other, most_drawn(group, cabinets, t))
            for t, (capacity, other) in enumerate(slots)
        )
        for size in range(len(buses) + 1)
        for group in itertools.combinations(buses.values(), size)
    )


def audit_shortage(result, buses, slots, cabinets):
    """A bus could be the one to go short if the shortfall would be less if it needed less."""
    least = least_shortfall(buses, slots, cabinets)
    assert milli(result["shortfall_kw_slots"]) == least
    assert [row["bus"] for row in result["buses"]] == [
        name
        for name, (stay, need, *rest) in buses.items()
        if least_shortfall({**buses, name: (stay, need - 1, *rest)}, slots, cabinets) < least
    ]


def audit_fewest(group, full, rows, slots, cabinets):
    """A slot or a cabinet is listed just where that makes the shortfall larger."""
    for t, (capacity, other) in enumerate(slots):
        assert (t in full) == (capacity - other < most_drawn(group, cabinets, t))
        totals = chargers_by_cabinet(group, t)
        for name, limit in cabinets.items():
            assert ((name, t) in rows) == (t not in full and limit < totals[name])


def audit_certificate(result, buses, slots, cabinets):
    full = {row["slot"]: milli(row["headroom_kw"]) for row in result["full_slots"]}
    assert all(room == slots[t][0] - slots[t][1] for t, room in full.items())
    assert len({row["bus"] for row in result["buses"]}) == len(result["buses"])
    listed = result.get("full_cabinets", [])
    rows = {(row["cabinet"], row["slot"]): milli(row["limit_kw"]) for row in listed}
    assert all(limit == cabinets[name] and t not in full for (name, t), limit in rows.items())
    assert [(row["cabinet"], row["slot"]) for row in listed] == [
        place for place in itertools.product(cabinets, range(len(slots))) if place in rows
    ]
    needed = from_chargers = 0
    for row in result["buses"]:
        stay, need, limit, cabinet = buses[row["bus"]]
        assert (milli(row["needed_kw_slots"]), milli(row["charger_kw"])) == (need, limit)
        assert row["other_slots"] == sum(t not in full and (cabinet, t) not in rows for t in stay)
        needed += need
        from_chargers += limit * row["other_slots"]
    assert milli(result["needed_kw_slots"]) == needed
    assert milli(result["from_chargers_kw_slots"]) == from_chargers
    assert milli(result["from_feeder_kw_slots"]) == sum(full.values())
    assert milli(result.get("from_cabinets_kw_slots", 0)) == sum(rows.values())
    available = from_chargers + sum(rows.values()) + sum(full.values())
    assert milli(result["shortfall_kw_slots"]) == needed - available > 0

    assert [row["slot"] for row in result["full_slots"]] == sorted(full)
    overloaded = [t for t, (capacity, other) in enumerate(slots) if other > capacity]
    if overloaded:
        assert (result["buses"], list(full), rows) == ([], overloaded, {})
        return
    audit_fewest([buses[row["bus"]] for row in result["buses"]], full, rows, slots, cabinets)
    if len(buses) <= 6:
        audit_shortage(result, buses, slots, cabinets)


def audit_schedule(result, buses, slots, cabinets):
    assert [row["bus"] for row in result["buses"]] == list(buses)
    assert [row["slot"] for row in result["slots"]] == list(range(len(slots)))
    prices = [row["price"] for row in result["slots"]]
    loads = [other for _, other in slots]
    assert [row["cabinet"] for row in result.get("cabinets", [])] == list(cabinets)
    surcharges = {row["cabinet"]: row["surcharge"] for row in result.get("cabinets", [])}
    surcharges[""] = [0] * len(slots)
    drawn = {name: [0] * len(slots) for name in surcharges}
    bound = 0
    for row in result["buses"]:
        stay, need, limit, cabinet = buses[row["bus"]]
        powers = [milli(power) for power in row["power_kw"]]
        assert row["arrival_slot"] == stay.start and len(powers) == len(stay)
        assert sum(powers) == need and all(0 <= power <= limit for power in powers)
        for t, power in zip(stay, powers):
            loads[t] += power
            drawn[cabinet][t] += power
        discounts = sum(max(row["price"] - prices[t] - surcharges[cabinet][t], 0) for t in stay)
        bound += row["price"] * need - limit * discounts

    for row in result.get("cabinets", []):
        limit, powers = cabinets[row["cabinet"]], drawn[row["cabinet"]]
        assert [milli(power) for power in row["charging_kw"]] == powers
        assert milli(row["peak_kw"]) == max(powers) <= limit == milli(row["limit_kw"])
        assert len(row["surcharge"]) == len(slots) and min(row["surcharge"]) >= 0
        bound -= limit * sum(row["surcharge"])

    for (capacity, other), load, price, row in zip(slots, loads, prices, result["slots"]):
        assert load <= capacity
        assert (milli(row["load_kw"]), milli(row["charging_kw"])) == (load, load - other)
        best = min(max(price // 2, other), capacity)
        bound += best * best - price * (best - other)

    cost, bound = sum(load * load for load in loads), max(bound, 0)
    assert milli(result["peak_kw"]) == max(loads)
    assert (int(result["sum_of_squares_w2"]), int(result["lower_bound_w2"])) == (cost, bound)
    assert math.isclose(result["relative_gap"], (cost - bound) / max(cost, 1))
    assert (result["status"] == "optimal") == ((cost - bound) * 10**9 <= cost)


def energy_of(names):
    with open("buses.csv") as file:
        return sum(milli(r["energy_kwh"]) for r in csv.DictReader(file) if r["bus"] in names)


def audit_summary(line, result, minutes):
    """The line on standard error has to agree with the JSON and the input."""
    assert line.startswith(f"depot-charge: {result['status']}: "), line
    if result["status"] != "infeasible":
        peak, gap = re.search(r"peak (\S+) kW, relative gap (\S+),", line).groups()
        assert (Decimal(peak), Decimal(gap)) == (result["peak_kw"], result["relative_gap"]), line
    elif result["buses"]:
        count = re.search(r"(\S+) bus", line).group(1)
        assert int(count.replace(",", "")) == len(result["buses"]), line
        asked = energy_of({row["bus"] for row in result["buses"]})
        deliverable = milli(result["needed_kw_slots"]) - milli(result["shortfall_kw_slots"])
        most = Fraction(deliverable * minutes, 60)
        amounts = [milli(amount) for amount in re.findall(r"(\S+) kWh", line)]
        if most < asked:
            assert amounts == [asked, math.floor(most)], line
        else:
            assert amounts == [asked] and "whole watts" in line, line
    else:
        assert f"capacity in {len(result['full_slots']):,} slot" in line, line


def in_steps(buses, slots, cabinets):
    """The job in whole tenths of a kilowatt, with just the headroom in each slot."""
    return (
        {
            name: (stay, -(-need // 100), limit // 100, cabinet)
            for name, (stay, need, limit, cabinet) in buses.items()
        },
        [((capacity - other) // 100, 0) for capacity, other in slots],
        {name: limit // 100 for name, limit in cabinets.items()},
    )


def audit_table(text, buses, slots, cabinets):
    """Returns the table's powers in watts, and the feeder's loads."""
    header, *rows = csv.reader(io.StringIO(text))
    assert header == ["bus", "slot", "power_kw"] and text.endswith("\n") and "\r" not in text
    expected = [[name, str(t)] for name, (stay, *_) in buses.items() for t in stay]
    assert [row[:2] for row in rows] == expected
    loads, given, drawn = [other for _, other in slots], Counter(), Counter()
    for name, slot, power in rows:
        assert re.fullmatch(r"(0|[1-9]\d*)\.\d", power), power
        _, _, limit, cabinet = buses[name]
        assert milli(power) <= limit
        loads[int(slot)] += milli(power)
        given[name] += milli(power)
        drawn[cabinet, slot] += milli(power)
    assert all(need <= given[name] < need + 100 for name, (_, need, _, _) in buses.items())
    assert all(load <= capacity for load, (capacity, _) in zip(loads, slots))
    assert all(total <= cabinets[name] for (name, _), total in drawn.items() if name)
    return [milli(power) for _, _, power in rows], loads


def audit_table_summary(line, loads, result):
    """The gap has to cover the table's distance from the JSON's bound. Returns the status."""
    pattern = r"depot-charge: (\w+): .*peak (\S+) kW, relative gap (\S+), after .*\n"
    status, peak, gap = re.fullmatch(pattern, line).groups()
    assert milli(peak) == max(loads), line
    cost = sum(load * load for load in loads)
    from_bound = (cost - int(result["lower_bound_w2"])) / max(cost, 1)
    assert float(gap) >= max(from_bound * (1 - 1e-12), 0), line
    if all(row["price"] >= 0 for row in result["buses"]):
        assert math.isclose(float(gap), from_bound), line
    assert status == "stalled" or result["status"] == "optimal", line
    assert status in ("stalled", "optimal" if float(gap) <= 1e-9 else "rounded"), line
    return status
