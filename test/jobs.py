"""Writes jobs to buses.csv, site.csv and cabinets.csv in the working folder."""
import itertools
import math
from decimal import Decimal


def write_job(rng, fleet, days, minutes, kw_per_bus, night_share=0.8):
    """Most of the fleet charges each night, and the rest between the rush hours."""
    per_day = 24 * 60 // minutes
    with open("site.csv", "w") as file:
        print("slot,capacity_kw,other_load_kw", file=file)
        for t in range(days * per_day):
            hour = t % per_day * minutes / 60  # Since noon.
            other = fleet * (6 - 8 * math.cos(hour * math.pi / 12) + rng.random())
            derating = 0.6 if 5 <= hour < 8 else 1
            print(f"{t},{fleet * kw_per_bus * derating:.3f},{other:.3f}", file=file)
    with open("buses.csv", "w") as file:
        print("bus,arrival_slot,departure_slot,energy_kwh,charger_kw", file=file)
        for day in range(days):
            for bus in range(fleet):
                if rng.random() < night_share:
                    start, hours = rng.uniform(5, 11), rng.uniform(7, 12)
                else:
                    start, hours = rng.uniform(0, 2), rng.uniform(2, 4)
                first, last = (day * per_day + int(h * 60 / minutes) for h in (start, start + hours))
                limit = rng.choice([50, 75, 150])
                energy = min(450, limit * (last - first) * minutes / 60) * rng.uniform(0.3, 0.99)
                print(f"B{bus}-{day},{first},{last},{energy:.3f},{limit}", file=file)


def add_cabinets(limits, cabinet_of):
    """Gives each bus in the file the cabinet `cabinet_of(name)`, and returns the option."""
    with open("cabinets.csv", "w") as file:
        print("cabinet,limit_kw", file=file)
        file.writelines(f"{name},{limit}\n" for name, limit in limits.items())
    with open("buses.csv") as file:
        header, *rows = file.read().splitlines()
    with open("buses.csv", "w") as file:
        print(f"{header},cabinet", file=file)
        file.writelines(f"{row},{cabinet_of(row.split(',')[0])}\n" for row in rows)
    return "--cabinets", "cabinets.csv"


def share_cabinets(count, limit_kw):
    """Each bus of `write_job` has the same cabinet every day."""
    limits = {f"C{c}": limit_kw for c in range(count)}
    return add_cabinets(limits, lambda name: f"C{int(name[1:].split('-')[0]) % count}")


def write_chain(length):
    """Each stay overlaps the next, so leveling the load moves every bus a little."""
    with open("site.csv", "w") as file:
        print("slot,capacity_kw,other_load_kw", file=file)
        file.writelines(f"{t},1000,0\n" for t in range(length + 1))
    with open("buses.csv", "w") as file:
        print("bus,arrival_slot,departure_slot,energy_kwh,charger_kw\nfirst,0,1,77,100", file=file)
        file.writelines(f"B{t},{t},{t + 2},100,200\n" for t in range(length))


def write_extreme_job(rng, minutes, cabinets=()):
    """A few buses, with amounts from a watt to the largest, and limits that often only just do.

    Returns the options that the job needs.
    """
    most = 10**9

    def amount():
        return rng.choice([rng.randint(0, most), rng.randint(0, 10 ** rng.randint(0, 9))])

    def kilo(number):
        return Decimal(min(max(number, -most), most)) / 1000

    used = [0] * rng.randint(1, 8)
    drawn, cabinet_of = {name: [0] * len(used) for name in ["", *cabinets]}, {}
    with open("buses.csv", "w") as file:
        print("bus,arrival_slot,departure_slot,energy_kwh,charger_kw", file=file)
        for name in rng.sample("ABCDEF", rng.randint(1, 6)):
            first, last = sorted(rng.randint(0, len(used)) for _ in range(2))
            limit, need = amount() // rng.choice([1, 8]), 0
            cabinet_of[name] = rng.choice(list(drawn)) if cabinets else ""
            for t in range(first, last):
                power = rng.choice([limit, limit, 0, rng.randint(0, limit)])
                used[t] += power
                drawn[cabinet_of[name]][t] += power
                need += power
            energy = need * minutes // 60 + (amount() if rng.random() < 0.1 else 0)
            print(f"{name},{first},{last},{kilo(energy)},{kilo(limit)}", file=file)
    with open("site.csv", "w") as file:
        print("slot,capacity_kw,other_load_kw", file=file)
        for t, charging in enumerate(used):
            other = amount() * rng.choice([-1, 0, 1]) // 2
            spare = rng.choices([0, amount(), -1], [10, 10, 1])[0]
            print(f"{t},{kilo(max(other + charging + spare, 0))},{kilo(other)}", file=file)
    spares = {c: rng.choices([0, amount(), -1, -amount()], [10, 3, 2, 1])[0] for c in cabinets}
    limits = {name: kilo(max(max(drawn[name]) + spare, 0)) for name, spare in spares.items()}
    return add_cabinets(limits, cabinet_of.get) if cabinets else ()


def write_rows(name, header, rows):
    with open(name, "w") as file:
        print(header, file=file)
        file.writelines(",".join(map(str, row)) + "\n" for row in rows)


def write_fleet(buses, slot_count, limits):
    """These rows of buses, on a feeder with room to spare. The cabinets are C0, C1 and so on."""
    write_rows("buses.csv", "bus,arrival_slot,departure_slot,energy_kwh,charger_kw,cabinet", buses)
    slots = ((t, 40_000, 500 + t % 7 * 10) for t in range(slot_count))
    write_rows("site.csv", "slot,capacity_kw,other_load_kw", slots)
    write_rows("cabinets.csv", "cabinet,limit_kw", ((f"C{c}", kw) for c, kw in enumerate(limits)))


def night(start):
    """300 buses on 100 cabinets, in slots of 5 minutes."""
    for b in range(300):
        arrival, departure = start + 12 * (6 + b % 5), start + 12 * (16 + b % 4)
        yield f"E{b}-{start}", arrival, departure, 200 + b % 100, 150, f"C{b % 100}"


def two_a_day():
    """A year of 2 buses, in slots of 15 minutes."""
    for day in range(365):
        for b in range(2):
            yield f"E{b}-{day}", 96 * day + 24 + b, 96 * day + 70, 200 + day % 50, 150, f"C{b}"


def top_ups(fleet, spare_cabinet):
    """A month in slots of 10 minutes. Each bus tops up 8 times a day, and a spare never leaves."""
    yield "spare", 0, 30 * 144, 100, 150, spare_cabinet
    for day, b, visit in itertools.product(range(30), range(fleet), range(8)):
        t = 144 * day + 36 + 12 * visit + b % 12
        yield f"E{b}-{day}-{visit}", t, t + 2 + b % 2, 20 + b % 17, 150, "C0"
