"""Makes up barges and customers' worksheets for check.py, and writes them as the program's files."""
import collections
import contextlib
import dataclasses
from fractions import Fraction

from model import EMPTY, READING_STEPS, Case, Refused, Rounding, as_decimal, text, work_out

MODES = ["up", "down", "ceiling", "floor", "half_up", "half_down", "half_even"]
ROUNDING_STEPS = {
    "trim_correction": ["0.1", "1"],
    "list_correction": ["0.5", "1"],
    "corrected_depth": ["0.1", "1", "5"],
    "observed_volume": ["0.001", "0.01"],
    "vcf": ["0.0001", "0.00001"],
    "standard_volume": ["0.001", "0.1"],
    "wcf": ["0.0001", "0.000001"],
    "mass": ["0.001", "0.01"],
    "total": ["0.001", "0.05", "1"],
}

# A tank's tables end at the full depth. But now and then a volume table is shortened, so that a dip
# can be past its end and still inside the tilt tables.
FULL_DEPTH = 6000
SHORTENED_DEPTH = 5900


def make_up(rng):
    def number(low, high, scale):
        return Fraction(rng.randint(round(low * scale), round(high * scale)), scale)

    def table(rows, columns, entry):
        return {Fraction(row): {Fraction(column): entry(row) for column in columns} for row in rows}

    # Readings often land on a heading, and now and then just outside the table.
    def near(headings, scale):
        if rng.random() < 0.02:
            return rng.choice([headings[0] - Fraction(1, scale), headings[-1] + Fraction(1, scale)])
        return Fraction(rng.choice(headings)) if rng.random() < 0.3 else number(headings[0], headings[-1], scale)

    depths, trims, heels = [0, 700, 1000, 2500, 3100, FULL_DEPTH], [-1, 0, 2, 3], [-2, 0, 1]
    temperatures, densities = [15, 30, 37, 60], [840, 900, 991]
    tables = {"vcf": table(temperatures, densities, lambda _: number(0.96, 1, 100_000))}
    for density in densities:  # Warmer oil never shrinks.
        falling = sorted((row[density] for row in tables["vcf"].values()), reverse=True)
        for row, factor in zip(tables["vcf"].values(), falling):
            row[density] = factor
    tanks = ["1P", "1S", "2C", "2P"]
    for tank in tanks:
        is_by_trim = rng.random() < 0.5
        tables[f"volume {tank}"] = table(depths, trims if is_by_trim else [0], lambda d: number(d / 10, d / 10 + 9, 1000))
        tables[f"list {tank}"] = table([0, FULL_DEPTH], heels, lambda _: number(-30, 30, 1))
        if not is_by_trim:
            tables[f"trim {tank}"] = table([0, 3000, FULL_DEPTH], trims, lambda _: number(-90, 90, 1))

    # The tanks are gauged in any order, and often some are only in the tables.
    gauged = rng.sample(tanks, rng.randint(1, 4))
    roundings = {name: Rounding(Fraction(rng.choice(steps)), rng.choice(MODES)) for name, steps in ROUNDING_STEPS.items()}
    weighing = rng.choice(["in_air", "in_vacuum"])
    readings = {}
    for gauging in ["opening", "closing"]:
        readings[f"{gauging} trim"], readings[f"{gauging} list"] = near(trims, 20), near(heels, 10)
        for tank in gauged:
            readings[f"{gauging} {tank} depth"] = near(depths, 1)
            readings[f"{gauging} {tank} temperature"] = near(temperatures, 2)
            readings[f"{gauging} {tank} density"] = near(densities, 10)

    # Now and then a tank lacks a tilt table, and then the barge is usually level.
    for name in ["trim", "list"]:
        if rng.random() < 0.3 and tables.pop(f"{name} {rng.choice(gauged)}", None):
            for gauging in ["opening", "closing"]:
                if rng.random() < 0.85:
                    readings[f"{gauging} {name}"] = Fraction(0)

    # Now and then a volume table ends just short of a dip that the tilt tables cover.
    if rng.random() < 0.08:
        tank = rng.choice(gauged)
        tables[f"volume {tank}"][Fraction(SHORTENED_DEPTH)] = tables[f"volume {tank}"].pop(FULL_DEPTH)
        readings[f"opening {tank} depth"] = SHORTENED_DEPTH + number(0.1, 2, 10)

    # Some barges have empty tanks, whose other readings may be blank or outside every table.
    share = rng.choice([0, 0, 0.3, 0.7])
    for at in [f"{gauging} {tank}" for gauging in ["opening", "closing"] for tank in gauged]:
        if rng.random() < share:
            readings[f"{at} depth"] = EMPTY
            for label in [f"{at} temperature", f"{at} density"]:
                readings[label] = rng.choice([readings[label], "", Fraction(0)])
    return Case(dict(rng.sample(list(tables.items()), len(tables))), roundings, weighing, readings)


def write_case(case):
    with open("tables", "w") as file:
        for title, rows in case.tables.items():
            columns = [text(column) for column in next(iter(rows.values()))]
            corner = "temperature" if title == "vcf" else "depth"
            print(f"[{title}]\n{corner}", *(["volume"] if columns == ["0"] else columns), sep=",", file=file)
            for heading, cells in rows.items():
                print(*map(text, [heading, *cells.values()]), sep=",", file=file)
    with open("contract", "w") as file:
        print("weigh", case.weighing, sep=",", file=file)
        for name, rounding in case.roundings.items():
            print("round", name, text(rounding.step), rounding.mode, sep=",", file=file)
        for name, step in READING_STEPS.items():
            print("step", name, step, sep=",", file=file)
    with open("readings", "w") as file:
        for gauging in ["opening", "closing"]:
            print(f"[{gauging}]\ntank,depth,temperature,density", file=file)
            for name in ["trim", "list"]:
                print(name, text(case.readings[f"{gauging} {name}"]), sep=",", file=file)
            for tank in case.tanks():
                cells = [case.readings[f"{gauging} {tank} {n}"] for n in ["depth", "temperature", "density"]]
                print(tank, *map(text, cells), sep=",", file=file)


def make_up_customer(rng, case, ours):
    """Returns the figures on a customer's worksheet, as a value for each label."""
    theirs = dict(ours)
    if rng.random() < 0.3:  # They round one stage their own way, and carry that through.
        own_way = {rng.choice(list(ROUNDING_STEPS)): Rounding(Fraction("0.0002"), rng.choice(MODES))}
        with contextlib.suppress(Refused):
            theirs = work_out(dataclasses.replace(case, roundings=case.roundings | own_way))
    elif rng.random() < 0.3:  # They slip, or dip a tank that we have as empty, and carry that through.
        numbers = [label for label in ours if ours[label] != EMPTY]
        slips = {label: ours[label] + Fraction(rng.randint(-99, 99), 100) for label in rng.sample(numbers, 2)}
        for at in [label.removesuffix(" depth") for label in ours if ours[label] == EMPTY and rng.random() < 0.5]:
            dip = {"depth": "120", "temperature": rng.choice(["44", "44.0000005"]), "density": "950"}
            slips.update({f"{at} {name}": Fraction(value) for name, value in dip.items()})
        with contextlib.suppress(Refused):
            theirs = work_out(case, slips)
    for label in rng.sample(list(ours), rng.choice([0, 0, 1, 3])):  # They slip in copying a figure.
        sizes = ["1e-12", "0.0000005", "0.000001", "0.01", "1", "9000", "999000", "1e20"]
        slip = rng.choice([-1, 1]) * Fraction(rng.choice(sizes))
        theirs[label] = slip if theirs[label] == EMPTY else theirs[label] + slip
    for at in [label.removesuffix(" depth") for label in ours if label.endswith(" depth")]:
        is_empty = ours[f"{at} depth"] == EMPTY
        if rng.random() < 0.04:  # Only one side has the tank as empty.
            theirs[f"{at} depth"] = Fraction(0) if is_empty else EMPTY
        if is_empty:  # They give figures that we have no line for.
            names = ["temperature", "density", "trim_correction", "list_correction", "corrected_depth", "vcf", "wcf"]
            theirs.update({f"{at} {name}": Fraction(44) for name in rng.sample(names, rng.randint(0, 3))})

    # They make no correction for the tilt. That's likelier with a shortened volume table, since
    # only there can it leave our dip outside.
    has_shortened_table = any(max(table) == SHORTENED_DEPTH for table in case.tables.values())
    if rng.random() < (0.5 if has_shortened_table else 0.05):
        theirs.update({label: Fraction(0) for label in ours if label.endswith("_correction")})
    if rng.random() < 0.1:  # They read the tilt differently.
        theirs[f"{rng.choice(['opening', 'closing'])} {rng.choice(['trim', 'list'])}"] += Fraction("0.1")
    if rng.random() < 0.1:
        theirs["delivered"] += Fraction("0.001")

    share = rng.choice([0.03, 0.5, 1, 1])
    theirs = {label: value for label, value in theirs.items() if rng.random() < share}
    if rng.random() < 0.1:  # 2P is in the tables, whether or not it was gauged.
        theirs.setdefault(f"{rng.choice(['opening', 'closing'])} {rng.choice(['2P', '1p', '9S'])} mass", Fraction(0))
    return theirs


def write_customer(rng, theirs):
    """Writes the figures in any order and spelling. Returns each one's spelling and line, in order."""
    def spell(value):
        if value == EMPTY:
            return value
        return rng.choice([text(value), f"{as_decimal(value):+.15f}", f"{text(value * 1000)}E-3"])

    def shuffled(items):
        return rng.sample(list(items), len(items))

    places = collections.defaultdict(dict)
    for label in shuffled(theirs):
        *place, name = label.split()
        places[tuple(place)][name] = label

    rows, stated = [], {}
    for section in shuffled(["opening", "closing", "delivery"]):
        rows.append(f"[{section}]")
        here = {place: labels for place, labels in places.items() if (place or ["delivery"])[0] == section}
        columns = shuffled(sorted({name for place, labels in here.items() if len(place) == 2 for name in labels}))
        if columns:
            rows.append(",".join(["tank", *columns]))
        for place, labels in here.items():
            rows += rng.sample(["", ",,", "# checked, twice"], rng.randint(0, 2))
            for names in [columns] if len(place) == 2 else [[name] for name in labels]:
                cells = {name: spell(theirs[labels[name]]) for name in names if name in labels}
                rows.append(",".join([place[1] if len(place) == 2 else names[0], *(cells.get(n, "") for n in names)]))
                stated.update({labels[name]: (written, len(rows)) for name, written in cells.items()})

    with open("customer", "w", newline=rng.choice(["\n", "\r\n"])) as file:
        print(*rows, sep="\n", file=file)
    return stated
