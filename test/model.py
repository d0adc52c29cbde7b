#!/usr/bin/env python3
"""Compares the built program, $PROGRAM, with a slow model in exact fractions.

Each case makes up a barge, a contract and readings. Every printed figure and step effect has to be
the model's, and the program has to refuse just the cases that the model does, for the same reason.
A sheet that's worked out is then compared with made-up customers' worksheets, and reconciled.
Each case is run with --by-tank too.
"""
import collections
import contextlib
import dataclasses
import decimal
import itertools
import os
import random
import re
import subprocess
from fractions import Fraction

decimal.getcontext().prec = 100
MODES = ["up", "down", "ceiling", "floor", "half_up", "half_down", "half_even"]
ROUNDING_STEPS = {
    "trim_correction": ["0.1", "1"],
    "list_correction": ["0.5", "1"],
    "corrected_depth": ["0.1", "1", "5"],
    "observed_volume": ["0.001", "0.01"],
    "vcf": ["0.0001", "0.00001"],
    "standard_volume": ["0.001", "0.1"],
    "wcf": ["0.0001", "0.000001"],
    "mass": ["0.001", "0.01"],
    "total": ["0.001", "0.05", "1"],
}
READING_STEPS = {"trim": "0.05", "list": "0.1", "depth": "1", "temperature": "0.5", "density": "0.1"}

# A tank's tables end at the full depth. But now and then a volume table is shortened, so that a dip
# can be past its end and still inside the tilt tables.
FULL_DEPTH = 6000
SHORTENED_DEPTH = 5900

EMPTY = "empty"
MILLION = 1_000_000
DEPARTURES_TITLE = "Where their worksheet departs, and what each departure is worth in tonnes delivered:"
EFFECTS_TITLE = "Change in the delivered mass"


@dataclasses.dataclass
class Rounding:
    step: Fraction
    mode: str

    def apply(self, value):
        steps = as_decimal(Fraction(value) / self.step).to_integral_value("ROUND_" + self.mode.upper())
        return int(steps) * self.step


@dataclasses.dataclass
class Case:
    tables: dict  # the entries, by title, row heading and column heading
    roundings: dict  # a Rounding for each stage
    weighing: str
    readings: dict  # a value for each label, such as "opening 1P depth"

    def tanks(self):
        """Returns the names of those that were gauged, in the sheet's order."""
        return [label.split()[1] for label in self.readings if label.startswith("opening") and label.endswith("depth")]


@dataclasses.dataclass
class Departure:
    number: int  # of the line on our sheet
    label: str
    expected: Fraction | str
    worth: Fraction | str
    refused_as: str | None  # the kind of refusal, if the worth is "refused"


class Refused(Exception):
    def __init__(self, kind, message):
        self.kind, self.message = kind, message


def as_decimal(value):
    return decimal.Decimal(value.numerator) / value.denominator


def text(value):
    return value if value in [EMPTY, ""] else format(as_decimal(Fraction(value)), "f")


def value_of(cell):
    return cell if cell in [EMPTY, "refused"] else Fraction(cell)


def interpolate(points, x):
    if x in points:
        return points[x]
    below, above = max(p for p in points if p < x), min(p for p in points if p > x)
    return points[below] + (points[above] - points[below]) * (x - below) / (above - below)


def outside_message(at, name, value, title, headings):
    span = f"{text(min(headings))} to {text(max(headings))}"
    return f"{at}: {name} {text(value)} is outside the [{title}] table, which runs from {span}"


def is_inside(value, headings):
    return min(headings) <= value <= max(headings)


def look_up(tables, title, at, **readings):
    """`readings` names the row's reading, and then the column's."""
    table = tables[title]
    for (name, value), headings in zip(readings.items(), [table, table[min(table)]]):
        if not is_inside(value, headings):
            raise Refused(f"{name} outside", outside_message(at, name, value, title, headings))
    row, column = readings.values()
    return interpolate({heading: interpolate(cells, column) for heading, cells in table.items()}, row)


def tilt_correction(tables, tank, at, depth, name, tilt):
    if f"{name} {tank}" in tables:
        return look_up(tables, f"{name} {tank}", at, depth=depth, **{name: tilt})
    if tilt != 0:
        raise Refused(f"no {name} table", f"{at}: {name} {text(tilt)} isn't 0, and there's no [{name} {tank}] table")
    return 0


def has_trim_columns(tables, tank):
    return list(tables[f"volume {tank}"][0]) != [0]


def work_out(case, kept={}):
    """Returns the sheet, as a value for each label. The lines in `kept` are taken as they are."""
    tables, readings, sheet = case.tables, case.readings, {}

    def write(label, value):
        sheet[label] = kept.get(label, value)
        return sheet[label]

    def stage(place, name, value):
        rounded = case.roundings[name].apply(value)
        if abs(rounded) >= MILLION:
            raise Refused("too large", f"{place}: {name} reaches a million, which is too large")
        return write(f"{place} {name}", rounded)

    def reading(place, name):
        return write(f"{place} {name}", readings[f"{place} {name}"])

    for gauging in ["opening", "closing"]:
        trim, heel = reading(gauging, "trim"), reading(gauging, "list")
        total = 0
        for tank in case.tanks():
            at = f"{gauging} {tank}"
            if reading(at, "depth") == EMPTY:
                write(f"{at} observed_volume", Fraction(0))
                write(f"{at} standard_volume", Fraction(0))
                total += write(f"{at} mass", Fraction(0))
                continue
            depth, temperature, density = [reading(at, n) for n in ["depth", "temperature", "density"]]
            is_by_trim = has_trim_columns(tables, tank)
            for_trim = 0 if is_by_trim else tilt_correction(tables, tank, at, depth, "trim", trim)
            for_trim = stage(at, "trim_correction", for_trim)
            for_list = stage(at, "list_correction", tilt_correction(tables, tank, at, depth, "list", heel))
            depths = tables[f"volume {tank}"].keys()
            if not is_inside(depth, depths) and not is_inside(depth + for_trim + for_list, depths):
                message = outside_message(at, "depth", depth, f"volume {tank}", depths)
                raise Refused("dip beyond the volume table", message)
            depth = stage(at, "corrected_depth", depth + for_trim + for_list)
            volume = look_up(tables, f"volume {tank}", at, corrected_depth=depth, trim=trim if is_by_trim else 0)
            volume = stage(at, "observed_volume", volume)
            vcf = stage(at, "vcf", look_up(tables, "vcf", at, temperature=temperature, density=density))
            standard = stage(at, "standard_volume", volume * vcf)
            air = Fraction("0.0011") if case.weighing == "in_air" else 0
            total += stage(at, "mass", standard * stage(at, "wcf", density / 1000 - air))
        stage(gauging, "total", total)
    write("delivered", sheet["opening total"] - sheet["closing total"])
    return sheet


def to_put_in(value):
    if value == EMPTY:
        return value
    if value is None:
        raise Refused("a dip alone", "")
    rounded = Fraction(as_decimal(value).quantize(decimal.Decimal("0.000001"), decimal.ROUND_HALF_UP))
    if abs(rounded) >= MILLION:
        raise Refused("their figure is too large", "")
    return rounded


def reconcile(case, ours, theirs):
    """Returns the departures, and the last running sheet."""
    running, departures = ours, []
    for number, label in enumerate(ours, 1):
        if label not in theirs or label not in running or theirs[label] == running[label]:
            continue
        expected = running[label]
        kept = {earlier: running[earlier] for earlier in itertools.takewhile(label.__ne__, running)}
        labels = [label]
        if expected == EMPTY:
            labels += [label.removesuffix("depth") + name for name in ["temperature", "density"]]
        try:
            again = work_out(case, kept | {each: to_put_in(theirs.get(each)) for each in labels})
            worth, refused_as = again["delivered"] - running["delivered"], None
            running = again
        except Refused as refused:
            worth, refused_as = "refused", refused.kind
        departures.append(Departure(number, label, expected, worth, refused_as))
    return departures, running


def effect(case, delivered, label, sign):
    moved = dict(case.readings)
    moved[label] += sign * Fraction(READING_STEPS[label.split()[-1]])
    try:
        return work_out(dataclasses.replace(case, readings=moved))["delivered"] - delivered
    except Refused:
        return "refused"


def is_of_empty_tank(sheet, label):
    return sheet.get(f"{label.rpartition(' ')[0]} depth") == EMPTY


def not_gauged(case):
    named = dict.fromkeys(title.split()[1] for title in case.tables if title != "vcf")
    return [f"Not gauged, so not counted: {tank}\n" for tank in named if tank not in case.tanks()]


def mass_given(ours, tank):
    return ours[f"opening {tank} mass"] - ours[f"closing {tank} mass"]


def gained(case, ours):
    lines = []
    for tank in case.tanks():
        rise = -mass_given(ours, tank)
        if rise > 0:
            lines.append(f"Gained {show(rise, case.roundings['mass'].step)} t, so check its readings: {tank}\n")
    return lines


def below_sheet(case, ours):
    """Returns all that's printed between the delivered line and the step effects."""
    groups = [not_gauged(case), gained(case, ours)]
    return "\n" + "".join("".join(lines) + "\n" for lines in groups if lines)


def make_up(rng):
    def number(low, high, scale):
        return Fraction(rng.randint(round(low * scale), round(high * scale)), scale)

    def table(rows, columns, entry):
        return {Fraction(row): {Fraction(column): entry(row) for column in columns} for row in rows}

    # Readings often land on a heading, and now and then just outside the table.
    def near(headings, scale):
        if rng.random() < 0.02:
            return rng.choice([headings[0] - Fraction(1, scale), headings[-1] + Fraction(1, scale)])
        return Fraction(rng.choice(headings)) if rng.random() < 0.3 else number(headings[0], headings[-1], scale)

    depths, trims, heels = [0, 700, 1000, 2500, 3100, FULL_DEPTH], [-1, 0, 2, 3], [-2, 0, 1]
    temperatures, densities = [15, 30, 37, 60], [840, 900, 991]
    tables = {"vcf": table(temperatures, densities, lambda _: number(0.96, 1, 100_000))}
    for density in densities:  # Warmer oil never shrinks.
        falling = sorted((row[density] for row in tables["vcf"].values()), reverse=True)
        for row, factor in zip(tables["vcf"].values(), falling):
            row[density] = factor
    tanks = ["1P", "1S", "2C", "2P"]
    for tank in tanks:
        is_by_trim = rng.random() < 0.5
        tables[f"volume {tank}"] = table(depths, trims if is_by_trim else [0], lambda d: number(d / 10, d / 10 + 9, 1000))
        tables[f"list {tank}"] = table([0, FULL_DEPTH], heels, lambda _: number(-30, 30, 1))
        if not is_by_trim:
            tables[f"trim {tank}"] = table([0, 3000, FULL_DEPTH], trims, lambda _: number(-90, 90, 1))

    # The tanks are gauged in any order, and often some are only in the tables.
    gauged = rng.sample(tanks, rng.randint(1, 4))
    roundings = {name: Rounding(Fraction(rng.choice(steps)), rng.choice(MODES)) for name, steps in ROUNDING_STEPS.items()}
    weighing = rng.choice(["in_air", "in_vacuum"])
    readings = {}
    for gauging in ["opening", "closing"]:
        readings[f"{gauging} trim"], readings[f"{gauging} list"] = near(trims, 20), near(heels, 10)
        for tank in gauged:
            readings[f"{gauging} {tank} depth"] = near(depths, 1)
            readings[f"{gauging} {tank} temperature"] = near(temperatures, 2)
            readings[f"{gauging} {tank} density"] = near(densities, 10)

    # Now and then a tank lacks a tilt table, and then the barge is usually level.
    for name in ["trim", "list"]:
        if rng.random() < 0.3 and tables.pop(f"{name} {rng.choice(gauged)}", None):
            for gauging in ["opening", "closing"]:
                if rng.random() < 0.85:
                    readings[f"{gauging} {name}"] = Fraction(0)

    # Now and then a volume table ends just short of a dip that the tilt tables cover.
    if rng.random() < 0.08:
        tank = rng.choice(gauged)
        tables[f"volume {tank}"][Fraction(SHORTENED_DEPTH)] = tables[f"volume {tank}"].pop(FULL_DEPTH)
        readings[f"opening {tank} depth"] = SHORTENED_DEPTH + number(0.1, 2, 10)

    # Some barges have empty tanks, whose other readings may be blank or outside every table.
    share = rng.choice([0, 0, 0.3, 0.7])
    for at in [f"{gauging} {tank}" for gauging in ["opening", "closing"] for tank in gauged]:
        if rng.random() < share:
            readings[f"{at} depth"] = EMPTY
            for label in [f"{at} temperature", f"{at} density"]:
                readings[label] = rng.choice([readings[label], "", Fraction(0)])
    return Case(dict(rng.sample(list(tables.items()), len(tables))), roundings, weighing, readings)


def make_up_customer(rng, case, ours):
    """Returns the figures on a customer's worksheet, as a value for each label."""
    theirs = dict(ours)
    if rng.random() < 0.3:  # They round one stage their own way, and carry that through.
        own_way = {rng.choice(list(ROUNDING_STEPS)): Rounding(Fraction("0.0002"), rng.choice(MODES))}
        with contextlib.suppress(Refused):
            theirs = work_out(dataclasses.replace(case, roundings=case.roundings | own_way))
    elif rng.random() < 0.3:  # They slip, or dip a tank that we have as empty, and carry that through.
        numbers = [label for label in ours if ours[label] != EMPTY]
        slips = {label: ours[label] + Fraction(rng.randint(-99, 99), 100) for label in rng.sample(numbers, 2)}
        for at in [label.removesuffix(" depth") for label in ours if ours[label] == EMPTY and rng.random() < 0.5]:
            dip = {"depth": "120", "temperature": rng.choice(["44", "44.0000005"]), "density": "950"}
            slips.update({f"{at} {name}": Fraction(value) for name, value in dip.items()})
        with contextlib.suppress(Refused):
            theirs = work_out(case, slips)
    for label in rng.sample(list(ours), rng.choice([0, 0, 1, 3])):  # They slip in copying a figure.
        sizes = ["1e-12", "0.0000005", "0.000001", "0.01", "1", "9000", "999000", "1e20"]
        slip = rng.choice([-1, 1]) * Fraction(rng.choice(sizes))
        theirs[label] = slip if theirs[label] == EMPTY else theirs[label] + slip
    for at in [label.removesuffix(" depth") for label in ours if label.endswith(" depth")]:
        is_empty = ours[f"{at} depth"] == EMPTY
        if rng.random() < 0.04:  # Only one side has the tank as empty.
            theirs[f"{at} depth"] = Fraction(0) if is_empty else EMPTY
        if is_empty:  # They give figures that we have no line for.
            names = ["temperature", "density", "trim_correction", "list_correction", "corrected_depth", "vcf", "wcf"]
            theirs.update({f"{at} {name}": Fraction(44) for name in rng.sample(names, rng.randint(0, 3))})

    # They make no correction for the tilt. That's likelier with a shortened volume table, since
    # only there can it leave our dip outside.
    has_shortened_table = any(max(table) == SHORTENED_DEPTH for table in case.tables.values())
    if rng.random() < (0.5 if has_shortened_table else 0.05):
        theirs.update({label: Fraction(0) for label in ours if label.endswith("_correction")})
    if rng.random() < 0.1:  # They read the tilt differently.
        theirs[f"{rng.choice(['opening', 'closing'])} {rng.choice(['trim', 'list'])}"] += Fraction("0.1")
    if rng.random() < 0.1:
        theirs["delivered"] += Fraction("0.001")

    share = rng.choice([0.03, 0.5, 1, 1])
    theirs = {label: value for label, value in theirs.items() if rng.random() < share}
    if rng.random() < 0.1:  # 2P is in the tables, whether or not it was gauged.
        theirs.setdefault(f"{rng.choice(['opening', 'closing'])} {rng.choice(['2P', '1p', '9S'])} mass", Fraction(0))
    return theirs


def write_customer(rng, theirs):
    """Writes the figures in any order and spelling. Returns each one's spelling and line, in order."""
    def spell(value):
        if value == EMPTY:
            return value
        return rng.choice([text(value), f"{as_decimal(value):+.15f}", f"{text(value * 1000)}E-3"])

    def shuffled(items):
        return rng.sample(list(items), len(items))

    places = collections.defaultdict(dict)
    for label in shuffled(theirs):
        *place, name = label.split()
        places[tuple(place)][name] = label

    rows, stated = [], {}
    for section in shuffled(["opening", "closing", "delivery"]):
        rows.append(f"[{section}]")
        here = {place: labels for place, labels in places.items() if (place or ["delivery"])[0] == section}
        columns = shuffled(sorted({name for place, labels in here.items() if len(place) == 2 for name in labels}))
        if columns:
            rows.append(",".join(["tank", *columns]))
        for place, labels in here.items():
            rows += rng.sample(["", ",,", "# checked, twice"], rng.randint(0, 2))
            for names in [columns] if len(place) == 2 else [[name] for name in labels]:
                cells = {name: spell(theirs[labels[name]]) for name in names if name in labels}
                rows.append(",".join([place[1] if len(place) == 2 else names[0], *(cells.get(n, "") for n in names)]))
                stated.update({labels[name]: (written, len(rows)) for name, written in cells.items()})

    with open("customer", "w", newline=rng.choice(["\n", "\r\n"])) as file:
        print(*rows, sep="\n", file=file)
    return stated


def judge(ours, printed, theirs, stated):
    """Returns the kind of verdict, the exit code, and the verdict's words."""
    for label, (written, line) in stated.items():
        if label not in ours and not is_of_empty_tank(ours, label):
            words = f"first disagrees at a tank that we didn't gauge. Line {line} of their file has {label} {written}."
            return "a tank that we didn't gauge", 1, words

    left_out = 0
    for number, label in enumerate(ours, 1):
        if label not in theirs:
            left_out += 1
        elif theirs[label] != ours[label]:
            written, line = stated[label]
            words = f"first disagrees at line {number}, {label}: ours {printed[label]} theirs {written} (line {line} of their file)"
            if left_out:
                words += f" It leaves out {left_out} earlier line{'s' * (left_out > 1)}, which couldn't be compared."
            if EMPTY in [ours[label], theirs[label]]:
                return f"only {'ours' if ours[label] == EMPTY else 'theirs'} is empty", 1, words
            return f"differs at {label.split()[-1]}", 1, words

    compared = [label for label in theirs if label in ours]
    words = f"agrees on all that it gives: {len(compared)} of {len(ours)} lines."
    if "delivered" not in theirs:
        return "agrees with no quantity", 0, f"{words} It gives no delivered figure, so the quantity isn't agreed yet."
    return "agrees in part" if left_out else "agrees in full", 0, words


def run(*options):
    command = [os.environ["PROGRAM"], "tables", "contract", "readings", *options]
    return subprocess.run(command, capture_output=True, encoding="utf-8")


def write_case(case):
    with open("tables", "w") as file:
        for title, rows in case.tables.items():
            columns = [text(column) for column in next(iter(rows.values()))]
            corner = "temperature" if title == "vcf" else "depth"
            print(f"[{title}]\n{corner}", *(["volume"] if columns == ["0"] else columns), sep=",", file=file)
            for heading, cells in rows.items():
                print(*map(text, [heading, *cells.values()]), sep=",", file=file)
    with open("contract", "w") as file:
        print("weigh", case.weighing, sep=",", file=file)
        for name, rounding in case.roundings.items():
            print("round", name, text(rounding.step), rounding.mode, sep=",", file=file)
        for name, step in READING_STEPS.items():
            print("step", name, step, sep=",", file=file)
    with open("readings", "w") as file:
        for gauging in ["opening", "closing"]:
            print(f"[{gauging}]\ntank,depth,temperature,density", file=file)
            for name in ["trim", "list"]:
                print(name, text(case.readings[f"{gauging} {name}"]), sep=",", file=file)
            for tank in case.tanks():
                cells = [case.readings[f"{gauging} {tank} {n}"] for n in ["depth", "temperature", "density"]]
                print(tank, *map(text, cells), sep=",", file=file)


def cells_of(printed, skip):
    return [re.split("  +", line.strip()) for line in printed.splitlines()[skip:] if line]


def split_output(output):
    """Returns the sheet, the text after its delivered line, and the step effects."""
    return re.fullmatch(f"(.*?  delivered [^\n]*\n)(.*){EFFECTS_TITLE}(.*)", output, re.DOTALL).groups()


def show(value, step):
    if value == EMPTY:
        return value
    places = max(len(text(number).partition(".")[2]) for number in [value, step])
    return f"{as_decimal(value):.{places}f}"


def by_tank(case, ours):
    """Returns the rows of what each tank gave, as a name and a figure."""
    rows = []
    for tank in case.tanks():
        rows.append((tank, case.roundings["total"].apply(mass_given(ours, tank))))
    left_over = ours["delivered"] - sum(figure for _, figure in rows)
    return rows + [("[rounding]", left_over)] * (left_over != 0) + [("delivered", ours["delivered"])]


def check_by_tank(seed, case, ours, without, *options):
    """`without` is the same run without --by-tank. If that's refused, it has no step effects to add to."""
    added = ""
    if without.stdout:
        rows = [(name, show(figure, case.roundings["total"].step)) for name, figure in by_tank(case, ours)]
        left, right = [max(map(len, column)) for column in zip(*rows)]
        added = "".join(f"{name:<{left}}  {figure:>{right}}\n" for name, figure in rows)
    expected = without.stdout.replace(EFFECTS_TITLE, f"What each tank gave, in tonnes:\n{added}\n{EFFECTS_TITLE}")
    result = run("--by-tank", *options)
    assert (result.returncode, result.stdout, result.stderr) == (without.returncode, expected, without.stderr), seed


def check_reconciliation(seed, case, ours, theirs, stated, compared):
    """`compared` is the same run without --reconcile."""
    result = run("--customer", "customer", "--reconcile")
    check_by_tank(seed, case, ours, result, "--customer", "customer", "--reconcile")
    assert (result.returncode, result.stderr) == (compared.returncode, compared.stderr), seed
    assert result.stdout.startswith(compared.stdout), seed
    added = result.stdout.removeprefix(compared.stdout)
    departures, running = reconcile(case, ours, theirs)
    count_departures(ours, theirs, departures)
    if not departures:
        assert added == "", seed
        return

    steps = {name: rounding.step for name, rounding in case.roundings.items()}
    steps |= {name: Fraction(step) for name, step in READING_STEPS.items()}
    total_step = steps["delivered"] = steps["total"]

    def signed(worth):
        return worth if worth == "refused" else "+" * (worth > 0) + show(worth, total_step)

    def row(departure):
        expected = show(departure.expected, steps[departure.label.split()[-1]])
        written, _ = stated[departure.label]
        return [str(departure.number), departure.label, expected, written, signed(departure.worth)]

    start, end = ours["delivered"], running["delivered"]
    last = f"Our {show(start, total_step)} t becomes {show(end, total_step)} t, a change of {signed(end - start)} t."
    expected = [[DEPARTURES_TITLE], ["line", "figure", "expected", "theirs", "worth"], *map(row, departures), [last]]
    assert added.startswith("\n") and cells_of(added, 1) == expected, (seed, added, expected)


def check_customer(seed, rng, case, ours, output):
    theirs = make_up_customer(rng, case, ours)
    stated = write_customer(rng, theirs)
    result = run("--customer", "customer")
    check_reconciliation(seed, case, ours, theirs, stated, result)
    if all(label not in ours and is_of_empty_tank(ours, label) for label in theirs):
        refusal = (2, "", "barge: customer: there are no figures to compare\n")
        assert (result.returncode, result.stdout, result.stderr) == refusal, seed
        count_refused_worksheet(theirs)
        return

    printed = {row[1]: row[2] for row in cells_of(split_output(output)[0], 1)}
    kind, exit_code, words = judge(ours, printed, theirs, stated)
    sheet, verdict = result.stdout.split("\nThe customer's worksheet ")
    assert sheet == output, seed
    assert (result.returncode, verdict.split(), result.stderr) == (exit_code, words.split(), ""), (seed, verdict, words)
    count_verdict(kind, ours, theirs)


def check(seed):
    rng = random.Random(seed)
    case = make_up(rng)
    write_case(case)
    result = run()
    try:
        expected = work_out(case)
    except Refused as refused:
        assert (result.returncode, result.stdout) == (2, ""), seed
        assert result.stderr == f"barge: {refused.message}\n", (seed, result.stderr, refused.message)
        check_by_tank(seed, case, None, result)
        count_refusal(refused)
        return

    assert result.returncode == 0, (seed, result.stderr)
    sheet, warnings, effects = split_output(result.stdout)
    assert warnings == below_sheet(case, expected), (seed, warnings)
    assert [(row[1], value_of(row[2])) for row in cells_of(sheet, 1)] == list(expected.items()), seed

    printed = [[row[0]] + [value_of(c) for c in row[2:]] for row in cells_of(effects, 2)]
    stepped = [label for label in case.readings if not is_of_empty_tank(expected, label)]
    changes = [[label] + [effect(case, expected["delivered"], label, sign) for sign in [-1, 1]] for label in stepped]
    assert printed == changes, seed
    check_by_tank(seed, case, expected, result)

    for _ in range(4):
        check_customer(seed, rng, case, expected, result.stdout)

    count_sheet(case)
    count_gains(case, expected)
    count_by_tank(case, expected)


seen = collections.Counter()

FIGURES = [*READING_STEPS, *ROUNDING_STEPS, "delivered"]

REFUSALS = [
    *(f"{name} outside" for name in [*READING_STEPS, "corrected_depth"]),
    "dip beyond the volume table",
    "no trim table",
    "no list table",
]


def count_refusal(refused):
    seen[refused.kind] += 1


SHEETS = [
    *(f"{count} not gauged" for count in range(4)),
    "every tank empty",
    "empty in both gaugings",
    "dip that the tilt brings in",
    "level, with no trim table",
    "level, with no list table",
]


def count_sheet(case):
    tables, readings = case.tables, case.readings
    empty = [t for t in case.tanks() if readings[f"opening {t} depth"] == EMPTY]
    dipped = [t for t in case.tanks() if t not in empty]
    seen["worked out"] += 1
    seen[f"{len(not_gauged(case))} not gauged"] += 1
    seen["every tank empty"] += not dipped
    seen["empty in both gaugings"] += any(readings[f"closing {t} depth"] == EMPTY for t in empty)
    seen["dip that the tilt brings in"] += any(readings[f"opening {t} depth"] > max(tables[f"volume {t}"]) for t in dipped)
    seen["level, with no trim table"] += any(f"trim {t}" not in tables and not has_trim_columns(tables, t) for t in dipped)
    seen["level, with no list table"] += any(f"list {t}" not in tables for t in dipped)


GAINS = ["a gain in a barge that gave", "a gain in a barge that didn't", "a gain from empty", "several gains"]


def count_gains(case, ours):
    tanks = [tank for tank in case.tanks() if mass_given(ours, tank) < 0]
    seen["a gain in a barge that gave" if ours["delivered"] > 0 else "a gain in a barge that didn't"] += len(tanks)
    seen["a gain from empty"] += sum(ours[f"opening {tank} depth"] == EMPTY for tank in tanks)
    seen["several gains"] += len(tanks) > 1


BY_TANK = ["a tank gave", "a tank gained", "a tank didn't change", "rounding adds", "rounding takes away", "no rounding row"]


def count_by_tank(case, ours):
    for tank in case.tanks():
        gave = mass_given(ours, tank)
        seen["a tank gave" if gave > 0 else "a tank gained" if gave < 0 else "a tank didn't change"] += 1
    left_over = dict(by_tank(case, ours)).get("[rounding]", 0)
    seen["rounding adds" if left_over > 0 else "rounding takes away" if left_over < 0 else "no rounding row"] += 1


REFUSED_WORKSHEETS = ["no figures", "only figures that are passed over"]


def count_refused_worksheet(theirs):
    seen["only figures that are passed over" if theirs else "no figures"] += 1


VERDICTS = [
    "agrees in full",
    "agrees in part",
    "agrees with no quantity",
    "agrees, with figures passed over",
    *(f"differs at {name}" for name in FIGURES),
    "only ours is empty",
    "only theirs is empty",
    "a tank that we didn't gauge",
]


def count_verdict(kind, ours, theirs):
    seen[kind] += 1
    seen["agrees, with figures passed over"] += kind.startswith("agrees") and any(label not in ours for label in theirs)


DEPARTURES = [
    *(f"departure refused: {why}" for why in [*REFUSALS, "too large", "their figure is too large", "a dip alone"]),
    "filled",
    "emptied",
    *(f"put in {name}" for name in FIGURES),
    "departs, though it equals ours",
]


def count_departures(ours, theirs, departures):
    for departure in departures:
        label = departure.label
        if departure.refused_as:
            seen[f"departure refused: {departure.refused_as}"] += 1
        elif departure.expected == EMPTY:
            seen["filled"] += 1
        elif theirs[label] == EMPTY:
            seen["emptied"] += 1
        else:
            seen[f"put in {label.split()[-1]}"] += 1
        seen["departs, though it equals ours"] += theirs[label] == ours[label]


REQUIRED = REFUSALS + SHEETS + GAINS + BY_TANK + REFUSED_WORKSHEETS + VERDICTS + DEPARTURES


def check_all_came_up():
    assert seen["worked out"] >= 200 and all(seen[kind] >= 5 for kind in REQUIRED), seen


for seed in range(1000):
    check(seed)
check_all_came_up()
