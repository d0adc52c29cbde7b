"""A slow model of the program, in exact fractions. check.py compares the built program with it."""
import dataclasses
import decimal
import itertools
from fractions import Fraction

decimal.getcontext().prec = 100
READING_STEPS = {"trim": "0.05", "list": "0.1", "depth": "1", "temperature": "0.5", "density": "0.1"}
EMPTY = "empty"
MILLION = 1_000_000


@dataclasses.dataclass
class Rounding:
    step: Fraction
    mode: str

    def apply(self, value):
        steps = as_decimal(Fraction(value) / self.step).to_integral_value("ROUND_" + self.mode.upper())
        return int(steps) * self.step


@dataclasses.dataclass
class Case:
    tables: dict  # the entries, by title, row heading and column heading
    roundings: dict  # a Rounding for each stage
    weighing: str
    readings: dict  # a value for each label, such as "opening 1P depth"

    def tanks(self):
        """Returns the names of those that were gauged, in the sheet's order."""
        return [label.split()[1] for label in self.readings if label.startswith("opening") and label.endswith("depth")]


@dataclasses.dataclass
class Departure:
    number: int  # of the line on our sheet
    label: str
    expected: Fraction | str
    worth: Fraction | str
    refused_as: str | None  # the kind of refusal, if the worth is "refused"


class Refused(Exception):
    def __init__(self, kind, message):
        self.kind, self.message = kind, message


def as_decimal(value):
    return decimal.Decimal(value.numerator) / value.denominator


def text(value):
    return value if value in [EMPTY, ""] else format(as_decimal(Fraction(value)), "f")


def show(value, step):
    if value == EMPTY:
        return value
    places = max(len(text(number).partition(".")[2]) for number in [value, step])
    return f"{as_decimal(value):.{places}f}"


def interpolate(points, x):
    if x in points:
        return points[x]
    below, above = max(p for p in points if p < x), min(p for p in points if p > x)
    return points[below] + (points[above] - points[below]) * (x - below) / (above - below)


def outside_message(at, name, value, title, headings):
    span = f"{text(min(headings))} to {text(max(headings))}"
    return f"{at}: {name} {text(value)} is outside the [{title}] table, which runs from {span}"


def is_inside(value, headings):
    return min(headings) <= value <= max(headings)


def look_up(tables, title, at, **readings):
    """`readings` names the row's reading, and then the column's."""
    table = tables[title]
    for (name, value), headings in zip(readings.items(), [table, table[min(table)]]):
        if not is_inside(value, headings):
            raise Refused(f"{name} outside", outside_message(at, name, value, title, headings))
    row, column = readings.values()
    return interpolate({heading: interpolate(cells, column) for heading, cells in table.items()}, row)


def tilt_correction(tables, tank, at, depth, name, tilt):
    if f"{name} {tank}" in tables:
        return look_up(tables, f"{name} {tank}", at, depth=depth, **{name: tilt})
    if tilt != 0:
        raise Refused(f"no {name} table", f"{at}: {name} {text(tilt)} isn't 0, and there's no [{name} {tank}] table")
    return 0


def has_trim_columns(tables, tank):
    return list(tables[f"volume {tank}"][0]) != [0]


def work_out(case, kept={}):
    """Returns the sheet, as a value for each label. The lines in `kept` are taken as they are."""
    tables, readings, sheet = case.tables, case.readings, {}

    def write(label, value):
        sheet[label] = kept.get(label, value)
        return sheet[label]

    def stage(place, name, value):
        rounded = case.roundings[name].apply(value)
        if abs(rounded) >= MILLION:
            raise Refused("too large", f"{place}: {name} reaches a million, which is too large")
        return write(f"{place} {name}", rounded)

    def reading(place, name):
        return write(f"{place} {name}", readings[f"{place} {name}"])

    for gauging in ["opening", "closing"]:
        trim, heel = reading(gauging, "trim"), reading(gauging, "list")
        total = 0
        for tank in case.tanks():
            at = f"{gauging} {tank}"
            if reading(at, "depth") == EMPTY:
                write(f"{at} observed_volume", Fraction(0))
                write(f"{at} standard_volume", Fraction(0))
                total += write(f"{at} mass", Fraction(0))
                continue
            depth, temperature, density = [reading(at, n) for n in ["depth", "temperature", "density"]]
            is_by_trim = has_trim_columns(tables, tank)
            for_trim = 0 if is_by_trim else tilt_correction(tables, tank, at, depth, "trim", trim)
            for_trim = stage(at, "trim_correction", for_trim)
            for_list = stage(at, "list_correction", tilt_correction(tables, tank, at, depth, "list", heel))
            depths = tables[f"volume {tank}"].keys()
            if not is_inside(depth, depths) and not is_inside(depth + for_trim + for_list, depths):
                message = outside_message(at, "depth", depth, f"volume {tank}", depths)
                raise Refused("dip beyond the volume table", message)
            depth = stage(at, "corrected_depth", depth + for_trim + for_list)
            volume = look_up(tables, f"volume {tank}", at, corrected_depth=depth, trim=trim if is_by_trim else 0)
            volume = stage(at, "observed_volume", volume)
            vcf = stage(at, "vcf", look_up(tables, "vcf", at, temperature=temperature, density=density))
            standard = stage(at, "standard_volume", volume * vcf)
            air = Fraction("0.0011") if case.weighing == "in_air" else 0
            total += stage(at, "mass", standard * stage(at, "wcf", density / 1000 - air))
        stage(gauging, "total", total)
    write("delivered", sheet["opening total"] - sheet["closing total"])
    return sheet


def is_of_empty_tank(sheet, label):
    return sheet.get(f"{label.rpartition(' ')[0]} depth") == EMPTY


def not_gauged(case):
    named = dict.fromkeys(title.split()[1] for title in case.tables if title != "vcf")
    return [f"Not gauged, so not counted: {tank}\n" for tank in named if tank not in case.tanks()]


def mass_given(ours, tank):
    return ours[f"opening {tank} mass"] - ours[f"closing {tank} mass"]


def gained(case, ours):
    lines = []
    for tank in case.tanks():
        rise = -mass_given(ours, tank)
        if rise > 0:
            lines.append(f"Gained {show(rise, case.roundings['mass'].step)} t, so check its readings: {tank}\n")
    return lines


def below_sheet(case, ours):
    """Returns all that's printed between the delivered line and the step effects."""
    groups = [not_gauged(case), gained(case, ours)]
    return "\n" + "".join("".join(lines) + "\n" for lines in groups if lines)


def by_tank(case, ours):
    """Returns the rows of what each tank gave, as a name and a figure."""
    rows = []
    for tank in case.tanks():
        rows.append((tank, case.roundings["total"].apply(mass_given(ours, tank))))
    left_over = ours["delivered"] - sum(figure for _, figure in rows)
    return rows + [("[rounding]", left_over)] * (left_over != 0) + [("delivered", ours["delivered"])]


def effect(case, delivered, label, sign):
    moved = dict(case.readings)
    moved[label] += sign * Fraction(READING_STEPS[label.split()[-1]])
    try:
        return work_out(dataclasses.replace(case, readings=moved))["delivered"] - delivered
    except Refused:
        return "refused"


def judge(ours, printed, theirs, stated):
    """Returns the kind of verdict, the exit code, and the verdict's words."""
    for label, (written, line) in stated.items():
        if label not in ours and not is_of_empty_tank(ours, label):
            words = f"first disagrees at a tank that we didn't gauge. Line {line} of their file has {label} {written}."
            return "a tank that we didn't gauge", 1, words

    left_out = 0
    for number, label in enumerate(ours, 1):
        if label not in theirs:
            left_out += 1
        elif theirs[label] != ours[label]:
            written, line = stated[label]
            words = f"first disagrees at line {number}, {label}: ours {printed[label]} theirs {written} (line {line} of their file)"
            if left_out:
                words += f" It leaves out {left_out} earlier line{'s' * (left_out > 1)}, which couldn't be compared."
            if EMPTY in [ours[label], theirs[label]]:
                return f"only {'ours' if ours[label] == EMPTY else 'theirs'} is empty", 1, words
            return f"differs at {label.split()[-1]}", 1, words

    compared = [label for label in theirs if label in ours]
    words = f"agrees on all that it gives: {len(compared)} of {len(ours)} lines."
    if "delivered" not in theirs:
        return "agrees with no quantity", 0, f"{words} It gives no delivered figure, so the quantity isn't agreed yet."
    return "agrees in part" if left_out else "agrees in full", 0, words


def to_put_in(value):
    if value == EMPTY:
        return value
    if value is None:
        raise Refused("a dip alone", "")
    rounded = Fraction(as_decimal(value).quantize(decimal.Decimal("0.000001"), decimal.ROUND_HALF_UP))
    if abs(rounded) >= MILLION:
        raise Refused("their figure is too large", "")
    return rounded


def reconcile(case, ours, theirs):
    """Returns the departures, and the last running sheet."""
    running, departures = ours, []
    for number, label in enumerate(ours, 1):
        if label not in theirs or label not in running or theirs[label] == running[label]:
            continue
        expected = running[label]
        kept = {earlier: running[earlier] for earlier in itertools.takewhile(label.__ne__, running)}
        labels = [label]
        if expected == EMPTY:
            labels += [label.removesuffix("depth") + name for name in ["temperature", "density"]]
        try:
            again = work_out(case, kept | {each: to_put_in(theirs.get(each)) for each in labels})
            worth, refused_as = again["delivered"] - running["delivered"], None
            running = again
        except Refused as refused:
            worth, refused_as = "refused", refused.kind
        departures.append(Departure(number, label, expected, worth, refused_as))
    return departures, running
