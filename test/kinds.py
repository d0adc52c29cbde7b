"""The kinds of case that check.py has to meet, so that none can drop out of the draw unnoticed.

Each subject has a list of its kinds, and then the function that counts them. The subjects are in the
order of the program's output.
"""
import collections

from draw import ROUNDING_STEPS
from model import EMPTY, READING_STEPS, by_tank, has_trim_columns, mass_given, not_gauged

seen = collections.Counter()

FIGURES = [*READING_STEPS, *ROUNDING_STEPS, "delivered"]

REFUSALS = [
    *(f"{name} outside" for name in [*READING_STEPS, "corrected_depth"]),
    "dip beyond the volume table",
    "no trim table",
    "no list table",
]


def count_refusal(refused):
    seen[refused.kind] += 1


SHEETS = [
    *(f"{count} not gauged" for count in range(4)),
    "every tank empty",
    "empty in both gaugings",
    "dip that the tilt brings in",
    "level, with no trim table",
    "level, with no list table",
]


def count_sheet(case):
    tables, readings = case.tables, case.readings
    empty = [t for t in case.tanks() if readings[f"opening {t} depth"] == EMPTY]
    dipped = [t for t in case.tanks() if t not in empty]
    seen["worked out"] += 1
    seen[f"{len(not_gauged(case))} not gauged"] += 1
    seen["every tank empty"] += not dipped
    seen["empty in both gaugings"] += any(readings[f"closing {t} depth"] == EMPTY for t in empty)
    seen["dip that the tilt brings in"] += any(readings[f"opening {t} depth"] > max(tables[f"volume {t}"]) for t in dipped)
    seen["level, with no trim table"] += any(f"trim {t}" not in tables and not has_trim_columns(tables, t) for t in dipped)
    seen["level, with no list table"] += any(f"list {t}" not in tables for t in dipped)


GAINS = ["a gain in a barge that gave", "a gain in a barge that didn't", "a gain from empty", "several gains"]


def count_gains(case, ours):
    tanks = [tank for tank in case.tanks() if mass_given(ours, tank) < 0]
    seen["a gain in a barge that gave" if ours["delivered"] > 0 else "a gain in a barge that didn't"] += len(tanks)
    seen["a gain from empty"] += sum(ours[f"opening {tank} depth"] == EMPTY for tank in tanks)
    seen["several gains"] += len(tanks) > 1


BY_TANK = ["a tank gave", "a tank gained", "a tank didn't change", "rounding adds", "rounding takes away", "no rounding row"]


def count_by_tank(case, ours):
    for tank in case.tanks():
        gave = mass_given(ours, tank)
        seen["a tank gave" if gave > 0 else "a tank gained" if gave < 0 else "a tank didn't change"] += 1
    left_over = dict(by_tank(case, ours)).get("[rounding]", 0)
    seen["rounding adds" if left_over > 0 else "rounding takes away" if left_over < 0 else "no rounding row"] += 1


REFUSED_WORKSHEETS = ["no figures", "only figures that are passed over"]


def count_refused_worksheet(theirs):
    seen["only figures that are passed over" if theirs else "no figures"] += 1


VERDICTS = [
    "agrees in full",
    "agrees in part",
    "agrees with no quantity",
    "agrees, with figures passed over",
    *(f"differs at {name}" for name in FIGURES),
    "only ours is empty",
    "only theirs is empty",
    "a tank that we didn't gauge",
]


def count_verdict(kind, ours, theirs):
    seen[kind] += 1
    seen["agrees, with figures passed over"] += kind.startswith("agrees") and any(label not in ours for label in theirs)


DEPARTURES = [
    *(f"departure refused: {why}" for why in [*REFUSALS, "too large", "their figure is too large", "a dip alone"]),
    "filled",
    "emptied",
    *(f"put in {name}" for name in FIGURES),
    "departs, though it equals ours",
]


def count_departures(ours, theirs, departures):
    for departure in departures:
        label = departure.label
        if departure.refused_as:
            seen[f"departure refused: {departure.refused_as}"] += 1
        elif departure.expected == EMPTY:
            seen["filled"] += 1
        elif theirs[label] == EMPTY:
            seen["emptied"] += 1
        else:
            seen[f"put in {label.split()[-1]}"] += 1
        seen["departs, though it equals ours"] += theirs[label] == ours[label]


REQUIRED = REFUSALS + SHEETS + GAINS + BY_TANK + REFUSED_WORKSHEETS + VERDICTS + DEPARTURES


def check_all_came_up():
    assert seen["worked out"] >= 200 and all(seen[kind] >= 5 for kind in REQUIRED), seen
