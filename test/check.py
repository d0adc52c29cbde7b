#!/usr/bin/env python3
"""Compares the built program, $PROGRAM, with the slow model in model.py.

Each case makes up a barge, a contract and readings. Every printed figure and step effect has to be
the model's, and the program has to refuse just the cases that the model does, for the same reason.
A sheet that's worked out is then compared with made-up customers' worksheets, and reconciled.
Each case is run with --by-tank too. draw.py makes the cases, and kinds.py says which must come up.
"""
import os
import random
import re
import subprocess
from fractions import Fraction

import draw
import kinds
import model
from model import EMPTY, READING_STEPS, Refused, show

DEPARTURES_TITLE = "Where their worksheet departs, and what each departure is worth in tonnes delivered:"
EFFECTS_TITLE = "Change in the delivered mass"


def run(*options):
    command = [os.environ["PROGRAM"], "tables", "contract", "readings", *options]
    return subprocess.run(command, capture_output=True, encoding="utf-8")


def value_of(cell):
    return cell if cell in [EMPTY, "refused"] else Fraction(cell)


def cells_of(printed, skip):
    return [re.split("  +", line.strip()) for line in printed.splitlines()[skip:] if line]


def split_output(output):
    """Returns the sheet, the text after its delivered line, and the step effects."""
    return re.fullmatch(f"(.*?  delivered [^\n]*\n)(.*){EFFECTS_TITLE}(.*)", output, re.DOTALL).groups()


def check_by_tank(seed, case, ours, without, *options):
    """`without` is the same run without --by-tank. If that's refused, it has no step effects to add to."""
    added = ""
    if without.stdout:
        rows = [(name, show(figure, case.roundings["total"].step)) for name, figure in model.by_tank(case, ours)]
        left, right = [max(map(len, column)) for column in zip(*rows)]
        added = "".join(f"{name:<{left}}  {figure:>{right}}\n" for name, figure in rows)
    expected = without.stdout.replace(EFFECTS_TITLE, f"What each tank gave, in tonnes:\n{added}\n{EFFECTS_TITLE}")
    result = run("--by-tank", *options)
    assert (result.returncode, result.stdout, result.stderr) == (without.returncode, expected, without.stderr), seed


def check_reconciliation(seed, case, ours, theirs, stated, compared):
    """`compared` is the same run without --reconcile."""
    result = run("--customer", "customer", "--reconcile")
    check_by_tank(seed, case, ours, result, "--customer", "customer", "--reconcile")
    assert (result.returncode, result.stderr) == (compared.returncode, compared.stderr), seed
    assert result.stdout.startswith(compared.stdout), seed
    added = result.stdout.removeprefix(compared.stdout)
    departures, running = model.reconcile(case, ours, theirs)
    kinds.count_departures(ours, theirs, departures)
    if not departures:
        assert added == "", seed
        return

    steps = {name: rounding.step for name, rounding in case.roundings.items()}
    steps |= {name: Fraction(step) for name, step in READING_STEPS.items()}
    total_step = steps["delivered"] = steps["total"]

    def signed(worth):
        return worth if worth == "refused" else "+" * (worth > 0) + show(worth, total_step)

    def row(departure):
        expected = show(departure.expected, steps[departure.label.split()[-1]])
        written, _ = stated[departure.label]
        return [str(departure.number), departure.label, expected, written, signed(departure.worth)]

    start, end = ours["delivered"], running["delivered"]
    last = f"Our {show(start, total_step)} t becomes {show(end, total_step)} t, a change of {signed(end - start)} t."
    expected = [[DEPARTURES_TITLE], ["line", "figure", "expected", "theirs", "worth"], *map(row, departures), [last]]
    assert added.startswith("\n") and cells_of(added, 1) == expected, (seed, added, expected)


def check_customer(seed, rng, case, ours, output):
    theirs = draw.make_up_customer(rng, case, ours)
    stated = draw.write_customer(rng, theirs)
    result = run("--customer", "customer")
    check_reconciliation(seed, case, ours, theirs, stated, result)
    if all(label not in ours and model.is_of_empty_tank(ours, label) for label in theirs):
        refusal = (2, "", "barge: customer: there are no figures to compare\n")
        assert (result.returncode, result.stdout, result.stderr) == refusal, seed
        kinds.count_refused_worksheet(theirs)
        return

    printed = {row[1]: row[2] for row in cells_of(split_output(output)[0], 1)}
    kind, exit_code, words = model.judge(ours, printed, theirs, stated)
    sheet, verdict = result.stdout.split("\nThe customer's worksheet ")
    assert sheet == output, seed
    assert (result.returncode, verdict.split(), result.stderr) == (exit_code, words.split(), ""), (seed, verdict, words)
    kinds.count_verdict(kind, ours, theirs)


def check(seed):
    rng = random.Random(seed)
    case = draw.make_up(rng)
    draw.write_case(case)
    result = run()
    try:
        expected = model.work_out(case)
    except Refused as refused:
        assert (result.returncode, result.stdout) == (2, ""), seed
        assert result.stderr == f"barge: {refused.message}\n", (seed, result.stderr, refused.message)
        check_by_tank(seed, case, None, result)
        kinds.count_refusal(refused)
        return

    assert result.returncode == 0, (seed, result.stderr)
    sheet, warnings, effects = split_output(result.stdout)
    assert warnings == model.below_sheet(case, expected), (seed, warnings)
    assert [(row[1], value_of(row[2])) for row in cells_of(sheet, 1)] == list(expected.items()), seed

    printed = [[row[0]] + [value_of(c) for c in row[2:]] for row in cells_of(effects, 2)]
    stepped = [label for label in case.readings if not model.is_of_empty_tank(expected, label)]
    changes = [[label] + [model.effect(case, expected["delivered"], label, sign) for sign in [-1, 1]] for label in stepped]
    assert printed == changes, seed
    check_by_tank(seed, case, expected, result)

    for _ in range(4):
        check_customer(seed, rng, case, expected, result.stdout)

    kinds.count_sheet(case)
    kinds.count_gains(case, expected)
    kinds.count_by_tank(case, expected)


for seed in range(1000):
    check(seed)
kinds.check_all_came_up()
