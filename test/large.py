#!/usr/bin/env python3
"""Checks the masses and amounts on a very large cargo's invoices, with exact fractions."""
import json
import os
import random
import subprocess
import tempfile
from decimal import Decimal
from fractions import Fraction
from math import floor
from pathlib import Path

LOTS = 20_000
PAYMENTS = 20_000
CONTRACT = Path(__file__).parent.parent / "examples" / "contract.json"

contract = json.loads(CONTRACT.read_text(), parse_float=Fraction)
terms = {"nickel": contract["nickel"], "moisture": contract["moisture"]}
terms.update({impurity["name"]: impurity for impurity in contract["impurities"]})
typical_ppm = {"nickel": 18_500, "moisture": 340_000, "Fe": 190_000, "P": 120}
rng = random.Random(1)


def rounded(value, places):
    return Fraction(floor(value * 10**places + Fraction(1, 2)), 10**places)


def shown(value, places):
    return f"{Decimal(value.numerator) / value.denominator:,.{places}f}"


def draw(name):
    spread = int(terms[name]["tolerance"] * 10_000)
    return Fraction(typical_ppm[name] + rng.randint(-spread, spread), 10_000)


def certificate(laboratory, number, figures):
    rest = {name: float(figure) for name, figure in figures.items()}
    return {
        "laboratory": laboratory,
        "number": str(number),
        "nickel": rest.pop("nickel"),
        "moisture": rest.pop("moisture"),
        "impurities": rest,
    }


def masses(wet, dry):
    return f"{shown(wet, 3)} t wet = {shown(dry, 3)} t dry + {shown(wet - dry, 3)} t water"


def adjustment(rate, grade, dry):
    return rounded(dry * max(grade - rate["above"], 0) / rate["step"] * rate["usd_per_dry_tonne"], 2)


def figure_used(name, seller, buyer, umpire):
    if buyer is None:
        return seller[name]
    if abs(seller[name] - buyer[name]) <= terms[name]["tolerance"]:
        return (seller[name] + buyer[name]) / 2
    if umpire is not None:
        return umpire[name]
    return (min if name == "nickel" else max)(seller[name], buyer[name])


def expected_for(lots, limit):
    """Returns the lines that give masses, and the amounts before the total."""
    mass_lines = []
    left_out = []
    total_wet = total_dry = 0
    weighted = dict.fromkeys(terms, 0)
    for number, (wet_kg, *results) in enumerate(lots):
        used = {name: figure_used(name, *results) for name in terms}
        wet = Fraction(wet_kg, 1000)
        dry = rounded(wet * (1 - used["moisture"] / 100), 3)
        mass_lines.append(f"Lot {number}: {masses(wet, dry)}")
        if limit is not None and used["nickel"] < limit:
            left_out.append(wet)
            continue

        total_wet += wet
        total_dry += dry
        for name in terms:
            weighted[name] += dry * used[name]

    mass_lines.append(f"Cargo: {masses(total_wet, total_dry)}")
    if left_out:
        mass_lines.append(f"Left out: {shown(sum(left_out), 3)} t wet")

    nickel = contract["nickel"]
    grades = {name: rounded(weighted[name] / total_dry, 5) for name in terms}
    metal = rounded(total_dry * grades["nickel"] / 100, 3)
    amounts = [rounded(metal * nickel["usd_per_tonne"] * nickel["payable"] / 100, 2)]
    amounts += [adjustment(rate, grades["nickel"], total_dry) for rate in nickel["bonuses"]]
    for impurity in contract["impurities"]:
        amounts.append(-adjustment(impurity["penalty"], grades[impurity["name"]], total_dry))
    return mass_lines, amounts


def lot_papers(number, wet_kg, seller, buyer, umpire):
    return {
        "name": str(number),
        "wet_kg": wet_kg,
        "seller": certificate("Mine", number, seller),
        "buyer": buyer and certificate("Smelter", number, buyer),
        "umpire": umpire and certificate(contract["umpires"][number % 2], number, umpire),
    }


def check(options, lots, payments, amounts_after, limit=None):
    """Runs the command. `amounts_after` gives the amounts that should follow a total."""
    papers = {
        "barge": "Large",
        "lots": [lot_papers(number, *lot) for number, lot in enumerate(lots)],
        "payments": [
            {"reference": f"TT-{number}", "usd": float(usd), "by": payer}
            for number, (usd, payer) in enumerate(payments)
        ],
    }
    with tempfile.TemporaryDirectory() as work:
        cargo = Path(work) / "cargo.json"
        cargo.write_text(json.dumps(papers))
        limited = Path(work) / "contract.json"
        nickel = {**contract["nickel"], "reject_below": limit}
        limited.write_text(json.dumps({**contract, "nickel": nickel}, default=float))
        command = [os.environ["PROGRAM"], *options, CONTRACT if limit is None else limited, cargo]
        ran = subprocess.run(command, check=True, capture_output=True, text=True)

    lines = ran.stdout.splitlines()
    mass_lines, amounts = expected_for(lots, limit)
    starts = ("Lot ", "Cargo: ", "Left out: ")
    assert [line for line in lines if line.startswith(starts)] == mass_lines
    printed = [line.split()[-1] for line in lines[lines.index("Price in US dollars") + 1 :]]
    total = sum(amounts)
    expected = [shown(amount, 2) for amount in amounts + [total] + amounts_after(total)]
    assert printed == expected, (printed[:9], expected[:9], printed[-2:], expected[-2:])


lots = []
for _ in range(LOTS):
    seller, buyer, umpire = ({name: draw(name) for name in terms} for _ in range(3))
    lots.append((rng.randint(1, 10_000_000), seller, buyer, umpire))

payments = [
    (Fraction(rng.randint(1, 10_000_000), 100), rng.choice(["buyer", "buyer", "seller"]))
    for _ in range(PAYMENTS)
]
paid = sum(usd if payer == "buyer" else -usd for usd, payer in payments)
credits = [usd for usd, _ in payments] + [paid]


def advance_and_due(total):
    advance = rounded(total * contract["provisional_share"] / 100, 2)
    return [advance] + credits + [advance - paid]


check([], lots, [], lambda total: [])
check([], lots, payments, lambda total: credits + [total - paid])

unsettled = [
    (wet_kg, seller, rng.choice([buyer, None]), rng.choice([umpire, None]))
    for wet_kg, seller, buyer, umpire in lots
]
check(["--provisional"], unsettled, payments, advance_and_due)

# About half of the lots are below this limit.
limit = Fraction(typical_ppm["nickel"], 10_000)
check([], lots, payments, lambda total: credits + [total - paid], limit)
check(["--provisional"], unsettled, payments, advance_and_due, limit)
