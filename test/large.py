#!/usr/bin/env python3
"""Invoices a very large cargo, and checks its masses and amounts with exact fractions."""
import json
import os
import random
import subprocess
import tempfile
from decimal import Decimal
from fractions import Fraction
from math import floor
from pathlib import Path

LOTS = 20_000
CONTRACT = Path(__file__).parent.parent / "examples" / "contract.json"

contract = json.loads(CONTRACT.read_text(), parse_float=Fraction)
terms = {"nickel": contract["nickel"], "moisture": contract["moisture"]}
terms.update({impurity["name"]: impurity for impurity in contract["impurities"]})
typical_ppm = {"nickel": 18_500, "moisture": 340_000, "Fe": 190_000, "P": 120}
rng = random.Random(1)


def rounded(value, places):
    return Fraction(floor(value * 10**places + Fraction(1, 2)), 10**places)


def shown(value, places):
    return f"{Decimal(value.numerator) / value.denominator:,.{places}f}"


def draw(name):
    spread = int(terms[name]["tolerance"] * 10_000)
    return Fraction(typical_ppm[name] + rng.randint(-spread, spread), 10_000)


def certificate(laboratory, number, figures):
    rest = {name: float(figure) for name, figure in figures.items()}
    return {
        "laboratory": laboratory,
        "number": str(number),
        "nickel": rest.pop("nickel"),
        "moisture": rest.pop("moisture"),
        "impurities": rest,
    }


def masses(wet, dry):
    return f"{shown(wet, 3)} t wet = {shown(dry, 3)} t dry + {shown(wet - dry, 3)} t water"


def adjustment(rate, grade, dry):
    return rounded(dry * max(grade - rate["above"], 0) / rate["step"] * rate["usd_per_dry_tonne"], 2)


lots, expected_masses = [], []
total_wet = total_dry = 0
weighted = dict.fromkeys(terms, 0)
for number in range(LOTS):
    seller, buyer, umpire = ({name: draw(name) for name in terms} for _ in range(3))
    settled = {
        name: (seller[name] + buyer[name]) / 2
        if abs(seller[name] - buyer[name]) <= terms[name]["tolerance"]
        else umpire[name]
        for name in terms
    }
    wet_kg = rng.randint(1, 10_000_000)
    wet = Fraction(wet_kg, 1000)
    dry = rounded(wet * (1 - settled["moisture"] / 100), 3)
    total_wet += wet
    total_dry += dry
    for name in terms:
        weighted[name] += dry * settled[name]
    expected_masses.append(f"Lot {number}: {masses(wet, dry)}")
    lots.append({
        "name": str(number),
        "wet_kg": wet_kg,
        "seller": certificate("Mine", number, seller),
        "buyer": certificate("Smelter", number, buyer),
        "umpire": certificate(contract["umpires"][number % 2], number, umpire),
    })

nickel = contract["nickel"]
grades = {name: rounded(weighted[name] / total_dry, 5) for name in terms}
metal = rounded(total_dry * grades["nickel"] / 100, 3)
amounts = [rounded(metal * nickel["usd_per_tonne"] * nickel["payable"] / 100, 2)]
amounts += [adjustment(rate, grades["nickel"], total_dry) for rate in nickel["bonuses"]]
amounts += [-adjustment(i["penalty"], grades[i["name"]], total_dry) for i in contract["impurities"]]

with tempfile.TemporaryDirectory() as work:
    cargo = Path(work) / "cargo.json"
    cargo.write_text(json.dumps({"barge": "Large", "lots": lots}))
    command = [os.environ["PROGRAM"], CONTRACT, cargo]
    lines = subprocess.run(command, check=True, capture_output=True, text=True).stdout.splitlines()

assert [line for line in lines if line.startswith("Lot ")] == expected_masses
assert f"Cargo: {masses(total_wet, total_dry)}" in lines
printed = [line.split()[-1] for line in lines[lines.index("Price in US dollars") + 1 :]]
expected = [shown(amount, 2) for amount in amounts + [sum(amounts)]]
assert printed == expected, (printed, expected)
