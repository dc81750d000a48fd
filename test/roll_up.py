#!/usr/bin/env python3
"""Builds each tank from its plate drawings alone, as the workshop would, and checks the result."""
import json
import math
import os
import pathlib
import random
import subprocess

from plate_sheet import read_plate
from sheet import size_of
from wall_sheet import check_wall

EXAMPLE = pathlib.Path(__file__).parent.parent / "examples" / "fermenter.json"


def check_hole(tank, opening, rolled):
    """Looks along the pipe at the hole's edge, which is given as angles and heights."""
    kind, width, height = size_of(opening)
    seen = [
        (tank["inside_diameter"] / 2 * math.sin(angle - math.radians(opening["angle"])), y - opening["height"])
        for angle, y in rolled
    ]
    assert all(math.cos(angle - math.radians(opening["angle"])) > 0 for angle, _ in rolled), opening
    for axis, extent in enumerate([width, height]):
        assert abs(max(point[axis] for point in seen) - extent / 2) < 0.01, opening
        assert abs(min(point[axis] for point in seen) + extent / 2) < 0.01, opening
    for x, y in seen:
        shares = (abs(x) / width * 2, abs(y) / height * 2)
        assert abs((min(shares) if kind == "rectangle" else math.hypot(*shares)) - 1) < 0.001, opening


def check_plate(tank, around, plate):
    length, height = plate.length, plate.height
    assert min(length, height) >= 300, plate.label
    fitting = [(s["width"], s["length"]) for s in tank["stock"] if length <= s["length"] and height <= s["width"]]
    assert plate.stock in fitting and math.prod(plate.stock) == min(map(math.prod, fitting)), plate.label
    for number, points in plate.holes:
        assert all(min(x, length - x, y, height - y) >= tank["rules"]["opening_clearance"] for x, y in points), number
        rolled = [(math.tau * (plate.start + x) / around, plate.bottom + y) for x, y in points]
        check_hole(tank, tank["openings"][number - 1], rolled)


def check_rings(tank, around, plates):
    rings = {}
    for plate in plates:
        rings.setdefault((plate.bottom, plate.height), []).append(plate)

    top, below = 0, []
    for number, ((bottom, height), ring) in enumerate(rings.items(), 1):
        seams = [plate.start for plate in ring]
        assert bottom == top and sum(plate.length for plate in ring) == around
        assert sorted((plate.start + plate.length) % around for plate in ring) == seams
        assert all(min((a - b) % around, (b - a) % around) >= tank["rules"]["seam_stagger"] for a in seams for b in below)
        assert [plate.label for plate in ring] == [f"R{number}-P{at + 1}" for at in range(len(ring))]
        top, below = bottom + height, seams
    assert top == tank["height"]


def check(name, tank):
    print(name, flush=True)
    pathlib.Path(f"{name}.json").write_text(json.dumps(tank))
    subprocess.run([os.environ["PROGRAM"], f"{name}.json", "--out", name], check=True, stdout=subprocess.DEVNULL)
    around = round(math.pi * (tank["inside_diameter"] + tank["thickness"]))

    plates = [read_plate(path, tank, around) for path in pathlib.Path(name).glob("plate-*.svg")]
    plates.sort(key=lambda plate: (plate.bottom, plate.start))
    for plate in plates:
        check_plate(tank, around, plate)
    cut = [number for plate in plates for number, _ in plate.holes]
    assert sorted(cut) == list(range(1, len(tank["openings"]) + 1))
    check_rings(tank, around, plates)
    check_wall(f"{name}/wall.svg", tank, around, plates)


def scattered(diameter, height, count):
    rng = random.Random(diameter)
    return {
        "inside_diameter": diameter,
        "thickness": 2.5,
        "height": height,
        "stock": [{"width": 1250, "length": 2500}, {"width": 1500, "length": 3000}, {"width": 2000, "length": 6000}],
        "rules": {"opening_clearance": 60, "seam_stagger": 500},
        "openings": [
            {
                "name": f"N{number} <&>",
                "angle": rng.choice([0, 359.5, 360]) if number % 3 == 0 else rng.randrange(3600) / 10,
                "height": 300 + (height - 600) * number // count,
                "shape": rng.choice([{"round": 60.3}, {"oval": [440, 110]}, {"rectangle": [300, 90]}]),
            }
            for number in range(count)
        ],
    }


check("fermenter", json.loads(EXAMPLE.read_text()))
check("keg", scattered(450, 900, 1))
check("vat", scattered(3100, 6000, 12))
check("largest", scattered(100_000, 100_000, 200))
