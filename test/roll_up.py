#!/usr/bin/env python3
"""Builds each tank from its plate drawings alone, as the workshop would, and checks the result.

Then it checks that the wall's drawing and the cutting list describe the same plates. A tank is built
again with a trim allowance, and once its plates are trimmed they have to be the same as before.
"""
import collections
import itertools
import json
import math
import os
import pathlib
import random
import re
import subprocess

from plate_drawing import read_plate
from paper import size_of
from wall_drawing import check_wall, counts

EXAMPLE = pathlib.Path(__file__).parent.parent / "examples" / "fermenter.json"


def check_hole(tank, opening, rolled):
    """Looks along the pipe at the hole's edge, which is given as angles and heights."""
    kind, width, height = size_of(opening)
    seen = [
        (tank["inside_diameter"] / 2 * math.sin(angle - math.radians(opening["angle"])), y - opening["height"])
        for angle, y in rolled
    ]
    assert all(math.cos(angle - math.radians(opening["angle"])) > 0 for angle, _ in rolled), opening
    for axis, extent in enumerate([width, height]):
        assert abs(max(point[axis] for point in seen) - extent / 2) < 0.01, opening
        assert abs(min(point[axis] for point in seen) + extent / 2) < 0.01, opening
    for x, y in seen:
        shares = (abs(x) / width * 2, abs(y) / height * 2)
        assert abs((min(shares) if kind == "rectangle" else math.hypot(*shares)) - 1) < 0.001, opening


def check_plate(tank, around, plate):
    length, height = plate.length, plate.height
    assert length >= tank["rules"].get("min_plate_length", 300), plate.label
    assert height >= tank["rules"].get("min_ring_height", 300), plate.label
    fitting = [(s["width"], s["length"]) for s in tank["stock"] if plate.cut_length <= s["length"] and height <= s["width"]]
    assert plate.stock in fitting and math.prod(plate.stock) == min(map(math.prod, fitting)), plate.label
    for number, points in plate.holes:
        assert all(min(x, length - x, y, height - y) >= tank["rules"]["opening_clearance"] for x, y in points), number
        rolled = [(math.tau * (plate.start + x) / around, plate.bottom + y) for x, y in points]
        check_hole(tank, tank["openings"][number - 1], rolled)


def check_rings(tank, around, plates):
    rings = {}
    for plate in plates:
        rings.setdefault((plate.bottom, plate.height), []).append(plate)

    top, below = 0, []
    for number, ((bottom, height), ring) in enumerate(rings.items(), 1):
        seams = [plate.start for plate in ring]
        assert bottom == top and sum(plate.length for plate in ring) == around
        assert sorted((plate.start + plate.length) % around for plate in ring) == seams
        assert all(min((a - b) % around, (b - a) % around) >= tank["rules"]["seam_stagger"] for a in seams for b in below)
        assert [plate.label for plate in ring] == [f"R{number}-P{at + 1}" for at in range(len(ring))]
        top, below = bottom + height, seams
    assert top == tank["height"]


def check_list(listing, tank, around, plates):
    summary, table, stock = listing.removesuffix("\n").split("\n\n")
    assert summary == f"{tank.get('name', 'Tank')}: {around} mm around, {tank['height']} mm high, {counts(plates)}"

    expected = [["Plate", "Length", "Height", "Bottom", "Left seam", "Stock", "Openings"]]
    for plate in plates:
        names = ", ".join(tank["openings"][number - 1]["name"] for number, _ in plate.holes)
        cells = [plate.label, plate.length, plate.height, plate.bottom, plate.start, "%d x %d" % plate.stock, names]
        expected.append([str(cell) for cell in cells if cell != ""])
    if tank["rules"].get("trim_allowance"):
        for row, cell in zip(expected, ["Cut length"] + [str(plate.cut_length) for plate in plates]):
            row.insert(2, cell)
    assert [re.split("  +", line) for line in table.split("\n")] == expected

    needed = collections.Counter(plate.stock for plate in plates)
    assert stock == "Stock: " + ", ".join(f"{count} of {width} x {length}" for (width, length), count in needed.items())


def split_warnings(result):
    """Returns the list without its warnings, which have to be the terminal's, and the names in them."""
    pairs = [re.fullmatch('tank-shell: warning: "(.+)" and "(.+)" overlap', line).groups() for line in result.stderr.splitlines()]
    ending = "\n" * bool(pairs) + "".join('Warning: "%s" and "%s" overlap\n' % pair for pair in pairs)
    assert result.stdout.endswith(ending), "the list leaves out a warning"
    return result.stdout.removesuffix(ending), {name for pair in pairs for name in pair}


def run(tank):
    pathlib.Path("tank.json").write_text(json.dumps(tank))
    return subprocess.run([os.environ["PROGRAM"], "tank.json", "--out", "out"], encoding="utf-8", capture_output=True)


def build(tank):
    """Returns the plates."""
    result = run(tank)
    assert result.returncode == 0, result.stderr
    around = round(math.pi * (tank["inside_diameter"] + tank["thickness"]))

    plates = [read_plate(path, tank, around) for path in pathlib.Path("out").glob("plate-*")]
    plates.sort(key=lambda plate: (plate.bottom, plate.start))
    for plate in plates:
        check_plate(tank, around, plate)
    cut = [number for plate in plates for number, _ in plate.holes]
    assert sorted(cut) == list(range(1, len(tank["openings"]) + 1))
    check_rings(tank, around, plates)
    check_wall("out/wall.svg", tank, around, plates)
    listing, overlapping = split_warnings(result)
    check_list(listing, tank, around, plates)
    for plate in plates:
        names = [tank["openings"][number - 1]["name"] for number, _ in plate.holes]
        assert plate.warned_of == [name for name in names if name in overlapping], plate.label
    return plates


def with_allowance(tank, allowance):
    return {**tank, "rules": {**tank["rules"], "trim_allowance": allowance}}


def room_to_trim(tank, plates):
    """Returns how much longer each closing plate could be cut, by its label."""
    room = {}
    for _, ring in itertools.groupby(plates, lambda plate: plate.bottom):
        closing = min(reversed(list(ring)), key=lambda plate: plate.length)
        room[closing.label] = max(s["length"] for s in tank["stock"] if s["width"] >= closing.height) - closing.length
    return room


def check(name, tank, allowance):
    print(name, flush=True)
    plain = build(tank)
    assert all(plate.cut_length == plate.length for plate in plain)
    wall, room = pathlib.Path("out/wall.svg").read_text(), room_to_trim(tank, plain)

    if min(room.values()) < allowance:
        result = run(with_allowance(tank, allowance))
        assert (result.returncode, result.stdout) == (1, "")
        assert re.findall(r"(R\d+-P\d+): .* allowance of (\d+)", result.stderr) == [
            (label, str(most)) for label, most in room.items() if most < allowance
        ]
        allowance = min(room.values())

    for plate, before in zip(build(with_allowance(tank, allowance)), plain, strict=True):
        assert plate.cut_length == before.length + (allowance if plate.label in room else 0), plate.label
        assert plate._replace(cut_length=plate.length, stock=before.stock) == before, plate.label
    assert pathlib.Path("out/wall.svg").read_text() == wall


def scattered(diameter, height, count):
    rng = random.Random(diameter)
    return {
        "inside_diameter": diameter,
        "thickness": 2.5,
        "height": height,
        "stock": [{"width": 1250, "length": 2500}, {"width": 1500, "length": 3000}, {"width": 2000, "length": 6000}],
        "rules": {"opening_clearance": 60, "seam_stagger": 500},
        "openings": [
            {
                "name": f"N{number} <&>",
                "angle": rng.choice([0, 359.5, 360]) if number % 3 == 0 else rng.randrange(3600) / 10,
                "height": 300 + (height - 600) * number // count,
                "shape": rng.choice([{"round": 60.3}, {"oval": [440, 110]}, {"rectangle": [300, 90]}]),
            }
            for number in range(count)
        ],
    }


def clustered(seed):
    """A tank whose openings, some with long names, come in clusters where they often overlap."""
    rng = random.Random(seed)
    spots = [(rng.choice([0, 120, 240]), rng.choice([700, 2200])) for _ in range(3)]
    return {
        **scattered(1400 + 50 * seed, 3000, 0),
        "openings": [
            {
                "name": f"N{number} " + rng.choice(["<&>", 'da 2", è', "SCARICO PARZIALE DEL MOSTO", "-".join(["lunghissimo"] * 12)]),
                "angle": (angle + rng.randint(-10, 10)) % 360,
                "height": height + rng.randint(-200, 200),
                "shape": rng.choice([{"round": 60.3}, {"oval": [240, 110]}, {"rectangle": [200, 90]}]),
            }
            for number, (angle, height) in enumerate(rng.choices(spots, k=2 + seed))
        ],
    }


def odd(seed):
    """A tank of any proportions, with mixed stock, and rules that may ask for no distance at all.

    Each opening is in a band of its own, with room for a weld between them, so there's a layout.
    """
    rng = random.Random(seed)
    diameter = rng.choice([40, 300, 1000, rng.randrange(40, 9000)])
    band, count = rng.choice([60, 400, rng.randrange(60, 2000)]), rng.randrange(6)

    def shape():
        width, height = (rng.randrange(500, most * 100) / 100 for most in (diameter * 9 // 10, band // 2))
        return rng.choice([{"round": min(width, height)}, {"oval": [width, height]}, {"rectangle": [width, height]}])

    return {
        "name": f"Tino n° {seed}",
        "inside_diameter": diameter,
        "thickness": rng.choice([0.01, 2.5, 12]),
        "height": band * max(count, 1),
        "stock": [{"width": band, "length": 2 * diameter}]
        + [{"width": rng.randrange(band // 2, 3 * band), "length": rng.randrange(20, 5 * diameter)} for _ in range(2)],
        "rules": {
            "opening_clearance": rng.choice([0, 0, 1, min(band, diameter) // 10]),
            "seam_stagger": rng.choice([0, 1, diameter // 10]),
            "min_plate_length": rng.choice([1, diameter // 5]),
            "min_ring_height": rng.choice([1, band // 2]),
        },
        "openings": [
            {
                "name": f"N{number}",
                "angle": rng.choice([0, 0.01, 359.99, 360, rng.randrange(36000) / 100]),
                "height": band * number + band // 2,
                "shape": shape(),
            }
            for number in rng.sample(range(count), count)
        ],
    }


if __name__ == "__main__":
    # They all share one folder, so a drawing that's left over from one tank spoils the next.
    check("fermenter", json.loads(EXAMPLE.read_text()), 40)
    check("keg", scattered(450, 900, 1), 5)
    check("vat", scattered(3100, 6000, 12), 25)
    build(scattered(100_000, 100_000, 200))  # slow/trim_largest.py gives this one an allowance.
    for seed in range(150):
        check(f"odd-{seed}", odd(seed), [1, 20, 200][seed % 3])
    for seed in range(30):
        check(f"clustered-{seed}", clustered(seed), 20)
