"""Builds a tank from its plate drawings alone, as the workshop would, and checks the result.

Then it checks that the wall's drawing and the cutting list describe the same plates.
"""
import collections
import itertools
import math
import pathlib
import re

from paper import size_of
from plate_drawing import read_plate
from program import run, split_warnings
from tanks import with_allowance
from wall_drawing import check_wall, counts


def check_hole(tank, opening, rolled):
    """Looks along the pipe at the hole's edge, which is given as angles and heights."""
    kind, width, height = size_of(opening)
    seen = [
        (tank["inside_diameter"] / 2 * math.sin(angle - math.radians(opening["angle"])), y - opening["height"])
        for angle, y in rolled
    ]
    assert all(math.cos(angle - math.radians(opening["angle"])) > 0 for angle, _ in rolled), opening
    for axis, extent in enumerate([width, height]):
        assert abs(max(point[axis] for point in seen) - extent / 2) < 0.01, opening
        assert abs(min(point[axis] for point in seen) + extent / 2) < 0.01, opening
    for x, y in seen:
        shares = (abs(x) / width * 2, abs(y) / height * 2)
        assert abs((min(shares) if kind == "rectangle" else math.hypot(*shares)) - 1) < 0.001, opening


def check_plate(tank, around, plate):
    length, height = plate.length, plate.height
    assert length >= tank["rules"].get("min_plate_length", 300), plate.label
    assert height >= tank["rules"].get("min_ring_height", 300), plate.label
    fitting = [(s["width"], s["length"]) for s in tank["stock"] if plate.cut_length <= s["length"] and height <= s["width"]]
    assert plate.stock in fitting and math.prod(plate.stock) == min(map(math.prod, fitting)), plate.label
    for number, points in plate.holes:
        assert all(min(x, length - x, y, height - y) >= tank["rules"]["opening_clearance"] for x, y in points), number
        rolled = [(math.tau * (plate.start + x) / around, plate.bottom + y) for x, y in points]
        check_hole(tank, tank["openings"][number - 1], rolled)


def check_rings(tank, around, plates):
    rings = {}
    for plate in plates:
        rings.setdefault((plate.bottom, plate.height), []).append(plate)

    top, below = 0, []
    for number, ((bottom, height), ring) in enumerate(rings.items(), 1):
        seams = [plate.start for plate in ring]
        assert bottom == top and sum(plate.length for plate in ring) == around
        assert sorted((plate.start + plate.length) % around for plate in ring) == seams
        assert all(min((a - b) % around, (b - a) % around) >= tank["rules"]["seam_stagger"] for a in seams for b in below)
        assert [plate.label for plate in ring] == [f"R{number}-P{at + 1}" for at in range(len(ring))]
        top, below = bottom + height, seams
    assert top == tank["height"]


def check_list(listing, tank, around, plates):
    summary, table, stock = listing.removesuffix("\n").split("\n\n")
    assert summary == f"{tank.get('name', 'Tank')}: {around} mm around, {tank['height']} mm high, {counts(plates)}"

    expected = [["Plate", "Length", "Height", "Bottom", "Left seam", "Stock", "Openings"]]
    for plate in plates:
        names = ", ".join(tank["openings"][number - 1]["name"] for number, _ in plate.holes)
        cells = [plate.label, plate.length, plate.height, plate.bottom, plate.start, "%d x %d" % plate.stock, names]
        expected.append([str(cell) for cell in cells if cell != ""])
    if tank["rules"].get("trim_allowance"):
        for row, cell in zip(expected, ["Cut length"] + [str(plate.cut_length) for plate in plates]):
            row.insert(2, cell)
    assert [re.split("  +", line) for line in table.split("\n")] == expected

    needed = collections.Counter(plate.stock for plate in plates)
    assert stock == "Stock: " + ", ".join(f"{count} of {width} x {length}" for (width, length), count in needed.items())


def build(tank):
    """Runs the tank, checks all that's listed and drawn, and returns the plates."""
    result = run(tank)
    assert result.exit_code == 0, result.stderr
    around = round(math.pi * (tank["inside_diameter"] + tank["thickness"]))

    plates = [read_plate(path, tank, around) for path in pathlib.Path("out").glob("plate-*")]
    plates.sort(key=lambda plate: (plate.bottom, plate.start))
    for plate in plates:
        check_plate(tank, around, plate)
    cut = [number for plate in plates for number, _ in plate.holes]
    assert sorted(cut) == list(range(1, len(tank["openings"]) + 1))
    check_rings(tank, around, plates)
    check_wall("out/wall.svg", tank, around, plates)
    listing, overlapping = split_warnings(result)
    check_list(listing, tank, around, plates)
    for plate in plates:
        names = [tank["openings"][number - 1]["name"] for number, _ in plate.holes]
        assert plate.warned_of == [name for name in names if name in overlapping], plate.label
    return plates


def room_to_trim(tank, plates):
    """Returns how much longer each closing plate could be cut, by its label."""
    room = {}
    for _, ring in itertools.groupby(plates, lambda plate: plate.bottom):
        closing = min(reversed(list(ring)), key=lambda plate: plate.length)
        room[closing.label] = max(s["length"] for s in tank["stock"] if s["width"] >= closing.height) - closing.length
    return room


def check_trimming(name, tank, allowance):
    """Builds the tank without an allowance and with one, which has to give the same plates once trimmed.

    If this allowance doesn't fit, it has to be refused, and the largest that fits is tried.
    """
    print(name, flush=True)
    plain = build(tank)
    assert all(plate.cut_length == plate.length for plate in plain)
    wall, room = pathlib.Path("out/wall.svg").read_text(), room_to_trim(tank, plain)

    if min(room.values()) < allowance:
        result = run(with_allowance(tank, allowance))
        assert (result.exit_code, result.stdout) == (1, "")
        assert re.findall(r"(R\d+-P\d+): .* allowance of (\d+)", result.stderr) == [
            (label, str(most)) for label, most in room.items() if most < allowance
        ]
        allowance = min(room.values())

    for plate, before in zip(build(with_allowance(tank, allowance)), plain, strict=True):
        assert plate.cut_length == before.length + (allowance if plate.label in room else 0), plate.label
        assert plate._replace(cut_length=plate.length, stock=before.stock) == before, plate.label
    assert pathlib.Path("out/wall.svg").read_text() == wall
