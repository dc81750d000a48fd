#!/usr/bin/env python3
"""Builds each tank from its plate drawings alone, as the workshop would, and checks the result."""
import json
import math
import os
import pathlib
import random
import re
import subprocess
import xml.etree.ElementTree as xml

SVG = "{http://www.w3.org/2000/svg}"
EXAMPLE = pathlib.Path(__file__).parent.parent / "examples" / "fermenter.json"


def read_plate(path):
    """Returns a plate's place on the wall, its size, and the outlines of its holes."""
    root = xml.parse(path).getroot()
    place = re.search(r"goes (\d+) up the wall, and the left edge (\d+)", "".join(root.itertext()))
    cut = root.find(f"{SVG}g[@id='cut']")
    edge = cut.find(f"{SVG}rect")
    holes = [
        (int(hole.get("data-opening")), [tuple(map(float, p.split(","))) for p in hole.get("points").split()])
        for hole in cut.findall(f"{SVG}polygon")
    ]
    return int(place[1]), int(place[2]), int(edge.get("width")), int(edge.get("height")), holes


def check_hole(tank, opening, rolled):
    """Looks along the pipe at the hole's edge, which is given as angles and heights."""
    ((kind, size),) = opening["shape"].items()
    width, height = (size, size) if kind == "round" else size
    seen = [
        (tank["inside_diameter"] / 2 * math.sin(angle - math.radians(opening["angle"])), y - opening["height"])
        for angle, y in rolled
    ]
    assert all(math.cos(angle - math.radians(opening["angle"])) > 0 for angle, _ in rolled), opening
    for axis, extent in enumerate([width, height]):
        assert abs(max(point[axis] for point in seen) - extent / 2) < 0.01, opening
        assert abs(min(point[axis] for point in seen) + extent / 2) < 0.01, opening
    for x, y in seen:
        shares = (abs(x) / width * 2, abs(y) / height * 2)
        assert abs((min(shares) if kind == "rectangle" else math.hypot(*shares)) - 1) < 0.001, opening


def check(name, tank):
    pathlib.Path(f"{name}.json").write_text(json.dumps(tank))
    subprocess.run([os.environ["PROGRAM"], f"{name}.json", "--out", name], check=True, stdout=subprocess.DEVNULL)
    xml.parse(f"{name}/wall.svg")
    around = round(math.pi * (tank["inside_diameter"] + tank["thickness"]))
    clearance, stagger = tank["rules"]["opening_clearance"], tank["rules"]["seam_stagger"]

    rings, cut = {}, []
    for path in pathlib.Path(name).glob("plate-*.svg"):
        bottom, start, length, height, holes = read_plate(path)
        rings.setdefault((bottom, height), []).append((start, length))
        assert min(length, height) >= 300, path
        assert any(length <= s["length"] and height <= s["width"] for s in tank["stock"]), path
        for number, points in holes:
            cut.append(number)
            assert all(min(x, length - x, y, height - y) >= clearance for x, y in points), path
            rolled = [(math.tau * (start + x) / around, bottom + y) for x, y in points]
            check_hole(tank, tank["openings"][number - 1], rolled)
    assert sorted(cut) == list(range(1, len(tank["openings"]) + 1)), name

    top, below = 0, []
    for (bottom, height), plates in sorted(rings.items()):
        seams = sorted(start for start, _ in plates)
        assert bottom == top and sum(length for _, length in plates) == around, name
        assert sorted((start + length) % around for start, length in plates) == seams, name
        assert all(min((a - b) % around, (b - a) % around) >= stagger for a in seams for b in below), name
        top, below = bottom + height, seams
    assert top == tank["height"], name


def scattered(diameter, height, count):
    rng = random.Random(diameter)
    return {
        "inside_diameter": diameter,
        "thickness": 2.5,
        "height": height,
        "stock": [{"width": 1250, "length": 2500}, {"width": 1500, "length": 3000}, {"width": 2000, "length": 6000}],
        "rules": {"opening_clearance": 60, "seam_stagger": 500},
        "openings": [
            {
                "name": f"N{number} <&>",
                "angle": rng.choice([0, 359.5, 360]) if number % 3 == 0 else rng.randrange(3600) / 10,
                "height": 300 + (height - 600) * number // count,
                "shape": rng.choice([{"round": 60.3}, {"oval": [440, 110]}, {"rectangle": [300, 90]}]),
            }
            for number in range(count)
        ],
    }


check("fermenter", json.loads(EXAMPLE.read_text()))
check("keg", scattered(450, 900, 1))
check("vat", scattered(3100, 6000, 12))
check("largest", scattered(100_000, 100_000, 200))
