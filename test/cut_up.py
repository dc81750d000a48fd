#!/usr/bin/env python3
"""Cuts each tank's plates by following its sheets' drawings, and checks the list and the leftovers.

The tank is also run without `cutting`, which has to give the same wall.
"""
import collections
import json
import math
import pathlib
import random
import re

from program import run, split_warnings
from sheet_drawing import read_sheet
from tanks import fermenter, odd, random_rack, scattered, with_allowance
from workshop import build, room_to_trim


def paragraphs(result):
    """Returns the list's paragraphs before any warnings."""
    assert result.exit_code == 0, result.stderr
    listing, _ = split_warnings(result)
    return listing.removesuffix("\n").split("\n\n")


def cells(table):
    return [re.split("  +", line) for line in table.split("\n")]


def pairs(sizes):
    return [(size["width"], size["length"]) for size in sizes]


def drawings(folder):
    return {path.name: path.read_text() for path in pathlib.Path(folder).glob("*.svg")}


def square_meters(area):
    return "%d.%02d m2" % divmod((area + 5000) // 10_000, 100)


def check_same_wall(plain_rows, rows, sheets):
    """Only the words that say where a plate comes from may differ."""
    assert pathlib.Path("out/wall.svg").read_text() == pathlib.Path("plain/wall.svg").read_text()
    cut = [(label, size) for sheet in sheets for label, size in sheet.plates.items()]
    assert sorted(cut) == sorted((row[0], (int(row[1]), int(row[2]))) for row in plain_rows)

    sheet_of = {label: sheet for sheet in sheets for label in sheet.plates}
    assert rows == [row[:5] + [sheet_of[row[0]].label] + row[6:] for row in plain_rows]
    for row in plain_rows:
        sheet, (plain, planned) = sheet_of[row[0]], (pathlib.Path(f"{f}/plate-{row[0]}.svg").read_text() for f in ["plain", "out"])
        source = "from sheet %s, %d wide and %d long" % (sheet.label, *sheet.size)
        assert planned == re.sub(r"from stock \d+ wide and \d+ long", source, plain)


def check_holes_are_named(labels, sheets):
    """A sheet's drawing names just those of its plates whose own drawings have a hole to cut."""
    holed = [label for label in labels if "<polygon" in pathlib.Path(f"out/plate-{label}.svg").read_text()]
    for sheet in sheets:
        assert sheet.holed == [label for label in holed if label in sheet.plates], sheet.label


def check_rack(tank, sheets):
    """Returns the sizes of the unused offcuts that have the tank's thickness."""
    own = tank["thickness"]
    offcuts = [(piece["width"], piece["length"], piece.get("thickness", own)) for piece in tank["cutting"]["offcuts"]]
    assert all(sheet.size in pairs(tank["stock"]) for sheet in sheets if sheet.is_new)
    leftovers = json.loads(pathlib.Path("out/leftovers.json").read_text())
    rack = [(piece["width"], piece["length"], piece["thickness"]) for piece in leftovers]
    for sheet in reversed(sheets):
        assert sorted(rack.pop() for _ in sheet.kept) == sorted((*size, own) for size in sheet.kept)
    assert sorted(rack + [(*sheet.size, own) for sheet in sheets if not sheet.is_new]) == sorted(offcuts)
    in_order = iter(offcuts)
    assert all(piece in in_order for piece in rack)
    return [(width, length) for width, length, thickness in rack if thickness == own]


def check_other_steel_is_ignored(tank, listing):
    """The list and the drawings are those that the tank gets if only its own thickness is listed."""
    own, offcuts = tank["thickness"], tank["cutting"]["offcuts"]
    usable = [{"width": piece["width"], "length": piece["length"]} for piece in offcuts if piece.get("thickness", own) == own]
    if usable != offcuts:
        assert paragraphs(run({**tank, "cutting": {**tank["cutting"], "offcuts": usable}}, "own")) == listing
        assert drawings("own") == drawings("out")


def check(name, tank, cutting):
    """Returns the leftovers."""
    print(name, flush=True)
    plain = run(tank, "plain")
    plain_summary, plain_table, _ = paragraphs(plain)
    tank = {**tank, "cutting": cutting}
    planned = run(tank, "out")
    listing = paragraphs(planned)
    summary, table, sheet_table, totals = listing
    assert summary == plain_summary and planned.seconds < 2 * plain.seconds + 10, planned.seconds

    count = len(list(pathlib.Path("out").glob("sheet-*")))
    sheets = [read_sheet(pathlib.Path(f"out/sheet-S{at + 1}.svg"), tank) for at in range(count)]
    plain_rows, rows = cells(plain_table)[1:], cells(table)[1:]
    wall_area = sum(int(row[1]) * int(row[cells(table)[0].index("Height")]) for row in rows)
    if tank["rules"].get("trim_allowance"):
        # The finished lengths are taken out, so that all the rest goes by the cut lengths.
        assert [row.pop(1) for row in rows] == [row.pop(1) for row in plain_rows]
    check_same_wall(plain_rows, rows, sheets)
    check_holes_are_named([row[0] for row in rows], sheets)
    unused = check_rack(tank, sheets)
    check_other_steel_is_ignored(tank, listing)
    for sheet in sheets:
        if sheet.is_new and len(sheet.plates) == 1:
            ((length, height),) = sheet.plates.values()
            spare = unused + [size for other in sheets if other is not sheet for size in other.kept]
            assert not any(height <= size[0] and length <= size[1] for size in spare), sheet.label

    assert list(dict.fromkeys(row[5] for row in rows)) == [sheet.label for sheet in sheets]
    assert cells(sheet_table) == [["Sheet", "From", "Size", "Plates"]] + [
        [sheet.label, "stock" if sheet.is_new else "offcut", "%d x %d" % sheet.size, ", ".join(row[0] for row in rows if row[5] == sheet.label)]
        for sheet in sheets
    ]

    new, old = (sum(math.prod(sheet.size) for sheet in sheets if sheet.is_new == is_new) for is_new in [True, False])
    assert new <= sum(math.prod(map(int, row[5].split(" x "))) for row in plain_rows)
    needed = collections.Counter(sheet.size for sheet in sheets if sheet.is_new)
    assert totals.split("\n") == [
        "Stock: " + (", ".join(f"{count} of {width} x {length}" for (width, length), count in needed.items()) or "none"),
        f"Steel: {square_meters(new)} new, {square_meters(old)} of offcuts, "
        f"{square_meters(wall_area)} in the wall",
    ]
    return json.loads(pathlib.Path("out/leftovers.json").read_text())


# A workshop makes one tank after another, and each starts from the last one's leftovers.
rng = random.Random(1)
rack = check("fermenter", fermenter(), {"kerf": 2, "offcuts": []})
for diameter in range(900, 6000, 270):
    rack = check(f"vat-{diameter}", scattered(diameter, rng.randrange(1500, 9000), 3), {"kerf": 3, "offcuts": rack})

for seed in range(60):
    tank = odd(seed)
    most = rng.choice([1, 2, 5]) * tank["stock"][0]["width"], rng.choice([1, 2, 5]) * tank["stock"][0]["length"]
    check(f"odd-{seed}", tank, {"kerf": rng.choice([0, 1, 50]), "offcuts": random_rack(rng, rng.randrange(8), *most)})

# The most plates for the best plan, and over 500 for the greedy one, from long racks and a vast offcut.
vast = [{"width": 100_000, "length": 100_000}]
twelve = {**scattered(2400, 5600, 7), "stock": [{"width": 1500, "length": 3000}]}
many = {**scattered(16_000, 20_000, 20), "stock": [{"width": 1000, "length": 2000}]}
for name, tank, counts in [("twelve", twelve, [12]), ("many", many, range(500, 600))]:
    for rack in [[], vast, random_rack(rng, 2000, 6000, 12_000) + vast]:
        check(f"{name}-{len(rack)}", tank, {"kerf": 2, "offcuts": rack})
        assert len(list(pathlib.Path("out").glob("plate-*"))) in counts

# Closing plates are cut long, by an allowance that the stock has room for.
for seed in range(40):
    tank = odd(seed) if seed % 2 else scattered(900 + 130 * seed, rng.randrange(1500, 9000), 3)
    allowance = min(rng.choice([1, 30, 200]), *room_to_trim(tank, build(tank)).values())
    rack = random_rack(rng, rng.randrange(8), 2 * tank["stock"][0]["width"], 2 * tank["stock"][0]["length"])
    check(f"trimmed-{seed}", with_allowance(tank, allowance), {"kerf": rng.choice([0, 2]), "offcuts": rack})

# One rack is passed among tanks of several thicknesses, and now and then gets a piece with none.
rack = []
for number in range(40):
    tank = {**scattered(900 + 110 * number, rng.randrange(1500, 9000), 3), "thickness": rng.choice([2, 2.5, 3.99, 4, 4.0])}
    rack += [{**piece, "thickness": rng.choice([2, 3.99, 4, 4.01])} for piece in random_rack(rng, 3, 3000, 7000)]
    rack += random_rack(rng, rng.randrange(2), 3000, 7000)
    rng.shuffle(rack)
    rack = check(f"mixed-{number}", tank, {"kerf": 2, "offcuts": rack})

# Most of these plates are whole sheets, or else all share one, and many of them have holes.
for count in [5, 60]:
    tank = {**scattered(6000, 9000, count), "stock": [{"width": 1500, "length": 3000}]}
    for opening in tank["openings"]:
        opening["height"] = opening["height"] // 1500 * 1500 + 750
    for rack in [[], vast]:
        check(f"holed-{count}-{len(rack)}", tank, {"offcuts": rack})
