#!/usr/bin/env python3
"""Cuts each tank's plates by following its sheets' drawings, and checks the list and the leftovers.

The tank is also run without `cutting`, which has to give the same wall.
"""
import collections
import json
import math
import pathlib
import random
import re

from program import run, split_warnings
from sheet_drawing import read_sheet
from tanks import fermenter, odd, random_rack, scattered, with_allowance
from workshop import build, room_to_trim

# `plates` is a row for each plate, with its cells by their headings. `rest` is the later paragraphs.
Listing = collections.namedtuple("Listing", "summary headings plates rest")


def cells(table):
    return [re.split("  +", line) for line in table.split("\n")]


def read_listing(result):
    assert result.exit_code == 0, result.stderr
    text, _ = split_warnings(result)
    summary, table, *rest = text.removesuffix("\n").split("\n\n")
    headings, *rows = cells(table)
    assert all(len(row) <= len(headings) for row in rows)
    return Listing(summary, headings, [dict(zip(headings, row)) for row in rows], rest)


def read_sheets(tank):
    count = len(list(pathlib.Path("out").glob("sheet-*")))
    return [read_sheet(pathlib.Path(f"out/sheet-S{at + 1}.svg"), tank) for at in range(count)]


def pairs(sizes):
    return [(size["width"], size["length"]) for size in sizes]


def drawings(folder):
    return {path.name: path.read_text() for path in pathlib.Path(folder).glob("*.svg")}


def square_meters(area):
    return "%d.%02d m2" % divmod((area + 5000) // 10_000, 100)


def check_same_wall(plain, planned, sheets):
    """Only the words that say where a plate comes from may differ."""
    assert pathlib.Path("out/wall.svg").read_text() == pathlib.Path("plain/wall.svg").read_text()
    assert planned.summary == plain.summary
    assert planned.headings == ["Sheet" if heading == "Stock" else heading for heading in plain.headings]

    sheet_of = {label: sheet for sheet in sheets for label in sheet.plates}
    for plain_row, row in zip(plain.plates, planned.plates, strict=True):
        label, sheet = row["Plate"], sheet_of[row["Plate"]]
        shared = {heading: cell for heading, cell in plain_row.items() if heading != "Stock"}
        assert row == {**shared, "Sheet": sheet.label}

        plain_drawing, drawing = (pathlib.Path(f"{folder}/plate-{label}.svg").read_text() for folder in ["plain", "out"])
        source = "from sheet %s, %d wide and %d long" % (sheet.label, *sheet.size)
        assert drawing == re.sub(r"from stock \d+ wide and \d+ long", source, plain_drawing)


def check_each_plate_is_cut_once(tank, listing, sheets):
    length_to_cut = "Cut length" if tank["rules"].get("trim_allowance") else "Length"
    listed = [(row["Plate"], (int(row[length_to_cut]), int(row["Height"]))) for row in listing.plates]
    assert sorted(plate for sheet in sheets for plate in sheet.plates.items()) == sorted(listed)


def check_holes_are_named(listing, sheets):
    """A sheet's drawing names just those of its plates whose own drawings have a hole to cut."""
    labels = [row["Plate"] for row in listing.plates]
    holed = [label for label in labels if "<polygon" in pathlib.Path(f"out/plate-{label}.svg").read_text()]
    for sheet in sheets:
        assert sheet.holed == [label for label in holed if label in sheet.plates], sheet.label


def check_rack(tank, sheets, leftovers):
    """Returns the sizes of the unused offcuts that have the tank's thickness."""
    own = tank["thickness"]
    offcuts = [(piece["width"], piece["length"], piece.get("thickness", own)) for piece in tank["cutting"]["offcuts"]]
    assert all(sheet.size in pairs(tank["stock"]) for sheet in sheets if sheet.is_new)
    rack = [(piece["width"], piece["length"], piece["thickness"]) for piece in leftovers]
    for sheet in reversed(sheets):
        assert sorted(rack.pop() for _ in sheet.kept) == sorted((*size, own) for size in sheet.kept)
    assert sorted(rack + [(*sheet.size, own) for sheet in sheets if not sheet.is_new]) == sorted(offcuts)
    in_order = iter(offcuts)
    assert all(piece in in_order for piece in rack)
    return [(width, length) for width, length, thickness in rack if thickness == own]


def check_other_steel_is_ignored(tank, listing):
    """The list and the drawings are those that the tank gets if only its own thickness is listed."""
    own, offcuts = tank["thickness"], tank["cutting"]["offcuts"]
    usable = [{"width": piece["width"], "length": piece["length"]} for piece in offcuts if piece.get("thickness", own) == own]
    if usable != offcuts:
        assert read_listing(run({**tank, "cutting": {**tank["cutting"], "offcuts": usable}}, "own")) == listing
        assert drawings("own") == drawings("out")


def check_no_needless_sheet(sheets, unused):
    """No plate has a new sheet to itself if it fits an unused offcut, or a piece kept from another sheet."""
    for sheet in sheets:
        if sheet.is_new and len(sheet.plates) == 1:
            ((length, height),) = sheet.plates.values()
            spare = unused + [size for other in sheets if other is not sheet for size in other.kept]
            assert not any(height <= size[0] and length <= size[1] for size in spare), sheet.label


def area_of(sheets, is_new):
    return sum(math.prod(sheet.size) for sheet in sheets if sheet.is_new == is_new)


def check_no_more_steel(plain, sheets):
    assert area_of(sheets, is_new=True) <= sum(math.prod(map(int, row["Stock"].split(" x "))) for row in plain.plates)


def check_sheet_table(table, rows, sheets):
    """The sheets are listed as they're drawn, in the order of their first plates."""
    assert list(dict.fromkeys(row["Sheet"] for row in rows)) == [sheet.label for sheet in sheets]
    expected = [["Sheet", "From", "Size", "Plates"]]
    for sheet in sheets:
        labels = [row["Plate"] for row in rows if row["Sheet"] == sheet.label]
        expected.append([sheet.label, "stock" if sheet.is_new else "offcut", "%d x %d" % sheet.size, ", ".join(labels)])
    assert cells(table) == expected


def check_totals(totals, rows, sheets):
    needed = collections.Counter(sheet.size for sheet in sheets if sheet.is_new)
    new, old = area_of(sheets, is_new=True), area_of(sheets, is_new=False)
    wall = sum(int(row["Length"]) * int(row["Height"]) for row in rows)
    assert totals.split("\n") == [
        "Stock: " + (", ".join(f"{count} of {width} x {length}" for (width, length), count in needed.items()) or "none"),
        f"Steel: {square_meters(new)} new, {square_meters(old)} of offcuts, {square_meters(wall)} in the wall",
    ]


def cut_up(name, plain_tank, cutting):
    """Runs the tank without `cutting` and with it, and hands the results to each check. Returns the leftovers."""
    print(name, flush=True)
    tank = {**plain_tank, "cutting": cutting}
    plain_run, planned_run = run(plain_tank, "plain"), run(tank, "out")
    assert planned_run.seconds < 2 * plain_run.seconds + 10, planned_run.seconds

    plain, planned = read_listing(plain_run), read_listing(planned_run)
    (_stock_line,), (sheet_table, totals) = plain.rest, planned.rest
    sheets = read_sheets(tank)
    leftovers = json.loads(pathlib.Path("out/leftovers.json").read_text())

    check_same_wall(plain, planned, sheets)
    check_each_plate_is_cut_once(tank, planned, sheets)
    check_holes_are_named(planned, sheets)
    unused = check_rack(tank, sheets, leftovers)
    check_other_steel_is_ignored(tank, planned)
    check_no_needless_sheet(sheets, unused)
    check_no_more_steel(plain, sheets)
    check_sheet_table(sheet_table, planned.plates, sheets)
    check_totals(totals, planned.plates, sheets)
    return leftovers


# A workshop makes one tank after another, and each starts from the last one's leftovers.
rng = random.Random(1)
rack = cut_up("fermenter", fermenter(), {"kerf": 2, "offcuts": []})
for diameter in range(900, 6000, 270):
    rack = cut_up(f"vat-{diameter}", scattered(diameter, rng.randrange(1500, 9000), 3), {"kerf": 3, "offcuts": rack})

for seed in range(60):
    tank = odd(seed)
    most = rng.choice([1, 2, 5]) * tank["stock"][0]["width"], rng.choice([1, 2, 5]) * tank["stock"][0]["length"]
    cut_up(f"odd-{seed}", tank, {"kerf": rng.choice([0, 1, 50]), "offcuts": random_rack(rng, rng.randrange(8), *most)})

# The most plates for the best plan, and over 500 for the greedy one, from long racks and a vast offcut.
vast = [{"width": 100_000, "length": 100_000}]
twelve = {**scattered(2400, 5600, 7), "stock": [{"width": 1500, "length": 3000}]}
many = {**scattered(16_000, 20_000, 20), "stock": [{"width": 1000, "length": 2000}]}
for name, tank, counts in [("twelve", twelve, [12]), ("many", many, range(500, 600))]:
    for rack in [[], vast, random_rack(rng, 2000, 6000, 12_000) + vast]:
        cut_up(f"{name}-{len(rack)}", tank, {"kerf": 2, "offcuts": rack})
        assert len(list(pathlib.Path("out").glob("plate-*"))) in counts

# Closing plates are cut long, by an allowance that the stock has room for.
for seed in range(40):
    tank = odd(seed) if seed % 2 else scattered(900 + 130 * seed, rng.randrange(1500, 9000), 3)
    allowance = min(rng.choice([1, 30, 200]), *room_to_trim(tank, build(tank)).values())
    rack = random_rack(rng, rng.randrange(8), 2 * tank["stock"][0]["width"], 2 * tank["stock"][0]["length"])
    cut_up(f"trimmed-{seed}", with_allowance(tank, allowance), {"kerf": rng.choice([0, 2]), "offcuts": rack})

# One rack is passed among tanks of several thicknesses, and now and then gets a piece with none.
rack = []
for number in range(40):
    tank = {**scattered(900 + 110 * number, rng.randrange(1500, 9000), 3), "thickness": rng.choice([2, 2.5, 3.99, 4, 4.0])}
    rack += [{**piece, "thickness": rng.choice([2, 3.99, 4, 4.01])} for piece in random_rack(rng, 3, 3000, 7000)]
    rack += random_rack(rng, rng.randrange(2), 3000, 7000)
    rng.shuffle(rack)
    rack = cut_up(f"mixed-{number}", tank, {"kerf": 2, "offcuts": rack})

# Most of these plates are whole sheets, or else all share one, and many of them have holes.
for count in [5, 60]:
    tank = {**scattered(6000, 9000, count), "stock": [{"width": 1500, "length": 3000}]}
    for opening in tank["openings"]:
        opening["height"] = opening["height"] // 1500 * 1500 + 750
    for rack in [[], vast]:
        cut_up(f"holed-{count}-{len(rack)}", tank, {"offcuts": rack})
