"""Follows the table on a sheet's drawing as the cutter would, and checks the picture against it."""
import re
from collections import namedtuple

from paper import Page, near, numbers

# `size` and those in `kept` are a width and a length. `plates` has each one's length and height, and
# `holed` has the labels of those that are said to have holes.
Sheet = namedtuple("Sheet", "label is_new size plates kept holed")


def size_text(piece):
    left, bottom, right, top = piece
    return f"{top - bottom} wide, {right - left} long"


def follow(rows, width, length, kerf):
    """Returns the pieces that are left, with what the table calls them, and each cut's piece and line."""
    pieces, cuts = {(0, 0, length, width): "Goes to cut 1"}, []
    for number, row in enumerate(rows, 1):
        (piece,) = [piece for piece, name in pieces.items() if name == f"Goes to cut {number}"]
        assert (row["No."], row["Piece"]) == (str(number), size_text(piece))
        distance, edge = re.fullmatch(r"(\d+) from the (left|bottom)", row["Cut at"]).groups()
        axis = ["left", "bottom"].index(edge)
        at = piece[axis] + int(distance)
        assert piece[axis] < at < piece[axis + 2], row

        before, beyond, line = list(piece), list(piece), list(piece)
        before[axis + 2], beyond[axis], line[axis], line[axis + 2] = at, at + kerf, at, at
        del pieces[piece]
        pieces[tuple(before)] = row["Before the line"]
        if at + kerf < piece[axis + 2]:
            pieces[tuple(beyond)] = row["Beyond the line"]
        else:
            assert row["Beyond the line"] == "Nothing", row
        cuts.append((piece, tuple(line)))
    return pieces, cuts


def read_sheet(path, tank):
    page, kerf, rules = Page(path), tank["cutting"].get("kerf", 0), tank["rules"]
    label = path.stem.removeprefix("sheet-")
    assert page.title == f"{label} · {tank.get('name', 'Tank')}"
    steel, cutting, _ = page.words("note")
    kind, *sizes = re.fullmatch(
        rf"(New stock|Offcut), (\d+) wide, (\d+) long, {tank['thickness']:g} thick\. Millimeters, scale 1:(\d+)\.", steel
    ).groups()
    width, length, scale = map(int, sizes)

    labels = [text for text in page.all("text") if text.get("transform")]
    pieces, cuts = follow(page.table(), width, length, kerf)
    if cuts:
        assert f"the kerf of {kerf} fall beyond the line" in cutting
    else:
        pieces = {(0, 0, length, width): labels[0].text}

    plates, kept = {}, []
    for (left, bottom, right, top), name in pieces.items():
        if plate := re.fullmatch(r"(R\d+-P\d+) · (\d+) × (\d+)", name):
            assert plate[1] not in plates and (int(plate[2]), int(plate[3])) == (right - left, top - bottom), name
            plates[plate[1]] = (right - left, top - bottom)
        elif top - bottom >= rules.get("min_ring_height", 300) and right - left >= rules.get("min_plate_length", 300):
            assert name == f"Keep {size_text((left, bottom, right, top))}"
            kept.append((top - bottom, right - left))
        else:
            assert name == "Scrap"

    named = {piece: name for piece, name in pieces.items() if name != "Scrap"}
    check_true_lines(page, named, cuts, width, length)
    picture_top = check_picture(page, labels, named, cuts, width, length, scale)

    holed = []
    if warning := page.warning(picture_top):
        holed = re.fullmatch(r"These plates have holes, shown on each plate's own drawing: (.+)", warning)[1].split(", ")
    assert any("nothing to cut" in text.words for text in page.texts) == (not cuts and not holed)
    return Sheet(label, kind == "New stock", (width, length), plates, kept, holed)


def check_true_lines(page, named, cuts, width, length):
    (group,) = page.all("g")
    *shapes, edge = group
    assert group.get("id") == "cut" and edge.attrib == {"width": str(length), "height": str(width)}
    lines = [(int(shape.get("data-cut")), numbers(shape, "x1 y1 x2 y2")) for shape in shapes if shape.get("data-cut")]
    assert lines == [(number, line) for number, (_, line) in enumerate(cuts, 1)]

    drawn = []
    for shape in shapes:
        if not shape.get("data-cut"):
            x, y, across, up = numbers(shape, "x y width height")
            drawn.append(((x, y, x + across, y + up), "Keep" if shape.get("data-kept") else shape.get("id")))
    assert sorted(drawn) == sorted((piece, name.split()[0]) for piece, name in named.items())


def check_picture(page, labels, named, cuts, width, length, scale):
    """Returns where the picture starts, from the top of the paper."""
    place = page.cut_placing(scale)

    def on_paper(left, bottom, right, top):
        return place(left, top) + place(right, bottom)

    def is_on(area, x, y):
        left, top, right, bottom = on_paper(*area)
        return left - 0.02 <= x <= right + 0.02 and top - 0.02 <= y <= bottom + 0.02

    assert len(labels) == len(named)
    spots = [(text.text, *map(float, re.match(r"translate\((\S+) (\S+)\)", text.get("transform")).groups())) for text in labels]
    for piece, name in named.items():
        assert any(words == name and is_on(piece, x, y) for words, x, y in spots), name

    balloons = [text for text in page.texts if text.style == "number"]
    assert [text.words for text in balloons] == [str(at + 1) for at in range(len(cuts))]
    assert all(is_on(line, text.x, text.y - 0.95) for text, (_, line) in zip(balloons, cuts))

    # Each cut is dimensioned from its piece's edge, and so is the whole sheet.
    stretches = {(0, 0, length), (1, 0, width)}
    for piece, line in cuts:
        axis = 0 if line[0] == line[2] else 1
        stretches.add((axis, piece[axis], line[axis]))
    ruled = page.lines_of("")
    for axis, start, end in stretches:
        left, top, right, bottom = on_paper(start, start, end, end)
        if axis == 0:
            spots = [((left + right) / 2, y1 - 1.2) for x1, y1, x2, y2 in ruled if y1 == y2 and near((x1, x2), (left, right))]
        else:
            spots = [(x1 + 1.5, (top + bottom) / 2 + 1) for x1, y1, x2, y2 in ruled if x1 == x2 and near((y1, y2), (top, bottom))]
        assert any(text.words == str(end - start) and near(text[:2], spot) for spot in spots for text in page.texts)
    return place(0, width)[1]
