"""Reads a plate's drawing, and checks that all that's written on it agrees with the lines to cut."""
import re
from collections import namedtuple

from paper import SVG, Page, bounds, middle, near, points_of, shape_text

# `holes` has each hole's number and outline, from the plate's bottom left corner. `length` is
# what's left after any trimming. `warned_of` has the names of the openings that are said to overlap.
Plate = namedtuple("Plate", "label bottom start length cut_length height stock holes warned_of")


def read_plate(path, tank, around):
    page = Page(path)
    (cut,) = page.all("g")
    (edge,) = cut.findall(f"{SVG}rect")
    assert cut.get("id") == "cut" and set(edge.attrib) == {"width", "height", "style"}
    cut_length, height = int(edge.get("width")), int(edge.get("height"))
    holes = [(int(hole.get("data-opening")), points_of(hole)) for hole in cut.findall(f"{SVG}polygon")]
    assert len(cut) == 1 + len(holes), "a machine cuts the edge and the holes, and nothing else"

    label = path.stem.removeprefix("plate-")
    assert page.title == f"{label} · {tank.get('name', 'Tank')}"
    cutting, rolling, placing, *trimming = page.words("note")
    stock_width, stock_length, scale = map(int, re.fullmatch(
        rf"Cut {cut_length} × {height} × {tank['thickness']:g} from stock (\d+) wide and (\d+) long\. "
        r"Millimeters, scale 1:(\d+)\.",
        cutting,
    ).groups())
    assert rolling.startswith(
        f"This is the OUTSIDE face. Roll it along its length to an inside diameter of {tank['inside_diameter']}. "
    )
    place = re.fullmatch(r"The bottom edge goes (\d+) up the wall, and the left edge (\d+) around it, at (.+)°\.", placing)
    bottom, start = int(place[1]), int(place[2])
    assert near([float(place[3])], [360 * start / around], 0.0051)

    length = cut_length
    for note in trimming:
        length -= int(re.fullmatch(
            r"This plate closes its ring, and has ([1-9]\d*) extra at its right end\. "
            r"Fit it last, and trim it along the dashed line at fit-up\.",
            note,
        )[1])

    (mark,) = [text for text in page.texts if text.words == "▲ TOP"]
    warned_of = []
    if warning := page.warning(mark.y - 3):
        warned_of = re.fullmatch("WARNING! Each of these openings overlaps another: “(.+)”", warning)[1].split("”, “")

    plate = Plate(label, bottom, start, length, cut_length, height, (stock_width, stock_length), holes, warned_of)
    check_picture(page, plate, scale)
    check_table(page, plate, tank)
    return plate


def check_picture(page, plate, scale):
    """Follows the lines to cut through their transform, to where they're seen on the paper."""
    on_paper = page.cut_placing(scale)
    (left, bottom), (right, top) = on_paper(0, 0), on_paper(plate.cut_length, plate.height)
    if plate.length == plate.cut_length:
        assert page.dimension_across(left, right) == str(plate.length) and not page.lines_of("dashed")
    else:
        trim, _ = on_paper(plate.length, 0)
        ((x1, y1, x2, y2),) = page.lines_of("dashed")
        assert near((x1, y1, x2), (trim, top, trim)) and y2 > bottom
        assert page.dimension_across(left, trim, "after trimming") == str(plate.length)
        assert page.dimension_across(left, right, "as cut") == str(plate.cut_length)
    assert page.dimension_up(top, bottom) == str(plate.height)
    (mark,) = [text for text in page.texts if text.words == "▲ TOP"]
    assert left < mark.x < right and 0 < top - mark.y < 5

    center_lines = [middle([ends[:2], ends[2:]]) for ends in page.lines_of("faint")]
    assert len(center_lines) == 2 * len(plate.holes) and len(page.words("number")) == len(plate.holes)
    for number, points in plate.holes:
        center = on_paper(*middle(points))
        assert sum(near(crossing, center) for crossing in center_lines) >= 2, number
        assert page.points_at(number, center), number


def check_table(page, plate, tank):
    rows = page.table()
    assert len(rows) == len(plate.holes)
    for row, (number, points) in zip(rows, plate.holes):
        opening = tank["openings"][number - 1]
        left, bottom, right, top = bounds(points)
        assert (row["No."], row["Opening"], row["After rolling"]) == (str(number), opening["name"], shape_text(opening))

        # The table has two decimals, and the outline three.
        center = float(row["Center from left"]), float(row["Center from bottom"])
        assert near(center, middle(points), 0.0061), row
        size = [float(side) for side in row["Cut flat, wide × high"].split(" × ")]
        assert near(size, (right - left, top - bottom), 0.0061), row
