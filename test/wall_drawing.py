"""Checks that the drawing of the wall shows the plates and holes that the plate drawings give."""
import math
import re

from paper import PAPER_ROUNDING, SVG, Page, middle, near, numbers, points_of, shape_text, size_of


def corners(rectangle):
    x, y, width, height = numbers(rectangle, "x y width height")
    return x, y, x + width, y + height


def flatten(points):
    return [number for point in points for number in point]


def assert_same(found, expected, tolerance=PAPER_ROUNDING):
    """Asserts that the shapes that are drawn are the expected ones, in any order."""
    unmatched = list(found)
    for shape in expected:
        match = next((other for other in unmatched if near(other, shape, tolerance)), None)
        assert match is not None, f"nothing is drawn at {shape[:4]}"
        unmatched.remove(match)
    assert not unmatched, f"something else is drawn at {unmatched[0][:4]}"


def counts(plates):
    rings = len({plate.bottom for plate in plates})
    return f"{len(plates):,} plate{'s' * (len(plates) != 1)} in {rings:,} ring{'s' * (rings != 1)}"


class WallPage(Page):
    def __init__(self, path, tank, around, plates):
        super().__init__(path)
        self.tank, self.around, self.plates = tank, around, plates
        self.rings = sorted({(plate.bottom, plate.bottom + plate.height) for plate in plates})
        self.scale = int(re.search(r"scale 1:(\d+)\.$", self.words("note")[0])[1])
        self.face = corners(self.root.find(f"{SVG}clipPath[@id='wall']/{SVG}rect"))
        assert near(self.face, self.area(0, 0, around, tank["height"]))

    def on_paper(self, x, y):
        return self.face[0] + x / self.scale, self.face[1] + (self.tank["height"] - y) / self.scale

    def area(self, left, bottom, right, top):
        return self.on_paper(left, top) + self.on_paper(right, bottom)

    def pieces(self, plate):
        """Returns where a plate shows, which is in two places if it runs across 0 degrees."""
        sides = [(max(x, 0), min(x + plate.length, self.around)) for x in (plate.start, plate.start - self.around)]
        return [self.area(left, plate.bottom, right, plate.bottom + plate.height) for left, right in sides if left < right]

    def check_notes(self):
        tank, rules = self.tank, self.tank["rules"]
        assert self.title == f"Unrolled wall · {tank.get('name', 'Tank')}"
        sizes, sides, distances = self.words("note")
        assert sizes.startswith(
            f"Inside diameter {tank['inside_diameter']}, height {tank['height']}, "
            f"thickness {tank['thickness']:g}, {counts(self.plates)}. "
        )
        assert sides.startswith("This is the OUTSIDE face. Angles run counterclockwise seen from above. ")
        assert distances.startswith(f"Welds (red) keep {rules['opening_clearance']} from the openings")
        assert f"seams keep {rules['seam_stagger']} from" in distances

    def check_plates(self):
        steel = [corners(rect) for rect in self.all("rect") if rect.get("class").endswith("steel")]
        assert_same(steel, [piece for plate in self.plates for piece in self.pieces(plate)])

        labels = {}
        for text in self.all("text"):
            if place := re.match(r"translate\((\S+) (\S+)\)", text.get("transform", "")):
                labels.setdefault(text.text, []).append((float(place[1]), float(place[2])))
        for plate in self.plates:
            for x, y in labels.pop(f"{plate.label} · {plate.length}"):
                assert any(left < x < right and top < y < bottom for left, top, right, bottom in self.pieces(plate))
        assert not labels

    def check_welds(self):
        welds = [self.area(0, y, self.around, y) for y in [0] + [top for _, top in self.rings]]
        for plate in self.plates:
            for x in [0, self.around] if plate.start == 0 else [plate.start]:
                welds.append(self.area(x, plate.bottom, x, plate.bottom + plate.height))
        assert_same(self.lines_of("weld"), welds)

    def check_scales(self):
        left, top, right, _ = self.face
        assert self.dimension_across(left, right) == str(self.around)
        for low, high in self.rings:
            assert self.dimension_up(self.on_paper(0, high)[1], self.on_paper(0, low)[1]) == str(high - low)

        heights = [text for text in self.texts if text.style == "end"]
        assert [int(text.words) for text in heights] == [0] + [high for _, high in self.rings]
        assert all(near([text.y - 1], [self.on_paper(0, int(text.words))[1]]) for text in heights)

        angles = {int(text.words[:-1]): text.x for text in self.texts if text.style == "middle" and text.y < top}
        assert {0, 180, 360} <= set(angles)
        assert all(near([x], [self.on_paper(self.around * angle / 360, 0)[0]]) for angle, x in angles.items())

    def zone(self, opening):
        """Returns the rectangle around an opening that welds have to keep out of."""
        _, width, height = size_of(opening)
        x, y = self.around * round(100 * opening["angle"]) / 36000, opening["height"]
        reach = self.around * math.asin(width / self.tank["inside_diameter"]) / math.tau
        clearance = self.tank["rules"]["opening_clearance"]
        low = [math.floor(side) - clearance for side in (x - reach, y - height / 2)]
        return low + [math.ceil(side) + clearance for side in (x + reach, y + height / 2)]

    def check_holes(self):
        (group,) = self.all("g")
        assert group.attrib == {"clip-path": "url(#wall)"}
        outlines, zones = [], []
        for plate in self.plates:
            for number, points in plate.holes:
                opening = self.tank["openings"][number - 1]
                center = self.around * opening["angle"] / 360
                left, bottom, right, top = self.zone(opening)
                start = plate.start + self.around * round((center - plate.start - middle(points)[0]) / self.around)
                for shift in [-self.around, 0, self.around]:
                    if right + shift > 0 and left + shift < self.around:
                        outlines.append(flatten(self.on_paper(start + shift + x, plate.bottom + y) for x, y in points))
                        zones.append(self.area(left + shift, bottom, right + shift, top))

                # A balloon points at the middle of the rectangle, which is rounded to millimeters.
                place = self.on_paper(center, opening["height"])
                assert self.points_at(number, place, 0.5 / self.scale + PAPER_ROUNDING), number

        assert len(self.words("number")) == len(self.tank["openings"])
        assert_same([flatten(points_of(hole)) for hole in group.findall(f"{SVG}polygon")], outlines)
        assert_same([corners(zone) for zone in group.findall(f"{SVG}rect")], zones)

    def check_table(self):
        plate_of = {number: plate.label for plate in self.plates for number, _ in plate.holes}
        assert self.table() == [
            {
                "No.": str(number),
                "Opening": opening["name"],
                "Angle": f"{opening['angle']:g}°",
                "Height": str(opening["height"]),
                "Size": shape_text(opening),
                "Plate": plate_of[number],
            }
            for number, opening in enumerate(self.tank["openings"], 1)
        ]


def check_wall(path, tank, around, plates):
    page = WallPage(path, tank, around, plates)
    page.check_notes()
    page.check_plates()
    page.check_welds()
    page.check_scales()
    page.check_holes()
    page.check_table()
