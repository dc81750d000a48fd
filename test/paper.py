"""Reads a drawing as a person would: by what's written on the paper, and where."""
import re
import xml.etree.ElementTree as xml
from collections import namedtuple

SVG = "{http://www.w3.org/2000/svg}"
PAPER_ROUNDING = 0.016  # Three roundings to a hundredth of a millimeter.

Text = namedtuple("Text", "x y style words")


def near(found, expected, tolerance=PAPER_ROUNDING):
    return len(found) == len(expected) and all(abs(a - b) <= tolerance for a, b in zip(found, expected))


def numbers(element, names):
    return tuple(float(element.get(name)) for name in names.split())


def points_of(polygon):
    return [tuple(map(float, point.split(","))) for point in polygon.get("points").split()]


def bounds(points):
    """Returns the least x and y, and then the greatest."""
    xs, ys = zip(*points)
    return min(xs), min(ys), max(xs), max(ys)


def middle(points):
    left, bottom, right, top = bounds(points)
    return (left + right) / 2, (bottom + top) / 2


def size_of(opening):
    ((kind, size),) = opening["shape"].items()
    return (kind, size, size) if kind == "round" else (kind, *size)


def shape_text(opening):
    kind, width, height = size_of(opening)
    return f"Ø {width:g}" if kind == "round" else f"{kind} {width:g} × {height:g}"


class Page:
    """Places are in millimeters on paper, and y runs down."""

    def __init__(self, path):
        self.root = xml.parse(path).getroot()
        x, y, self.width, self.height = map(float, self.root.get("viewBox").split())
        self.texts = [
            Text(*numbers(text, "x y"), text.get("class"), text.text)
            for text in self.all("text")
            if text.get("transform") is None
        ]
        self.lines = [(line.get("class"), numbers(line, "x1 y1 x2 y2")) for line in self.all("line")]
        (self.title,) = self.words("title")

        # The scale that's stated only holds if a unit is a millimeter, and nothing may be cut off.
        assert (x, y) == (0, 0)
        assert (self.root.get("width"), self.root.get("height")) == (f"{self.width:g}mm", f"{self.height:g}mm")
        assert all(self.holds(text.x, text.y) for text in self.texts)
        assert all(self.holds(*ends[:2]) and self.holds(*ends[2:]) for _, ends in self.lines)

    def all(self, tag):
        return self.root.findall(SVG + tag)

    def holds(self, x, y):
        return 0 < x < self.width and 0 < y < self.height

    def words(self, style):
        return [text.words for text in self.texts if text.style == style]

    def warning(self, picture_top):
        """Returns any warning, which has to be in a frame of its own, between the notes and the picture."""
        lines = [text for text in self.texts if text.style == "warning"]
        frames = [numbers(rect, "x y width height") for rect in self.all("rect") if rect.get("class") == "warning-frame"]
        assert len(frames) == min(len(lines), 1)
        for left, top, width, height in frames:
            assert self.holds(left + width, top + height) and top + height < picture_top
            assert [text for text in self.texts if top <= text.y <= top + height + 3] == lines
            assert all(left < text.x and text.x + 2 * len(text.words) < left + width for text in lines)
        return " ".join(text.words for text in lines)

    def cut_placing(self, scale):
        """Returns a function that follows a point of the group `cut` through its transform, onto the paper."""
        (group,) = self.all("g")
        parts = re.fullmatch(r"translate\((\S+) (\S+)\) scale\((\S+) (\S+)\)", group.get("transform"))
        x0, y0, across, down = map(float, parts.groups())
        assert near((across, down), (1 / scale, -1 / scale), 1e-8), "to scale, upright and not mirrored"
        return lambda x, y: (x0 + across * x, y0 + down * y)

    def lines_of(self, style):
        return [ends for found, ends in self.lines if found == style]

    def dimension_across(self, left, right, caption=None):
        """Returns what's written over the dimension line between these two places, beside any caption."""
        (words,) = [
            text.words
            for x1, y1, x2, y2 in self.lines_of("")
            if y1 == y2 and near((x1, x2), (left, right))
            if caption is None or any(text.words == caption and text.x > x2 and near([text.y - 1], [y1]) for text in self.texts)
            for text in self.texts
            if text.style == "middle" and left < text.x < right and 0 < y1 - text.y < 2
        ]
        return words

    def dimension_up(self, top, bottom):
        """Returns what's written beside the dimension line between these two places."""
        (words,) = [
            text.words
            for x1, y1, x2, y2 in self.lines_of("")
            if x1 == x2 and near((y1, y2), (top, bottom))
            for text in self.texts
            if text.style == "" and 0 < text.x - x1 < 2 and near([text.y - 1], [(top + bottom) / 2])
        ]
        return words

    def points_at(self, number, place, tolerance=PAPER_ROUNDING):
        """Whether a line leads from the one balloon with this number to this place."""
        (text,) = [text for text in self.texts if text.style == "number" and text.words == str(number)]
        balloons = [numbers(circle, "cx cy") for circle in self.all("circle")]
        return any(
            near(ends[:2], place, tolerance) and ends[2:] in balloons and near(ends[2:], (text.x, text.y), 1)
            for ends in self.lines_of("")
        )

    def table(self):
        """Returns each row's cells, by the heading that they stand under."""
        rows = {}
        for heading in self.texts:
            if heading.style == "heading":
                for cell in self.texts:
                    if cell.x == heading.x and cell.y > heading.y:
                        rows.setdefault(cell.y, {})[heading.words] = cell.words
        return [row for _, row in sorted(rows.items())]
