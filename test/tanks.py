"""The tanks and racks that the scripts try."""
import json
import pathlib
import random


def fermenter():
    return json.loads((pathlib.Path(__file__).parent.parent / "examples" / "fermenter.json").read_text())


def scattered(diameter, height, count):
    rng = random.Random(diameter)
    return {
        "inside_diameter": diameter,
        "thickness": 2.5,
        "height": height,
        "stock": [{"width": 1250, "length": 2500}, {"width": 1500, "length": 3000}, {"width": 2000, "length": 6000}],
        "rules": {"opening_clearance": 60, "seam_stagger": 500},
        "openings": [
            {
                "name": f"N{number} <&>",
                "angle": rng.choice([0, 359.5, 360]) if number % 3 == 0 else rng.randrange(3600) / 10,
                "height": 300 + (height - 600) * number // count,
                "shape": rng.choice([{"round": 60.3}, {"oval": [440, 110]}, {"rectangle": [300, 90]}]),
            }
            for number in range(count)
        ],
    }


def clustered(seed):
    """A tank whose openings, some with long names, come in clusters where they often overlap."""
    rng = random.Random(seed)
    spots = [(rng.choice([0, 120, 240]), rng.choice([700, 2200])) for _ in range(3)]
    return {
        **scattered(1400 + 50 * seed, 3000, 0),
        "openings": [
            {
                "name": f"N{number} " + rng.choice(["<&>", 'da 2", è', "SCARICO PARZIALE DEL MOSTO", "-".join(["lunghissimo"] * 12)]),
                "angle": (angle + rng.randint(-10, 10)) % 360,
                "height": height + rng.randint(-200, 200),
                "shape": rng.choice([{"round": 60.3}, {"oval": [240, 110]}, {"rectangle": [200, 90]}]),
            }
            for number, (angle, height) in enumerate(rng.choices(spots, k=2 + seed))
        ],
    }


def odd(seed):
    """A tank of any proportions, with mixed stock, and rules that may ask for no distance at all.

    Each opening is in a band of its own, with room for a weld between them, so there's a layout.
    """
    rng = random.Random(seed)
    diameter = rng.choice([40, 300, 1000, rng.randrange(40, 9000)])
    band, count = rng.choice([60, 400, rng.randrange(60, 2000)]), rng.randrange(6)

    def shape():
        width, height = (rng.randrange(500, most * 100) / 100 for most in (diameter * 9 // 10, band // 2))
        return rng.choice([{"round": min(width, height)}, {"oval": [width, height]}, {"rectangle": [width, height]}])

    return {
        "name": f"Tino n° {seed}",
        "inside_diameter": diameter,
        "thickness": rng.choice([0.01, 2.5, 12]),
        "height": band * max(count, 1),
        "stock": [{"width": band, "length": 2 * diameter}]
        + [{"width": rng.randrange(band // 2, 3 * band), "length": rng.randrange(20, 5 * diameter)} for _ in range(2)],
        "rules": {
            "opening_clearance": rng.choice([0, 0, 1, min(band, diameter) // 10]),
            "seam_stagger": rng.choice([0, 1, diameter // 10]),
            "min_plate_length": rng.choice([1, diameter // 5]),
            "min_ring_height": rng.choice([1, band // 2]),
        },
        "openings": [
            {
                "name": f"N{number}",
                "angle": rng.choice([0, 0.01, 359.99, 360, rng.randrange(36000) / 100]),
                "height": band * number + band // 2,
                "shape": shape(),
            }
            for number in rng.sample(range(count), count)
        ],
    }


def with_allowance(tank, allowance):
    return {**tank, "rules": {**tank["rules"], "trim_allowance": allowance}}


def random_rack(rng, count, width, length):
    return [{"width": rng.randint(1, width), "length": rng.randint(1, length)} for _ in range(count)]
