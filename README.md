# tank-shell

Unrolls a cylindrical tank's wall into rings of plates, and turns each ring so that welds miss the pipe openings and each other. It prints a cutting list, and saves an SVG of the unrolled wall and one of each plate, with holes stretched to come out right after rolling.

Build it with `stet release -o out/tank-shell`, and then run:

    out/tank-shell examples/fermenter.json --out drawings

That writes drawings/wall.svg, drawings/plate-R1-P1.svg and so on, and **removes any earlier drawings with such names**. The exit code is 1 if no layout is found, 2 for a mistake in the input, and 3 if the output can't be saved.

## Describing a tank
Lengths are in millimeters. Angles run from 0 to 360, counterclockwise seen from above.

```json
{
  "name": "Vat",
  "inside_diameter": 2000,
  "thickness": 2.5,
  "height": 2900,
  "stock": [{"width": 1500, "length": 3000}, {"width": 1000, "length": 2000}],
  "rules": {"opening_clearance": 50, "seam_stagger": 300, "min_plate_length": 300, "min_ring_height": 300},
  "openings": [
    {"name": "Valve", "angle": 22.5, "height": 200, "shape": {"round": 60.3}},
    {"name": "Door", "angle": 0, "height": 700, "shape": {"rectangle": [530, 410]}},
    {"name": "Hatch", "angle": 180, "height": 1100, "shape": {"oval": [440, 310]}}
  ]
}
```

- The tank's `name` and any of the `rules` may be left out. The values above are the rules' defaults.
- A stock plate's `length` goes around the tank. A size may be used any number of times.
- An opening's `angle` and `height` are those of its center. Its `shape` is a diameter, or a width and a height, as seen along the pipe.
- `opening_clearance` is from any weld to a hole's edge, and `seam_stagger` is from a vertical seam to those of the next ring.

If no layout is found, each line names openings that are in the way together. With the hatch above at a height of 1400 and a size of `[440, 1100]`, it says:

    tank-shell: no layout was found
      "Door", "Hatch": no place for the horizontal welds, with rings of at least 300 mm and stock up to 1500 mm wide

The search finds a place for the horizontal welds, and for each ring's own seams, whenever there is one. But it doesn't try every way to stagger the rings, so on a very crowded wall or with a very wide stagger it can miss a layout. Its message then says "no way found".

## How sure it is
**Proved:** the plates of each ring add up exactly to the circumference, and each fits the stock size that's listed for it. No file is removed from the output folder unless its name passes the test for a drawing's name.

**Checked on every run, by a check that's proved.** The search itself isn't proved, but nothing is listed or drawn unless:
- the rings fill the height, with no gap or overlap, and no plate is smaller than the rules allow
- every weld keeps its distance from the rectangle around every hole, across 0 degrees too
- every seam keeps its distance from the seams of the next ring, across 0 degrees too.

**Only tested:** working out the circumference, the stretched holes and the rectangles around them; putting each hole on its plate; the list and the drawings; that the search finds a layout, and a cheap one; which openings are named; and that the folder never mixes two layouts, whatever fails. test/roll_up.py reads the plate drawings back, rolls them into a tank and measures it.
