# tank-shell

Unrolls a cylindrical tank's wall into rings of plates, and turns each ring so that welds miss the pipe openings and each other. It prints a cutting list, and saves an SVG of the unrolled wall and one of each plate, with holes stretched to come out right after rolling.

Build it with `stet release -o out/tank-shell`, and then run:

    out/tank-shell examples/fermenter.json --out drawings

That writes drawings/wall.svg, drawings/plate-R1-P1.svg and so on, and **removes any earlier drawings with such names**. The exit code is 1 if no layout is found, 2 for a mistake in the input, and 3 if the output can't be saved. **A run with no layout leaves the earlier drawings,** so the folder may still hold a whole set for the tank as it was.

## Describing a tank
Lengths are in millimeters. Angles run from 0 to 360, counterclockwise seen from above.

```json
{
  "name": "Vat",
  "inside_diameter": 2000,
  "thickness": 2.5,
  "height": 2900,
  "stock": [{"width": 1500, "length": 3000}, {"width": 1000, "length": 2000}],
  "rules": {"opening_clearance": 50, "seam_stagger": 300, "min_plate_length": 300, "min_ring_height": 300},
  "openings": [
    {"name": "Valve", "angle": 22.5, "height": 200, "shape": {"round": 60.3}},
    {"name": "Door", "angle": 0, "height": 700, "shape": {"rectangle": [530, 410]}},
    {"name": "Hatch", "angle": 180, "height": 1100, "shape": {"oval": [440, 310]}}
  ]
}
```

- The tank's `name` and any of the `rules` may be left out. The values above are the rules' defaults.
- A stock plate's `length` goes around the tank. A size may be used any number of times.
- An opening's `angle` and `height` are those of its center. Its `shape` is a diameter, or a width and a height, as seen along the pipe.
- `opening_clearance` is from any weld to a hole's edge, and `seam_stagger` is from a vertical seam to those of the next ring.
- Openings get a warning only if they overlap, however little steel is left between them.

If no layout is found, each line names openings that are in the way together. With the hatch above at a height of 1400 and a size of `[440, 1100]`, it says:

    tank-shell: no layout was found
      "Door", "Hatch": no place for the horizontal welds, with rings of at least 300 mm and stock up to 1500 mm wide

The search finds a place for the horizontal welds, and for each ring's own seams, whenever there is one. But it doesn't try every way to stagger the rings, so on a very crowded wall or with a very wide stagger it can miss a layout. Its message then says "no way found", and the openings that it names may not really have to move.

## How sure it is
**Checked on every run, by a check that's proved.** The search itself isn't proved. But its layout is listed and drawn only if it follows these rules, and the check refuses none that does:
- the rings fill the height, with no gap or overlap, and every plate fits the stock and is no smaller than the rules allow
- every weld keeps its distance from the rectangle around every hole, across 0 degrees too
- every seam keeps its distance from the seams of the next ring, across 0 degrees too.

**Proved,** of the plates that the list and the drawings are made from:
- Each has the ring, number, place and size that the layout gives it, and fits its stock size. Each ring's plates add up exactly to the circumference, and together the plates cover every place on the wall once.
- Every opening in the tank is cut exactly once, in one plate, at the place that its hole has on the unrolled wall.
- The rectangle around a hole holds every point of the outline that's cut. So each of those points keeps the required distance from its plate's edges, to a millionth of a millimeter.

These proofs stop at the numbers. Working out the circumference and each hole's place and stretched shape comes before them, and writing the list and the drawings comes after. Both are only tested.

**Proved,** when no layout is found: at least one reason is given. An opening that's blamed on the bottom or top edge is too near one of them. Any other group that's named stops the search by itself, and doesn't if any one member is left out. That's about what this search finds, and not about whether a layout exists.

**Proved,** of the output folder: no drawing is saved until the folder has been locked and every drawing that was listed in it has been removed. No file is removed unless its name passes the test for a drawing's name. No other code saves or removes a file.

**Only tested:**
- reading the tank's file, the circumference, the holes' places and shapes, and the warning about overlaps
- all that's written and drawn. test/roll_up.py reads the plate drawings back, rolls them into a tank and measures it. It then checks their notes, tables, dimensions and scale, and wall.svg and the list, against those plates. It doesn't judge colors, or whether lettering overlaps
- that the search finds a layout, and a cheap one
- that a layout is found without the named openings, and the wording and choice of each reason
- which names count as drawings, and that the folder never mixes two layouts through a crash, a failing disk or two runs at once.
