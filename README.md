# tank-shell

Unrolls a cylindrical tank's wall into rings of plates, and turns each ring so that welds miss the pipe openings and each other. It prints a cutting list, and saves an SVG of the unrolled wall and one of each plate, with holes stretched to come out right after rolling. It can also leave extra length on each ring's closing plate, plan how to cut several plates from one sheet, and use up offcuts.

Build it with `stet release -o out/tank-shell`, and then run:

    out/tank-shell examples/fermenter.json --out drawings

That writes drawings/wall.svg, drawings/plate-R1-P1.svg and so on, and **removes any earlier drawings with such names**, along with those of an earlier cutting plan and its leftovers.json. The exit code is 1 if no layout is found or its trim allowance doesn't fit the stock, 2 for a mistake in the input, and 3 if the output can't be saved. **A run that exits with 1 leaves the earlier drawings,** so the folder may still hold a whole set for the tank as it was. Its last line says so, whatever the folder holds.

## Describing a tank
Lengths are in millimeters. Angles run from 0 to 360, counterclockwise seen from above.

```json
{
  "name": "Vat",
  "inside_diameter": 2000,
  "thickness": 2.5,
  "height": 2900,
  "stock": [{"width": 1500, "length": 3000}, {"width": 1000, "length": 2000}],
  "rules": {"opening_clearance": 50, "seam_stagger": 300, "min_plate_length": 300, "min_ring_height": 300, "trim_allowance": 0},
  "openings": [
    {"name": "Valve", "angle": 22.5, "height": 200, "shape": {"round": 60.3}},
    {"name": "Door", "angle": 0, "height": 700, "shape": {"rectangle": [530, 410]}},
    {"name": "Hatch", "angle": 180, "height": 1100, "shape": {"oval": [440, 310]}}
  ]
}
```

- The tank's `name` and any of the `rules` may be left out. The values above are the rules' defaults.
- A stock plate's `length` goes around the tank. A size may be used any number of times.
- An opening's `angle` and `height` are those of its center. Its `shape` is a diameter, or a width and a height, as seen along the pipe.
- `opening_clearance` is from any weld to a hole's edge, and `seam_stagger` is from a vertical seam to those of the next ring.
- Openings that overlap are still drawn, with a warning on the terminal, at the end of the list, and in a red frame on their plate's drawing. Those with any steel between them get none, however little it is.

If no layout is found, each line names openings that are in the way together. With the hatch above at a height of 1400 and a size of `[440, 1100]`, it says:

    tank-shell: no layout was found
      "Door", "Hatch": no place for the horizontal welds, with rings of at least 300 mm and stock up to 1500 mm wide
    tank-shell: nothing was saved, so any drawings in the output folder are from an earlier run

The search finds a place for the horizontal welds, and for each ring's own seams, whenever there is one. But it doesn't try every way to stagger the rings, so on a very crowded wall or with a very wide stagger it can miss a layout. Its message then says "no way found", and the openings that it names may not really have to move.

## Leaving length to trim
Welds shrink, so one plate of each ring can be cut long, fitted last and trimmed. Set `trim_allowance` in the `rules`, in whole millimeters from 0 to 200. The rings, the seams and wall.svg stay the same.

- A ring's closing plate is its shortest, or on a tie the one of those with the highest number. It's cut longer by the allowance, at its right end, and may then need a larger size of stock.
- The list gets a column `Cut length`. `Length` is still the finished length.
- A closing plate's drawing shows it as cut, with both lengths, and a dashed line to trim along at fit-up. That line isn't in the group `cut`. Holes are still measured from the left edge.
- With `cutting`, the plan and the sheets' drawings go by the cut lengths.

If a closing plate would be longer than any stock that's wide enough, nothing is listed or drawn, even if an offcut would hold it:

    tank-shell: the trim_allowance of 30 mm doesn't fit the stock
      R1-P1: it would be cut 3005 mm long, but stock that's wide enough is up to 3000 mm long, which leaves room for an allowance of 25
    tank-shell: nothing was saved, so any drawings in the output folder are from an earlier run

Lower the allowance, or try other stock. The layout is chosen without regard to the allowance, so **other stock may give another layout,** with more room to trim or with less. Longer stock may help, but it can also cause a refusal, and leaving out a size can help too. A diameter of 1900 with an allowance of 50 is drawn from stock 3000 and 4000 long, and refused once 6000 is added, since its ring is then one plate of 5975.

## Sharing sheets, and using offcuts
Each plate takes a stock plate of its own, unless the tank has `cutting`:

```json
"cutting": {"kerf": 2, "offcuts": [{"width": 1000, "length": 1700, "thickness": 2.5}]}
```

`kerf` is the width that a cut eats, from 0 to 50, and is 0 if it's left out. Each offcut is one piece on the rack, and by default there are none. The rings, seams and plates stay the same, and a cutting plan is added.

- Only offcuts of exactly the tank's `thickness` are used, and the plan is the one that it would get without the others. **An offcut with no `thickness` counts as the tank's,** so give one to any piece that may differ. Stock has none.
- A sheet is a new stock plate or an offcut. Plates are never turned, and each cut runs straight across the piece that it divides.
- The plan takes the least new steel, then the least area of offcuts, then the fewest sheets. With up to 12 plates it's the best there is. With more it may not be, but no plate gets a new sheet to itself if it fits an unused offcut of its thickness or a piece that's kept from another sheet.
- The list and the plates' drawings name each plate's sheet, and the list goes on to give the sheets and the steel that they take.
- sheet-S1.svg and so on show the plates, the pieces to keep and the cuts, with a table of the cuts in their order. The coordinates in the group `cut` are true millimeters from the sheet's bottom left corner. Its lines are on the edge of the part to their left or below, and the kerf falls on the other side.
- A sheet's drawing doesn't show holes. It names its plates that have any, in a red frame, and their holes are on each plate's own drawing.
- A spare piece is kept if it's at least `min_ring_height` wide and `min_plate_length` long.
- leftovers.json is the rack after the job: the unused offcuts of every thickness, and then the kept pieces. Each has its `thickness`, which is the tank's for a kept piece or an offcut that had none. Paste it in as the next tank's `offcuts`, **before the next run into that folder removes it.**

## How sure it is
The proofs about plates and sheets cover their numbers. Working out the circumference and each hole's place and stretched shape comes before that, and writing the list and the drawings comes after. Both are only tested.

**Checked on every run, by a check that's proved.** The search itself isn't proved. But its layout is listed and drawn only if it follows these rules, and the check refuses none that does:
- the rings fill the height, with no gap or overlap, and every finished plate fits the stock and is no smaller than the rules allow
- every weld keeps its distance from the rectangle around every hole, across 0 degrees too
- every seam keeps its distance from the seams of the next ring, across 0 degrees too.

**Proved,** of the plates that the list and the drawings are made from:
- Each has the ring, number, place and finished size that the layout gives it, and fits its stock size at its cut length. Each ring's finished plates add up exactly to the circumference, and the finished plates cover every place on the wall once.
- Each ring's closing plate is longer to cut by the trim allowance, and no other plate is. So a ring's cut lengths add up to the circumference and one allowance.
- Every opening in the tank is cut exactly once, in one plate, at the place that its hole has on the unrolled wall.
- The rectangle around a hole holds every point of the outline that's cut. So each of those points keeps the required distance from its finished plate's edges, to a millionth of a millimeter.

**Proved,** of the trim allowance: it doesn't change the wall's size, its holes, its rings or its seams, or whether the search finds a layout. The layout is then checked against the stock, and fails exactly when some plate's cut length fits no stock size. That the command then stops, and what it says, are only tested.

**Proved,** when no layout is found: at least one reason is given. An opening that's blamed on the bottom or top edge is too near one of them. Any other group of openings that's named stops the search by itself, and no longer does if any one of them is left out. That's about what this search finds, and not about whether a layout exists.

**Checked on every run with `cutting`, by a check that's proved.** The planning itself isn't proved. But its plan is listed and drawn only if it follows these rules, and the check refuses none that does:
- each of the layout's plates is cut exactly once, at its own height and cut length, and isn't turned
- every sheet is a size in stock or an offcut on the rack, and is cut with the tank's kerf. No offcut is used twice, and none that's listed with another thickness than the tank's is used at all
- the plan takes no more new steel, by area, than cutting each plate from a stock plate of its own.

**Proved,** of each sheet: its cuts can be made in their order, each straight across a piece that's there by then. They leave its plates and spare pieces inside the sheet and at least the kerf apart, and no cut runs through one. Picking out the spare pieces to keep is only tested.

**Proved,** of the rack after the job: its pieces of other thicknesses are just those that were listed, unchanged and in their order, and every other piece is marked with the tank's thickness. Writing it to leftovers.json and reading it back are only tested.

**Proved:** the wall that's given to the search is the same with `cutting` as without it.

**Proved,** of the output folder: nothing is saved until the folder has been locked and every earlier drawing found in it has been removed. Drawings are known by their names, and leftovers.json counts as one. Only the step that saves the drawings can change any file. That it leaves your other files in the folder alone is only tested.

**Proved,** of a run that exits with 1: it hasn't begun to save or remove drawings, and it has printed the notice that nothing was saved. The notice's wording, that nothing follows it, and that a refusal exits with 1 are only tested.

**Only tested:**
- reading the tank's file, the circumference, the holes' places and shapes, and finding the overlaps
- that each overlap that the terminal warns of is in the list and on its plate's drawing
- all that's written and drawn. test/roll_up.py reads the plate drawings back, rolls them into a tank and measures it. It then checks their notes, tables, dimensions and scale, and wall.svg and the list, against those plates. It doesn't judge colors, or whether lettering overlaps
- that the list and the drawings agree on each length to cut. test/roll_up.py also trims the closing plates as their drawings say, and compares the plates, the holes and wall.svg with a run that has no allowance. slow/trim_largest.py does so for the largest tank
- that the search finds a layout, and a cheap one
- all that's written and drawn for a cutting plan. test/cut_up.py follows each sheet's table of cuts, and checks the picture, the list and leftovers.json against the pieces that it gets, the plates that are said to have holes against their own drawings, and the wall against a run without `cutting`
- that offcuts of other thicknesses don't affect the plan. test/cut_up.py passes one rack among tanks of several thicknesses, and compares each with a run that lists only its own
- that a plan is found, and is the best. Plans of up to 6 plates are compared with a slow model that tries every cut, and those of 12 only with the quick plan that's used for more
- that no plate has a new sheet to itself needlessly, and, on a few examples, that spare steel is left in few, large pieces
- that a layout is found without the named openings, and the wording and choice of each reason
- which names count as drawings, and that the folder never mixes two layouts or plans through a crash, a failing disk or two runs at once.
