# tank-shell

tank-shell is for a workshop that rolls cylindrical tanks from flat steel plates, stacked in rings. You give it a tank's size, its openings and the plate sizes that you stock. It divides the wall into plates, and turns each ring so that the welds miss the openings and each other. It then prints a cutting list, and draws the unrolled wall and each plate, with the holes stretched to come out right after rolling.

## Running it
Save this as tank.json:

```json
{
  "name": "Vat",
  "inside_diameter": 2000,
  "thickness": 2.5,
  "height": 2900,
  "stock": [{"width": 1500, "length": 3000}, {"width": 1000, "length": 2000}],
  "rules": {"opening_clearance": 50, "seam_stagger": 300, "min_plate_length": 300, "min_ring_height": 300, "trim_allowance": 0},
  "openings": [
    {"name": "Valve", "angle": 22.5, "height": 200, "shape": {"round": 60.3}},
    {"name": "Door", "angle": 0, "height": 700, "shape": {"rectangle": [530, 410]}},
    {"name": "Hatch", "angle": 180, "height": 1100, "shape": {"oval": [440, 310]}}
  ]
}
```

Then build the program, and run it:

    stet release -o out/tank-shell
    out/tank-shell tank.json --out drawings

It prints this list, in which R2-P1 is the first plate of the second ring from the bottom:

    Vat: 6291 mm around, 2900 mm high, 6 plates in 2 rings

    Plate  Length  Height  Bottom  Left seam  Stock        Openings
    R1-P1     300    1500       0       1572  1500 x 3000
    R1-P2    2991    1500       0       1872  1500 x 3000  Hatch
    R1-P3    3000    1500       0       4863  1500 x 3000  Valve, Door
    R2-P1    2991    1400    1500        299  1500 x 3000
    R2-P2    3000    1400    1500       3290  1500 x 3000
    R2-P3     300    1400    1500       6290  1500 x 3000

    Stock: 6 of 1500 x 3000

It also saves drawings/wall.svg, drawings/plate-R1-P1.svg and so on. There is a larger tank to try in examples/fermenter.json.

**Each drawing is scaled to its paper.** On the drawing of a plate or a sheet, the lines to cut are in the SVG group `cut`. Their coordinates are millimeters from the bottom left corner, but the group's transform shrinks them and turns y upward. So the group is true size only without its transform.

**A run that saves drawings first removes the earlier ones** from its folder, along with any leftovers.json. It knows them by their names, and leaves other files alone.

The exit code is 1 if no layout is found or its trim allowance doesn't fit the stock, 2 for a mistake in the input, and 3 if the output can't be saved. **A run that exits with 1 leaves the earlier drawings,** so the folder may still hold a whole set for the tank as it was. Its last line says so, whatever the folder holds.

## Describing a tank
Lengths are in millimeters, and none may be over 100 m. Angles run from 0 to 360, counterclockwise seen from above. Thicknesses, angles and openings' sizes may have two decimals, and all other numbers are whole.

- The tank's `name` and any of the `rules` may be left out. The values above are the rules' defaults, and **they come from no welding code.**
- `opening_clearance` is the least distance from a hole's edge to any weld, including the wall's bottom and top edges. `seam_stagger` is the least from a vertical seam to those of the next ring.
- A stock plate's `length` goes around the tank, and it's never turned sideways. A size may be used any number of times.
- An opening's `angle` and `height` are those of its center. Its `shape` is a diameter, or a width and a height, as seen along the pipe. Pipes are level and point at the tank's axis.
- Openings that overlap are still drawn, with a warning on the terminal, at the end of the list, and in a red frame on their plate's drawing. Those with any steel between them get no warning, however little it is.

If no layout is found, each line names openings that are in the way together. With the hatch above at a height of 1400 and a size of `[440, 1100]`, it says:

    tank-shell: no layout was found
      "Door", "Hatch": no place for the horizontal welds, with rings of at least 300 mm and stock up to 1500 mm wide
    tank-shell: nothing was saved, so any drawings in the output folder are from an earlier run

The search finds a place for the horizontal welds, and for each ring's own seams, whenever there is one. But it doesn't try every way to stagger the rings, so on a very crowded wall or with a very wide stagger it can miss a layout. Its message then says "no way found", and the openings that it names may not really have to move.

## Leaving length to trim
Welds shrink, so one plate of each ring can be cut long, fitted last and trimmed. Set `trim_allowance` in the `rules`, in whole millimeters from 0 to 200. The rings, the seams and wall.svg stay the same.

- A ring's closing plate is its shortest, or on a tie the one of those with the highest number. It's cut longer by the allowance, at its right end, and may then need a larger size of stock.
- The list gets a column `Cut length`. `Length` is still the finished length.
- A closing plate's drawing shows it as cut, with both lengths, and a dashed line to trim along at fit-up. That line isn't in the group `cut`. Holes are still measured from the left edge.
- With `cutting`, the plan and the sheets' drawings go by the cut lengths.

If a closing plate would be longer than any stock that's wide enough, nothing is listed or drawn, even if an offcut would hold it:

    tank-shell: the trim_allowance of 30 mm doesn't fit the stock
      R1-P1: it would be cut 3005 mm long, but stock that's wide enough is up to 3000 mm long, which leaves room for an allowance of 25
    tank-shell: nothing was saved, so any drawings in the output folder are from an earlier run

Lower the allowance, or try other stock. The layout is chosen without regard to the allowance, so **other stock may give another layout,** with more room to trim or with less. Longer stock may help, but it can also cause a refusal, and leaving out a size can help too. A diameter of 1900 with an allowance of 50 is drawn from stock 3000 and 4000 long, and refused once 6000 is added, since its ring is then one plate of 5975.

## Sharing sheets, and using offcuts
Each plate takes a stock plate of its own, unless the tank has `cutting`:

```json
"cutting": {"kerf": 2, "offcuts": [{"width": 1000, "length": 1700, "thickness": 2.5}]}
```

`kerf` is the width that a cut eats, from 0 to 50, and is 0 if it's left out. Each offcut is one piece on the rack, and by default there are none. The program then plans how to cut the same plates from less steel, where it can.

- Only offcuts of exactly the tank's `thickness` are used, and the plan is the one that it would get without the others. **An offcut with no `thickness` counts as the tank's,** so give one to any piece that may differ. Stock has none.
- A sheet is a new stock plate or an offcut. Plates are never turned, and each cut runs straight across the piece that it divides.
- The plan takes the least new steel, then the least area of offcuts, then the fewest sheets. With up to 12 plates it's the best there is. With more it may not be, but no plate gets a new sheet to itself if it fits an unused offcut of its thickness or a piece that's kept from another sheet.
- The list and the plates' drawings name each plate's sheet, and the list goes on to give the sheets and the steel that they take.
- sheet-S1.svg and so on show the plates, the pieces to keep and the cuts, with a table of the cuts in their order. A cut is measured from the left or bottom edge of the piece that it divides, and its kerf falls beyond the line.
- A sheet's drawing doesn't show holes. It names its plates that have any, in a red frame, and their holes are on each plate's own drawing.
- A spare piece is kept if it's at least `min_ring_height` wide and `min_plate_length` long.
- leftovers.json is the rack after the job: the unused offcuts of every thickness, and then the kept pieces. Each has its `thickness`, which is the tank's for a kept piece or an offcut that had none. Paste it in as the next tank's `offcuts`, **before the next run into that folder removes it.**

## How sure it is
The search and the planner aren't proved, but **their answers are checked on every run,** by checks that are proved to enforce these rules:
- In a layout, the rings fill the height, and every finished plate fits the stock and is no smaller than the rules allow. Welds keep their distance from holes, and seams from those of the next ring, across 0 degrees too.
- In a cutting plan, each plate is cut once, at full size, from stock or an offcut. No offcut is used twice, and none that's listed with another thickness is used at all. The plan takes no more new steel than a stock plate for each plate would.

**These are proved** of the numbers that the list and the drawings are made from:
- Each ring's finished plates add up exactly to the circumference, and together the plates cover the wall once.
- Every opening is cut once, where the unrolled wall has it, and clear of its plate's edges.
- Just the closing plates are cut long, by the trim allowance, and they still fit their stock. Neither the allowance nor `cutting` moves a weld or a hole.
- A sheet's cuts can be made in their order, and none runs through a plate.
- Leftovers of another thickness keep it, and the rest get the tank's.

It's also proved that a failed search gets at least one reason, and that a run that exits with 1 hasn't begun to save or remove drawings. Nothing is saved until the folder is locked and the drawings found in it are removed.

**These are only tested:**
- Reading the tank's file is tested, as is working out the circumference, the holes' places and stretched shapes, and the overlaps.
- So is all that's printed, drawn or saved. test/roll_up.py rolls up tanks from their drawings and measures them, and test/cut_up.py follows each sheet's cuts. They don't judge colors, or whether lettering overlaps.
- Tests check that layouts and plans are found and are cheap, that the right spare pieces are kept, and that a layout is found without the openings that a refusal names. Only plans of up to 6 plates are compared with trying every cut.
- Tests check that your other files are left alone, and that a crash, a failing disk or two runs at once never mix two sets of drawings.

To check all this, run `stet prove --thorough` and `stet test --thorough --scripts`. `stet prove --list-claims` prints exactly what's proved. slow/trim_largest.py tries the largest tank with an allowance, and is run by hand.
