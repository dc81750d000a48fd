# Notes

## Open questions about the spec
- **Which diameter is given?** It's taken as the inside one, and the plate's thickness has to be given too. The circumference is measured at the middle of the plate, which keeps its length in the rolls.
- **How large are the required distances?** The spec gives none, so the tank's file may. Otherwise they're 50 mm from a hole's edge and 300 mm between seams. These come from no welding code.
- **Which way do angles run?** Counterclockwise, seen from above. The drawings show the outside face, so angles grow to the right.
- **Are the wall's bottom and top edges welds?** They're taken to be, so openings have to keep clear of them too.
- **Is there a gap at a weld?** None is left, since the plates have to add up exactly.
- **May the search miss a layout?** It can, on a crowded wall with a wide stagger, and it then names openings that needn't move. A search that misses nothing could take far longer.
- **How much does steel matter?** The search doesn't try every way to save it. The example takes 40.5 m², though 37.75 m² would do with as many rings and plates, if the bottom ring were 1250 mm high.
- **Should a failed run remove the earlier drawings?** If no layout is found, the folder is left as it was. So after a change that leaves no layout, it still holds a whole set for the tank as it was.
- **How near may two openings be?** Only an overlap gets a warning, so two holes with a sliver of steel between them get none.

## Rules that must always hold
1. The plates of each ring add up exactly to the circumference, in whole millimeters, and the rings add up to the height.
2. No weld comes closer to an opening than the required distance, even across the point where the drawing wraps around.
3. No seam comes closer to a seam of the next ring than the required distance, even across that point.
4. Every plate can be cut from a stock plate, and none is smaller than the workshop can roll.
5. Every opening is cut once, in one plate, and after rolling it has the right place and shape.
6. If no layout is found, the openings that are in the way are named, and no others.
7. The output folder never mixes the drawings of two layouts.

## Other rules
- Of the layouts that it finds, it picks the one with the fewest rings, then the fewest plates, the least stock by area, the fewest plates to cut to length, and the most room around the seams.
- If a tank gets a layout, it still gets one when a size that's shorter than all the others is added to its stock.
- Each plate is cut from a stock plate of its own, the smallest that it fits. Offcuts aren't reused, and stock isn't turned sideways.
- The circumference is rounded to the nearest millimeter, and angles are shares of that.
- Pipes are level and point at the tank's axis. A hole is sized to fit on the inside face, where a square cut is tightest, with nothing added for play or for the cutter's width.
- Distances are measured to the rectangle around the stretched hole, rounded outward to whole millimeters. Exactly the required distance is allowed.
- Thicknesses, angles and openings' sizes may have two decimals, and all other numbers are whole. No length may be over 100 m.
- A file is refused if it has an unknown field, no stock, two openings with one name, or an opening as wide as the tank.
- Openings that overlap get a warning, and are still drawn.
- Each named group of openings blocks the layout by itself, and needs all its members to. Without all the named openings, a layout is found. Moving just one may bring out another conflict of the rest.
- The horizontal welds are only blamed if they have no place even with the seams left aside. If each kind of weld has a place but not together, the reason says so.
- If the stock and the rules leave no layout even with no openings, it says so, and only names openings that are too near the bottom or top edge.
- If saving fails, the folder may hold part of one layout's drawings, and then it has no wall.svg.
- Drawings show the outside face. A plate's drawing is scaled to A4, but the coordinates in its group `cut` are true millimeters. A sheet grows if its table doesn't fit.
- Rings are numbered from the bottom, and plates from the first seam at or after 0 degrees.
