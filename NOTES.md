# Notes

## Open questions about the spec
None.

## Rules that must always hold
1. The finished plates of each ring add up exactly to the circumference, in whole millimeters, and the rings add up to the height.
2. No weld comes closer to an opening than the required distance, and no seam to a seam of the next ring, even across the point where the drawing wraps around.
3. Every plate can be cut from a stock plate, with any trim allowance, and none is smaller than the workshop can roll.
4. Every opening is cut once, in one plate, and after rolling it has the right place and shape.
5. If no layout is found, the openings that are in the search's way are named, and no others.
6. The output folder never mixes the files of two layouts, or of two cutting plans.
7. Neither a cutting plan nor a trim allowance changes the finished wall, or the place of any hole.
8. A cutting plan cuts every plate exactly once, uses no offcut twice, and never takes more new steel than the tank does without it.
9. Following a sheet's drawing gives each of its plates and kept pieces at full size, and no cut runs through one.
10. The list and the drawings agree on the length to cut each plate.
11. No plate is cut from steel of another thickness, and a piece keeps its thickness however often the rack is passed on.
12. No sheet's drawing passes over a plate that has holes.
13. Every overlap that the terminal warns of is in the list and on its plate's drawing.

## Other rules

### The tank and its wall
- A file is refused if it has an unknown field, no stock, two openings with one name, an opening as wide as the tank, or `null` for `cutting` or an offcut's `thickness`.
- The circumference is measured at the middle of the plate, which keeps its length in the rolls. It's rounded to the nearest millimeter, and angles are shares of that. No gap is left at a weld.
- A hole is sized to fit on the inside face, where a square cut is tightest, with nothing added for play or for the cutter's width.
- Distances are measured to the rectangle around the stretched hole, rounded outward to whole millimeters. Exactly the required distance is allowed.
- `min_plate_length` and the distance from a hole to its plate's edges go by the finished length.

### The layout
- Of the layouts that it finds, the search picks the one with the fewest rings, then the fewest plates, the least stock by area, the fewest plates to cut to length, and the most room around the seams. It doesn't try every way to save steel.
- If a tank gets a layout, it still gets one when a size that's shorter than all the others is added to its stock.
- A ring's plates are numbered from the first seam at or after 0 degrees.
- Without `cutting`, a plate's stock is the smallest that it fits at its cut length.

### Refusals and warnings
- Each named group of openings blocks the layout by itself, and needs all its members to. Without all the named openings, a layout is found. Moving just one may bring out another conflict of the rest.
- The horizontal welds are only blamed if they have no place even with the seams left aside. If each kind of weld has a place but not together, the reason says so.
- If the stock and the rules leave no layout even with no openings, it says so, and only names openings that are too near the bottom or top edge.
- An allowance that doesn't fit gets a line for every closing plate that's too long.
- The line about earlier drawings goes to standard error, and only with exit code 1.
- Openings that overlap don't change the exit code. The list's warnings follow a blank line, one for each pair in the terminal's order, such as `Warning: "Door" and "Probe" overlap`.

### The cutting plan
- Plates are at least the kerf apart, and may touch the sheet's edges. A cut may shave off less than the kerf, with the blade hanging over the edge, so a plate of 2999 comes from a sheet of 3000 with a kerf of 2.
- A sheet's plates are arranged and cut to favor its largest kept pieces, even if that takes more cuts. That never changes which sheets are taken, and it isn't always the best that could be done.
- Ties between plans go the same way on every run. Planning 500 plates adds a few seconds at most.
- An offcut's `thickness` has the same limits as the tank's, and is compared by value, so 4.0 is 4 and 3.99 isn't.
- A spare piece is measured after the kerf. An unused offcut stays on the rack whatever its size.
- Sheets are numbered in the order of their first plates. `Stock:` counts only new sheets, by size in order of first use. `Steel:` gives the areas of whole sheets and of the finished wall, with no holes taken out, to two decimals with halves rounded up.

### The saved files
- Drawings show the outside face, so angles grow to the right.
- The drawing of a plate or a sheet is on A4, and the paper grows if its warning or its table doesn't fit. A sheet's also grows for its dimensions, or if its plates would be too small to label.
- Only a closing plate's own drawing shows the line to trim along.
- A sheet's drawing says that there's nothing to cut only if it has no cuts and its plate has no holes.
- In leftovers.json, the unused offcuts keep their order, the kept pieces go sheet by sheet, and each thickness has two decimals.
- If saving fails, the folder may hold part of one run's files, and then it has no wall.svg.
