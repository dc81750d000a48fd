# Notes

## Open questions about the spec
None.

## Rules that must always hold
1. The finished plates of each ring add up exactly to the circumference, in whole millimeters, and the rings add up to the height.
2. No weld comes closer to an opening than the required distance, even across the point where the drawing wraps around.
3. No seam comes closer to a seam of the next ring than the required distance, even across that point.
4. Every plate can be cut from a stock plate, with any trim allowance, and none is smaller than the workshop can roll.
5. Every opening is cut once, in one plate, and after rolling it has the right place and shape.
6. If no layout is found, the openings that are in the search's way are named, and no others.
7. The output folder never mixes the files of two layouts, or of two cutting plans.
8. A cutting plan cuts every plate exactly once, and uses no offcut twice.
9. Following a sheet's drawing gives each of its plates and kept pieces at full size, and no cut runs through one.
10. A cutting plan never changes the wall, and never takes more new steel than the tank does without it.
11. Once trimmed, the plates make the same wall as without the trim allowance, with every hole in the same place.
12. The list and the drawings agree on the length to cut each plate.
13. No plate is cut from steel of another thickness, and a piece keeps its thickness however often the rack is passed on.
14. No sheet's drawing passes over a plate that has holes.
15. Every overlap that the terminal warns of is in the list and on its plate's drawing.

## Other rules
- The diameter is the inside one. The circumference is measured at the middle of the plate, which keeps its length in the rolls.
- The default distances, of 50 mm from a hole's edge and 300 mm between seams, come from no welding code.
- Angles run counterclockwise seen from above, so they grow to the right on the drawings.
- The wall's bottom and top edges are welds, so openings keep clear of them too.
- No gap is left at a weld.
- The search may miss a layout, on a crowded wall with a wide stagger, and it then names openings that needn't move.
- The search doesn't try every way to save steel, and offcuts, sharing a sheet and the trim allowance don't affect its choice.
- A run with no layout, or with a trim allowance that doesn't fit, leaves the folder as it was, with any earlier drawings. Every run that exits with 1, and no other, ends by saying so on standard error, without looking in the folder.
- Of the layouts that it finds, it picks the one with the fewest rings, then the fewest plates, the least stock by area, the fewest plates to cut to length, and the most room around the seams.
- If a tank gets a layout, it still gets one when a size that's shorter than all the others is added to its stock. It may be another layout, with less room for a trim allowance.
- Without `cutting`, each plate is cut from a stock plate of its own, the smallest that it fits at its cut length. Stock isn't turned sideways.
- The circumference is rounded to the nearest millimeter, and angles are shares of that.
- Pipes are level and point at the tank's axis. A hole is sized to fit on the inside face, where a square cut is tightest, with nothing added for play or for the cutter's width.
- Distances are measured to the rectangle around the stretched hole, rounded outward to whole millimeters. Exactly the required distance is allowed.
- Thicknesses, angles and openings' sizes may have two decimals, and all other numbers are whole. No length may be over 100 m.
- A file is refused if it has an unknown field, no stock, two openings with one name, or an opening as wide as the tank.
- Openings that overlap don't change the exit code. The list then ends with a blank line, and a line for each pair in the terminal's order, such as `Warning: "Door" and "Probe" overlap`. A plate's drawing names each of its openings that's in a pair.
- Each named group of openings blocks the layout by itself, and needs all its members to. Without all the named openings, a layout is found. Moving just one may bring out another conflict of the rest.
- The horizontal welds are only blamed if they have no place even with the seams left aside. If each kind of weld has a place but not together, the reason says so.
- If the stock and the rules leave no layout even with no openings, it says so, and only names openings that are too near the bottom or top edge.
- If saving fails, the folder may hold part of one run's files, and then it has no wall.svg.
- Drawings show the outside face. A plate's drawing is scaled to A4, but the coordinates in its group `cut` are true millimeters. The paper grows if its warning or its table doesn't fit.
- Rings are numbered from the bottom, and plates from the first seam at or after 0 degrees.

### With a `trim_allowance`
- A ring's closing plate is its shortest, or on a tie the one of those with the highest number. It's cut longer by the whole allowance, at its right end, even if it then needs a larger size of stock.
- `min_plate_length` and the distance from a hole to its plate's edges go by the finished length.
- The line to trim along is never in the group `cut`, and only the closing plate's own drawing shows it.
- If a closing plate fits no stock, the tank is refused with exit code 1, and each such plate is named with the allowance that it has room for. Its ring doesn't get a smaller allowance, another plate or a long offcut instead.

### With `cutting`
- Plates are at least the kerf apart, and may touch the sheet's edges.
- A cut may shave off less than the kerf, with the blade hanging over the piece's edge. So a plate of 2999 comes from a sheet of 3000 with a kerf of 2.
- A sheet's plates are arranged and cut to favor its largest kept pieces, even if that takes more cuts. That never changes which sheets are taken, and it isn't always the best that could be done.
- Ties between plans go the same way on every run. Planning 500 plates adds a few seconds at most.
- A spare piece is measured after the kerf. An unused offcut stays on the rack whatever its size.
- Sheets are numbered in the order of their first plates. `Stock:` counts only new sheets, by size in order of first use. `Steel:` gives the areas of whole sheets and of the finished wall, with no holes taken out, to two decimals with halves rounded up.
- A cut is measured from the left or bottom edge of the piece that it divides, and its kerf falls on the far side.
- A sheet's drawing is on A4, but grows if its plates would be too small to label, or its warning, its dimensions or its table don't fit.
- A sheet's drawing says that there's nothing to cut only if it has no cuts and its plate has no holes.
- leftovers.json lists the unused offcuts in their order, whatever their thickness, and then the kept pieces, sheet by sheet. It writes each thickness with two decimals.
- An offcut's `thickness` has the same limits as the tank's, and is compared by value, so 4.0 is 4 and 3.99 isn't.
- Every run that saves drawings removes earlier sheets' drawings and leftovers.json, even without `cutting`.
- `null` is refused as a bad value, for `cutting` or an offcut's `thickness`.
