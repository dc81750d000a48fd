# Notes

## Open questions about the spec
- **Which diameter is given?** It's taken as the inside one, and the plate's thickness has to be given too. The circumference is measured at the middle of the plate, which keeps its length in the rolls.
- **How large are the required distances?** The spec gives none, so the tank's file may. Otherwise they're 50 mm from a hole's edge and 300 mm between seams. These come from no welding code.
- **Which way do angles run?** Counterclockwise, seen from above. The drawings show the outside face, so angles grow to the right.
- **Are the wall's bottom and top edges welds?** They're taken to be, so openings have to keep clear of them too.
- **Is there a gap at a weld?** None is left, since the plates have to add up exactly.

## Rules that must always hold
1. The plates of each ring add up exactly to the circumference, in whole millimeters, and the rings add up to the height.
2. No weld comes closer to an opening than the required distance, even across the point where the drawing wraps around.
3. No seam comes closer to a seam of the next ring than the required distance, even across that point.
4. Every plate can be cut from a stock plate, and none is smaller than the workshop can roll.
5. Every opening is cut once, in one plate, and after rolling it has the right place and shape.
6. If no layout is found, the openings that are in the way are named, and no others.
7. The output folder never mixes the drawings of two layouts.
