# Reviews

## 2027-01-07, of commit 47da382
**No bug was found.**

### What was tried
- 11,400 random tanks of workshop sizes. The 10,200 that got a layout were also run with a trim allowance and with `cutting`, and their drawings were read back by the checks in test/.
- The 1,150 that were refused went to a search written for this review, which found no layout for them either. On 3,100 more tanks, with staggers of 500 to 1200, it found 12 that the program misses (gap 5).
- 1,900 cutting plans of 7 to 12 plates, with allowances, kerfs and offcuts, cost the same as those of an exact planner written for this review.
- Numbers at and past their limits, repeated fields, files cut short, doubled or in other encodings, and names with markup, accents or control characters.
- Piped input, links to and in the output folder, a folder named like a drawing, a full output device, and 40 pairs of runs at once.
- Drawings of a wall, a sheet, a plain plate and a closing plate, looked at in a browser.
- The largest tank, 100 m by 100 m with 200 openings. It takes 13 to 20 s, but 3 to 4 minutes to name a door that's too tall for the stock. No real tank is that large: at 12 m by 20 m, refusals took under 5 s.

### Gaps, for the owner to decide
Each of these was seen, and none breaks a rule in SPEC.md, README.md or NOTES.md. Unless it says otherwise, a tank here is 2 thick and 1500 high, has no openings, and has stock of 1500 x 3000.

1. **Offcuts have no thickness.** A diameter of 1430 with `"cutting": {}` leaves a piece of 1500 x 1501. Paste that, as README.md says to, into a tank with a diameter of 1400 that's 4 thick. R1-P1 is then planned from the 2 mm piece with no warning, and the sheet's drawing calls it "4 thick". Should leftovers.json record the thickness, or will you keep a rack for each?
2. **Longer stock can get a trim allowance refused,** though README.md gives it as the cure. A diameter of 1900 with an allowance of 50 is drawn if the stock has 1500 x 4000 too. Add 1500 x 6000 as well, and it exits with 1: the ring is now one plate of 5975, with room for 25. With only 1500 x 3000, a diameter of 950 has no room even for 10. This belongs with the open question in NOTES.md. Should such a tank get another layout?
3. **leftovers.json is removed without a word** by the next run into its folder, even one with no `cutting`, which saves no new one. Should such a run keep it?
4. **Plans of over 12 plates can waste steel,** and the list doesn't say that the plan may not be the best. Should it say so, or try harder?
   - Take a diameter of 1100, 3 thick and 10000 high, with 1000 x 2000 in stock too, an allowance of 20 and a kerf of 2. Its 14 plates take 40.50 m2, where 35.50 would do: the six closing plates of 485 from one sheet, and the top ring from two of 1000 x 2000.
   - A diameter of 2000, 7500 high, with a kerf of 2, cuts up an offcut of 1500 x 1000, and still takes the same 11 new sheets as without it.
5. **A wide stagger can be refused on a bare wall that has a layout.** A diameter of 2275, 1.5 thick and 3000 high, with a `seam_stagger` of 1200, gets "even with no openings: no way found". Yet two rings of 1500 follow every rule, with seams at 552, 3552, 4104 and 7104, and at 1752, 2352, 5352 and 5904. Every miss that was seen had a stagger of 900 or more. Do you use one that wide?
6. **A refused run leaves the earlier drawings,** as a whole set, and its message doesn't mention them. Someone could cut from them after the tank has changed. Should the message warn of that?

## 2027-01-07, a second review, of commit 36578c3
**No bug was found.** This one looked where the first didn't.

### What was tried
- 11,000 tanks built around a known layout, with the default rules and openings that are often just clear of its welds. Each got a layout.
- 8,000 tanks with belts of evenly spaced openings, staggers of 200 to 500, and minimum plate lengths up to 1500. Each was also run upside down, mirrored, with stricter rules, and with a size of stock left out. None of those got a layout where the tank had none, or one with fewer rings or plates.
- 1,200 workshops that each made up to 8 tanks, pasting leftovers.json from one into the next. In the 9,000 plans, of which 2,600 had over 12 plates, the rack always added up. No plate had a new sheet to itself when an unused offcut, a kept piece or smaller stock would have held it.
- Long lists of stock and offcuts. With 50 sizes of stock, a tank of 6 m by 18 m takes 1 s, and up to 25 s to refuse. With 5,000 offcuts, or with coils of 100 m, plans of 9 to 462 plates took under 1 s.
- 1,270 pairs of openings that just touch, across 0 degrees too. None caused a panic.
- 150 runs killed at random moments, and a save that failed partway. The folder never mixed two tanks, and had wall.svg only with a whole set.
- Odd arguments, odd file names in the output folder, and slips in the file such as a decimal comma or an opening with two shapes.
- Drawings with long names in capitals, a cluster of small pipes, a tall narrow tank, a 60 m coil and a 200 mm allowance, looked at in a browser.

### More gaps, for the owner to decide
Each of these was seen, and none breaks a rule in SPEC.md, README.md or NOTES.md. The tank here has a diameter of 1430, is 2 thick and 1500 high, and has stock of 1500 x 3000 and `"cutting": {}`. Its door is a rectangle of 530 x 410 at 0 degrees.

7. **The group `cut` is true size only if its transform is ignored.** With the door at a height of 700, R1-P2 is 3000 x 1500 in the group's coordinates, but a browser measures it as 200 x 100 mm. A cutting program that reads SVG in the standard way would need it scaled by 15, and the sheet's drawing by 20. No cutting program was tried. Do you feed these files to one, and so want them at full size too?
8. **A sheet's drawing can say "there's nothing to cut" of a plate that has holes.** For that tank, sheet-S2.svg says so of R1-P2, and shows it blank. The door is only on the plate's own drawing. Should the sheet's drawing point to that one?
9. **Openings with almost no steel between them get no warning, and overlaps aren't marked on paper.** With the door at a height of 500, a round opening of 60 at 0 degrees and a height of 736 leaves 1 mm of steel, and nothing is said. At a height of 500 it's wholly inside the door. That gets a warning on the terminal, but the exit code is 0, and neither the list nor any drawing mentions it. Should openings keep a distance from each other, as they do from welds?
