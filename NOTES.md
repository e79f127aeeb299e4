# Notes

## Open questions about the spec
None.

## What must always hold
1. A stake never gets its density from a pit that's too far away or too many days apart.
2. No density is guessed unless I asked for a default through the one marked function, and even then a qualifying pit is always used first.
3. Every value that rests on the default is flagged, in the rows and in the report, and so is a total that includes one, even if it's worth 0 mm.
4. A water equivalent is depth times density divided by 1000, rounded half up, and is never deeper than the snow.
5. The season total is the sum of the stake values.
6. No stake goes missing, from the rows or from the report. One with no qualifying pit and no default is reported, and has no value.
7. A total is complete only if every stake got its density from a pit.
8. Reordering the pits changes no stake's water, unless two pits are equally near it and have the same date.
9. No name can move a number or a mark from under its heading.
10. A missed stake never looks like snowfall or melt: if no stake's value differs from one round to the next, the change is 0 or absent.
11. A figure of the winter summary with no mark rests on pits alone, and lacks no value.
12. A mean lies between its round's least and greatest values, and no mean is above the winter's peak.

## Other rules
- A pit's density is the mean of the whole pit, however deep the stake is, and it's rounded before it's used. So at 300.5 kg/m³, 500 mm of snow gives 151 mm, and not 150.
- A layer has its pit's date, so a site that's dug again is another pit.
- Of two pits that are equally near and equally close in date, the one dug earlier is used, since the later one may hold snow that hadn't yet fallen.
- A refused stake leaves the other values standing.
- A stake that's read twice counts twice in the season total.
- Whether a pit was really dug is the importer's business.
- Surveys won't have many thousands of pits, so every stake may be compared with every pit.
- Depths are in millimetres, densities in kg/m³, and positions in whole metres on a flat grid.
- A stake on bare ground (depth 0) needs a qualifying pit or the default, like any other.
- Names may be empty or repeated. The rows, the total and the report merge nothing by name.
- In the winter summary, readings with exactly the same name and position are one stake. Whole names are compared as they were given, so "A1", "a1" and "A1 " are three stakes, and so are names that only look alike once they're shown or cut.
- A reading that got the default wasn't refused. So it's the stake's value if it's the latest in its round, even where an earlier one there had a pit, and the figures that use it are marked DEFAULT.
- A change is measured from the round just before, however long ago that was, and never skips a round that has no values.
- A span has no upper limit.
- The report shows a control character in a name, such as a newline, as U+FFFD, so that it can't break the table. It does the same with a direction override, and leaves out a name's own invisible direction marks. The rows keep the name as it was given.
- A stake's name counts as right-to-left if the report shows a character of it from one of Unicode's blocks for such scripts, even a digit or a sign. A pit's name needs no direction marks, and gets none.
- A name's 60 code points are counted as it was given, with any marks that the report leaves out. The cut may part a letter from its accent.
