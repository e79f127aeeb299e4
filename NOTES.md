# Notes

## Open questions about the spec
None.

## What must always hold
1. A stake never gets its density from a pit that's too far away or too many days apart, even if its reading names that pit.
2. No density is guessed unless I asked for a default through the one marked function, and even then a qualifying pit is always used first.
3. Every value that rests on the default is flagged, in the rows and in the report, and so is a total that includes one, even if it's worth 0 mm.
4. A water equivalent is depth times density divided by 1000, rounded half up, and is never deeper than the snow.
5. The season total is the sum of the stake values.
6. No stake goes missing, from the rows or from the report. One with no qualifying pit and no default is reported, and has no value.
7. A total is complete only if every stake got its density from a pit.
8. Reordering the pits changes no stake's water, unless two pits are equally near it and have the same date.
9. No name can move a number or a mark from under its heading.
10. A missed stake never looks like snowfall or melt: if no stake's value differs from one round to the next, the change is 0 or absent.
11. A figure of the winter summary with no mark rests only on pits and bare ground, and lacks no value.
12. A mean lies between its round's least and greatest values, and no mean is above the winter's peak.
13. A reading that names no pit gets its site by place and date alone.
14. Naming a pit for one reading changes no other reading's row.
15. A reading never gets a pit if another qualifying pit of the same site is closer in date.
16. If every pit is a site of its own, a reading gets one that it names, then the nearest, then the closest in date, then the one dug earlier, then the first in the list.
17. A reading never gets a pit that's listed again later with the same name, position and date, unless that name is empty.

## Other rules
- A pit's density is the mean of the whole pit, however deep the stake is, and it's rounded before it's used. So at 300.5 kg/m³, 500 mm of snow gives 151 mm, and not 150.
- A layer has its pit's date, so each digging of a site is another pit.
- Of two pits that are equally near and equally close in date, the one dug earlier is used, since the later one may hold snow that hadn't yet fallen.
- A pit that's listed again with another position or date is one more pit of its site, and doesn't replace the first.
- A reading that names a site gets that site's best qualifying pit, even if another site's is nearer or closer in date.
- A pit that's outside a limit plays no part, not even in deciding the site.
- A pit's name is compared whole, as it was given, and not as the report shows it. A reading may give the empty name, and then prefers the pits that have it, though each is still a site of its own.
- A name holds for its one reading, and isn't carried over to the stake's later ones.
- A line ends with " (not the named pit)" only if its reading gave a name and got a pit with another. A DEFAULT or REFUSED line never does.
- The name of a pit has no part in which readings are one stake in the winter summary, and brings no mark there.
- A refused stake leaves the other values standing.
- A stake that's read twice counts twice in the season total.
- Whether a pit was really dug is the importer's business.
- Surveys won't have many thousands of pits, so every stake may be compared with every pit.
- Depths are in millimetres, densities in kg/m³, and positions in whole metres on a flat grid.
- Only a depth of exactly 0 is bare ground, and not snow whose water rounds to 0 mm.
- A refused reading of snow has no value, so it doesn't replace an earlier reading of bare ground in its round, even on the same date.
- Names may be empty or repeated. The rows, the total and the report merge no stakes by name.
- In the winter summary, readings with exactly the same name and position are one stake. Whole names are compared as they were given, so "A1", "a1" and "A1 " are three stakes, and so are names that only look alike once they're shown or cut.
- A reading that got the default wasn't refused. So it's the stake's value if it's the latest in its round, even where an earlier one there had a pit, and unless it's of bare ground, the figures that use it are marked DEFAULT.
- A change is measured from the round just before, however long ago that was, and never skips a round that has no values.
- A span has no upper limit.
- The report shows a control character in a name, such as a newline, as U+FFFD, so that it can't break the table. It does the same with a direction override, and leaves out a name's own invisible direction marks. The rows keep the name as it was given.
- A stake's name counts as right-to-left if the report shows a character of it from one of Unicode's blocks for such scripts, even a digit or a sign. A pit's name needs no direction marks, and gets none.
- A name's 60 code points are counted as it was given, with any marks that the report leaves out. The cut may part a letter from its accent.
