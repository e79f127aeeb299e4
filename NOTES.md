# Notes

## Open questions about the spec
None.

## What must always hold
1. A reading never gets its density from a pit that's too far away or too many days apart, even if it names that pit.
2. No density is guessed unless I asked for a default through the one marked function, and even then a qualifying pit is always used first.
3. A total is complete only if every reading got its density from a pit. Every value that rests on the default is flagged, in the rows and in the report, and so is a total that includes one, even if it's worth 0 mm.
4. A water equivalent is depth times density divided by 1000, rounded half up, and is never deeper than the snow.
5. The season total is the sum of the rows' values.
6. No reading goes missing, from the rows or from the report. One with no qualifying pit and no default is reported, and has no value.
7. A reading's site is that of a qualifying pit that it names, then the nearest, then the closest in date, then the one dug earlier, then the first in the list. So a reading that names no pit gets its site by place and date alone. If every pit is a site of its own, the reading gets that very pit.
8. A reading never gets a pit that another of its site supersedes: a qualifying one that's closer in date, or one that's listed later with the same name, position and date. A pit with an empty name is never superseded.
9. Reordering the pits changes no reading's water, unless two pits are equally near it and have the same date.
10. Naming a pit for one reading changes no other reading's row.
11. No name can move a number or a mark from under its heading.
12. A missed stake never looks like snowfall or melt: if no stake's value differs from one round to the next, the change is 0 or absent.
13. A figure of the winter summary with no mark rests only on pits and bare ground, and lacks no value.
14. A mean lies between its round's least and greatest values, and no mean is above the winter's peak.

## Other rules
- A pit's density is the mean of the whole pit, however deep the snow at the stake is, and it's rounded before it's used. So at 300.5 kg/m³, 500 mm of snow gives 151 mm, and not 150.
- A pit that's listed again with another position or date is one more pit of its site, and doesn't replace the first.
- A pit's name holds for the one reading that gives it, and isn't carried over to the stake's later ones.
- Surveys won't have many thousands of pits, so every reading may be compared with every pit.
- Names of stakes and pits may be empty or repeated. The rows, the total and the report merge no readings by name.
- Names are compared as they were given, and not as a report shows them. So "A1", "a1" and "A1 " are three stakes or three sites, and so are names that only look alike once they're shown or cut.
- Only a depth of exactly 0 is bare ground, and not snow whose water rounds to 0 mm.
- In a round, a later reading that got the default replaces an earlier one, even one that had a pit. A refused reading of snow replaces nothing, not even bare ground on the same date.
- A change is measured from the round just before, however long ago that was, and never skips a round that has no values.
- The report shows a control character in a name, such as a newline, as U+FFFD, so that it can't break the table. It does the same with a direction override, and leaves out a name's own invisible direction marks.
- A stake's name counts as right-to-left if the report shows a character of it from one of Unicode's blocks for such scripts, even a digit or a sign. A pit's name needs no direction marks, and gets none.
- A name's 60 code points are counted as it was given, with any marks that the report leaves out. The cut may part a letter from its accent.
