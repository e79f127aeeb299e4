# Notes

## Open questions about the spec
- **How do a pit's layers become one density?** The spec doesn't say. We take the mean of the whole pit, weighted by thickness, however deep the stake is. So a 300 mm stake by README.md's meadow pit gets 90 mm, where the top layer alone would give 54. The mean is rounded half up to a whole kg/m³, so that each row can be checked by hand. That can move a value by half a millimetre for each metre of snow, rounded up: at 300.5 kg/m³, 500 mm of snow gives 151 mm, and not 150.
- **Does a layer have a date of its own?** The spec speaks of "dated layers", but the tool passes dates only for pits. So each layer has its pit's date, and a site that's dug again is another pit.
- **Which pit is used when several qualify?** We take the nearest, then the closest in date, then the first in the list. So a near pit from last week beats a farther one from today, if the limits allow both. And if a site was dug the day before a stake and the day after, the order of the list decides its water.
- **What are the units?** The formula suits millimetres of depth and kg/m³. We take positions to be whole metres on a flat grid, such as one UTM zone.
- **Does one refused stake spoil the season?** We say no. The other stakes keep their values, and the total is marked as partial.
- **Does a stake that's read on two dates count twice?** Yes: the total is the plain sum of the rows, as the spec words it, though that isn't the water on the ground on any one day.
- **Should the total be marked when it includes defaults?** The spec only asks for flags in the table, so it isn't: a season with no pits at all is `:complete`. A third case of `Total` would keep someone who reads just the total from taking it as measured.
- **Should the report cope with right-to-left or very long stake names?** The spec doesn't say, so it prints names as they are, with the limits that README.md gives. It could instead put the name last on each line, or add invisible direction marks and shorten long names.

## What must always hold
1. A stake never gets its density from a pit that's too far away or too many days apart.
2. No density is guessed unless I asked for a default through the one marked function, and even then a qualifying pit is always used first.
3. Every value that rests on the default is flagged, in the rows and in the report.
4. A water equivalent is depth times density divided by 1000, rounded half up, and is never deeper than the snow.
5. The season total is the sum of the stake values.
6. No stake goes missing, from the rows or from the report. One with no qualifying pit and no default is reported, and has no value.

## Other rules
- A stake on bare ground (depth 0) needs a qualifying pit or the default, like any other.
- Names are only labels. They may be empty or repeated, and nothing is merged by name.
- The report shows a control character in a name, such as a newline, as U+FFFD, so that it can't break the table. It does the same with a direction override, and leaves out the invisible direction marks. The rows keep the name as it was given.
