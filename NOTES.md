# Notes

## Open questions about the spec
- **How do a pit's layers become one density?** The spec doesn't say. We take the mean of the whole pit, weighted by thickness, however deep the stake is. It's rounded half up to a whole kg/m³, so that each row can be checked by hand. That can move a value by half a millimetre for each metre of snow.
- **Does a layer have a date of its own?** The spec speaks of "dated layers", but the tool passes dates only for pits. So each layer has its pit's date, and a site that's dug again is another pit.
- **Which pit is used when several qualify?** We take the nearest, then the closest in date, then the first in the list. So a near pit from last week beats a farther one from today, if the limits allow both.
- **What are the units?** The formula suits millimetres of depth and kg/m³. We take positions to be whole metres on a flat grid, such as one UTM zone.
- **Does one refused stake spoil the season?** We say no. The other stakes keep their values, and the total is marked as partial.
- **Does a stake that's read on two dates count twice?** Yes: the total is the plain sum of the rows, as the spec words it, though that isn't the water on the ground on any one day.

## What must always hold
1. A stake never gets its density from a pit that's too far away or too many days apart.
2. No density is guessed unless I asked for a default through the one marked function, and even then a qualifying pit is always used first.
3. Every value that rests on the default is flagged, in the rows and in the report.
4. A water equivalent is depth times density divided by 1000, rounded half up, and is never deeper than the snow.
5. The season total is the sum of the stake values.
6. No stake goes missing, from the rows or from the report. One with no qualifying pit and no default is reported, and has no value.

## Other rules
- A stake on bare ground (depth 0) needs a qualifying pit or the default, like any other.
- Names are only labels. They may be empty or repeated, and nothing is merged by name.
- The report shows a control character in a name, such as a newline, as U+FFFD, so that it can't break the table. The rows keep the name as it was given.
