# snowpack

A Stet package that converts stake snow depths to water equivalent, using the densities from dated snow pits. A stake with no qualifying pit is refused and reported, unless you explicitly permit a default density.

## Using it
Add it to your project with `stet add PATH/TO/THIS/FOLDER survey/snowpack`. It needs no grants.

```stet
import survey/snowpack { Layer, Limits, Pit, Position, Stake }
import time { Date }

fn main() {
  date = Date { year: 2027, month: 1, day: 5 }
  pit = Pit("meadow", Position { east_m: 0, north_m: 0 }, date, [
    Layer { thickness_mm: 300, density: 180 },
    Layer { thickness_mm: 900, density: 340 },
  ])

  stakes = [
    Stake { name: "A1", position: Position { east_m: 30, north_m: 40 }, date, depth_mm: 1215 },
    Stake { name: "A2", position: Position { east_m: 900, north_m: 0 }, date, depth_mm: 980 },
  ]

  season = snowpack.convert(stakes, [pit], Limits { max_distance_m: 250, max_days: 3 })
  Console.print(season.report())
}
```
```text
stake  date        depth mm  kg/m³  water mm  source
A1     2027-01-05      1215    300       365  pit meadow of 2027-01-05
A2     2027-01-05       980      -         -  REFUSED: no qualifying pit
season total: 365 mm (PARTIAL: refused stakes are left out)
```

| A season's | What it is |
|-|-|
| `rows` | One for each stake, in order. A row has its `stake`, and a `value` that's none if the stake was refused |
| `rows[i].value` | `water_mm`, the `density` that was used, and its `source`: `:pit(used)`, with the pit's index, name and date, or `:default` |
| `total` | The sum of the values: `:complete(mm)` if every stake had a pit, `:partial(mm)` if any was refused, or `:with_default(mm, default_mm)` if any got the default |
| `refused()` | The stakes that got no value |
| `report()` | The table as text, as above |
| `winter_summary(span)` | What the snow held on each visit, what it gained or lost, and when it peaked. See below |

Positions are whole metres on one flat grid, such as a UTM zone, and not degrees. Depths and thicknesses are millimetres that fit in 32 bits, a layer is at least 1 mm thick, and densities are 1 to 1000 kg/m³. Check numbers from a file with `Millimetres.of(n)`, `Thickness.of(n)` and `Density.of(n)`, which return none for one that's out of range. Passing such a number unchecked panics in your code. `Pit(…)` fails with `NoLayers` if it's given none.

## The rules
- A pit qualifies if it's within `max_distance_m` in a straight line, and within `max_days` before or after the stake. Exactly at a limit counts.
- Pits with exactly the same name are one *site*, and a pit with an empty name is a site of its own. **A site needs the same name each time that it's dug, and different sites need different names.** Otherwise an old pit can win for being a metre nearer, or a fresh one from another place can win for sharing a name.
- One qualifying pit decides the site: one that the reading names, then the nearest, then the closest in date, then the one dug earlier, then the first in the list.
- Of that site's qualifying pits, the closest in date is used, then the nearest, then the one dug earlier, then the later in the list. So to correct a pit, list it again with the same name, position and date. That doesn't work for a pit with an empty name.
- A pit's density is the mean of its layers, weighted by thickness and rounded half up to a whole kg/m³.
- Water equivalent is depth × density / 1000, rounded half up to a whole millimetre.
- The report shows a stake's or a pit's name whole if it has 60 code points or fewer, and otherwise its first 59 and "…". The rows keep every name as it was given.
- In the report, a stake's name in a right-to-left script, such as Hebrew or Arabic, has an invisible left-to-right mark (U+200E) on each side, so that the line's cells stay under their headings. No other line has one.

## Naming a pit
The nearest pit isn't always the one whose snow is like the stake's. Give a reading a `pit_name` to say which pit stands for it, with or without a default. Here both stakes are nearer to the meadow, and F2's name is misspelt:

```stet
pits = [
  Pit("meadow", Position { east_m: 0, north_m: 0 }, date, [Layer { thickness_mm: 900, density: 340 }]),
  Pit("forest", Position { east_m: 200, north_m: 0 }, date, [Layer { thickness_mm: 900, density: 260 }]),
]

stakes = [
  Stake { name: "F1", position: Position { east_m: 60, north_m: 0 }, date, depth_mm: 1200, pit_name: "forest" },
  Stake { name: "F2", position: Position { east_m: 70, north_m: 0 }, date, depth_mm: 1200, pit_name: "Forest" },
]

Console.print(snowpack.convert(stakes, pits, Limits { max_distance_m: 250, max_days: 3 }).report())
```
```text
stake  date        depth mm  kg/m³  water mm  source
F1     2027-01-05      1200    260       312  pit forest of 2027-01-05
F2     2027-01-05      1200    340       408  pit meadow of 2027-01-05 (not the named pit)
season total: 720 mm
```

- Names are compared whole and exactly. A name chooses a site, and of its qualifying pits the closest in date is used, as in [the rules](#the-rules).
- **A named pit still has to be within both limits.** If no qualifying pit has the name, the reading is converted as if it gave none.
- A line ends with "(not the named pit)" if its reading gave a name and got a pit with another. The row keeps the name, as `stake.pit_name`.
- To name no pit, leave `pit_name` out or pass none. `""` names a pit whose name is empty.
- A pattern that takes a `Stake` apart has to list `pit_name`, or end with `..`.

## A default density
If your pits are sparse, call `snowpack.convert_with_default_density(stakes, pits, limits, 300)` in place of `convert`. Each stake with no qualifying pit then gets 300 kg/m³ and the source `:default`, which the report shows as `DEFAULT`. demo/main.stet makes both calls.

If any stake gets the default, even for 0 mm of water, the total is `:with_default(mm, default_mm)`. `mm` is the whole sum, and `default_mm` is the part of it from those stakes. The report then ends like this:

```text
season total: 659 mm (DEFAULT: 294 mm of it rests on the default density)
```

## Banning the default
`convert_with_default_density` is the only way to get a default, and it's marked as an opt-out, so your package.stet can ban it. **A ban holds only for the commands and pages that its own `limits` block covers.** A block with no path covers them all, one with a folder covers those in that folder, and one with a file covers just that command. To ban the default in your whole project:

1. List your commands and pages. Every file that has a `main` is a command, and that includes a web app's server. A page's path is the folder on its `ui` line, such as `site`.
2. If package.stet has no `limits` block, add one with no path. Otherwise add `limits PATH` for each command and page that no block covers. Stet refuses a second block for one that's covered.
3. Add the line `nobody may use survey/snowpack.convert_with_default_density` to every block, old and new.
4. Take `convert_with_default_density` out of any `only` line that names it.

With no block before, that gives:

```text
limits
  nobody may use survey/snowpack.convert_with_default_density
```

For a web app with a second command, it gives this, beside the lines that its blocks already had:

```text
limits src/main.stet
  nobody may use survey/snowpack.convert_with_default_density

limits site
  nobody may use survey/snowpack.convert_with_default_density

limits src/export/main.stet
  nobody may use survey/snowpack.convert_with_default_density
```

A command or a page then doesn't build if it asks for the default, whether in its own modules or through a package.

In step 3 you can write `nobody may use other opt-outs` instead. That bans other libraries' opt-outs too. If the build then refuses one that you need, allow just that one with an `only` line in the same block. A new web app with accounts needs `only src/account_mail may use Transport.implement` in its server's block.

**A ban doesn't cover:**
- A command or a page that's added later, unless a block with the ban covers its path. Go through the steps again whenever you add one, or change a block's path.
- Your tests, which can still ask for the default.
- A package that brings its own copy of snowpack under another name, unless the ban is `other opt-outs`.
- A pit that someone invents, or water that your own code works out.

The steps are for commands and pages, and promise nothing for a library that you build or publish. Don't rely on a `uses` list as a ban. It has to name the function only if the call is in the same module, so `fn main() uses Console` can still get a default through another.

## A winter summary
The total adds up every reading, so it counts a stake again on each visit. To follow the snow through the winter, ask the season for a summary. **A stake needs exactly the same name and position each time that it's read,** or it's taken for another stake. **Different stakes need different names or positions.** Positions are whole metres, so two unnamed readings in one metre on one day count as a correction: the summary keeps only the later in the list, with no mark. A reading's `pit_name` has no part in that, and brings no mark.

```stet
summary = season.winter_summary(2)  // A round takes the readings up to 2 days after its first.
Console.print(summary.report())
```

Here A2 was missed in March, and A1 got the default:

```text
from        to          stakes  mean mm  change mm  note
2027-01-05  2027-01-06     2/2      120          -
2027-02-08  2027-02-08     2/2      315       +195
2027-03-08  2027-03-08     1/2      540        +90  mean PARTIAL DEFAULT, change PARTIAL DEFAULT
2027-04-06  2027-04-06     2/2      300       -140  change PARTIAL DEFAULT
peak: 540 mm in the round from 2027-03-08 (PARTIAL DEFAULT)

stake  east m  north m  peak mm  date        note
A1         10        0      540  2027-03-08  DEFAULT
A2        100        0      200  2027-04-06  PARTIAL
```

| A summary's | What it is |
|-|-|
| `rounds` | In date order. A round has `from` and `to`, the dates of its first and last readings, `stakes_with_value`, a `mean` and a `change` |
| `rounds[i].mean`, `rounds[i].change` | `mm` and `marks` |
| `peak` | The highest mean: `mm`, its round's first `date`, and `marks` |
| `stakes` | In the order that they first appear. A stake has its `name`, its `position` and a `peak`: its highest value's `mm` and `date`, and `marks` |
| `report()` | The summary as text, as above. Names are shown as in the season's report |

- The span is a whole number of days, 0 or more. Check one from a file with `Days.of(n)`.
- The first round starts on the earliest reading's date, and takes every reading up to the span's number of days later, inclusive. The next starts with the earliest reading left over. Refused readings count here, and readings may come in any order.
- A reading's value is its row's water, and a refused reading has none. **But a reading of depth 0 has the value 0 and brings no mark,** whether its row has a pit, has the default or was refused.
- A stake's value in a round is that of its latest reading there that has one. Of two on one date, the later in the list counts, as a correction.
- A mean is rounded half up. A change is the mean gain since the round just before, over only the stakes that have a value in both, and its halves round away from zero. The earliest of equal peaks wins.
- A figure with no value to work from is none, and has no marks. The text shows it as "-", or as "peak: none". A stake with no value in any round is still listed, with the note `REFUSED`.
- `marks.is_partial`, shown as `PARTIAL`, means that a value is lacking, whether the stake was refused or not read. For a mean, any of the season's stakes lacks one in that round, for a change in either round, and for the winter's peak in any round. For a stake's peak, that stake lacks one in some round.
- `marks.has_default`, shown as `DEFAULT`, means that a value that the figure uses rests on the default. A peak uses every value that it was chosen among.

**Bare ground is where the summary and the season differ.** Nobody can dig a pit in it, and no density could change its 0 mm, so the summary needs none and can show the final melt. A row gives a density and its source, so it still needs a pit or the default. A reading of depth 0 with no pit is therefore `REFUSED` or `DEFAULT` in the season's report, and makes the total `PARTIAL` or `DEFAULT`, even where the summary has no mark.

## What's proved
These hold for every survey. A reading is one `Stake` in your list.

**Rows and the total**
- Each reading gets one row, in order. Its pit and its water follow the first six of [the rules](#the-rules).
- A reading never gets a pit if another qualifying pit of the same site is closer in date.
- A reading never gets a pit that's listed again later with the same name, position and date, unless that name is empty.
- If every pit is a site of its own, a reading gets the very pit that decides its site.
- A reading gets a pit of the name that it gave exactly when such a pit qualifies. If none does, or it names no pit, it gets a pit of the nearest qualifying pit's site.
- Naming a pit for one reading changes no other reading's row.
- `convert` never uses a default. It refuses exactly the readings that have no qualifying pit, and `refused()` lists those, in order.
- With a default, every reading gets a value. Exactly those with no qualifying pit are flagged, and they get the density that you gave.
- The total is the sum of the rows' water. It's complete exactly when every reading got its density from a pit, even if not the one it named, and partial exactly when one was refused. Otherwise it's `:with_default`, and also gives the sum of the default rows.
- Reordering the pits changes no reading's water, unless two pits are equally near it and have the same date.
- The water is never deeper than the snow, and deeper or denser snow never holds less.

**The winter summary**
- Its stakes, rounds, figures and marks follow [its rules](#a-winter-summary), for any span.
- A missed stake never looks like snowfall or melt, in this sense: if the stakes that have a value in both rounds kept those values, the change is 0 or absent. Missing a stake can still move a mean, a peak, or a change in which other stakes gained or lost. Such a figure is marked `PARTIAL`.
- A figure with no mark rests only on pits and bare ground, and each stake that it covers has a value in each round that it covers. Those pits needn't be the named ones, or the same in each round.
- If each stake is read in each round, and each reading has a pit or is of bare ground, then no figure has a mark, and only the first round's change is absent.
- A mean lies between its round's least and greatest values, and no mean is above the winter's peak.

**The text**
- The report has a line for each reading, in order, with its name, date, depth, density, water and source. Long names are cut as above.
- The source is `DEFAULT` exactly where the default was used, and `REFUSED` exactly where the reading was refused. It ends with "(not the named pit)" exactly where a reading gave a name and got a pit with another.
- The total comes last. It's marked `PARTIAL` exactly when it's partial. It's marked `DEFAULT`, with the default rows' sum, exactly when it includes a default.
- The summary's text has a line for each round and each stake, in order, and one for the winter's peak. Each shows its figures with their own marks.

**Every call**
- It ends, and doesn't overflow or panic, given enough memory.
- No function but `convert` and `convert_with_default_density` leads to the package's water formula.

## Where the proofs stop
- In both texts, what each cell says is proved, and so is that the whole table is printed. Laying the cells out in lines and columns, which the standard library does, is only tested. So is where the invisible direction marks go.
- The proofs rely on the standard library to count days, and to write dates and numbers.
- They take your survey as true. A pit that you invent counts like one that was dug, and no ban sees it.

## What's checked at run time
The ranges of depths, thicknesses, densities and spans are checked where your code makes those values, unless the compiler can prove that they fit.

## What's only tested
- The finished text of the report and of the summary: that no name can add a line or displace a mark. Generated surveys are compared with a plain version, word by word.
- That each cell is shown under its heading, whether a viewer takes the line as left-to-right or guesses. Generated names go through a small model of a viewer, with widths as a terminal counts them. Where FriBidi is installed, it checks the report's order for each character of Unicode's first two planes.
- That the ranges of depths, thicknesses, densities and spans are the ones given above.
- That a command doesn't build if its limits ban the default and it asks for one, in main's module, in another, or through a package.
- That [the steps for a ban](#banning-the-default), in either form, stop the default and let `convert` build. They're tried on a project of three commands that has no block, one or several, and on a new web app's server and page. The tests only check the web apps, and slow/ban.sh builds them.
- That the package offers no function but those on this page, and no field or parameter that you can leave out but `pit_name`, so nothing else could guess a density, a depth or a limit.
- That 5,000 stakes make a report of under 2 MB, though one of them and their pit have names of 100,000 letters.
- That a survey of 200,000 stakes and 200 pits is converted, with and without pits' names on the readings, and with all the pits at one site. Every stake is compared with every pit, so the time grows with their product.
- That 500,000 readings are summarized, as data and as text, whether they make few or many stakes and rounds. The test prints the times, which were at most about 3 s, and sets no limit on them.
