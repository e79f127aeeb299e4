# snowpack

snowpack is a Stet package that works out how much water lies in the snow. Snow surveyors measure its depth at many places, and its density at only a few. This package finds a suitable density for each depth, and gives the *water equivalent*, which is how deep the water would be if that snow melted. If there's no suitable density, it says so, and it never guesses one unless you ask it to.

- A **stake** is a fixed place where the snow's depth is measured. It has a name and a position.
- A **reading** is the depth at one stake on one day. The type `Stake` holds one reading, so a stake that's read three times is in your list three times.
- A **pit** is a hole that's dug on one day, to weigh each layer of the snow and find its density. Digging there again makes another pit.
- A **site** is all the pits that have exactly the same name, such as a meadow that's dug again each month.

## From a survey to a report
Add the package to your project with `stet add PATH/TO/THIS/FOLDER survey/snowpack`. It needs no grants.

In this program, two stakes are read once a month. Each has a site nearby, but nobody dug the ridge in March. The limits say that a pit counts only within 250 m and 3 days of a reading.

```stet
import survey/snowpack { Layer, Limits, Pit, Position, Stake }
import time { Date }

fn main() {
  january = Date { year: 2027, month: 1, day: 5 }
  february = Date { year: 2027, month: 2, day: 8 }
  march = Date { year: 2027, month: 3, day: 8 }

  meadow = Position { east_m: 0, north_m: 0 }
  ridge = Position { east_m: 800, north_m: 0 }
  pits = [
    Pit("meadow", meadow, january, [
      Layer { thickness_mm: 300, density: 180 },
      Layer { thickness_mm: 900, density: 340 },
    ]),
    Pit("ridge", ridge, january, [Layer { thickness_mm: 700, density: 250 }]),
    Pit("meadow", meadow, february, [Layer { thickness_mm: 1500, density: 320 }]),
    Pit("ridge", ridge, february, [Layer { thickness_mm: 1000, density: 280 }]),
    Pit("meadow", meadow, march, [Layer { thickness_mm: 1200, density: 350 }]),
  ]

  a1 = Position { east_m: 30, north_m: 40 }
  a2 = Position { east_m: 900, north_m: 0 }
  readings = [
    Stake { name: "A1", position: a1, date: january, depth_mm: 1215 },
    Stake { name: "A2", position: a2, date: january, depth_mm: 700 },
    Stake { name: "A1", position: a1, date: february, depth_mm: 1500 },
    Stake { name: "A2", position: a2, date: february, depth_mm: 1000 },
    Stake { name: "A1", position: a1, date: march, depth_mm: 1200 },
    Stake { name: "A2", position: a2, date: march, depth_mm: 980 },
  ]

  limits = Limits { max_distance_m: 250, max_days: 3 }
  season = snowpack.convert(readings, pits, limits)
  Console.print(season.report())
  Console.print("")

  // One visit to the stakes may go on until 2 days after its first reading.
  Console.print(season.winter_summary(2).report())
}
```
```text
stake  date        depth mm  kg/m³  water mm  source
A1     2027-01-05      1215    300       365  pit meadow of 2027-01-05
A2     2027-01-05       700    250       175  pit ridge of 2027-01-05
A1     2027-02-08      1500    320       480  pit meadow of 2027-02-08
A2     2027-02-08      1000    280       280  pit ridge of 2027-02-08
A1     2027-03-08      1200    350       420  pit meadow of 2027-03-08
A2     2027-03-08       980      -         -  REFUSED: no qualifying pit
season total: 1720 mm (PARTIAL: refused stakes are left out)

from        to          stakes  mean mm  change mm  note
2027-01-05  2027-01-05     2/2      270          -
2027-02-08  2027-02-08     2/2      380       +110
2027-03-08  2027-03-08     1/2      420        -60  mean PARTIAL, change PARTIAL
peak: 420 mm in the round from 2027-03-08 (PARTIAL)

stake  east m  north m  peak mm  date        note
A1         30       40      480  2027-02-08
A2        900        0      280  2027-02-08  PARTIAL
```

The first table is the season's **report**, with a line for each reading. A2 has no pit in March, so that reading is *refused*. The other values stand, and the total is marked `PARTIAL`.

The rest is the **winter summary**, which shows what the snow held on each visit, what it gained or lost, and when it peaked. A figure that lacks A2's March value is marked `PARTIAL` too, since a missing stake can move a mean or a peak.

## Your measurements
Positions are whole metres on one flat grid, such as a UTM zone, and not degrees. Depths and thicknesses are millimetres that fit in 32 bits, a layer is at least 1 mm thick, and densities are 1 to 1000 kg/m³. `Pit(…)` fails with `NoLayers` if it's given none.

Check numbers from a file with `Millimetres.of(n)`, `Thickness.of(n)` and `Density.of(n)`, which return none for one that's out of range. Passing such a number unchecked panics in your code.

Take care over names.
- **A site needs the same name each time that it's dug, and different sites need different names.** Otherwise an old pit can win for being a metre nearer, or a fresh one from another place can win for sharing a name. A pit with an empty name is a site of its own.
- **A stake needs exactly the same name and position each time that it's read,** or the winter summary takes it for another stake.
- **Different stakes need different names or positions.** Two unnamed readings in one metre on one day count as a correction, so the summary keeps only the later in the list, with no mark.

## How a reading gets its water
1. A pit *qualifies* if it's within `max_distance_m` of the reading in a straight line, and within `max_days` before or after it. A pit that's exactly at a limit counts, and one that's outside a limit plays no part. If no pit qualifies, the reading is refused.
2. One qualifying pit decides the site. That's one that the reading names, then the nearest, then the closest in date, then the one dug earlier, then the first in the list.
3. One of that site's qualifying pits is used. That's the closest in date, then the nearest, then the one dug earlier, then the later in the list.
4. The pit's density is the mean of its layers, weighted by thickness and rounded half up to a whole kg/m³.
5. The water equivalent is depth × density / 1000, rounded half up to a whole millimetre.

To correct a pit, list it again with the same name, position and date. That doesn't work for a pit with an empty name.

### Naming a pit
The nearest pit isn't always the one whose snow is like the stake's. Give a reading a `pit_name` to say which site stands for it. Here both stakes are nearer to the meadow, and F2 misspells the forest.

```stet
import survey/snowpack { Layer, Limits, Pit, Position, Stake }
import time { Date }

fn at(east_m: i32) -> Position { Position { east_m, north_m: 0 } }

fn main() {
  date = Date { year: 2027, month: 1, day: 5 }
  pits = [
    Pit("meadow", at(0), date, [Layer { thickness_mm: 900, density: 340 }]),
    Pit("forest", at(200), date, [Layer { thickness_mm: 900, density: 260 }]),
  ]

  readings = [
    Stake { name: "F1", position: at(60), date, depth_mm: 1200, pit_name: "forest" },
    Stake { name: "F2", position: at(70), date, depth_mm: 1200, pit_name: "Forest" },
  ]

  limits = Limits { max_distance_m: 250, max_days: 3 }
  Console.print(snowpack.convert(readings, pits, limits).report())
}
```
```text
stake  date        depth mm  kg/m³  water mm  source
F1     2027-01-05      1200    260       312  pit forest of 2027-01-05
F2     2027-01-05      1200    340       408  pit meadow of 2027-01-05 (not the named pit)
season total: 720 mm
```

- Names are compared whole and exactly. The named site wins even if another site's pit is nearer or closer in date, and whether or not you ask for a default.
- **A named pit still has to be within both limits.** If no qualifying pit has the name, the reading is converted as if it gave none.
- A line ends with "(not the named pit)" only if its reading gave a name and got a pit with another. The row keeps the name, as `stake.pit_name`.
- To name no pit, leave `pit_name` out or pass none. `""` names the pits whose name is empty, though each is still a site of its own.
- A pattern that takes a `Stake` apart has to list `pit_name`, or end with `..`.

## The season
`convert` returns a `Season`, whose `report()` is the text above.
- `rows` has a row for each reading, in order, with the reading as `stake`, and a `value` that's none if it was refused. `refused()` lists those readings.
- A value has `water_mm`, the `density` that was used, and its `source`. That's `:pit(used)`, with the pit's index, name and date, or `:default`.
- `total` is the sum of the values. It's `:complete(mm)` if every reading had a pit, `:partial(mm)` if any was refused, and `:with_default(mm, default_mm)` if any got the default.

The report shows a stake's or a pit's name whole if it has 60 code points or fewer, and otherwise its first 59 and "…". The rows keep every name as it was given.

A stake's name in a right-to-left script, such as Hebrew or Arabic, is shown with an invisible left-to-right mark (U+200E) on each side, so that the line's cells stay under their headings. No other line has one.

## The winter summary
The season's total adds up every reading, so it counts a stake again on each visit. To follow the snow through the winter, call `season.winter_summary(span)`, which sorts the readings into visits, called *rounds*.
- `rounds` is in date order. A round has `from` and `to`, the dates of its first and last readings, `stakes_with_value`, a `mean` and a `change`. Those two each have `mm` and `marks`.
- `peak` is the highest mean, with its `mm`, its round's first `date`, and `marks`.
- `stakes` lists the stakes as they first appear. Each has a `name`, a `position` and a `peak`, with its highest value's `mm` and `date`, and `marks`.
- `report()` returns the text above, with names shown as in the season's report.

The summary follows these rules.
- The span is any whole number of days from 0 up. Check one from a file with `Days.of(n)`.
- The first round starts on the earliest reading's date, and takes every reading up to the span's number of days later, inclusive. The next starts with the earliest reading left over. Refused readings count here, and readings may come in any order.
- A reading's `pit_name` has no part in which stake it belongs to, and brings no mark.
- A reading's value is its row's water, and a refused reading has none. **But a reading of depth 0 is bare ground, which has the value 0 and brings no mark,** whether its row has a pit, has the default or was refused.
- A stake's value in a round is that of its latest reading there that has one. Of two on one date, the later in the list counts, as a correction.
- A mean is rounded half up. A change is the mean gain since the round just before, over only the stakes that have a value in both, and its halves round away from zero. The earliest of equal peaks wins.
- A figure with no value to work from is none, and has no marks. The text shows it as "-", or as "peak: none". A stake with no value in any round is still listed, with the note `REFUSED`.

A figure can have two marks.
- `marks.is_partial`, shown as `PARTIAL`, means that a value is lacking, whether the stake was refused or not read. A mean has it if any of the season's stakes lacks a value in that round, a change if one does in either round, and the winter's peak if one does in any round. A stake's peak has it if that stake lacks a value in some round.
- `marks.has_default`, shown as `DEFAULT`, means that a value that the figure uses rests on [the default](#a-default-density). A peak uses every value that it was chosen among.

**Bare ground is where the summary and the season differ.** Nobody can dig a pit in it, and no density could change its 0 mm, so the summary needs none and can show the final melt. A row gives a density and its source, so it still needs a pit or the default. A reading of depth 0 with no pit is therefore `REFUSED` or `DEFAULT` in the season's report, and makes the total `PARTIAL` or `DEFAULT`, even where the summary has no mark.

## A default density
If your pits are sparse, call `snowpack.convert_with_default_density(readings, pits, limits, 300)` in place of `convert`. Each reading with no qualifying pit then gets 300 kg/m³ and the source `:default`. With that call, the first program's report ends like this:

```text
A2     2027-03-08       980    300       294  DEFAULT
season total: 2014 mm (DEFAULT: 294 mm of it rests on the default density)
```

If any reading gets the default, even for 0 mm of water, the total is `:with_default(mm, default_mm)`. `mm` is the whole sum, and `default_mm` is the part of it from those readings. demo/main.stet makes both calls.

### Banning the default
`convert_with_default_density` is the only way to get a default, and it's marked as an opt-out, so your package.stet can ban it. **A ban holds only for the commands and pages that its own `limits` block covers.** A block with no path covers them all, one with a folder covers those in that folder, and one with a file covers just that command. To ban the default in your whole project:

1. List your commands and pages. Every file that has a `main` is a command, and that includes a web app's server. A page's path is the folder on its `ui` line, such as `site`.
2. If package.stet has no `limits` block, add one with no path. Otherwise add `limits PATH` for each command and page that no block covers. Stet refuses a second block for one that's covered.
3. Add the line `nobody may use survey/snowpack.convert_with_default_density` to every block, old and new.
4. Take `convert_with_default_density` out of any `only` line that names it.

With no block before, that gives:

```text
limits
  nobody may use survey/snowpack.convert_with_default_density
```

For a web app with a second command, it gives this, beside the lines that its blocks already had:

```text
limits src/main.stet
  nobody may use survey/snowpack.convert_with_default_density

limits site
  nobody may use survey/snowpack.convert_with_default_density

limits src/export/main.stet
  nobody may use survey/snowpack.convert_with_default_density
```

A command or a page then doesn't build if it asks for the default, whether in its own modules or through a package.

In step 3 you can write `nobody may use other opt-outs` instead. That bans other libraries' opt-outs too. If the build then refuses one that you need, allow just that one with an `only` line in the same block. A new web app with accounts needs `only src/account_mail may use Transport.implement` in its server's block.

**A ban doesn't cover everything.**
- It doesn't cover a command or a page that's added later, unless a block with the ban covers its path. Go through the steps again whenever you add one, or change a block's path.
- It doesn't cover your tests, which can still ask for the default.
- It doesn't cover a package that brings its own copy of snowpack under another name, unless the ban is `other opt-outs`.
- It can't see a pit that someone invents, or water that your own code works out.

The steps are for commands and pages, and promise nothing for a library that you build or publish. Don't rely on a `uses` list as a ban. It has to name the function only if the call is in the same module, so `fn main() uses Console` can still get a default through another.

## What's proved
These hold for every survey. [proofs/README.md](proofs/README.md) says where the claims are.

**The rows and the total**
- Each reading gets one row, in order. Its pit, its density and its water are those that [the rules](#how-a-reading-gets-its-water) give.
- A reading never gets a pit if another qualifying pit of the same site is closer in date. Nor does it get one that's listed again later with the same name, position and date, unless that name is empty.
- If every pit is a site of its own, a reading gets the very pit that decides its site.
- A reading gets a pit of the name that it gave exactly when such a pit qualifies. If none does, or it names no pit, it gets a pit of the nearest qualifying pit's site.
- Naming a pit for one reading changes no other reading's row.
- `convert` never uses a default. It refuses exactly the readings that have no qualifying pit, and `refused()` lists those, in order.
- With a default, every reading gets a value. Exactly those with no qualifying pit are flagged, and they get the density that you gave.
- The total is the sum of the rows' water. It's complete exactly when every reading got its density from a pit, even if not the one it named, and partial exactly when one was refused. Otherwise it's `:with_default`, and also gives the sum of the default rows.
- Reordering the pits changes no reading's water, unless two pits are equally near it and have the same date.
- The water is never deeper than the snow, and deeper or denser snow never holds less.

**The winter summary**
- Its stakes, rounds, figures and marks follow [its rules](#the-winter-summary), for any span.
- A missed stake never looks like snowfall or melt, in this sense: if the stakes that have a value in both rounds kept those values, the change is 0 or absent. Missing a stake can still move a mean, a peak, or a change in which other stakes gained or lost. Such a figure is marked `PARTIAL`.
- A figure with no mark rests only on pits and bare ground, and each stake that it covers has a value in each round that it covers. Those pits needn't be the named ones, or the same in each round.
- If each stake is read in each round, and each reading has a pit or is of bare ground, then no figure has a mark, and only the first round's change is absent.
- A mean lies between its round's least and greatest values, and no mean is above the winter's peak.

**The text**
- The report has a line for each reading, in order, with its name, date, depth, density, water and source. Long names are cut as [described above](#the-season).
- The source is `DEFAULT` exactly where the default was used, and `REFUSED` exactly where the reading was refused. It ends with "(not the named pit)" exactly where a reading gave a name and got a pit with another.
- The total comes last. It's marked `PARTIAL` exactly when it's partial. It's marked `DEFAULT`, with the default rows' sum, exactly when it includes a default.
- The summary's text has a line for each round and each stake, in order, and one for the winter's peak. Each shows its figures with their own marks.

**Every call**
- It ends, and doesn't overflow or panic, given enough memory.
- No function but `convert` and `convert_with_default_density` leads to the package's water formula.

**The proofs stop short in three places.**
- In both texts, what each cell says is proved, and so is that the whole table is printed. Laying the cells out in lines and columns, which the standard library does, is only tested. So is where the invisible direction marks go.
- They rely on the standard library to count days, and to write dates and numbers.
- They take your survey as true. A pit that you invent counts like one that was dug.

The ranges of depths, thicknesses, densities and spans are checked at run time, where your code makes those values, unless the compiler can prove that they fit.

## What's only tested
- No name can add a line to the finished report or summary, or displace a mark. Generated surveys are compared with a plain version, word by word.
- Each cell is shown under its heading, whether a viewer takes the line as left-to-right or guesses. Generated names go through a small model of a viewer, with widths as a terminal counts them. Where FriBidi is installed, it checks the report's order for each character of Unicode's first two planes.
- The ranges of depths, thicknesses, densities and spans are the ones given above.
- The programs on this page print what's shown.
- A command doesn't build if its limits ban the default and it asks for one, in main's module, in another, or through a package.
- [The steps for a ban](#banning-the-default), in either form, stop the default and let `convert` build. They're tried on a project of three commands that has no block, one or several, and on a new web app's server and page. The tests only check the web apps, and slow/ban.sh builds them.
- The package offers no function but those on this page, and no field or parameter that you can leave out but `pit_name`, so nothing else could guess a density, a depth or a limit.
- A report of 5,000 readings is under 2 MB, though one of them and their pit have names of 100,000 letters.
- A survey of 200,000 readings and 200 pits is converted, with and without pits' names on the readings, and with all the pits at one site. Every reading is compared with every pit, so the time grows with their product.
- A winter of 500,000 readings is summarized, as data and as text, whether they make few or many stakes and rounds. The test prints the times, which were at most about 3 s, and sets no limit on them.
