# Reviews

## 2027-01-07, at 7db53d7
**I found no wrong answer, panic or slow case.** One promise in README.md, about the ban, was too wide.

### What I tried
All of it went through programs that add the package, as an importer would.
- 30,000 random surveys, full of ties, shared and misspelt pit names, and the ends of every range. Both reports matched a separate model in exact fractions, byte for byte.
- 40,000 surveys whose names mix right-to-left letters, brackets, controls and line separators, through FriBidi. No name added a line or reordered a cell.
- 500,000 readings in seven shapes, with both reports: 0.5 to 5.2 s. 200,000 named readings with 2,000 tied pits took 6.5 s.
- Getting round the ban by a constant, a stored function, a closure, a type's `text` and a parameter's default, and forging a `Season` or a `Pit`. None builds.

### The promise that was too wide
README.md says that either ban covers "the packages that they use". Make a helper package that adds this one as `field/snowpack` and asks for a default of 300 for a 980 mm stake. Add the helper and `survey/snowpack` to a program, grant the helper that call, and write `nobody may use survey/snowpack.convert_with_default_density`. By README.md it shouldn't build. It builds, is released, and prints "294 mm (DEFAULT: …)". Without the grant, or under `nobody may use other opt-outs`, it's refused. README.md now gives this exception.

### For the owner to decide
Each of these follows README.md or NOTES.md, but could hurt a user. The pits are "meadow", at (0, 0) with 340 kg/m³, and "forest", at (200, 0) with 260. The limits are 250 m and 3 days, and F1, at (60, 0), reads 1200 mm.
1. **A change of pit looks like snowfall.** F1 names "forest" on one day, and no pit on the next. Its depth is the same, but the summary shows +96 mm and a new peak, with no mark. Should a stake whose pit changes name be marked?
2. **A named pit that's just outside a limit gives way to other snow.** If forest was dug 4 days before, F1 names it and gets meadow's 408 mm, where forest would give 312. Its line has the same note as a misspelling, the total is complete, and the summary has no mark. This is NOTES.md's first open question.
3. **A corrected pit is ignored, though a corrected reading counts.** List a pit twice with one name, place and date, at 340 and then 240 kg/m³. A reading of 1200 mm gets 408 mm from the first, with no warning, and the report can't tell the two apart. Should such a pair be refused, or the later one used?
4. **A corrected reading stays in the total.** At meadow, 1200 mm and then 120 mm on one date give a summary of 41 mm, but a complete total of 449 mm.
5. **A missed stake can set the winter's peak.** Two stakes hold 200 and 40 mm of water. In the next round only the first is read, still at 200. The change is 0, but the mean goes from 120 to 200, and that round is the peak. Both are marked PARTIAL.
6. **One kind of older importer no longer builds.** `Stake { name, position, date, depth_mm } = stake` built before pits could be named, and now fails with `fields-left`. This is NOTES.md's second open question.

## 2027-01-07, at 822b733
This review looked where the one above didn't. **I found one bug: the ban on the default doesn't reach as far as README.md says.** I found no wrong number, panic or slow case.

### Bug: a project that bans the default as README.md says can still ship one
README.md says to add the ban "to the `limits` block that's there", and that it then "covers all of your modules". Its one exception, a package with its own copy of snowpack, doesn't apply here.

- **Input.** Make a web app with `stet new app web full-stack no-accounts`, and add this package. Its package.stet has two blocks. In the first, `limits src/main.stet`, add `nobody may use survey/snowpack.convert_with_default_density`. In a module of site/src/, convert a 980 mm stake with no pits and a default of 300, and show the total on a page.
- **Right answer.** By README.md, it shouldn't build.
- **What happened.** `stet release` passes, and the released server's page shows "294 mm (DEFAULT: 294 mm of it rests on the default density)". `stet check` also passes with `nobody may use other opt-outs` there.
- **The same with only one block.** A project has `limits src/main.stet` with either ban in it, and makes that call in a second command, src/export/main.stet. Both commands are released, and the second prints those 294 mm.

The value is still flagged, and the release's summary names the opt-out. The page is refused when the line is in `limits site`, and the second command when the block has no path.

### What else I tried
- README.md's three examples, built and released as an importer. The two conversions print what it shows.
- 10,000 random surveys, built as a native program and as JavaScript, WebAssembly and Python libraries. They had leap days, the years 0 and 9999, pits of 300 layers, the largest depths and distances, and names such as "season total: 9 mm". All four gave the same bytes. The rows, totals, rounds, means and changes matched a separate model.
- Stakes read from JSON and CSV, and numbers out of range, read from JSON or assigned to a field later. The bad numbers are refused, or stop the caller on its own line. An empty CSV cell names no pit.
- Fourteen attempts to edit a `Pit` or a `Season`, decode one from JSON, or import the package's private parts. None builds.
- The ban under `stet run`, `stet build --dev` and a release for Python. It holds.
- The name column against the C library's character widths, for 42 names and 84,947 single characters. Indic, Thai, Tibetan, Korean, Hebrew and Arabic words line up. Emoji of several code points and 146 rare characters, such as U+0600, are out by one or two columns. Terminals disagree on such widths, so I don't count it.
- Inputs meant to be slow, of up to 500,000 readings: positions that might collide in a hash, names with a long common start, right-to-left names throughout, one huge round and then 250,000 small ones, and pits of 10,000 layers. The slowest took 7 s, with reading the JSON. A pit's name of 100,000 letters on 5,000 stakes takes 500 MB of memory, though the report is small.

### For the owner to decide
These follow README.md or NOTES.md, and aren't in the list above. Unless it says otherwise, pits have 300 kg/m³, the limits are 250 m and 3 days, and the span is 2. The first three have no mark in the summary.
1. **Two unnamed readings in one metre become one.** Names may be empty, and positions are whole metres. Two such readings on one day, of 1200 and 400 mm, are taken as a correction. The summary says 1/1 and a mean of 120 mm, where the two average 240. Should an empty name make readings one stake?
2. **One metre outweighs a month.** The day limit is 30. A site is dug on 01-09 at (0, 0), with 200 kg/m³, and again on 02-08 at (1, 0), with 400. On 02-08 a stake at (-10, 0) reads 1000 mm. It gets 200 mm from the old pit, where that day's gives 400. The pits share a name, so naming one doesn't help. A site is seldom dug again in the very same spot. Should date come first among pits of one name?
3. **A refused reading can hide behind an earlier one.** The pit is of 01-05. A stake reads 700 mm on 01-08, and 900 on 01-09, which is refused. The round is shown as 01-08 to 01-09, with 1/1 and a peak of 210 mm, though the snow was deeper at its end. The winter ticket's case 5 asks for this, and the season's report does show the refusal.
4. **Following a winter until the snow has gone marks every peak.** No pit can be dug in bare ground, yet a depth of 0 needs one. A stake reads 1000 mm, 1500 mm, and then 0 in May. The May round has no mean, so the loss of 450 mm is never shown, and the total and both peaks are PARTIAL. With a default they're DEFAULT, though no density could change them. Should a depth of 0 give 0 mm without a pit?
5. **A stray space splits a stake.** "A1" in January and "A1 " in February, at one position, give two lines that both read "A1", and no change. The means and peaks are PARTIAL, but nothing shows why.
