# Reviews

## 2027-01-07, at 7db53d7
**I found no wrong answer, panic or slow case.** One promise in README.md, about the ban, was too wide.

### What I tried
All of it went through programs that add the package, as an importer would.
- 30,000 random surveys, full of ties, shared and misspelt pit names, and the ends of every range. Both reports matched a separate model in exact fractions, byte for byte.
- 40,000 surveys whose names mix right-to-left letters, brackets, controls and line separators, through FriBidi. No name added a line or reordered a cell.
- 500,000 readings in seven shapes, with both reports: 0.5 to 5.2 s. 200,000 named readings with 2,000 tied pits took 6.5 s.
- Getting round the ban by a constant, a stored function, a closure, a type's `text` and a parameter's default, and forging a `Season` or a `Pit`. None builds.

### The promise that was too wide
README.md says that either ban covers "the packages that they use". Make a helper package that adds this one as `field/snowpack` and asks for a default of 300 for a 980 mm stake. Add the helper and `survey/snowpack` to a program, grant the helper that call, and write `nobody may use survey/snowpack.convert_with_default_density`. By README.md it shouldn't build. It builds, is released, and prints "294 mm (DEFAULT: …)". Without the grant, or under `nobody may use other opt-outs`, it's refused. README.md now gives this exception.

### For the owner to decide
Each of these follows README.md or NOTES.md, but could hurt a user. The pits are "meadow", at (0, 0) with 340 kg/m³, and "forest", at (200, 0) with 260. The limits are 250 m and 3 days, and F1, at (60, 0), reads 1200 mm.
1. **A change of pit looks like snowfall.** F1 names "forest" on one day, and no pit on the next. Its depth is the same, but the summary shows +96 mm and a new peak, with no mark. Should a stake whose pit changes name be marked?
2. **A named pit that's just outside a limit gives way to other snow.** If forest was dug 4 days before, F1 names it and gets meadow's 408 mm, where forest would give 312. Its line has the same note as a misspelling, the total is complete, and the summary has no mark. This is NOTES.md's first open question.
3. **A corrected pit is ignored, though a corrected reading counts.** List a pit twice with one name, place and date, at 340 and then 240 kg/m³. A reading of 1200 mm gets 408 mm from the first, with no warning, and the report can't tell the two apart. Should such a pair be refused, or the later one used?
4. **A corrected reading stays in the total.** At meadow, 1200 mm and then 120 mm on one date give a summary of 41 mm, but a complete total of 449 mm.
5. **A missed stake can set the winter's peak.** Two stakes hold 200 and 40 mm of water. In the next round only the first is read, still at 200. The change is 0, but the mean goes from 120 to 200, and that round is the peak. Both are marked PARTIAL.
6. **One kind of older importer no longer builds.** `Stake { name, position, date, depth_mm } = stake` built before pits could be named, and now fails with `fields-left`. This is NOTES.md's second open question.
