# From a rule to its claim

A rule that users rely on is either a claim on the function or the type that keeps it, or a promise in promises/. The claims' longer definitions are in definitions/. A lemma, in lemmas/, is only a step in a proof, and promises nothing. `stet prove` writes found/.

The numbers are those of NOTES.md's rules that must always hold, and the paths start at the package's top.

| Rule in NOTES.md | Claimed by | In |
|-|-|-|
| 1, the limits, and 2, no guess | `convert`, `convert_with_default_density` and the two `claim never uses` lines | snowpack.stet |
| 3, flags, and 5, the sum | `convert_with_default_density`, the type `Season`, `cells_of` and `Total`'s `text` | snowpack.stet, season.stet, report.stet |
| 4, the formula | `water_equivalent` and `follows_the_rules` | water.stet, snowpack.stet |
| 6, no missing reading | Both conversions, `Season.refused` and `Season.report` | snowpack.stet, season.stet, report.stet |
| 7, the site | `choose_pit`, `a_named_pit_is_used_if_it_qualifies`, `a_reading_that_names_no_pit_gets_the_nearest_site` and `lone_pits_are_chosen_by_distance_first` | choice.stet, proofs/promises/named_pit.stet, proofs/promises/sites.stet |
| 8, no superseded pit | `no_reading_gets_a_stale_pit` and `no_reading_gets_a_replaced_pit` | proofs/promises/sites.stet |
| 9, the pits' order | `pit_order_changes_no_water` | proofs/promises/pit_order.stet |
| 10, other readings' rows | `a_row_rests_on_its_own_reading` | proofs/promises/named_pit.stet |
| 11, the headings | It's only tested. | tests/report.tests, test/display.py |
| 12, a missed stake, and 14, a mean's range | `Season.winter_summary` | winter.stet |
| 13, an unmarked figure | `an_unmarked_figure_is_measured` | proofs/promises/winter.stet |
