# Notes

## Open questions
- **Is a connection enough to compare two effects?** With one or two groupings it is. With three or
  more it isn't: if each store lies in one region, the data can't tell a region's effect from its
  stores' effects, however well the products connect them. SPEC.md only rules out disconnected
  sets. We refuse these confounded comparisons too.
- **Are the groups of a model with one grouping disconnected?** No record has two of them, but the
  data does fix every difference between their effects. We treat them as one set.
- **Which small-sample correction?** SPEC.md names none. We use the usual one for absorbed effects,
  which doesn't count a grouping whose groups each lie inside one cluster.
- **How far may "repeatedly subtracts group means" be sped up?** We take it to allow steps that are
  bent by conjugate gradients, and subtracting the means of merged groups too. No system of equations
  is solved directly for the effects, and a fit ends only once the rows' group means have vanished.
- **May a fit be slow, or fail, where three groupings are weakly linked only together?** A million
  rows of pupils, teachers and years in schools along a line take over two minutes. With 5,000 ages,
  years and birth years in a band of ten, the fit fails after half a minute. Curing that probably
  means solving for the effects directly, which we take SPEC.md to rule out.
- **How little may be left of a predictor that's "explained entirely"?** We say 1e-9 of its range.
  So a price of 9999999999 throughout one store gets an ordinary price dropped as explained by the
  groups, and the fourth power of a calendar year is dropped beside the first three. A lower limit
  would keep those, but would also fit slopes to the rounding in more predictors.
- **Should the free effects of three or more groupings be counted exactly?** We use a quick count
  that can be too high. With all four three-way interactions of a 5 × 5 × 5 × 5 table, the errors
  are 13% too large, and with 3 × 3 × 3 × 3 there are none, though 15 rows are to spare. An exact
  count needs the rank of a matrix with a column for every group.
- **Is it enough that very faint confounding goes unseen?** In a design built for it, where ages
  double 30 times, `compare` answers for a few confounded groups. Those answers were within 1e-9 of
  the planted ones. Refusing them all would need exact elimination.

## Rules that must always hold
1. I get the slopes and residuals that I'd get by giving every group its own column.
2. Each of my records is either used or removed, and never both.
3. No used row is alone in a group, and no row is removed that could have stayed.
4. A predictor that the groups explain entirely is named and dropped, and gets no slope.
5. I'm never given a comparison of effects from disconnected sets.
6. My standard errors allow for the rows that I said are related.
7. I'm never handed an unfinished or non-finite answer. The fit fails and says why.

## Other rules that a user would notice
- A model needs at least one grouping. Two predictors can't share a name, and nor can two groupings.
- A number that isn't finite is refused with its row, even if that row would have been removed.
- If every row is removed, or there were none, the fit fails.
- Clusters don't remove rows: a row may be alone in its cluster.
- A predictor counts as explained if what's left of it is within 1e-9 of its range, or 1e-13 of its
  largest value. So its units don't matter. If it takes earlier predictors to explain it, their
  limits are added, in proportion to how much of each it takes.
- Of predictors that explain each other, the one added last is dropped.
- A dropped predictor's influence stays in the group effects and in the other slopes.
- A group whose rows were all removed has no effect, and asking for one fails as an unknown group.
- A mean has vanished once it's about 1e-12 of the largest number left. In a group of a million
  sorted rows, the rounding of its sum can hide a few times that. A variable that's explained down
  to about 1e-15 of its range isn't swept any further, and nor is a predictor that's dropped.
- That largest number may be in another set. Beside a residual of 1e9, the effects along a weakly
  linked chain can be off by about 1e-4.
- A few huge outcomes, such as 1e20 for missing data, can swamp the others. So a fit fails, and
  names the row that's furthest out, if most of the outcome's different values lie within 1e-9 of
  its range, and most residuals are within 1e-13 of that range or 1e-10 of the largest residual.
  That takes in a perfect fit whose only outcomes are 0, 5e-17 and 0.1, which looks like 0, 1 and
  2e15.
- A clustered standard error is none if it would be under 1e-6 of the unclustered one, before the
  small-sample correction.
- A standard error is also none if the slope rests on rows that are fitted exactly, as when a
  predictor varies in just one pair of rows. That's when their residuals are under 1e-8 of the whole
  fit's. A fit that's perfect throughout can have errors of 0.
- A fit that needs more than `max_sweeps`, which is 10,000 unless it's given, fails. The first
  sweep subtracts the groupings' means once, and each later one twice. A variable that's nearly
  explained is swept again, with a new allowance.
- With three or more groupings, rows that differ in only one grouping usually settle which groups
  are confounded. Otherwise they're found numerically, from seeded random shifts of the effects
  that change no row. Two groups count as comparable if shifts of about 1 move them apart by at most
  1e-9.
- The same records always give the same answer, on any number of cores.
