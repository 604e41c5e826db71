# Notes

## Open questions
None.

## Rules that must always hold
1. I get the slopes and residuals that I'd get by giving every group its own column.
2. Each of my records is either used or removed, and never both.
3. No used row is alone in a group, and no row is removed that could have stayed. A record with a
   count of 2 or more is never alone, and one with a weight or count of 0 can't stay.
4. A predictor that the groups explain entirely is named and dropped, and gets no slope.
5. I'm never given a comparison of effects from disconnected sets.
6. My standard errors allow for the rows that I said are related.
7. I'm never handed an unfinished or non-finite answer. The fit fails and says why.
8. No number of a million or less in size is ever called too large beside the others.
9. A value beyond a million throughout some groups never gets a predictor dropped that varies
   plainly within the others. I get its right slope, or the fit fails and says where to look.
10. A count of n gives me the slopes, errors, effects and sets that n copies would.
11. A record with a weight or count of 0 has no bearing on any answer.
12. However uneven the weights, I get the answers of a weighted regression with a column for every
    group, or the fit fails and says why.
13. A used record's own keys and values predict its outcome less its residual, up to rounding.
14. Any prediction that I'm given is that of a regression with a column for every group, but for
    confounding that's fainter than 1e-9.
15. A huge outcome never changes a comparison, prediction or residual that doesn't depend on it,
    beyond the limit that README.md gives. I get the right one, or the fit fails and says where to
    look.
16. I'm never given a standard error for a clustered variance that's exactly 0, unless the whole fit
    is perfect.

## Other rules that a user would notice
- A model needs at least one grouping. Two predictors can't share a name, and nor can two groupings.
- A number that isn't finite is refused with its row, even if that row would have been removed. Only
  a record with a weight or count of 0 may have such an outcome or predictor.
- A weight that's negative or not finite, or a negative count, is refused even beside a count or
  weight of 0. The first row with either is named, and if it has both, its weight is.
- Giving weights twice, or counts twice, makes the fit fail. So do used counts that add up to more
  than 10^15, and a group's total weight that's too large for an F64.
- Multiplying every weight by one positive number changes only the total weights.
- A light row is still a row. It connects sets, and a predictor that varies only in light rows keeps
  its slope. However heavy a row is, it's removed if it's alone, and it's one observation.
- Used weights within a billion to one of each other are never refused as too uneven. A fit that's
  refused for that names the first of its lightest used rows. Counts play no part in it.
- Multiplying the counts takes no more time or memory. Weights from 1 to 1,000 take at most about
  three times as long as none, and with two groupings, weights up to a billion take at most about
  twenty. Very uneven counts may take more time and memory than even ones.
- Two files that each fit quickly take at most about three times as long together as apart.
- Closely correlated predictors take at most about three times as long as loose ones.
- If every row is removed, or there were none, the fit fails.
- Clusters don't remove rows: a row may be alone in its cluster.
- A model with one grouping has one set, since the data fixes every difference between its effects.
- A connection isn't enough to compare two effects. A confounded comparison is refused too.
- The small-sample correction and the quick count of free effects are those in README.md. The count
  is never too low. With all four three-way interactions of a 5 × 5 × 5 × 5 table, it makes the
  errors 13% too large, and with 3 × 3 × 3 × 3 there are none, though 15 rows are to spare.
- A predictor counts as explained if what's left of it is within 1e-9 of its range, or 1e-13 of its
  largest value. So its units don't matter. If it takes earlier predictors to explain it, their
  limits are added, in proportion to how much of each it takes. The fourth power of a calendar year
  may be dropped beside the first three.
- Huge numbers are only blamed for a drop if their predictor brought at least a tenth as much to the
  limit as any other. The failure names the row of the largest. Checking takes up to two more fits,
  each with its own `max_sweeps`. If the outcome is swamped too, that's the failure that's given.
- A code that gets nothing dropped is fitted as it is, and costs digits: about 1e-7 beside 1e9.
- Of predictors that explain each other, the one added last is dropped.
- A dropped predictor's influence stays in the group effects and in the other slopes.
- A group whose rows were all removed has no effect, and asking for one fails as an unknown group.
- A mean has vanished once it's about 1e-12 of the largest number left. In a group of a million
  sorted rows, the rounding of its sum can hide a few times that. A variable that's explained down
  to about 1e-15 of its range isn't swept any further, and nor is a predictor that's dropped.
- Means go by weight times count. Where those are over 1,024 to 1, a group's total has to be as
  small as if all its rows were the lightest, down to a mean of 1e-29 of the largest number left.
- An outcome's ordinary differences are those between rows of one group. If its range is over 1,024
  times their size, or 128 times with weights or counts, the residuals' means also have to be 1e-12
  of that size, as if all rows were the lightest. That takes a second allowance of sweeps.
- Those differences count as larger if only a share of the rows have them: 100 times as large for
  one row in 100. If the range is 1,000 or less, a large fit looks for them in only one row in 16.
- A few huge outcomes, such as 1e20 for missing data, can swamp the others. So a fit with a used
  outcome beyond a million fails if most of the outcome's different values lie within 1e-9 of its
  range, and most residuals are within 1e-13 of that range or 1e-10 of the largest residual. Of the
  rows beyond a million, it names the one that's furthest out. Each copy's residual counts once,
  whatever its weight.
- A clustered standard error is none if it would be under 1e-6 of the unclustered one, before the
  small-sample correction. With large counts, it's also none where rounding would hide it: under
  1e-10 of the error with a cluster for each record, or 1e-6 of that with several clusterings.
- A standard error is also none if the slope rests on rows that are fitted exactly, as when a
  predictor varies in just one pair of rows. That's when their residuals are under 1e-8 of the whole
  fit's, by weight times count.
- If rounding could account for an error, as when it's under about 1/500 of the unclustered one, the
  model is fitted again in wide numbers, with its own `max_sweeps`. With several clusterings, the
  variance then has to clear its limit by what's left of that rounding. That's about 1e-16 of the
  unclustered one for each row, and more where the slope's own rows have far smaller residuals than
  the rest.
- A fit is perfect if every residual is within 1e-14 of the ranges of the outcome and of each slope's
  share, added up. Its errors can be 0, rounding or none.
- The sweeps may bend their steps by conjugate gradients, and subtract the means of merged groups,
  or of trees of groups that heavy rows tie together. The model's equations are never solved
  directly. So three groupings that are weakly linked only together may be slow, or not converge.
- A fit that needs more than `max_sweeps`, which is 10,000 unless it's given, fails. The first
  sweep subtracts the groupings' means once, and each later one twice. A variable that's nearly
  explained is swept again, with a new allowance, and so is one with very uneven weights or counts.
- With three or more groupings, rows that differ in only one grouping usually settle which groups
  are confounded. Otherwise they're found numerically, from seeded random shifts of the effects
  that change no row. Two groups count as comparable if shifts of about 1 move them apart by at most
  1e-9, so confounding that's fainter than that may go unseen. A prediction has the same limit.
- A prediction is refused if the records don't fix it: its groups are in different sets, or are
  confounded, as with a store and a region that it isn't in. So is one that's too large for an F64.
- A prediction's time doesn't grow with the number of records or groups, and the order of its keys
  and values changes no bit of it.
- A dropped predictor's value is ignored, but its name still can't be given twice.
- If a prediction has several faults, an unknown or repeated name is given first, then a missing or
  unknown key, and then a missing or non-finite value. Those all come before the other refusals.
- The same records always give the same answer, on any number of cores.
