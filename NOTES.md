# Notes

## Open questions
None.

## Rules that must always hold
1. However uneven the weights, any slope, residual or prediction that I'm given is that of a
   weighted regression with a column for every group, but for confounding that's fainter than 1e-9.
   So a used record's own keys and values predict its outcome less its residual, up to rounding.
2. I'm never handed an unfinished or non-finite answer. The fit fails and says why.
3. Each of my records is either used or removed, and never both. No used row is alone in a group,
   and no row is removed that could have stayed. A record with a count of 2 or more is never alone.
4. A count of n gives me the slopes, errors, effects and sets that n copies would. A record with a
   weight or count of 0 is removed, and has no bearing on any answer.
5. A predictor that the groups explain entirely is named and dropped, and gets no slope.
6. I'm never given a comparison of effects from disconnected sets.
7. My standard errors allow for the rows that I said are related. I'm never given one for a
   clustered variance that's exactly 0, unless the whole fit is perfect.
8. A huge number never spoils an answer unnoticed. I get the right one, or the fit fails and says
   where to look.
   - A value beyond a million throughout some groups never gets a predictor dropped that varies
     plainly within the others.
   - A huge outcome never changes a comparison, prediction or residual that doesn't depend on it,
     beyond the limit that README.md gives.
9. No number of a million or less in size is ever called too large beside the others.

## Other rules that a user would notice

### Rows
- A row may be alone in its cluster, since clusters remove no rows.
- A light row is still a row. It connects sets, and a predictor that varies only in light rows keeps
  its slope.

### Failures
- Of a fit's faults, a repeated name is given before a bad weight or count, and that before an
  outcome or predictor that isn't finite. A swamped outcome is given before a predictor that's too
  large.
- A weight that's negative or not finite, or a negative count, is refused even beside a count or
  weight of 0. The first row with either is named, and if it has both, its weight is.
- A fit with a used outcome beyond a million is swamped if most of the outcome's different values
  lie within 1e-9 of its range, and most residuals are within 1e-13 of that range or 1e-10 of the
  largest residual. Each copy's residual counts once, whatever its weight. Of the rows beyond a
  million, the failure names the one that's furthest out.
- Huge numbers are only blamed for a drop if their predictor brought at least a tenth as much to the
  limit as any other. The failure names the row of the largest.
- `max_sweeps` isn't a limit on the whole fit. A variable gets a new allowance when it's swept
  again, as it is if it's nearly explained, if the weights or counts are very uneven, or if it's an
  outcome whose range dwarfs its usual differences. So does each further fit: up to two to check a
  drop, and one to check a standard error.

### When there's no standard error
- The limit on a clustered error applies before the small-sample correction. With large counts, an
  error is also none where rounding would hide it: under 1e-10 of the error with a cluster for each
  record, or 1e-6 of that with several clusterings.
- With several clusterings, the variance has to clear its limit by the rounding that's left in it.
  That's about 1e-16 of the unclustered variance for each row, and more where the slope's own rows
  have far smaller residuals than the rest.
- An error is none if the slope rests on rows that are fitted exactly, as when a predictor varies in
  just one pair of rows. That's when their residuals are under 1e-8 of the whole fit's, by weight
  times count.
- A fit is perfect if every residual is within 1e-14 of the ranges of the outcome and of each
  slope's share, added up. Its errors can be 0, rounding or none.

### Predictions
- The order of a prediction's keys and values changes no bit of it.
- A dropped predictor's name can't be given twice, though its value is ignored.
- If a prediction has several faults, an unknown or repeated name is given first, then a missing or
  unknown key, and then a missing or non-finite value. Those all come before the other refusals.
