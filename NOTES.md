# Notes

## Open questions
- **Is a connection enough to compare two effects?** With one or two groupings it is. With three or
  more it isn't: if each store lies in one region, the data can't tell a region's effect from its
  stores' effects, however well the products connect them. SPEC.md only rules out disconnected
  sets. We refuse these confounded comparisons too.
- **Are the groups of a model with one grouping disconnected?** No record has two of them, but the
  data does fix every difference between their effects. We treat them as one set.
- **Which small-sample correction?** SPEC.md names none. We use the usual one for absorbed effects,
  which doesn't count a grouping whose groups each lie inside one cluster.

## Rules that must always hold
1. I get the slopes and residuals that I'd get by giving every group its own column.
2. Each of my records is either used or removed, and never both.
3. No used row is alone in a group, and no row is removed that could have stayed.
4. A predictor that the groups explain entirely is named and dropped, and gets no slope.
5. I'm never given a comparison of effects from disconnected sets.
6. My standard errors allow for the rows that I said are related.
7. I'm never handed an unfinished or non-finite answer. The fit fails and says why.
