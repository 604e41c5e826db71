# Reviews

## 2027-01-09, of f792cd9

I found no wrong slope, residual, effect or prediction, and no panic, outside the gaps listed last.

**What I tried,** through a caller that isn't committed:
- About 63,000 small random models against exact fractions, with up to 5 groupings, 9 predictors and
  3 clusterings. They had weights, counts, zeros, nested and disconnected groups, nearly equal
  predictors, timestamps, codes up to 1e20 and units from 1e-150 to 1e150.
- About 9,000 models of up to 20,000 rows with planted answers, weights up to 1e9 and counts up to
  1e10. Under 1% failed as not converged, all with very uneven rows, and the rest were right.
- Planted answers in some twenty shapes of 100,000 to a million rows, such as chains, grids, trade
  flows, and ages with years. Each was asked for predictions with new mixes of keys.
- The same records with different weights, to compare the times. Those below are on four cores.

### Bugs, worst first

**1. Weights make a fit with two groupings take minutes, or fail.** The groupings are buyer and
seller, the predictor is price, the outcome is units, and the weight is `weight`:

```stet
var rng = random.new(1)
sales = List.filled_by(rows, _ => {
  (buyer, seller, price) = (rng.below(groups), rng.below(groups), rng.normal())
  units = F64(buyer % 11 + seller % 11) - 2.0 * price + rng.normal()
  weight = if rng.float() < 0.8 { 1.0 } else { heavy }
  Sale { buyer, seller, price, units, weight }
})
```

| `rows` | `groups` | `heavy` | With no weights | With them |
|-|-|-|-|-|
| 1,000,000 | 200,000 | 1e6 | 0.8 s | 323 s |
| 100,000 | 20,000 | 1e9 | 0.05 s | Fails with `:not_converged` after 59 s |
| 1,000,000 | 200,000 | 1,000 | 0.8 s | 9.5 s |

Each should give its fit in seconds. The last breaks a rule in NOTES.md: "Weights from 1 to 1,000
take at most about three times as long as none." It takes twelve. The others are within the allowed
billion to one. README.md warns of slow or failed fits only for three or more groupings, or a chain
whose total is over 1e17 times its lightest row, and these are neither.

It doesn't take just two weights. With `weight = F64(1_000_000).pow(rng.float())`, the first takes
29 s. Shapes like the benchmark's three stayed within about three times, even at a billion to one.

**2. With two clusterings, a variance of exactly 0 can come back as a tiny standard error.** This is
minor, and took a model with one row to spare. The grouping is store, the predictors are x and z, and
the clusters are by a and by b.

| store | x | z | outcome | a | b |
|-|-|-|-|-|-|
| 1 | 4001 | 0 | 4 | 0 | 4 |
| 0 | 0 | 0 | -2 | 0 | 0 |
| 1 | 4002 | 1 | -2 | 4 | 1 |
| 1 | 4001 | 0 | 6 | 0 | 1 |
| 0 | 1 | 0 | 0 | 4 | 0 |

z's error should be none. Its variance is 0 in exact fractions, and NOTES.md says that an error
under 1e-6 of the unclustered one is none. The fit gives -9 with an error of 2.2e-6, which looks
certain. The unclustered error is 1.58.

### Known gaps, for the owner to decide

README.md or NOTES.md names each of these. I tried them, and only the last gives a warning.
- **A false drop now gives a wrong prediction too,** since a dropped predictor's value is ignored.
  - A rate runs from 0.0100 to 0.0109 in two stores, and is 999999 in a third. It's dropped as
    explained by the groups, though its slope is 5033. At a rate of 0.02 the prediction is 62.3, and
    a regression with a column for every group gives 110.4.
  - The outcome is ((year − 2005) / 10)^4 for 1995 to 2015, and the predictors are the year's first
    four powers. The fourth is dropped, and 2020 is predicted as 2.00 and not 5.06.
- **A predictor that earlier ones explain is ignored even when its value contradicts them.** With a
  price in dollars and then in cents, (1, 900) predicts the same as (1, 100). The ticket asks for
  that, but a user who changes only the second gets a number that the records don't fix.
- **Faint confounding goes unseen.** With `doubling_ages(30)` of comparability.tests, the keys 1, 1
  and 1 get a prediction that the records don't fix, and ages 0 and 1 share a block. At 27 they're
  refused. No random or realistic model met this.
- **The quick count of free effects can be too high.** With all four three-way interactions, a
  5 × 5 × 5 × 5 table gets 199 degrees of freedom and not 255, and 3 × 3 × 3 × 3 gets no errors.
- **Very uneven rows can stop a fit of three or more sparse groupings.** One of 100,000 rows with
  weights spread from 1 to 1e9 failed after 41 s.
