# Reviews

## 2027-01-09, of f792cd9

I found no wrong slope, residual, effect or prediction, and no panic, outside the gaps listed last.

**What I tried,** through a caller that isn't committed:
- About 63,000 small random models against exact fractions, with up to 5 groupings, 9 predictors and
  3 clusterings. They had weights, counts, zeros, nested and disconnected groups, nearly equal
  predictors, timestamps, codes up to 1e20 and units from 1e-150 to 1e150.
- About 9,000 models of up to 20,000 rows with planted answers, weights up to 1e9 and counts up to
  1e10. Under 1% failed as not converged, all with very uneven rows, and the rest were right.
- Planted answers in some twenty shapes of 100,000 to a million rows, such as chains, grids, trade
  flows, and ages with years. Each was asked for predictions with new mixes of keys.
- The same records with different weights, to compare the times. Those below are on four cores.

### Bugs, worst first

**1. Weights make a fit with two groupings take minutes, or fail.** The groupings are buyer and
seller, the predictor is price, the outcome is units, and the weight is `weight`:

```stet
var rng = random.new(1)
sales = List.filled_by(rows, _ => {
  (buyer, seller, price) = (rng.below(groups), rng.below(groups), rng.normal())
  units = F64(buyer % 11 + seller % 11) - 2.0 * price + rng.normal()
  weight = if rng.float() < 0.8 { 1.0 } else { heavy }
  Sale { buyer, seller, price, units, weight }
})
```

| `rows` | `groups` | `heavy` | With no weights | With them |
|-|-|-|-|-|
| 1,000,000 | 200,000 | 1e6 | 0.8 s | 323 s |
| 100,000 | 20,000 | 1e9 | 0.05 s | Fails with `:not_converged` after 59 s |
| 1,000,000 | 200,000 | 1,000 | 0.8 s | 9.5 s |

Each should give its fit in seconds. The last breaks a rule in NOTES.md: "Weights from 1 to 1,000
take at most about three times as long as none." It takes twelve. The others are within the allowed
billion to one. README.md warns of slow or failed fits only for three or more groupings, or a chain
whose total is over 1e17 times its lightest row, and these are neither.

It doesn't take just two weights. With `weight = F64(1_000_000).pow(rng.float())`, the first takes
29 s. Shapes like the benchmark's three stayed within about three times, even at a billion to one.

**2. With two clusterings, a variance of exactly 0 can come back as a tiny standard error.** This is
minor, and took a model with one row to spare. The grouping is store, the predictors are x and z, and
the clusters are by a and by b.

| store | x | z | outcome | a | b |
|-|-|-|-|-|-|
| 1 | 4001 | 0 | 4 | 0 | 4 |
| 0 | 0 | 0 | -2 | 0 | 0 |
| 1 | 4002 | 1 | -2 | 4 | 1 |
| 1 | 4001 | 0 | 6 | 0 | 1 |
| 0 | 1 | 0 | 0 | 4 | 0 |

z's error should be none. Its variance is 0 in exact fractions, and NOTES.md says that an error
under 1e-6 of the unclustered one is none. The fit gives -9 with an error of 2.2e-6, which looks
certain. The unclustered error is 1.58.

### Known gaps, for the owner to decide

README.md or NOTES.md names each of these. I tried them, and only the last gives a warning.
- **A false drop now gives a wrong prediction too,** since a dropped predictor's value is ignored.
  - A rate runs from 0.0100 to 0.0109 in two stores, and is 999999 in a third. It's dropped as
    explained by the groups, though its slope is 5033. At a rate of 0.02 the prediction is 62.3, and
    a regression with a column for every group gives 110.4.
  - The outcome is ((year − 2005) / 10)^4 for 1995 to 2015, and the predictors are the year's first
    four powers. The fourth is dropped, and 2020 is predicted as 2.00 and not 5.06.
- **A predictor that earlier ones explain is ignored even when its value contradicts them.** With a
  price in dollars and then in cents, (1, 900) predicts the same as (1, 100). The ticket asks for
  that, but a user who changes only the second gets a number that the records don't fix.
- **Faint confounding goes unseen.** With `doubling_ages(30)` of comparability.tests, the keys 1, 1
  and 1 get a prediction that the records don't fix, and ages 0 and 1 share a block. At 27 they're
  refused. No random or realistic model met this.
- **The quick count of free effects can be too high.** With all four three-way interactions, a
  5 × 5 × 5 × 5 table gets 199 degrees of freedom and not 255, and 3 × 3 × 3 × 3 gets no errors.
- **Very uneven rows can stop a fit of three or more sparse groupings.** One of 100,000 rows with
  weights spread from 1 to 1e9 failed after 41 s.

## 2027-01-09, of bf8ca3b

A second look at the same code, where the review above didn't go. I found one wrong answer, two more
slow fits, and no panic.

**What I tried,** through a caller that isn't committed:
- 12,000 small random models against 120-digit arithmetic, with up to 33 predictors, 9 groupings and
  6 clusterings, and with weights and counts. Half had a `max_sweeps` of 2 to 20, and 1,765 of those
  failed as not converged. Every fit that came back had the right rows, drops, slopes, errors,
  degrees of freedom and residuals, and predicted its own records.
- Planted answers on a million rows in a dozen shapes, such as trees, strings of dense towns and two
  halves that one sale links. Some had a huge outcome in another set.
- A million rows with up to 200 predictors, 42 groupings (21 s) or 8 clusterings (6 s).
- Keys that are tuples, records, lists, optionals, long texts and multiples of 2^40, which all gave
  the same slope and error. Also odd names, no records, and adding to a model after a fit.

### Bugs, worst first

**1. A code for missing data in one set can erase a difference in another, with no warning.** The
groupings are store and product, the outcome is units, and there are no predictors. Each record is
written out, with no counts.

| Records | store | product | units | weight |
|-|-|-|-|-|
| `rows` / 2 | mill | tea | 19 and 21 in turn | `heavy` |
| `rows` / 2 | park | jam | 19 and 21 in turn | `heavy` |
| 1 | mill | jam | 23 | 1 |
| 2 | quay | figs | 20, and then `code` | 1 |

Mill less park is exactly 3, since only jam sells in both. Mill and jam should predict 23, and that
row's residual should be 0. Quay is in a set of its own, so `code` has no bearing on any of those.

| `rows` | `heavy` | `code` | `compare("store", "mill", "park")` | Mill and jam |
|-|-|-|-|-|
| 1,000,000 | No weights | 22 | 3.000000 | 23.000000 |
| 1,000,000 | No weights | 9999999999 | 0.000006 | 20.000006 |
| 1,000 | 1,000 | 9999999999 | 0.000006 | 20.000006 |
| 10,000 | 1,000 | 999999999 | 0.000001 | 20.000001 |
| 1,000,000 | 1,000 | 9999999 | 0.000000 | 20.000000 |

In the last four, the fit succeeds and that row's residual is 3. It should be right or fail, by
rules 1, 12 and 14 in NOTES.md. NOTES.md does name a gap here, but says that beside a residual of
1e9, effects "can be off by about 1e-4". These are off by the whole difference, and the last has a
residual of only 5e6. With 20.5 in place of 23, a million rows and a weight of 1,000 on all but the
link, even a code of 999999 turns 0.5 into 0. Random sales in two halves of 5,000 stores each, with
weights from 1 to 1,000, had effects off by 0.64 beside a residual of 1e9.

**2. Many predictors that move together take minutes.** Think of a temperature for each of the last
hundred hours. The groupings are a and b, the outcome is y, and each item of x is a predictor:

```stet
var rng = random.new(1)
rows = List.filled_by(1_000_000, _ => {
  (a, b, level) = (rng.below(5000), rng.below(20000), rng.normal())
  x = List.filled_by(count, _ => level + spread * rng.normal())
  Row { a, b, y: F64(a % 11 + b % 7) + x[0] - 2.0 * x[count - 1] + rng.normal(), x }
})
```

| `count` | Weight | `fit` with a `spread` of 1 | With 0.05 |
|-|-|-|-|
| 100 | None | 1.5 s | 21 s |
| 200 | None | 5.5 s | 89 s, and 1.6 GB more |
| 100 | 1 + (7a + b) % 5000 | 7.0 s | 128 s, and 1.6 GB more |

The times are on four cores. Each should take seconds, as its neighbor does. A spread of 0.05 is a
correlation of 0.9975, far from a drop, and the slopes that I looked at were near the planted ones.
Neither README.md nor NOTES.md warns of this time.

**3. Two groupings can be slow with no weights too,** which may share a cause with bug 1 of the
review above. The predictors are independent normal numbers, and the sales are in two parts:
- 900,000 among random buyers and sellers, each `rng.below(200_000)`.
- A chain of 100,000, in which sale i's buyer is `199_990 + i / 10`, and its seller is that plus
  `rng.below(4)`.

| Predictors | The random sales | The chain | Both |
|-|-|-|-|
| 1 | 0.8 s | 0.04 s | 22 s |
| 20 | 2.3 s | 0.1 s | 68 s |

Both together should take about as long as the two apart. Even a chain of just 1,000 sales makes the
first row take 8 s. README.md warns of slow fits only for three groupings or very uneven weights.

### Known gaps, for the owner to decide
- **A long chain loses more digits than NOTES.md says.** Beside a residual of 1e9 in another set, a
  chain of 50,000 stores had effects off by 0.007, with no weights.
- **Three sparse groupings are slow,** as README.md says. A million random sales among 300,000
  buyers and as many sellers take 1.5 to 3.5 s, and 17 to 24 s once 104 weeks are a third grouping.
