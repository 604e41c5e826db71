// A slope's variance, and the limits under which it says nothing about the slope's error.

// A variance this small beside that of unrelated rows means that the clusters' totals canceled.
const canceled = 1e-12

// With large counts, rounding can leave more than that. It leaves up to this share of the variance
// that makes each row a cluster, or up to `canceled` where several clusterings' are subtracted.
const canceled_with_counts = 1e-20

// A variance this small beside a typical one means that the slope's own rows were fitted exactly,
// so that nothing in them shows how noisy they are.
const fitted_exactly = 1e-16

// One slope's variance, and what it would be in other cases.
pub data Variance {
  value: F64,
  of_clusters: List<F64>,  // With each clustering alone.
  of_rows: F64,            // With a cluster for each row.
  unrelated: F64,          // With no clusters,
  of_pulls: F64,           // and then with residuals of 1,
  typical: F64,            // or with typical ones.
  most: F64,               // The most that these residuals could give, in any rows.
}

// About how large the sums were that made it.
pub fn Variance.gross(self) -> F64 {
  if @of_clusters.is_empty() { @unrelated } else { @of_clusters.sum() + @of_rows }
}

// If so, the slope gets no standard error.
pub fn Variance.is_lost(self, row_count: Size) -> Bool {
  if @unrelated < fitted_exactly * @typical { return true }

  (share_of_rows, margin) = match @of_clusters.size {
    0 => (0.0, 0.0)
    1 => (canceled_with_counts, 0.0)
    else => (canceled, @error_of_difference(row_count))
  }

  @value < share_of_rows * @of_rows or @value < canceled * @unrelated + margin
}

// Several clusterings' variance is a difference, which keeps the rounding of its sums and of their
// influences, even in a fit to every digit.
fn Variance.error_of_difference(self, row_count: Size) -> F64 {
  // Each addition rounds by up to half an epsilon of the sum so far, which on average is half of
  // the whole. That makes a quarter of an epsilon for each row.
  of_sums = F64(row_count) / 4.0 * @gross()

  // An influence is the product of a few rounded numbers, so this allows it two epsilons of the
  // most that it could be. Squaring it doubles that.
  of_influences = 4.0 * @gross().sqrt() * @most.sqrt()
  F64.epsilon() * (of_sums + of_influences)
}
