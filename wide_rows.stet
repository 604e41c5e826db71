// What's left of the rows, worked out in wide numbers. It's only used if the masses are uneven.

part of columns

// Like `fill`.
fn Columns.wide_tile(self, batch: Size, rows: [Size]) -> List<Wide> {
  var tile = List.filled(rows.size, Wide {}), centers = zero
  for lane, column in @columns.chunk_up_to(batch, width) {
    if column.replacement is some(stored) {
      for at, row in rows {
        (tile[at].high.of[lane], tile[at].low.of[lane]) = (stored.values[row], stored.lows[row])
      }
    } else {
      Variable { values, scale, .. } = column.variable
      for at, row in rows { tile[at].high.of[lane] = values[row] * scale }
      centers.of[lane] = column.center
    }
  }

  subtract_centers(centers, edit tile)
  for at, effects in @effects[batch] {
    subtract_wide(effects, @low_effects[batch][at], @layout.groupings[at].group_of, rows, edit tile)
  }

  tile
}

simd fn subtract_centers(centers: Lanes, edit tile: [Wide]) {
  for edit value in tile { value = value.plus(Wide { high: -centers }) }
}

simd fn subtract_wide(
  highs: [Lanes],
  lows: [Lanes],
  group_of: [u32],
  rows: [Size],
  edit tile: [Wide],
) {
  require tile.size == rows.size

  for at, row in rows {
    tile[at] = tile[at].plus(Wide { high: -highs[group_of[row]], low: -lows[group_of[row]] })
  }
}

simd fn round_tile(wide: [Wide], edit tile: [Lanes]) {
  require tile.size == wide.size

  for at, value in wide { tile[at] = value.high }
}

// Adds some rows to the totals, and leaves them rounded in `tile`, for the rest of the survey.
fn Survey.add_wide_totals(
  edit self,
  layout: Layout,
  rows: [Size],
  take wide: List<Wide>,
  edit tile: [Lanes],
) {
  round_tile(wide, edit tile)
  weigh_wide(layout.masses.of_rows, rows, edit wide)
  for at, groups in layout.groupings { @totals[at].add_wide(groups.group_of, rows, wide) }
}

simd fn weigh_wide(masses: [F64], rows: [Size], edit tile: [Wide]) {
  require tile.size == rows.size

  for at, row in rows { tile[at] = tile[at].times(masses[row]) }
}

simd fn add_wide(edit highs: [Lanes], edit lows: [Lanes], other: [Lanes]) {
  require highs.size == other.size, lows.size == other.size

  for at, high in other {
    sum = Wide { high: highs[at], low: lows[at] }.plus(Wide { high })
    (highs[at], lows[at]) = (sum.high, sum.low)
  }
}

// Like `sum_by_row`. Returns the high parts and the low parts.
fn Columns.wide_sum_by_row(self, multiples: [F64]) -> (List<F64>, List<F64>) {
  parts = tiles.map_parts(@layout.rows, rows => {
    var sums = List<(Size, F64, F64)>()
    for some_rows in rows.chunks(tile_size) {
      var tile = List.filled(some_rows.size, Wide {})
      for batch in 0..@batch_count() {
        add_wide_lanes(edit tile, multiples.chunk_up_to(batch, width), @wide_tile(batch, some_rows))
      }

      for at, row in some_rows { sums.push((row, tile[at].high.of[0], tile[at].low.of[0])) }
    }

    sums
  })

  row_count = @layout.groupings[0].group_of.size
  var highs = List.filled(row_count, 0.0), lows = List.filled(row_count, 0.0)
  for sums in parts {
    for (row, high, low) in sums { (highs[row], lows[row]) = (high, low) }
  }

  (highs, lows)
}

simd fn add_wide_lanes(edit sums: [Wide], factors: [F64], tile: [Wide]) {
  require sums.size == tile.size

  for lane, factor in factors {
    if factor == 0.0 { continue }
    for at, values in tile { sums[at] = sums[at].plus(values.only(lane).times(factor)) }
  }
}
