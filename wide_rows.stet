// What's left of the rows, worked out in wide numbers. precision.stet says when.

part of columns

// Like `fill`.
fn Columns.wide_tile(self, batch: Size, rows: [Size]) -> List<Wide> {
  var tile = List.filled(rows.size, Wide {}), centers = zero
  for lane, column in @columns.chunk_up_to(batch, width) {
    if column.replacement is some(stored) {
      ByRow { values, lows } = stored.by_row
      for at, row in rows { tile[at].high.of[lane] = values[row] }
      if lows.is_empty() { continue }
      for at, row in rows { tile[at].low.of[lane] = lows[row] }
    } else {
      Variable { values, scale, .. } = column.variable
      for at, row in rows { tile[at].high.of[lane] = values[row] * scale }
      centers.of[lane] = column.center
    }
  }

  subtract_centers(centers, edit tile)
  for at, effects in @effects[batch] {
    lows = @low_effects[batch].get(at) else []
    subtract_wide(effects, lows, @layout.groupings[at].group_of, rows, edit tile)
  }

  tile
}

simd fn subtract_centers(centers: Lanes, edit tile: [Wide]) {
  for edit value in tile { value = value.plus(Wide { high: -centers }) }
}

simd fn subtract_wide(
  highs: [Lanes],
  lows: [Lanes],
  group_of: [u32],
  rows: [Size],
  edit tile: [Wide],
) {
  require tile.size == rows.size

  for at, row in rows {
    group = group_of[row]
    low = if lows.is_empty() { zero } else { lows[group] }
    tile[at] = tile[at].plus(Wide { high: -highs[group], low: -low })
  }
}

simd fn round_tile(wide: [Wide], edit tile: [Lanes]) {
  require tile.size == wide.size

  for at, value in wide { tile[at] = value.high }
}

// Adds some rows to the totals, and leaves them rounded in `tile`, for the rest of the survey.
fn Survey.add_wide_totals(
  edit self,
  layout: Layout,
  rows: [Size],
  take wide: List<Wide>,
  edit tile: [Lanes],
) {
  round_tile(wide, edit tile)
  if layout.masses.are_given() { weigh_wide(layout.masses.of_rows, rows, edit wide) }
  for at, groups in layout.groupings { @totals[at].add_wide(groups.group_of, rows, wide) }
}

simd fn weigh_wide(masses: [F64], rows: [Size], edit tile: [Wide]) {
  require tile.size == rows.size

  for at, row in rows { tile[at] = tile[at].times(Lanes(_ => masses[row])) }
}

simd fn add_wide(edit highs: [Lanes], edit lows: [Lanes], other: [Lanes]) {
  require highs.size == other.size, lows.size == other.size

  for at, high in other {
    sum = Wide { high: highs[at], low: lows[at] }.plus(Wide { high })
    (highs[at], lows[at]) = (sum.high, sum.low)
  }
}

// Like `sums`.
simd fn Columns.wide_sums(self, changes: [Change], is_needed: [Bool], rows: [Size]) -> List<ByRow> {
  var rests = List.filled_by(is_needed.size, batch => {
    if is_needed[batch] { @wide_tile(batch, rows) } else { [] }
  })

  var sums = List<ByRow>(), terms = List.filled(rows.size, Wide {})
  for change in changes {
    terms.fill(Wide {})
    for batch, tile in rests {
      factors = factors_of(change, batch)
      if factors == zero { continue }
      for at, rest in tile { terms[at] = terms[at].plus(rest.times(factors)) }
    }

    lane = change.at % width
    for at, edit rest in rests[change.at / width] {
      terms[at] = terms[at].total()
      (rest.high.of[lane], rest.low.of[lane]) = (terms[at].high.of[0], terms[at].low.of[0])
    }

    sums.push(ByRow {
      values: terms.map(sum => sum.high.of[0]),
      lows: terms.map(sum => sum.low.of[0]),
    })
  }

  sums
}
