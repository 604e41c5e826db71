// Works out sums of multiples of the columns, row by row. Many take only one pass over the rows.

part of columns

// A number for each row, or 0 if it isn't used. `lows` are the low parts, if they're wide.
type ByRow { values: List<F64> = [], lows: List<F64> = [] }

// The cores share out this many rows at a time, so that their sums needn't all be kept twice.
const block_size = 32 * tile_size

// It's worked out as it would be to replace the first column, and is wide only if that would be.
pub fn Columns.sum_by_row(self, multiples: [F64]) -> List<F64> {
  var sums = @sums_by_row([Change { at: 0, multiples }])
  take sums.remove(0).values
}

// Returns what each change would leave in its column.
fn Columns.sums_by_row(self, changes: [Change]) -> List<ByRow> {
  is_wide = changes.any(change => @stores_wide(change.at))
  row_count = @layout.groupings[0].group_of.size
  var sums = changes.map(_ => ByRow {
    values: List.filled(row_count, 0.0),
    lows: List.filled(if is_wide { row_count } else { 0 }, 0.0),
  })

  // A batch is left out if no change reads or writes it.
  is_needed = List.filled_by(@batch_count(), batch => changes.any(change => {
    change.at / width == batch or factors_of(change, batch) != zero
  }))

  for block in @layout.rows.chunks(block_size) {
    found = parallel.filled_by(block.size.ceil_div(tile_size), tile => {
      rows = block.chunk_up_to(tile, tile_size)
      if is_wide { @wide_sums(changes, is_needed, rows) } else { @sums(changes, is_needed, rows) }
    })

    sums.parallel_each((number, edit all) => {
      for tile, of_tile in found {
        rows = block.chunk_up_to(tile, tile_size)
        for at, value in of_tile[number].values { all.values[rows[at]] = value }
        for at, low in of_tile[number].lows { all.lows[rows[at]] = low }
      }
    })
  }

  sums
}

fn factors_of(change: Change, batch: Size) -> Lanes {
  Lanes(lane => change.multiples.get(batch * width + lane) else 0.0)
}

// The same for one tile, with a number for each of its rows.
simd fn Columns.sums(self, changes: [Change], is_needed: [Bool], rows: [Size]) -> List<ByRow> {
  var rests = is_needed.map(needed => zeros(if needed { rows.size } else { 0 }))
  for batch, edit tile in rests {
    if is_needed[batch] { @fill(batch, rows, edit tile) }
  }

  var sums = List<ByRow>(), terms = zeros(rows.size)
  for change in changes {
    terms.fill(zero)
    for batch, tile in rests {
      factors = factors_of(change, batch)
      if factors != zero { lanes.add_multiple(edit terms, factors, tile) }
    }

    values = terms.map(each => each.sum())
    for at, value in values { rests[change.at / width][at].of[change.at % width] = value }
    sums.push(ByRow { values })
  }

  sums
}
