// Passes over what's left of the rows.

part of columns

// Works out what's left of a batch in some rows. A lane with no column gets 0.
pub fn Columns.fill(self, batch: Size, rows: [Size], edit tile: [Lanes]) {
  require batch * width < @columns.size, tile.size == rows.size

  if @fills_wide() { return round_tile(@wide_tile(batch, rows), edit tile) }
  columns = @columns.chunk_up_to(batch, width)
  var sources = [columns[0].variable.values; width], scales = zero, centers = zero
  for lane, column in columns {
    if column.replacement is some(stored) {
      (sources[lane], scales.of[lane]) = (stored.by_row.values[..], 1.0)
    } else {
      (sources[lane], scales.of[lane]) = (column.variable.values, column.variable.scale)
      centers.of[lane] = column.center
    }
  }

  load(sources, rows, edit tile)
  rescale(scales, centers, edit tile)
  for at, effects in @effects[batch] {
    subtract(effects, @layout.groupings[at].group_of, rows, edit tile)
  }
}

fn load(sources: [[F64]; width], rows: [Size], edit tile: [Lanes]) {
  require tile.size == rows.size

  // With their sizes known to be equal, one test of a row covers all eight.
  size = sources[0].size
  (a, b, c, d) = (sources[0], sources[1][..size], sources[2][..size], sources[3][..size])
  (e, f, g, h) = (sources[4][..size], sources[5][..size], sources[6][..size], sources[7][..size])
  for at, row in rows {
    edit values = tile[at].of
    (values[0], values[1], values[2], values[3]) = (a[row], b[row], c[row], d[row])
    (values[4], values[5], values[6], values[7]) = (e[row], f[row], g[row], h[row])
  }
}

// Reading a vector right after its lanes were written would stall, so this isn't part of `load`.
simd fn rescale(scales: Lanes, centers: Lanes, edit tile: [Lanes]) {
  for at in 0..tile.size { tile[at] = tile[at] * scales - centers }
}

simd fn subtract(effects: [Lanes], group_of: [u32], rows: [Size], edit tile: [Lanes]) {
  require tile.size == rows.size

  for at, row in rows { tile[at] -= effects[group_of[row]] }
}

// What one part of the rows adds up to. `products` has a vector for each partner's column.
type Survey {
  totals: List<Totals>,
  squares: Lanes = zero,
  largest: Lanes = zero,
  products: List<Lanes>,
}

// Sums up a batch, and notes its largest numbers, and its products with the `partners` batches.
// If it `keeps_errors`, so do the groups' totals, as wide ones always do.
fn Columns.survey(edit self, batch: Size, partners: [Size], keeps_errors: Bool) -> Summary {
  parts = tiles.map_parts(@layout.rows, rows => @survey_part(batch, rows, partners, keeps_errors))

  var squares = zero, largest = zero, products = zeros(partners.size * width)
  for part in parts {
    squares += part.squares
    largest = largest.or_larger(part.largest)
    lanes.add(edit products, part.products)
  }

  var limits = no_limits
  for at in batch * width..min(batch * width + width, @count()) {
    @largest[at] = largest.of[at % width]
    limits.of[at % width] = @limit_of(at, @largest[at])
    for place, product in products {
      other = partners[place / width] * width + place % width
      if other >= @count() { continue }
      @products[at][other] = product.of[at % width]
      @products[other][at] = product.of[at % width]
    }
  }

  totals = List.filled_by(@layout.groupings.size, at => {
    groups = @layout.groupings[at]
    of_parts: List<read Totals> = parts.map(part => part.totals[at])
    if @sweeps_wide(batch) {
      tiles.merged_wide(groups, of_parts)
    } else {
      tiles.merged(groups, of_parts)
    }
  })

  Summary { totals, squares, largest, limits, is_wide: @sweeps_wide(batch) }
}

fn Columns.survey_part(
  self,
  batch: Size,
  rows: [Size],
  partners: [Size],
  keeps_errors: Bool,
) -> Survey {
  (masses, is_wide) = (@layout.masses, @sweeps_wide(batch))
  var survey = Survey {
    totals: @layout.groupings.map(groups => Totals.new(groups, rows, keeps_errors or is_wide)),
    products: zeros(partners.size * width),
  }

  size = min(tile_size, rows.size)
  var tile = zeros(size), other_tile = zeros(size), weighted_tile = List<Lanes>()
  for some_rows in rows.chunks(tile_size) {
    count = some_rows.size
    if is_wide {
      survey.add_wide_totals(@layout, some_rows, @wide_tile(batch, some_rows), edit tile[..count])
    } else {
      @fill(batch, some_rows, edit tile[..count])
    }

    if masses.are_given() {
      weighted_tile.clear()
      weighted_tile.extend(tile[..count])
      masses.apply(some_rows, edit weighted_tile)
    }

    weighted = if masses.are_given() { weighted_tile[..] } else { tile[..count] }
    survey.measure(tile[..count], weighted)
    if not is_wide {
      for at, groups in @layout.groupings {
        survey.totals[at].add(groups.group_of, some_rows, weighted)
      }
    }

    for place, partner in partners {
      if partner != batch { @fill(partner, some_rows, edit other_tile[..count]) }
      other = if partner == batch { tile[..count] } else { other_tile[..count] }
      add_products(weighted, other, edit survey.products.chunk(place, width))
    }
  }

  survey
}

simd fn Survey.measure(edit self, tile: [Lanes], weighted: [Lanes]) {
  require weighted.size == tile.size

  var squares = zero, largest = @largest
  for at, values in tile {
    squares += values * weighted[at]
    largest = largest.or_larger(values)
  }

  @squares += squares
  @largest = largest
}

simd fn add_products(tile: [Lanes], partner: [Lanes], edit products: [Lanes]) {
  require partner.size == tile.size, products.size == width

  var sums = [zero; width]
  for at, values in tile {
    for lane in 0..width { sums[lane] += values * partner[at].of[lane] }
  }

  for lane in 0..width { products[lane] += sums[lane] }
}
