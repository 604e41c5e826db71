// A row's influence on a slope is how far its residual pulls that slope. The influences add up to
// zero, and their spread gives the slope's standard error. They're worked out a tile at a time.

import parallel
import ./columns { Columns }
import ./lanes { Lanes, width, zero, zeros }
import ./layout { Groups, Layout }
import ./least_squares { Solution }
import ./runs { Runs }
import ./tiles { Totals, tile_size }

// A number for each predictor, in the lane of its column.
pub type ByPredictor = List<Lanes>

// `factors` has, for each batch of answers, what each column adds to it. A predictor's answer is
// its weight, and the outcome's is the residual.
pub type Influences { layout: read Layout, columns: read Columns, factors: List<List<Lanes>> }

// Space for one tile. `rests` and `influences` have a list for each batch.
type Tile { rests: List<List<Lanes>>, influences: List<List<Lanes>>, residuals: List<F64> }

pub fn Influences.new(layout: Layout, columns: Columns, solution: Solution) -> Influences {
  from layout, columns

  answers = solution.weights + [solution.residuals]
  factors = answers.chunks(width).map(batch => {
    List.filled_by(width * columns.batch_count(), column => Lanes(lane => {
      if lane < batch.size and column < columns.count() { batch[lane][column] } else { 0.0 }
    }))
  })

  Influences { layout, columns, factors }
}

fn Influences.new_tile(self) -> Tile {
  size = min(tile_size, @layout.rows.size)
  Tile {
    rests: @factors.map(_ => zeros(size)),
    influences: @factors.map(_ => zeros(size)),
    residuals: List.filled(size, 0.0),
  }
}

fn Influences.fill(self, rows: [Size], edit tile: Tile) {
  @fill_pulls(rows, edit tile)
  tile.apply_residuals(rows.size)
}

// Finds the residuals, and each row's pull: the influence that a residual of 1 would give it.
fn Influences.fill_pulls(self, rows: [Size], edit tile: Tile) {
  count = rows.size
  for batch, edit rests in tile.rests { @columns.fill(batch, rows, edit rests[..count]) }
  for batch, edit answers in tile.influences {
    answers[..count].fill(zero)
    for other, rests in tile.rests {
      add_answers(rests[..count], @factors[batch].chunk(other, width), edit answers[..count])
    }
  }

  outcome = @columns.count() - 1
  for at, answers in tile.influences[outcome / width][..count] {
    tile.residuals[at] = answers.of[outcome % width]
  }

  for edit answers in tile.influences { @layout.masses.apply(rows, edit answers[..count]) }
}

fn Tile.apply_residuals(edit self, count: Size) {
  for edit pulls in @influences { scale(edit pulls[..count], @residuals[..count]) }
}

simd fn add_answers(rests: [Lanes], factors: [Lanes], edit answers: [Lanes]) {
  require factors.size == width, answers.size == rests.size

  for at, edit answer in answers {
    var sum = answer
    for lane in 0..width { sum += factors[lane] * rests[at].of[lane] }
    answer = sum
  }
}

simd fn scale(edit values: [Lanes], factors: [F64]) {
  require factors.size == values.size

  for at, factor in factors { values[at] *= factor }
}

pub data Spread {
  residuals: List<F64>,
  squares: List<Squares>,          // For each batch.
  of_clusters: List<ByPredictor>,  // The sums of the squares of each clustering's total influences.
}

// Sums of the squares of the rows' influences, of their copies' influences, and of those copies'
// pulls. A row's influence is that of all its copies together.
pub data Squares { of_rows: Lanes = zero, of_copies: Lanes = zero, of_pulls: Lanes = zero }

fn Squares.add(edit self, other: Squares) {
  @of_rows += other.of_rows
  @of_copies += other.of_copies
  @of_pulls += other.of_pulls
}

// The residuals are multiplied by `unit`.
pub fn Influences.spread(self, clusterings: [Groups], unit: F64) -> Spread {
  masses = @layout.masses
  var residuals = List.filled(@layout.rows.size, 0.0)
  bounds = tiles.part_bounds(residuals.size)
  parts = parallel.map_parts(edit residuals, bounds, (part, edit of_part) => {
    rows = @layout.rows[bounds[part]..bounds[part + 1]]
    var totals = clusterings.map(clusters => @factors.map(_ => Totals.new(clusters, rows)))
    var tile = @new_tile(), squares = @factors.map(_ => Squares {})
    for start in 0..rows.size by tile_size {
      some_rows = rows[start..].first_items(tile_size)
      @fill_pulls(some_rows, edit tile)
      for batch, all in tile.influences {
        squares[batch].of_pulls += masses.squares_of_copies(some_rows, all[..some_rows.size])
      }

      tile.apply_residuals(some_rows.size)
      for at, edit residual in of_part[start..start + some_rows.size] {
        residual = unit * tile.residuals[at]
      }

      for batch, all in tile.influences {
        influences = all[..some_rows.size]
        squares[batch].of_rows += lanes.dot(influences, influences)
        squares[batch].of_copies += masses.squares_of_copies(some_rows, influences)
        for clustering, clusters in clusterings {
          totals[clustering][batch].add(clusters.group_of, some_rows, influences)
        }
      }
    }

    (squares, totals)
  })

  var squares = @factors.map(_ => Squares {})
  for (of_part, _) in parts {
    for batch, each in of_part { squares[batch].add(each) }
  }

  of_clusters = List.filled_by(
    clusterings.size,
    clustering => List.filled_by(@factors.size, batch => {
      totals = tiles.merged(clusterings[clustering], parts.map(part => part.1[clustering][batch]))
      lanes.dot(totals, totals)
    }),
  )

  Spread { residuals, squares, of_clusters }
}

// A cell is the rows that share a cluster in both clusterings. Returns the sum of the products of
// the influences of each two different rows in a cell. A row that's alone in its cell isn't even
// read.
pub fn Influences.overlap(self, one: Groups, other: Groups) -> ByPredictor {
  both: [read Groups; 2] = [one, other]
  lead = Int(one.count() < other.count())
  bounds = runs.ranges_of(both[lead].sizes, @layout.rows.size)
  parts = parallel.filled_by(bounds.size - 1, part => {
    @overlap_in(both[lead], both[1 - lead], bounds[part], bounds[part + 1])
  })

  var products = zeros(@factors.size)
  for part in parts { lanes.add(edit products, part) }
  products
}

// Does that for the clusters of `lead` that are in `first..end`.
fn Influences.overlap_in(self, lead: Groups, other: Groups, first: Size, end: Size) -> ByPredictor {
  sorted = Runs.new(@layout, lead, first, end, [other.group_of])
  (cell_of, cell_count) = number_cells(sorted, other.sizes.size)
  var next = sorted.first_places(), totals = @factors.map(_ => zeros(cell_count))
  var products = zeros(@factors.size), tile = @new_tile()
  var rows = [Size(0); tile_size], cells = [u32(0); tile_size], count = 0
  runs.visit_rows(@layout, lead.group_of, first, end, found => {
    for row in found {
      run = lead.group_of[row] - first
      (rows[count], cells[count]) = (row, cell_of[next[run]])
      next[run] += 1
      count += Int(cells[count] != alone)
      if count == tile_size {
        @add_to_cells(rows, cells, edit tile, edit totals, edit products)
        count = 0
      }
    }
  })

  @add_to_cells(rows[..count], cells[..count], edit tile, edit totals, edit products)
  products
}

// The cell of a row that shares it with no other. It gets no total.
const alone: u32 = 0

// Returns the cell of each row of the runs, and how many numbers were given out.
fn number_cells(sorted: Runs, cluster_count: Size) -> (List<u32>, Size) {
  var cell_of = List.filled(sorted.row_count(), alone), cell_count = 1

  // For each cluster, where it last appeared.
  var last_seen = List.filled(cluster_count, -1)
  for number in 0..sorted.count() {
    run = sorted.run(number)
    for row, cluster in run.members {
      at = run.start + row
      before = replace(edit last_seen[cluster], at)
      if before < run.start { continue }
      if cell_of[before] == alone {
        cell_of[before] = u32(cell_count)
        cell_count += 1
      }

      cell_of[at] = cell_of[before]
    }
  }

  (cell_of, cell_count)
}

fn Influences.add_to_cells(
  self,
  rows: [Size],
  cells: [u32],
  edit tile: Tile,
  edit totals: [List<Lanes>],
  edit products: [Lanes],
) {
  @fill(rows, edit tile)
  for batch, influences in tile.influences {
    products[batch] += add_up(cells, influences[..rows.size], edit totals[batch]) * 2.0
  }
}

// Returns the sum of each influence's products with the earlier ones in its cell.
simd fn add_up(cells: [u32], influences: [Lanes], edit totals: [Lanes]) -> Lanes {
  require influences.size == cells.size

  var products = zero
  for at, cell in cells {
    products += totals[cell] * influences[at]
    totals[cell] += influences[at]
  }

  products
}
