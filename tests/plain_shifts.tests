// Which effects the data lets us compare or add up, worked out with no rounding. The arithmetic is
// modulo a large prime, and it calls nothing in the package.

import random

const prime = 2_147_483_647

// Takes each row's groups, which are numbered together from 0. Returns a random shift of the
// effects that changes no row. Two groups are comparable if every such shift moves them alike.
fn random_shift(rows: [List<Int>], group_count: Size, seed: Int) -> List<Int> {
  // Each equation has a 1 for its own group, and a 0 for those of the earlier equations.
  var equations = List<(Int, List<Int>)>()
  for groups in rows {
    var line = List.filled(group_count, 0)
    for group in groups { line[group] = 1 }
    for (own, earlier) in equations {
      factor = prime - line[own]
      if factor == prime { continue }
      for at, value in earlier { line[at] = (line[at] + factor * value) % prime }
    }

    own = line.find_where(value => value != 0) else continue
    scale = inverse(line[own])
    equations.push((own, line.map(value => value * scale % prime)))
  }

  var rng = random.new(seed)
  var shift = List.filled_by(group_count, _ => rng.below(prime))
  for (own, line) in reverse equations {
    var excess = 0
    for at, value in line { excess = (excess + value * shift[at]) % prime }
    shift[own] = (shift[own] + prime - excess) % prime
  }

  shift
}

// Two random shifts, by grouping and key.
pub type Shifts { numbers: Map<(Int, Int), Int>, all: List<List<Int>> }

// Takes each row's key in each grouping.
pub fn Shifts.new(rows: [List<Int>]) -> Shifts {
  var numbers = Map<(Int, Int), Int>()
  numbered = rows.map(row => {
    List.filled_by(row.size, at => numbers.get_or_insert((at, row[at]), numbers.size))
  })

  Shifts { all: [1, 2].map(seed => random_shift(numbered, numbers.size, seed)), numbers }
}

pub fn Shifts.moves(self, grouping: Int, key: Int) -> List<Int> {
  @all.map(shift => shift[@numbers[(grouping, key)]])
}

// Whether every regression that fits the rows gives these keys the same sum of effects.
pub fn Shifts.leave_alone(self, keys: [Int]) -> Bool {
  @all.all(
    shift => List.filled_by(keys.size, at => shift[@numbers[(at, keys[at])]]).sum() % prime == 0
  )
}

// By Fermat's little theorem, it's the number to the power of prime - 2.
fn inverse(number: Int) -> Int {
  var power = 1
  for bit in reverse 0..31 {
    power = power * power % prime
    if (((prime - 2) >> bit) & 1) == 1 { power = power * number % prime }
  }

  power
}
