// Random numbers for made-up records.

import random

// A number below `count`, by Zipf's law: its chance is in proportion to 1 / (number + 1).
pub fn skewed(edit rng: random.Rng, count: Int) -> Int {
  F64(count + 1).pow(rng.float()).to_int_clamped(1, count) - 1
}
