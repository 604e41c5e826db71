// Weights and counts for tests whose records are row numbers.

import within { Model }

pub table WeightScheme | most_weight: F64 | most_count: F64 {
  plain                | 1.0              | 1.0
  mild                 | 1e3              | 1.0
  uneven               | 1e9              | 1.0
  counted              | 1.0              | 1e12
}

pub fn WeightScheme.weight(self, row: Int) -> F64 { @most_weight.pow(power_of(row)) }

pub fn WeightScheme.count(self, row: Int) -> Int {
  @most_count.pow(power_of(row)).to_int() else panic("it's under 10^15")
}

pub fn WeightScheme.add_to(self, edit model: Model<Int, Int>) {
  if @most_weight > 1.0 { model.weight_by(row => @weight(row)) }
  if @most_count > 1.0 { model.count_by(row => @count(row)) }
}

fn power_of(row: Int) -> F64 { F64(row * 37 % 101) / 100.0 }
