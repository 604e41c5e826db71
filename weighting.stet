// The records' weights and counts, as they were given.

// Each list has an item for each record. If one wasn't given, its items are all 1.
pub data Weighting { weights: List<F64>? = none, counts: List<Int>? = none }

pub fn Weighting.is_given(self) -> Bool { @weights is not none or @counts is not none }

pub inline fn Weighting.weight(self, row: Int) -> F64 { @weights?.get(row) else 1.0 }
pub inline fn Weighting.count(self, row: Int) -> Int { @counts?.get(row) else 1 }
