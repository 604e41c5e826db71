// Gives the package the same rows that the slow models take.

import within { Model }
import ../testing/numbered { add_groupings, add_predictors }
import ./exact { Record }
import ./plain { Row }

// It's clustered in the first so many ways.
pub fn model_of_rows(rows: [Row], ways: Int = 0) -> Model<Row, Int> {
  var model = Model<Row, Int>.new(rows, row => row.outcome)
  add_predictors(edit model, rows[0].predictors.size, (row, at) => row.predictors[at])
  add_groupings(edit model, rows[0].groups.size, (row, at) => row.groups[at])
  for way in 0..ways { model.cluster_by(row => row.clusters[way]) }
  model
}

// The weights and counts are left to the caller.
pub fn model_of_records(records: [Record], ways: [Int] = []) -> Model<Record, Int> {
  first = records[0].row
  var model = Model<Record, Int>.new(records, each => each.row.outcome)
  add_predictors(edit model, first.predictors.size, (each, at) => each.row.predictors[at])
  add_groupings(edit model, first.groups.size, (each, at) => each.row.groups[at])
  for way in ways { model.cluster_by(each => each.row.clusters[way]) }
  model
}
