// Layouts for the tests of the package's private modules.

import ../grouping { Grouping, by_label }
import ../layout { Layout }

// Owns what a Layout borrows. Every row is used.
pub type Sample { groupings: List<Grouping>, rows: List<Size> }

pub fn Sample.new(labels: [List<Size>]) -> Sample {
  Sample {
    groupings: labels.map(each => by_label(each)),
    rows: List.filled_by(labels[0].size, row => Size(row)),
  }
}

pub fn Sample.layout(self) -> Layout { Layout.new(@groupings, @rows, []) }

pub fn labeled(rows: Size, label: fn(Int) -> Int) -> List<Size> {
  List.filled_by(rows, row => Size(label(row)))
}
