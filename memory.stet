// Filling a long new list on one core is mostly a wait for the system to supply its pages.

// Returns `count` zeros, whose pages all the cores have fetched.
pub fn ready<T: Plain>(count: Size, zero: T) -> List<T> {
  claim result.size == count

  var items = List.filled(count, zero)
  items.parallel_chunks(1 << 17, (_, edit chunk) => {
    for at in 0..chunk.size by 512 { chunk[at] = zero }
  })

  items
}

// Returns an empty list with such room for `count` items.
pub fn room_for<T: Plain>(count: Size, zero: T) -> List<T> {
  claim result.is_empty()

  var items = ready(count, zero)
  items.clear()
  items
}

// Returns each record's value.
pub fn read_each<Record: Any, T: Plain>(
  records: [Record],
  zero: T,
  value_of: fn(Record) -> T,
) -> List<T> {
  claim result.size == records.size
  claim every row, record in records { identical(result[row], value_of(record)) }

  // This loop only waits for memory, and the shorter it is, the more records are fetched at once.
  var all = ready(records.size, zero)
  for row, edit value in all { value = value_of(records[row]) }
  all
}
