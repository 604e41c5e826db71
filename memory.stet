// Filling a long new list on one core is mostly a wait for the system to supply its pages.

// Returns `count` zeros, whose pages all the cores have fetched.
pub fn ready<T: Plain>(count: Size, zero: T) -> List<T> {
  claim result.size == count

  var items = List.filled(count, zero)
  items.parallel_chunks(1 << 17, (_, edit chunk) => {
    for at in 0..chunk.size by 512 { chunk[at] = zero }
  })

  items
}

// Returns an empty list with such room for `count` items.
pub fn room_for<T: Plain>(count: Size, zero: T) -> List<T> {
  claim result.is_empty()

  var items = ready(count, zero)
  items.clear()
  items
}
