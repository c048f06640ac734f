// Shares out work, so that its parts can be done side by side, or printed one at a time.

// The indexes from `first` up to, but not including, `end`.
pub data Range { first: Size, end: Size }

// Splits the indexes below `count` into ranges of this size, in order. The last may be shorter.
pub fn split(count: Size, size: Size) -> List<Range> {
  require size > 0
  claim (result.last()?.end else 0) == count

  List.filled_by(count.ceil_div(size), i => Range {
    first: i * size,
    end: min((i + 1) * size, count),
  })
}
