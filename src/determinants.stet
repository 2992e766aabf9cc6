// Determinants, which show why elimination divides evenly. None of this is compiled.
//
// A matrix is given as a list of rows and a list of columns, and each entry is the dot product of
// its column and its row.
import ./linear { dot, dot_is_linear, is_mix }

pub type Row = List<Int>

pub spec fn determinant(rows: [Row], columns: [Row]) -> Int {
  decreases (rows.size, 0)

  if rows.size == 0 { return 1 }
  expansion(rows[..rows.size - 1], rows[rows.size - 1], columns, columns.size)
}

// Laplace's expansion along a last row, over the columns before `end`.
pub spec fn expansion(above: [Row], row: [Int], columns: [Row], end: Int) -> Int {
  decreases (above.size, max(end, 0) + 1)

  if not (0 < end <= columns.size) { return 0 }
  dot(columns[end - 1], row) * determinant(above, columns.without(end - 1))
    - expansion(above, row, columns, end - 1)
}

proof fn expansion_is_linear(
  above: [Row],
  z: [Int],
  c: Int,
  x: [Int],
  a: Int,
  y: [Int],
  b: Int,
  columns: [Row],
  end: Int,
) {
  require is_mix(z, c, x, a, y, b), 0 <= end <= columns.size
  claim expansion(above, z, columns, end) * c
    == expansion(above, x, columns, end) * a - expansion(above, y, columns, end) * b
  decreases end

  if end > 0 {
    dot_is_linear(columns[end - 1], z, c, x, a, y, b, columns[end - 1].size)
    expansion_is_linear(above, z, c, x, a, y, b, columns, end - 1)
  }
}

proof fn expansion_scales(
  one: [Row],
  a: Int,
  other: [Row],
  b: Int,
  row: [Int],
  columns: [Row],
  end: Int,
) {
  require 0 <= end <= columns.size
  require every at in 0..columns.size {
    determinant(one, columns.without(at)) * a == determinant(other, columns.without(at)) * b
  }

  claim expansion(one, row, columns, end) * a == expansion(other, row, columns, end) * b
  decreases end

  if end > 0 { expansion_scales(one, a, other, b, row, columns, end - 1) }
}

// The expansion along two last rows, with `a` in the columns before `a_end` and `b` in those before
// `b_end`.
spec fn double_expansion(
  above: [Row],
  a: [Int],
  b: [Int],
  columns: [Row],
  a_end: Int,
  b_end: Int,
) -> Int {
  decreases b_end

  if not (0 < b_end <= columns.size) { return 0 }
  dot(columns[b_end - 1], b) * expansion(above, a, columns.without(b_end - 1), a_end - 1)
    - double_expansion(above, a, b, columns, a_end, b_end - 1)
}

proof fn expands_twice(above: [Row], a: Row, b: [Int], columns: [Row], end: Int) {
  require 0 <= end <= columns.size
  claim expansion(above + [a], b, columns, end)
    == double_expansion(above, a, b, columns, columns.size, end)
  decreases end

  if end > 0 { expands_twice(above, a, b, columns, end - 1) }
}

proof fn one_more_column(above: [Row], a: [Int], b: [Int], columns: [Row], at: Int, end: Int) {
  require 0 <= end <= at < columns.size
  claim double_expansion(above, a, b, columns, at + 1, end)
    == dot(columns[at], a) * expansion(above, b, columns.without(at), end)
      - double_expansion(above, a, b, columns, at, end)
  decreases end

  if end > 0 {
    one_more_column(above, a, b, columns, at, end - 1)
    prove columns.without(end - 1).without(at - 1) == columns.without(at).without(end - 1)
  }
}

proof fn swap_negates(above: [Row], a: [Int], b: [Int], columns: [Row], end: Int) {
  require 0 <= end <= columns.size
  claim double_expansion(above, a, b, columns, end, end)
    == -double_expansion(above, b, a, columns, end, end)
  decreases end

  if end > 0 {
    swap_negates(above, a, b, columns, end - 1)
    one_more_column(above, a, b, columns, end - 1, end - 1)
    one_more_column(above, b, a, columns, end - 1, end - 1)
  }
}

proof fn repeated_row_gives_zero(above: [Row], columns: [Row]) {
  require above.size > 0
  claim expansion(above, above[0], columns, columns.size) == 0
  decreases above.size

  (first, rest, last) = (above[0], above[..above.size - 1], above[above.size - 1])

  // Swapping the last two rows only changes the sign, and moves the repeat closer to the first.
  expands_twice(rest, last, first, columns, columns.size)
  expands_twice(rest, first, last, columns, columns.size)
  swap_negates(rest, first, last, columns, columns.size)
  if rest.size > 0 {
    prove every at in 0..columns.size { determinant(rest + [first], columns.without(at)) == 0 } by {
      repeated_row_gives_zero(rest, columns.without(at))
    }

    expansion_scales(rest + [first], 1, rest, 0, last, columns, columns.size)
  }
}

// Whether `new` is what's left of `was`, once a multiple of the pivot cancels its weighted sum.
pub spec fn is_reduced(new: [Int], was: [Int], pivot: [Int], weights: [Int], divisor: Int) -> Bool {
  is_mix(new, divisor, was, dot(weights, pivot), pivot, dot(weights, was))
}

// Subtracting multiples of the first row changes nothing, so only the scaling counts.
proof fn reducing_scales(
  news: [Row],
  olds: [Row],
  pivot: Row,
  weights: [Int],
  divisor: Int,
  columns: [Row],
) {
  require news.size == olds.size
  require every i in 0..news.size { is_reduced(news[i], olds[i], pivot, weights, divisor) }
  claim determinant([pivot] + news, columns) * divisor.power(news.size)
    == determinant([pivot] + olds, columns) * dot(weights, pivot).power(news.size)
  decreases news.size

  if news.size > 0 {
    last = news.size - 1
    slope = dot(weights, pivot)
    (new_above, old_above) = ([pivot] + news[..last], [pivot] + olds[..last])
    prove ([pivot] + news)[..news.size] == new_above and ([pivot] + olds)[..news.size] == old_above
    prove every at in 0..columns.size {
      determinant(new_above, columns.without(at)) * divisor.power(last)
        == determinant(old_above, columns.without(at)) * slope.power(last)
    } by {
      reducing_scales(news[..last], olds[..last], pivot, weights, divisor, columns.without(at))
    }

    expansion_scales(
      new_above,
      divisor.power(last),
      old_above,
      slope.power(last),
      news[last],
      columns,
      columns.size,
    )
    expansion_is_linear(
      old_above,
      news[last],
      divisor,
      olds[last],
      slope,
      pivot,
      dot(weights, olds[last]),
      columns,
      columns.size,
    )
    repeated_row_gives_zero(old_above, columns)
  }
}

// A first column that's 0 below its top entry just multiplies the determinant by that entry.
proof fn border_multiplies(rows: [Row], columns: [Row], pivot: Row, weights: Row) {
  require rows.size == columns.size, every row in rows { dot(weights, row) == 0 }
  claim determinant([pivot] + rows, [weights] + columns)
    == determinant(rows, columns) * dot(weights, pivot)
  decreases rows.size

  if rows.size > 0 {
    last = rows.size - 1
    prove every at in 0..columns.size {
      determinant([pivot] + rows[..last], [weights] + columns.without(at))
        == determinant(rows[..last], columns.without(at)) * dot(weights, pivot)
    } by {
      border_multiplies(rows[..last], columns.without(at), pivot, weights)
    }

    border_multiplies_expansion(rows[..last], rows[last], columns, pivot, weights, columns.size)
  }
}

proof fn border_multiplies_expansion(
  above: [Row],
  row: [Int],
  columns: [Row],
  pivot: Row,
  weights: Row,
  end: Int,
) {
  require dot(weights, row) == 0, 0 <= end <= columns.size
  require every at in 0..columns.size {
    determinant([pivot] + above, [weights] + columns.without(at))
      == determinant(above, columns.without(at)) * dot(weights, pivot)
  }

  claim expansion([pivot] + above, row, [weights] + columns, end + 1)
    == expansion(above, row, columns, end) * dot(weights, pivot)
  decreases end

  if end > 0 {
    border_multiplies_expansion(above, row, columns, pivot, weights, end - 1)
    prove ([weights] + columns).without(end) == [weights] + columns.without(end - 1)
  }
}

// Chiò's condensation: how a step of elimination relates a minor to one that's a size larger.
pub proof fn condensation(
  news: [Row],
  olds: [Row],
  pivot: Row,
  weights: Row,
  divisor: Int,
  columns: [Row],
) {
  spec slope = dot(weights, pivot)

  require news.size == olds.size, news.size == columns.size, divisor != 0
  require every i in 0..news.size { is_reduced(news[i], olds[i], pivot, weights, divisor) }

  claim determinant(news, columns) * slope * divisor.power(news.size)
    == determinant([pivot] + olds, [weights] + columns) * slope.power(news.size)

  prove every i in 0..news.size { dot(weights, news[i]) == 0 } by {
    dot_is_linear(
      weights,
      news[i],
      divisor,
      olds[i],
      slope,
      pivot,
      dot(weights, olds[i]),
      weights.size,
    )
  }

  border_multiplies(news, columns, pivot, weights)
  reducing_scales(news, olds, pivot, weights, divisor, [weights] + columns)
}

pub proof fn two_by_two(a: Row, b: Row, left: Row, right: Row) {
  claim determinant([a, b], [left, right])
    == dot(left, a) * dot(right, b) - dot(right, a) * dot(left, b)

  prove determinant([a], [left]) == expansion([], a, [left], 1) == dot(left, a)
  prove determinant([a], [right]) == expansion([], a, [right], 1) == dot(right, a)
}
