// Why elimination divides evenly, by Bareiss's argument. None of this is compiled.
//
// Take the point and the directions as the rows of a matrix. Each of its minors of size n is a
// multiple of the denominator to the power n - 1. A step keeps that true, and the numbers that it
// divides are minors of size 2.
part of linear

// The point has the denominator as an extra entry, so that an equation's total is one more weight.
spec fn rows_of(point: Vector, denominator: Integer, directions: [Vector]) -> [Row] {
  directions.map(direction => values(direction) + [0]) + [values(point) + [denominator.value()]]
}

spec fn Solutions.rows(self) -> [Row] { rows_of(@point, @denominator, @directions) }

spec data Minor { rows: List<Row>, columns: List<Row> }

spec fn is_minor_of(minor: Minor, rows: [Row]) -> Bool {
  minor.rows.size == minor.columns.size
    and minor.rows.size > 0
    and every row in minor.rows { rows.has(row) }
}

spec fn divides_minors(divisor: Int, rows: [Row]) -> Bool {
  opaque

  every minor: Minor {
    if is_minor_of(minor, rows) {
      is_multiple(determinant(minor.rows, minor.columns), divisor.power(minor.rows.size - 1))
    }
  }
}

proof fn one_divides_minors(rows: [Row]) {
  claim divides_minors(1, rows)

  prove every minor: Minor {
    is_multiple(determinant(minor.rows, minor.columns), Int(1).power(minor.rows.size - 1))
  } by {
    power_of_one(minor.rows.size - 1)
  }
}

proof fn power_of_one(n: Int) { claim Int(1).power(n) == 1 }

proof fn power_is_not_zero(base: Int, n: Int) {
  require base != 0
  claim base.power(n) != 0
}

pub proof fn dot_of_extended(a: [Int], a_last: Int, b: [Int], b_last: Int) {
  require a.size == b.size
  claim dot(a + [a_last], b + [b_last]) == dot(a, b) + a_last * b_last
}

// What `eliminate` divides is a minor of two rows, whose columns are the equation and an axis.
proof fn row_divides(divisor: Int, rows: [Row], pivot: Row, row: Row, weights: Row, at: Int) {
  require divides_minors(divisor, rows), rows.has(pivot), rows.has(row)
  require 0 <= at < row.size, pivot.size == row.size
  claim is_multiple(row[at] * dot(weights, pivot) - pivot[at] * dot(weights, row), divisor)

  unit = range_list(0, row.size).map(i => if i == at { 1 } else { 0 })
  axis_picks(unit, at, row)
  determinants.two_by_two(pivot, row, weights, unit)

  // The claim on the rows covers this minor.
  prove is_minor_of(Minor { rows: [pivot, row], columns: [weights, unit] }, rows)
  prove divisor.power(1) == divisor
}

spec fn divides_mix(divisor: Int, x: [Int], a: Int, y: [Int], b: Int) -> Bool {
  x.size == y.size and every i in 0..x.size { is_multiple(x[i] * a - y[i] * b, divisor) }
}

proof fn step_divides(solutions: Solutions, at: Int, weights: [Int], total: Int) {
  require weights.size == solutions.point.size, 0 <= at < solutions.directions.size

  spec divisor = solutions.denominator.value()
  spec point = values(solutions.point)
  spec pivot = values(solutions.directions[at])
  spec slope = dot(weights, pivot)
  claim divides_mix(divisor, point, slope, pivot, dot(weights, point) - divisor * total)
  claim every direction in solutions.directions {
    divides_mix(divisor, values(direction), slope, pivot, dot(weights, values(direction)))
  } by {
    vector_divides(solutions, at, weights, total, values(direction), 0)
  }

  vector_divides(solutions, at, weights, total, point, divisor)
}

proof fn vector_divides(
  solutions: Solutions,
  at: Int,
  weights: [Int],
  total: Int,
  vector: [Int],
  extra: Int,
) {
  require weights.size == solutions.point.size, 0 <= at < solutions.directions.size
  require vector.size == weights.size, solutions.rows().has(vector + [extra])

  spec divisor = solutions.denominator.value()
  spec pivot = values(solutions.directions[at])
  spec excess = dot(weights, vector) - extra * total
  claim divides_mix(divisor, vector, dot(weights, pivot), pivot, excess)

  dot_of_extended(weights, -total, pivot, 0)
  prove every i in 0..vector.size {
    is_multiple(vector[i] * dot(weights, pivot) - pivot[i] * excess, divisor)
  } by {
    row_divides(divisor, solutions.rows(), pivot + [0], vector + [extra], weights + [-total], i)
  }
}

// Each new minor is an old one that's a size larger, times a power of the slope.
proof fn reducing_keeps_minors(olds: [Row], news: [Row], pivot: Row, weights: Row, divisor: Int) {
  spec slope = dot(weights, pivot)

  require divides_minors(divisor, olds), olds.has(pivot), divisor != 0, slope != 0
  require every new in news {
    any was in olds { is_reduced(new, was, pivot, weights, divisor) }
  }

  claim divides_minors(slope, news)

  prove every minor: Minor {
    if is_minor_of(minor, news) {
      is_multiple(determinant(minor.rows, minor.columns), slope.power(minor.rows.size - 1))
    }
  } by {
    size = minor.rows.size
    sources = minor.rows.map(new => source_of(new, olds, pivot, weights, divisor))
    prove every i in 0..size {
      olds.has(sources[i]) and is_reduced(minor.rows[i], sources[i], pivot, weights, divisor)
    }

    larger = Minor { rows: [pivot] + sources, columns: [weights] + minor.columns }
    determinants.condensation(minor.rows, sources, pivot, weights, divisor, minor.columns)
    power_is_not_zero(divisor, size)
    cancel_factors(
      determinant(minor.rows, minor.columns),
      determinant(larger.rows, larger.columns),
      divisor.power(size),
      slope,
      slope.power(size - 1),
    )
  }
}

spec fn source_of(new: Row, olds: [Row], pivot: Row, weights: Row, divisor: Int) -> Row {
  claim if any was in olds { is_reduced(new, was, pivot, weights, divisor) } {
    olds.has(result) and is_reduced(new, result, pivot, weights, divisor)
  }

  olds.first_where(was => is_reduced(new, was, pivot, weights, divisor)) else []
}

proof fn cancel_factors(small: Int, large: Int, scale: Int, slope: Int, power: Int) {
  require scale != 0, slope != 0, is_multiple(large, scale)
  require small * slope * scale == large * (power * slope)
  claim is_multiple(small, power)

  times = large / scale
  prove large == times * scale
  prove small * scale == large * power
}

// `Solutions.add` proves the claim on its type by this, so it can't take the result as a Solutions.
proof fn step_keeps_minors(
  before: Solutions,
  point: Vector,
  denominator: Integer,
  directions: [Vector],
  at: Int,
  weights: [Int],
  total: Int,
) {
  require 0 <= at < before.directions.size, weights.size == before.point.size

  spec divisor = before.denominator.value()
  spec pivot = values(before.directions[at])
  spec rest = before.directions.swap_removed(at)
  spec slope = dot(weights, pivot)
  spec excess = dot(weights, values(before.point)) - divisor * total

  require denominator.value() == slope, slope != 0
  require is_mix(values(point), divisor, values(before.point), slope, pivot, excess)
  require directions.size == rest.size
  require every i in 0..rest.size {
    is_eliminated(directions[i], rest[i], before.directions[at], weights, divisor)
  }

  claim divides_minors(slope, rows_of(point, denominator, directions))

  olds = before.rows()
  news = rows_of(point, denominator, directions)
  prove every i in 0..news.size {
    any was in olds {
      is_reduced(news[i], was, pivot + [0], weights + [-total], divisor)
    }
  } by {
    if i < rest.size {
      was_at = if i == at { rest.size } else { i }
      prove olds[was_at] == values(rest[i]) + [0]
      dot_of_extended(weights, -total, values(rest[i]), 0)
    } else {
      dot_of_extended(weights, -total, values(before.point), divisor)
      prove is_reduced(news[i], olds[i + 1], pivot + [0], weights + [-total], divisor)
    }
  }

  reducing_keeps_minors(olds, news, pivot + [0], weights + [-total], divisor)
}
