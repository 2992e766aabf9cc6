// Why a basis gives each row's multiples, and divides evenly. None of this is compiled.
part of linear

spec fn sums_of(weights: [Int], vectors: [Vector]) -> [Int] {
  vectors.map(vector => dot(weights, values(vector)))
}

spec fn totals_of(x: Assignment, rows: [Row]) -> [Int] { rows.map(row => x.sum(row)) }

// Whether a row that no direction changes is a sum of multiples of the kept rows, where its sum
// with each dual is the multiple. It is if its total is that sum of theirs, whatever the unknowns.
spec fn duals_give_multiples(
  width: Int,
  rows: [Row],
  duals: [Vector],
  denominator: Int,
  directions: [Vector],
) -> Bool {
  opaque

  every form: Form {
    every x: Assignment {
      if form.weights.size == width and ignores(form.weights, directions) {
        dot(totals_of(x, rows), sums_of(form.weights, duals)) == x.sum(form.weights) * denominator
      }
    }
  }
}

proof fn spanned_row_adds_up(basis: Basis, row: [Int], x: Assignment) {
  require basis.spans(row)
  claim dot(totals_of(x, basis.rows), sums_of(row, basis.duals))
    == x.sum(row) * basis.denominator.value()
}

proof fn axes_span_nothing(width: Int, directions: [Vector]) {
  require directions.size == width, every i in 0..width { is_axis(values(directions[i]), width, i) }
  claim duals_give_multiples(width, [], [], 1, directions)

  prove every form: Form {
    every x: Assignment {
      if form.weights.size == width and ignores(form.weights, directions) {
        x.sum(form.weights) == 0
      }
    }
  } by {
    if form.weights.size == width and ignores(form.weights, directions) {
      prove every i in 0..width { form.weights[i] == 0 } by {
        dot_with_axis(form.weights, values(directions[i]), i, width)
      }
    }
  }
}

// The sum of these multiples of the vectors before `end`.
spec fn combination(width: Size, vectors: [Vector], multiples: [Int], end: Int) -> [Int] {
  claim result.size == width

  if not (0 < end <= vectors.size) { return zeros(width) }
  mix(
    combination(width, vectors, multiples, end - 1),
    1,
    values(vectors[end - 1]),
    -item(multiples, end - 1),
  )
}

spec fn zeros(size: Int) -> [Int] { range_list(0, size).map(_ => 0) }

proof fn dot_of_zeros(weights: [Int], size: Int) { claim dot(weights, zeros(size)) == 0 }

proof fn combination_sums(width: Size, vectors: [Vector], multiples: [Int], row: [Int], end: Int) {
  require 0 <= end <= vectors.size, every vector in vectors { vector.size == width }
  claim dot(row, combination(width, vectors, multiples, end))
    == dot_before(multiples, sums_of(row, vectors), end)
  decreases end

  if end > 0 {
    combination_sums(width, vectors, multiples, row, end - 1)
    dot_is_linear(
      row,
      combination(width, vectors, multiples, end),
      1,
      combination(width, vectors, multiples, end - 1),
      1,
      values(vectors[end - 1]),
      -item(multiples, end - 1),
      row.size,
    )
  }
}

// Any values that give the kept rows these totals agree with the basis's own on each row it spans.
pub proof fn solutions_agree(basis: Basis, column: [Int], x: Assignment, row: [Int], total: Int) {
  require basis.spans(row), x.satisfies(row, total), column.size == basis.rows.size
  require every i in 0..column.size { x.satisfies(basis.rows[i], column[i]) }
  claim basis.solution(column).satisfies(row, total)

  sums = sums_of(row, basis.duals)
  totals = totals_of(x, basis.rows)
  spanned_row_adds_up(basis, row, x)
  combination_sums(basis.width, basis.duals, column, row, column.size)
  dot_is_linear(sums, totals, 1, column, x.denominator, column, 0, column.size)
  dot_commutes(sums, totals, column.size)
  prove dot(column, sums) * x.denominator == total * basis.denominator.value() * x.denominator
}

spec fn can_eliminate(vector: Vector, pivot: Vector, weights: [Int], divisor: Int) -> Bool {
  divides_mix(
    divisor,
    values(vector),
    dot(weights, values(pivot)),
    values(pivot),
    dot(weights, values(vector)),
  )
}

spec fn are_eliminated(
  news: [Vector],
  olds: [Vector],
  pivot: Vector,
  weights: [Int],
  divisor: Int,
) -> Bool {
  news.size == olds.size
    and every i in 0..olds.size { is_eliminated(news[i], olds[i], pivot, weights, divisor) }
}

// Whether these are what's left of a basis's vectors, once the direction at `at` is spent on a row.
spec fn is_exchange(
  before: Basis,
  duals: [Vector],
  directions: [Vector],
  at: Int,
  row: [Int],
) -> Bool {
  if not (0 <= at < before.directions.size) { return false }
  (pivot, divisor) = (before.directions[at], before.denominator.value())

  row.size == before.width
    and dot(row, values(pivot)) != 0
    and are_eliminated(duals, before.duals, pivot, row, divisor)
    and are_eliminated(directions, before.directions.swap_removed(at), pivot, row, divisor)
}

// What eliminating does to any weighted sum f of a vector.
proof fn eliminated_sum(
  new: Vector,
  was: Vector,
  pivot: Vector,
  row: [Int],
  divisor: Int,
  f: [Int],
) {
  require is_eliminated(new, was, pivot, row, divisor)
  claim dot(f, values(new)) * divisor
    == dot(f, values(was)) * dot(row, values(pivot)) - dot(f, values(pivot)) * dot(row, values(was))

  dot_is_linear(
    f,
    values(new),
    divisor,
    values(was),
    dot(row, values(pivot)),
    values(pivot),
    dot(row, values(was)),
    f.size,
  )
}

proof fn exchange_keeps_rows(
  before: Basis,
  duals: [Vector],
  directions: [Vector],
  at: Int,
  row: [Int],
) {
  require is_exchange(before, duals, directions, at, row)

  spec rest = before.directions.swap_removed(at)
  spec pivot = before.directions[at]
  spec divisor = before.denominator.value()
  claim ignores(row, directions)
  claim every form: Form {
    if before.spans(form.weights) { ignores(form.weights, directions) }
  } by {
    prove every i in 0..directions.size { dot(form.weights, values(directions[i])) == 0 } by {
      prove dot(form.weights, values(rest[i])) == 0 and dot(form.weights, values(pivot)) == 0
      eliminated_sum(directions[i], rest[i], pivot, row, divisor, form.weights)
    }
  }

  prove every i in 0..directions.size { dot(row, values(directions[i])) == 0 } by {
    eliminated_sum(directions[i], rest[i], pivot, row, divisor, row)
  }
}

proof fn exchange_keeps_multiples(
  before: Basis,
  duals: [Vector],
  directions: [Vector],
  at: Int,
  row: Row,
) {
  require is_exchange(before, duals, directions, at, row)

  spec pivot = before.directions[at]
  spec slope = dot(row, values(pivot))
  claim duals_give_multiples(before.width, before.rows + [row], duals + [pivot], slope, directions)

  prove every form: Form {
    every x: Assignment {
      if form.weights.size == before.width and ignores(form.weights, directions) {
        dot(totals_of(x, before.rows + [row]), sums_of(form.weights, duals + [pivot]))
          == x.sum(form.weights) * slope
      }
    }
  } by {
    if form.weights.size == before.width and ignores(form.weights, directions) {
      exchange_adds_up(before, duals, directions, at, row, form.weights, x)
    }
  }
}

// If no new direction changes f, then f mixed with the new row makes a row g that the old basis
// spanned. The old duals' multiples for g are the new ones' for f.
proof fn exchange_adds_up(
  before: Basis,
  duals: [Vector],
  directions: [Vector],
  at: Int,
  row: Row,
  f: [Int],
  x: Assignment,
) {
  require is_exchange(before, duals, directions, at, row),
    f.size == before.width,
    ignores(f, directions)

  spec pivot = before.directions[at]
  spec slope = dot(row, values(pivot))
  claim dot(totals_of(x, before.rows + [row]), sums_of(f, duals + [pivot])) == x.sum(f) * slope

  divisor = before.denominator.value()
  share = dot(f, values(pivot))
  g = mix(f, slope, row, share)
  prove every i in 0..before.directions.size { dot(g, values(before.directions[i])) == 0 } by {
    dot_of_mixed_weights(f, slope, row, share, values(before.directions[i]))
    if i != at {
      now_at = if i == directions.size { at } else { i }
      eliminated_sum(directions[now_at], before.directions[i], pivot, row, divisor, f)
    }
  }

  prove every i in 0..duals.size {
    dot(g, values(before.duals[i])) == dot(f, values(duals[i])) * divisor
  } by {
    eliminated_sum(duals[i], before.duals[i], pivot, row, divisor, f)
  }

  totals = totals_of(x, before.rows)
  sums = sums_of(f, duals)
  spanned_row_adds_up(before, g, x)
  dot_is_linear(totals, sums_of(g, before.duals), 1, sums, divisor, sums, 0, totals.size)
  prove dot(totals, sums) * divisor == x.sum(g) * divisor
  prove dot(totals, sums) == x.sum(g)
  prove totals_of(x, before.rows + [row]) == totals + [x.sum(row)]
  prove sums_of(f, duals + [pivot]) == sums + [share]
  dot_of_extended(totals, x.sum(row), sums, share)
}

// For Bareiss's argument, the total of each row that could be kept is one more unknown. A dual is
// then a direction that moves its own row's total, and is there from the start.
spec fn padded_rows(width: Int, duals: [Vector], denominator: Int, directions: [Vector]) -> [Row] {
  range_list(0, width).map(slot => padded(dual_at(width, duals, slot), slot, denominator))
    + directions.map(direction => padded(values(direction), 0, 0))
}

spec fn dual_at(width: Int, duals: [Vector], slot: Int) -> [Int] {
  if 0 <= slot < duals.size { values(duals[slot]) } else { zeros(width) }
}

// A vector followed by as many zeros, but for one entry.
spec fn padded(vector: [Int], slot: Int, entry: Int) -> [Int] {
  opaque

  claim result.size == 2 * vector.size and every i in 0..result.size {
    result[i]
      == if i < vector.size { vector[i] } else if i == vector.size + slot { entry } else { 0 }
  }

  vector + range_list(0, vector.size).map(i => if i == slot { entry } else { 0 })
}

proof fn dot_of_padded_before(a: [Int], a_slot: Int, b: [Int], b_slot: Int, entry: Int, end: Int) {
  require a.size == b.size, 0 <= a_slot < a.size, 0 <= end <= 2 * a.size
  claim dot_before(padded(a, a_slot, -1), padded(b, b_slot, entry), end)
    == dot_before(a, b, min(end, a.size))
      - if a_slot == b_slot and a.size + a_slot < end { entry } else { 0 }
  decreases end

  if end > 0 { dot_of_padded_before(a, a_slot, b, b_slot, entry, end - 1) }
}

proof fn dot_of_padded(a: [Int], a_slot: Int, b: [Int], b_slot: Int, entry: Int) {
  require a.size == b.size, 0 <= a_slot < a.size
  claim dot(padded(a, a_slot, -1), padded(b, b_slot, entry))
    == dot(a, b) - if a_slot == b_slot { entry } else { 0 }

  dot_of_padded_before(a, a_slot, b, b_slot, entry, 2 * a.size)
}

spec fn Basis.padded_rows(self) -> [Row] {
  padded_rows(@width, @duals, @denominator.value(), @directions)
}

proof fn exchange_divides(basis: Basis, at: Int, row: [Int]) {
  require row.size == basis.width, 0 <= at < basis.directions.size

  spec pivot = basis.directions[at]
  spec divisor = basis.denominator.value()
  claim every i in 0..basis.duals.size { can_eliminate(basis.duals[i], pivot, row, divisor) } by {
    padded_divides(basis, at, row, basis.duals[i], i, divisor)
  }

  claim every i in 0..basis.directions.size {
    can_eliminate(basis.directions[i], pivot, row, divisor)
  } by {
    padded_divides(basis, at, row, basis.directions[i], 0, 0)
  }
}

proof fn padded_divides(basis: Basis, at: Int, row: [Int], vector: Vector, slot: Int, entry: Int) {
  require row.size == basis.width, 0 <= at < basis.directions.size, vector.size == row.size
  require basis.padded_rows().has(padded(values(vector), slot, entry)),
    slot < basis.duals.size or entry == 0
  claim can_eliminate(vector, basis.directions[at], row, basis.denominator.value())

  (pivot, was) = (values(basis.directions[at]), values(vector))
  (next, divisor) = (basis.duals.size, basis.denominator.value())
  dot_of_padded(row, next, pivot, 0, 0)
  prove every i in 0..was.size {
    is_multiple(was[i] * dot(row, pivot) - pivot[i] * dot(row, was), divisor)
  } by {
    row_divides(
      divisor,
      basis.padded_rows(),
      padded(pivot, 0, 0),
      padded(was, slot, entry),
      padded(row, next, -1),
      i,
    )
  }
}

// Padding scales with the denominator, and so an eliminated vector stays one.
proof fn padded_is_reduced(
  new: [Int],
  was: [Int],
  pivot: [Int],
  row: [Int],
  divisor: Int,
  next: Int,
  slot: Int,
  times: Int,
) {
  spec excess = dot(row, was) - if slot == next { times * divisor } else { 0 }

  require row.size == was.size, 0 <= next < row.size
  require is_mix(new, divisor, was, dot(row, pivot), pivot, excess)

  claim is_reduced(
    padded(new, slot, times * dot(row, pivot)),
    padded(was, slot, times * divisor),
    padded(pivot, 0, 0),
    padded(row, next, -1),
    divisor,
  )

  dot_of_padded(row, next, pivot, 0, 0)
}

proof fn exchange_keeps_minors(
  before: Basis,
  duals: [Vector],
  directions: [Vector],
  at: Int,
  row: [Int],
) {
  require is_exchange(before, duals, directions, at, row)

  spec pivot = values(before.directions[at])
  spec slope = dot(row, pivot)
  spec news = padded_rows(before.width, duals + [before.directions[at]], slope, directions)
  claim divides_minors(slope, news)

  (width, next, divisor) = (before.width, duals.size, before.denominator.value())
  olds = before.padded_rows()
  (long_pivot, long_row) = (padded(pivot, 0, 0), padded(row, next, -1))
  prove every i in 0..news.size {
    any was in olds { is_reduced(news[i], was, long_pivot, long_row, divisor) }
  } by {
    if i < width {
      (new, was) =
        (dual_at(width, duals + [before.directions[at]], i), dual_at(width, before.duals, i))
      dot_of_zeros(row, width)
      padded_is_reduced(new, was, pivot, row, divisor, next, i, 1)
      prove is_reduced(news[i], olds[i], long_pivot, long_row, divisor)
    } else {
      was_at = if i - width == at { directions.size } else { i - width }
      padded_is_reduced(
        values(directions[i - width]),
        values(before.directions[was_at]),
        pivot,
        row,
        divisor,
        next,
        0,
        0,
      )
    }
  }

  dot_of_padded(row, next, pivot, 0, 0)
  reducing_keeps_minors(olds, news, long_pivot, long_row, divisor)
}
