// Writes a row as a sum of multiples of others, and proves that a build that isn't open is one.
import ./builds { Build, Costs, is_contradiction, size_under }
import ./determinants { Row }
import ./independence { is_open, singles_out }
import ./linear { Assignment, Solutions, dot, dot_before, dot_is_linear, item, mix }
import ./product { Product, are_weights_of }

// Finds the multiples of the rows that add up to the target. There's an equation for each column.
// If there are no such multiples, the result means nothing.
pub fn solve_multiples(rows: [List<Int>], target: [Int]) -> Solutions {
  proved require every row in rows { row.size == target.size }
  spec exist = any x: Assignment { add_up(x, rows, target, target.size) }
  claim never panics except ["deep recursion"]
  claim result.unknown_count() == rows.size
  claim if exist { add_up(result.example(), rows, target, target.size) }

  var solutions = Solutions(rows.size)
  for at, total in target {
    invariant if exist {
      every x: Assignment { solutions.has(x) == add_up(x, rows, target, at) }
    }

    weights = rows.map(row => row[at])
    prove weights == column(rows, at)
    _ = solutions.add(weights, total)
  }

  solutions
}

spec fn column(rows: [Row], at: Int) -> [Int] { rows.map(row => item(row, at)) }

// Whether these multiples of the rows add up to the target, in the columns before `end`.
pub spec fn add_up(multiples: Assignment, rows: [Row], target: [Int], end: Int) -> Bool {
  multiples.numerators.size == rows.size
    and every at in 0..end { multiples.satisfies(column(rows, at), item(target, at)) }
}

spec fn separates(x: Assignment, rows: [Row], target: [Int]) -> Bool {
  x.numerators.size == target.size and x.sum(target) != 0 and every row in rows { x.sum(row) == 0 }
}

// The Fredholm alternative, by eliminating the last row.
proof fn inseparable_rows_add_up(rows: [Row], target: Row) {
  require every row in rows { row.size == target.size }
  require every x: Assignment { not separates(x, rows, target) }
  claim any multiples: Assignment { add_up(multiples, rows, target, target.size) }
  decreases rows.size

  if rows.size == 0 {
    prove every at in 0..target.size { target[at] == 0 } by {
      unit = range_list(0, target.size).map(i => if i == at { 1 } else { 0 })
      linear.dot_with_axis(target, unit, at, target.size)
      prove not separates(Assignment { numerators: unit, denominator: 1 }, rows, target)
    }

    prove add_up(Assignment { numerators: [], denominator: 1 }, rows, target, target.size)
  } else {
    (rest, last) = (rows[..rows.size - 1], rows[rows.size - 1])
    if every x: Assignment { not separates(x, rest, target) } {
      inseparable_rows_add_up(rest, target)
      add_last_row(rest, last, target, 1, 0)
    } else {
      prove every x: Assignment {
        if separates(x, rest, target) {
          any multiples: Assignment { add_up(multiples, rows, target, target.size) }
        }
      } by {
        reduced = mix(target, x.sum(last), last, x.sum(target))
        prove every y: Assignment { not separates(y, rest, reduced) } by {
          stays_inseparable(rest, last, target, x, y)
        }

        inseparable_rows_add_up(rest, reduced)
        add_last_row(rest, last, target, x.sum(last), x.sum(target))
      }
    }
  }
}

proof fn stays_inseparable(rest: [Row], last: Row, target: Row, x: Assignment, y: Assignment) {
  require last.size == target.size, separates(x, rest, target)
  require every z: Assignment { not separates(z, rest + [last], target) }
  claim not separates(y, rest, mix(target, x.sum(last), last, x.sum(target)))

  if y.numerators.size == target.size {
    z = Assignment {
      numerators: mix(y.numerators, x.sum(last), x.numerators, y.sum(last)),
      denominator: 1,
    }

    prove every row in rest + [last, target] {
      z.sum(row) == y.sum(row) * x.sum(last) - x.sum(row) * y.sum(last)
    } by {
      dot_is_linear(
        row,
        z.numerators,
        1,
        y.numerators,
        x.sum(last),
        x.numerators,
        y.sum(last),
        row.size,
      )
    }

    prove z.sum(last) == 0
    prove z.sum(target) == y.sum(target) * x.sum(last) - x.sum(target) * y.sum(last)
    prove not separates(z, rest + [last], target)
    linear.dot_of_mixed_weights(target, x.sum(last), last, x.sum(target), y.numerators)
  }
}

proof fn add_last_row(rest: [Row], last: Row, target: Row, scale: Int, share: Int) {
  spec reduced = mix(target, scale, last, share)

  require last.size == target.size, scale != 0
  require any multiples: Assignment { add_up(multiples, rest, reduced, target.size) }

  claim any multiples: Assignment { add_up(multiples, rest + [last], target, target.size) }

  prove every fewer: Assignment {
    if add_up(fewer, rest, reduced, target.size) {
      any multiples: Assignment { add_up(multiples, rest + [last], target, target.size) }
    }
  } by {
    multiples = Assignment {
      numerators: fewer.numerators + [share * fewer.denominator],
      denominator: scale * fewer.denominator,
    }

    prove every at in 0..target.size {
      multiples.satisfies(column(rest + [last], at), target[at])
    } by {
      prove column(rest + [last], at) == column(rest, at) + [last[at]]
      linear.dot_of_extended(
        column(rest, at),
        last[at],
        fewer.numerators,
        share * fewer.denominator,
      )
    }
  }
}

// Multiples that add up in each column add up in any weighted sum of the columns.
proof fn sums_add_up(multiples: Assignment, rows: [Row], target: [Int], x: [Int], end: Int) {
  require add_up(multiples, rows, target, target.size), 0 <= end <= target.size
  claim dot(multiples.numerators, rows.map(row => dot_before(row, x, end)))
    == dot_before(target, x, end) * multiples.denominator
  decreases end

  sums = rows.map(row => dot_before(row, x, end))
  if end > 0 {
    sums_add_up(multiples, rows, target, x, end - 1)
    earlier = rows.map(row => dot_before(row, x, end - 1))
    dot_is_linear(
      multiples.numerators,
      sums,
      1,
      earlier,
      1,
      column(rows, end - 1),
      -item(x, end - 1),
      rows.size,
    )
    linear.dot_commutes(multiples.numerators, column(rows, end - 1), rows.size)
    prove multiples.satisfies(column(rows, end - 1), item(target, end - 1))
  } else {
    only_one_term(multiples.numerators, sums, -1, rows.size)
  }
}

pub proof fn only_one_term(a: [Int], b: [Int], at: Int, end: Int) {
  require every i in 0..end { i == at or item(a, i) == 0 or item(b, i) == 0 }
  claim dot_before(a, b, end) == if at < end { item(a, at) * item(b, at) } else { 0 }
  decreases end

  if end > 0 { only_one_term(a, b, at, end - 1) }
}

// Whether there's a row of weights for each build.
pub spec fn are_rows_of(product: Product, rows: [Row], builds: [Build]) -> Bool {
  rows.size == builds.size
    and every at in 0..rows.size { are_weights_of(product, rows[at], builds[at].flags) }
}

pub proof fn multiples_exist(product: Product, witnesses: [Build], rows: [Row]) {
  require is_contradiction(product, witnesses), are_rows_of(product, rows, witnesses)

  spec last = witnesses.size - 1
  claim any multiples: Assignment {
    add_up(multiples, rows[..last], rows[last], product.term_count() + 1)
  }

  if is_open(product, witnesses[..last], witnesses[last].flags) {
    independence.open_build_fits(product, witnesses[..last], witnesses[last], witnesses)
  }

  prove every x: Assignment { not separates(x, rows[..last], rows[last]) } by {
    if x.numerators.size == product.term_count() + 1 {
      prove every at in 0..rows.size {
        x.sum(rows[at]) == size_under(product, x, witnesses[at].flags)
      } by {
        builds.weights_give_size(product, rows[at], witnesses[at].flags)
      }
    }
  }

  inseparable_rows_add_up(rows[..last], rows[last])
}

// Whether, under any costs, the last witness's size is the sum of these multiples of the others'.
pub spec fn is_dependency(multiples: Assignment, product: Product, witnesses: [Build]) -> Bool {
  witnesses.size == multiples.numerators.size + 1 and every costs: Costs {
    if costs.numerators.size == product.term_count() + 1 {
      dot(multiples.numerators, sizes_under(product, costs, witnesses[..witnesses.size - 1]))
        == size_under(product, costs, witnesses[witnesses.size - 1].flags) * multiples.denominator
    }
  }
}

pub spec fn sizes_under(product: Product, costs: Costs, builds: [Build]) -> [Int] {
  builds.map(build => size_under(product, costs, build.flags))
}

pub proof fn sizes_add_up(
  multiples: Assignment,
  product: Product,
  witnesses: [Build],
  rows: [Row],
) {
  spec last = witnesses.size - 1

  require last >= 0, are_rows_of(product, rows, witnesses)
  require add_up(multiples, rows[..last], rows[last], product.term_count() + 1)

  claim is_dependency(multiples, product, witnesses)

  prove every costs: Costs {
    if costs.numerators.size == product.term_count() + 1 {
      dot(multiples.numerators, sizes_under(product, costs, witnesses[..last]))
        == size_under(product, costs, witnesses[last].flags) * multiples.denominator
    }
  } by {
    prove every at in 0..rows.size {
      costs.sum(rows[at]) == size_under(product, costs, witnesses[at].flags)
    } by {
      builds.weights_give_size(product, rows[at], witnesses[at].flags)
    }

    sums_add_up(multiples, rows[..last], rows[last], costs.numerators, product.term_count() + 1)
    prove rows[..last].map(row => dot_before(row, costs.numerators, product.term_count() + 1))
      == sizes_under(product, costs, witnesses[..last])
  }
}
