// Writes any number of rows as sums of multiples of a few of them, for the cost of one elimination.
//
// It's the elimination of `Solutions`, but it keeps each pivot as the dual of the row that used it
// up. A dual's weighted sum is the denominator for its own row, and 0 for the other kept rows.
part of linear

// The rows that were independent of those before them. No direction changes their weighted sums.
pub type Basis {
  pub readonly width: Size,
  pub readonly rows: ProofOnly<List<Row>>,
  duals: List<Vector>,
  denominator: Integer,
  directions: List<Vector>,
}
  claim @denominator.value() != 0
  claim every dual in @duals { dual.size == @width }
  claim every direction in @directions { direction.size == @width }
  claim @rows.size == @duals.size and @duals.size + @directions.size == @width
  claim divides_minors(
    @denominator.value(),
    padded_rows(@width, @duals, @denominator.value(), @directions),
  )
  claim duals_give_multiples(@width, @rows, @duals, @denominator.value(), @directions)

// A multiple for each row of a basis.
pub type Multiples { numerators: Vector, denominator: Integer }

// Returns the basis of no rows.
pub fn Basis.new(width: Size) -> Basis {
  claim result.width == width and result.rows.is_empty()

  denominator = Integer.from_int(1)
  directions = List.filled_by(width, axis => unit_vector(width, axis))
  proof one_divides_minors(padded_rows(width, [], 1, directions))
  proof axes_span_nothing(width, directions)
  Basis { width, rows: proof_only([]), duals: [], denominator, directions }
}

// Keeps a row and returns true, unless it's a sum of multiples of those that are already kept.
pub fn Basis.add(edit self, row: [Int]) -> Bool {
  require row.size == @width
  claim never panics except ["deep recursion"]
  claim @width == old @width and @rows == if result { old @rows + [row] } else { old @rows }
  claim @spans(row)
  claim every form: Form {
    if (old self).spans(form.weights) { @spans(form.weights) }
  }

  at = @directions.find_where(direction => not weighted_sum(row, direction).is_zero())
    else return false

  spec before = self
  proof exchange_divides(before, at, row)

  pivot = @directions.swap_remove(at)
  slope = weighted_sum(row, pivot)
  eliminate_from(edit @directions, row, pivot, slope, @denominator)
  eliminate_from(edit @duals, row, pivot, slope, @denominator)
  proof exchange_keeps_minors(before, @duals, @directions, at, row)
  proof exchange_keeps_multiples(before, @duals, @directions, at, row)
  proof exchange_keeps_rows(before, @duals, @directions, at, row)
  @denominator = slope
  @duals.push(pivot)
  @rows = proof_only(@rows + [row])
  true
}

// Returns the multiples of the kept rows that add up to this one, if there are such multiples.
pub fn Basis.multiples_for(self, row: [Int]) -> Multiples {
  require row.size == @width
  claim result.count() == @rows.size
  claim every column: Form {
    every total: Int {
      if column.weights.size == @rows.size {
        result.give(column.weights, total) == @solution(column.weights).satisfies(row, total)
      }
    }
  }

  numerators = @duals.map(dual => weighted_sum(row, dual))
  prove values(numerators) == sums_of(row, @duals)
  prove every column: Form {
    if column.weights.size == @rows.size {
      dot(column.weights, values(numerators)) == @solution(column.weights).sum(row)
    }
  } by {
    combination_sums(@width, @duals, column.weights, row, @duals.size)
  }

  Multiples { numerators, denominator: @denominator }
}

// Returns true if these multiples of a column's entries add up to `total`.
pub fn Multiples.add_up_to(self, column: [Int], total: Int) -> Bool {
  require column.size == @numerators.size
  claim result == @give(column, total)

  // Thousands of columns are each summed just once with these multiples, which are often mostly 0.
  // Listing each column's positions for `sparse_sum` makes suspects among dense builds slower.
  weighted_sum(column, @numerators).sub(@denominator.mul_int(total)).is_zero()
}

// The claims above are written in these terms.

// Whether a row is a sum of multiples of those that are kept.
pub spec fn Basis.spans(self, row: [Int]) -> Bool {
  row.size == @width and ignores(row, @directions)
}

// Values for the unknowns that give the kept rows the totals in this column.
pub spec fn Basis.solution(self, column: [Int]) -> Assignment {
  opaque

  claim result.numerators.size == @width

  Assignment {
    numerators: combination(@width, @duals, column, @duals.size),
    denominator: @denominator.value(),
  }
}

pub spec fn Multiples.count(self) -> Int { @numerators.size }

pub spec fn Multiples.give(self, column: [Int], total: Int) -> Bool {
  dot(column, values(@numerators)) == total * @denominator.value()
}
