// Writes any number of rows as sums of multiples of a few of them, for the cost of one elimination.
//
// It's the elimination of `Solutions`, but it keeps each pivot as the dual of the row that used it
// up. A dual's weighted sum is the denominator for its own row, and 0 for the other kept rows.
part of linear

// The rows that were independent of those before them. No direction changes their weighted sums.
pub type Basis {
  pub readonly width: Size,
  duals: List<Vector>,
  denominator: Integer,
  directions: List<Vector>,
}
  claim @denominator.value() != 0
  claim every dual in @duals { dual.size == @width }
  claim every direction in @directions { direction.size == @width }

// A multiple for each row of a basis.
pub type Multiples { numerators: Vector, denominator: Integer }

// Returns the basis of no rows.
pub fn Basis.new(width: Size) -> Basis {
  directions = List.filled_by(width, axis => unit_vector(width, axis))
  Basis { width, duals: [], denominator: Integer.from_int(1), directions }
}

// Keeps a row and returns true, unless it's a sum of multiples of those that are already kept.
pub fn Basis.add(edit self, row: [Int]) -> Bool {
  require row.size == @width

  at = @directions.find_where(direction => not weighted_sum(row, direction).is_zero())
    else return false
  pivot = @directions.swap_remove(at)
  slope = weighted_sum(row, pivot)
  eliminate_from(edit @directions, row, pivot, @denominator)
  eliminate_from(edit @duals, row, pivot, @denominator)
  @duals.push(pivot)
  @denominator = slope
  true
}

// Returns the multiples of the kept rows that add up to this one, if there are such multiples.
pub fn Basis.multiples_for(self, row: [Int]) -> Multiples {
  require row.size == @width

  Multiples { numerators: @duals.map(dual => weighted_sum(row, dual)), denominator: @denominator }
}

// Returns true if these multiples of a column's entries add up to `total`.
pub fn Multiples.add_up_to(self, column: [Int], total: Int) -> Bool {
  require column.size == @numerators.size

  weighted_sum(column, @numerators).sub(@denominator.mul_int(total)).is_zero()
}

// Uses the pivot to cancel each vector's weighted sum.
fn eliminate_from(edit vectors: List<Vector>, weights: [Int], pivot: Vector, divisor: Integer) {
  slope = weighted_sum(weights, pivot)
  for edit vector in vectors {
    vector = eliminate(vector, slope, pivot, weighted_sum(weights, vector), divisor)
  }
}
