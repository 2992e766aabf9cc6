// Solves linear equations exactly, one at a time, over the rational numbers.
//
// It keeps the solutions and not the equations: one solution, and the directions in which that can
// move. A weighted sum of the unknowns is determined exactly when no direction changes it.
//
// All of the numbers are integers over one shared denominator, as in Bareiss's elimination. Each is
// then a determinant of the input, so 129 equations of 0s and 1s need only about 400 bits.
import big { Integer }
import ./fraction { Fraction, divide_exactly }

type Vector = List<Integer>

// The solutions are `point / denominator`, plus any multiples of the directions.
pub type Solutions { point: Vector, denominator: Integer, directions: List<Vector> }

// What an equation did. Only one that `narrowed` the solutions changed them.
pub type Effect = narrowed | redundant | contradicted

// Returns the solutions of no equations, in which every unknown is free.
pub fn Solutions.new(unknown_count: Size) -> Solutions {
  Solutions {
    point: List.filled(unknown_count, Integer.from_int(0)),
    denominator: Integer.from_int(1),
    directions: List.filled_by(unknown_count, axis => unit_vector(unknown_count, axis)),
  }
}

// Returns the weighted sum of the unknowns, or none if it differs between solutions.
pub fn Solutions.value_of(self, weights: [Int]) -> Fraction? {
  require weights.size == @point.size

  if @find_pivot(weights) is not none { return none }
  Fraction(weighted_sum(weights, @point), @denominator)
}

// Returns one unknown's value, or none if it differs between solutions.
pub fn Solutions.value_at(self, unknown: Int) -> Fraction? {
  require 0 <= unknown < @point.size

  if @determines(unknown) { Fraction(@point[unknown], @denominator) } else { none }
}

// Returns true if an unknown has the same value in every solution.
pub fn Solutions.determines(self, unknown: Int) -> Bool {
  require 0 <= unknown < @point.size

  @directions.all(direction => direction[unknown].is_zero())
}

// Keeps the solutions whose weighted sum is `total`, unless that would leave none.
pub fn Solutions.add(edit self, weights: [Int], total: Int) -> Effect {
  require weights.size == @point.size

  excess = weighted_sum(weights, @point).sub(@denominator.mul_int(total))
  at = @find_pivot(weights) else return if excess.is_zero() { :redundant } else { :contradicted }

  // One direction is used up, to cancel the point's excess and every other direction's effect.
  pivot = @directions.swap_remove(at)
  slope = weighted_sum(weights, pivot)
  @point = eliminate(@point, slope, pivot, excess, @denominator)
  for edit direction in @directions {
    direction = eliminate(direction, slope, pivot, weighted_sum(weights, direction), @denominator)
  }

  @denominator = slope
  :narrowed
}

// Returns the position of a direction that changes the weighted sum, if any does.
fn Solutions.find_pivot(self, weights: [Int]) -> Size? {
  for at, direction in @directions {
    if not weighted_sum(weights, direction).is_zero() { return at }
  }

  none
}

// Returns `(vector * slope - pivot * excess) / divisor`. Bareiss showed that this divides evenly if
// the divisor is the slope of the step before.
fn eliminate(
  vector: [Integer],
  slope: Integer,
  pivot: [Integer],
  excess: Integer,
  divisor: Integer,
) -> Vector {
  var eliminated = Vector()
  for at, entry in vector {
    eliminated.push(divide_exactly(entry.mul(slope).sub(pivot[at].mul(excess)), divisor))
  }

  eliminated
}

fn weighted_sum(weights: [Int], vector: [Integer]) -> Integer {
  var sum = Integer.from_int(0)
  for at, weight in weights {
    if weight == 0 or vector[at].is_zero() { continue }
    sum = if weight == 1 { sum.add(vector[at]) } else { sum.add(vector[at].mul_int(weight)) }
  }

  sum
}

fn unit_vector(size: Size, axis: Int) -> Vector {
  List.filled_by(size, at => Integer.from_int(Int(at == axis)))
}
