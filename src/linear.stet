// Solves linear equations exactly, one at a time, over the rational numbers.
//
// It keeps the solutions and not the equations: one solution, and the directions in which that can
// move. A weighted sum of the unknowns is determined exactly when no direction changes it.
//
// All of the numbers are integers over one shared denominator, as in Bareiss's elimination. Each is
// then a determinant of the input, so 129 equations of 0s and 1s need only about 400 bits.
part linear_proofs, linear_division, linear_basis, linear_basis_proofs

import big { Integer }
import ./determinants { Row, determinant, is_reduced }
import ./fraction { Fraction, divide_exactly, is_multiple }

type Vector = List<Integer>

// The solutions are `point / denominator`, plus any multiples of the directions.
pub type Solutions { point: Vector, denominator: Integer, directions: List<Vector> }
  claim @denominator.value() != 0
  claim every direction in @directions { direction.size == @point.size }
  claim divides_minors(@denominator.value(), rows_of(@point, @denominator, @directions))

// What an equation did. Only one that `narrowed` the solutions changed them.
pub type Effect = narrowed | redundant | contradicted

// Returns the solutions of no equations, in which every unknown is free.
pub fn Solutions.new(unknown_count: Size) -> Solutions {
  claim result.unknown_count() == unknown_count and result.freedom() == unknown_count
  claim every x: Assignment { result.has(x) == (x.numerators.size == unknown_count) }

  point = List.filled(unknown_count, Integer.from_int(0))
  denominator = Integer.from_int(1)
  directions = List.filled_by(unknown_count, axis => unit_vector(unknown_count, axis))
  proof one_divides_minors(rows_of(point, denominator, directions))
  solutions = Solutions { point, denominator, directions }

  prove every x: Assignment { solutions.has(x) == (x.numerators.size == unknown_count) } by {
    axes_reach_everything(solutions, x)
  }

  solutions
}

// Returns the weighted sum of the unknowns, or none if it differs between solutions.
pub fn Solutions.value_of(self, weights: [Int]) -> Fraction? {
  require weights.size == @point.size
  claim if result is some(value) {
    every x: Assignment {
      if @has(x) { value.equals(x.sum(weights), x.denominator) }
    }
  } else {
    @leaves_open(weights)
  }

  used = nonzero_positions(weights)
  if @find_pivot(weights, used) is some(at) {
    proof direction_changes_sum(self, weights, at)
    return none
  }

  Fraction(sparse_sum(weights, used, @point), @denominator)
}

// Returns one unknown's value, or none if it differs between solutions.
pub fn Solutions.value_at(self, unknown: Int) -> Fraction? {
  require 0 <= unknown < @point.size
  claim (result is not none) == @fixes(unknown)
  claim if result is some(value) {
    every x: Assignment {
      if @has(x) { value.equals(x.numerators[unknown], x.denominator) }
    }
  }

  if @determines(unknown) { Fraction(@point[unknown], @denominator) } else { none }
}

// Returns true if an unknown is 0 in one solution, which is the same one on every call.
pub fn Solutions.is_zero_in_example(self, unknown: Int) -> Bool {
  require 0 <= unknown < @point.size
  claim result == (@example().numerators[unknown] == 0)

  @point[unknown].is_zero()
}

// Returns true if an unknown has the same value in every solution.
pub fn Solutions.determines(self, unknown: Int) -> Bool {
  require 0 <= unknown < @point.size
  claim result == @fixes(unknown)

  if @directions.find_where(direction => not direction[unknown].is_zero()) is some(at) {
    proof direction_changes_unknown(self, unknown, at)
    return false
  }

  prove every x: Assignment {
    if @has(x) { x.agrees_at(@example(), unknown) }
  } by {
    unknown_is_fixed(self, unknown, x)
  }

  true
}

// Returns true if the sum to be `learned` is open, and knowing it would leave just one value for
// the sum that's `wanted`. It would if every direction changes the two in the same proportion.
pub fn Solutions.would_settle(self, learned: [Int], wanted: [Int]) -> Bool {
  require learned.size == @point.size, wanted.size == @point.size
  claim result == (@leaves_open(learned) and @settles(learned, wanted))

  // Both rows are summed with every direction, so it pays to list their positions.
  in_learned = nonzero_positions(learned)
  at = @find_pivot(learned, in_learned) else return false
  proof direction_changes_sum(self, learned, at)
  in_wanted = nonzero_positions(wanted)
  slope = sparse_sum(learned, in_learned, @directions[at])
  share = sparse_sum(wanted, in_wanted, @directions[at])
  for other, direction in @directions {
    change = sparse_sum(wanted, in_wanted, direction).mul(slope)
    if not change.sub(sparse_sum(learned, in_learned, direction).mul(share)).is_zero() {
      proof disproportion_leaves_open(self, learned, wanted, at, other)
      return false
    }
  }

  proof proportion_settles(self, learned, wanted, at)
  true
}

// Keeps the solutions whose weighted sum is `total`, unless that would leave none.
pub fn Solutions.add(edit self, weights: [Int], total: Int) -> Effect {
  require weights.size == @point.size
  claim never panics except ["deep recursion"]
  claim @unknown_count() == (old self).unknown_count()
  claim if result == :narrowed {
    (old self).leaves_open(weights) and @freedom() == (old self).freedom() - 1
  } else {
    identical(self, old self)
  }

  claim if result == :contradicted {
    every x: Assignment {
      if (old self).has(x) { not x.satisfies(weights, total) }
    }
  } else {
    every x: Assignment {
      @has(x) == ((old self).has(x) and x.satisfies(weights, total))
    }
  }

  // Most equations end at the search for a pivot, so `sparse_sum` is what keeps fitting quick.
  used = nonzero_positions(weights)
  excess = sparse_sum(weights, used, @point).sub(@denominator.mul_int(total))
  at = @find_pivot(weights, used) else {
    prove every x: Assignment {
      if @has(x) { x.satisfies(weights, total) == (excess.value() == 0) }
    } by {
      point_decides(self, weights, total, x)
    }

    return if excess.is_zero() { :redundant } else { :contradicted }
  }

  spec before = self
  proof direction_changes_sum(before, weights, at)
  proof step_divides(before, at, weights, total)

  // One direction is used up, to cancel the point's excess and every other direction's effect.
  pivot = @directions.swap_remove(at)
  slope = sparse_sum(weights, used, pivot)
  @point = eliminate(@point, slope, pivot, excess, @denominator)
  eliminate_from(edit @directions, weights, pivot, slope, @denominator)
  @denominator = slope
  proof step_keeps_minors(before, @point, @denominator, @directions, at, weights, total)
  prove every x: Assignment { @has(x) == (before.has(x) and x.satisfies(weights, total)) } by {
    step_keeps_solutions(before, self, at, weights, total, x)
  }

  :narrowed
}

// Returns the position of a direction that changes the weighted sum, if any does.
fn Solutions.find_pivot(self, weights: [Int], used: [Size]) -> Size? {
  proved require weights.size == @point.size, covers(used, weights, weights.size)
  claim if result is some(at) {
    at < @directions.size and dot(weights, values(@directions[at])) != 0
  } else {
    ignores(weights, @directions)
  }

  for at, direction in @directions {
    if not sparse_sum(weights, used, direction).is_zero() { return at }
  }

  none
}

// Uses the pivot, whose weighted sum is `slope`, to cancel each vector's weighted sum.
fn eliminate_from(
  edit vectors: List<Vector>,
  weights: [Int],
  pivot: Vector,
  slope: Integer,
  divisor: Integer,
) {
  proved require pivot.size == weights.size, divisor.value() != 0
  proved require slope.value() == dot(weights, values(pivot))
  proved require every vector in vectors { can_eliminate(vector, pivot, weights, divisor.value()) }
  claim never panics except ["deep recursion"]
  claim are_eliminated(vectors, old vectors, pivot, weights, divisor.value())

  // Every entry is rewritten here anyway, so a sparse sum would save little.
  for edit vector in vectors {
    vector = eliminate(vector, slope, pivot, weighted_sum(weights, vector), divisor)
  }
}

// Returns `(vector * slope - pivot * excess) / divisor`. Bareiss showed that this divides evenly if
// the divisor is the slope of the step before.
fn eliminate(
  vector: [Integer],
  slope: Integer,
  pivot: [Integer],
  excess: Integer,
  divisor: Integer,
) -> Vector {
  proved require pivot.size == vector.size, divisor.value() != 0
  proved require divides_mix(
    divisor.value(),
    values(vector),
    slope.value(),
    values(pivot),
    excess.value(),
  )
  claim never panics except ["deep recursion"]
  claim is_mix(
    values(result),
    divisor.value(),
    values(vector),
    slope.value(),
    values(pivot),
    excess.value(),
  )

  var eliminated = Vector()
  for at, entry in vector {
    invariant eliminated.size == at
    invariant every i in 0..at {
      eliminated[i].value() * divisor.value()
        == vector[i].value() * slope.value() - pivot[i].value() * excess.value()
    }

    eliminated.push(divide_exactly(entry.mul(slope).sub(pivot[at].mul(excess)), divisor))
  }

  eliminated
}

// There are two ways to take a weighted sum, and each is kept for its speed. This one needs nothing
// prepared. `Basis` uses it, since finding suspects sums one sparse vector with many weights.
fn weighted_sum(weights: [Int], vector: [Integer]) -> Integer {
  proved require weights.size == vector.size
  claim result.value() == dot(weights, values(vector))

  var sum = Integer.from_int(0)
  for at, weight in weights {
    invariant sum.value() == dot_before(weights, values(vector), at)

    // The vector is tested first. The other order makes finding suspects up to twice as slow.
    if vector[at].is_zero() or weight == 0 { continue }
    sum = if weight == 1 { sum.add(vector[at]) } else { sum.add(vector[at].mul_int(weight)) }
  }

  sum
}

// The same sum, reading only the positions that the weights use. The methods of `Solutions` use it,
// since every build and every question takes a sum for each direction, and most builds have few of
// the flags. test/sparse.sh fails if those get slow.
fn sparse_sum(weights: [Int], used: [Size], vector: [Integer]) -> Integer {
  proved require weights.size == vector.size, covers(used, weights, weights.size)
  claim result.value() == dot(weights, values(vector))

  var sum = Integer.from_int(0)
  for done, at in used {
    invariant sum.value() == sum_at(used[..done], weights, values(vector))

    if vector[at].is_zero() { continue }
    sum = if weights[at] == 1 {
      sum.add(vector[at])
    } else {
      sum.add(vector[at].mul_int(weights[at]))
    }
  }

  sum
}

fn nonzero_positions(weights: [Int]) -> List<Size> {
  claim covers(result, weights, weights.size)

  var used = List<Size>()
  used.reserve(weights.size)
  for at, weight in weights {
    if weight != 0 { used.push(at) }
  }

  used
}

fn unit_vector(size: Size, axis: Int) -> Vector {
  claim is_axis(values(result), size, axis)

  List.filled_by(size, at => Integer.from_int(Int(at == axis)))
}

// The claims above are written in these terms.

// A rational value for each unknown: its numerator, over a denominator that they all share.
pub spec data Assignment { numerators: List<Int>, denominator: Int } where denominator != 0

// The weighted sum of the unknowns, times the denominator.
pub spec fn Assignment.sum(self, weights: [Int]) -> Int { dot(weights, @numerators) }

pub spec fn Assignment.satisfies(self, weights: [Int], total: Int) -> Bool {
  @sum(weights) == total * @denominator
}

pub spec fn Assignment.agrees_at(self, other: Assignment, unknown: Int) -> Bool {
  item(@numerators, unknown) * other.denominator == item(other.numerators, unknown) * @denominator
}

pub spec fn Assignment.same_sum(self, other: Assignment, weights: [Int]) -> Bool {
  @sum(weights) * other.denominator == other.sum(weights) * @denominator
}

pub spec fn Solutions.unknown_count(self) -> Int { @point.size }

// How many more equations could narrow the solutions.
pub spec fn Solutions.freedom(self) -> Int { @directions.size }

// One of the solutions.
pub spec fn Solutions.example(self) -> Assignment {
  Assignment { numerators: values(@point), denominator: @denominator.value() }
}

// Whether x is a solution. It is if it agrees with the point on each weighted sum that no direction
// changes, which is another way to say that it's the point plus some multiples of the directions.
pub spec fn Solutions.has(self, x: Assignment) -> Bool {
  x.numerators.size == @point.size and every form: Form {
    if form.weights.size == @point.size and ignores(form.weights, @directions) {
      @agrees_on(x, form.weights)
    }
  }
}

// Whether an unknown has the same value in every solution.
pub spec fn Solutions.fixes(self, unknown: Int) -> Bool {
  every x: Assignment {
    if @has(x) { x.agrees_at(@example(), unknown) }
  }
}

// Whether two solutions differ in this weighted sum.
pub spec fn Solutions.leaves_open(self, weights: [Int]) -> Bool {
  any x: Assignment { @has(x) and not @agrees_on(x, weights) }
}

// Whether any two solutions that agree on one weighted sum also agree on the other.
pub spec fn Solutions.settles(self, learned: [Int], wanted: [Int]) -> Bool {
  every a: Assignment {
    every b: Assignment {
      if @has(a) and @has(b) and a.same_sum(b, learned) { a.same_sum(b, wanted) }
    }
  }
}

// Whether x gives this weighted sum the value that the example does.
pub spec fn Solutions.agrees_on(self, x: Assignment, weights: [Int]) -> Bool {
  x.sum(weights) * @denominator.value() == dot(weights, values(@point)) * x.denominator
}

// Weights of any size, where a quantifier over Ints would cover only 64 bits.
pub spec data Form { weights: List<Int> }

// Whether these positions give the whole of any sum with the weights before `end`.
spec fn covers(used: [Size], weights: [Int], end: Int) -> Bool {
  (every at in used { at < end }) and every form: Form {
    sum_at(used, weights, form.weights) == dot_before(weights, form.weights, end)
  }
}

spec fn sum_at(positions: [Size], a: [Int], b: [Int]) -> Int {
  positions.sum(at => item(a, at) * item(b, at))
}

spec fn ignores(weights: [Int], directions: [Vector]) -> Bool {
  every i in 0..directions.size { dot(weights, values(directions[i])) == 0 }
}

pub spec fn dot(a: [Int], b: [Int]) -> Int { dot_before(a, b, a.size) }

pub spec fn dot_before(a: [Int], b: [Int], end: Int) -> Int {
  if end <= 0 {
    0
  } else {
    dot_before(a, b, end - 1) + item(a, end - 1) * item(b, end - 1)
  }
}

pub spec fn item(numbers: [Int], at: Int) -> Int {
  if 0 <= at < numbers.size { numbers[at] } else { 0 }
}

spec fn values(vector: [Integer]) -> [Int] { vector.map(entry => entry.value()) }
