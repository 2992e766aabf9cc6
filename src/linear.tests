fn Solutions.shown(self, weights: [Int]) -> Text {
  if @value_of(weights) is some(value) { "{value}" } else { "open" }
}

test "a sum can be determined while its terms are open" {
  var solutions = Solutions(3)
  expect solutions.add([1, 1, 0], 5) == :narrowed
  expect solutions.add([0, 1, 1], 8) == :narrowed
  expect solutions.shown([1, 0, -1]) == "-3" and solutions.shown([0, 0, 0]) == "0"
  expect solutions.shown([1, 0, 0]) == "open" and solutions.shown([1, 1, 1]) == "open"

  expect solutions.add([1, 0, 1], 4) == :narrowed
  expect solutions.shown([1, 0, 0]) == "1/2" and solutions.shown([1, 1, 1]) == "17/2"
}

test "an equation that follows from the others, or contradicts them, changes nothing" {
  var solutions = Solutions(3)
  _ = solutions.add([1, 1, 0], 5)
  _ = solutions.add([0, 1, 1], 8)
  before = solutions
  expect solutions.add([1, 2, 1], 13) == :redundant
  expect solutions.add([1, 2, 1], 14) == :contradicted
  expect solutions.add([0, 0, 0], 1) == :contradicted
  expect solutions == before
}

test "equations made from hidden values give them back" (hidden: [i32; 4], rows: List<[i8; 4]>) {
  var solutions = Solutions(4), rank = 0
  for row in rows {
    weights = row.map(weight => Int(weight))
    var total = 0
    for at, weight in weights { total += weight * hidden[at] }

    effect = solutions.add(weights, total)
    expect effect != :contradicted and solutions.shown(weights) == "{total}"
    rank += Int(effect == :narrowed)
  }

  var known = 0
  for axis, value in hidden {
    expect solutions.value_at(axis) == solutions.value_of(List.filled_by(4, at => Int(at == axis)))
    found = solutions.value_at(axis) else continue
    expect found.to_int() == Int(value)
    known += 1
  }

  expect (known == 4) == (rank == 4)
}

test "an unknown that's determined is zero in the example only if its value is" {
  var solutions = Solutions(3)
  _ = solutions.add([2, 1, 0], 1)
  _ = solutions.add([0, 1, 0], 0)
  expect not solutions.is_zero_in_example(0) and solutions.is_zero_in_example(1)
}

test "an open sum settles another that moves in proportion to it" {
  var solutions = Solutions(3)
  _ = solutions.add([1, -1, 0], 5)
  expect solutions.would_settle([0, 1, 0], [1, 0, 0])
  expect solutions.would_settle([1, 1, 2], [-1, 0, -1])
  expect not solutions.would_settle([1, 0, 1], [1, 0, 0])
  expect not solutions.would_settle([1, 1, 1], [1, 0, 1])

  // A sum that's known already tells nothing.
  expect not solutions.would_settle([1, -1, 0], [1, 0, 0])
}

// Weights are small, so that sums are often in proportion.
type Weight = Int where -1 <= it <= 2

test "a sum would settle another just when adding it does" (
  rows: List<[Weight; 4]>,
  one: [Weight; 4],
  other: [Weight; 4],
) {
  (learned, wanted) = (one.map(weight => Int(weight)), other.map(weight => Int(weight)))
  var solutions = Solutions(4)
  for row in rows {
    _ = solutions.add(row.map(weight => Int(weight)), 1)
    var after = copy solutions
    is_settled = after.add(learned, 7) == :narrowed and after.value_of(wanted) is not none
    expect solutions.would_settle(learned, wanted) == is_settled
  }
}

test "a row's multiples can be fractions" {
  var basis = Basis(3)
  expect basis.add([1, 1, 0]) and basis.add([0, 1, 1]) and not basis.add([1, 2, 1])
  expect basis.add([1, 0, 1]) and not basis.add([7, 8, 9])

  // It's half of each.
  multiples = basis.multiples_for([1, 1, 1])
  expect multiples.add_up_to([2, 0, 0], 1) and multiples.add_up_to([10, 20, 30], 30)
  expect not multiples.add_up_to([1, 0, 0], each(0, 1))
}

test "every row is the sum of its multiples of those that were kept" (given: List<[i8; 4]>) {
  rows = given.map(row => row.map(entry => Int(entry)))
  var basis = Basis(4), solutions = Solutions(4), kept = List<List<Int>>()
  for row in rows {
    is_kept = basis.add(row)
    expect is_kept == (solutions.add(row, 0) == :narrowed)
    if is_kept { kept.push(row) }
  }

  for row in rows {
    multiples = basis.multiples_for(row)
    for at, entry in row {
      column = kept.map(other => other[at])
      expect multiples.add_up_to(column, entry) and not multiples.add_up_to(column, entry + 1)
    }
  }
}
