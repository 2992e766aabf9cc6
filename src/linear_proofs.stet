// Why elimination keeps exactly the solutions of its equations. None of this is compiled.
part of linear

// Whether `z * c == x * a - y * b`, for vectors z, x and y.
pub spec fn is_mix(z: [Int], c: Int, x: [Int], a: Int, y: [Int], b: Int) -> Bool {
  z.size == x.size and y.size == x.size and every i in 0..x.size { z[i] * c == x[i] * a - y[i] * b }
}

pub spec fn mix(x: [Int], a: Int, y: [Int], b: Int) -> [Int] {
  claim if x.size == y.size { is_mix(result, 1, x, a, y, b) }

  range_list(0, x.size).map(i => item(x, i) * a - item(y, i) * b)
}

spec fn is_axis(vector: [Int], size: Int, axis: Int) -> Bool {
  vector.size == size and every i in 0..size {
    vector[i] == if i == axis { 1 } else { 0 }
  }
}

spec fn is_eliminated(
  new: Vector,
  was: Vector,
  pivot: Vector,
  weights: [Int],
  divisor: Int,
) -> Bool {
  is_mix(
    values(new),
    divisor,
    values(was),
    dot(weights, values(pivot)),
    values(pivot),
    dot(weights, values(was)),
  )
}

// Whether `after` comes from `before` by spending the direction at `at` on an equation.
spec fn is_step(before: Solutions, after: Solutions, at: Int, weights: [Int], total: Int) -> Bool {
  if not (0 <= at < before.directions.size) { return false }
  pivot = before.directions[at]
  rest = before.directions.swap_removed(at)
  divisor = before.denominator.value()
  slope = dot(weights, values(pivot))
  excess = dot(weights, values(before.point)) - divisor * total

  weights.size == before.point.size
    and after.denominator.value() == slope
    and is_mix(values(after.point), divisor, values(before.point), slope, values(pivot), excess)
    and after.directions.size == rest.size
    and every i in 0..rest.size {
      is_eliminated(after.directions[i], rest[i], pivot, weights, divisor)
    }
}

pub proof fn dot_is_linear(
  f: [Int],
  z: [Int],
  c: Int,
  x: [Int],
  a: Int,
  y: [Int],
  b: Int,
  end: Int,
) {
  require is_mix(z, c, x, a, y, b)
  claim dot_before(f, z, end) * c == dot_before(f, x, end) * a - dot_before(f, y, end) * b
  decreases end

  if end > 0 { dot_is_linear(f, z, c, x, a, y, b, end - 1) }
}

pub proof fn dot_commutes(a: [Int], b: [Int], end: Int) {
  claim dot_before(a, b, end) == dot_before(b, a, end)
}

pub proof fn dot_of_mixed_weights(f: [Int], a: Int, g: [Int], b: Int, x: [Int]) {
  require f.size == g.size
  claim dot(mix(f, a, g, b), x) == dot(f, x) * a - dot(g, x) * b

  dot_is_linear(x, mix(f, a, g, b), 1, f, a, g, b, f.size)
  dot_commutes(x, mix(f, a, g, b), f.size)
}

pub proof fn dot_with_axis(f: [Int], unit: [Int], axis: Int, end: Int) {
  require is_axis(unit, unit.size, axis), 0 <= axis < unit.size
  claim dot_before(f, unit, end) == if axis < end { item(f, axis) } else { 0 }
}

proof fn dot_with_zeros(f: [Int], x: [Int], end: Int) {
  require every i in 0..f.size { f[i] == 0 }
  claim dot_before(f, x, end) == 0
}

// If a/b is c/d, and c/d is e/f, then a/b is e/f.
pub proof fn same_ratio(a: Int, b: Int, c: Int, d: Int, e: Int, f: Int) {
  claim if d != 0 and a * d == c * b and e * d == c * f { a * f == e * b }
}

proof fn axes_reach_everything(solutions: Solutions, x: Assignment) {
  spec size = solutions.point.size

  require solutions.directions.size == size
  require every i in 0..size { is_axis(values(solutions.directions[i]), size, i) }

  claim solutions.has(x) == (x.numerators.size == size)

  prove every form: Form {
    if form.weights.size == size and ignores(form.weights, solutions.directions) {
      solutions.agrees_on(x, form.weights)
    }
  } by {
    prove every i in 0..size { form.weights[i] == 0 } by {
      dot_with_axis(form.weights, values(solutions.directions[i]), i, size)
    }

    dot_with_zeros(form.weights, x.numerators, size)
  }
}

proof fn solution_agrees(solutions: Solutions, weights: [Int], x: Assignment) {
  require weights.size == solutions.point.size, ignores(weights, solutions.directions)
  claim if solutions.has(x) { solutions.agrees_on(x, weights) }
}

pub proof fn example_is_a_solution(solutions: Solutions) {
  claim solutions.has(solutions.example())
}

proof fn point_decides(solutions: Solutions, weights: [Int], total: Int, x: Assignment) {
  require weights.size == solutions.point.size, ignores(weights, solutions.directions)
  claim if solutions.has(x) {
    x.satisfies(weights, total) == solutions.example().satisfies(weights, total)
  }

  sum = dot(weights, values(solutions.point))
  same_ratio(total, 1, sum, solutions.denominator.value(), x.sum(weights), x.denominator)
  same_ratio(total, 1, x.sum(weights), x.denominator, sum, solutions.denominator.value())
}

proof fn unknown_is_fixed(solutions: Solutions, unknown: Int, x: Assignment) {
  require 0 <= unknown < solutions.point.size
  require every direction in solutions.directions { direction[unknown].value() == 0 }
  claim if solutions.has(x) { x.agrees_at(solutions.example(), unknown) }

  size = solutions.point.size
  unit = range_list(0, size).map(i => if i == unknown { 1 } else { 0 })
  prove every i in 0..solutions.directions.size { dot(unit, values(solutions.directions[i])) == 0 }

  axis_picks(unit, unknown, x.numerators)
}

pub proof fn axis_picks(unit: [Int], axis: Int, x: [Int]) {
  require is_axis(unit, unit.size, axis), 0 <= axis < unit.size
  claim dot(unit, x) == item(x, axis)
}

// A step from the point along the direction is another solution, with another sum.
proof fn direction_changes_sum(solutions: Solutions, weights: [Int], at: Int) {
  require weights.size == solutions.point.size, 0 <= at < solutions.directions.size
  require dot(weights, values(solutions.directions[at])) != 0
  claim solutions.leaves_open(weights)

  point = values(solutions.point)
  direction = values(solutions.directions[at])
  moved = Assignment {
    numerators: mix(point, 1, direction, 1),
    denominator: solutions.denominator.value(),
  }

  prove every form: Form {
    if form.weights.size == point.size and ignores(form.weights, solutions.directions) {
      solutions.agrees_on(moved, form.weights)
    }
  } by {
    dot_is_linear(form.weights, moved.numerators, 1, point, 1, direction, 1, point.size)
  }

  dot_is_linear(weights, moved.numerators, 1, point, 1, direction, 1, point.size)
  prove solutions.has(moved) and not solutions.agrees_on(moved, weights)
}

proof fn direction_changes_unknown(solutions: Solutions, unknown: Int, at: Int) {
  require 0 <= unknown < solutions.point.size, 0 <= at < solutions.directions.size
  require solutions.directions[at][unknown].value() != 0
  claim not solutions.fixes(unknown)

  unit = range_list(0, solutions.point.size).map(i => if i == unknown { 1 } else { 0 })
  axis_picks(unit, unknown, values(solutions.directions[at]))
  direction_changes_sum(solutions, unit, at)
}

// Whether the directions at i and j change the sums f and g in the same proportion.
spec fn Solutions.are_in_proportion(self, f: [Int], g: [Int], i: Int, j: Int) -> Bool {
  0 <= i < @directions.size
    and 0 <= j < @directions.size
    and dot(g, values(@directions[j])) * dot(f, values(@directions[i]))
      == dot(f, values(@directions[j])) * dot(g, values(@directions[i]))
}

// No direction changes a certain mix of f and g, so all of the solutions agree on that mix.
proof fn proportion_settles(solutions: Solutions, f: [Int], g: [Int], at: Int) {
  require f.size == solutions.point.size, g.size == f.size, 0 <= at < solutions.directions.size
  require dot(f, values(solutions.directions[at])) != 0
  require every i in 0..solutions.directions.size { solutions.are_in_proportion(f, g, at, i) }
  claim solutions.settles(f, g)

  slope = dot(f, values(solutions.directions[at]))
  share = dot(g, values(solutions.directions[at]))
  fixed = mix(g, slope, f, share)
  prove every i in 0..solutions.directions.size {
    dot(fixed, values(solutions.directions[i])) == 0
  } by {
    dot_of_mixed_weights(g, slope, f, share, values(solutions.directions[i]))
  }

  prove every a: Assignment {
    every b: Assignment {
      if solutions.has(a) and solutions.has(b) and a.same_sum(b, f) { a.same_sum(b, g) }
    }
  } by {
    solutions_share_sum(solutions, fixed, a, b)
    mix_gives_sum(a, b, g, slope, f, share)
  }
}

proof fn solutions_share_sum(solutions: Solutions, f: [Int], a: Assignment, b: Assignment) {
  require f.size == solutions.point.size, ignores(f, solutions.directions)
  claim if solutions.has(a) and solutions.has(b) { a.same_sum(b, f) }
}

proof fn mix_gives_sum(a: Assignment, b: Assignment, g: [Int], slope: Int, f: [Int], share: Int) {
  require f.size == g.size, slope != 0
  claim if a.same_sum(b, mix(g, slope, f, share)) and a.same_sum(b, f) { a.same_sum(b, g) }

  // On each side the mix is `g * slope - f * share`, and the parts that come from f cancel.
  dot_of_mixed_weights(g, slope, f, share, a.numerators)
  dot_of_mixed_weights(g, slope, f, share, b.numerators)
  parts_cancel(a.sum(g), b.sum(g), slope, a.sum(f), b.sum(f), share, a.denominator, b.denominator)
}

proof fn parts_cancel(
  g_a: Int,
  g_b: Int,
  slope: Int,
  f_a: Int,
  f_b: Int,
  share: Int,
  a: Int,
  b: Int,
) {
  require slope != 0
  claim if (g_a * slope - f_a * share) * b == (g_b * slope - f_b * share) * a
      and f_a * b == f_b * a {
    g_a * b == g_b * a
  }
}

// A step along a mix of the two directions is another solution, with the same f and another g.
proof fn disproportion_leaves_open(solutions: Solutions, f: [Int], g: [Int], i: Int, j: Int) {
  require f.size == solutions.point.size, g.size == f.size
  require 0 <= i < solutions.directions.size, 0 <= j < solutions.directions.size
  require not solutions.are_in_proportion(f, g, i, j)
  claim not solutions.settles(f, g)

  point = values(solutions.point)
  (one, other) = (values(solutions.directions[i]), values(solutions.directions[j]))
  step = mix(other, dot(f, one), one, dot(f, other))
  moved = Assignment {
    numerators: mix(point, 1, step, 1),
    denominator: solutions.denominator.value(),
  }

  prove every form: Form {
    if form.weights.size == point.size and ignores(form.weights, solutions.directions) {
      solutions.agrees_on(moved, form.weights)
    }
  } by {
    dot_is_linear(form.weights, step, 1, other, dot(f, one), one, dot(f, other), point.size)
    dot_is_linear(form.weights, moved.numerators, 1, point, 1, step, 1, point.size)
  }

  prove moved.same_sum(solutions.example(), f) by {
    dot_is_linear(f, step, 1, other, dot(f, one), one, dot(f, other), point.size)
    dot_is_linear(f, moved.numerators, 1, point, 1, step, 1, point.size)
  }

  prove not moved.same_sum(solutions.example(), g) by {
    dot_is_linear(g, step, 1, other, dot(f, one), one, dot(f, other), point.size)
    dot_is_linear(g, moved.numerators, 1, point, 1, step, 1, point.size)
  }

  example_is_a_solution(solutions)
}

proof fn step_keeps_solutions(
  before: Solutions,
  after: Solutions,
  at: Int,
  weights: [Int],
  total: Int,
  x: Assignment,
) {
  require is_step(before, after, at, weights, total)
  claim after.has(x) == (before.has(x) and x.satisfies(weights, total))

  size = before.point.size
  if after.has(x) {
    step_meets_equation(before, after, at, weights, total, x)
    prove every form: Form {
      if form.weights.size == size and ignores(form.weights, before.directions) {
        before.agrees_on(x, form.weights)
      }
    } by {
      step_adds_nothing(before, after, at, weights, total, x, form.weights)
    }
  }

  if before.has(x) and x.satisfies(weights, total) {
    prove every form: Form {
      if form.weights.size == size and ignores(form.weights, after.directions) {
        after.agrees_on(x, form.weights)
      }
    } by {
      step_loses_nothing(before, after, at, weights, total, x, form.weights)
    }
  }
}

// What a step does to any weighted sum f of the point.
proof fn step_moves_point(
  before: Solutions,
  after: Solutions,
  at: Int,
  weights: [Int],
  total: Int,
  f: [Int],
) {
  spec divisor = before.denominator.value()
  spec excess = dot(weights, values(before.point)) - divisor * total

  require is_step(before, after, at, weights, total)

  claim dot(f, values(after.point)) * divisor
    == dot(f, values(before.point)) * after.denominator.value()
      - dot(f, values(before.directions[at])) * excess

  dot_is_linear(
    f,
    values(after.point),
    divisor,
    values(before.point),
    after.denominator.value(),
    values(before.directions[at]),
    excess,
    f.size,
  )
}

// What a step does to any weighted sum f of a direction that's left.
proof fn step_moves_direction(
  before: Solutions,
  after: Solutions,
  at: Int,
  weights: [Int],
  total: Int,
  f: [Int],
  i: Int,
) {
  require is_step(before, after, at, weights, total), 0 <= i < after.directions.size

  spec was = values(before.directions.swap_removed(at)[i])
  spec pivot = values(before.directions[at])
  claim dot(f, values(after.directions[i])) * before.denominator.value()
    == dot(f, was) * after.denominator.value() - dot(f, pivot) * dot(weights, was)

  dot_is_linear(
    f,
    values(after.directions[i]),
    before.denominator.value(),
    was,
    after.denominator.value(),
    pivot,
    dot(weights, was),
    f.size,
  )
}

proof fn step_meets_equation(
  before: Solutions,
  after: Solutions,
  at: Int,
  weights: [Int],
  total: Int,
  x: Assignment,
) {
  require is_step(before, after, at, weights, total), after.has(x)
  claim x.satisfies(weights, total)

  prove every i in 0..after.directions.size { dot(weights, values(after.directions[i])) == 0 } by {
    step_moves_direction(before, after, at, weights, total, weights, i)
  }

  step_moves_point(before, after, at, weights, total, weights)
  prove dot(weights, values(after.point)) == total * after.denominator.value()
}

proof fn step_adds_nothing(
  before: Solutions,
  after: Solutions,
  at: Int,
  weights: [Int],
  total: Int,
  x: Assignment,
  f: [Int],
) {
  require is_step(before, after, at, weights, total), after.has(x)
  require f.size == before.point.size, ignores(f, before.directions)
  claim before.agrees_on(x, f)

  prove dot(f, values(before.directions[at])) == 0
  prove every i in 0..after.directions.size { dot(f, values(after.directions[i])) == 0 } by {
    prove dot(f, values(before.directions.swap_removed(at)[i])) == 0
    step_moves_direction(before, after, at, weights, total, f, i)
  }

  step_moves_point(before, after, at, weights, total, f)
}

// If no new direction changes f, then f mixed with the equation makes a sum g that no old direction
// changed. So x already agreed with the point on g, and the equation gives the rest.
proof fn step_loses_nothing(
  before: Solutions,
  after: Solutions,
  at: Int,
  weights: [Int],
  total: Int,
  x: Assignment,
  f: [Int],
) {
  require is_step(before, after, at, weights, total), before.has(x), x.satisfies(weights, total)
  require f.size == before.point.size, ignores(f, after.directions)
  claim after.agrees_on(x, f)

  slope = after.denominator.value()
  share = dot(f, values(before.directions[at]))
  g = mix(f, slope, weights, share)
  prove every i in 0..before.directions.size { dot(g, values(before.directions[i])) == 0 } by {
    // The pivot cancels by the choice of g, and the rest because f ignores what they became.
    dot_of_mixed_weights(f, slope, weights, share, values(before.directions[i]))
    if i != at {
      now_at = if i == after.directions.size { at } else { i }
      prove before.directions.swap_removed(at)[now_at] == before.directions[i]
      step_moves_direction(before, after, at, weights, total, f, now_at)
    }
  }

  solution_agrees(before, g, x)
  dot_of_mixed_weights(f, slope, weights, share, x.numerators)
  step_moves_point(before, after, at, weights, total, f)
  prove x.sum(f) * slope * before.denominator.value()
    == dot(f, values(after.point)) * x.denominator * before.denominator.value()
}
