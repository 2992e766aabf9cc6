// Measured builds, read as equations. The unknowns are the base cost and then each flag's cost.
import ./flags { ComponentCount, Flags }
import ./independence { are_independent, is_open }
import ./linear { Assignment, Solutions, dot, dot_before, item }

pub type ByteCount = Int where it >= 0

// One measurement: the flags that were enabled, and the size that came out.
pub data Build { flags: Flags, bytes: ByteCount }

pub Build is Shown {
  fn text(self) -> Text { "{@flags} is {@bytes.with_noun("byte", "bytes")}" }
}

// What came of solving some builds. A contradiction holds builds that are independent of each
// other, followed by one whose size isn't what they determine.
pub type Outcome = solved(Solutions) | contradiction(List<Build>)

// Returns how many times each cost counts toward the size of a build with these flags.
pub fn weights_of(flags: Flags, component_count: ComponentCount) -> List<Int> {
  claim are_weights_of(result, flags, component_count)

  List.filled_by(component_count + 1, at => Int(at == 0 or flags.has(at - 1)))
}

// Finds all of the costs that fit the builds, or stops at the first build that leaves none.
pub fn solve(component_count: ComponentCount, builds: [Build]) -> Outcome {
  claim never panics except ["deep recursion"]
  claim match result {
    :solved(solutions) => solutions.unknown_count() == component_count + 1
      and fits(solutions.example(), component_count, builds)
      and every costs: Costs { solutions.has(costs) == fits(costs, component_count, builds) }
    :contradiction(suspects) => nothing_fits(component_count, builds)
      and is_contradiction(component_count, suspects)
      and (every build in suspects { builds.has(build) })
      and any at in 0..builds.size { is_first_conflict(component_count, builds, at, suspects) }
  }

  var solutions = Solutions(component_count + 1), independent = List<Build>()
  for at, build in builds {
    invariant solutions.unknown_count() == component_count + 1
    invariant every costs: Costs {
      solutions.has(costs) == fits(costs, component_count, builds[..at])
    }

    // Each independent build uses up one degree of freedom, which is what limits a conflict's size.
    invariant independent.size + solutions.freedom() == component_count + 1

    weights = weights_of(build.flags, component_count)
    proof weights_give_size(weights, build.flags, component_count)
    proof what_solutions_show(solutions, component_count, independent, build, weights)
    match solutions.add(weights, build.bytes) {
      :narrowed => independent.push(build)
      :redundant => {}
      :contradicted => {
        prove is_first_conflict(component_count, builds, at, independent + [build])
        return :contradiction(independent + [build])
      }
    }
  }

  :solved(solutions)
}

// The spec's terms, which the claims are written in.

// A cost assignment. Its numerators are the base cost and then each flag's cost. So that they can
// be any fractions, they count in units of `1 / denominator` bytes, as `size_under` does.
pub type Costs = Assignment

// The base cost, plus one cost for each enabled flag.
pub spec fn size_under(costs: Costs, flags: Flags) -> Int {
  item(costs.numerators, 0) + cost_below(costs, flags, costs.numerators.size - 1)
}

// The total cost of the enabled flags that are below `end`.
pub spec fn cost_below(costs: Costs, flags: Flags, end: Int) -> Int {
  if end <= 0 { return 0 }
  flag = end - 1
  cost = if flag < 128 and flags.has(flag) { item(costs.numerators, flag + 1) } else { 0 }
  cost_below(costs, flags, flag) + cost
}

// Whether these costs give every build its measured size.
pub spec fn fits(costs: Costs, component_count: Int, builds: [Build]) -> Bool {
  costs.numerators.size == component_count + 1 and every build in builds {
    size_under(costs, build.flags) == build.bytes * costs.denominator
  }
}

pub spec fn nothing_fits(component_count: Int, builds: [Build]) -> Bool {
  every costs: Costs { not fits(costs, component_count, builds) }
}

pub spec fn something_fits(component_count: Int, builds: [Build]) -> Bool {
  any costs: Costs { fits(costs, component_count, builds) }
}

// Whether no costs fit these builds, though some do if any one of them is left out. It never takes
// more than one build for each cost, and one besides.
pub spec fn is_minimal_conflict(component_count: Int, group: [Build]) -> Bool {
  nothing_fits(component_count, group)
    and group.size <= component_count + 2
    and every spare in 0..group.size { something_fits(component_count, group.without(spare)) }
}

// Whether these are independent builds, followed by one whose size isn't what they determine.
pub spec fn is_contradiction(component_count: Int, suspects: [Build]) -> Bool {
  0 < suspects.size <= component_count + 2
    and are_independent(component_count, suspects[..suspects.size - 1])
    and something_fits(component_count, suspects[..suspects.size - 1])
    and nothing_fits(component_count, suspects)
}

// Whether the builds before `at` have no conflict, and the group has none of those after it.
pub spec fn is_first_conflict(
  component_count: Int,
  builds: [Build],
  at: Int,
  group: [Build],
) -> Bool {
  0 <= at < builds.size
    and something_fits(component_count, builds[..at])
    and every build in group { builds[..at + 1].has(build) }
}

pub spec fn same_size(a: Costs, b: Costs, flags: Flags) -> Bool {
  size_under(a, flags) * b.denominator == size_under(b, flags) * a.denominator
}

pub spec fn are_weights_of(weights: [Int], flags: Flags, component_count: ComponentCount) -> Bool {
  weights.size == component_count + 1 and weights[0] == 1 and every at in 1..weights.size {
    weights[at] == if flags.has(at - 1) { 1 } else { 0 }
  }
}

pub proof fn fewer_builds_fit(component_count: Int, builds: [Build], fewer: [Build]) {
  require something_fits(component_count, builds), every build in fewer { builds.has(build) }
  claim something_fits(component_count, fewer)
}

proof fn what_solutions_show(
  solutions: Solutions,
  component_count: ComponentCount,
  builds: [Build],
  new: Build,
  weights: [Int],
) {
  require are_weights_of(weights, new.flags, component_count),
    are_independent(component_count, builds)
  require every costs: Costs { solutions.has(costs) == fits(costs, component_count, builds) }
  claim something_fits(component_count, builds)
  claim if solutions.leaves_open(weights) { are_independent(component_count, builds + [new]) }

  linear.example_is_a_solution(solutions)
  weights_give_size(weights, new.flags, component_count)
  prove every costs: Costs {
    if solutions.has(costs) and not solutions.agrees_on(costs, weights) {
      is_open(component_count, builds, new.flags)
    }
  } by {
    independence.disagreement_is_open(
      component_count,
      builds,
      new.flags,
      costs,
      solutions.example(),
    )
  }

  if solutions.leaves_open(weights) {
    independence.open_build_is_independent(component_count, builds, new)
  }
}

pub proof fn weights_give_size(weights: [Int], flags: Flags, component_count: ComponentCount) {
  require are_weights_of(weights, flags, component_count)
  claim every costs: Costs {
    if costs.numerators.size == weights.size { costs.sum(weights) == size_under(costs, flags) }
  } by {
    weights_give_costs(weights, flags, component_count, costs, component_count)
  }
}

proof fn weights_give_costs(
  weights: [Int],
  flags: Flags,
  component_count: ComponentCount,
  costs: Costs,
  end: Int,
) {
  require are_weights_of(weights, flags, component_count), 0 <= end <= component_count
  claim dot_before(weights, costs.numerators, end + 1)
    == item(costs.numerators, 0) + cost_below(costs, flags, end)

  if end > 0 {
    weights_give_costs(weights, flags, component_count, costs, end - 1)
  }
}

// If a and b agree on the cost of each flag that's in just one of two sets, then they agree on the
// difference between those sets' sizes.
pub proof fn known_costs_cancel(a: Costs, b: Costs, one: Flags, other: Flags, end: Int) {
  require every flag in 0..128 {
    if flag < end and one.has(flag) != other.has(flag) { a.agrees_at(b, flag + 1) }
  }

  claim (cost_below(a, one, end) - cost_below(a, other, end)) * b.denominator
    == (cost_below(b, one, end) - cost_below(b, other, end)) * a.denominator

  if end > 0 { known_costs_cancel(a, b, one, other, end - 1) }
}
