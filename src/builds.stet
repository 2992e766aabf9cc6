// Measured builds, read as equations. The unknowns are the base cost and then each term's cost.
import ./flags { Flags }
import ./independence { are_independent, is_open }
import ./linear { Assignment, Solutions, dot, dot_before, item }
import ./product { Product, are_weights_of }

pub type ByteCount = Int where it >= 0

// One measurement: the flags that were enabled, and the size that came out.
pub data Build { flags: Flags, bytes: ByteCount }

pub Build is Shown {
  fn text(self) -> Text { "{@flags} is {@bytes.with_noun("byte", "bytes")}" }
}

// What came of solving some builds. A contradiction holds its witnesses: builds that are
// independent of each other, followed by one whose size isn't what they determine.
pub type Outcome = solved(Solutions) | contradiction(List<Build>)

// Finds all of the costs that fit the builds, or stops at the first build that leaves none.
pub fn solve(product: Product, builds: [Build]) -> Outcome {
  claim never panics except ["deep recursion"]
  claim match result {
    :solved(solutions) => solutions.unknown_count() == product.term_count() + 1
      and fits(solutions.example(), product, builds)
      and every costs: Costs { solutions.has(costs) == fits(costs, product, builds) }
    :contradiction(witnesses) => nothing_fits(product, builds)
      and is_contradiction(product, witnesses)
      and (every build in witnesses { builds.has(build) })
      and any at in 0..builds.size { is_first_conflict(product, builds, at, witnesses) }
  }

  var solutions = Solutions(product.term_count() + 1), independent = List<Build>()
  for at, build in builds {
    invariant solutions.unknown_count() == product.term_count() + 1
    invariant every costs: Costs { solutions.has(costs) == fits(costs, product, builds[..at]) }

    // Each independent build uses up one degree of freedom, which is what limits a conflict's size.
    invariant independent.size + solutions.freedom() == product.term_count() + 1

    weights = product.weights_of(build.flags)
    proof weights_give_size(product, weights, build.flags)
    proof what_solutions_show(solutions, product, independent, build, weights)
    match solutions.add(weights, build.bytes) {
      :narrowed => independent.push(build)
      :redundant => {}
      :contradicted => {
        prove is_first_conflict(product, builds, at, independent + [build])
        return :contradiction(independent + [build])
      }
    }
  }

  :solved(solutions)
}

// Sorts by flag count and then by mask, so the order that the builds came in makes no difference.
pub fn fewest_flags_first(builds: [Build]) -> List<Build> {
  builds.sorted_by(build => (build.flags.count(), build.flags.mask))
}

// The spec's terms, which the claims are written in.

// A cost assignment. Its numerators are the base cost and then each term's cost. So that they can
// be any fractions, they count in units of `1 / denominator` bytes, as `size_under` does.
pub type Costs = Assignment

// Where a flag's cost is among those numerators. The code has its own `flag_column`, so that claims
// can check it.
pub spec fn flag_position(flag: Int) -> Int { flag + 1 }

// The same for `product.interactions[at]`.
pub spec fn interaction_position(product: Product, at: Int) -> Int {
  product.component_count + at + 1
}

// The base cost, plus one cost for each term that's on.
pub spec fn size_under(product: Product, costs: Costs, flags: Flags) -> Int {
  item(costs.numerators, 0) + cost_below(product, costs, flags, costs.numerators.size - 1)
}

// The total cost of the terms below `end` that are on.
pub spec fn cost_below(product: Product, costs: Costs, flags: Flags, end: Int) -> Int {
  if end <= 0 { return 0 }
  term = end - 1
  cost = if product.is_on(term, flags) { item(costs.numerators, term + 1) } else { 0 }
  cost_below(product, costs, flags, term) + cost
}

// Whether these costs give every build its measured size.
pub spec fn fits(costs: Costs, product: Product, builds: [Build]) -> Bool {
  costs.numerators.size == product.term_count() + 1 and every build in builds {
    size_under(product, costs, build.flags) == build.bytes * costs.denominator
  }
}

pub spec fn nothing_fits(product: Product, builds: [Build]) -> Bool {
  every costs: Costs { not fits(costs, product, builds) }
}

pub spec fn something_fits(product: Product, builds: [Build]) -> Bool {
  any costs: Costs { fits(costs, product, builds) }
}

// Whether no costs fit these builds, though some do if any one of them is left out. It never takes
// more than one build for each cost, and one besides.
pub spec fn is_minimal_conflict(product: Product, group: [Build]) -> Bool {
  nothing_fits(product, group)
    and group.size <= product.term_count() + 2
    and every spare in 0..group.size { something_fits(product, group.without(spare)) }
}

// Whether the group is such a conflict, and is made of measured builds.
pub spec fn is_conflict_among(product: Product, group: [Build], measured: [Build]) -> Bool {
  is_minimal_conflict(product, group) and every build in group { measured.has(build) }
}

// Whether these are independent builds, followed by one whose size isn't what they determine.
pub spec fn is_contradiction(product: Product, witnesses: [Build]) -> Bool {
  0 < witnesses.size <= product.term_count() + 2
    and are_independent(product, witnesses[..witnesses.size - 1])
    and something_fits(product, witnesses[..witnesses.size - 1])
    and nothing_fits(product, witnesses)
}

// Whether the builds before `at` have no conflict, and the group has none of those after it.
pub spec fn is_first_conflict(product: Product, builds: [Build], at: Int, group: [Build]) -> Bool {
  0 <= at < builds.size
    and something_fits(product, builds[..at])
    and every build in group { builds[..at + 1].has(build) }
}

pub spec fn is_remeasured(a: Build, b: Build) -> Bool { a.flags == b.flags and a.bytes != b.bytes }

pub spec fn has_remeasured_set(measured: [Build]) -> Bool {
  any a in measured {
    any b in measured { is_remeasured(a, b) }
  }
}

pub spec fn same_size(product: Product, a: Costs, b: Costs, flags: Flags) -> Bool {
  size_under(product, a, flags) * b.denominator == size_under(product, b, flags) * a.denominator
}

pub proof fn fewer_builds_fit(product: Product, builds: [Build], fewer: [Build]) {
  require something_fits(product, builds), every build in fewer { builds.has(build) }
  claim something_fits(product, fewer)
}

proof fn what_solutions_show(
  solutions: Solutions,
  product: Product,
  builds: [Build],
  new: Build,
  weights: [Int],
) {
  require are_weights_of(product, weights, new.flags), are_independent(product, builds)
  require every costs: Costs { solutions.has(costs) == fits(costs, product, builds) }
  claim something_fits(product, builds)
  claim if solutions.leaves_open(weights) { are_independent(product, builds + [new]) }

  linear.example_is_a_solution(solutions)
  weights_give_size(product, weights, new.flags)
  prove every costs: Costs {
    if solutions.has(costs) and not solutions.agrees_on(costs, weights) {
      is_open(product, builds, new.flags)
    }
  } by {
    independence.disagreement_is_open(product, builds, new.flags, costs, solutions.example())
  }

  if solutions.leaves_open(weights) { independence.open_build_is_independent(product, builds, new) }
}

pub proof fn weights_give_size(product: Product, weights: [Int], flags: Flags) {
  require are_weights_of(product, weights, flags)
  claim every costs: Costs {
    if costs.numerators.size == weights.size {
      costs.sum(weights) == size_under(product, costs, flags)
    }
  } by {
    weights_give_costs(product, weights, flags, costs, product.term_count())
  }
}

proof fn weights_give_costs(
  product: Product,
  weights: [Int],
  flags: Flags,
  costs: Costs,
  end: Int,
) {
  require are_weights_of(product, weights, flags), 0 <= end <= product.term_count()
  claim dot_before(weights, costs.numerators, end + 1)
    == item(costs.numerators, 0) + cost_below(product, costs, flags, end)

  if end > 0 { weights_give_costs(product, weights, flags, costs, end - 1) }
}

// If a and b agree on the cost of each term that's on in just one of two sets, then they agree on
// the difference between those sets' sizes.
pub proof fn known_costs_cancel(
  product: Product,
  a: Costs,
  b: Costs,
  one: Flags,
  other: Flags,
  end: Int,
) {
  require every term in 0..end {
    if product.is_on(term, one) != product.is_on(term, other) { a.agrees_at(b, term + 1) }
  }

  claim (cost_below(product, a, one, end) - cost_below(product, a, other, end)) * b.denominator
    == (cost_below(product, b, one, end) - cost_below(product, b, other, end)) * a.denominator

  if end > 0 { known_costs_cancel(product, a, b, one, other, end - 1) }
}
