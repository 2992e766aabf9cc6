// Finds a conflict by elimination. It always finds one if there is one, but it may be large.
part dependencies_proofs

import ./builds {
  Build, Costs, fits, is_conflict_among, is_contradiction, is_first_conflict, is_minimal_conflict,
  size_under, solve, something_fits,
}
import ./independence { mix_costs, singles_out }
import ./linear { Assignment }
import ./multiples {
  is_dependency, multiples_exist, only_one_term, sizes_add_up, sizes_under, solve_multiples,
}
import ./product { Product }

// Returns the first build that contradicts those before it, after the ones that it depends on, or
// none if the builds don't conflict.
//
// Its flags are a sum of multiples of the independent builds' flags, in exactly one way. So the
// builds whose multiple isn't 0 are all needed for the conflict, and no others are.
pub fn first_dependency(product: Product, measured: [Build]) -> List<Build>? {
  claim never panics except ["deep recursion"]
  claim if result is some(group) {
    is_conflict_among(product, group, measured)
      and any at in 0..measured.size { is_first_conflict(product, measured, at, group) }
  } else {
    something_fits(product, measured)
  }

  :contradiction(witnesses) = solve(product, measured) else return none
  rows = witnesses.map(build => product.weights_of(build.flags))
  last = witnesses.size - 1
  proof multiples_exist(product, witnesses, rows)
  multiples = solve_multiples(rows[..last], rows[last])
  proof sizes_add_up(multiples.example(), product, witnesses, rows)
  proof witnesses_are_distinct(product, witnesses)

  var group = List<Build>()
  for at in 0..last {
    if not multiples.is_zero_in_example(at) { group.push(witnesses[at]) }
  }

  proof needed_builds_conflict(product, witnesses, multiples.example(), group)
  group + [witnesses[last]]
}

// Whether there's no conflict among the builds that have fewer flags than the group's fullest. That
// holds of the first dependency if the builds are in order of flag count.
pub spec fn has_fewest_flags(product: Product, group: [Build], measured: [Build]) -> Bool {
  every build in group { something_fits(product, simpler_than(build, measured)) }
}

spec data Group { builds: List<Build> }

// Whether such a conflict with the fewest flags has more than so many builds.
pub spec fn is_smaller_than_simplest(product: Product, size: Int, measured: [Build]) -> Bool {
  any larger: Group {
    larger.builds.size > size
      and is_conflict_among(product, larger.builds, measured)
      and has_fewest_flags(product, larger.builds, measured)
  }
}

spec fn simpler_than(build: Build, measured: [Build]) -> [Build] {
  measured.filter(other => other.flags.count() < build.flags.count())
}
