// Chooses which builds to show for a conflict. There are five searches, in this order.
//
// 1. remeasured.stet finds flag sets with two sizes. The rest take each set to have one, and then
//    no conflict has fewer than four builds.
// 2. single_flags.stet finds a flag with two costs, in four builds. Unlike 5, it has no limit on
//    flag sets, and prefers builds with few flags.
// 3. dependencies.stet finds the conflict among the builds with the fewest flags. It's the only
//    search that's sure to find one, but it may explain a large build flag by flag.
// 4. changes.stet compares builds that are nearly alike, and replaces 3's group with a smaller one.
//    It finds three things that 5 can't: a few builds that aren't a square, as when a bundle's
//    flags were measured one at a time; a change that turns some flags on and others off; and a
//    bundle beyond 5's limit. But it's a guess, and can miss them all.
// 5. bundles.stet finds a bundle with two costs, in four builds, however unlike the editions are.
//    It compares every two builds, so it's only tried if the group still has more than four.
import ./builds { Build, fewest_flags_first, has_remeasured_set, nothing_fits }
import ./bundles { bundle_with_two_costs }
import ./changes { conflict_among_changes }
import ./conflicts { Conflict }
import ./dependencies { first_dependency, first_is_simplest }
import ./product { Product }
import ./remeasured { remeasured_pairs }
import ./single_flags { flag_with_two_costs }
import ./squares { few_builds_fit }

// Returns the conflict among builds that are known to have one.
pub fn explain(product: Product, measured: [Build]) -> Conflict {
  proved require nothing_fits(product, measured)
  proved require every build in measured { build.flags.is_within(product.component_count) }
  claim never panics except ["deep recursion"]
  claim result.is_real_in(product, measured) and result.has_every_remeasured_set(measured)
  claim result.is_preferred_in(product, measured)
  claim result.shows_bundles_in_four(product, measured)

  pairs = remeasured_pairs(measured)
  if not pairs.is_empty() { return Conflict { groups: pairs } }

  // Builds with few flags go first, since they tend to explain each other in small groups.
  simplest_first = fewest_flags_first(measured)
  if flag_with_two_costs(product, simplest_first) is some(four) {
    return Conflict { groups: [four] }
  }

  var group = first_dependency(product, simplest_first) else panic("the builds conflict")
  proof first_is_simplest(product, measured, simplest_first, group)
  if conflict_among_changes(product, simplest_first) is some(other) and other.size < group.size {
    group = other
  }

  proof conflict_has_four(product, measured, group)
  if group.size > 4 and bundle_with_two_costs(product, simplest_first) is some(four) {
    return Conflict { groups: [four] }
  }

  Conflict { groups: [group] }
}

proof fn conflict_has_four(product: Product, measured: [Build], group: [Build]) {
  require not has_remeasured_set(measured), every build in group { measured.has(build) }
  require every build in measured { build.flags.is_within(product.component_count) }
  require nothing_fits(product, group)
  claim group.size >= 4

  if group.size < 4 { few_builds_fit(product, group) }
}
