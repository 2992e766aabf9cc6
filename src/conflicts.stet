// Explains why no costs fit some measurements, with as few builds as it can readily find.
part conflicts_proofs

import ./builds {
  Build, fewest_flags_first, has_remeasured_set, is_conflict_among, is_minimal_conflict,
  is_remeasured, nothing_fits,
}
import ./bundles
import ./changes
import ./dependencies { first_dependency, has_fewest_flags, simpler_builds_fit }
import ./flags { ComponentCount, Flags }
import ./product { Product }
import ./remeasured { is_first_pair, is_remeasured_pair, remeasured_pairs }
import ./squares { adds_flag, has_bundle_square, is_square, square_is_minimal }

// How many different builds are searched for a bundle with two costs, which compares every pair.
const max_compared = 5000

// Measurements that no additive model explains. No costs fit all of the builds in any one group,
// but some do if any one of its builds is left out.
//
// There's a group of two for each flag set that was measured with different sizes. If there's no
// such set then there's one group, and others may come to light once that one is mended.
pub data Conflict { groups: List<List<Build>> }

pub Conflict is Shown {
  fn text(self) -> Text {
    @groups.map(group => "these builds conflict: {describe(group)}").join("; ")
  }
}

fn describe(group: [Build]) -> Text { group.map(build => "{build}").join(", ") }

// Returns the conflict among builds that are known to have one.
pub fn explain(product: Product, measured: [Build]) -> Conflict {
  proved require nothing_fits(product, measured)
  proved require every build in measured { build.flags.is_within(product.component_count) }
  claim never panics except ["deep recursion"]
  claim result.is_real_in(product, measured) and result.has_every_remeasured_set(measured)
  claim result.is_preferred_in(product, measured)
  claim result.shows_bundles_in_four(product, measured)

  pairs = remeasured_pairs(measured)
  if not pairs.is_empty() { return Conflict { groups: pairs } }

  // Builds with few flags go first, since they tend to explain each other in small groups.
  simplest_first = fewest_flags_first(measured)
  if flag_with_two_costs(product, simplest_first) is some(square) {
    prove every flag in 0..128 {
      if is_square(product, square, flag) { is_minimal_conflict(product, square) }
    } by {
      squares.flag_is_a_bundle(product, square, flag)
      square_is_minimal(product, square, square)
    }

    return Conflict { groups: [square] }
  }

  var group = first_dependency(product, simplest_first) else panic("the builds conflict")
  proof simpler_builds_fit(product, measured, simplest_first, group)

  // That group may explain a large build flag by flag, where one similar build would do for most.
  alike = changes.likely_conflict(product, simplest_first)
  if first_dependency(product, alike) is some(smaller) and smaller.size < group.size {
    group = smaller
  }

  // No group can have fewer than four builds, so one of that size stays.
  proof conflict_has_four(product, measured, group)
  if group.size > 4 and editions_that_disagree(product, simplest_first) is some(four) {
    return Conflict { groups: [four] }
  }

  Conflict { groups: [group] }
}

// Turning on one flag, and whether that switches each interaction. It always adds the same costs.
data Step { flag: Int, switches: List<Bool> }

// Looks for two pairs of builds that each differ by just the same step, and disagree on its cost.
// That's how two interacting components usually show, and no three flag sets can conflict.
fn flag_with_two_costs(product: Product, measured: [Build]) -> List<Build>? {
  proved require not has_remeasured_set(measured)
  claim if result is none { not has_square(product, measured) }
  claim if result is some(group) {
    (any flag in 0..128 { is_square(product, group, flag) })
      and every build in group { measured.has(build) }
  }

  by_flags = Map<Flags, Build>.of(measured, build => (build.flags, build))
  var first_pairs = Map<Step, (Build, Build)>()
  for at, on in measured {
    invariant every step, pair in first_pairs {
      measured.has(pair.0) and measured.has(pair.1) and takes_step(product, pair.0, pair.1, step)
    }

    invariant every seen in measured[..at] {
      every flag in 0..128 {
        agrees_with_first(product, first_pairs, measured, seen, flag)
      }
    }

    enabled = on.flags.list()
    for done, flag in enabled {
      invariant every seen in measured[..at] {
        every other in 0..128 {
          agrees_with_first(product, first_pairs, measured, seen, other)
        }
      }

      invariant every other in enabled[..done] {
        agrees_with_first(product, first_pairs, measured, on, other)
      }

      off = by_flags.get(on.flags.without(flag)) else continue
      step = Step { flag, switches: product.switches(off.flags, on.flags) }
      (first_off, first_on) = first_pairs.get_or_insert(step, (off, on))
      if on.bytes - off.bytes != first_on.bytes - first_off.bytes {
        prove is_square(product, [first_off, first_on, off, on], flag)
        return [first_off, first_on, off, on]
      }
    }
  }

  proof agreement_leaves_no_square(product, first_pairs, measured)
  none
}

// Looks for two editions that disagree on what a bundle adds, however unlike each other they are.
fn editions_that_disagree(product: Product, measured: [Build]) -> List<Build>? {
  proved require not has_remeasured_set(measured)
  proved require every build in measured { build.flags.is_within(product.component_count) }
  claim if result is some(group) {
    group.size == 4
      and is_minimal_conflict(product, group)
      and every build in group { measured.has(build) }
  }

  claim if result is none and has_at_most_sets(measured, max_compared) {
    not has_bundle_square(product, measured)
  }

  distinct = Set.of(measured).keys()
  proof one_build_for_each_set(measured, distinct, max_compared)
  square = try bundles.bundle_with_two_costs(product, distinct.first_items(max_compared))
  group = fewest_flags_first(square)
  proof some_have_one_size_each(measured, group)
  proof square_is_minimal(product, square, group)
  group
}

// Whether there's a group, and each is a conflict among measured builds with none to spare.
pub spec fn Conflict.is_real_in(self, product: Product, measured: [Build]) -> Bool {
  @groups.size > 0 and every group in @groups { is_conflict_among(product, group, measured) }
}

// Whether each flag set that was measured with two sizes has a group that's just such a pair.
pub spec fn Conflict.has_every_remeasured_set(self, measured: [Build]) -> Bool {
  every a in measured {
    every b in measured {
      if is_remeasured(a, b) {
        any group in @groups {
          is_remeasured_pair(group, measured) and group[0].flags == a.flags
        }
      }
    }
  }
}

// Whether the groups are of the first kind that the builds have. The kinds are pairs with the same
// flags, then four builds that give a flag two costs, and then a group of builds with few flags,
// which gives way only to a smaller one.
pub spec fn Conflict.is_preferred_in(self, product: Product, measured: [Build]) -> Bool {
  if has_remeasured_set(measured) {
    return @groups.all_distinct(group => group.first()?.flags)
      and every group in @groups { is_first_pair(group, measured) }
  }

  @groups.size == 1
    and if has_square(product, measured) {
      any flag in 0..128 { is_square(product, @groups[0], flag) }
    } else {
      has_fewest_flags(product, @groups[0], measured) or any larger: Group {
        larger.builds.size > @groups[0].size
          and is_conflict_among(product, larger.builds, measured)
          and has_fewest_flags(product, larger.builds, measured)
      }
    }
}

// The same two, for a product that has just flags. Callers of `fit` may name these in their claims.
pub spec fn Conflict.is_real(self, component_count: ComponentCount, measured: [Build]) -> Bool {
  @is_real_in(Product { component_count }, measured)
}

pub spec fn Conflict.is_preferred(
  self,
  component_count: ComponentCount,
  measured: [Build],
) -> Bool {
  @is_preferred_in(Product { component_count }, measured)
}

// Whether there are just four builds if two editions disagree on what a bundle adds. That's
// promised for up to 5,000 different flag sets, of which none has two sizes.
pub spec fn Conflict.shows_bundles_in_four(self, product: Product, measured: [Build]) -> Bool {
  if has_bundle_square(product, measured)
      and not has_remeasured_set(measured)
      and has_at_most_sets(measured, 5000) {
    @groups.size == 1 and @groups[0].size == 4
  }
}

spec data Group { builds: List<Build> }

spec data FlagSets { sets: List<Flags> }

// Whether the builds have no more than so many different flag sets.
spec fn has_at_most_sets(measured: [Build], limit: Int) -> Bool {
  any listed: FlagSets {
    listed.sets.size <= limit and every build in measured { listed.sets.has(build.flags) }
  }
}

spec data Square { builds: List<Build>, flag: Int }

spec fn has_square(product: Product, measured: [Build]) -> Bool {
  any square: Square {
    is_square(product, square.builds, square.flag)
      and every build in square.builds { measured.has(build) }
  }
}
