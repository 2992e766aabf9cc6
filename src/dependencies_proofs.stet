// Why a dependency is a conflict with no build to spare. None of this is compiled.
part of dependencies

// Whether the group has just the witnesses before `end` whose multiple isn't 0, once each.
spec fn has_needed(group: [Build], witnesses: [Build], multiples: [Int], end: Int) -> Bool {
  0 <= end <= min(witnesses.size, multiples.size)
    and group.size <= end
    and are_distinct(group)
    and (every at in 0..end { multiples[at] == 0 or group.has(witnesses[at]) })
    and every build in group {
      any at in 0..end { multiples[at] != 0 and witnesses[at] == build }
    }
}

spec fn are_distinct(builds: [Build]) -> Bool {
  every j in 0..builds.size {
    every i in 0..j { builds[i] != builds[j] }
  }
}

proof fn witnesses_are_distinct(product: Product, witnesses: [Build]) {
  require is_contradiction(product, witnesses)
  claim are_distinct(witnesses)
}

proof fn needed_builds_conflict(
  product: Product,
  witnesses: [Build],
  multiples: Assignment,
  needed: [Build],
) {
  require is_contradiction(product, witnesses)
  require is_dependency(multiples, product, witnesses)

  spec last = witnesses.size - 1
  spec group = needed + [witnesses[last]]

  require has_needed(needed, witnesses, multiples.numerators, last)

  claim is_minimal_conflict(product, group)

  prove every a: Costs {
    every b: Costs {
      not (fits(a, product, group) and fits(b, product, witnesses[..last]))
    }
  } by {
    if fits(a, product, group) and fits(b, product, witnesses[..last]) {
      // They agree on each needed build, so they'd agree on the last.
      difference = mix_costs(product, a, b.denominator, b, a.denominator, 1)
      prove every at in 0..last {
        multiples.numerators[at] == 0 or size_under(product, difference, witnesses[at].flags) == 0
      } by {
        if multiples.numerators[at] != 0 {
          prove group.has(witnesses[at]) and witnesses[..last][at] == witnesses[at]
        }
      }

      only_one_term(
        multiples.numerators,
        sizes_under(product, difference, witnesses[..last]),
        -1,
        last,
      )
      prove size_under(product, difference, witnesses[last].flags) == 0
      prove size_under(product, b, witnesses[last].flags) == witnesses[last].bytes * b.denominator
      prove fits(b, product, witnesses)
    }
  }

  prove every spare in 0..group.size { something_fits(product, group.without(spare)) } by {
    // Without the last build, the rest are some of the independent ones, and those fit.
    if spare < needed.size {
      prove every at in 0..last {
        if multiples.numerators[at] != 0 and witnesses[at] == needed[spare] {
          something_fits(product, group.without(spare))
        }
      } by {
        rest_fits(product, witnesses, multiples, at, group.without(spare))
      }
    }
  }
}

// A shift that singles out a needed build changes the last one's size too. So without that build,
// the last is open.
proof fn rest_fits(
  product: Product,
  witnesses: [Build],
  multiples: Assignment,
  at: Int,
  rest: [Build],
) {
  require is_contradiction(product, witnesses)
  require is_dependency(multiples, product, witnesses)

  spec last = witnesses.size - 1

  require 0 <= at < last, multiples.numerators[at] != 0

  spec others = witnesses[..last].without(at)

  require every build in rest { build == witnesses[last] or others.has(build) }

  claim something_fits(product, rest)

  prove every shift: Costs {
    if singles_out(shift, product, others, witnesses[at].flags) {
      singles_out(shift, product, others, witnesses[last].flags)
    }
  } by {
    only_one_term(multiples.numerators, sizes_under(product, shift, witnesses[..last]), at, last)

    // Without this step the proof takes a long search.
    prove size_under(product, shift, witnesses[last].flags) * multiples.denominator
      == multiples.numerators[at] * size_under(product, shift, witnesses[at].flags)
  }

  independence.open_build_fits(product, others, witnesses[last], rest)
}

// `group` is the first dependency of the builds, once they're sorted by flag count.
pub proof fn first_is_simplest(
  product: Product,
  measured: [Build],
  sorted: [Build],
  group: [Build],
) {
  require every build in measured { sorted.has(build) }
  require every j in 0..sorted.size {
    every i in 0..j { sorted[i].flags.count() <= sorted[j].flags.count() }
  }

  require any at in 0..sorted.size { is_first_conflict(product, sorted, at, group) }
  require is_conflict_among(product, group, measured)
  claim has_fewest_flags(product, group, measured)
  claim every size in 0..group.size { is_smaller_than_simplest(product, size, measured) }

  prove every build in group { something_fits(product, simpler_than(build, measured)) } by {
    prove every at in 0..sorted.size {
      if is_first_conflict(product, sorted, at, group) {
        something_fits(product, simpler_than(build, measured))
      }
    } by {
      prove build.flags.count() <= sorted[at].flags.count()
      builds.fewer_builds_fit(product, sorted[..at], simpler_than(build, measured))
    }
  }
}
