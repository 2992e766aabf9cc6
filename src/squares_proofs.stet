// Why a square is a conflict with no build to spare. None of this is compiled.
part of squares

// The two pairs of a square take the same step, so `FirstPairs` can't agree with both.
pub proof fn pairs_of_square_disagree(product: Product, square: Square) {
  require is_square(product, square.builds, square.bundle)

  spec a = Pair { off: square.builds[0], on: square.builds[1] }
  spec b = Pair { off: square.builds[2], on: square.builds[3] }
  claim disagree(product, a, b) and a.bundle() == square.bundle

  flags.same_flags_are_equal(square.bundle, a.bundle())
  flags.same_flags_are_equal(square.bundle, b.bundle())
}

// `shown` is the builds of the square, in any order.
pub proof fn square_is_minimal(product: Product, group: [Build], shown: [Build]) {
  require any bundle: Flags { is_square(product, group, bundle) }
  require shown.size == 4, every build in group { shown.has(build) }
  require not has_remeasured_set(shown)
  require every build in shown { build.flags.is_within(product.component_count) }
  claim is_minimal_conflict(product, shown)

  prove every bundle: Flags {
    if is_square(product, group, bundle) {
      nothing_fits(product, group) and product.term_count() >= 2
    }
  } by {
    prove every costs: Costs { not fits(costs, product, group) } by {
      // Any costs give both pairs the same difference.
      pairs_add_the_same(product, costs, group, bundle, product.term_count())
    }

    // The bundle has a flag, and another tells the two pairs apart.
    flags.same_flags_are_equal(group[1].flags, group[3].flags)
    flag = flags.differing_flag(bundle, Flags {})
    other = flags.differing_flag(group[0].flags, group[2].flags)

    // So they're two different flags.
    prove bundle.has(flag) and not bundle.has(other)
    prove group[1].flags.has(flag) and flag < product.component_count
    prove other < product.component_count
  }

  prove every spare in 0..4 { something_fits(product, shown.without(spare)) } by {
    few_builds_fit(product, shown.without(spare))
  }
}

proof fn pairs_add_the_same(
  product: Product,
  costs: Costs,
  group: [Build],
  bundle: Flags,
  end: Int,
) {
  require is_square(product, group, bundle)
  claim cost_below(product, costs, group[1].flags, end)
      - cost_below(product, costs, group[0].flags, end)
    == cost_below(product, costs, group[3].flags, end)
      - cost_below(product, costs, group[2].flags, end)
  decreases end

  if end > 0 { pairs_add_the_same(product, costs, group, bundle, end - 1) }
}

// So a conflict has at least four builds, unless a flag set has two sizes.
pub proof fn few_builds_fit(product: Product, few: [Build]) {
  require few.size <= 3, not has_remeasured_set(few)
  require every build in few { build.flags.is_within(product.component_count) }
  claim something_fits(product, few)
  decreases few.size

  if few.size == 0 {
    one_build_fits(product, Build { flags: Flags {}, bytes: 0 })
  } else if few.size == 1 {
    one_build_fits(product, few[0])
  } else if few[0].flags == few[1].flags {
    few_builds_fit(product, few[1..])
  } else {
    // One of those two differs from all of the others in this flag, so it can have any size.
    flag = flags.differing_flag(few[0].flags, few[1].flags)
    odd = if few.size == 3 and few[2].flags.has(flag) == few[0].flags.has(flag) { 1 } else { 0 }
    few_builds_fit(product, few.without(odd))
    flag_leaves_open(product, few.without(odd), few[odd].flags, flag)
    open_build_fits(product, few.without(odd), few[odd], few)
  }
}

pub proof fn one_build_fits(product: Product, build: Build) {
  claim something_fits(product, [build])

  prove fits(base_and_term(product, build.bytes, 0, 0), product, [build])
}

// A flag set is open if it differs from every build in the same flag.
proof fn flag_leaves_open(product: Product, builds: [Build], flags: Flags, flag: Int) {
  require 0 <= flag < product.component_count
  require every build in builds { build.flags.has(flag) != flags.has(flag) }
  claim is_open(product, builds, flags)

  shift = base_and_term(product, if flags.has(flag) { 0 } else { -1 }, flag, 1)
  prove singles_out(shift, product, builds, flags)
}

// Costs that are 0, apart from the base and one term's.
pub spec fn base_and_term(product: Product, base: Int, term: Int, cost: Int) -> Costs {
  opaque

  claim result.numerators.size == product.term_count() + 1 and result.denominator == 1
  claim every flags: Flags {
    size_under(product, result, flags) == base + if product.is_on(term, flags) { cost } else { 0 }
  } by {
    one_term_costs(product, result, flags, term, cost, product.term_count())
  }

  Costs {
    numerators: [base]
      + range_list(0, product.term_count()).map(at => if at == term { cost } else { 0 }),
    denominator: 1,
  }
}

proof fn one_term_costs(
  product: Product,
  costs: Costs,
  flags: Flags,
  term: Int,
  cost: Int,
  end: Int,
) {
  require every at in 0..end {
    item(costs.numerators, at + 1) == if at == term { cost } else { 0 }
  }

  claim cost_below(product, costs, flags, end)
    == if term < end and product.is_on(term, flags) { cost } else { 0 }
  decreases end

  if end > 0 { one_term_costs(product, costs, flags, term, cost, end - 1) }
}
