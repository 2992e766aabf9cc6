// Why a flag or a bundle with two costs is a conflict with no build to spare. None of this is
// compiled.
import ./builds {
  Build, Costs, cost_below, fits, is_minimal_conflict, nothing_fits, size_under, something_fits,
}
import ./flags { Flags }
import ./independence { is_open, open_build_fits, singles_out }
import ./linear { item }
import ./product { Product }

// Whether `on` has just the flags of `off`, and this one besides.
pub spec fn adds_flag(off: Build, on: Build, flag: Int) -> Bool {
  0 <= flag < 128 and on.flags.has(flag) and off.flags == on.flags.without(flag)
}

// Whether these are two pairs of builds that differ by just this flag, and disagree on what it adds
// though it switches the same interactions in both.
pub spec fn is_square(product: Product, group: [Build], flag: Int) -> Bool {
  group.size == 4
    and adds_flag(group[0], group[1], flag)
    and adds_flag(group[2], group[3], flag)
    and switches_alike(product, group[0], group[1], group[2], group[3])
    and group[1].bytes - group[0].bytes != group[3].bytes - group[2].bytes
}

// Whether `on` is `off` with a bundle of one or more flags turned on.
pub spec fn adds_bundle(off: Build, on: Build, bundle: Flags) -> Bool {
  bundle != Flags {} and every flag in 0..128 {
    if bundle.has(flag) {
      on.flags.has(flag) and not off.flags.has(flag)
    } else {
      on.flags.has(flag) == off.flags.has(flag)
    }
  }
}

// Whether these are two editions, each without and then with this bundle, that disagree on what it
// adds though it switches the same interactions in both.
pub spec fn is_bundle_square(product: Product, group: [Build], bundle: Flags) -> Bool {
  group.size == 4
    and adds_bundle(group[0], group[1], bundle)
    and adds_bundle(group[2], group[3], bundle)
    and switches_alike(product, group[0], group[1], group[2], group[3])
    and group[1].bytes - group[0].bytes != group[3].bytes - group[2].bytes
}

pub spec data BundleSquare { builds: List<Build>, bundle: Flags }

pub spec fn BundleSquare.is_among(self, product: Product, measured: [Build]) -> Bool {
  is_bundle_square(product, @builds, @bundle) and every build in @builds { measured.has(build) }
}

pub spec fn has_bundle_square(product: Product, measured: [Build]) -> Bool {
  any square: BundleSquare { square.is_among(product, measured) }
}

pub spec fn switches_alike(
  product: Product,
  off: Build,
  on: Build,
  other_off: Build,
  other_on: Build,
) -> Bool {
  every interaction in product.interactions {
    (interaction.counts_in(off.flags) != interaction.counts_in(on.flags))
      == (interaction.counts_in(other_off.flags) != interaction.counts_in(other_on.flags))
  }
}

// Whether no flag set among these builds has two sizes.
pub spec fn have_one_size_each(builds: [Build]) -> Bool {
  every a in builds {
    every b in builds { a.flags != b.flags or a.bytes == b.bytes }
  }
}

pub proof fn flag_is_a_bundle(product: Product, group: [Build], flag: Int) {
  require is_square(product, group, flag)
  claim any bundle: Flags { is_bundle_square(product, group, bundle) }

  prove is_bundle_square(product, group, group[0].flags.differences(group[1].flags))
}

// `shown` is the builds of the square, in any order.
pub proof fn square_is_minimal(product: Product, group: [Build], shown: [Build]) {
  require any bundle: Flags { is_bundle_square(product, group, bundle) }
  require shown.size == 4, every build in group { shown.has(build) }
  require have_one_size_each(shown)
  require every build in shown { build.flags.is_within(product.component_count) }
  claim is_minimal_conflict(product, shown)

  prove every bundle: Flags {
    if is_bundle_square(product, group, bundle) {
      nothing_fits(product, group) and product.term_count() >= 2
    }
  } by {
    prove every costs: Costs { not fits(costs, product, group) } by {
      // Any costs give both pairs the same difference.
      pairs_add_the_same(product, costs, group, bundle, product.term_count())
    }

    // The bundle has a flag, and another tells the two pairs apart.
    flags.same_flags_are_equal(group[1].flags, group[3].flags)
    flag = flags.differing_flag(bundle, Flags {})
    other = flags.differing_flag(group[0].flags, group[2].flags)
    prove bundle.has(flag) and not bundle.has(other)
    prove group[1].flags.has(flag) and flag < product.component_count
    prove other < product.component_count
  }

  prove every spare in 0..4 { something_fits(product, shown.without(spare)) } by {
    few_builds_fit(product, shown.without(spare))
  }
}

proof fn pairs_add_the_same(
  product: Product,
  costs: Costs,
  group: [Build],
  bundle: Flags,
  end: Int,
) {
  require is_bundle_square(product, group, bundle)
  claim cost_below(product, costs, group[1].flags, end)
      - cost_below(product, costs, group[0].flags, end)
    == cost_below(product, costs, group[3].flags, end)
      - cost_below(product, costs, group[2].flags, end)
  decreases end

  if end > 0 { pairs_add_the_same(product, costs, group, bundle, end - 1) }
}

// So a conflict has at least four builds, unless a flag set has two sizes.
pub proof fn few_builds_fit(product: Product, few: [Build]) {
  require few.size <= 3, have_one_size_each(few)
  require every build in few { build.flags.is_within(product.component_count) }
  claim something_fits(product, few)
  decreases few.size

  if few.size == 0 {
    one_build_fits(product, Build { flags: Flags {}, bytes: 0 })
  } else if few.size == 1 {
    one_build_fits(product, few[0])
  } else if few[0].flags == few[1].flags {
    few_builds_fit(product, few[1..])
  } else {
    // One of those two differs from all of the others in this flag, so it can have any size.
    flag = flags.differing_flag(few[0].flags, few[1].flags)
    odd = if few.size == 3 and few[2].flags.has(flag) == few[0].flags.has(flag) { 1 } else { 0 }
    few_builds_fit(product, few.without(odd))
    flag_leaves_open(product, few.without(odd), few[odd].flags, flag)
    open_build_fits(product, few.without(odd), few[odd], few)
  }
}

pub proof fn one_build_fits(product: Product, build: Build) {
  claim something_fits(product, [build])

  prove fits(base_and_term(product, build.bytes, 0, 0), product, [build])
}

// A flag set is open if it differs from every build in the same flag.
proof fn flag_leaves_open(product: Product, builds: [Build], flags: Flags, flag: Int) {
  require 0 <= flag < product.component_count
  require every build in builds { build.flags.has(flag) != flags.has(flag) }
  claim is_open(product, builds, flags)

  shift = base_and_term(product, if flags.has(flag) { 0 } else { -1 }, flag, 1)
  prove singles_out(shift, product, builds, flags)
}

// Costs that are 0, apart from the base and one term's.
pub spec fn base_and_term(product: Product, base: Int, term: Int, cost: Int) -> Costs {
  opaque

  claim result.numerators.size == product.term_count() + 1 and result.denominator == 1
  claim every flags: Flags {
    size_under(product, result, flags) == base + if product.is_on(term, flags) { cost } else { 0 }
  } by {
    one_term_costs(product, result, flags, term, cost, product.term_count())
  }

  Costs {
    numerators: [base]
      + range_list(0, product.term_count()).map(at => if at == term { cost } else { 0 }),
    denominator: 1,
  }
}

proof fn one_term_costs(
  product: Product,
  costs: Costs,
  flags: Flags,
  term: Int,
  cost: Int,
  end: Int,
) {
  require every at in 0..end {
    item(costs.numerators, at + 1) == if at == term { cost } else { 0 }
  }

  claim cost_below(product, costs, flags, end)
    == if term < end and product.is_on(term, flags) { cost } else { 0 }
  decreases end

  if end > 0 { one_term_costs(product, costs, flags, term, cost, end - 1) }
}
