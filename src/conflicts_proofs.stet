// Why each kind of group is a conflict with no build to spare. None of this is compiled.
part of conflicts

spec fn takes_step(product: Product, off: Build, on: Build, step: Step) -> Bool {
  adds_flag(off, on, step.flag) and step.switches == product.switches(off.flags, on.flags)
}

// Whether each build that lacks just this flag of `on` gives that step the cost that its first pair
// does.
spec fn agrees_with_first(
  product: Product,
  first_pairs: Map<Step, (Build, Build)>,
  measured: [Build],
  on: Build,
  flag: Int,
) -> Bool {
  every off in measured {
    if adds_flag(off, on, flag) {
      first_pairs.get(Step { flag, switches: product.switches(off.flags, on.flags) }) is some(first)
        and first.1.bytes - first.0.bytes == on.bytes - off.bytes
    }
  }
}

proof fn agreement_leaves_no_square(
  product: Product,
  first_pairs: Map<Step, (Build, Build)>,
  measured: [Build],
) {
  require every on in measured {
    every flag in 0..128 { agrees_with_first(product, first_pairs, measured, on, flag) }
  }

  claim not has_square(product, measured)

  prove every square: Square {
    not (is_square(product, square.builds, square.flag)
      and every build in square.builds { measured.has(build) })
  } by {
    group = square.builds
    if is_square(product, group, square.flag) and every build in group { measured.has(build) } {
      prove product.switches(group[0].flags, group[1].flags)
        == product.switches(group[2].flags, group[3].flags)

      // Both pairs take the same step, so they agree with the same first pair.
      prove agrees_with_first(product, first_pairs, measured, group[1], square.flag)
      prove agrees_with_first(product, first_pairs, measured, group[3], square.flag)
    }
  }
}

proof fn some_have_one_size_each(measured: [Build], group: [Build]) {
  require not has_remeasured_set(measured), every build in group { measured.has(build) }
  claim squares.have_one_size_each(group)
}

proof fn conflict_has_four(product: Product, measured: [Build], group: [Build]) {
  require not has_remeasured_set(measured), every build in group { measured.has(build) }
  require every build in measured { build.flags.is_within(product.component_count) }
  require nothing_fits(product, group)
  claim group.size >= 4

  if group.size < 4 { squares.few_builds_fit(product, group) }
}

proof fn one_build_for_each_set(measured: [Build], distinct: [Build], limit: Int) {
  require not has_remeasured_set(measured), every build in distinct { measured.has(build) }
  require distinct.all_distinct(build => build)
  claim if has_at_most_sets(measured, limit) { distinct.size <= limit }

  prove every listed: FlagSets {
    if every build in measured { listed.sets.has(build.flags) } {
      distinct.size <= listed.sets.size
    }
  } by {
    pigeonhole(distinct, build => build.flags, listed.sets)
  }
}
