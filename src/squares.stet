// Why a flag with two costs is a conflict with no build to spare. None of this is compiled.
import ./builds {
  Build, Costs, cost_below, fits, is_minimal_conflict, nothing_fits, size_under, something_fits,
}
import ./flags { Flags }
import ./independence { is_open, open_build_fits, singles_out }
import ./linear { item }

// Whether `on` has just the flags of `off`, and this one besides.
pub spec fn adds_flag(off: Build, on: Build, flag: Int) -> Bool {
  0 <= flag < 128 and on.flags.has(flag) and off.flags == on.flags.without(flag)
}

// Whether these are two pairs of builds that differ by just this flag, and disagree on its cost.
pub spec fn is_square(group: [Build], flag: Int) -> Bool {
  group.size == 4
    and adds_flag(group[0], group[1], flag)
    and adds_flag(group[2], group[3], flag)
    and group[1].bytes - group[0].bytes != group[3].bytes - group[2].bytes
}

pub proof fn square_is_minimal(component_count: Int, group: [Build], flag: Int) {
  require is_square(group, flag), group[1].flags != group[3].flags
  require every build in group { build.flags.is_within(component_count) }
  claim is_minimal_conflict(component_count, group)

  prove every costs: Costs { not fits(costs, component_count, group) } by {
    // Any costs give both pairs the same difference.
    flag_adds_its_cost(costs, group[0], group[1], flag, component_count)
    flag_adds_its_cost(costs, group[2], group[3], flag, component_count)
  }

  // Another flag tells the two pairs apart.
  other = flags.differing_flag(group[1].flags, group[3].flags)
  three_fit(component_count, group[2], group[3], group[1], flag, other, group.without(0))
  three_fit(component_count, group[2], group[3], group[0], flag, other, group.without(1))
  three_fit(component_count, group[0], group[1], group[3], flag, other, group.without(2))
  three_fit(component_count, group[0], group[1], group[2], flag, other, group.without(3))
}

proof fn flag_adds_its_cost(costs: Costs, off: Build, on: Build, flag: Int, end: Int) {
  require adds_flag(off, on, flag)
  claim cost_below(costs, on.flags, end) - cost_below(costs, off.flags, end)
    == if flag < end { item(costs.numerators, flag + 1) } else { 0 }
  decreases end

  if end > 0 { flag_adds_its_cost(costs, off, on, flag, end - 1) }
}

proof fn three_fit(
  component_count: Int,
  off: Build,
  on: Build,
  third: Build,
  flag: Int,
  other: Int,
  three: [Build],
) {
  require 0 <= flag < min(component_count, 128),
    0 <= other < min(component_count, 128),
    other != flag
  require adds_flag(off, on, flag), third.flags.has(other) != on.flags.has(other)
  require every build in three { build == off or build == on or build == third }
  claim something_fits(component_count, three)

  one_build_fits(component_count, off)

  // Each of the other two is left open by those before it, so it can have any size.
  flag_leaves_open(component_count, [off], on.flags, flag)
  open_build_fits(component_count, [off], on, [off, on])  // So the first two fit.
  flag_leaves_open(component_count, [off, on], third.flags, other)
  open_build_fits(component_count, [off, on], third, three)
}

pub proof fn one_build_fits(component_count: Int, build: Build) {
  require component_count >= 0
  claim something_fits(component_count, [build])

  prove fits(base_and_flag(component_count, build.bytes, 0, 0), component_count, [build])
}

// A flag set is open if it differs from every build in the same flag.
proof fn flag_leaves_open(component_count: Int, builds: [Build], flags: Flags, flag: Int) {
  require 0 <= flag < min(component_count, 128)
  require every build in builds { build.flags.has(flag) != flags.has(flag) }
  claim is_open(component_count, builds, flags)

  shift = base_and_flag(component_count, if flags.has(flag) { 0 } else { -1 }, flag, 1)
  prove singles_out(shift, component_count, builds, flags)
}

// Costs that are 0, apart from the base and one flag's.
spec fn base_and_flag(component_count: Int, base: Int, flag: Int, cost: Int) -> Costs {
  opaque

  require component_count >= 0, 0 <= flag < 128
  claim result.numerators.size == component_count + 1 and result.denominator == 1
  claim every flags: Flags {
    size_under(result, flags)
      == base + if flag < component_count and flags.has(flag) { cost } else { 0 }
  } by {
    one_flag_costs(result, flags, flag, cost, component_count)
  }

  Costs {
    numerators: [base]
      + range_list(0, component_count).map(at => if at == flag { cost } else { 0 }),
    denominator: 1,
  }
}

proof fn one_flag_costs(costs: Costs, flags: Flags, flag: Int, cost: Int, end: Int) {
  require 0 <= flag < 128
  require every at in 0..end {
    item(costs.numerators, at + 1) == if at == flag { cost } else { 0 }
  }

  claim cost_below(costs, flags, end) == if flag < end and flags.has(flag) { cost } else { 0 }
  decreases end

  if end > 0 { one_flag_costs(costs, flags, flag, cost, end - 1) }
}
