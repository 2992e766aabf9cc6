// Explains why no costs fit some measurements, with as few builds as it can readily find.
part conflicts_proofs

import ./builds {
  Build, Costs, fits, is_contradiction, is_minimal_conflict, nothing_fits, size_under, solve,
  something_fits, weights_of,
}
import ./flags { ComponentCount, Flags }
import ./independence { is_open, mix_costs, singles_out }
import ./squares { adds_flag, is_square, one_build_fits, square_is_minimal }
import ./linear { Assignment, Solutions }
import ./multiples {
  add_up, column, is_dependency, multiples_exist, only_one_term, sizes_add_up, sizes_under,
}

// Measurements that no additive model explains. No costs fit all of the builds in any one group,
// but some do if any one of its builds is left out.
//
// There's a group of two for each flag set that was measured with different sizes. If there's no
// such set then there's one group, and others may come to light once that one is mended.
pub data Conflict { groups: List<List<Build>> }

pub Conflict is Shown {
  fn text(self) -> Text {
    @groups.map(group => "these builds conflict: {describe(group)}").join("; ")
  }
}

fn describe(group: [Build]) -> Text { group.map(build => "{build}").join(", ") }

// Returns the conflict among builds that are known to have one.
pub fn explain(component_count: ComponentCount, measured: [Build]) -> Conflict {
  proved require nothing_fits(component_count, measured)
  proved require every build in measured { build.flags.is_within(component_count) }
  claim never panics except ["deep recursion"]
  claim result.is_real(component_count, measured) and result.has_every_remeasured_set(measured)

  pairs = remeasured_pairs(measured)
  if not pairs.is_empty() {
    prove every pair in pairs { is_minimal_conflict(component_count, pair) } by {
      pair_is_minimal(component_count, pair)
    }

    return Conflict { groups: pairs }
  }

  // Builds with few flags go first, since they tend to explain each other in small groups.
  simplest_first = measured.sorted_by(build => (build.flags.count(), build.flags.mask))
  if flag_with_two_costs(simplest_first) is some(square) {
    prove every flag in 0..128 {
      if is_square(square, flag) { is_minimal_conflict(component_count, square) }
    } by {
      prove not is_remeasured(square[0], square[2]) and not is_remeasured(square[1], square[3])
      square_is_minimal(component_count, square, flag)
    }

    return Conflict { groups: [square] }
  }

  Conflict { groups: [first_dependency(component_count, simplest_first)] }
}

// For each flag set that has several sizes, returns its first build and the first that differs.
fn remeasured_pairs(measured: [Build]) -> List<List<Build>> {
  claim every pair in result { is_remeasured_pair(pair, measured) }
  claim every a in measured {
    every b in measured {
      if is_remeasured(a, b) {
        any pair in result { pair.size == 2 and pair[0].flags == a.flags }
      }
    }
  }

  var firsts = Map<Flags, Build>(), pairs = Map<Flags, List<Build>>()
  for at, build in measured {
    invariant every flags, first in firsts { first.flags == flags and measured.has(first) }
    invariant every flags, pair in pairs {
      is_remeasured_pair(pair, measured) and pair[0].flags == flags
    }

    invariant every seen in measured[..at] {
      pairs.has(seen.flags) or firsts.get(seen.flags) == seen
    }

    first = firsts.get_or_insert(build.flags, build)
    if first.bytes != build.bytes and not pairs.has(build.flags) {
      pairs[build.flags] = [first, build]
    }
  }

  pairs.values()
}

// Looks for two pairs of builds that each differ by just the same flag, and disagree on its cost.
// That's how two interacting components usually show, and no three flag sets can conflict.
fn flag_with_two_costs(measured: [Build]) -> List<Build>? {
  claim if result is some(group) {
    (any flag in 0..128 { is_square(group, flag) }) and every build in group { measured.has(build) }
  }

  by_flags = Map<Flags, Build>.of(measured, build => (build.flags, build))
  var first_pairs = Map<Int, (Build, Build)>()
  for on in measured {
    invariant every flag, pair in first_pairs {
      measured.has(pair.0) and measured.has(pair.1) and adds_flag(pair.0, pair.1, flag)
    }

    for flag in on.flags.list() {
      off = by_flags.get(on.flags.without(flag)) else continue
      (first_off, first_on) = first_pairs.get_or_insert(flag, (off, on))
      if on.bytes - off.bytes != first_on.bytes - first_off.bytes {
        prove is_square([first_off, first_on, off, on], flag)
        return [first_off, first_on, off, on]
      }
    }
  }

  none
}

// Returns the first build that contradicts those before it, after the ones that it depends on.
//
// Its flags are a sum of multiples of the independent builds' flags, in exactly one way. So the
// builds whose multiple isn't 0 are all needed for the conflict, and no others are.
fn first_dependency(component_count: ComponentCount, measured: [Build]) -> List<Build> {
  proved require nothing_fits(component_count, measured)
  claim never panics except ["deep recursion"]
  claim every build in result { measured.has(build) }
  claim is_minimal_conflict(component_count, result)

  :contradiction(suspects) = solve(component_count, measured) else panic("the builds conflict")
  rows = suspects.map(build => weights_of(build.flags, component_count))
  last = suspects.size - 1
  proof multiples_exist(component_count, suspects, rows)
  multiples = solve_multiples(rows[..last], rows[last])
  proof sizes_add_up(multiples.example(), component_count, suspects, rows)
  proof suspects_are_distinct(component_count, suspects)

  var group = List<Build>()
  for at in 0..last {
    invariant has_needed(group, suspects, multiples.example().numerators, at)

    if not multiples.is_zero_in_example(at) { group.push(suspects[at]) }
  }

  proof needed_builds_conflict(component_count, suspects, multiples.example(), group)
  group + [suspects[last]]
}

// Finds the multiples of the rows that add up to the target. There's an equation for each column.
fn solve_multiples(rows: [List<Int>], target: [Int]) -> Solutions {
  proved require every row in rows { row.size == target.size }
  proved require any x: Assignment { add_up(x, rows, target, target.size) }
  claim never panics except ["deep recursion"]
  claim result.unknown_count() == rows.size and add_up(result.example(), rows, target, target.size)

  var solutions = Solutions(rows.size)
  for at, total in target {
    invariant solutions.unknown_count() == rows.size
    invariant every x: Assignment { solutions.has(x) == add_up(x, rows, target, at) }

    weights = rows.map(row => row[at])
    prove weights == column(rows, at)
    _ = solutions.add(weights, total)
  }

  proof linear.example_is_a_solution(solutions)
  solutions
}

// Whether there's a group, and each is a conflict among measured builds with none to spare.
pub spec fn Conflict.is_real(self, component_count: Int, measured: [Build]) -> Bool {
  @groups.size > 0 and every group in @groups {
    is_minimal_conflict(component_count, group) and every build in group { measured.has(build) }
  }
}

// Whether each flag set that was measured with two sizes has a group that's just such a pair.
pub spec fn Conflict.has_every_remeasured_set(self, measured: [Build]) -> Bool {
  every a in measured {
    every b in measured {
      if is_remeasured(a, b) {
        any group in @groups {
          is_remeasured_pair(group, measured) and group[0].flags == a.flags
        }
      }
    }
  }
}

spec fn is_remeasured(a: Build, b: Build) -> Bool { a.flags == b.flags and a.bytes != b.bytes }

spec fn is_remeasured_pair(pair: [Build], measured: [Build]) -> Bool {
  pair.size == 2
    and is_remeasured(pair[0], pair[1])
    and measured.has(pair[0])
    and measured.has(pair[1])
}
