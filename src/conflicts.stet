// Explains why no costs fit some measurements, with as few builds as it can readily find.
import ./builds { Build, ByteCount, solve, weights_of }
import ./flags { ComponentCount, Flags }
import ./linear { Solutions }

// Measurements that no additive model explains. No costs fit all of the builds in any one group,
// but some do if any one of its builds is left out.
//
// There's a group of two for each flag set that was measured with different sizes. If there's no
// such set then there's one group, and others may come to light once that one is mended.
pub data Conflict { groups: List<List<Build>> }

pub Conflict is Shown {
  fn text(self) -> Text {
    @groups.map(group => "these builds conflict: {describe(group)}").join("; ")
  }
}

fn describe(group: [Build]) -> Text { group.map(build => "{build}").join(", ") }

// Returns the conflict among builds that are known to have one.
pub fn explain(component_count: ComponentCount, measured: [Build]) -> Conflict {
  pairs = remeasured_pairs(measured)
  if not pairs.is_empty() { return Conflict { groups: pairs } }

  // Builds with few flags go first, since they tend to explain each other in small groups.
  simplest_first = measured.sorted_by(build => (build.flags.count(), build.flags.mask))
  group = flag_with_two_costs(simplest_first) else first_dependency(component_count, simplest_first)
  Conflict { groups: [group] }
}

// For each flag set that has several sizes, returns its first build and the first that differs.
fn remeasured_pairs(measured: [Build]) -> List<List<Build>> {
  var firsts = Map<Flags, Build>(), pairs = Map<Flags, List<Build>>()
  for build in measured {
    first = firsts.get_or_insert(build.flags, build)
    if first.bytes != build.bytes and not pairs.has(build.flags) {
      pairs[build.flags] = [first, build]
    }
  }

  pairs.values()
}

// Looks for two pairs of builds that each differ by just the same flag, and disagree on its cost.
// That's how two interacting components usually show, and no three flag sets can conflict.
fn flag_with_two_costs(measured: [Build]) -> List<Build>? {
  sizes = Map<Flags, ByteCount>.of(measured, build => (build.flags, build.bytes))
  var first_pairs = Map<Int, (Build, Build)>()
  for on in measured {
    for flag in on.flags.list() {
      others = on.flags.without(flag)
      bytes = sizes.get(others) else continue
      off = Build { flags: others, bytes }
      (first_off, first_on) = first_pairs.get_or_insert(flag, (off, on))
      if on.bytes - off.bytes != first_on.bytes - first_off.bytes {
        return [first_off, first_on, off, on]
      }
    }
  }

  none
}

// Returns the first build that contradicts those before it, after the ones that it depends on.
//
// Its flags are a sum of multiples of the independent builds' flags, in exactly one way. So the
// builds whose multiple isn't 0 are all needed for the conflict, and no others are.
fn first_dependency(component_count: ComponentCount, measured: [Build]) -> List<Build> {
  :contradiction(suspects) = solve(component_count, measured) else panic("the builds conflict")
  rows = suspects.map(build => weights_of(build.flags, component_count))
  last = suspects.size - 1

  // Here the unknowns are the multiples, and there's an equation for each cost.
  var multiples = Solutions(last)
  for cost, total in rows[last] { _ = multiples.add(rows[..last].map(row => row[cost]), total) }

  var group = List<Build>()
  for at in 0..last {
    multiple = multiples.value_at(at) else panic("independent builds combine in only one way")
    if not multiple.numerator.is_zero() { group.push(suspects[at]) }
  }

  group + [suspects[last]]
}
