// Compares the package with the textbook's tests of rank, which share none of its code.
import flagsize { Build, Conflict, Flags, Model, fit }
import random
import u128 { U128 }

fn rank(take rows: List<List<Int>>) -> Int {
  var found = 0
  while rows.pop() is some(pivot) {
    column = pivot.find_where(entry => entry != 0) else continue
    found += 1
    for edit row in rows {
      reduced = List.filled_by(row.size, at => row[at] * pivot[column] - pivot[at] * row[column])
      var common = 0
      for entry in reduced { common = common.gcd(entry) }
      row = if common == 0 { reduced } else { reduced.map(entry => entry / common) }
    }
  }

  found
}

const most_components = 12

fn row_of(flags: Flags) -> List<Int> {
  List.filled_by(most_components, flag => Int((flags.mask.low >> flag) & 1)) + [1]
}

fn flag_rows(builds: [Build]) -> List<List<Int>> { builds.map(build => row_of(build.flags)) }

fn full_rows(builds: [Build]) -> List<List<Int>> {
  builds.map(build => row_of(build.flags) + [build.bytes])
}

fn is_additive(builds: [Build]) -> Bool { rank(full_rows(builds)) == rank(flag_rows(builds)) }

fn is_determined(builds: [Build], row: [Int]) -> Bool {
  rank(flag_rows(builds) + [copy row]) == rank(flag_rows(builds))
}

// Whether the builds force this row's total to be `numerator / denominator`.
fn is_forced(builds: [Build], row: [Int], numerator: Int?, denominator: Int?) -> Bool {
  scale = denominator else panic("a small world's denominators are small")
  total = numerator else panic("a small world's numerators are small")
  rank(full_rows(builds) + [row.map(entry => entry * scale) + [total]]) == rank(full_rows(builds))
}

fn flags_of(mask: Int) -> Flags { Flags { mask: U128 { low: u64(mask) } } }

fn check_answers(model: Model, builds: [Build]) {
  for build in builds { expect model.size_of(build.flags) == :size(build.bytes) }

  for mask in 0..1 << model.component_count {
    row = row_of(flags_of(mask))
    match model.size_of(flags_of(mask)) {
      :size(bytes) => expect is_forced(builds, row, bytes, 1)
      :impossible(bytes) => {
        expect is_forced(builds, row, bytes.numerator.to_int(), bytes.denominator.to_int())
        expect bytes.numerator.negative or bytes.denominator.to_int() != 1
      }
      :measure(missing) => {
        expect not is_determined(builds, row) and not is_determined(builds, row_of(missing))
        expect is_determined(builds + [Build { flags: missing, bytes: 0 }], row)
        for flag in 0..model.component_count {
          is_wanted = (mask >> flag) & 1 == 1 and model.cost_of(flag) is none
          expect missing.has(flag) == is_wanted
        }
      }
    }
  }

  for flag in 0..model.component_count {
    row = List.filled_by(most_components + 1, at => Int(at == flag))
    if model.cost_of(flag) is some(cost) {
      expect is_forced(builds, row, cost.numerator.to_int(), cost.denominator.to_int())
    } else {
      expect not is_determined(builds, row)
    }
  }
}

fn flag_count(build: Build) -> Int { row_of(build.flags).sum() - 1 }

// Whether two pairs of builds differ by just the same flag, and disagree on its cost.
fn has_flag_with_two_costs(builds: [Build]) -> Bool {
  var costs = Map<u64, Int>()
  for on in builds {
    for off in builds {
      bit = on.flags.mask.low ^ off.flags.mask.low
      if bit.count_ones() != 1 or on.flags.mask.low & bit == 0 { continue }
      if costs.get_or_insert(bit, on.bytes - off.bytes) != on.bytes - off.bytes { return true }
    }
  }

  false
}

fn check_conflict(conflict: Conflict, component_count: Int, builds: [Build]) {
  for group in conflict.groups {
    expect group.all(build => builds.has(build)) and not is_additive(group)
    expect group.size <= component_count + 2
    for at in 0..group.size { expect is_additive(group[..at] + group[at + 1..]) }
  }

  var remeasured = Set<Flags>()
  for a in builds {
    if builds.any(b => a.flags == b.flags and a.bytes != b.bytes) { remeasured.add(a.flags) }
  }

  expect conflict.groups.size == max(1, remeasured.size)
  for flags in remeasured {
    same = builds.filter(build => build.flags == flags)
    differing = same.filter(build => build.bytes != same[0].bytes)
    expect conflict.groups.has([same[0], differing[0]])
  }

  if remeasured.is_empty() { check_preference(conflict.groups[0], builds) }
}

// The size of the first conflict that turns up when builds are taken with the fewest flags first.
fn simplest_conflict_size(builds: [Build]) -> Int {
  var kept = List<Build>()
  for build in builds.sorted_by(build => (flag_count(build), build.flags.mask.low)) {
    if not is_additive(kept + [build]) {
      return 1 + kept.count(needed => is_additive(kept.filter(other => other != needed) + [build]))
    }

    if not is_determined(kept, row_of(build.flags)) { kept.push(build) }
  }

  panic("the builds conflict")
}

// No conflict of the kind that's reported can be made of builds that all have fewer flags, unless
// the group is smaller than the one that those give.
fn check_preference(group: [Build], builds: [Build]) {
  simpler = builds.filter(build => group.any(member => flag_count(build) < flag_count(member)))
  if has_flag_with_two_costs(builds) {
    expect group.size == 4 and has_flag_with_two_costs(group)
    expect not has_flag_with_two_costs(simpler)
  } else {
    simplest_size = simplest_conflict_size(builds)
    expect group.size <= simplest_size
    if group.size == simplest_size { expect is_additive(simpler) }
  }
}

fn check(component_count: Int, builds: [Build]) {
  model = fit(component_count, builds) catch Conflict(conflict) {
    check_conflict(conflict, component_count, builds)
    return
  }

  expect is_additive(builds)
  check_answers(model, builds)
}

test "every way to measure two components, with sizes up to 2" {
  var builds = List<Build>()
  for mask in 0..4 {
    if each(false, true) {
      builds.push(Build { flags: flags_of(mask), bytes: each(0..3) })
    }
  }

  check(2, builds)
}

type Mask = Int where 0 <= it < 16

test "arbitrary measurements of four components" (measured: List<(Mask, u8)>) {
  check(4, measured.map(((mask, bytes)) => Build { flags: flags_of(mask), bytes }))
}

// Arbitrary sizes soon conflict, so these follow hidden costs, with an occasional slip.
fn nearly_additive(edit rng: random.Rng, count: Int, build_count: Int) -> List<Build> {
  costs = List.filled_by(count, _ => rng.below(40) - 10)
  var masks = List.filled_by(1 << count, mask => mask), builds = List<Build>()
  rng.shuffle(edit masks)
  for mask in masks.first_items(build_count) {
    var bytes = 10 * count + Int(rng.below(6) == 0)
    for flag, cost in costs { bytes += cost * ((mask >> flag) & 1) }
    builds.push(Build { flags: flags_of(mask), bytes })
  }

  builds
}

test "nearly additive measurements of up to six components" (seed: u64) {
  var rng = random.new(seed)
  count = 3 + rng.below(4)
  build_count = rng.below(2 * count + 2)
  check(count, nearly_additive(edit rng, count, build_count))
}

// There are too many questions to ask them all here, so this checks only the conflicts.
test "conflicts among seven to twelve components" (seed: u64) {
  var rng = random.new(seed)
  count = 7 + rng.below(most_components - 6)

  // Some flags are left unused, or else a conflict would nearly always need every build.
  used = count - rng.below(3)
  builds = nearly_additive(edit rng, used, 2 * used)
  _ = fit(count, builds) catch Conflict(conflict) {
    check_conflict(conflict, count, builds)
    return
  }

  expect is_additive(builds)
}
