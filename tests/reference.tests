// Compares the package with the textbook's tests of rank, which share none of its code.
import flagsize {
  Build, Conflict, Flags, Fraction, Interaction, Model, find_suspects, fit, fit_with,
}
import random
import ./samples { counts, flags_of }

fn rank(take rows: List<List<Int>>) -> Int {
  var found = 0
  while rows.pop() is some(pivot) {
    column = pivot.find_where(entry => entry != 0) else continue
    found += 1
    for edit row in rows {
      reduced = List.filled_by(row.size, at => row[at] * pivot[column] - pivot[at] * row[column])
      var common = 0
      for entry in reduced { common = common.gcd(entry) }
      row = if common == 0 { reduced } else { reduced.map(entry => entry / common) }
    }
  }

  found
}

const most_components = 12

// The columns are the flags, the interactions and the base.
fn row_of(declared: [Interaction], flags: Flags) -> List<Int> {
  List.filled_by(most_components, flag => Int((flags.mask.low >> flag) & 1))
    + declared.map(interaction => Int(counts(interaction, flags)))
    + [1]
}

fn flag_rows(declared: [Interaction], builds: [Build]) -> List<List<Int>> {
  builds.map(build => row_of(declared, build.flags))
}

fn full_rows(declared: [Interaction], builds: [Build]) -> List<List<Int>> {
  builds.map(build => row_of(declared, build.flags) + [build.bytes])
}

fn is_additive(declared: [Interaction], builds: [Build]) -> Bool {
  rank(full_rows(declared, builds)) == rank(flag_rows(declared, builds))
}

fn is_determined(declared: [Interaction], builds: [Build], row: [Int]) -> Bool {
  rank(flag_rows(declared, builds) + [copy row]) == rank(flag_rows(declared, builds))
}

// Whether the builds force this row's total to be `numerator / denominator`.
fn is_forced(
  declared: [Interaction],
  builds: [Build],
  row: [Int],
  numerator: Int?,
  denominator: Int?,
) -> Bool {
  scale = denominator else panic("a small world's denominators are small")
  total = numerator else panic("a small world's numerators are small")
  rank(full_rows(declared, builds) + [row.map(entry => entry * scale) + [total]])
    == rank(full_rows(declared, builds))
}

fn check_answers(declared: [Interaction], model: Model, builds: [Build]) {
  for build in builds { expect model.size_of(build.flags) == :size(build.bytes) }

  open = declared.filter(interaction => model.cost_of_interaction(interaction) is none)
  for mask in 0..1 << model.component_count {
    row = row_of(declared, flags_of(mask))
    match model.size_of(flags_of(mask)) {
      :size(bytes) => expect is_forced(declared, builds, row, bytes, 1)
      :impossible(bytes) => {
        expect is_forced(
          declared,
          builds,
          row,
          bytes.numerator.to_int(),
          bytes.denominator.to_int(),
        )
        expect bytes.numerator.negative or bytes.denominator.to_int() != 1
      }
      :measure(missing) => {
        expect not is_determined(declared, builds, row)
          and not is_determined(declared, builds, row_of(declared, missing))
        expect is_determined(declared, builds + [Build { flags: missing, bytes: 0 }], row)
        for flag in 0..model.component_count {
          is_open =
            model.cost_of(flag) is none or open.any(interaction => interaction.flags().has(flag))
          is_wanted = (mask >> flag) & 1 == 1 and is_open
          expect missing.has(flag) == is_wanted
        }
      }
    }
  }

  for flag in 0..model.component_count { check_cost(declared, builds, flag, model.cost_of(flag)) }
  for at, interaction in declared {
    check_cost(declared, builds, most_components + at, model.cost_of_interaction(interaction))
  }
}

fn check_cost(declared: [Interaction], builds: [Build], column: Int, reported: Fraction?) {
  row = List.filled_by(most_components + declared.size + 1, at => Int(at == column))
  if reported is some(cost) {
    expect is_forced(declared, builds, row, cost.numerator.to_int(), cost.denominator.to_int())
  } else {
    expect not is_determined(declared, builds, row)
  }
}

fn flag_count(build: Build) -> Int { row_of([], build.flags).sum() - 1 }

// Whether two pairs of builds differ by just the same bundle of at most so many flags, which
// switches the same interactions in both, and disagree on what it adds.
fn has_bundle_with_two_costs(declared: [Interaction], builds: [Build], most_flags: Int) -> Bool {
  var costs = Map<(u64, List<Interaction>), Int>()
  for on in builds {
    for off in builds {
      bundle = on.flags.mask.low ^ off.flags.mask.low
      if not (1 <= bundle.count_ones() <= most_flags) or off.flags.mask.low & bundle != 0 {
        continue
      }

      switched = declared.filter(other => counts(other, on.flags) and not counts(other, off.flags))
      if costs.get_or_insert((bundle, switched), on.bytes - off.bytes) != on.bytes - off.bytes {
        return true
      }
    }
  }

  false
}

fn has_flag_with_two_costs(declared: [Interaction], builds: [Build]) -> Bool {
  has_bundle_with_two_costs(declared, builds, 1)
}

fn check_conflict(
  declared: [Interaction],
  conflict: Conflict,
  component_count: Int,
  builds: [Build],
) {
  for group in conflict.groups {
    expect group.all(build => builds.has(build)) and not is_additive(declared, group)
    expect group.size <= component_count + declared.size + 2
    for at in 0..group.size { expect is_additive(declared, group[..at] + group[at + 1..]) }
  }

  var remeasured = Set<Flags>()
  for a in builds {
    if builds.any(b => a.flags == b.flags and a.bytes != b.bytes) { remeasured.add(a.flags) }
  }

  expect conflict.groups.size == max(1, remeasured.size)
  for flags in remeasured {
    same = builds.filter(build => build.flags == flags)
    differing = same.filter(build => build.bytes != same[0].bytes)
    expect conflict.groups.has([same[0], differing[0]])
  }

  if not remeasured.is_empty() { return }
  check_preference(declared, conflict.groups[0], builds)
  if has_bundle_with_two_costs(declared, builds, component_count) {
    expect conflict.groups[0].size == 4
  }
}

// The size of the first conflict that turns up when builds are taken with the fewest flags first.
fn simplest_conflict_size(declared: [Interaction], builds: [Build]) -> Int {
  var kept = List<Build>()
  for build in builds.sorted_by(build => (flag_count(build), build.flags.mask.low)) {
    if not is_additive(declared, kept + [build]) {
      return 1 + kept.count(
        needed => is_additive(declared, kept.filter(other => other != needed) + [build])
      )
    }

    if not is_determined(declared, kept, row_of(declared, build.flags)) { kept.push(build) }
  }

  panic("the builds conflict")
}

// No conflict of the kind that's reported can be made of builds that all have fewer flags, unless
// the group is smaller than the one that those give.
fn check_preference(declared: [Interaction], group: [Build], builds: [Build]) {
  simpler = builds.filter(build => group.any(member => flag_count(build) < flag_count(member)))
  if has_flag_with_two_costs(declared, builds) {
    expect group.size == 4 and has_flag_with_two_costs(declared, group)
    expect not has_flag_with_two_costs(declared, simpler)
  } else {
    simplest_size = simplest_conflict_size(declared, builds)
    expect group.size <= simplest_size
    if group.size == simplest_size { expect is_additive(declared, simpler) }
  }
}

fn check_suspects(declared: [Interaction], found: [Flags], component_count: Int, builds: [Build]) {
  var expected = List<Flags>()
  if not is_additive(declared, builds) {
    for low in 0..component_count {
      for high in low + 1..component_count {
        pair = Flags.of([low, high])
        if is_additive(declared + [Interaction.joint(pair)], builds) { expected.push(pair) }
      }
    }
  }

  expect found == expected
}

fn fit_either(declared: [Interaction], component_count: Int, builds: [Build]) -> Model {
  if declared.is_empty() {
    fit(component_count, builds)
  } else {
    fit_with(component_count, builds, declared)
  }
}

fn check(given: [Interaction], component_count: Int, builds: [Build]) {
  var declared = List<Interaction>()
  for interaction in given { declared.push_unique(interaction) }

  check_suspects(declared, find_suspects(component_count, builds, given), component_count, builds)
  model = fit_either(given, component_count, builds) catch Conflict(conflict) {
    check_conflict(declared, conflict, component_count, builds)
    return
  }

  expect is_additive(declared, builds)
  check_answers(declared, model, builds)
}

test "every way to measure two components, with sizes up to 2" {
  var builds = List<Build>()
  for mask in 0..4 {
    if each(false, true) {
      builds.push(Build { flags: flags_of(mask), bytes: each(0..3) })
    }
  }

  pair = flags_of(3)
  both = [Interaction.shared(pair), :joint(pair)]
  check(both.filter(_ => each(false, true)), 2, builds)
}

type Mask = Int where 0 <= it < 16

test "arbitrary measurements of four components" (measured: List<(Mask, u8)>) {
  check([], 4, measured.map(((mask, bytes)) => Build { flags: flags_of(mask), bytes }))
}

// Arbitrary sizes soon conflict, so these follow hidden costs, with an occasional slip.
fn nearly_additive(
  edit rng: random.Rng,
  hidden: [Interaction],
  count: Int,
  build_count: Int,
) -> List<Build> {
  costs = List.filled_by(count, _ => rng.below(40) - 10)
  extras = hidden.map(_ => rng.below(20) - 5)
  var masks = List.filled_by(1 << count, mask => mask), builds = List<Build>()
  rng.shuffle(edit masks)
  for mask in masks.first_items(build_count) {
    var bytes = 10 * count + 5 * hidden.size + Int(rng.below(6) == 0)
    for flag, cost in costs { bytes += cost * ((mask >> flag) & 1) }
    for at, extra in extras { bytes += extra * Int(counts(hidden[at], flags_of(mask))) }
    builds.push(Build { flags: flags_of(mask), bytes })
  }

  builds
}

test "nearly additive measurements of up to six components" (seed: u64) {
  var rng = random.new(seed)
  count = 3 + rng.below(4)
  build_count = rng.below(2 * count + 2)
  check([], count, nearly_additive(edit rng, [], count, build_count))
}

// There are too many questions to ask them all here, so this checks only the conflicts.
test "conflicts among seven to twelve components" (seed: u64) {
  var rng = random.new(seed)
  count = 7 + rng.below(most_components - 6)

  // Some flags are left unused, or else a conflict would nearly always need every build.
  used = count - rng.below(3)
  builds = nearly_additive(edit rng, [], used, 2 * used)
  _ = fit(count, builds) catch Conflict(conflict) {
    check_conflict([], conflict, count, builds)
    check_suspects([], find_suspects(count, builds), count, builds)
    return
  }

  expect is_additive([], builds)
}

// Returns interactions of two or three flags, which may overlap and repeat.
fn some_interactions(edit rng: random.Rng, count: Int, how_many: Size) -> List<Interaction> {
  var numbers = List.filled_by(count, flag => flag)
  List.filled_by(how_many, _ => {
    rng.shuffle(edit numbers)
    flags = Flags.of(numbers[..2 + rng.below(2)])
    if rng.below(2) == 0 { Interaction.shared(flags) } else { Interaction.joint(flags) }
  })
}

data World { count: Int, declared: List<Interaction>, builds: List<Build> }

// Of its interactions, the first may be real but not declared, and the last declared but not real.
fn interacting_world(edit rng: random.Rng) -> World {
  count = 3 + rng.below(4)
  how_many = 2 + rng.below(3)
  all = some_interactions(edit rng, count, how_many)
  (declared, real) = (all[rng.below(2)..], all[..all.size - rng.below(2)])
  build_count = rng.below(count + how_many + 6)
  World {
    count,
    declared: copy declared,
    builds: nearly_additive(edit rng, real, count, build_count),
  }
}

test "up to six components with interactions" (seed: u64) {
  var rng = random.new(seed)
  world = interacting_world(edit rng)
  check(world.declared, world.count, world.builds)
}

// Whether the editions disagree, and whether the bundle switches the same interactions in both, is
// left to chance.
test "editions with and without a bundle, among up to ten components" (seed: u64) {
  var rng = random.new(seed)
  count = 6 + rng.below(5)
  how_many = rng.below(4)
  declared = Set.of(some_interactions(edit rng, count, how_many)).keys()
  all = nearly_additive(edit rng, declared, count, 1 << count)
  bundle = 1 + rng.below((1 << count) - 1)
  editions = List.filled_by(2, _ => rng.below(1 << count) & ~bundle)
  planted = (editions + editions.map(edition => edition | bundle)).map(mask => flags_of(mask))
  builds = all[..count + rng.below(count)] + all.filter(build => planted.has(build.flags))

  _ = fit_with(count, builds, declared) catch Conflict(conflict) {
    check_conflict(declared, conflict, count, builds)
    expect fit_with(count, builds.reversed(), declared.reversed()) fails Conflict(same)
      and same == conflict
    return
  }

  expect is_additive(declared, builds)
}

// Returns all that can be learned from fitting, with the interactions given in this order.
fn World.report(self, order: [Interaction]) -> Text {
  model = fit_with(@count, @builds, order) catch Conflict(conflict) { return "{conflict}" }
  sizes = List.filled_by(1 << @count, mask => model.size_of(flags_of(mask)))
  costs = List.filled_by(@count, flag => model.cost_of(flag))
    + @declared.map(interaction => model.cost_of_interaction(interaction))
  "{sizes} {costs.map(cost => if cost is some(known) { "{known}" } else { "open" })}"
}

test "the order of interactions changes nothing, and nor do repeats" (seed: u64) {
  var rng = random.new(seed)
  world = interacting_world(edit rng)
  var reordered = world.declared + world.declared[..rng.below(2)]
  rng.shuffle(edit reordered)
  expect world.report(reordered) == world.report(world.declared)
}

test "one more interaction causes no conflict, and at most turns a size into a refusal" (
  seed: u64,
) {
  var rng = random.new(seed)
  world = interacting_world(edit rng)
  before = fit_with(world.count, world.builds, world.declared) catch Conflict(_) { return }
  more = world.declared + some_interactions(edit rng, world.count, 1)
  after = fit_with(world.count, world.builds, more)
  for mask in 0..1 << world.count {
    answer = after.size_of(flags_of(mask))
    expect answer is :measure(_) or answer == before.size_of(flags_of(mask))
  }
}

// Whether a build's size is open, and measuring it would determine the size that was asked about.
fn World.is_settled_by(self, asked: Flags, flags: Flags) -> Bool {
  longer = @builds + [Build { flags, bytes: 0 }]
  not is_determined(@declared, @builds, row_of(@declared, flags))
    and is_determined(@declared, longer, row_of(@declared, asked))
}

fn World.check_usual(self, model: Model, asked: Flags, usual: Flags) {
  (plain, answer) = (model.size_of(asked), model.size_of(asked, usual))
  :measure(bare) = plain else {
    expect answer == plain
    return
  }

  routine = Flags.of(bare.list() + usual.list())
  open = @declared.filter(interaction => model.cost_of_interaction(interaction) is none)
  known = usual.list().filter(flag => {
    model.cost_of(flag) is not none and not open.any(interaction => interaction.flags().has(flag))
  })

  expected = if @is_settled_by(asked, routine) { routine } else { Flags.of(bare.list() + known) }
  expect answer == :measure(expected) and @is_settled_by(asked, expected)
}

test "every question with every set of usual flags, for any builds of three components" {
  set_time_limit(120s)
  declared: List<Interaction> =
    each([], [:joint(flags_of(3))], [:shared(flags_of(3))], [:joint(flags_of(7))])
  masks = List.filled_by(8, mask => mask).filter(_ => each(false, true))
  builds = masks.map(mask => Build { flags: flags_of(mask), bytes: 100 + mask })
  world = World { count: 3, declared, builds }
  model = fit_with(3, builds, declared)
  for asked in 0..8 {
    for usual in 0..8 { world.check_usual(model, flags_of(asked), flags_of(usual)) }
  }
}

test "usual flags among up to six components with interactions" (seed: u64) {
  var rng = random.new(seed)
  world = interacting_world(edit rng)
  model = fit_with(world.count, world.builds, world.declared) catch Conflict(_) { return }
  for asked in 0..1 << world.count {
    world.check_usual(model, flags_of(asked), flags_of(rng.below(1 << world.count)))
  }
}
