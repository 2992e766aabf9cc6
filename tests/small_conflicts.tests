// How small a conflict is, and which builds it shows. The sections after the first are in the order
// of the searches in src/explain.stet.
import flagsize { Build, Conflict, Flags, Interaction, fit, fit_with }
import random
import ./helpers { answer, build, conflict_text, dense_builds, joint, shared_by, span }
import ./samples { Sample, dense_sets, each_flag_alone }

// Flags 0 and 127 save 700 bytes together.
fn measure(sets: [Flags]) -> List<Build> { Sample {}.with_saving(0, 127, 700).measure_all(sets) }

fn measure_lists(sets: [List<Int>]) -> List<Build> { measure(sets.map(flags => Flags.of(flags))) }

fn shown(measured: [Build], declared: [Interaction] = []) -> List<Build> {
  _ = fit_with(128, measured, declared) catch Conflict(conflict) {
    expect conflict.groups.size == 1
    return conflict.groups[0]
  }

  []
}

// No build is spare.

test "a conflict leaves out the builds that have no part in it" {
  measured = [
    build([4], 5),
    build([0, 1, 2, 3], 50),
    build([0, 1], 20),
    build([0], 11),
    build([2, 3], 30),
    build([], 10),
  ]

  expect conflict_text(5, measured)
    == `these builds conflict: {} is 10 bytes, {0, 1} is 20 bytes, {2, 3} is 30 bytes, `
      + `{0, 1, 2, 3} is 50 bytes`
}

test "a conflict is as large as it has to be" {
  var measured = List<Build>.filled_by(3, flag => build([flag], 110))
  measured.extend([build([], 100), build([0, 1, 2], 131)])
  expect fit(3, measured) fails Conflict(conflict) and conflict.groups[0].size == 5
}

// A base, each flag alone and a build of the first few flags that's one byte off. The flags are
// shuffled, so that both the needed builds and the spare ones are all over the mask.
test "a conflict of any size has just the builds that it needs" {
  set_time_limit(120s)
  combined = each(3, 7, 64, 127, 128)
  var rng = random.new(u64(combined)), flags = List.filled_by(128, flag => flag)
  rng.shuffle(edit flags)
  singles = flags.map(flag => Build { flags: Flags.of([flag]), bytes: 1010 })
  base = Build { flags: Flags {}, bytes: 1000 }
  wrong = Build { flags: Flags.of(flags[..combined]), bytes: 1001 + 10 * combined }

  expect fit(128, singles + [wrong, base]) fails Conflict(conflict)
    and conflict.groups.size == 1
    and conflict.groups[0].size == combined + 2
    and (singles[..combined] + [wrong, base]).all(build => conflict.groups[0].has(build))
}

test "a conflict among dense builds leaves out those that have no part in it" {
  set_time_limit(120s)
  var builds = dense_builds(100)
  (a, b) = (builds[10].flags.mask, builds[20].flags.mask)

  // A union and an intersection have the same flags between them as the two sets do.
  total = builds[10].bytes + builds[20].bytes
  needed = [
    builds[10],
    builds[20],
    Build { flags: Flags { mask: a.bit_and(b) }, bytes: 1 },
    Build { flags: Flags { mask: a.bit_or(b) }, bytes: total },
  ]

  builds.extend(needed[2..])
  expect fit(128, builds) fails Conflict(conflict)
    and conflict.groups[0].size == 4
    and needed.all(build => conflict.groups[0].has(build))
}

// A flag with two costs.

// The last build also conflicts with the base and the five single flags, which makes seven.
test "two components that interact are shown in four builds" {
  var measured = List<Build>.filled_by(5, flag => build([flag], 110))
  measured.extend([build([], 100), build([0, 1, 2, 3], 140), build([0, 1, 2, 3, 4], 157)])
  expect conflict_text(5, measured)
    == `these builds conflict: {} is 100 bytes, {4} is 110 bytes, {0, 1, 2, 3} is 140 bytes, `
      + `{0, 1, 2, 3, 4} is 157 bytes`
}

test "an interaction among dense builds is still shown in four" {
  set_time_limit(120s)
  var builds = dense_builds(129)
  corner = builds[0]
  [a, b, ..] = corner.flags.list() else panic("a dense build has many flags")
  square = [
    Build { flags: corner.flags.without(a).without(b), bytes: 1 },
    Build { flags: corner.flags.without(a), bytes: 2 },
    Build { flags: corner.flags.without(b), bytes: 3 },
    corner,
  ]

  builds.extend(square)
  expect fit(128, builds) fails Conflict(conflict)
    and conflict.groups[0].size == 4
    and square.all(build => conflict.groups[0].has(build))
}

// These four have more flags than any of the drawn sets.
test "a flag with two costs is found among any number of flag sets" {
  set_time_limit(120s)
  four: List<Build> = [
    build(span(1, 126), 234_001),
    build(span(0, 126), 235_001),
    build(span(1, 127), 235_128),
    build(span(0, 127), 235_428),
  ]

  var rng = random.new(5)
  expect shown(measure(dense_sets(edit rng, 6000)) + four) == four
}

test "a flag with two costs is shown ahead of a bundle with two" {
  both = build([0, 127], 101_427)
  expect shown(measure(each_flag_alone()) + halves() + [both])
    == [build([], 100_000), build([0], 101_000), build([127], 101_127), both]
}

test "of two interactions, the one among builds with fewer flags is shown" {
  busy = [build([0, 1], 5), build([0, 1, 2], 6), build([0, 1, 3], 7), build([0, 1, 2, 3], 9)]
  simple = [build([], 100), build([64], 110), build([127], 120), build([64, 127], 131)]
  expect fit(128, busy[..] + simple) fails Conflict(conflict) and conflict.groups == [simple]
}

// Builds with few flags.

// Each three conflict with the base. By their masks alone, the busy ones would come first.
test "builds with few flags are preferred, however high their flags are" {
  (count, a, b, c, d) = each((10, 6, 7, 8, 9), (128, 63, 64, 126, 127))
  busy = [build([0, 1, 2], 130), build([3, 4, 5], 130), build([0, 1, 2, 3, 4, 5], 161)]
  simple = [build([a, b], 120), build([c, d], 120), build([a, b, c, d], 141)]
  base: List<Build> = [build([], 100)]
  expect fit(count, base + busy + simple) fails Conflict(conflict)
    and conflict.groups == [base + simple]
}

// None of these has all of another's flags, so they don't differ by a bundle.
test "four builds with few flags are shown ahead of a bundle with two costs" {
  four = measure_lists([[1, 2], [0, 2], [1, 127], [0, 127]])
  expect Set.of(shown(halves() + four)) == Set.of(four)
}

// Builds that are nearly alike.

// Each flag is measured alone, and a large edition with and without a bundle of two more flags. One
// of those shares code with one of the edition's.
test "an interaction between an edition and a bundle is shown in a few builds" {
  set_time_limit(120s)
  singles = List.filled_by(128, flag => Build { flags: Flags.of([flag]), bytes: 1010 })
  base = Build { flags: Flags {}, bytes: 1000 }
  edition = Build { flags: Flags.of(List.filled_by(126, flag => flag)), bytes: 2260 }
  bundled = Build { flags: Flags.of(List.filled_by(128, flag => flag)), bytes: 2273 }

  expect fit(128, singles + [base, edition, bundled]) fails Conflict(conflict)
    and conflict.groups[0].size == 5
    and conflict.groups == [[base, singles[126], singles[127], edition, bundled]]
}

// The bundle also switches an interaction that's declared, whose cost one more build gives. Without
// counting that, the first change that seemed to contradict the others would be no conflict.
test "an interaction with a bundle is still shown in a few builds when others are declared" {
  set_time_limit(120s)
  singles = List.filled_by(128, flag => Build { flags: Flags.of([flag]), bytes: 1010 })
  base = Build { flags: Flags {}, bytes: 1000 }
  pair = Build { flags: Flags.of([126, 127]), bytes: 1025 }
  other_pair = Build { flags: Flags.of([0, 1]), bytes: 1017 }
  edition = Build { flags: Flags.of(List.filled_by(126, flag => flag)), bytes: 2257 }
  bundled = Build { flags: Flags.of(List.filled_by(128, flag => flag)), bytes: 2275 }

  measured = singles + [base, pair, other_pair, edition, bundled]
  expect fit_with(128, measured, [joint([126, 127]), shared_by([0, 1])]) fails Conflict(conflict)
    and conflict.groups == [[base, pair, edition, bundled]]
}

// There are more builds than each one is compared with.
test "an interaction with a bundle is still shown in four among thousands of builds" {
  set_time_limit(120s)
  var builds = dense_builds(3000)
  [a, b, ..] = builds[0].flags.list() else panic("a dense build has many flags")
  with_bundle = builds.filter(build => build.flags.has(a) and build.flags.has(b))
  needed = [
    with_bundle[0],
    with_bundle[1],
    Build { flags: with_bundle[0].flags.without(a).without(b), bytes: 1 },
    Build { flags: with_bundle[1].flags.without(a).without(b), bytes: 1 },
  ]

  builds.extend(needed[2..])
  expect fit(128, builds) fails Conflict(conflict)
    and conflict.groups[0].size == 4
    and needed.all(build => conflict.groups[0].has(build))
}

// Neither build of an edition has all of the other's flags, so they don't differ by a bundle.
test "a swap of one flag for another is shown in four, among builds that are unlike it" {
  set_time_limit(120s)
  sets = [span(1, 90), [0] + span(30, 120)].flat_map(edition => [edition + [126], edition + [127]])
  var rng = random.new(6), four = measure_lists(sets)
  expect shown(measure(dense_sets(edit rng, 200)) + four) == four
}

// These four have more flags than any of the drawn sets.
test "beyond 5,000 flag sets, a small bundle is still found between builds that are nearly alike" {
  set_time_limit(120s)
  sets = [span(1, 100), [0] + span(15, 120)].flat_map(edition => [edition, edition + [126, 127]])
  var rng = random.new(7), four = measure_lists(sets)
  expect shown(measure(dense_sets(edit rng, 6000)) + four) == four
}

// These hide a small conflict among builds that make larger ones, with fewer components.
const few_components = 32

// The product's sizes are additive, except that flags 0 and 1 share some code.
fn overlapping(take costs: List<Int>) -> Sample {
  Sample { base: 1000, costs }.with_saving(0, 1, 7)
}

fn switched(flags: Flags, switches: [Int]) -> Flags {
  Flags { mask: flags.mask.bit_xor(Flags.of(switches).mask) }
}

// Returns an edition that has the flags below `fixed` as `like` does, and is far from the others.
fn new_edition(edit rng: random.Rng, like: Flags, fixed: Int, others: [Flags]) -> Flags {
  loop {
    switches = List
      .filled_by(few_components, flag => flag)
      .filter(flag => flag >= fixed and rng.below(2) == 0)
    edition = switched(like, switches)
    if others.all(other => other.mask.bit_xor(edition.mask).count_ones() > 8) { return edition }
  }
}

// How the cost of a change was measured where the two components don't meet.
type Plan = all_at_once | each_flag_of_the_change | each_flag_there_is

test "an interaction that builds nearly alike show is reported in as few builds" (seed: u64) {
  var rng = random.new(seed)
  plan = rng.choice(Plan.all) else panic("there are plans")

  // The change switches flag 1 and up to three more, each either on or off.
  change = List.filled_by(2 + rng.below(3), at => at + 1)
  reference = match rng.below(3) {
    0 => Flags {}
    1 => Flags.of(List.filled_by(few_components - 1, at => at + 1))
    else => new_edition(edit rng, Flags {}, 1, [])
  }

  var sets: List<Flags> = [reference]
  match plan {
    :all_at_once => sets.push(switched(reference, change))
    :each_flag_of_the_change => sets.append(change.map(flag => switched(reference, [flag])))
    :each_flag_there_is =>
      sets.append(List.filled_by(few_components, flag => switched(reference, [flag])))
  }

  // The same change has another cost in an edition that has flag 0.
  edition = new_edition(edit rng, switched(reference, [0]), change.size + 1, sets)
  sets.extend([edition, switched(edition, change)])
  enough = if plan == :all_at_once { 4 } else { change.size + 3 }

  for _ in 0..rng.below(few_components + 10) { sets.push(new_edition(edit rng, Flags {}, 0, sets)) }

  costs = List.filled_by(few_components, _ => rng.below(100))
  var measured = overlapping(costs).measure_all(sets)
  measured.append(copy measured[..rng.below(measured.size)])
  rng.shuffle(edit measured)

  // The flags are renumbered, so that they're in no particular order.
  var numbers = List.filled_by(few_components, flag => flag)
  rng.shuffle(edit numbers)
  for edit build in measured {
    build.flags = Flags.of(build.flags.list().map(flag => numbers[flag]))
  }

  expect fit(few_components, measured) fails Conflict(conflict)
    and conflict.groups[0].size <= enough
}

// The fillers have one flag more than the edition, so they come between it and the bundled one.
test "a similar build is found across 999 others, however often they repeat" {
  var rng = random.new(1), fillers = Set<Flags>()
  var spare = List.filled_by(20, at => at + 12)
  while fillers.size < 999 {
    rng.shuffle(edit spare)
    fillers.add(Flags.of(spare[..11]))
  }

  edition = Flags.of([0, 3, 4, 5, 6, 7, 8, 9, 10, 11])
  var sets =
    List.filled_by(few_components, flag => Flags.of([flag])) + fillers.keys() + fillers.keys()
  sets.extend([Flags {}, edition, switched(edition, [1, 2])])
  measured = overlapping(List.filled(few_components, 10)).measure_all(sets)
  expect fit(few_components, measured) fails Conflict(conflict) and conflict.groups[0].size == 5
}

// A bundle with two costs.

fn unlike_editions() -> List<Build> {
  [
    build(span(1, 60), 161_830),
    build(span(1, 60) + span(125, 127), 165_208),
    build(span(0, 99), 204_950),
    build(span(0, 99) + span(125, 127), 207_628),
  ]
}

test "editions that are unlike each other are shown in four, in either order" {
  set_time_limit(120s)
  four = unlike_editions()
  chain = List.filled_by(127, flag => span(flag, flag + 1))
  measured = measure_lists(chain) + measure_lists([[], [0]]) + four

  // The bundle switches this interaction in both editions.
  declared: List<Interaction> = each([], [joint([126, 127])])
  expect shown(measured, declared) == four
  expect shown(measured.reversed(), declared) == four
}

fn halves() -> List<Build> {
  [
    build([], 100_000),
    build(span(88, 127), 144_300),
    build(span(0, 87), 191_828),
    build(span(0, 127), 235_428),
  ]
}

test "a large bundle is shown in four" {
  expect Set.of(shown(measure(each_flag_alone()) + halves())) == Set.of(halves())
}

test "of two bundles with two costs, the same one is shown in either order" {
  measured = measure(each_flag_alone()) + halves() + unlike_editions()
  expect shown(measured) == unlike_editions()
  expect shown(measured.reversed()) == unlike_editions()
}

test "a bundle is no conflict if it switches an interaction in just one edition" {
  model = fit_with(128, measure(each_flag_alone()) + halves(), [joint([0, 127])])
  expect answer(model, [0, 127]) == "101,427 bytes"
}

test "thousands of other builds don't hide the four" {
  set_time_limit(120s)
  four = [
    build(span(0, 61), 163_891),
    build(span(0, 61) + span(123, 127), 168_816),
    build(span(40, 101), 166_371),
    build(span(40, 101) + span(123, 127), 171_996),
  ]

  var rng = random.new(3)
  others = measure(dense_sets(edit rng, each(1000, 3000, 4996)))
  expect Set.of(shown(others + four)) == Set.of(four)
}

// Returns a set in which each of these flags is on so many times in 128.
fn drawn_from(edit rng: random.Rng, flags: [Int], chance: Int) -> List<Int> {
  flags.filter(_ => rng.below(128) < chance)
}

// The bundle has flag 127, and just one of the editions has flag 0. It switches both interactions
// in both editions. The other builds are sparse, so that they can explain an edition flag by flag.
test "any two editions and any bundle are shown in four, whatever the order and the repeats" {
  set_time_limit(120s)
  var rng = random.new(u64(each(0..16)))
  (spread, chance) = (1 + rng.below(100), 1 + rng.below(127))
  bundle = drawn_from(edit rng, span(3, 126), spread) + [1, 2, 127]
  rest = span(3, 126).filter(flag => not bundle.has(flag))
  editions = [drawn_from(edit rng, rest, chance), drawn_from(edit rng, rest, 64) + [0]]
  others = List.filled_by(200, _ => drawn_from(edit rng, span(1, 127), 4))
  sets = others + editions + editions.map(edition => edition + bundle)
  var measured = measure_lists(sets)
  declared = [joint([1, 2]), shared_by([1, 127])][..rng.below(3)]

  four = shown(measured, declared)
  expect four.size == 4 and shown(four, declared).size == 4

  measured.extend(copy measured[100..])
  rng.shuffle(edit measured)
  expect shown(measured, declared.reversed()) == four
}

test "the limit of 5,000 is on different flag sets, however often they were measured" {
  set_time_limit(120s)
  measured = List.filled(50, measure(each_flag_alone())).flat_map(builds => builds) + halves()
  expect Set.of(shown(measured)) == Set.of(halves())
}

// Most of the drawn sets have more flags than these four.
test "beyond 5,000 flag sets, those with the fewest flags are still compared" {
  set_time_limit(120s)
  sets = [Flags {}, Flags.of(span(0, 29))].flat_map(edition => [
    edition,
    edition.union(Flags.of(span(98, 127))),
  ])
  var rng = random.new(4), four = measure(sets)
  expect Set.of(shown(measure(dense_sets(edit rng, 6000)) + four)) == Set.of(four)
}
