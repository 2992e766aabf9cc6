// Two editions that disagree on what a bundle of flags adds, among 128 components.
import flagsize { Build, Conflict, Flags, Interaction, fit_with }
import random
import ./helpers { answer, build, joint, shared_by, span }
import ./samples { Sample, dense_sets, each_flag_alone }

// Flags 0 and 127 save 700 bytes together.
fn measure(sets: [Flags]) -> List<Build> { Sample {}.with_saving(0, 127, 700).measure_all(sets) }

fn measure_lists(sets: [List<Int>]) -> List<Build> { measure(sets.map(flags => Flags.of(flags))) }

fn shown(measured: [Build], declared: [Interaction] = []) -> List<Build> {
  _ = fit_with(128, measured, declared) catch Conflict(conflict) {
    expect conflict.groups.size == 1
    return conflict.groups[0]
  }

  []
}

fn unlike_editions() -> List<Build> {
  [
    build(span(1, 60), 161_830),
    build(span(1, 60) + span(125, 127), 165_208),
    build(span(0, 99), 204_950),
    build(span(0, 99) + span(125, 127), 207_628),
  ]
}

test "editions that are unlike each other are shown in four, in either order" {
  set_time_limit(120s)
  four = unlike_editions()
  chain = List.filled_by(127, flag => span(flag, flag + 1))
  measured = measure_lists(chain) + measure_lists([[], [0]]) + four

  // The bundle switches this interaction in both editions.
  declared: List<Interaction> = each([], [joint([126, 127])])
  expect shown(measured, declared) == four
  expect shown(measured.reversed(), declared) == four
}

fn halves() -> List<Build> {
  [
    build([], 100_000),
    build(span(88, 127), 144_300),
    build(span(0, 87), 191_828),
    build(span(0, 127), 235_428),
  ]
}

test "a large bundle is shown in four" {
  expect Set.of(shown(measure(each_flag_alone()) + halves())) == Set.of(halves())
}

test "of two bundles with two costs, the same one is shown in either order" {
  measured = measure(each_flag_alone()) + halves() + unlike_editions()
  expect shown(measured) == unlike_editions()
  expect shown(measured.reversed()) == unlike_editions()
}

// These four have more flags than any of the drawn sets.
test "a flag with two costs is found among any number of flag sets" {
  set_time_limit(120s)
  four: List<Build> = [
    build(span(1, 126), 234_001),
    build(span(0, 126), 235_001),
    build(span(1, 127), 235_128),
    build(span(0, 127), 235_428),
  ]

  var rng = random.new(5)
  expect shown(measure(dense_sets(edit rng, 6000)) + four) == four
}

test "a flag with two costs is shown ahead of a bundle with two" {
  both = build([0, 127], 101_427)
  expect shown(measure(each_flag_alone()) + halves() + [both])
    == [build([], 100_000), build([0], 101_000), build([127], 101_127), both]
}

// None of these has all of another's flags, so they don't differ by a bundle.
test "four builds with few flags are shown ahead of a bundle with two costs" {
  four = measure_lists([[1, 2], [0, 2], [1, 127], [0, 127]])
  expect Set.of(shown(halves() + four)) == Set.of(four)
}

test "a bundle is no conflict if it switches an interaction in just one edition" {
  model = fit_with(128, measure(each_flag_alone()) + halves(), [joint([0, 127])])
  expect answer(model, [0, 127]) == "101,427 bytes"
}

test "thousands of other builds don't hide the four" {
  set_time_limit(120s)
  four = [
    build(span(0, 61), 163_891),
    build(span(0, 61) + span(123, 127), 168_816),
    build(span(40, 101), 166_371),
    build(span(40, 101) + span(123, 127), 171_996),
  ]

  var rng = random.new(3)
  others = measure(dense_sets(edit rng, each(1000, 3000, 4996)))
  expect Set.of(shown(others + four)) == Set.of(four)
}

// Returns a set in which each of these flags is on so many times in 128.
fn drawn_from(edit rng: random.Rng, flags: [Int], chance: Int) -> List<Int> {
  flags.filter(_ => rng.below(128) < chance)
}

// The bundle has flag 127, and just one of the editions has flag 0. It switches both interactions
// in both editions. The other builds are sparse, so that they can explain an edition flag by flag.
test "any two editions and any bundle are shown in four, whatever the order and the repeats" {
  set_time_limit(120s)
  var rng = random.new(u64(each(0..16)))
  (spread, chance) = (1 + rng.below(100), 1 + rng.below(127))
  bundle = drawn_from(edit rng, span(3, 126), spread) + [1, 2, 127]
  rest = span(3, 126).filter(flag => not bundle.has(flag))
  editions = [drawn_from(edit rng, rest, chance), drawn_from(edit rng, rest, 64) + [0]]
  others = List.filled_by(200, _ => drawn_from(edit rng, span(1, 127), 4))
  sets = others + editions + editions.map(edition => edition + bundle)
  var measured = measure_lists(sets)
  declared = [joint([1, 2]), shared_by([1, 127])][..rng.below(3)]

  four = shown(measured, declared)
  expect four.size == 4 and shown(four, declared).size == 4

  measured.extend(copy measured[100..])
  rng.shuffle(edit measured)
  expect shown(measured, declared.reversed()) == four
}

test "the limit of 5,000 is on different flag sets, however often they were measured" {
  set_time_limit(120s)
  measured = List.filled(50, measure(each_flag_alone())).flat_map(builds => builds) + halves()
  expect Set.of(shown(measured)) == Set.of(halves())
}

// Most of the drawn sets have more flags than these four.
test "beyond 5,000 flag sets, those with the fewest flags are still compared" {
  set_time_limit(120s)
  sets = [Flags {}, Flags.of(span(0, 29))].flat_map(edition => [
    edition,
    edition.union(Flags.of(span(98, 127))),
  ])
  var rng = random.new(4), four = measure(sets)
  expect Set.of(shown(measure(dense_sets(edit rng, 6000)) + four)) == Set.of(four)
}

// Neither build of an edition has all of the other's flags, so they don't differ by a bundle.
test "a swap of one flag for another is shown in four, among builds that are unlike it" {
  set_time_limit(120s)
  sets = [span(1, 90), [0] + span(30, 120)].flat_map(edition => [edition + [126], edition + [127]])
  var rng = random.new(6), four = measure_lists(sets)
  expect shown(measure(dense_sets(edit rng, 200)) + four) == four
}

// These four have more flags than any of the drawn sets.
test "beyond 5,000 flag sets, a small bundle is still found between builds that are nearly alike" {
  set_time_limit(120s)
  sets = [span(1, 100), [0] + span(15, 120)].flat_map(edition => [edition, edition + [126, 127]])
  var rng = random.new(7), four = measure_lists(sets)
  expect shown(measure(dense_sets(edit rng, 6000)) + four) == four
}
