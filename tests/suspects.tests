// The pairs of flags that would end a conflict.
import flagsize {
  Build, Conflict, Flags, Interaction, TooFewFlags, UnknownFlag, find_suspects, fit_with,
}
import random
import ./helpers { answer, build, joint, shared_by, singles, span }
import ./samples { Sample, base_and_each_flag, dense_sets, lower_half }

fn suspects_of(measured: [Build], declared: [Interaction] = []) -> Text {
  "{find_suspects(3, measured, declared)}"
}

test "a pair is a suspect until it's declared" {
  measured = singles() + [build([0, 1], 1350)]
  expect suspects_of(measured) == `[{0, 1}]`
  expect suspects_of(measured, List.filled(each(1, 2), joint([0, 1]))) == "[]"
}

test "builds that fit have no suspects" {
  expect suspects_of(singles()) == "[]" and suspects_of([]) == "[]"
}

test "there's no suspect if it would take two pairs" {
  measured = singles() + [build([0, 1], 1350), build([0, 2], 1240)]
  expect suspects_of(measured) == "[]"
  expect suspects_of(measured, [joint([0, 1])]) == `[{0, 2}]`
}

test "more builds rule suspects out, and a set with two sizes rules them all out" {
  var measured = singles() + [build([0, 1, 2], 1380)]
  expect suspects_of(measured) == `[{0, 1}, {0, 2}, {1, 2}]`
  measured.push(build([0, 2], 1230))
  expect suspects_of(measured) == `[{0, 1}, {1, 2}]`
  measured.push(build([0, 2], 1231))
  expect suspects_of(measured) == "[]"
}

// README.md's example, in which all three components share a library.
test "a lone suspect can be part of a larger interaction, which one more build shows" {
  var measured: List<Build> = [
    build([], 1000),
    build([0], 1600),
    build([1], 1600),
    build([2], 1600),
    build([0, 1], 1700),
  ]
  expect suspects_of(measured) == `[{0, 1}]`
  expect answer(fit_with(3, measured, [shared_by([0, 1])]), [0, 1, 2]) == "2,300 bytes"

  measured.push(build([0, 2], 1700))
  expect fit_with(3, measured, [shared_by([0, 1])]) fails Conflict(conflict)
    and conflict.groups
      == [[build([], 1000), build([0], 1600), build([2], 1600), build([0, 2], 1700)]]

  model = fit_with(3, measured, [shared_by([0, 1, 2])])
  expect model.cost_of_interaction(shared_by([0, 1, 2]))?.to_int() == 500
  expect answer(model, [0, 1, 2]) == "1,800 bytes"
}

test "a product with fewer than two components has no pairs" {
  expect find_suspects(each(0, 1), [build([], 1), build([], 2)]).is_empty()
}

test "finding suspects rejects what fitting does" {
  measured = singles() + [build([5], 1000)]
  (unknown, lone) = (shared_by([1, 3, 4]), joint([2]))
  expect find_suspects(3, measured, [unknown]) fails UnknownFlag { flag: 3, component_count: 3 }
  expect find_suspects(3, measured, [lone, unknown]) fails TooFewFlags { interaction: lone }
  expect find_suspects(3, measured) fails UnknownFlag { flag: 5, component_count: 3 }
}

// Flags 3 and 127 save 700 bytes together.
fn measure_with_each_flag(sets: [Flags]) -> List<Build> {
  Sample { base: 5_000_000 }.with_saving(3, 127, 700).measure_all(base_and_each_flag() + sets)
}

test "one pair is found among 128 components, and declaring it gives every size" {
  set_time_limit(120s)
  var rng = random.new(8)
  measured = measure_with_each_flag(dense_sets(edit rng, 1000))
  expect find_suspects(128, measured) == [Flags.of([3, 127])]

  model = fit_with(128, measured, [joint([3, 127])])
  expect model.cost_of_interaction(joint([3, 127]))?.to_int() == -700
  expect answer(model, span(0, 127)) == "5,135,428 bytes"
}

test "builds that lack the higher flags leave every pair that has one as a suspect" {
  set_time_limit(120s)
  var rng = random.new(8)
  drawn = dense_sets(edit rng, 1000).map(lower_half)
  measured = measure_with_each_flag(drawn + [Flags.of(span(0, 127))])
  expected =
    span(0, 126).flat_map(low => span(max(64, low + 1), 127).map(high => Flags.of([low, high])))
  expect expected.size == 6112 and find_suspects(128, measured) == expected
}

test "all 8,128 pairs are suspects if only the build with every flag is off" {
  set_time_limit(120s)
  measured = measure_with_each_flag([Flags.of(span(0, 127))])
  found = find_suspects(128, measured).map(pair => pair.list())
  expect found.size == 8128 and found.all(pair => pair.size == 2)
  for at in 1..found.size { expect found[at - 1] < found[at] }
}
