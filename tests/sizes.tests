// Sizes, costs and refusals, with no interactions and no usual flags.
import flagsize { Build, Flags, fit }
import ./helpers { answer, build, dense_builds, span }
import ./samples { Sample, all_sets_of_16_flags, repeats_of_32_sets }

test "a size is the base plus each flag's cost, which may be negative" {
  model = fit(3, [build([], 1000), build([0], 1200), build([1], 1030), build([2], 900)])
  expect model.size_of(Flags.of([0, 1])) == :size(1230)
  expect model.size_of(Flags.of([0, 1, 2])) == :size(1130)
}

test "a size can be determined when no single cost is" {
  model = fit(4, [build([0, 1], 30), build([2, 3], 70), build([0, 2], 40)])
  expect answer(model, [1, 3]) == "60 bytes"
  expect answer(model, [0, 3]) == `unknown until {0, 3} is measured`
}

test "a refusal names the flags whose costs are missing, and measuring them settles it" {
  measured: List<Build> = [build([], 1000), build([0], 1200), build([1], 1030)]
  expect answer(fit(4, measured), [0, 1, 2, 3]) == `unknown until {2, 3} is measured`
  expect answer(fit(4, measured + [build([2, 3], 1500)]), [0, 1, 2, 3]) == "1,730 bytes"
}

test "a known cost is left out of what to measure, wherever its flag is in the mask" {
  known = [0, 31, 63, 64, 100, 127]
  open = [1, 62, 65, 126]
  model = fit(128, known.map(flag => build([flag], 1000 + flag)) + [build([], 1000)])
  expect model.size_of(Flags.of(known[..] + open)) == :measure(Flags.of(open))
  expect model.size_of(Flags.of(known)) == :size(1385)
  for flag in 0..128 {
    expect model.cost_of(flag)?.to_int() == if known.has(flag) { flag } else { none }
  }
}

test "a flag's cost can be known while the base isn't" {
  model = fit(3, [build([0], 500), build([0, 1], 470)])
  expect model.cost_of(1)?.to_int() == -30
  expect model.cost_of(0) is none and model.cost_of(2) is none
  expect answer(model, [1]) == `unknown until {} is measured`
}

// Counting each flag's builds modulo 2 would wrongly find that these three give the empty build.
test "builds that only cancel as bits determine nothing more" {
  model = fit(4, [build([3], 1), build([0, 1, 3], 5), build([1, 2, 3], 7)])
  expect model.size_of(Flags.of([0, 2, 3])) is :measure(_)
}

test "a product with no components has just a base" {
  expect fit(0, []).size_of(Flags {}) == :measure(Flags {})
  expect fit(0, [build([], 0), build([], 0)]).size_of(Flags {}) == :size(0)
}

test "a size that no build could have is reported exactly" {
  halves = fit(3, [build([], 100), build([0, 1], 101), build([1, 2], 101), build([0, 2], 101)])
  expect answer(halves, [0]) == "201/2 bytes, which no build can be"

  shrinking = fit(2, [build([], 100), build([0], 40), build([1], 40)])
  expect answer(shrinking, [0, 1]) == "-20 bytes, which no build can be"

  huge = fit(2, [build([], 0), build([0], Int.max_value()), build([1], 1)])
  expect huge.size_of(Flags.of([0])) == :size(Int.max_value())
  expect answer(huge, [0, 1]) == "9223372036854775808 bytes, which no build can be"
}

test "many builds with few flags give their sizes while most costs are open" {
  set_time_limit(120s)
  subsets = Sample {}.measure_all(all_sets_of_16_flags())
  expect answer(fit(128, subsets), span(0, 15)) == "116,120 bytes"

  repeats = Sample {}.measure_all(repeats_of_32_sets())
  expect answer(fit(128, repeats), [0, 30]) == "102,030 bytes"
}

test "one build short of full rank, measuring what's named settles every size" {
  set_time_limit(120s)
  builds = dense_builds(200)
  measured = builds[..128]
  partial = fit(128, measured)
  for build in measured { expect partial.size_of(build.flags) == :size(build.bytes) }
  expect partial.size_of(builds[128].flags) == :measure(builds[128].flags)

  complete = fit(128, builds[..129])
  for build in builds { expect complete.size_of(build.flags) == :size(build.bytes) }
}
