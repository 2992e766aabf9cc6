// The build to measure, when usual flags are given with the question.
import flagsize { Answer, Build, Flags, Model, UnknownFlag, fit, fit_with }
import ./helpers { build, dense_builds, joint, shared_by, singles }

fn three() -> List<Build> { [build([], 1000), build([0], 1200), build([1], 1300)] }

fn ask(model: Model, flags: [Int], usual: [Int]) -> Answer {
  model.size_of(Flags.of(flags), Flags.of(usual))
}

fn refusal(flags: [Int]) -> Answer { :measure(Flags.of(flags)) }

test "one fit names a build with whichever usual flags are given" {
  model = fit(4, three())
  expect model.size_of(Flags.of([0, 1, 2])) == refusal([2])
  expect ask(model, [0, 1, 2], usual: []) == refusal([2])
  expect ask(model, [0, 1, 2], usual: [0]) == refusal([0, 2])
  expect ask(model, [0, 1, 2], usual: [0, 1]) == refusal([0, 1, 2])
  expect fit(4, three() + [build([0, 2], 1230)]).size_of(Flags.of([0, 1, 2])) == :size(1530)
}

test "a size is that of just the flags that were asked about" {
  model = fit(4, three())
  expect ask(model, [0, 1], usual: [0]) == :size(1500)
  expect ask(model, [1], usual: [0]) == :size(1300)
  expect ask(model, [], usual: [0]) == :size(1000)
  expect ask(model, [1, 2], usual: [0]) == refusal([0, 2])
  expect ask(fit(4, three() + [build([0, 2], 1230)]), [1, 2], usual: [0]) == :size(1330)

  // It's given even if a usual flag's cost is open.
  expect ask(model, [1], usual: [3]) == :size(1300)
}

test "so is a size that no build could have" {
  model = fit(4, [build([], 100), build([0], 40), build([1], 40), build([2], 200)])
  expect "{ask(model, [0, 1], usual: [each(2, 3)])}" == "-20 bytes, which no build can be"
}

test "usual flags are put on while the base is open" {
  model = fit(4, [build([0], 1200), build([0, 1], 1500)])
  expect ask(model, [0, 1, 2], usual: [0]) == refusal([0, 2])
  expect ask(model, [0, 1, 2], usual: [0, 1]) == refusal([0, 1, 2])
}

test "usual flags are put on beside an interaction whose cost is open" {
  model = fit_with(4, singles(), [joint([0, 1])])
  expect ask(model, [0, 1, 2], usual: []) == refusal([0, 1])
  expect ask(model, [0, 1, 2], usual: [2]) == refusal([0, 1, 2])
}

test "usual flags can switch on an interaction whose cost is known" {
  measured = three() + [build([0, 1], 1350)]
  expect ask(fit_with(4, measured, [joint([0, 1])]), [0, 3], usual: [0, 1]) == refusal([0, 1, 3])

  refitted = fit_with(4, measured + [build([0, 1, 3], 1400)], [joint([0, 1])])
  expect ask(refitted, [0, 3], usual: [0, 1]) == :size(1250)
}

test "an unknown usual flag is rejected, after those that were asked about" {
  model = fit(4, three())
  expect ask(model, [0, 1], usual: [1, 4, 6]) fails UnknownFlag { flag: 4, component_count: 4 }
  expect ask(model, [2], usual: [1, 4, 6]) fails UnknownFlag { flag: 4, component_count: 4 }
  expect ask(model, [5], usual: [4]) fails UnknownFlag { flag: 5, component_count: 4 }
}

test "usual flags can be anywhere in the mask" {
  measured: List<Build> = [build([], 1000), build([64], 1100), build([127], 1500)]
  expect ask(fit(128, measured), [5, 127], usual: [64, 127]) == refusal([5, 64, 127])

  refitted = fit(128, measured + [build([5, 64, 127], 1607)])
  expect ask(refitted, [5, 127], usual: [64, 127]) == :size(1507)
}

test "usual flags whose costs are open are put on if the build still settles the question" {
  // Flags 0 and 1 are only known as a bundle.
  bundled: List<Build> = [build([], 1000), build([0, 1], 1500)]
  expect ask(fit(4, bundled), [2], usual: [0, 1]) == refusal([0, 1, 2])
  expect ask(fit(4, bundled + [build([0, 1, 2], 1530)]), [2], usual: [0, 1]) == :size(1030)

  // Flag 1 costs 100 bytes more than flag 0, so the build counts what's open twice.
  alike: List<Build> = [build([], 1000), build([0, 2], 1230), build([1, 2], 1330)]
  expect ask(fit(4, alike), [0], usual: [1]) == refusal([0, 1])
  expect ask(fit(4, alike + [build([0, 1], 1500)]), [0], usual: [1]) == :size(1200)

  // The interaction's cost is open, but it doesn't count in this build.
  expect ask(fit_with(4, three(), [joint([0, 1])]), [2], usual: [0]) == refusal([0, 2])
}

test "a usual flag whose cost would hide the answer is left off, and the known ones stay on" {
  expect ask(fit(4, three()), [2], usual: [3]) == refusal([2])
  expect ask(fit(4, three()), [1, 2], usual: [0, 3]) == refusal([0, 2])

  // A usual flag that was asked about stays on too.
  expect ask(fit(4, three()), [2], usual: [2, 3]) == refusal([2])

  // With the base open, a flag that's been on in every build has an open cost.
  expect ask(fit(4, [build([0], 1200)]), [2], usual: [0]) == refusal([2])
}

test "a usual flag that would hide the answer takes off those that are only known as a bundle" {
  model = fit(4, [build([], 1000), build([0, 1], 1500)])
  expect ask(model, [2], usual: [0, 1, 3]) == refusal([2])
}

test "usual flags are left off if they'd switch on an interaction whose cost is open" {
  expect ask(fit_with(4, singles(), [joint([0, 3])]), [3], usual: [0, 2]) == refusal([2, 3])
  expect ask(fit_with(4, singles(), [joint([0, 1])]), [3], usual: [0, 1, 2]) == refusal([2, 3])
  expect ask(fit_with(4, [build([], 1000)], [shared_by([0, 1])]), [3], usual: [0]) == refusal([3])
}

test "usual flags never lead to a build that's been measured already" {
  model = fit(4, [build([], 1000), build([0, 1], 1500)])
  expect ask(model, [0], usual: [1]) == refusal([0])
}

// No single cost is known in either model. With one degree of freedom left, any open build will do.
test "usual flags are put on among dense builds only if that settles the question" {
  set_time_limit(120s)
  builds = dense_builds(130)
  (asked, usual) = (builds[128].flags, builds[129].flags)
  expect fit(128, builds[..128]).size_of(asked, usual)
    == :measure(Flags.of(asked.list() + usual.list()))
  expect fit(128, builds[..64]).size_of(asked, usual) == :measure(asked)
}
