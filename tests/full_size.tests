// All 128 components, with dense builds, whose elimination outgrows every fixed-width integer.
import flagsize { Build, Conflict, Flags, fit, fit_with }
import random
import ./helpers { dense_builds, joint, shared_by }

test "one build short of full rank, measuring what's named settles every size" {
  set_time_limit(120s)
  builds = dense_builds(200)
  measured = builds[..128]
  partial = fit(128, measured)
  for build in measured { expect partial.size_of(build.flags) == :size(build.bytes) }
  expect partial.size_of(builds[128].flags) == :measure(builds[128].flags)

  complete = fit(128, builds[..129])
  for build in builds { expect complete.size_of(build.flags) == :size(build.bytes) }
}

// No single cost is known in either model. With one degree of freedom left, any open build will do.
test "usual flags are put on among dense builds only if that settles the question" {
  set_time_limit(120s)
  builds = dense_builds(130)
  (asked, usual) = (builds[128].flags, builds[129].flags)
  expect fit(128, builds[..128]).size_of(asked, usual)
    == :measure(Flags.of(asked.list() + usual.list()))
  expect fit(128, builds[..64]).size_of(asked, usual) == :measure(asked)
}

test "a size that's one byte off is caught among dense builds" {
  set_time_limit(120s)
  var builds = dense_builds(130)
  builds[40].bytes += 1
  expect fit(128, builds) fails Conflict(conflict)
    and conflict.groups.size == 1
    and conflict.groups[0].has(builds[40])
}

test "an interaction among dense builds is still shown in four" {
  set_time_limit(120s)
  var builds = dense_builds(129)
  corner = builds[0]
  [a, b, ..] = corner.flags.list() else panic("a dense build has many flags")
  square = [
    Build { flags: corner.flags.without(a).without(b), bytes: 1 },
    Build { flags: corner.flags.without(a), bytes: 2 },
    Build { flags: corner.flags.without(b), bytes: 3 },
    corner,
  ]

  builds.extend(square)
  expect fit(128, builds) fails Conflict(conflict)
    and conflict.groups[0].size == 4
    and square.all(build => conflict.groups[0].has(build))
}

// A base, each flag alone and a build of the first few flags that's one byte off. The flags are
// shuffled, so that both the needed builds and the spare ones are all over the mask.
test "a conflict of any size has just the builds that it needs" {
  set_time_limit(120s)
  combined = each(3, 7, 64, 127, 128)
  var rng = random.new(u64(combined)), flags = List.filled_by(128, flag => flag)
  rng.shuffle(edit flags)
  singles = flags.map(flag => Build { flags: Flags.of([flag]), bytes: 1010 })
  base = Build { flags: Flags {}, bytes: 1000 }
  wrong = Build { flags: Flags.of(flags[..combined]), bytes: 1001 + 10 * combined }

  expect fit(128, singles + [wrong, base]) fails Conflict(conflict)
    and conflict.groups.size == 1
    and conflict.groups[0].size == combined + 2
    and (singles[..combined] + [wrong, base]).all(build => conflict.groups[0].has(build))
}

test "a conflict among dense builds leaves out those that have no part in it" {
  set_time_limit(120s)
  var builds = dense_builds(100)
  (a, b) = (builds[10].flags.mask, builds[20].flags.mask)

  // A union and an intersection have the same flags between them as the two sets do.
  total = builds[10].bytes + builds[20].bytes
  needed = [
    builds[10],
    builds[20],
    Build { flags: Flags { mask: a.bit_and(b) }, bytes: 1 },
    Build { flags: Flags { mask: a.bit_or(b) }, bytes: total },
  ]

  builds.extend(needed[2..])
  expect fit(128, builds) fails Conflict(conflict)
    and conflict.groups[0].size == 4
    and needed.all(build => conflict.groups[0].has(build))
}

test "a set that was measured twice is found among dense builds that also conflict" {
  set_time_limit(120s)
  var builds = dense_builds(200)
  builds[40].bytes += 1
  again = Build { ..builds[150], bytes: 0 }
  expect fit(128, builds + [again]) fails Conflict(conflict)
    and conflict.groups == [[builds[150], again]]
}

// Each flag is measured alone, and a large edition with and without a bundle of two more flags. One
// of those shares code with one of the edition's.
test "an interaction between an edition and a bundle is shown in a few builds" {
  set_time_limit(120s)
  singles = List.filled_by(128, flag => Build { flags: Flags.of([flag]), bytes: 1010 })
  base = Build { flags: Flags {}, bytes: 1000 }
  edition = Build { flags: Flags.of(List.filled_by(126, flag => flag)), bytes: 2260 }
  bundled = Build { flags: Flags.of(List.filled_by(128, flag => flag)), bytes: 2273 }

  expect fit(128, singles + [base, edition, bundled]) fails Conflict(conflict)
    and conflict.groups[0].size == 5
    and conflict.groups == [[base, singles[126], singles[127], edition, bundled]]
}

// The bundle also switches an interaction that's declared, whose cost one more build gives. Without
// counting that, the first change that seemed to contradict the others would be no conflict.
test "an interaction with a bundle is still shown in a few builds when others are declared" {
  set_time_limit(120s)
  singles = List.filled_by(128, flag => Build { flags: Flags.of([flag]), bytes: 1010 })
  base = Build { flags: Flags {}, bytes: 1000 }
  pair = Build { flags: Flags.of([126, 127]), bytes: 1025 }
  other_pair = Build { flags: Flags.of([0, 1]), bytes: 1017 }
  edition = Build { flags: Flags.of(List.filled_by(126, flag => flag)), bytes: 2257 }
  bundled = Build { flags: Flags.of(List.filled_by(128, flag => flag)), bytes: 2275 }

  measured = singles + [base, pair, other_pair, edition, bundled]
  expect fit_with(128, measured, [joint([126, 127]), shared_by([0, 1])]) fails Conflict(conflict)
    and conflict.groups == [[base, pair, edition, bundled]]
}

// There are more builds than each one is compared with.
test "an interaction with a bundle is still shown in four among thousands of builds" {
  set_time_limit(120s)
  var builds = dense_builds(3000)
  [a, b, ..] = builds[0].flags.list() else panic("a dense build has many flags")
  with_bundle = builds.filter(build => build.flags.has(a) and build.flags.has(b))
  needed = [
    with_bundle[0],
    with_bundle[1],
    Build { flags: with_bundle[0].flags.without(a).without(b), bytes: 1 },
    Build { flags: with_bundle[1].flags.without(a).without(b), bytes: 1 },
  ]

  builds.extend(needed[2..])
  expect fit(128, builds) fails Conflict(conflict)
    and conflict.groups[0].size == 4
    and needed.all(build => conflict.groups[0].has(build))
}
