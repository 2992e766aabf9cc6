// All 128 components, with dense builds, whose elimination outgrows every fixed-width integer.
import flagsize { Build, Conflict, Flags, fit }
import random

// Returns builds with about half of the flags on, whose sizes follow hidden costs of up to 2^55.
fn dense_builds(count: Size) -> List<Build> {
  var rng = random.new(128), builds = List<Build>()
  costs = List.filled_by(128, _ => rng.below(1 << 55) - (1 << 50))
  for _ in 0..count {
    var enabled = List<Int>(), bytes = 1 << 60
    for flag, cost in costs {
      if rng.below(2) == 0 { continue }
      enabled.push(flag)
      bytes += cost
    }

    builds.push(Build { flags: Flags.of(enabled), bytes })
  }

  builds
}

test "one build short of full rank, measuring what's named settles every size" {
  set_time_limit(120s)
  builds = dense_builds(200)
  measured = builds[..128]
  partial = fit(128, measured)
  for build in measured { expect partial.size_of(build.flags) == :size(build.bytes) }
  expect partial.size_of(builds[128].flags) == :measure(builds[128].flags)

  complete = fit(128, builds[..129])
  for build in builds { expect complete.size_of(build.flags) == :size(build.bytes) }
}

test "a size that's one byte off is caught among dense builds" {
  set_time_limit(120s)
  var builds = dense_builds(130)
  builds[40].bytes += 1
  expect fit(128, builds) fails Conflict(conflict)
    and conflict.groups.size == 1
    and conflict.groups[0].has(builds[40])
}

test "an interaction among dense builds is still shown in four" {
  set_time_limit(120s)
  var builds = dense_builds(129)
  corner = builds[0]
  [a, b, ..] = corner.flags.list() else panic("a dense build has many flags")
  square = [
    Build { flags: corner.flags.without(a).without(b), bytes: 1 },
    Build { flags: corner.flags.without(a), bytes: 2 },
    Build { flags: corner.flags.without(b), bytes: 3 },
    corner,
  ]

  builds.extend(square)
  expect fit(128, builds) fails Conflict(conflict)
    and conflict.groups[0].size == 4
    and square.all(build => conflict.groups[0].has(build))
}
