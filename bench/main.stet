// Times the package on 128 components.
import flagsize { Build, Conflict, Flags, Model, fit }
import random
import u128 { U128 }

fn dense_builds(count: Size) -> List<Build> {
  var rng = random.new(1)
  costs = List.filled_by(128, _ => rng.below(1_000_000))
  List.filled_by(count, _ => {
    var flags = Flags {}, bytes = 5_000_000
    flags.mask.high = rng.next()
    flags.mask.low = rng.next()
    for flag in flags.list() { bytes += costs[flag] }
    Build { flags, bytes }
  })
}

fn sparse_build(mask: Int) -> Build {
  flags = Flags { mask: U128 { low: u64(mask) } }
  Build { flags, bytes: 100_000 + flags.list().sum(flag => 1000 + flag) }
}

fn time(label: Str, work: fn() -> Text) {
  start = Clock.monotonic()
  outcome = work()
  Console.print("{label}: {outcome} in {(Clock.monotonic() - start).ms()} ms")
}

fn fit_outcome(builds: [Build]) -> Text {
  _ = fit(128, builds) catch e {
    return match e {
      Conflict(conflict) => "a conflict of {conflict.groups[0].size} builds"
      else => panic("every flag is below 128")
    }
  }

  "fitted"
}

fn ask_outcome(model: Model, builds: [Build]) -> Text {
  answered = builds.count(build => {
    (model.size_of(build.flags) catch _ { panic("every flag is below 128") }) is :size(_)
  })

  "{answered} answered"
}

fn main() {
  var builds = dense_builds(100_000)
  for count in [129, builds.size] { time("{count} builds", () => fit_outcome(builds[..count])) }

  // Builds take longer to check while many costs are still open.
  repeats = List.filled_by(builds.size, at => builds[at % 32])
  time("{repeats.size} repeats of 32 builds", () => fit_outcome(repeats))

  for count in [64, 129] {
    model = fit(128, builds[..count])
    time("10000 questions of {count} builds", () => ask_outcome(model, builds[..10_000]))
  }

  // These have few flags each, and leave most costs open.
  subsets = List.filled_by(1 << 16, sparse_build)
  time("all sets of 16 flags", () => fit_outcome(subsets))
  of_subsets = fit(128, subsets)
  time("a question about each of those", () => ask_outcome(of_subsets, subsets))
  singles = List.filled_by(100_000, at => sparse_build((1 << (at % 32)) >> 1))
  time("{singles.size} repeats of the base and 31 flags alone", () => fit_outcome(singles))

  // Usual flags take longest when their costs are open but their total is known.
  usual = builds[0].flags
  partial = fit(128, builds[..64] + [Build { flags: Flags {}, bytes: 5_000_000 }])
  time("1000 refusals with usual flags", () => {
    kept = builds[1..1001].count(build => {
      asked = Flags { mask: build.flags.mask.bit_or(usual.mask).bit_xor(usual.mask) }
      answer = partial.size_of(asked, usual) catch _ { panic("every flag is below 128") }
      answer == :measure(asked.union(usual))
    })

    "{kept} kept them all"
  })

  builds[0].bytes += 1
  for count in [130, builds.size] {
    time("{count} builds, one of them wrong", () => fit_outcome(builds[..count]))
  }
}
