// Times fitting and finding suspects with 128 components, 16 interactions and 1,000 dense builds.
// It exits with 1 if an answer is wrong, or takes 10 seconds.
import flagsize { Build, Conflict, Flags, Interaction, find_suspects, fit_with }
import random

const build_count = 1000
const time_limit = 10s

fn declared() -> List<Interaction> {
  List.filled_by(16, at => {
    var flags = Flags {}
    flags.mask.low = 7 << (2 * at)
    if at % 2 == 0 { Interaction.shared(flags) } else { Interaction.joint(flags) }
  })
}

// The sizes follow large hidden costs, and flags 3 and 127 save 700 bytes together.
fn measure(sets: [Flags]) -> List<Build> {
  var rng = random.new(1)
  costs = List.filled_by(128 + 16, _ => rng.below(1 << 50))
  interactions = declared()
  sets.map(flags => {
    var bytes = 5_000_000 + flags.list().sum(flag => costs[flag])
    for at, interaction in interactions {
      if interaction.counts_in(flags) { bytes += costs[128 + at] }
    }

    if flags.has(3) and flags.has(127) { bytes -= 700 }
    Build { flags, bytes }
  })
}

fn dense_sets(count: Size) -> List<Flags> {
  var rng = random.new(2)
  List.filled_by(count, _ => {
    var flags = Flags {}
    flags.mask.high = rng.next()
    flags.mask.low = rng.next()
    flags
  })
}

// Flags 64 to 95 are always on or off together, and so are 96 to 127.
fn bundled(flags: Flags) -> Flags {
  var tied = flags
  tied.mask.high = if flags.has(64) { 0xffff_ffff } else { 0 }
  if flags.has(127) { tied.mask.high |= 0xffff_ffff_0000_0000 }
  tied
}

// Most of these vary one build in the same ten flags, and the rest are just enough to conflict.
// That rules out few pairs, so thousands have to be tested against every build.
fn with_variations(sets: [Flags]) -> List<Flags> {
  List.filled_by(build_count, at => {
    if at < 136 { return sets[at] }
    var flags = sets[0]
    flags.mask.high ^= u64(at - 135)
    flags
  })
}

fn fit_outcome(builds: [Build], interactions: [Interaction]) -> Text {
  _ = fit_with(128, builds, interactions) catch Conflict(_) { return "a conflict" }
  "fitted"
}

fn is_quick<E>(label: Str, work: fn() -> Text fails E) -> Bool fails E {
  start = Clock.monotonic()
  outcome = work()
  elapsed = Clock.monotonic() - start
  Console.print("{label}: {outcome} in {elapsed.ms()} ms")
  elapsed < time_limit
}

fn main() -> u8 {
  sets = dense_sets(build_count)
  plans = [
    ("dense", measure(sets)),
    ("repeated", measure(List.filled_by(build_count, at => sets[at % 146]))),
    ("bundled", measure(sets.map(bundled))),
    ("varied", measure(with_variations(sets))),
  ]

  culprit = Flags.of([3, 127])
  var is_ok = true
  for (plan, builds) in plans {
    var found = List<Flags>()
    timings = [
      is_quick("{plan}, as declared", () => fit_outcome(builds, declared())),
      is_quick(
        "{plan}, with the pair",
        () => fit_outcome(builds, declared() + [Interaction.joint(culprit)]),
      ),
      is_quick("{plan}, suspects", () => {
        found = find_suspects(128, builds, declared())
        "{found.size} found"
      }),
    ]

    if timings.has(false) or not found.has(culprit) { is_ok = false }
  }

  if is_ok { 0 } else { 1 }
}
