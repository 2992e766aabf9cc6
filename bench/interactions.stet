// Times fitting and finding suspects with 128 components, 16 interactions and 1,000 dense builds.
// It exits with 1 if an answer is wrong, or takes 10 seconds.
import flagsize { Flags, Interaction, find_suspects }
import random
import ./timing { report, report_fit, time_limit }
import /tests/samples { Sample, dense_sets }

const build_count = 1000

fn declared() -> List<Interaction> {
  List.filled_by(16, at => {
    var flags = Flags {}
    flags.mask.low = 7 << (2 * at)
    if at % 2 == 0 { Interaction.shared(flags) } else { Interaction.joint(flags) }
  })
}

// The costs are large, and flags 3 and 127 save 700 bytes together.
fn hidden_costs() -> Sample {
  var rng = random.new(1)
  costs = List.filled_by(128, _ => rng.below(1 << 50))
  interactions = declared().map(interaction => (interaction, rng.below(1 << 50)))
  Sample { base: 5_000_000, costs, interactions }.with_saving(3, 127, 700)
}

// Flags 64 to 95 are always on or off together, and so are 96 to 127.
fn bundled(flags: Flags) -> Flags {
  var tied = flags
  tied.mask.high = if flags.has(64) { 0xffff_ffff } else { 0 }
  if flags.has(127) { tied.mask.high |= 0xffff_ffff_0000_0000 }
  tied
}

// Most of these vary one build in the same ten flags, and the rest are just enough to conflict.
// That rules out few pairs, so thousands have to be tested against every build.
fn with_variations(sets: [Flags]) -> List<Flags> {
  List.filled_by(build_count, at => {
    if at < 136 { return sets[at] }
    var flags = sets[0]
    flags.mask.high ^= u64(at - 135)
    flags
  })
}

fn main() -> u8 {
  var rng = random.new(2)
  sets = dense_sets(edit rng, build_count)
  plans = [
    ("dense", sets),
    ("repeated", List.filled_by(build_count, at => sets[at % 146])),
    ("bundled", sets.map(bundled)),
    ("varied", with_variations(sets)),
  ]

  culprit = Flags.of([3, 127])
  var is_ok = true
  for (plan, planned) in plans {
    builds = hidden_costs().measure_all(planned)
    var found = List<Flags>()
    timings = [
      report_fit("{plan}, as declared", builds, declared()).elapsed,
      report_fit(
        "{plan}, with the pair",
        builds,
        declared() + [Interaction.joint(culprit)],
      ).elapsed,
      report("{plan}, suspects", () => {
        found = find_suspects(128, builds, declared())
        "{found.size} found"
      }),
    ]

    if timings.any(elapsed => elapsed >= time_limit) or not found.has(culprit) { is_ok = false }
  }

  if is_ok { 0 } else { 1 }
}
