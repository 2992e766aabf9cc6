// Checks that open costs don't make builds with few flags much slower to fit, or to ask about.
//
// So that the machine's speed doesn't matter, each plan is compared with the same builds when every
// cost is known. It exits with 1 if an answer is wrong, or if the open costs slow it too much.
import flagsize { Build, Flags, fit }
import random
import u128 { U128 }

// This is about what it was before interactions were added, which mustn't make the package slower.
const max_slowdown = 10

fn measure(flags: Flags) -> Build {
  Build { flags, bytes: 100_000 + flags.list().sum(flag => 1000 + flag) }
}

// Returns how long it takes to fit the builds after some others, and then to ask for their sizes.
fn time(before: [Build], builds: [Build]) -> Duration {
  measured = before + builds
  start = Clock.monotonic()
  model = fit(128, measured)
  for build in builds {
    if model.size_of(build.flags) != :size(build.bytes) { panic("{build} was measured") }
  }

  Clock.monotonic() - start
}

fn is_quick(label: Str, sets: [Flags]) -> Bool {
  builds = sets.map(measure)
  singles = [measure(Flags {})] + List.filled_by(128, flag => measure(Flags.of([flag])))

  // They take turns and the best times count, since other work on the machine only adds to them.
  var open = 1h, known = 1h
  for _ in 0..5 {
    open = min(open, time([], builds))
    known = min(known, time(singles, builds))
  }

  Console.print("{label}: {open.ms()} ms, and {known.ms()} ms with every cost known")
  open < known * max_slowdown
}

// Returns sets of up to four groups of flags, out of 24 groups that are anywhere in the mask. A
// group's flags are always on together, so if it has several then their own costs stay open.
fn drawn_sets(edit rng: random.Rng, group_size: Int) -> List<Flags> {
  var flags = List.filled_by(128, flag => flag)
  rng.shuffle(edit flags)
  groups = List.filled_by(24, at => Flags.of(flags[at * group_size..][..group_size]))
  List.filled_by(30_000, _ => {
    var set = Flags {}
    for _ in 0..=rng.below(4) { set = set.union(groups[rng.below(groups.size)]) }
    set
  })
}

fn main() -> u8 {
  var rng = random.new(1)
  plans = [
    (
      "all sets of 16 flags",
      List.filled_by(1 << 16, mask => Flags { mask: U128 { low: u64(mask) } }),
    ),
    (
      "repeats of 32 builds",
      List.filled_by(100_000, at => Flags { mask: U128 { low: u64((1 << (at % 32)) >> 1) } }),
    ),
    ("drawn flags", drawn_sets(edit rng, 1)),
    ("drawn pairs that go together", drawn_sets(edit rng, 2)),
    ("drawn threes that go together", drawn_sets(edit rng, 3)),
  ]

  slow_count = plans.count(((label, sets)) => not is_quick(label, sets))
  if slow_count == 0 { 0 } else { 1 }
}
