// Checks that open costs don't make builds with few flags much slower to fit, or to ask about.
//
// So that the machine's speed doesn't matter, each plan is compared with the same builds when every
// cost is known. It exits with 1 if an answer is wrong, or if the open costs slow it too much.
import flagsize { Build, Flags, fit }
import random
import ./timing { time }
import /tests/samples { Sample, all_sets_of_16_flags, base_and_each_flag, repeats_of_32_sets }

// The solver's sparse sums keep the slowdown near 3. With plain sums it's over 10.
const max_slowdown = 10

// Returns how long it takes to fit the builds after some others, and then to ask for their sizes.
fn time_to_answer(before: [Build], builds: [Build]) -> Duration {
  measured = before + builds
  time(() => {
    model = fit(128, measured)
    for build in builds {
      if model.size_of(build.flags) != :size(build.bytes) { panic("{build} was measured") }
    }
  })
}

fn is_quick(label: Str, sets: [Flags]) -> Bool {
  builds = Sample {}.measure_all(sets)
  singles = Sample {}.measure_all(base_and_each_flag())

  // They take turns and the best times count, since other work on the machine only adds to them.
  var open = 1h, known = 1h
  for _ in 0..5 {
    open = min(open, time_to_answer([], builds))
    known = min(known, time_to_answer(singles, builds))
  }

  Console.print("{label}: {open.ms()} ms, and {known.ms()} ms with every cost known")
  open < known * max_slowdown
}

// Returns sets of up to four groups of flags, out of 24 groups that are anywhere in the mask. A
// group's flags are always on together, so if it has several then their own costs stay open.
fn drawn_sets(edit rng: random.Rng, group_size: Int) -> List<Flags> {
  var flags = List.filled_by(128, flag => flag)
  rng.shuffle(edit flags)
  groups = List.filled_by(24, at => Flags.of(flags[at * group_size..][..group_size]))
  List.filled_by(30_000, _ => {
    var set = Flags {}
    for _ in 0..=rng.below(4) { set = set.union(groups[rng.below(groups.size)]) }
    set
  })
}

fn main() -> u8 {
  var rng = random.new(1)
  plans = [
    ("all sets of 16 flags", all_sets_of_16_flags()),
    ("repeats of 32 builds", repeats_of_32_sets()),
    ("drawn flags", drawn_sets(edit rng, 1)),
    ("drawn pairs that go together", drawn_sets(edit rng, 2)),
    ("drawn threes that go together", drawn_sets(edit rng, 3)),
  ]

  slow_count = plans.count(((label, sets)) => not is_quick(label, sets))
  if slow_count == 0 { 0 } else { 1 }
}
