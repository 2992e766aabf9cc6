// Times finding suspects among 100,000 builds, when thousands of pairs fit them all. It takes
// minutes, and exits with 1 if the answer is wrong.
import flagsize { Flags, find_suspects }
import random
import u128
import ./timing { report }
import /tests/samples { Sample, base_and_each_flag, dense_sets, lower_half }

fn main() -> u8 {
  var rng = random.new(1)

  // These never have a flag above 63, so they rule out no pair that has one.
  drawn = dense_sets(edit rng, 100_000).map(lower_half)
  sets = base_and_each_flag() + drawn + [Flags { mask: u128.max_value }]
  builds = Sample {}.with_saving(3, 127, 700).measure_all(sets)

  var found = List<Flags>()
  _ = report("{builds.size} builds", () => {
    found = find_suspects(128, builds)
    "{found.size} suspects"
  })

  if found.size == 6112 and found.all(pair => pair.mask.high != 0) { 0 } else { 1 }
}
