// Made-up products and flag sets, which the tests and the benchmarks share.
import flagsize { Build, Flags, Interaction }
import random
import u128 { U128 }

// A product whose true costs are known. By default it has 128 components, flag n costs 1,000 + n,
// and none interact.
pub data Sample {
  base: Int = 100_000,
  costs: List<Int> = List.filled_by(128, flag => 1000 + flag),
  interactions: List<(Interaction, Int)> = [],
}

// Returns the same product, but a build that has both of these flags is smaller.
pub fn Sample.with_saving(self, one: Int, other: Int, bytes: Int) -> Sample {
  pair = Interaction.joint(Flags.of([one, other]))
  Sample { ..self, interactions: @interactions + [(pair, -bytes)] }
}

pub fn Sample.measure(self, flags: Flags) -> Build {
  var bytes = @base + flags.list().sum(flag => @costs[flag])
  for (interaction, cost) in @interactions {
    if counts(interaction, flags) { bytes += cost }
  }

  Build { flags, bytes }
}

pub fn Sample.measure_all(self, sets: [Flags]) -> List<Build> { sets.map(flags => @measure(flags)) }

// This doesn't call `Interaction.counts_in`, since the tests check that.
pub fn counts(interaction: Interaction, enabled: Flags) -> Bool {
  match interaction {
    :shared(flags) => flags.list().any(flag => enabled.has(flag))
    :joint(flags) => flags.list().all(flag => enabled.has(flag))
  }
}

pub fn flags_of(mask: Int) -> Flags { Flags { mask: U128 { low: u64(mask) } } }

pub fn each_flag_alone() -> List<Flags> { List.filled_by(128, flag => Flags.of([flag])) }

pub fn base_and_each_flag() -> List<Flags> { [Flags {}] + each_flag_alone() }

// Returns sets in which each of the 128 flags is on half of the time.
pub fn dense_sets(edit rng: random.Rng, count: Size) -> List<Flags> {
  List.filled_by(count, _ => Flags { mask: U128 { high: rng.next(), low: rng.next() } })
}

// Returns a set without its flags above 63.
pub fn lower_half(flags: Flags) -> Flags { Flags { mask: U128 { low: flags.mask.low } } }

pub fn all_sets_of_16_flags() -> List<Flags> { List.filled_by(1 << 16, flags_of) }

// Returns 100,000 sets, which are the base and flags 0 to 30 alone, over and over.
pub fn repeats_of_32_sets() -> List<Flags> {
  List.filled_by(100_000, at => flags_of((1 << (at % 32)) >> 1))
}
