// Times explaining a conflict among 5,000 flag sets, of which millions of pairs differ by a bundle.
// It exits with 1 if an answer is wrong, or takes 10 seconds.
import flagsize { Build, Flags, Interaction }
import random
import u128 { U128 }
import ./timing { report_fit, time_limit }
import /tests/samples { Sample }

// Each set has all of the flags below its layer, some of those in it, and none above it. So it has
// all of the flags of each set in a lower layer.
fn layered_sets(count: Size, layer_width: Int) -> List<Flags> {
  var rng = random.new(1), sets = Set<Flags>()
  while sets.size < count {
    start = layer_width * rng.below(126 / layer_width)
    within = U128 { low: rng.next() >> (64 - layer_width) }.shl(start)
    sets.add(Flags { mask: within.bit_or(u128.max_value.shl(start).bit_not()) })
  }

  sets.keys()
}

fn main() -> u8 {
  // This build is far too small. It's in no layer, so no bundle shows that, and all are compared.
  stray = Flags { mask: U128 { high: 0x1555_5555_5555_5555, low: 0x5555_5555_5555_5555 } }
  wrong = Build { flags: stray, bytes: 1 }

  var is_ok = true
  for (layer_width, interaction_count) in [(63, 0), (9, 0), (14, 16)] {
    label = "layers of {layer_width} flags, {interaction_count} interactions"
    declared =
      List.filled_by(interaction_count, at => Interaction.joint(Flags.of([6 * at, 6 * at + 2])))
    sample = Sample { interactions: declared.map(interaction => (interaction, 50)) }
    builds = sample.measure_all(layered_sets(4999, layer_width))
    large = report_fit("{label}, one wrong", builds + [wrong], declared)

    // With these three, the wrong build is one of two editions that are measured with a bundle.
    bundle = Flags { mask: stray.mask.bit_not() }
    three = sample.measure_all([Flags {}, bundle, stray.union(bundle)])
    small = report_fit("{label}, a bundle", builds[..4996] + three + [wrong], declared)
    if not large.conflict.has(wrong) or small.conflict.size != 4 { is_ok = false }
    if max(large.elapsed, small.elapsed) >= time_limit { is_ok = false }
  }

  if is_ok { 0 } else { 1 }
}
