// Times finding suspects among 100,000 builds, when thousands of pairs fit them all. It takes
// minutes, and exits with 1 if the answer is wrong.
import flagsize { Build, Flags, find_suspects }
import random
import u128 { U128 }

// Flags 3 and 127 save 700 bytes together.
fn measure(flags: Flags) -> Build {
  saving = if flags.has(3) and flags.has(127) { 700 } else { 0 }
  Build { flags, bytes: 100_000 + flags.list().sum(flag => 1000 + flag) - saving }
}

fn main() -> u8 {
  var rng = random.new(1)
  singles = List.filled_by(128, flag => Flags.of([flag]))

  // These never have a flag above 63, so they rule out no pair that has one.
  drawn = List.filled_by(100_000, _ => Flags { mask: U128 { low: rng.next() } })
  builds = ([Flags {}] + singles + drawn + [Flags { mask: u128.max_value }]).map(measure)

  start = Clock.monotonic()
  found = find_suspects(128, builds)
  Console.print("{found.size} suspects in {(Clock.monotonic() - start).ms()} ms")
  if found.size == 6112 and found.all(pair => pair.mask.high != 0) { 0 } else { 1 }
}
