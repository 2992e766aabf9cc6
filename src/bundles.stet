// Finds two editions that disagree on what a bundle of flags adds.
//
// Each pair of builds in which one has all of the other's flags gives a cost for the bundle between
// them. There can be millions of those, so to save memory they're taken in batches. A pair's batch
// is the difference of its masks, modulo a prime, which depends only on the bundle.
import ./builds { Build }
import ./flags { Flags }
import ./product { Product }
import ./squares { BundleSquare, adds_bundle, has_bundle_square, is_bundle_square }

// With a prime, even masks that follow a pattern are spread over the batches.
const batch_count = 509

type Remainder = Int where 0 <= it < batch_count

// An edition, without and with a bundle.
data Pair { off: Build, on: Build }

// Turning on a bundle, and whether that switches each interaction. It always adds the same costs.
data Step { bundle: Flags, switches: List<Bool> }

// Returns the two editions, each without and then with the bundle. It takes time in proportion to
// the square of the number of builds.
pub fn bundle_with_two_costs(product: Product, measured: [Build]) -> List<Build>? {
  claim never panics
  claim if result is none { not has_bundle_square(product, measured) }
  claim if result is some(group) {
    (any bundle: Flags { is_bundle_square(product, group, bundle) })
      and every build in group { measured.has(build) }
  }

  by_remainder = measured.group_by(build => remainder(build.flags))
  for batch in 0..batch_count {
    invariant every square: BundleSquare {
      if square.is_among(product, measured) { remainder(square.bundle) >= batch }
    }

    pairs = pairs_in(batch, by_remainder)
    proof batch_is_whole(measured, by_remainder, batch, pairs)
    if disagreement(product, disputed(pairs)) is some((a, b)) {
      prove is_bundle_square(product, [a.off, a.on, b.off, b.on], a.bundle())
      return [a.off, a.on, b.off, b.on]
    }

    proof agreement_leaves_no_square(product, measured, batch, pairs)
  }

  none
}

// Returns the mask modulo `batch_count`.
fn remainder(flags: Flags) -> Remainder {
  Int((i128(flags.mask.high % batch_count) * (1 << 64) + flags.mask.low) % batch_count)
}

// Returns each edition with a bundle, where the remainders of the two builds differ by `batch`.
fn pairs_in(batch: Remainder, by_remainder: Map<Remainder, List<Build>>) -> List<Pair> {
  claim every pair in result {
    pair.is_nested() and is_grouped(pair.off, by_remainder) and is_grouped(pair.on, by_remainder)
  }

  claim every at, editions in by_remainder {
    if by_remainder.get((at + batch) % batch_count) is some(others) {
      has_pairs(result, editions, others)
    }
  }

  var pairs = List<Pair>()
  for at, editions in by_remainder {
    others = by_remainder.get((at + batch) % batch_count) else continue
    pairs.append(nested_pairs(editions, others))
  }

  pairs
}

fn nested_pairs(editions: [Build], others: [Build]) -> List<Pair> {
  claim every pair: Pair {
    result.has(pair) == (editions.has(pair.off) and others.has(pair.on) and pair.is_nested())
  }

  var pairs = List<Pair>()
  for off in editions {
    for on in others {
      pair = Pair { off, on }
      if pair.is_nested() { pairs.push(pair) }
    }
  }

  pairs
}

// Returns the pairs whose bundle doesn't always add the same. It's quicker to find those than to
// work out which interactions every pair switches.
fn disputed(pairs: [Pair]) -> List<Pair> {
  claim every pair in result { pairs.has(pair) }
  claim every a in pairs {
    every b in pairs {
      if a.bundle() == b.bundle() and a.cost() != b.cost() { result.has(a) }
    }
  }

  var first_costs = Map<Flags, Int>(), bundles = Set<Flags>()
  for at, pair in pairs {
    invariant every seen in pairs[..at] {
      bundles.has(seen.bundle()) or first_costs.get(seen.bundle()) == seen.cost()
    }

    if first_costs.get_or_insert(pair.bundle(), pair.cost()) != pair.cost() {
      bundles.add(pair.bundle())
    }
  }

  pairs.filter(pair => bundles.has(pair.bundle()))
}

// Returns two pairs that take the same step, and disagree on its cost.
fn disagreement(product: Product, pairs: [Pair]) -> (Pair, Pair)? {
  claim if result is some((a, b)) {
    pairs.has(a) and pairs.has(b) and disagree(product, a, b)
  } else {
    every a in pairs {
      every b in pairs { not disagree(product, a, b) }
    }
  }

  var firsts = Map<Step, Pair>()
  for at, pair in pairs {
    invariant every step, first in firsts { pairs.has(first) and first.takes(product, step) }
    invariant every seen in pairs[..at] {
      firsts.get(Step {
        bundle: seen.bundle(),
        switches: product.switches(seen.off.flags, seen.on.flags),
      }) is some(first) and first.cost() == seen.cost()
    }

    step = Step { bundle: pair.bundle(), switches: product.switches(pair.off.flags, pair.on.flags) }
    first = firsts.get_or_insert(step, pair)
    if first.cost() != pair.cost() { return (first, pair) }
  }

  none
}

// Returns true if `on` has all of the flags of `off`, and more.
fn Pair.is_nested(self) -> Bool {
  claim result == adds_bundle(@off, @on, @bundle())

  @on.flags.union(@off.flags) == @on.flags and @on.flags != @off.flags
}

fn Pair.bundle(self) -> Flags { @off.flags.differences(@on.flags) }

fn Pair.cost(self) -> Int { @on.bytes - @off.bytes }

// The claims above are written in these terms.

spec fn Pair.takes(self, product: Product, step: Step) -> Bool {
  step.bundle == @bundle() and step.switches == product.switches(@off.flags, @on.flags)
}

spec fn disagree(product: Product, a: Pair, b: Pair) -> Bool {
  a.bundle() == b.bundle()
    and product.switches(a.off.flags, a.on.flags) == product.switches(b.off.flags, b.on.flags)
    and a.cost() != b.cost()
}

spec fn is_grouped(build: Build, by_remainder: Map<Remainder, List<Build>>) -> Bool {
  any _, builds in by_remainder { builds.has(build) }
}

spec fn has_pairs(pairs: [Pair], editions: [Build], others: [Build]) -> Bool {
  every off in editions {
    every on in others {
      if Pair { off, on }.is_nested() { pairs.has(Pair { off, on }) }
    }
  }
}

spec fn has_batch(pairs: [Pair], batch: Int, measured: [Build]) -> Bool {
  every pair: Pair {
    if measured.has(pair.off) and measured.has(pair.on) and pair.is_in(batch) { pairs.has(pair) }
  }
}

proof fn batch_is_whole(
  measured: [Build],
  by_remainder: Map<Remainder, List<Build>>,
  batch: Remainder,
  pairs: [Pair],
) {
  require every build in measured {
    by_remainder.get(remainder(build.flags)) is some(builds) and builds.has(build)
  }

  require every at, editions in by_remainder {
    if by_remainder.get((at + batch) % batch_count) is some(others) {
      has_pairs(pairs, editions, others)
    }
  }

  claim has_batch(pairs, batch, measured)
}

proof fn agreement_leaves_no_square(
  product: Product,
  measured: [Build],
  batch: Int,
  pairs: [Pair],
) {
  require has_batch(pairs, batch, measured)
  require every a in pairs {
    every b in pairs { not disagree(product, a, b) }
  }

  claim every square: BundleSquare {
    if square.is_among(product, measured) { remainder(square.bundle) != batch }
  } by {
    square_is_in_batch(product, square)
  }
}

proof fn square_is_in_batch(product: Product, square: BundleSquare) {
  require is_bundle_square(product, square.builds, square.bundle)

  spec a = Pair { off: square.builds[0], on: square.builds[1] }
  spec b = Pair { off: square.builds[2], on: square.builds[3] }
  claim disagree(product, a, b)
  claim a.is_in(remainder(square.bundle)) and b.is_in(remainder(square.bundle))

  remainders_add_up(a, square.bundle)
  remainders_add_up(b, square.bundle)
}

spec fn Pair.is_in(self, batch: Int) -> Bool {
  @is_nested() and remainder(@on.flags) == (remainder(@off.flags) + batch) % batch_count
}

proof fn remainders_add_up(pair: Pair, bundle: Flags) {
  require adds_bundle(pair.off, pair.on, bundle)
  claim pair.bundle() == bundle and pair.is_in(remainder(bundle))

  (off, on) = (pair.off.flags, pair.on.flags)
  flags.same_flags_are_equal(on, off.union(bundle))
  flags.same_flags_are_equal(bundle, pair.bundle())
  prove on.mask.low == off.mask.low + bundle.mask.low
  prove on.mask.high == off.mask.high + bundle.mask.high
}
