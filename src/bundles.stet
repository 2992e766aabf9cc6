// Finds a square whose bundle has any number of flags. squares.stet says how this differs from the
// search for one flag.
//
// Each pair of builds in which one has all of the other's flags gives a cost for the bundle between
// them. There can be millions of those, so to save memory they're taken in batches. A pair's batch
// is the difference of its masks, modulo a prime, which depends only on the bundle.
import ./builds { Build, fewest_flags_first, has_remeasured_set, is_conflict_among }
import ./flags { Flags }
import ./product { Product }
import ./squares { FirstPairs, Pair, Square, adds_bundle, disagree, has_bundle_square, is_square }

// How many different builds are searched, since the time goes with the square of their number.
const max_compared = 5000

// With a prime, even masks that follow a pattern are spread over the batches.
const batch_count = 509

type Remainder = Int where 0 <= it < batch_count

// Returns two editions that disagree on what a bundle adds, however unlike each other they are.
// Only the first `max_compared` different builds are searched.
pub fn bundle_with_two_costs(product: Product, measured: [Build]) -> List<Build>? {
  proved require not has_remeasured_set(measured)
  proved require every build in measured { build.flags.is_within(product.component_count) }
  claim if result is some(group) {
    group.size == 4 and is_conflict_among(product, group, measured)
  }

  claim if result is none and has_at_most_sets(measured, max_compared) {
    not has_bundle_square(product, measured)
  }

  distinct = Set.of(measured).keys()
  proof one_build_for_each_set(measured, distinct, max_compared)
  square = try first_square(product, distinct.first_items(max_compared))
  group = fewest_flags_first(square)
  proof squares.square_is_minimal(product, square, group)
  group
}

// Returns the two editions, each without and then with the bundle.
fn first_square(product: Product, measured: [Build]) -> List<Build>? {
  claim never panics
  claim if result is none { not has_bundle_square(product, measured) }
  claim if result is some(group) {
    (any bundle: Flags { is_square(product, group, bundle) })
      and every build in group { measured.has(build) }
  }

  by_remainder = measured.group_by(build => remainder(build.flags))
  for batch in 0..batch_count {
    invariant every square: Square {
      if square.is_among(product, measured) { remainder(square.bundle) >= batch }
    }

    pairs = pairs_in(batch, by_remainder)
    proof batch_is_whole(measured, by_remainder, batch, pairs)
    if disagreement(product, disputed(pairs)) is some((a, b)) {
      prove is_square(product, [a.off, a.on, b.off, b.on], a.bundle())
      return [a.off, a.on, b.off, b.on]
    }

    proof batch_has_no_square(product, measured, batch, pairs)
  }

  none
}

// Returns the mask modulo `batch_count`.
fn remainder(flags: Flags) -> Remainder {
  Int((i128(flags.mask.high % batch_count) * (1 << 64) + flags.mask.low) % batch_count)
}

// Returns each edition with a bundle, where the remainders of the two builds differ by `batch`.
fn pairs_in(batch: Remainder, by_remainder: Map<Remainder, List<Build>>) -> List<Pair> {
  claim every pair in result {
    pair.is_nested() and is_grouped(pair.off, by_remainder) and is_grouped(pair.on, by_remainder)
  }

  claim every at, editions in by_remainder {
    if by_remainder.get((at + batch) % batch_count) is some(others) {
      has_pairs(result, editions, others)
    }
  }

  var pairs = List<Pair>()
  for at, editions in by_remainder {
    others = by_remainder.get((at + batch) % batch_count) else continue
    pairs.append(nested_pairs(editions, others))
  }

  pairs
}

fn nested_pairs(editions: [Build], others: [Build]) -> List<Pair> {
  claim every pair: Pair {
    result.has(pair) == (editions.has(pair.off) and others.has(pair.on) and pair.is_nested())
  }

  var pairs = List<Pair>()
  for off in editions {
    for on in others {
      pair = Pair { off, on }
      if pair.is_nested() { pairs.push(pair) }
    }
  }

  pairs
}

// Returns the pairs whose bundle doesn't always add the same. It's quicker to find those than to
// work out which interactions every pair switches.
fn disputed(pairs: [Pair]) -> List<Pair> {
  claim every pair in result { pairs.has(pair) }
  claim every a in pairs {
    every b in pairs {
      if a.bundle() == b.bundle() and a.cost() != b.cost() { result.has(a) }
    }
  }

  var first_costs = Map<Flags, Int>(), bundles = Set<Flags>()
  for at, pair in pairs {
    invariant every seen in pairs[..at] {
      bundles.has(seen.bundle()) or first_costs.get(seen.bundle()) == seen.cost()
    }

    if first_costs.get_or_insert(pair.bundle(), pair.cost()) != pair.cost() {
      bundles.add(pair.bundle())
    }
  }

  pairs.filter(pair => bundles.has(pair.bundle()))
}

// Returns two pairs that take the same step, and disagree on its cost.
fn disagreement(product: Product, pairs: [Pair]) -> (Pair, Pair)? {
  claim if result is some((a, b)) {
    pairs.has(a) and pairs.has(b) and disagree(product, a, b)
  } else {
    every a in pairs {
      every b in pairs { not disagree(product, a, b) }
    }
  }

  var firsts = FirstPairs()
  for at, pair in pairs {
    invariant every first: Pair {
      if firsts.has(first) { pairs.has(first) }
    }

    invariant every seen in pairs[..at] { firsts.agree_with(product, seen) }

    if firsts.add(product, pair) is some(first) { return (first, pair) }
  }

  none
}

// The claims above are written in these terms.

spec data FlagSets { sets: List<Flags> }

// Whether the builds have no more than so many different flag sets.
pub spec fn has_at_most_sets(measured: [Build], limit: Int) -> Bool {
  any listed: FlagSets {
    listed.sets.size <= limit and every build in measured { listed.sets.has(build.flags) }
  }
}

spec fn is_grouped(build: Build, by_remainder: Map<Remainder, List<Build>>) -> Bool {
  any _, builds in by_remainder { builds.has(build) }
}

spec fn has_pairs(pairs: [Pair], editions: [Build], others: [Build]) -> Bool {
  every off in editions {
    every on in others {
      if Pair { off, on }.is_nested() { pairs.has(Pair { off, on }) }
    }
  }
}

spec fn is_in_batch(pair: Pair, batch: Int) -> Bool {
  pair.is_nested() and remainder(pair.on.flags) == (remainder(pair.off.flags) + batch) % batch_count
}

spec fn has_batch(pairs: [Pair], batch: Int, measured: [Build]) -> Bool {
  every pair: Pair {
    if measured.has(pair.off) and measured.has(pair.on) and is_in_batch(pair, batch) {
      pairs.has(pair)
    }
  }
}

proof fn one_build_for_each_set(measured: [Build], distinct: [Build], limit: Int) {
  require not has_remeasured_set(measured), every build in distinct { measured.has(build) }
  require distinct.all_distinct(build => build)
  claim if has_at_most_sets(measured, limit) { distinct.size <= limit }

  prove every listed: FlagSets {
    if every build in measured { listed.sets.has(build.flags) } {
      distinct.size <= listed.sets.size
    }
  } by {
    pigeonhole(distinct, build => build.flags, listed.sets)
  }
}

proof fn batch_is_whole(
  measured: [Build],
  by_remainder: Map<Remainder, List<Build>>,
  batch: Remainder,
  pairs: [Pair],
) {
  require every build in measured {
    by_remainder.get(remainder(build.flags)) is some(builds) and builds.has(build)
  }

  require every at, editions in by_remainder {
    if by_remainder.get((at + batch) % batch_count) is some(others) {
      has_pairs(pairs, editions, others)
    }
  }

  claim has_batch(pairs, batch, measured)
}

proof fn batch_has_no_square(product: Product, measured: [Build], batch: Int, pairs: [Pair]) {
  require has_batch(pairs, batch, measured)
  require every a in pairs {
    every b in pairs { not disagree(product, a, b) }
  }

  claim every square: Square {
    if square.is_among(product, measured) { remainder(square.bundle) != batch }
  } by {
    squares.pairs_of_square_disagree(product, square)
    remainders_add_up(Pair { off: square.builds[0], on: square.builds[1] }, square.bundle)
    remainders_add_up(Pair { off: square.builds[2], on: square.builds[3] }, square.bundle)
  }
}

proof fn remainders_add_up(pair: Pair, bundle: Flags) {
  require adds_bundle(pair.off, pair.on, bundle)
  claim is_in_batch(pair, remainder(bundle))

  (off, on) = (pair.off.flags, pair.on.flags)
  flags.same_flags_are_equal(on, off.union(bundle))
  flags.same_flags_are_equal(bundle, pair.bundle())
  prove on.mask.low == off.mask.low + bundle.mask.low
  prove on.mask.high == off.mask.high + bundle.mask.high
}
