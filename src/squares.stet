// A square is four builds in which the same change has two costs: two editions, each without and
// then with the same bundle of flags. A single flag is a bundle of one.
//
// Two searches look for a square, by giving pairs of builds to `FirstPairs` until two disagree.
// - single_flags.stet tries bundles of one flag. It can look those pairs up, so it has no limit on
//   flag sets. It picks the square whose fullest build is earliest, and lists it pair by pair.
// - bundles.stet tries bundles of any size. It has to compare every two builds, so it stops at
//   5,000 flag sets. It picks the first square that its batches turn up, whatever its flag counts,
//   and lists it with the fewest flags first.
part squares_proofs

import ./builds {
  Build, Costs, cost_below, fits, has_remeasured_set, is_minimal_conflict, nothing_fits, size_under,
  something_fits,
}
import ./flags { Flags }
import ./independence { is_open, open_build_fits, singles_out }
import ./linear { item }
import ./product { Product }

// An edition, without and with a bundle.
pub data Pair { off: Build, on: Build }

// Returns true if `on` has all of the flags of `off`, and more.
pub fn Pair.is_nested(self) -> Bool {
  claim result == adds_bundle(@off, @on, @bundle())

  @on.flags.union(@off.flags) == @on.flags and @on.flags != @off.flags
}

pub fn Pair.bundle(self) -> Flags { @off.flags.differences(@on.flags) }

pub fn Pair.cost(self) -> Int { @on.bytes - @off.bytes }

// Turning on a bundle, and whether that switches each interaction. It always adds the same costs.
data Step { bundle: Flags, switches: List<Bool> }

// The first pair that was seen to take each step.
pub type FirstPairs { by_step: Map<Step, Pair> }

pub fn FirstPairs.new() -> FirstPairs { FirstPairs { by_step: Map() } }

// Returns the first pair that took the same step as this one, if they disagree on its cost.
// It's inline because the search for one flag does little else.
pub inline fn FirstPairs.add(edit self, product: Product, pair: Pair) -> Pair? {
  proved require @are_by_step(product)
  claim @are_by_step(product)
  claim every other: Pair {
    (if @has(other) { other == pair or (old self).has(other) })
      and if (old self).agree_with(product, other) { @agree_with(product, other) }
  }

  claim if result is some(first) {
    (old self).has(first) and disagree(product, first, pair)
  } else {
    @agree_with(product, pair)
  }

  step = Step { bundle: pair.bundle(), switches: product.switches(pair.off.flags, pair.on.flags) }
  first = @by_step.get_or_insert(step, pair)
  if first.cost() != pair.cost() { first } else { none }
}

// Claims say what a square is in these terms, which share no code with the searches.

// Whether `on` is `off` with a bundle of one or more flags turned on.
pub spec fn adds_bundle(off: Build, on: Build, bundle: Flags) -> Bool {
  bundle != Flags {} and every flag in 0..128 {
    if bundle.has(flag) {
      on.flags.has(flag) and not off.flags.has(flag)
    } else {
      on.flags.has(flag) == off.flags.has(flag)
    }
  }
}

// Whether these are two editions, each without and then with this bundle, that disagree on what it
// adds though it switches the same interactions in both.
pub spec fn is_square(product: Product, group: [Build], bundle: Flags) -> Bool {
  group.size == 4
    and adds_bundle(group[0], group[1], bundle)
    and adds_bundle(group[2], group[3], bundle)
    and switches_alike(product, group[0], group[1], group[2], group[3])
    and group[1].bytes - group[0].bytes != group[3].bytes - group[2].bytes
}

pub spec data Square { builds: List<Build>, bundle: Flags }

pub spec fn Square.is_among(self, product: Product, measured: [Build]) -> Bool {
  is_square(product, @builds, @bundle) and every build in @builds { measured.has(build) }
}

pub spec fn has_bundle_square(product: Product, measured: [Build]) -> Bool {
  any square: Square { square.is_among(product, measured) }
}

spec fn switches_alike(
  product: Product,
  off: Build,
  on: Build,
  other_off: Build,
  other_on: Build,
) -> Bool {
  every interaction in product.interactions {
    (interaction.counts_in(off.flags) != interaction.counts_in(on.flags))
      == (interaction.counts_in(other_off.flags) != interaction.counts_in(other_on.flags))
  }
}

// Whether these four are a square whose bundle is one flag.
pub spec fn is_flag_square(product: Product, group: [Build]) -> Bool {
  any bundle: Flags { is_one_flag(bundle) and is_square(product, group, bundle) }
}

pub spec fn has_flag_square(product: Product, measured: [Build]) -> Bool {
  any square: Square {
    is_one_flag(square.bundle) and square.is_among(product, measured)
  }
}

pub spec fn is_one_flag(bundle: Flags) -> Bool {
  every flag in 0..128 { bundle.has(flag) == (flag == bundle.lowest()) }
}

// The searches keep track of their progress in these terms.

// Whether two pairs take the same step, and give it different costs.
pub spec fn disagree(product: Product, a: Pair, b: Pair) -> Bool {
  a.bundle() == b.bundle()
    and product.switches(a.off.flags, a.on.flags) == product.switches(b.off.flags, b.on.flags)
    and a.cost() != b.cost()
}

pub spec fn FirstPairs.has(self, pair: Pair) -> Bool {
  any _, first in @by_step { first == pair }
}

// Whether a pair has the same cost as the first that took its step.
pub spec fn FirstPairs.agree_with(self, product: Product, pair: Pair) -> Bool {
  @by_step.get(Step {
    bundle: pair.bundle(),
    switches: product.switches(pair.off.flags, pair.on.flags),
  }) is some(first) and first.cost() == pair.cost()
}

// Whether each pair is kept under the step that it takes.
pub spec fn FirstPairs.are_by_step(self, product: Product) -> Bool {
  every step, first in @by_step {
    step.bundle == first.bundle()
      and step.switches == product.switches(first.off.flags, first.on.flags)
  }
}
