// Finds a square whose bundle is one flag, which is how two interacting components usually show.
// squares.stet says how this differs from the search for any bundle.
import ./builds { Build, has_remeasured_set, is_conflict_among }
import ./flags { Flags }
import ./product { Product }
import ./squares {
  FirstPairs, Pair, Square, has_flag_square, is_flag_square, is_one_flag, is_square,
}

// Returns two editions, each without and then with a flag, that disagree on what it adds.
pub fn flag_with_two_costs(product: Product, measured: [Build]) -> List<Build>? {
  proved require not has_remeasured_set(measured)
  proved require every build in measured { build.flags.is_within(product.component_count) }
  claim if result is some(group) {
    is_flag_square(product, group) and is_conflict_among(product, group, measured)
  } else {
    not has_flag_square(product, measured)
  }

  by_flags = Map<Flags, Build>.of(measured, build => (build.flags, build))
  var firsts = FirstPairs()
  for at, on in measured {
    invariant firsts.are_by_step(product) and are_among(firsts, measured)
    invariant every seen in measured[..at] {
      every flag in 0..128 { is_agreed(firsts, product, measured, seen, flag) }
    }

    for flag in 0..on.flags.mask.bit_width() {
      invariant firsts.are_by_step(product) and are_among(firsts, measured)
      invariant every seen in measured[..at] {
        every other in 0..128 { is_agreed(firsts, product, measured, seen, other) }
      }

      invariant every other in 0..flag { is_agreed(firsts, product, measured, on, other) }

      if not on.flags.has(flag) { continue }
      off = by_flags.get(on.flags.without(flag)) else continue
      if firsts.add(product, Pair { off, on }) is some(first) {
        proof disagreement_is_a_conflict(product, measured, first, Pair { off, on }, flag)
        return [first.off, first.on, off, on]
      }
    }
  }

  proof agreement_leaves_no_square(firsts, product, measured)
  none
}

spec fn are_among(firsts: FirstPairs, measured: [Build]) -> Bool {
  every pair: Pair {
    if firsts.has(pair) {
      pair.is_nested() and measured.has(pair.off) and measured.has(pair.on)
    }
  }
}

// Whether the first pairs agree with `on` and each build that lacks just this one of its flags.
spec fn is_agreed(
  firsts: FirstPairs,
  product: Product,
  measured: [Build],
  on: Build,
  flag: Int,
) -> Bool {
  every off in measured {
    if on.flags.has(flag) and off.flags == on.flags.without(flag) {
      firsts.agree_with(product, Pair { off, on })
    }
  }
}

proof fn disagreement_is_a_conflict(
  product: Product,
  measured: [Build],
  first: Pair,
  pair: Pair,
  flag: Int,
) {
  spec group = [first.off, first.on, pair.off, pair.on]

  require not has_remeasured_set(measured), every build in group { measured.has(build) }
  require every build in measured { build.flags.is_within(product.component_count) }
  require first.is_nested(), squares.disagree(product, first, pair)
  require pair.on.flags.has(flag), pair.off.flags == pair.on.flags.without(flag)

  claim is_flag_square(product, group) and is_conflict_among(product, group, measured)

  prove pair.bundle().has(flag) and is_one_flag(pair.bundle())
  prove is_square(product, group, pair.bundle())
  squares.square_is_minimal(product, group, group)
}

proof fn agreement_leaves_no_square(firsts: FirstPairs, product: Product, measured: [Build]) {
  require every on in measured {
    every flag in 0..128 { is_agreed(firsts, product, measured, on, flag) }
  }

  claim not has_flag_square(product, measured)

  prove every square: Square {
    not (is_one_flag(square.bundle) and square.is_among(product, measured))
  } by {
    if is_one_flag(square.bundle) and square.is_among(product, measured) {
      (group, flag) = (square.builds, square.bundle.lowest())
      squares.pairs_of_square_disagree(product, square)
      flags.same_flags_are_equal(group[0].flags, group[1].flags.without(flag))
      flags.same_flags_are_equal(group[2].flags, group[3].flags.without(flag))
      prove is_agreed(firsts, product, measured, group[1], flag)
      prove is_agreed(firsts, product, measured, group[3], flag)
    }
  }
}
