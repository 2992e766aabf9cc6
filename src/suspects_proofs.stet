// Why a pair passes its tests exactly when it would make the builds fit. None of this is compiled.
part of suspects

spec fn weights_for(product: Product, build: Build) -> [Int] {
  range_list(0, product.term_count() + 1)
    .map(at => Int(at == 0 or product.is_on(at - 1, build.flags)))
}

spec fn row_for(product: Product, build: Build) -> [Int] {
  opaque

  claim result.size == product.term_count() + 2

  weights_for(product, build) + [build.bytes]
}

spec fn column_for(pair: Flags, kept: [Build]) -> [Int] { kept.map(build => entry(pair, build)) }

spec fn is_basis_of(basis: Basis, kept: [Build], product: Product, builds: [Build]) -> Bool {
  basis.width == product.term_count() + 2
    and basis.rows.size == kept.size
    and (every at, build in kept {
      builds.has(build) and basis.rows[at] == row_for(product, build)
    })
    and every build in builds { basis.spans(row_for(product, build)) }
}

spec fn are_candidates(candidates: [Candidate], kept: [Build]) -> Bool {
  (every candidate in candidates { candidate.column == column_for(candidate.pair, kept) })
    and every j in 0..candidates.size {
      every i in 0..j { candidates[i].pair.precedes(candidates[j].pair) }
    }
}

spec fn has_pair(candidates: [Candidate], pair: Flags) -> Bool {
  any candidate in candidates { candidate.pair == pair }
}

// The multiple of the sizes that a pair's column takes, times a denominator.
spec fn size_multiple(basis: Basis, kept: [Build], pair: Flags) -> Int {
  item(basis.solution(column_for(pair, kept)).numerators, basis.width - 1)
}

spec fn adds_up(basis: Basis, kept: [Build], product: Product, pair: Flags, build: Build) -> Bool {
  basis.solution(column_for(pair, kept)).satisfies(row_for(product, build), entry(pair, build))
}

spec fn passes(
  basis: Basis,
  kept: [Build],
  product: Product,
  pair: Flags,
  builds: [Build],
) -> Bool {
  size_multiple(basis, kept, pair) != 0
    and every build in builds { adds_up(basis, kept, product, pair, build) }
}

// A row's sum is a size under some costs, plus a multiple of the measured size.
proof fn row_sum(product: Product, build: Build, x: Assignment, costs: Costs, times: Int) {
  require costs.numerators.size == product.term_count() + 1,
    x.numerators == costs.numerators + [times]
  claim x.sum(row_for(product, build))
    == size_under(product, costs, build.flags) + build.bytes * times

  builds.weights_give_size(product, weights_for(product, build), build.flags)
  linear.dot_of_extended(weights_for(product, build), build.bytes, costs.numerators, times)
}

proof fn passing_is_fitting(
  basis: Basis,
  kept: [Build],
  product: Product,
  pair: Flags,
  measured: [Build],
) {
  require is_basis_of(basis, kept, product, measured), nothing_fits(product, measured)
  claim would_fit(:joint(pair), product, measured) == passes(basis, kept, product, pair, measured)

  if passes(basis, kept, product, pair, measured) {
    // The equation that gives the column from the sizes can be solved for the sizes.
    x = basis.solution(column_for(pair, kept))
    times = size_multiple(basis, kept, pair)
    costs = Costs { numerators: x.numerators[..basis.width - 1], denominator: -times }
    prove every build in measured {
      x.sum(row_for(product, build))
        == size_under(product, costs, build.flags) + build.bytes * times
    } by {
      row_sum(product, build, x, costs, times)
    }

    prove fits_with(MoreCosts { costs, extra: -x.denominator }, :joint(pair), product, measured)
  } else {
    prove every more: MoreCosts { not fits_with(more, :joint(pair), product, measured) } by {
      if fits_with(more, :joint(pair), product, measured) {
        fitting_pair_adds_up(basis, kept, product, pair, measured, more)
        fitting_pair_takes_sizes(basis, kept, product, pair, measured, more)
      }
    }
  }
}

// The pair's cost isn't 0, or there'd be no conflict. So the equation that gives the sizes can be
// solved for its column.
proof fn fitting_pair_adds_up(
  basis: Basis,
  kept: [Build],
  product: Product,
  pair: Flags,
  measured: [Build],
  more: MoreCosts,
) {
  require is_basis_of(basis, kept, product, measured), nothing_fits(product, measured)
  require fits_with(more, :joint(pair), product, measured)
  claim every build in measured { adds_up(basis, kept, product, pair, build) }

  x = Assignment {
    numerators: more.costs.numerators + [-more.costs.denominator],
    denominator: -more.extra,
  }

  prove every build in measured { x.satisfies(row_for(product, build), entry(pair, build)) } by {
    row_sum(product, build, x, more.costs, -more.costs.denominator)
  }

  column = column_for(pair, kept)

  prove every build in measured { adds_up(basis, kept, product, pair, build) } by {
    linear.solutions_agree(basis, column, x, row_for(product, build), entry(pair, build))
  }
}

// If the product's own terms could stand in for the pair, there'd be no conflict either.
proof fn fitting_pair_takes_sizes(
  basis: Basis,
  kept: [Build],
  product: Product,
  pair: Flags,
  measured: [Build],
  more: MoreCosts,
) {
  require basis.width == product.term_count() + 2, nothing_fits(product, measured)
  require fits_with(more, :joint(pair), product, measured)
  require every build in measured { adds_up(basis, kept, product, pair, build) }
  claim size_multiple(basis, kept, pair) != 0

  if size_multiple(basis, kept, pair) == 0 {
    x = basis.solution(column_for(pair, kept))
    stand_in = Costs { numerators: x.numerators[..basis.width - 1], denominator: 1 }
    costs = mix_costs(
      product,
      more.costs,
      x.denominator,
      stand_in,
      -more.extra,
      more.costs.denominator * x.denominator,
    )
    prove every build in measured {
      size_under(product, costs, build.flags) == build.bytes * costs.denominator
    } by {
      row_sum(product, build, x, stand_in, 0)
    }

    prove fits(costs, product, measured)  // But no costs do.
  }
}
