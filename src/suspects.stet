// Finds the pairs of flags that would end a conflict, as one more joint interaction.
//
// Fitting again for each of 8,128 pairs would take many minutes. Instead, give each build a row of
// its weights and then its size, and give each pair a column that says which builds have it. The
// pair explains the sizes exactly when its column is a sum of multiples of the rows' columns, in
// which the multiple of the sizes isn't 0. A basis of the rows fixes those multiples, so each build
// takes one short sum to test.
part suspects_proofs

import ./builds { Build, Costs, fits, nothing_fits, size_under, solve }
import ./flags { Flags, all_pairs, are_in_order }
import ./independence { mix_costs }
import ./interactions { Interaction }
import ./linear { Assignment, Basis, Form, item }
import ./product { Product }

// The column has an entry for each build of the basis.
data Candidate { pair: Flags, column: List<Int> }

// Returns the pairs in order of their lower flag, and then their higher.
pub fn find(product: Product, measured: [Build]) -> List<Flags> {
  claim never panics except ["deep recursion"]
  claim every pair: Flags { result.has(pair) == is_suspect(pair, product, measured) }
  claim are_in_order(result)

  distinct = Set.of(measured).keys()
  prove every build in measured { distinct.has(build) }
  if solve(product, distinct) is :solved(solutions) {
    prove fits(solutions.example(), product, measured)
    return []
  }

  prove nothing_fits(product, measured)
  (basis, kept) = basis_of(product, distinct)
  prove every pair: Flags {
    would_fit(:joint(pair), product, measured) == passes(basis, kept, product, pair, distinct)
  } by {
    passing_is_fitting(basis, kept, product, pair, measured)
  }

  passing_pairs(basis, kept, product, distinct)
}

// Returns the pairs whose column takes a multiple of the sizes, and adds up in every build.
fn passing_pairs(basis: Basis, kept: [Build], product: Product, builds: [Build]) -> List<Flags> {
  proved require basis.width == product.term_count() + 2, basis.rows.size == kept.size
  claim never panics
  claim every pair: Flags {
    result.has(pair)
      == (pair.is_pair(product.component_count) and passes(basis, kept, product, pair, builds))
  }

  claim are_in_order(result)

  var candidates = candidates_for(product, kept)
  size_axis = List.filled_by(basis.width, at => Int(at == basis.width - 1))
  just_size = basis.multiples_for(size_axis)
  prove every candidate in candidates {
    just_size.give(candidate.column, 0) == (size_multiple(basis, kept, candidate.pair) == 0)
  } by {
    linear.axis_picks(size_axis, basis.width - 1, basis.solution(candidate.column).numerators)
  }

  candidates.retain(candidate => not just_size.add_up_to(candidate.column, 0))
  for at, build in builds {
    invariant are_candidates(candidates, kept)
    invariant every pair: Flags {
      has_pair(candidates, pair)
        == (pair.is_pair(product.component_count)
          and passes(basis, kept, product, pair, builds[..at]))
    }

    if candidates.is_empty() { return [] }
    multiples = basis.multiples_for(row_of(product, build))
    prove every candidate in candidates {
      multiples.give(candidate.column, entry(candidate.pair, build))
        == adds_up(basis, kept, product, candidate.pair, build)
    }

    candidates.retain(
      candidate => multiples.add_up_to(candidate.column, entry(candidate.pair, build))
    )
  }

  candidates.map(candidate => candidate.pair)
}

fn candidates_for(product: Product, kept: [Build]) -> List<Candidate> {
  claim are_candidates(result, kept)
  claim every pair: Flags {
    has_pair(result, pair) == pair.is_pair(product.component_count)
  }

  all_pairs(product.component_count)
    .map(pair => Candidate { pair, column: kept.map(build => entry(pair, build)) })
}

// Returns a basis of the builds' rows, and the builds whose rows it kept.
fn basis_of(product: Product, builds: [Build]) -> (Basis, List<Build>) {
  claim never panics except ["deep recursion"]
  claim is_basis_of(result.0, result.1, product, builds)

  var basis = Basis(product.term_count() + 2), kept = List<Build>()
  for build in builds {
    if basis.add(row_of(product, build)) { kept.push(build) }
  }

  (basis, kept)
}

fn row_of(product: Product, build: Build) -> List<Int> {
  claim result == row_for(product, build)

  product.weights_of(build.flags) + [build.bytes]
}

fn entry(pair: Flags, build: Build) -> Int { Int(Interaction.joint(pair).counts_in(build.flags)) }

// The claims above are written in these terms.

// Whether these are two flags that would end the builds' conflict, as a joint interaction.
pub spec fn is_suspect(pair: Flags, product: Product, measured: [Build]) -> Bool {
  pair.is_pair(product.component_count)
    and nothing_fits(product, measured)
    and would_fit(:joint(pair), product, measured)
}

// A product's costs, and the cost of one more interaction, over the same denominator.
pub spec data MoreCosts { costs: Costs, extra: Int }

// Whether some costs fit the builds, if this interaction has a cost too.
pub spec fn would_fit(interaction: Interaction, product: Product, builds: [Build]) -> Bool {
  opaque

  any more: MoreCosts { fits_with(more, interaction, product, builds) }
}

pub spec fn fits_with(
  more: MoreCosts,
  interaction: Interaction,
  product: Product,
  builds: [Build],
) -> Bool {
  more.costs.numerators.size == product.term_count() + 1 and every build in builds {
    size_under(product, more.costs, build.flags)
        + (if interaction.counts_in(build.flags) { more.extra } else { 0 })
      == build.bytes * more.costs.denominator
  }
}
