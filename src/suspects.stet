// Finds the pairs of flags that would end a conflict, as one more joint interaction.
//
// Fitting again for each of 8,128 pairs would take many minutes. Instead, give each build a row of
// its weights and then its size, and give each pair a column that says which builds have it. The
// pair explains the sizes exactly when its column is a sum of multiples of the rows' columns, in
// which the multiple of the sizes isn't 0. A basis of the rows fixes those multiples, so each build
// takes one short sum to test.
import ./builds { Build, solve }
import ./flags { ComponentCount, Flags }
import ./interactions { Interaction }
import ./linear { Basis }
import ./product { Product }

// The column has an entry for each build of the basis.
data Candidate { pair: Flags, column: List<Int> }

// Returns the pairs in order of their lower flag, and then their higher.
pub fn find(product: Product, measured: [Build]) -> List<Flags> {
  distinct = Set.of(measured).keys()
  if solve(product, distinct) is :solved(_) { return [] }

  var basis = Basis(product.term_count() + 2), kept = List<Build>()
  for build in distinct {
    if basis.add(row_of(product, build)) { kept.push(build) }
  }

  var candidates = all_pairs(product.component_count)
    .map(pair => Candidate { pair, column: kept.map(build => entry(pair, build)) })

  just_size = basis.multiples_for(List.filled_by(basis.width, at => Int(at == basis.width - 1)))
  candidates.retain(candidate => not just_size.add_up_to(candidate.column, 0))
  for build in distinct {
    if candidates.is_empty() { break }
    multiples = basis.multiples_for(row_of(product, build))
    candidates.retain(
      candidate => multiples.add_up_to(candidate.column, entry(candidate.pair, build))
    )
  }

  candidates.map(candidate => candidate.pair)
}

fn row_of(product: Product, build: Build) -> List<Int> {
  product.weights_of(build.flags) + [build.bytes]
}

fn entry(pair: Flags, build: Build) -> Int { Int(Interaction.joint(pair).counts_in(build.flags)) }

fn all_pairs(component_count: ComponentCount) -> List<Flags> {
  var pairs = List<Flags>()
  for low in 0..component_count {
    for high in low + 1..component_count { pairs.push(flags.pair(low, high)) }
  }

  pairs
}
