// Guesses at a small conflict, by comparing builds that are nearly alike.
//
// The terms that two builds share drop out of the difference between their sizes. So a conflict
// among small changes takes only a few builds, however many flags those builds have.
import ./builds { Build, is_conflict_among }
import ./dependencies { first_dependency }
import ./linear { Solutions }
import ./multiples { solve_multiples }
import ./product { Product }

// How many of the builds before it each build is compared with. Comparing every pair would take
// time in proportion to the square of their number.
const reach = 1000

data Change { from: Build, to: Build }

// Returns a conflict among the smallest changes that contradict each other, if there are any. The
// builds have to be in order of flag count for it to be small.
pub fn conflict_among_changes(product: Product, measured: [Build]) -> List<Build>? {
  claim never panics except ["deep recursion"]
  claim if result is some(group) { is_conflict_among(product, group, measured) }

  changes = first_contradiction(product, smallest_changes(measured))
  ends = Set.of(changes.map(change => change.from) + changes.map(change => change.to))

  // Nothing is proved of the changes. This checks that their builds conflict, and drops any spare.
  first_dependency(product, measured.filter(build => ends.has(build)))
}

// Returns the change to each build from the most similar one before it, smallest change first.
fn smallest_changes(measured: [Build]) -> List<Change> {
  var distinct = copy measured, changes = List<Change>()
  distinct.dedup()
  for at, to in distinct {
    from = distinct[..at].last_items(reach).min_by(from => distance(from, to)) else continue
    changes.push(Change { from, to })
  }

  changes.sort_by(change => distance(change.from, change.to))
  changes
}

fn distance(a: Build, b: Build) -> Int { a.flags.mask.bit_xor(b.flags.mask).count_ones() }

// Returns the first change that contradicts those before it, and the ones that it depends on.
fn first_contradiction(product: Product, changes: [Change]) -> List<Change> {
  var solutions = Solutions(product.term_count()), independent = List<Change>()
  for change in changes {
    weights = change.weights(product)
    match solutions.add(weights, change.to.bytes - change.from.bytes) {
      :narrowed => independent.push(change)
      :redundant => {}
      :contradicted => {
        multiples = solve_multiples(independent.map(other => other.weights(product)), weights)
        var needed: List<Change> = [change]
        for at, other in independent {
          if not multiples.is_zero_in_example(at) { needed.push(other) }
        }

        return needed
      }
    }
  }

  []
}

// Returns 1 for each term that the change turns on, -1 for each that it turns off, and otherwise 0.
fn Change.weights(self, product: Product) -> List<Int> {
  (from, to) = (product.weights_of(@from.flags), product.weights_of(@to.flags))
  List.filled_by(product.term_count(), term => to[term + 1] - from[term + 1])
}
