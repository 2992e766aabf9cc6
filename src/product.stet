// What a product's sizes are made of: a base cost, and a cost for each term that's on.
import ./flags { ComponentCount, Flags }

// Its terms are its flags.
pub data Product { component_count: ComponentCount }

pub fn Product.term_count(self) -> Size { @component_count }

// Returns how many times each cost counts toward the size of a build with these flags. The base
// cost is first.
pub fn Product.weights_of(self, enabled: Flags) -> List<Int> {
  claim are_weights_of(self, result, enabled)

  List.filled_by(@component_count + 1, at => Int(at == 0 or enabled.has(at - 1)))
}

// Whether a term's cost counts in a build with these flags.
pub spec fn Product.is_on(self, term: Int, enabled: Flags) -> Bool {
  0 <= term < @component_count and enabled.has(term)
}

pub spec fn are_weights_of(product: Product, weights: [Int], enabled: Flags) -> Bool {
  weights.size == product.term_count() + 1 and weights[0] == 1 and every at in 1..weights.size {
    weights[at] == if product.is_on(at - 1, enabled) { 1 } else { 0 }
  }
}
