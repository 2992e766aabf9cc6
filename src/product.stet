// What a product's sizes are made of: a base cost, and a cost for each term that's on.
import ./flags { ComponentCount, Flags }
import ./interactions { Interaction }

// Its terms are its flags, and then its interactions.
pub data Product { component_count: ComponentCount, interactions: List<Interaction> = [] }

// An interaction that's declared twice is still one term. As two, neither would have a known cost.
pub fn Product.new(component_count: ComponentCount, declared: [Interaction]) -> Product {
  claim never panics
  claim result.component_count == component_count
  claim every interaction: Interaction {
    result.interactions.has(interaction) == declared.has(interaction)
  }

  claim result.interactions.all_distinct(interaction => interaction)

  var interactions = List<Interaction>()
  for interaction in declared { interactions.push_unique(interaction) }

  Product { component_count, interactions }
}

pub fn Product.term_count(self) -> Size { @component_count + @interactions.size }

// Returns how many times each cost counts toward the size of a build with these flags. The base
// cost is first.
pub fn Product.weights_of(self, enabled: Flags) -> List<Int> {
  claim are_weights_of(self, result, enabled)

  var weights = List.filled_by(@component_count + 1, at => Int(at == 0 or enabled.has(at - 1)))
  for interaction in @interactions { weights.push(Int(interaction.counts_in(enabled))) }
  weights
}

// Returns where a flag is among those weights, which is also where the solver keeps its cost.
pub fn flag_column(flag: Size) -> Int { flag + 1 }

// Returns the same for `product.interactions[at]`.
pub fn interaction_column(product: Product, at: Size) -> Int { product.component_count + at + 1 }

// Returns, for each interaction, whether it counts in just one of two builds.
pub fn Product.switches(self, off: Flags, on: Flags) -> List<Bool> {
  @interactions.map(interaction => interaction.counts_in(off) != interaction.counts_in(on))
}

// Whether a term's cost counts in a build with these flags.
pub spec fn Product.is_on(self, term: Int, enabled: Flags) -> Bool {
  if not (0 <= term < @term_count()) { return false }
  if term < @component_count {
    enabled.has(term)
  } else {
    @interactions[term - @component_count].counts_in(enabled)
  }
}

pub spec fn are_weights_of(product: Product, weights: [Int], enabled: Flags) -> Bool {
  weights.size == product.term_count() + 1 and weights[0] == 1 and every at in 1..weights.size {
    weights[at] == if product.is_on(at - 1, enabled) { 1 } else { 0 }
  }
}
