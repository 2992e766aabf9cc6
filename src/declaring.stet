// Why costs carry over when more interactions are declared. None of this is compiled.
import ./builds { Build, Costs, cost_below, fits, size_under, something_fits }
import ./flags { Flags }
import ./independence { mix_costs }
import ./interactions { Interaction }
import ./linear { item }
import ./product { Product }
import ./squares { base_and_term }
import ./suspects { MoreCosts, fits_with, would_fit }

// Whether `larger` has the same flags as `product`, and all of its interactions, in any order.
pub spec fn includes(larger: Product, product: Product) -> Bool {
  larger.component_count == product.component_count
    and every interaction in product.interactions { larger.interactions.has(interaction) }
}

// Costs for a larger product that give every build the same size. Its new interactions cost
// nothing.
pub spec fn carried_over(product: Product, costs: Costs, larger: Product) -> Costs {
  opaque

  require includes(larger, product), costs.numerators.size == product.term_count() + 1
  claim result.numerators.size == larger.term_count() + 1
    and result.denominator == costs.denominator
  claim every flags: Flags {
    size_under(larger, result, flags) == size_under(product, costs, flags)
  } by {
    moving_keeps_sizes(product, costs, larger, :joint(flags), flags, product.term_count())
  }

  moved(product, costs, larger, product.term_count())
}

pub proof fn larger_product_fits(product: Product, larger: Product, builds: [Build]) {
  require includes(larger, product), something_fits(product, builds)
  claim something_fits(larger, builds)

  prove every costs: Costs {
    if fits(costs, product, builds) { something_fits(larger, builds) }
  } by {
    if fits(costs, product, builds) {
      prove fits(carried_over(product, costs, larger), larger, builds)
    }
  }
}

// The new interaction may be one that the product has already.
pub proof fn declaring_gives_a_cost(
  product: Product,
  new: Interaction,
  larger: Product,
  builds: [Build],
) {
  require includes(larger, product), larger.interactions.has(new)
  require every interaction in larger.interactions {
    interaction == new or product.interactions.has(interaction)
  }

  claim would_fit(new, product, builds) == something_fits(larger, builds)

  prove every more: MoreCosts {
    if fits_with(more, new, product, builds) { something_fits(larger, builds) }
  } by {
    if fits_with(more, new, product, builds) and larger.interactions.find(new) is some(at) {
      term = larger.component_count + at
      costs = with_cost(larger, carried_over(product, more.costs, larger), term, more.extra)
      prove fits(costs, larger, builds)
    }
  }

  prove every costs: Costs {
    if fits(costs, larger, builds) { would_fit(new, product, builds) }
  } by {
    if fits(costs, larger, builds) {
      end = larger.term_count()
      more = MoreCosts {
        costs: moved(larger, costs, product, end),
        extra: left_over(larger, costs, product, end),
      }

      prove every build in builds {
        size_under(larger, costs, build.flags)
          == size_under(product, more.costs, build.flags)
            + if new.counts_in(build.flags) { more.extra } else { 0 }
      } by {
        moving_keeps_sizes(larger, costs, product, new, build.flags, end)
      }

      // So what's left over is the new interaction's cost.
      prove fits_with(more, new, product, builds)
    }
  }
}

// Where one product's term is among another's, if it's there.
spec fn position_in(to: Product, from: Product, term: Int) -> Int? {
  opaque

  require 0 <= term < from.term_count()
  claim if to.component_count == from.component_count and result is some(position) {
    every flags: Flags { to.is_on(position, flags) == from.is_on(term, flags) }
  }

  claim if result is none {
    term >= from.component_count
      and not to.interactions.has(from.interactions[term - from.component_count])
  }

  if term < from.component_count { return term }
  at = to.interactions.find(from.interactions[term - from.component_count]) else return none
  to.component_count + at
}

spec fn with_cost(product: Product, costs: Costs, term: Int, extra: Int) -> Costs {
  opaque

  require costs.numerators.size == product.term_count() + 1
  claim result.numerators.size == costs.numerators.size and result.denominator == costs.denominator
  claim every flags: Flags {
    size_under(product, result, flags)
      == size_under(product, costs, flags) + if product.is_on(term, flags) { extra } else { 0 }
  }

  mix_costs(product, costs, 1, base_and_term(product, 0, term, extra), -1, costs.denominator)
}

// The base and the costs of the terms below `end`, for those that the other product has too.
spec fn moved(from: Product, costs: Costs, to: Product, end: Int) -> Costs {
  require end <= from.term_count()
  claim result.numerators.size == to.term_count() + 1 and result.denominator == costs.denominator

  if end <= 0 {
    base = base_and_term(to, item(costs.numerators, 0), 0, 0)
    return mix_costs(to, base, 1, base, 0, costs.denominator)
  }

  before = moved(from, costs, to, end - 1)
  position = position_in(to, from, end - 1) else return before
  with_cost(to, before, position, item(costs.numerators, end))
}

// The total cost of the terms below `end` that the other product lacks.
spec fn left_over(from: Product, costs: Costs, to: Product, end: Int) -> Int {
  require end <= from.term_count()

  if end <= 0 { return 0 }
  cost = if position_in(to, from, end - 1) is none { item(costs.numerators, end) } else { 0 }
  left_over(from, costs, to, end - 1) + cost
}

proof fn moving_keeps_sizes(
  from: Product,
  costs: Costs,
  to: Product,
  lacked: Interaction,
  flags: Flags,
  end: Int,
) {
  require to.component_count == from.component_count, 0 <= end <= from.term_count()
  require every interaction in from.interactions {
    interaction == lacked or to.interactions.has(interaction)
  }

  spec rest = left_over(from, costs, to, end)
  claim item(costs.numerators, 0) + cost_below(from, costs, flags, end)
    == size_under(to, moved(from, costs, to, end), flags)
      + if lacked.counts_in(flags) { rest } else { 0 }
  claim if includes(to, from) { rest == 0 }

  decreases end

  if end > 0 { moving_keeps_sizes(from, costs, to, lacked, flags, end - 1) }
}
