// Works out how big a build will be from the builds that have been measured.
//
// A build's size is taken to be a base cost plus one cost for each enabled flag, and one for each
// declared interaction that counts in it. A cost may be negative or a fraction. All arithmetic is
// exact, so nothing is estimated, rounded or averaged.

pub module

part src/refusals

import ./src/builds {
  fits, flag_position, interaction_position, nothing_fits, same_size, size_under, solve,
}
import ./src/conflicts
import ./src/explain { explain }
import ./src/flags
import ./src/fraction
import ./src/input
import ./src/interactions
import ./src/linear { Solutions, item }
import ./src/product { are_weights_of, flag_column, interaction_column }
import ./src/suspects

pub type Build = builds.Build
pub type ByteCount = builds.ByteCount
pub type ComponentCount = flags.ComponentCount
pub type Conflict = conflicts.Conflict
pub type Flags = flags.Flags
pub type Fraction = fraction.Fraction
pub type Interaction = interactions.Interaction
pub type NotDeclared = interactions.NotDeclared
pub type TooFewFlags = interactions.TooFewFlags
pub type UnknownFlag = flags.UnknownFlag

// What the measurements say about the size of a build.
pub type Answer =
  // Every cost assignment that fits the measurements gives this size.
  | size(ByteCount)
  // They all give this number of bytes, but it's negative, fractional or too large for an Int. So
  // the product's real sizes aren't additive, though no measurement shows it yet.
  | impossible(Fraction)
  // They disagree. Measuring a build with these flags would settle it. They're the flags that were
  // asked about, less those whose own costs are known and that are in no interaction whose cost is
  // open, and with the usual flags on too, as `size_of` says.
  | measure(Flags)

pub Answer is Shown {
  fn text(self) -> Text {
    match self {
      :size(bytes) => bytes.with_noun("byte", "bytes")
      :impossible(bytes) => "{bytes} bytes, which no build can be"
      :measure(missing) => "unknown until {missing} is measured"
    }
  }
}

// All that a list of measurements pins down. To add a measurement, fit the longer list.
pub type Model {
  pub readonly component_count: ComponentCount,
  pub readonly product: Product,
  solutions: Solutions,
}
  claim @product.component_count == @component_count
  claim @solutions.unknown_count() == @product.term_count() + 1

// Fits costs to the measured builds, which may be in any order and may repeat.
pub fn fit(component_count: ComponentCount, measured: [Build]) -> Model
    fails UnknownFlag | Conflict {
  spec is_in_range = every build in measured { build.flags.is_within(component_count) }

  // The recursion is in the library of big integers.
  claim never panics except ["deep recursion"]
  claim terminates
  claim (fails UnknownFlag(_)) == not is_in_range
  claim if fails UnknownFlag(unknown) {
    any at, build in measured {
      unknown.is_lowest_in(build.flags, component_count)
        and every earlier in measured[..at] { earlier.flags.is_within(component_count) }
    }
  }

  claim (fails Conflict(_)) == (is_in_range and nothing_fits(Product { component_count }, measured))
  claim if fails Conflict(conflict) {
    conflict.is_real(component_count, measured)
      and conflict.has_every_remeasured_set(measured)
      and conflict.is_preferred(component_count, measured)
      and conflict.shows_bundles_in_four(Product { component_count }, measured)
  }

  claim if succeeds {
    result.component_count == component_count
      and result.product == Product { component_count }
      and every costs: Costs {
        result.allows(costs) == fits(costs, Product { component_count }, measured)
      }
  }

  claim if succeeds { identical(result, fit_with(component_count, measured, [])) }
  claim if fails Conflict(conflict) {
    fit_with(component_count, measured, []) fails Conflict(same) and same == conflict
  }

  prove identical(Product(component_count, []), Product { component_count })
  fit_with(component_count, measured, []) catch TooFewFlags(_) { panic("nothing was declared") }
}

// Fits costs as `fit` does, with one more for each interaction. Those may overlap, be in any order
// and repeat. It's a call of its own so that callers of `fit` needn't handle `TooFewFlags`.
pub fn fit_with(
  component_count: ComponentCount,
  measured: [Build],
  declared: [Interaction],
) -> Model fails UnknownFlag | TooFewFlags | Conflict {
  spec declared_product = Product(component_count, declared)
  spec is_valid = input.is_valid(component_count, measured, declared)

  claim never panics except ["deep recursion"]
  claim terminates
  claim (fails UnknownFlag(_) or fails TooFewFlags(_)) == not is_valid
  claim if fails UnknownFlag(unknown) {
    input.names_unknown_flag(unknown, component_count, measured, declared)
  }

  claim if fails TooFewFlags(too_few) { input.names_too_few(too_few, component_count, declared) }
  claim (fails Conflict(_)) == (is_valid and nothing_fits(declared_product, measured))
  claim if fails Conflict(conflict) {
    conflict.is_real_in(declared_product, measured)
      and conflict.has_every_remeasured_set(measured)
      and conflict.is_preferred_in(declared_product, measured)
      and conflict.shows_bundles_in_four(declared_product, measured)
  }

  claim if succeeds {
    result.component_count == component_count
      and result.product == declared_product
      and every costs: Costs {
        result.allows(costs) == fits(costs, declared_product, measured)
      }
  }

  input.check(component_count, measured, declared)
  product = Product(component_count, declared)
  match solve(product, measured) {
    :solved(solutions) => Model { component_count, product, solutions }
    :contradiction(_) => fail explain(product, measured)
  }
}

// Returns each pair of flags that would make all of the builds fit, if it were declared as one more
// joint interaction. They're ordered by lower flag, and then by higher. There are none if the
// builds fit already, or if no single pair would do.
pub fn find_suspects(
  component_count: ComponentCount,
  measured: [Build],
  declared: [Interaction] = [],
) -> List<Flags> fails UnknownFlag | TooFewFlags {
  spec product = Product(component_count, declared)

  claim never panics except ["deep recursion"]
  claim terminates
  claim succeeds == input.is_valid(component_count, measured, declared)
  claim if fails UnknownFlag(unknown) {
    input.names_unknown_flag(unknown, component_count, measured, declared)
  }

  claim if fails TooFewFlags(too_few) { input.names_too_few(too_few, component_count, declared) }
  claim if succeeds {
    flags.are_in_order(result) and every pair: Flags {
      result.has(pair) == suspects.is_suspect(pair, product, measured)
    }
  }

  input.check(component_count, measured, declared)
  suspects.find(Product(component_count, declared), measured)
}

// Says how big a build with just these flags is, or what to measure to find out.
//
// The `usual` flags never change a size. They're put on in the build to measure, unless it would
// then not settle the question. In that case, it gets just those whose costs are all known.
pub fn Model.size_of(self, enabled: Flags, usual: Flags = Flags {}) -> Answer fails UnknownFlag {
  // Reducing a fraction divides by the library's gcd, which isn't proved to be a factor.
  claim never panics except [fraction.divide_exactly, "deep recursion"]
  claim terminates
  claim succeeds == (enabled.is_within(@component_count) and usual.is_within(@component_count))
  claim if fails unknown {
    if enabled.is_within(@component_count) {
      unknown.is_lowest_in(usual, @component_count)
    } else {
      unknown.is_lowest_in(enabled, @component_count)
    }
  }

  claim if succeeds {
    match result {
      :size(bytes) => every costs: Costs {
        if @allows(costs) {
          size_under(@product, costs, enabled) == bytes * costs.denominator
        }
      }
      :impossible(bytes) => (every whole: ByteCount { not bytes.equals(whole, 1) })
        and every costs: Costs {
          if @allows(costs) {
            bytes.equals(size_under(@product, costs, enabled), costs.denominator)
          }
        }
      :measure(missing) => @leaves_open(enabled)
        and @leaves_open(missing)
        and missing.is_within(@component_count)
        and @settles(missing, enabled)
        and @is_build_to_measure(missing, enabled, usual)
    }
  }

  enabled.check_within(@component_count)
  usual.check_within(@component_count)
  weights = @product.weights_of(enabled)
  proof builds.weights_give_size(@product, weights, enabled)
  bytes = @solutions.value_of(weights) else {
    proof linear.example_is_a_solution(@solutions)
    return :measure(@build_to_measure(enabled, usual))
  }

  if bytes.to_int() is some(whole) and whole >= 0 {
    // Without this step the proof takes a long search.
    prove every costs: Costs {
      if @allows(costs) {
        size_under(@product, costs, enabled) == whole * costs.denominator
      }
    } by {
      linear.same_ratio(
        whole,
        1,
        bytes.numerator.value(),
        bytes.denominator.value(),
        size_under(@product, costs, enabled),
        costs.denominator,
      )
    }

    return :size(whole)
  }

  :impossible(bytes)
}

// Returns the bytes that a flag adds to any build, apart from its interactions, or none if the
// measurements leave that open. For the base cost, ask for the size of `Flags {}`.
pub fn Model.cost_of(self, flag: Int) -> Fraction? fails UnknownFlag {
  claim never panics except [fraction.divide_exactly, "deep recursion"]
  claim terminates
  claim succeeds == (0 <= flag < @component_count)
  claim if fails unknown {
    unknown.flag == flag and unknown.component_count == @component_count
  }

  claim if succeeds { (result is not none) == @fixes_cost(flag) }
  claim if succeeds and result is some(cost) {
    every costs: Costs {
      if @allows(costs) {
        cost.equals(item(costs.numerators, flag_position(flag)), costs.denominator)
      }
    }
  }

  if not (0 <= flag < @component_count) {
    fail UnknownFlag { flag, component_count: @component_count }
  }

  @solutions.value_at(flag_column(flag))
}

// Returns the bytes that an interaction adds to a build in which it counts, or none if the
// measurements leave that open.
pub fn Model.cost_of_interaction(self, interaction: Interaction) -> Fraction? fails NotDeclared {
  claim never panics except [fraction.divide_exactly, "deep recursion"]
  claim terminates
  claim succeeds == @product.interactions.has(interaction)
  claim if fails not_declared { not_declared.interaction == interaction }
  claim if succeeds and @product.interactions.find(interaction) is some(at) {
    (result is not none) == @fixes_interaction(at)
      and if result is some(cost) {
        every costs: Costs {
          if @allows(costs) {
            cost.equals(
              item(costs.numerators, interaction_position(@product, at)),
              costs.denominator,
            )
          }
        }
      }
  }

  at = @product.interactions.find(interaction) else fail NotDeclared { interaction }
  @solutions.value_at(interaction_column(@product, at))
}

// The claims above are written in these terms, and in those at the end of src/builds.stet.

// A base cost and a cost for each flag and each interaction, which only claims can name.
pub type Costs = builds.Costs

// What those costs are for: a component count, and each different interaction that was declared.
pub type Product = product.Product

// Whether these costs fit the measurements that the model was made from.
pub spec fn Model.allows(self, costs: Costs) -> Bool { @solutions.has(costs) }

// Whether two cost assignments that fit give this flag set different sizes.
pub spec fn Model.leaves_open(self, enabled: Flags) -> Bool {
  any a: Costs {
    any b: Costs {
      @allows(a) and @allows(b) and not same_size(@product, a, b, enabled)
    }
  }
}

// Whether knowing the size of `missing` would leave only one size for `enabled`.
pub spec fn Model.settles(self, missing: Flags, enabled: Flags) -> Bool {
  every a: Costs {
    every b: Costs {
      if @allows(a) and @allows(b) and same_size(@product, a, b, missing) {
        same_size(@product, a, b, enabled)
      }
    }
  }
}

// Whether `missing` has just those flags of `enabled` that have a part in a cost that isn't known.
// That's what `is_build_to_measure` comes to with no usual flags.
pub spec fn Model.are_open_flags(self, missing: Flags, enabled: Flags) -> Bool {
  every flag in 0..128 {
    missing.has(flag) == (enabled.has(flag) and not @fixes_all_costs(flag))
  }
}

// Whether `missing` has those flags, and the usual ones. A usual flag that has a part in a cost
// that isn't known is added only if a build with all of the usual flags would settle the question.
pub spec fn Model.is_build_to_measure(self, missing: Flags, enabled: Flags, usual: Flags) -> Bool {
  every flag in 0..128 {
    missing.has(flag)
      == if @fixes_all_costs(flag) {
        usual.has(flag)
      } else {
        enabled.has(flag) or (usual.has(flag) and @settles(missing.union(usual), enabled))
      }
  }
}

// Whether all of the cost assignments that fit give this flag the same cost.
pub spec fn Model.fixes_cost(self, flag: Int) -> Bool { @solutions.fixes(flag_position(flag)) }

// Whether they all give the same cost to the product's interaction at this position.
pub spec fn Model.fixes_interaction(self, at: Int) -> Bool {
  @solutions.fixes(interaction_position(@product, at))
}

// Whether they agree on a flag's cost, and on that of each interaction that it's in.
pub spec fn Model.fixes_all_costs(self, flag: Int) -> Bool {
  @fixes_cost(flag) and every at, interaction in @product.interactions {
    if interaction.flags().has(flag) { @fixes_interaction(at) }
  }
}
