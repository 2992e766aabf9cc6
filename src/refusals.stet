// Chooses the build that a refusal asks to have measured.
part of flagsize

// A usual flag with an open cost can hide what was asked about, since a build has just one size. It
// often doesn't, as when a bundle's cost is known though none of its flags' are, so that's tested.
fn Model.build_to_measure(self, enabled: Flags, usual: Flags) -> Flags {
  proved require enabled.is_within(@component_count), usual.is_within(@component_count)
  proved require @leaves_open(enabled)
  claim @is_build_to_measure(result, enabled, usual) and @settles(result, enabled)

  safe = @with_known_flags_as_usual(enabled, usual)
  routine = safe.union(usual)
  prove routine.union(usual) == routine
  if routine == safe { return safe }

  (learned, wanted) = (@product.weights_of(routine), @product.weights_of(enabled))
  proof sums_settle_sizes(self, routine, learned, enabled, wanted)
  if @solutions.would_settle(learned, wanted) { routine } else { safe }
}

// A flag whose costs are all known is on if it's usual, and any other is on if it's enabled. So the
// size differs from that of `enabled` by a known amount, and measuring either gives the other.
fn Model.with_known_flags_as_usual(self, enabled: Flags, usual: Flags) -> Flags {
  proved require enabled.is_within(@component_count), usual.is_within(@component_count)
  claim every flag in 0..128 {
    result.has(flag) == if @fixes_all_costs(flag) { usual.has(flag) } else { enabled.has(flag) }
  }

  claim @settles(result, enabled)

  var missing = enabled.union(usual)
  for flag in 0..@component_count {
    invariant every other in 0..128 {
      missing.has(other)
        == if other >= flag {
          enabled.has(other) or usual.has(other)
        } else if @fixes_all_costs(other) {
          usual.has(other)
        } else {
          enabled.has(other)
        }
    }

    source = if @knows_all_costs(flag) { usual } else { enabled }
    if not source.has(flag) { missing = missing.without(flag) }
  }

  proof known_flags_make_no_difference(self, missing, enabled)
  missing
}

// Returns true if a flag's own cost is known, and so is that of each interaction that it's in.
fn Model.knows_all_costs(self, flag: Size) -> Bool {
  proved require flag < @component_count
  claim result == @fixes_all_costs(flag)

  for at, interaction in @product.interactions {
    if interaction.flags().has(flag)
        and not @solutions.determines(interaction_column(@product, at)) {
      return false
    }
  }

  @solutions.determines(flag_column(flag))
}

// Two builds that differ only in flags whose costs are all known differ by a known amount.
proof fn known_flags_make_no_difference(model: Model, missing: Flags, enabled: Flags) {
  spec product = model.product

  require every flag in 0..128 {
    if missing.has(flag) != enabled.has(flag) { model.fixes_all_costs(flag) }
  }

  claim model.settles(missing, enabled)

  prove every term in 0..product.term_count() {
    if product.is_on(term, missing) != product.is_on(term, enabled) {
      model.solutions.fixes(term + 1)
    }
  } by {
    if term >= product.component_count {
      prove model.fixes_interaction(term - product.component_count)
    }
  }

  prove every a: Costs {
    every b: Costs {
      if model.allows(a) and model.allows(b) and same_size(product, a, b, missing) {
        same_size(product, a, b, enabled)
      }
    }
  } by {
    builds.known_costs_cancel(product, a, b, missing, enabled, product.term_count())
  }
}

// What the solver says of two sums holds of the two builds whose sizes they are.
proof fn sums_settle_sizes(
  model: Model,
  missing: Flags,
  learned: [Int],
  enabled: Flags,
  wanted: [Int],
) {
  require are_weights_of(model.product, learned, missing)
  require are_weights_of(model.product, wanted, enabled), model.leaves_open(enabled)
  claim model.settles(missing, enabled)
    == (model.solutions.leaves_open(learned) and model.solutions.settles(learned, wanted))

  builds.weights_give_size(model.product, learned, missing)
  builds.weights_give_size(model.product, wanted, enabled)
  prove model.settles(missing, enabled) == model.solutions.settles(learned, wanted)
}
