// Rules about several calls, stated from the caller's side. This file is only here for its proofs.
// They hold for `fit` too, which claims to be `fit_with` with no interactions.
import ./flagsize {
  Build, ComponentCount, Conflict, Costs, Flags, Interaction, Model, find_suspects, fit_with,
}
import ./src/builds { fits, size_under }
import ./src/declaring
import ./src/flags
import ./src/input
import ./src/product { Product }

pub proof fn a_reported_size_is_the_only_one(
  count: ComponentCount,
  measured: [Build],
  declared: [Interaction],
  asked: Flags,
  usual: Flags,
  costs: Costs,
) {
  require fits(costs, Product(count, declared), measured)
  claim if fit_with(count, measured, declared) returns model
      and model.size_of(asked, usual) returns :size(bytes) {
    size_under(Product(count, declared), costs, asked) == bytes * costs.denominator
  }
}

pub fn a_measured_set_gets_its_measured_size(
  count: ComponentCount,
  measured: [Build],
  declared: [Interaction],
  build: Build,
) -> Bool {
  require measured.has(build)
  claim succeeds and result

  model = fit_with(count, measured, declared) catch _ { return true }
  answer = model.size_of(build.flags)
  proof {
    one_size_closes(model, build.flags, build.bytes, 1)
    if answer is :impossible(bytes) { prove bytes.equals(build.bytes, 1) }
  }

  answer == :size(build.bytes)
}

pub fn what_is_named_is_not_already_known(
  count: ComponentCount,
  measured: [Build],
  declared: [Interaction],
  asked: Flags,
  usual: Flags,
) -> Bool {
  claim succeeds and result

  model = fit_with(count, measured, declared) catch _ { return true }
  :measure(missing) = (model.size_of(asked, usual) catch _ { return true }) else return true
  answer = model.size_of(missing)
  proof {
    if answer is :size(bytes) { one_size_closes(model, missing, bytes, 1) }
    if answer is :impossible(bytes) {
      one_size_closes(model, missing, bytes.numerator.value(), bytes.denominator.value())
    }
  }

  answer is :measure(_)
}

// `longer` has all of the measurements, and one of the named set, of whatever size.
pub fn measuring_what_is_named_ends_the_refusal(
  count: ComponentCount,
  measured: [Build],
  declared: [Interaction],
  asked: Flags,
  usual: Flags,
  extra: Build,
  longer: [Build],
) -> Bool {
  require longer.has(extra), every build in measured { longer.has(build) }
  claim succeeds and result

  model = fit_with(count, measured, declared) catch _ { return true }
  if (model.size_of(asked, usual) catch _ { return true }) != :measure(extra.flags) { return true }
  refitted = fit_with(count, longer, declared) catch _ { return true }
  proof settled_size_is_closed(model, refitted, measured, longer, extra, asked)
  refitted.size_of(asked, usual) is not :measure(_)
}

pub fn usual_flags_change_no_size_or_refusal(model: Model, asked: Flags, usual: Flags) -> Bool {
  proved require asked.is_within(model.component_count), usual.is_within(model.component_count)
  claim succeeds and result

  (plain, answer) = (model.size_of(asked), model.size_of(asked, usual))
  if plain is :measure(_) { answer is :measure(_) } else { answer == plain }
}

pub proof fn what_is_named_was_asked_about_or_usual(model: Model, asked: Flags, usual: Flags) {
  claim if model.size_of(asked, usual) returns :measure(named) {
    every flag: Int {
      if named.has(flag) { asked.has(flag) or usual.has(flag) }
    }
  }
}

pub proof fn with_no_usual_flags_just_the_open_ones_are_named(model: Model, asked: Flags) {
  claim if model.size_of(asked) returns :measure(named) { model.are_open_flags(named, asked) }
}

// `bare` is the build that's named with no usual flags.
pub proof fn usual_flags_are_all_on_if_that_settles_it(model: Model, asked: Flags, usual: Flags) {
  claim if model.size_of(asked) returns :measure(bare)
      and model.size_of(asked, usual) returns :measure(named) {
    if model.settles(bare.union(usual), asked) {
      named == bare.union(usual)
    } else {
      every flag in 0..128 {
        named.has(flag) == (bare.has(flag) or (usual.has(flag) and model.fixes_all_costs(flag)))
      }
    }
  } by {
    if model.size_of(asked) returns :measure(bare)
        and model.size_of(asked, usual) returns :measure(named) {
      flags.same_flags_are_equal(bare.union(usual), named.union(usual))
      prove bare.union(usual) == named.union(usual)
      flags.same_flags_are_equal(named, bare.union(usual))
    }
  }
}

pub fn two_sizes_for_one_set_are_a_conflict(
  count: ComponentCount,
  measured: [Build],
  declared: [Interaction],
  a: Build,
  b: Build,
) {
  require measured.has(a), measured.has(b), a.flags == b.flags, a.bytes != b.bytes
  claim never panics except ["deep recursion"]
  claim terminates
  claim fails
  claim if input.is_valid(count, measured, declared) {
    fails Conflict(conflict) and any group in conflict.groups {
      group.size == 2
        and group[0].flags == a.flags
        and group[1].flags == a.flags
        and group[0].bytes != group[1].bytes
    }
  }

  _ = fit_with(count, measured, declared)
}

// `more` has all of the interactions, in any order, and may have others.
pub fn declaring_more_causes_no_conflict(
  count: ComponentCount,
  measured: [Build],
  declared: [Interaction],
  more: [Interaction],
) -> Bool {
  require every interaction in declared { more.has(interaction) }
  claim succeeds and result

  _ = fit_with(count, measured, declared) catch _ { return true }
  proof declaring.larger_product_fits(Product(count, declared), Product(count, more), measured)
  _ = fit_with(count, measured, more) catch failure { return failure is not Conflict(_) }
  true
}

pub fn declaring_more_keeps_a_size_or_refuses(
  count: ComponentCount,
  measured: [Build],
  declared: [Interaction],
  more: [Interaction],
  asked: Flags,
) -> Bool {
  require every interaction in declared { more.has(interaction) }
  claim succeeds and result

  model = fit_with(count, measured, declared) catch _ { return true }
  :size(bytes) = (model.size_of(asked) catch _ { return true }) else return true
  refitted = fit_with(count, measured, more) catch _ { return true }
  answer = refitted.size_of(asked)
  proof some_costs_keep_the_size(model, refitted, measured, asked, bytes)
  answer is :measure(_) or answer == :size(bytes)
}

// `more` is the declared interactions, and the pair as a joint one.
pub fn a_suspect_is_a_pair_that_ends_the_conflict(
  count: ComponentCount,
  measured: [Build],
  declared: [Interaction],
  pair: Flags,
  more: [Interaction],
) -> Bool {
  proved require pair.is_pair(count), more == declared + [Interaction.joint(pair)]
  claim succeeds and result

  suspects = find_suspects(count, measured, declared) catch _ { return true }
  proof flags.pair_is_two_flags(pair, count)
  proof declaring.declaring_gives_a_cost(
    Product(count, declared),
    :joint(pair),
    Product(count, more),
    measured,
  )
  suspects.has(pair)
    == (has_conflict(count, measured, declared) and not has_conflict(count, measured, more))
}

fn has_conflict(count: ComponentCount, measured: [Build], declared: [Interaction]) -> Bool {
  _ = fit_with(count, measured, declared) catch Conflict(_) { return true }
  false
}

proof fn some_costs_keep_the_size(
  model: Model,
  refitted: Model,
  measured: [Build],
  asked: Flags,
  bytes: Int,
) {
  require declaring.includes(refitted.product, model.product),
    builds.something_fits(model.product, measured)
  require every costs: Costs { model.allows(costs) == fits(costs, model.product, measured) }
  require every costs: Costs {
    refitted.allows(costs) == fits(costs, refitted.product, measured)
  }

  require every costs: Costs {
    if model.allows(costs) {
      size_under(model.product, costs, asked) == bytes * costs.denominator
    }
  }

  spec is_kept = any costs: Costs {
    refitted.allows(costs)
      and size_under(refitted.product, costs, asked) == bytes * costs.denominator
  }

  claim is_kept

  prove every costs: Costs {
    if fits(costs, model.product, measured) { is_kept }
  } by {
    if fits(costs, model.product, measured) {
      carried = declaring.carried_over(model.product, costs, refitted.product)
      prove model.allows(costs)
        and fits(carried, refitted.product, measured)
        and refitted.allows(carried)
    }
  }
}

proof fn one_size_closes(model: Model, flags: Flags, numerator: Int, denominator: Int) {
  require denominator != 0
  require every costs: Costs {
    if model.allows(costs) {
      numerator * costs.denominator == size_under(model.product, costs, flags) * denominator
    }
  }

  claim not model.leaves_open(flags)
}

proof fn settled_size_is_closed(
  model: Model,
  refitted: Model,
  measured: [Build],
  longer: [Build],
  extra: Build,
  asked: Flags,
) {
  spec product = model.product

  require identical(refitted.product, product), model.settles(extra.flags, asked)
  require longer.has(extra), every build in measured { longer.has(build) }
  require every costs: Costs { model.allows(costs) == fits(costs, product, measured) }
  require every costs: Costs { refitted.allows(costs) == fits(costs, product, longer) }

  claim not refitted.leaves_open(asked)

  prove every a: Costs {
    every b: Costs {
      if refitted.allows(a) and refitted.allows(b) { builds.same_size(product, a, b, asked) }
    }
  } by {
    if refitted.allows(a) and refitted.allows(b) {
      prove fits(a, product, measured) and fits(b, product, measured)
    }
  }
}
