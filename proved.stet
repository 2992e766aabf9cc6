// Rules about several calls, stated from the caller's side. This file is only here for its proofs.
// They hold for `fit` too, which claims to be `fit_with` with no interactions.
import ./flagsize { Build, ComponentCount, Conflict, Costs, Flags, Interaction, Model, fit_with }
import ./src/builds { fits, size_under }
import ./src/input
import ./src/product { Product }

pub proof fn a_reported_size_is_the_only_one(
  count: ComponentCount,
  measured: [Build],
  declared: [Interaction],
  asked: Flags,
  costs: Costs,
) {
  require fits(costs, Product(count, declared), measured)
  claim if fit_with(count, measured, declared) returns model
      and model.size_of(asked) returns :size(bytes) {
    size_under(Product(count, declared), costs, asked) == bytes * costs.denominator
  }
}

pub fn a_measured_set_gets_its_measured_size(
  count: ComponentCount,
  measured: [Build],
  declared: [Interaction],
  build: Build,
) -> Bool {
  require measured.has(build)
  claim succeeds and result

  model = fit_with(count, measured, declared) catch _ { return true }
  answer = model.size_of(build.flags)
  proof {
    one_size_closes(model, build.flags, build.bytes, 1)
    if answer is :impossible(bytes) { prove bytes.equals(build.bytes, 1) }
  }

  answer == :size(build.bytes)
}

pub fn what_is_named_is_not_already_known(
  count: ComponentCount,
  measured: [Build],
  declared: [Interaction],
  asked: Flags,
) -> Bool {
  claim succeeds and result

  model = fit_with(count, measured, declared) catch _ { return true }
  :measure(missing) = (model.size_of(asked) catch _ { return true }) else return true
  answer = model.size_of(missing)
  proof {
    if answer is :size(bytes) { one_size_closes(model, missing, bytes, 1) }
    if answer is :impossible(bytes) {
      one_size_closes(model, missing, bytes.numerator.value(), bytes.denominator.value())
    }
  }

  answer is :measure(_)
}

// `longer` has all of the measurements, and one of the named set, of whatever size.
pub fn measuring_what_is_named_ends_the_refusal(
  count: ComponentCount,
  measured: [Build],
  declared: [Interaction],
  asked: Flags,
  extra: Build,
  longer: [Build],
) -> Bool {
  require longer.has(extra), every build in measured { longer.has(build) }
  claim succeeds and result

  model = fit_with(count, measured, declared) catch _ { return true }
  if (model.size_of(asked) catch _ { return true }) != :measure(extra.flags) { return true }
  refitted = fit_with(count, longer, declared) catch _ { return true }
  proof settled_size_is_closed(model, refitted, measured, longer, extra, asked)
  refitted.size_of(asked) is not :measure(_)
}

pub fn two_sizes_for_one_set_are_a_conflict(
  count: ComponentCount,
  measured: [Build],
  declared: [Interaction],
  a: Build,
  b: Build,
) {
  require measured.has(a), measured.has(b), a.flags == b.flags, a.bytes != b.bytes
  claim never panics except ["deep recursion"]
  claim terminates
  claim fails
  claim if input.is_valid(count, measured, declared) {
    fails Conflict(conflict) and any group in conflict.groups {
      group.size == 2
        and group[0].flags == a.flags
        and group[1].flags == a.flags
        and group[0].bytes != group[1].bytes
    }
  }

  _ = fit_with(count, measured, declared)
}

proof fn one_size_closes(model: Model, flags: Flags, numerator: Int, denominator: Int) {
  require denominator != 0
  require every costs: Costs {
    if model.allows(costs) {
      numerator * costs.denominator == size_under(model.product, costs, flags) * denominator
    }
  }

  claim not model.leaves_open(flags)
}

proof fn settled_size_is_closed(
  model: Model,
  refitted: Model,
  measured: [Build],
  longer: [Build],
  extra: Build,
  asked: Flags,
) {
  spec product = model.product

  require identical(refitted.product, product), model.settles(extra.flags, asked)
  require longer.has(extra), every build in measured { longer.has(build) }
  require every costs: Costs { model.allows(costs) == fits(costs, product, measured) }
  require every costs: Costs { refitted.allows(costs) == fits(costs, product, longer) }

  claim not refitted.leaves_open(asked)

  prove every a: Costs {
    every b: Costs {
      if refitted.allows(a) and refitted.allows(b) { builds.same_size(product, a, b, asked) }
    }
  } by {
    if refitted.allows(a) and refitted.allows(b) {
      prove fits(a, product, measured) and fits(b, product, measured)
      prove size_under(product, a, extra.flags) == extra.bytes * a.denominator
      prove size_under(product, b, extra.flags) == extra.bytes * b.denominator
      prove builds.same_size(product, a, b, extra.flags)
    }
  }
}
