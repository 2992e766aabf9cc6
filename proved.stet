// Rules about several calls, stated from the caller's side. This file is only here for its proofs.
import ./flagsize { Build, ComponentCount, Conflict, Costs, Flags, Model, fit }
import ./src/builds { fits, size_under }
import ./src/product { Product }

pub proof fn a_reported_size_is_the_only_one(
  count: ComponentCount,
  measured: [Build],
  asked: Flags,
  costs: Costs,
) {
  require fits(costs, Product { component_count: count }, measured)
  claim if fit(count, measured) returns model and model.size_of(asked) returns :size(bytes) {
    size_under(Product { component_count: count }, costs, asked) == bytes * costs.denominator
  }
}

pub fn a_measured_set_gets_its_measured_size(
  count: ComponentCount,
  measured: [Build],
  build: Build,
) -> Bool {
  require measured.has(build)
  claim succeeds and result

  model = fit(count, measured) catch _ { return true }
  answer = model.size_of(build.flags)
  proof {
    one_size_closes(model, build.flags, build.bytes, 1)
    if answer is :impossible(bytes) { prove bytes.equals(build.bytes, 1) }
  }

  answer == :size(build.bytes)
}

pub fn what_is_named_is_not_already_known(
  count: ComponentCount,
  measured: [Build],
  asked: Flags,
) -> Bool {
  claim succeeds and result

  model = fit(count, measured) catch _ { return true }
  :measure(missing) = (model.size_of(asked) catch _ { return true }) else return true
  answer = model.size_of(missing)
  proof {
    if answer is :size(bytes) { one_size_closes(model, missing, bytes, 1) }
    if answer is :impossible(bytes) {
      one_size_closes(model, missing, bytes.numerator.value(), bytes.denominator.value())
    }
  }

  answer is :measure(_)
}

// `longer` has all of the measurements, and one of the named set, of whatever size.
pub fn measuring_what_is_named_ends_the_refusal(
  count: ComponentCount,
  measured: [Build],
  asked: Flags,
  extra: Build,
  longer: [Build],
) -> Bool {
  require longer.has(extra), every build in measured { longer.has(build) }
  claim succeeds and result

  model = fit(count, measured) catch _ { return true }
  if (model.size_of(asked) catch _ { return true }) != :measure(extra.flags) { return true }
  refitted = fit(count, longer) catch _ { return true }
  prove every costs: Costs {
    if refitted.allows(costs) {
      model.allows(costs)
        and model.size_under(costs, extra.flags) == extra.bytes * costs.denominator
    }
  }

  prove not refitted.leaves_open(asked)
  refitted.size_of(asked) is not :measure(_)
}

pub fn two_sizes_for_one_set_are_a_conflict(
  count: ComponentCount,
  measured: [Build],
  a: Build,
  b: Build,
) {
  require measured.has(a), measured.has(b), a.flags == b.flags, a.bytes != b.bytes
  claim never panics except ["deep recursion"]
  claim terminates
  claim fails
  claim if every build in measured { build.flags.is_within(count) } {
    fails Conflict(conflict) and any group in conflict.groups {
      group.size == 2
        and group[0].flags == a.flags
        and group[1].flags == a.flags
        and group[0].bytes != group[1].bytes
    }
  }

  _ = fit(count, measured)
}

proof fn one_size_closes(model: Model, flags: Flags, numerator: Int, denominator: Int) {
  require denominator != 0
  require every costs: Costs {
    if model.allows(costs) {
      numerator * costs.denominator == model.size_under(costs, flags) * denominator
    }
  }

  claim not model.leaves_open(flags)
}
