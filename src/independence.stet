// When a build's size is left open by other builds, and what follows. None of this is compiled.
import ./builds { Build, Costs, cost_below, fits, same_size, size_under, something_fits }
import ./flags { Flags }
import ./linear { is_mix, mix }
import ./product { Product }

// Whether adding `shift` to some costs changes the size of `flags`, and of none of the builds.
pub spec fn singles_out(shift: Costs, product: Product, builds: [Build], flags: Flags) -> Bool {
  shift.numerators.size == product.term_count() + 1
    and size_under(product, shift, flags) != 0
    and every build in builds { size_under(product, shift, build.flags) == 0 }
}

// Whether no sizes for these builds would determine the size of `flags`.
pub spec fn is_open(product: Product, builds: [Build], flags: Flags) -> Bool {
  any shift: Costs { singles_out(shift, product, builds, flags) }
}

// Whether each build's size is left open by all of the others.
pub spec fn are_independent(product: Product, builds: [Build]) -> Bool {
  opaque

  every at in 0..builds.size { is_open(product, builds.without(at), builds[at].flags) }
}

// The costs `(a * a_times - b * b_times) / denominator`, in terms of a's and b's numerators.
pub spec fn mix_costs(
  product: Product,
  a: Costs,
  a_times: Int,
  b: Costs,
  b_times: Int,
  denominator: Int,
) -> Costs {
  opaque

  require a.numerators.size == b.numerators.size, denominator != 0
  claim result.numerators.size == a.numerators.size and result.denominator == denominator
  claim every flags: Flags {
    size_under(product, result, flags)
      == size_under(product, a, flags) * a_times - size_under(product, b, flags) * b_times
  } by {
    cost_is_linear(product, result, a, a_times, b, b_times, flags, a.numerators.size - 1)
  }

  Costs { numerators: mix(a.numerators, a_times, b.numerators, b_times), denominator }
}

proof fn cost_is_linear(
  product: Product,
  z: Costs,
  a: Costs,
  a_times: Int,
  b: Costs,
  b_times: Int,
  flags: Flags,
  end: Int,
) {
  require is_mix(z.numerators, 1, a.numerators, a_times, b.numerators, b_times)
  claim cost_below(product, z, flags, end)
    == cost_below(product, a, flags, end) * a_times - cost_below(product, b, flags, end) * b_times
  decreases end

  if end > 0 {
    cost_is_linear(product, z, a, a_times, b, b_times, flags, end - 1)
  }
}

pub proof fn disagreement_is_open(
  product: Product,
  builds: [Build],
  flags: Flags,
  a: Costs,
  b: Costs,
) {
  require fits(a, product, builds), fits(b, product, builds)
  require not same_size(product, a, b, flags)
  claim is_open(product, builds, flags)

  prove singles_out(
    mix_costs(product, a, b.denominator, b, a.denominator, 1),
    product,
    builds,
    flags,
  )
}

// An open build may have any size without a conflict.
pub proof fn open_build_fits(product: Product, builds: [Build], new: Build, together: [Build]) {
  require something_fits(product, builds), is_open(product, builds, new.flags)
  require every build in together { build == new or builds.has(build) }
  claim something_fits(product, together)

  prove every costs: Costs {
    every shift: Costs {
      if fits(costs, product, builds) and singles_out(shift, product, builds, new.flags) {
        something_fits(product, together)
      }
    }
  } by {
    if fits(costs, product, builds) and singles_out(shift, product, builds, new.flags) {
      slope = size_under(product, shift, new.flags)
      excess = size_under(product, costs, new.flags) - new.bytes * costs.denominator
      moved = mix_costs(product, costs, slope, shift, excess, costs.denominator * slope)
      prove fits(moved, product, together)
    }
  }
}

pub proof fn open_build_is_independent(product: Product, builds: [Build], new: Build) {
  require are_independent(product, builds), is_open(product, builds, new.flags)
  claim are_independent(product, builds + [new])

  longer = builds + [new]
  prove every at in 0..longer.size { is_open(product, longer.without(at), longer[at].flags) } by {
    if at < builds.size { stays_open(product, builds, new, at) }
  }
}

// The shift that singles out the new build can cancel what another one does to it.
proof fn stays_open(product: Product, builds: [Build], new: Build, at: Int) {
  require 0 <= at < builds.size
  require is_open(product, builds.without(at), builds[at].flags)
  require is_open(product, builds, new.flags)

  spec others = builds.without(at) + [new]
  claim is_open(product, others, builds[at].flags)

  prove every shift: Costs {
    every new_shift: Costs {
      if singles_out(shift, product, builds.without(at), builds[at].flags)
          and singles_out(new_shift, product, builds, new.flags) {
        is_open(product, others, builds[at].flags)
      }
    }
  } by {
    if singles_out(shift, product, builds.without(at), builds[at].flags)
        and singles_out(new_shift, product, builds, new.flags) {
      both = mix_costs(
        product,
        shift,
        size_under(product, new_shift, new.flags),
        new_shift,
        size_under(product, shift, new.flags),
        1,
      )
      prove singles_out(both, product, others, builds[at].flags)
    }
  }
}
