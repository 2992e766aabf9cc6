// Checks the builds and the interactions that a caller gives.
import ./builds { Build }
import ./flags { ComponentCount, UnknownFlag }
import ./interactions { Interaction, TooFewFlags }

// Fails for the first interaction that's invalid, or else the first build with an unknown flag.
pub fn check(component_count: ComponentCount, measured: [Build], declared: [Interaction])
    fails UnknownFlag | TooFewFlags {
  claim succeeds == is_valid(component_count, measured, declared)
  claim if fails UnknownFlag(unknown) {
    names_unknown_flag(unknown, component_count, measured, declared)
  }

  claim if fails TooFewFlags(too_few) { names_too_few(too_few, component_count, declared) }

  for interaction in declared { interaction.check(component_count) }
  for build in measured { build.flags.check_within(component_count) }
}

pub spec fn is_valid(component_count: Int, measured: [Build], declared: [Interaction]) -> Bool {
  are_valid(component_count, declared)
    and every build in measured { build.flags.is_within(component_count) }
}

// Whether this is the lowest unknown flag of the first interaction that's invalid, or else of the
// first build that has any.
pub spec fn names_unknown_flag(
  unknown: UnknownFlag,
  component_count: ComponentCount,
  measured: [Build],
  declared: [Interaction],
) -> Bool {
  if are_valid(component_count, declared) {
    any at, build in measured {
      unknown.is_lowest_in(build.flags, component_count)
        and every earlier in measured[..at] { earlier.flags.is_within(component_count) }
    }
  } else {
    any at, interaction in declared {
      unknown.is_lowest_in(interaction.flags(), component_count)
        and are_valid(component_count, declared[..at])
    }
  }
}

// Whether this names the first interaction that's invalid, and that has no unknown flag.
pub spec fn names_too_few(
  too_few: TooFewFlags,
  component_count: Int,
  declared: [Interaction],
) -> Bool {
  too_few.interaction.flags().is_within(component_count)
    and too_few.interaction.flags().count() < 2
    and any at, interaction in declared {
      interaction == too_few.interaction and are_valid(component_count, declared[..at])
    }
}

spec fn are_valid(component_count: Int, declared: [Interaction]) -> Bool {
  every interaction in declared { interaction.is_valid(component_count) }
}
