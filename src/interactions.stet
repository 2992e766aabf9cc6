// Costs that belong to several flags together.
import ./flags { ComponentCount, Flags, UnknownFlag }

// Two or more flags that have one more cost between them.
pub type Interaction =
  // It counts once when any of its flags is on, like a library that they all use.
  | shared(Flags)
  // It counts when all of its flags are on, like glue code.
  | joint(Flags)

pub Interaction is Shown {
  fn text(self) -> Text {
    match self {
      :shared(flags) => "shared {flags}"
      :joint(flags) => "joint {flags}"
    }
  }
}

// An interaction with fewer than two different flags.
pub data TooFewFlags { interaction: Interaction }

pub TooFewFlags is Shown {
  fn text(self) -> Text {
    "{@interaction} has too few flags, since an interaction needs two"
  }
}

// An interaction that was asked about, but that the model wasn't fitted with.
pub data NotDeclared { interaction: Interaction }

pub NotDeclared is Shown {
  fn text(self) -> Text { "{@interaction} wasn't declared" }
}

pub fn Interaction.flags(self) -> Flags {
  match self {
    :shared(flags) | :joint(flags) => flags
  }
}

// Returns true if its cost is part of the size of a build with these flags.
pub fn Interaction.counts_in(self, enabled: Flags) -> Bool {
  claim result == match self {
    :shared(flags) => any flag in 0..128 { flags.has(flag) and enabled.has(flag) }
    :joint(flags) => every flag in 0..128 { not flags.has(flag) or enabled.has(flag) }
  }

  common = Flags { mask: @flags().mask.bit_and(enabled.mask) }
  match self {
    :shared(_) => common != Flags {}
    :joint(flags) => common == flags
  }
}

// Fails if a product with so many components can't have this interaction.
pub fn Interaction.check(self, component_count: ComponentCount) fails UnknownFlag | TooFewFlags {
  claim succeeds == @is_valid(component_count)
  claim (fails UnknownFlag(_)) == not @flags().is_within(component_count)
  claim if fails UnknownFlag(unknown) { unknown.is_lowest_in(@flags(), component_count) }
  claim if fails TooFewFlags(too_few) { too_few.interaction == self }

  @flags().check_within(component_count)
  if @flags().count() < 2 { fail TooFewFlags { interaction: self } }
}

pub spec fn Interaction.is_valid(self, component_count: Int) -> Bool {
  @flags().is_within(component_count) and @flags().count() >= 2
}
