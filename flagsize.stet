// Works out how big a build will be from the builds that have been measured.
//
// A build's size is taken to be a base cost plus one cost for each enabled flag. A cost may be
// negative or a fraction. All arithmetic is exact, so nothing is estimated, rounded or averaged.

pub module

import ./src/builds { solve, weights_of }
import ./src/conflicts
import ./src/flags
import ./src/fraction
import ./src/linear { Solutions }

pub type Build = builds.Build
pub type ByteCount = builds.ByteCount
pub type ComponentCount = flags.ComponentCount
pub type Conflict = conflicts.Conflict
pub type Flags = flags.Flags
pub type Fraction = fraction.Fraction
pub type UnknownFlag = flags.UnknownFlag

// What the measurements say about the size of a build.
pub type Answer =
  // Every cost assignment that fits the measurements gives this size.
  | size(ByteCount)
  // They all give this number of bytes, but it's negative, fractional or too large for an Int. So
  // the product's real sizes aren't additive, though no measurement shows it yet.
  | impossible(Fraction)
  // They disagree. Measuring a build with these flags would settle it. They're the flags that were
  // asked about, less those whose own costs are known.
  | measure(Flags)

pub Answer is Shown {
  fn text(self) -> Text {
    match self {
      :size(bytes) => bytes.with_noun("byte", "bytes")
      :impossible(bytes) => "{bytes} bytes, which no build can be"
      :measure(missing) => "unknown until {missing} is measured"
    }
  }
}

// All that a list of measurements pins down. To add a measurement, fit the longer list.
pub type Model { pub readonly component_count: ComponentCount, solutions: Solutions }

// Fits costs to the measured builds, which may be in any order and may repeat.
pub fn fit(component_count: ComponentCount, measured: [Build]) -> Model
    fails UnknownFlag | Conflict {
  for build in measured { build.flags.check_within(component_count) }

  match solve(component_count, measured) {
    :solved(solutions) => Model { component_count, solutions }
    :contradiction(_) => fail conflicts.explain(component_count, measured)
  }
}

// Says how big a build with just these flags is, or what to measure to find out.
pub fn Model.size_of(self, enabled: Flags) -> Answer fails UnknownFlag {
  enabled.check_within(@component_count)
  weights = weights_of(enabled, @component_count)
  bytes = @solutions.value_of(weights) else return :measure(@without_known_costs(enabled))
  if bytes.to_int() is some(whole) and whole >= 0 { :size(whole) } else { :impossible(bytes) }
}

// Returns the bytes that a flag adds to any build, or none if the measurements leave that open.
// For the base cost, ask for the size of `Flags {}`.
pub fn Model.cost_of(self, flag: Int) -> Fraction? fails UnknownFlag {
  if not (0 <= flag < @component_count) {
    fail UnknownFlag { flag, component_count: @component_count }
  }

  @solutions.value_at(flag + 1)
}

// The two sets' sizes differ by a known amount, so measuring either one gives the other's.
fn Model.without_known_costs(self, enabled: Flags) -> Flags {
  var missing = enabled
  for flag in 0..@component_count {
    if @solutions.determines(flag + 1) { missing = missing.without(flag) }
  }

  missing
}
