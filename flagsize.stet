// Works out how big a build will be from the builds that have been measured.

pub module

import ./src/flags
import ./src/fraction

pub type ComponentCount = flags.ComponentCount
pub type Flags = flags.Flags
pub type Fraction = fraction.Fraction
pub type UnknownFlag = flags.UnknownFlag
