// Works out how big a build will be from the builds that have been measured.

pub module

import ./src/flags

pub type ComponentCount = flags.ComponentCount
pub type Flags = flags.Flags
pub type UnknownFlag = flags.UnknownFlag
