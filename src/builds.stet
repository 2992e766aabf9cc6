// Measured builds, read as equations. The unknowns are the base cost and then each flag's cost.
import ./flags { ComponentCount, Flags }
import ./linear { Solutions }

pub type ByteCount = Int where it >= 0

// One measurement: the flags that were enabled, and the size that came out.
pub data Build { flags: Flags, bytes: ByteCount }

pub Build is Shown {
  fn text(self) -> Text { "{@flags} is {@bytes.with_noun("byte", "bytes")}" }
}

// What came of solving some builds. A contradiction holds builds that are independent of each
// other, followed by one whose size isn't what they determine.
pub type Outcome = solved(Solutions) | contradiction(List<Build>)

// Returns how many times each cost counts toward the size of a build with these flags.
pub fn weights_of(flags: Flags, component_count: ComponentCount) -> List<Int> {
  List.filled_by(component_count + 1, at => Int(at == 0 or flags.has(at - 1)))
}

// Finds all of the costs that fit the builds, or stops at the first build that leaves none.
pub fn solve(component_count: ComponentCount, builds: [Build]) -> Outcome {
  var solutions = Solutions(component_count + 1), independent = List<Build>()
  for build in builds {
    match solutions.add(weights_of(build.flags, component_count), build.bytes) {
      :narrowed => independent.push(build)
      :redundant => {}
      :contradicted => return :contradiction(independent + [build])
    }
  }

  :solved(solutions)
}
