// How the benchmarks time a job and report it.
import flagsize { Build, Conflict, Interaction, fit_with }

// The longest that the scripts in test/ let a job take.
pub const time_limit = 10s

pub fn time<E>(work: fn() fails E) -> Duration fails E {
  start = Clock.monotonic()
  work()
  Clock.monotonic() - start
}

// Prints what the work says that it found, and how long it took.
pub fn report<E>(label: Str, work: fn() -> Text fails E) -> Duration fails E {
  var outcome = ""
  elapsed = time(() => { outcome = work() })
  Console.print("{label}: {outcome} in {elapsed.ms()} ms")
  elapsed
}

// The conflict is the builds of the first group, and is empty if the builds fit.
pub data TimedFit { conflict: List<Build>, elapsed: Duration }

// Fits builds of 128 components, and prints how that went.
pub fn report_fit(label: Str, builds: [Build], declared: [Interaction] = []) -> TimedFit {
  var conflict = List<Build>()
  elapsed = report(label, () => {
    _ = fit_with(128, builds, declared) catch Conflict(found) {
      conflict = found.groups[0]
      return "a conflict of {conflict.size} builds"
    }

    "fitted"
  })

  TimedFit { conflict, elapsed }
}
