// Times the package on 128 components.
import flagsize { Build, Flags, Model, fit }
import random
import ./timing { report, report_fit }
import /tests/samples { Sample, all_sets_of_16_flags, dense_sets, repeats_of_32_sets }

fn report_questions(label: Str, model: Model, builds: [Build]) {
  _ = report(label, () => {
    "{builds.count(build => model.size_of(build.flags) is :size(_))} answered"
  })
}

fn main() {
  var rng = random.new(1)
  sample = Sample { base: 5_000_000, costs: List.filled_by(128, _ => rng.below(1_000_000)) }
  var builds = sample.measure_all(dense_sets(edit rng, 100_000))
  for count in [129, builds.size] { _ = report_fit("{count} builds", builds[..count]) }

  // Builds take longer to check while many costs are still open.
  repeats = List.filled_by(builds.size, at => builds[at % 32])
  _ = report_fit("{repeats.size} repeats of 32 builds", repeats)

  for count in [64, 129] {
    model = fit(128, builds[..count])
    report_questions("10000 questions of {count} builds", model, builds[..10_000])
  }

  // These have few flags each, and leave most costs open.
  subsets = Sample {}.measure_all(all_sets_of_16_flags())
  _ = report_fit("all sets of 16 flags", subsets)
  report_questions("a question about each of those", fit(128, subsets), subsets)
  singles = Sample {}.measure_all(repeats_of_32_sets())
  _ = report_fit("{singles.size} repeats of the base and 31 flags alone", singles)

  // Usual flags take longest when their costs are open but their total is known.
  usual = builds[0].flags
  partial = fit(128, builds[..64] + [sample.measure(Flags {})])
  _ = report("1000 refusals with usual flags", () => {
    kept = builds[1..1001].count(build => {
      asked = Flags { mask: build.flags.mask.bit_or(usual.mask).bit_xor(usual.mask) }
      partial.size_of(asked, usual) == :measure(asked.union(usual))
    })

    "{kept} kept them all"
  })

  builds[0].bytes += 1
  for count in [130, builds.size] {
    _ = report_fit("{count} builds, one of them wrong", builds[..count])
  }
}
