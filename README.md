# flagsize
Tells you how big a build will be without building it, for a product with up to 128 optional components. You give it builds that you've measured, and it takes each size to be a base cost plus one cost for each enabled flag. It reports a size only if your measurements determine it exactly. Otherwise it names a build to measure.

Add it with `stet add PATH/TO/THIS/FOLDER team/flagsize`. Flags are numbered from 0.

```stet
import team/flagsize { Build, Flags, fit }

fn main() {
  model = fit(3, [
    Build { flags: Flags {}, bytes: 1000 },
    Build { flags: Flags.of([0]), bytes: 1200 },
    Build { flags: Flags.of([1]), bytes: 1030 },
  ])

  Console.print("{model.size_of(Flags.of([0, 1]))}")  // 1,230 bytes
  Console.print("{model.size_of(Flags.of([0, 2]))}")  // unknown until {2} is measured
}
```

demo/main.stet goes on to settle a refusal and handle a conflict. `stet build demo/main.stet -o tmp/demo && tmp/demo` runs it.

| Call | What it gives |
|-|-|
| `Flags.of([0, 5])` | A set of flags. If you have a `U128` mask, write `Flags { mask }`. |
| `fit(component_count, builds)` | A `Model`, or it fails with a `Conflict`. To add a measurement, fit the longer list. |
| `model.size_of(flags)` | `:size(bytes)`, or `:measure(flags)` with a build that would settle it. It's `:impossible(fraction)` if the measurements force a size that's negative, fractional or too large for an Int. |
| `model.cost_of(flag)` | The bytes that one flag adds, as an exact `Fraction`, or none if that's still open. |

Each of them fails with `UnknownFlag` for a flag that's out of range. A `Conflict` has `groups` of builds, and no costs fit any one group. It has a pair for each flag set that was measured with different sizes, or else one group in which every build is needed for the conflict.

With 128 components, fitting 129 dense builds takes about 0.1 s, and 100,000 take 0.4 s. Explaining a conflict among those takes about a second, and a question takes some microseconds. While many costs are still open, each build or question can take up to 0.1 ms, so 100,000 repeats of 32 builds take about 8 s. bench/main.stet times these.

## What's proved
A cost assignment here may use any fractions, positive or negative. The claims are in flagsize.stet and proved.stet.
- `fit` always ends and never panics. It reports a conflict exactly when its flags are in range and no cost assignment fits.
- A reported size, or a flag's reported cost, is the one given by every cost assignment that fits all the measurements.
- A size is refused only if two such assignments disagree on it. They also leave the named build open, and once that's measured, a model that fits no longer refuses the question. The named build has just those flags of the question whose own costs are open.
- A flag set that was measured gets its measured size from any model that's fitted.
- Each group of a conflict is made of builds that you gave, at most the component count plus two. No costs fit the group, and some do if any one of its builds is left out.
- If any flag sets were measured with different sizes, the conflict is one pair for each: its first measurement, and the first that differs. Otherwise there's one group. If a flag has two costs, it's four builds that show one. If none has, the group is a conflict among builds with as few flags as possible, or has fewer builds than such a conflict.
- A flag outside the component count is rejected, and no other flag is. `fit` and `size_of` name the lowest, in the first build that has any or in the question. `Flags.of` doesn't know the count, so it rejects only a number outside 0 to 127.

## Where the proofs stop
- `size_of` and `cost_of` always end, and are proved not to panic but for one check, which runs on every answer: that the greatest common divisor by which it's reduced really divides it. That comes from Stet's big integers, where it's only tested. A wrong one could cause a panic, but never a wrong value.
- No proof covers running out of memory, or of stack in the big integers' recursion, or says how long a call takes.

## What's only tested
- That fractions are in lowest terms, that flag n is bit n of a mask, and the wording of messages.
- That `Flags.count` is the number of flags in a set. The proof about builds with fewer flags uses that count.
- That a conflict is small when builds that are nearly alike show it, such as an edition with and without a bundle of flags. The proved limit alone allows 130 builds.
- That if there are several ways to show a flag with two costs, builds with few flags are preferred.

The tests compare the package with plain rank tests, for answers with up to six components and for conflicts with up to twelve. With 128, they use hidden costs and planted conflicts.
