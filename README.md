# flagsize
This Stet package tells you how big a build will be without building it, for a product with up to 128 optional components. You give it builds that you've measured, and it takes each size to be a base cost plus one cost for each enabled flag. It reports a size only if your measurements determine it exactly. Otherwise it names a build to measure. If two components interact, it helps you find them and give that a cost too.

## Getting a size
Make a program, and add this folder to it.

```sh
stet new sizes tool empty
cd sizes
stet add PATH/TO/THIS/FOLDER team/flagsize
```

Put this in src/main.stet, and run it with `stet run src/main.stet`. Flags are numbered from 0.

```stet
import team/flagsize { Build, Flags, fit }

fn main() {
  model = fit(3, [
    Build { flags: Flags {}, bytes: 1000 },
    Build { flags: Flags.of([0]), bytes: 1200 },
    Build { flags: Flags.of([1]), bytes: 1030 },
  ])

  Console.print("{model.size_of(Flags.of([0, 1]))}")  // 1,230 bytes

  asked = Flags.of([0, 1, 2])
  Console.print("{model.size_of(asked)}")  // unknown until {2} is measured
  Console.print("{model.size_of(asked, usual: Flags.of([0]))}")  // unknown until {0, 2} is measured
}
```

After a refusal, measure the build that it names and fit the longer list. That build leaves out each flag whose own cost is known and that's in no interaction whose cost is open. If it can't be built, measuring the one that you asked about will do too.

If it's easier to build with some flags on, give them as `usual`. They're all put on in the build to measure, unless it would then not settle your question. In that case you get only those whose costs are all known, and the answer doesn't point that out.

## When components interact
If two components share a library, no costs fit your builds. You then get a conflict in place of any size, even one that you measured. Ask for the suspects, which are the pairs of flags that could explain it, and declare the real interaction yourself.

An interaction has two or more flags and one cost of its own. A `shared` one counts once when any of its flags is on, like a library that they all use. A `joint` one counts when all of them are on, like glue code. For a pair, either kind gives the same sizes, but different costs. Interactions may overlap, and their order and repeats don't matter.

**A suspect isn't always the cause.** If there are several, measure builds that have one pair and not another. Even a lone suspect may be part of a larger interaction. Before you trust it, measure the pair by itself, and one of its flags with each other component that could be involved. Here all three components share a library, but the first five builds only show it for two.

```stet
import team/flagsize { Build, Conflict, Flags, Interaction, find_suspects, fit, fit_with }

fn main() {
  var builds: List<Build> = [
    Build { flags: Flags {}, bytes: 1000 },
    Build { flags: Flags.of([0]), bytes: 1600 },
    Build { flags: Flags.of([1]), bytes: 1600 },
    Build { flags: Flags.of([2]), bytes: 1600 },
    Build { flags: Flags.of([0, 1]), bytes: 1700 },
  ]

  // {}, {0}, {1} and {0, 1} conflict.
  _ = fit(3, builds) catch Conflict(conflict) { Console.print("{conflict}") }
  Console.print("{find_suspects(3, builds)}")  // [{0, 1}]

  (pair, all) = (Flags.of([0, 1]), Flags.of([0, 1, 2]))
  guess = fit_with(3, builds, [Interaction.shared(pair)])
  Console.print("{guess.size_of(all)}")  // 2,300 bytes, but that build is really 1,800

  // Measure {0, 2} before trusting that. Now {}, {0}, {2} and {0, 2} conflict.
  builds.push(Build { flags: Flags.of([0, 2]), bytes: 1700 })
  _ = fit_with(3, builds, [Interaction.shared(pair)]) catch Conflict(conflict) {
    Console.print("{conflict}")
  }

  // So declare one library for all three, in the pair's place.
  model = fit_with(3, builds, [Interaction.shared(all)])
  Console.print("{model.size_of(all)}")  // 1,800 bytes
}
```

## Calls
| Call | What it gives | How it fails |
|-|-|-|
| `Flags.of([0, 5])` | A set of flags. For a `U128` mask, write `Flags { mask }`. | `UnknownFlag` |
| `fit(component_count, builds)` | A `Model`. | `UnknownFlag`, `Conflict` |
| `fit_with(component_count, builds, interactions)` | The same, with a cost for each interaction. | Those, and `TooFewFlags` |
| `find_suspects(component_count, builds, interactions = [])` | Each pair that would end the conflict as one more joint interaction, by lower flag and then by higher. There may be none. | `UnknownFlag`, `TooFewFlags` |
| `model.size_of(flags, usual = Flags {})` | `:size(bytes)`, `:measure(flags)` or `:impossible(fraction)`. | `UnknownFlag` |
| `model.cost_of(flag)` | What a flag adds apart from any interaction, as an exact `Fraction`, or none if that's open. | `UnknownFlag` |
| `model.cost_of_interaction(interaction)` | The same for an interaction. | `NotDeclared` |

Any cost may be negative or a fraction of a byte. If that forces a size that's negative, fractional or too large for an Int, you get it exactly, as `:impossible`. A measured size is from 0 to 2^63 - 1 bytes, and a component count from 0 to 128. Check a number from outside with `ByteCount.of` or `ComponentCount.of`.

## How small a conflict is
A `Conflict` has `groups` of builds. The first row that applies says what you're shown. An edition is any set of flags, and a bundle is more flags that are turned on together.

| If your builds have | You're shown |
|-|-|
| Flag sets with two sizes | For each, its first measurement and the first that differs. Other conflicts wait until those are mended. |
| Two editions that disagree on what one flag adds | Four builds. |
| Two editions that disagree on what a bundle adds, among up to 5,000 different flag sets | Four builds. |
| Any other conflict | One group, of at most components plus interactions plus two builds. |

The flag or bundle has to switch the same interactions in both editions. Beyond 5,000 sets, a bundle is only sure to be found among the 5,000 with the fewest flags. The last kind is often a few builds if similar builds show it, but it can have 130 or more where four would do.

## Speed
These times are for 128 components, and can vary by 40% from run to run. A dense build has about half of the flags on. To time a program in bench/, run `stet build bench/main.stet -o tmp/bench && tmp/bench` with its name.

| Builds | Fitting | Explaining a conflict | Finding suspects | In bench/ |
|-|-|-|-|-|
| 129 dense | 0.1 s | 1 s | | main.stet |
| 100,000 dense | 0.4 s | 1 s | 40 s | main.stet, but for suspects |
| 100,000 repeats of 32 dense | 8 s | | | main.stet |
| All 65,536 sets of 16 flags | 0.2 s | | | main.stet |
| 5,000 that mostly contain each other | | 1 s, or 2 s with 16 interactions | | bundles.stet |
| 1,000 dense, with 16 interactions | 0.2 s | 1 s | 1.5 to 3 s | interactions.stet |
| The same with 128 interactions | 1 s | 6 s | 6 s | |
| The same with 384 interactions | 12 s | 2 minutes | 1.5 minutes | |
| 100,000 that leave 6,112 suspects | | | 2 to 3 minutes | suspects.stet |

- A question takes some microseconds. While many costs are open, each question or dense build can take 0.1 ms, and usual flags can add as much to a refusal.
- There's no limit on interactions, but hundreds are slow, and thousands can take gigabytes.
- Each pair that still fits is tested against every different build, so suspects take time in step with both. The last row's builds nearly all use only flags 0 to 63, and so rule out no pair that has a higher one.

## What's proved
These hold for `fit` and `fit_with`, and the claims are in flagsize.stet and proved.stet.
- **Sizes and costs.** One that's reported is the same under all costs that fit your builds, and one is left open only if those disagree on it. A set that you measured gets its measured size.
- **Refusals.** The build that's named has just the flags described above, and its size is open. Once you add its measurement, your question is no longer refused, unless the builds then conflict. Valid usual flags never change a size, or whether you're refused.
- **Conflicts.** One is reported exactly when the input is valid and no costs fit. Each group is made of your builds. No costs fit it, and some do if any one build is left out. The table of conflicts holds. Unless a set has two sizes or a flag has two costs, the group's fullest build has as few flags as any conflict allows, or the group is smaller than one of which that's true.
- **Interactions.** Declaring more never causes a conflict, and a size stays the same or becomes a refusal. The suspects are exactly the pairs that would end a conflict, in order.
- **Rejections.** A call is rejected exactly for a flag outside the component count, an interaction with fewer than two flags, or the cost of one that wasn't declared. Fitting, `find_suspects` and `size_of` name the first mistake, in the order that NOTES.md gives. `Flags.of` doesn't know the count, so it rejects only a number outside 0 to 127.
- **Ending.** Fitting and `find_suspects` always end and never panic. So do a model's three calls, but for one check that runs on every answer: that the divisor by which a fraction is reduced really divides it. Stet's big integers find that divisor, and are only tested there. A wrong one could cause a panic, but never a wrong value.

No proof covers time, or running out of memory, or of stack in the big integers' recursion.

## What's only tested
The tests compare the package with plain rank tests, for answers with up to six components and for conflicts and suspects with up to twelve. With 128, they use hidden costs and planted conflicts. Only tests show:
- That fractions are in lowest terms, that flag n is bit n of a mask, which bad number `Flags.of` names, and the wording of messages.
- That `Flags.count` is the number of flags in a set, which the proofs about fewer flags and too few rely on.
- That similar builds often give a small conflict, that a bundle is found beyond 5,000 sets, and that a flag with two costs is shown in builds with few flags.
- The order of a conflict's groups, that reordering builds doesn't change which four are shown, and that reordering interactions changes no cost, refusal or conflict.
- That the jobs in bench/interactions.stet and bench/bundles.stet each take under 10 s, and that builds with few flags stay quick while many costs are open.

## Working on the package
`stet prove --thorough` and `stet test --thorough --scripts` check it, and slow/suspects.sh runs the one job that's too slow for them. NOTES.md has the rules to keep. flagsize.stet is the interface, src/linear.stet is the solver, and src/explain.stet chooses which conflict to show. demo/main.stet is a longer example.
