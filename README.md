# flagsize
Tells you how big a build will be without building it, for a product with up to 128 optional components. You give it builds that you've measured, and it takes each size to be a base cost plus one cost for each enabled flag. It reports a size only if your measurements determine it exactly. Otherwise it names a build to measure. If two components interact, it helps you find them and give that a cost too.

Add it with `stet add PATH/TO/THIS/FOLDER team/flagsize`. Flags are numbered from 0.

```stet
import team/flagsize { Build, Flags, fit }

fn main() {
  model = fit(3, [
    Build { flags: Flags {}, bytes: 1000 },
    Build { flags: Flags.of([0]), bytes: 1200 },
    Build { flags: Flags.of([1]), bytes: 1030 },
  ])

  Console.print("{model.size_of(Flags.of([0, 1]))}")  // 1,230 bytes
  Console.print("{model.size_of(Flags.of([0, 2]))}")  // unknown until {2} is measured
}
```

## Keeping your usual flags on
A refusal leaves out the flags whose costs are known. If it's easier to build with some flags on, give them with the question.

```stet
import team/flagsize { Build, Flags, fit }

fn main() {
  model = fit(4, [
    Build { flags: Flags {}, bytes: 1000 },
    Build { flags: Flags.of([0]), bytes: 1200 },
    Build { flags: Flags.of([1]), bytes: 1300 },
  ])

  (asked, usual) = (Flags.of([0, 1, 2]), Flags.of([0]))
  Console.print("{model.size_of(asked)}")  // unknown until {2} is measured
  Console.print("{model.size_of(asked, usual)}")  // unknown until {0, 2} is measured
  Console.print("{model.size_of(Flags.of([1]), usual)}")  // 1,300 bytes, which is just {1}

  // Flag 3's cost is open too, so measuring {0, 2, 3} wouldn't settle the question.
  Console.print("{model.size_of(asked, Flags.of([0, 3]))}")  // unknown until {0, 2} is measured
}
```

Usual flags never change a size, or whether you're refused. They're all put on in the build to measure, unless it would then not settle your question. In that case, the only ones put on are those whose own costs are known and that are in no interaction whose cost is open.

## When components interact
If two components share a library, no costs fit your builds, and you get a conflict in place of any size. Ask for the suspects, and declare the one that's real.

```stet
import team/flagsize { Build, Conflict, Flags, Interaction, find_suspects, fit, fit_with }

fn main() {
  builds = [
    Build { flags: Flags {}, bytes: 1000 },
    Build { flags: Flags.of([0]), bytes: 1200 },
    Build { flags: Flags.of([1]), bytes: 1300 },
    Build { flags: Flags.of([2]), bytes: 1030 },
    Build { flags: Flags.of([0, 1]), bytes: 1350 },
  ]

  // {}, {0}, {1} and {0, 1} conflict.
  _ = fit(3, builds) catch Conflict(conflict) { Console.print("{conflict}") }
  Console.print("{find_suspects(3, builds)}")  // [{0, 1}]

  library = Interaction.shared(Flags.of([0, 1]))
  model = fit_with(3, builds, [library])
  if model.cost_of_interaction(library) is some(cost) { Console.print("{cost}") }  // 150
  Console.print("{model.size_of(Flags.of([0, 1, 2]))}")  // 1,380 bytes
}
```

An interaction has two or more flags and one cost of its own. A `shared` one counts once when any of its flags is on, like a library that they all use. A `joint` one counts when all of them are on, like glue code. For a pair, either kind gives the same sizes, but different costs. Interactions may overlap, and their order and repeats don't matter.

A suspect would explain the builds that you have, which doesn't show that it's the cause. If there are several, measure builds that have one pair and not another.

Even a lone suspect may be part of a larger interaction. Before you trust it, measure the pair by itself, and one of its flags with each other component that could be involved. Here all three components share a library, but the first five builds only show it for two.

```stet
import team/flagsize { Build, Conflict, Flags, Interaction, find_suspects, fit_with }

fn main() {
  var builds: List<Build> = [
    Build { flags: Flags {}, bytes: 1000 },
    Build { flags: Flags.of([0]), bytes: 1600 },
    Build { flags: Flags.of([1]), bytes: 1600 },
    Build { flags: Flags.of([2]), bytes: 1600 },
    Build { flags: Flags.of([0, 1]), bytes: 1700 },
  ]

  (pair, all) = (Flags.of([0, 1]), Flags.of([0, 1, 2]))
  Console.print("{find_suspects(3, builds)}")  // [{0, 1}]
  guess = fit_with(3, builds, [Interaction.shared(pair)])
  Console.print("{guess.size_of(all)}")  // 2,300 bytes, but that build is really 1,800

  // Measure {0, 2} before trusting that. Now {}, {0}, {2} and {0, 2} conflict.
  builds.push(Build { flags: Flags.of([0, 2]), bytes: 1700 })
  _ = fit_with(3, builds, [Interaction.shared(pair)]) catch Conflict(conflict) {
    Console.print("{conflict}")
  }

  // So declare one library for all three, in the pair's place.
  library = Interaction.shared(all)
  model = fit_with(3, builds, [library])
  if model.cost_of_interaction(library) is some(cost) { Console.print("{cost}") }  // 500
  Console.print("{model.size_of(all)}")  // 1,800 bytes
}
```

demo/main.stet settles a refusal, and then goes from a conflict to a size. `stet build demo/main.stet -o tmp/demo && tmp/demo` runs it.

## Calls
| Call | What it gives |
|-|-|
| `Flags.of([0, 5])` | A set of flags. If you have a `U128` mask, write `Flags { mask }`. |
| `fit(component_count, builds)` | A `Model`, or it fails with a `Conflict`. To add a measurement, fit the longer list. |
| `fit_with(component_count, builds, interactions)` | The same, with a cost for each interaction. |
| `find_suspects(component_count, builds, interactions = [])` | Each pair of flags that would make all the builds fit as one more joint interaction, by lower flag and then by higher. There are none if the builds fit already, or if no single pair would do. |
| `model.size_of(flags, usual = Flags {})` | `:size(bytes)`, or `:measure(flags)` with a build that would settle it. It's `:impossible(fraction)` if the measurements force a size that's negative, fractional or too large for an Int. |
| `model.cost_of(flag)` | The bytes that one flag adds, apart from any interaction, as an exact `Fraction`, or none if that's still open. |
| `model.cost_of_interaction(interaction)` | The same for an interaction. It fails with `NotDeclared` for any that the model wasn't fitted with. |

All but the last fail with `UnknownFlag` for a flag that's out of range, even a usual one. `fit_with` and `find_suspects` fail with `TooFewFlags` for an interaction that has fewer than two.

A `Conflict` has `groups` of builds, and no costs fit any one group. It has a pair for each flag set that was measured with different sizes, or else one group in which every build is needed for the conflict. That group needn't be the smallest possible. It has four builds if two editions, each measured with and without the same bundle of flags, disagree on what the bundle adds. The bundle has to switch the same interactions in both, but it can be any size, and the editions needn't be alike. That holds for up to 5,000 different flag sets, however often each was measured. Beyond that, a bundle of several flags is only sure to be found among the 5,000 sets with the fewest flags. Any other conflict is often a few builds when similar builds show it, but can have as many as components plus interactions plus two, even where four would do.

## Speed
With 128 components, fitting 129 dense builds takes about 0.1 s, and 100,000 take 0.4 s. Explaining a conflict among those takes about a second, and a question takes some microseconds. While many costs are still open, each build or question can take up to 0.1 ms, so 100,000 repeats of 32 dense builds take about 8 s. Builds with few flags are much quicker: all 65,536 sets of 16 flags take about 0.2 s to fit, and as long again to ask about. Usual flags whose costs are open can add about 0.1 ms to a refusal. bench/main.stet times these.

Looking for a bundle with two costs takes longest when most of 5,000 sets have all of the flags of many others. Explaining a conflict then still takes about a second, or under two with 16 interactions. bench/bundles.stet times that.

With 16 interactions and 1,000 dense builds, fitting takes about 0.2 s, explaining a conflict 1 s and finding suspects 1.5 s, or 3 s if thousands of pairs fit every build. bench/interactions.stet times these. There's no limit on interactions, but hundreds are slow. With 128, those three jobs take about 1, 6 and 6 s, and with 384 they take 12 s, 2 minutes and 1.5 minutes.

Suspects among 100,000 dense builds take about 40 s, since the first few hundred builds rule out nearly every pair. It takes much longer if thousands of pairs still fit, because each of those is tested against every different build. For example, 100,000 builds that only use flags 0 to 63 rule out no pair that has a higher flag. With the base, each flag alone and one build of all 128, they leave 6,112 suspects, which took 126 s on one run and 153 s on another. That grows in step with the number of builds and of pairs that are left. slow/suspects.sh times it.

## What's proved
A cost assignment here has a base, a cost for each flag and one for each different interaction, which may be any fractions, positive or negative. What's said of fitting holds for both `fit` and `fit_with`. The claims are in flagsize.stet and proved.stet.
- Fitting always ends and never panics. It reports a conflict exactly when its input is valid and no cost assignment fits.
- A reported size, or the reported cost of a flag or an interaction, is the one given by every cost assignment that fits all the measurements. A cost is open, or a size is refused, only if two of them disagree on it.
- The build that a refusal names has a size that's still open, whatever usual flags you give. Once you add its measurement, your question is no longer refused, unless the builds then conflict.
- With no usual flags, that build has just those flags of your question whose own costs are open, or that are in an interaction whose cost is open.
- Your usual flags are all added to that build, if it would then still settle the question. Otherwise it gains just those whose own costs are known and that are in no interaction whose cost is open. It never has a flag that you neither asked about nor gave as usual.
- Valid usual flags never change a size, or whether you're refused.
- A flag set that was measured gets its measured size from any model that's fitted.
- Declaring more interactions never causes a conflict. A size that was given stays the same, or becomes a refusal.
- `find_suspects` always ends and never panics. It lists a pair exactly when the builds conflict and declaring that pair as joint would end it. It lists nothing else, and the pairs are in order.
- Each group of a conflict is made of builds that you gave, at most components plus interactions plus two. No costs fit the group, and some do if any one of its builds is left out.
- If any flag sets were measured with different sizes, the conflict is one pair for each: its first measurement, and the first that differs. Otherwise there's one group.
- That group has four builds if two pairs of builds differ by just the same flag and disagree on what it adds. The flag has to switch the same interactions in both pairs. With no such pairs, either the group's fullest build has as few flags as any conflict allows, or the group has fewer builds than one that does. Neither means that the group is small.
- With up to 5,000 different flag sets, none measured with two sizes, the group has four builds if two editions disagree on what the same bundle adds, and it switches the same interactions in both.
- A flag outside the component count is rejected, and no other flag is. So is an interaction with fewer than two flags. Fitting and `find_suspects` report the first interaction that's invalid, or else the first build. They and `size_of` name its lowest unknown flag, if it has one. `size_of` checks the flags that were asked about, and then the usual ones. `Flags.of` doesn't know the count, so it rejects only a number outside 0 to 127.
- Asking for an interaction's cost is rejected exactly when it wasn't declared.

## Where the proofs stop
- `size_of`, `cost_of` and `cost_of_interaction` always end, and are proved not to panic but for one check, which runs on every answer: that the greatest common divisor by which it's reduced really divides it. That comes from Stet's big integers, where it's only tested. A wrong one could cause a panic, but never a wrong value.
- No proof covers running out of memory, or of stack in the big integers' recursion, or says how long a call takes.

## What's only tested
- That fractions are in lowest terms, that flag n is bit n of a mask, and the wording of messages.
- That `Flags.count` is the number of flags in a set. The proofs about builds with fewer flags, and interactions with too few, use that count.
- That other conflicts are small when builds that are nearly alike show them, such as an edition with and without a bundle whose flags were each measured alone. This doesn't always hold. The proved limit is 130 builds, and one more for each interaction.
- That if there are several ways to show a flag with two costs, builds with few flags are preferred.
- That reordering interactions changes no cost, no refusal and no group of a conflict, and that reordering builds doesn't change which four are shown.
- That fitting and finding suspects each take under 10 s with 128 components, 16 interactions and 1,000 dense builds (test/speed.sh), and that explaining a conflict among 5,000 sets that differ by millions of bundles does too (test/bundles.sh).
- That builds with few flags stay quick while many costs are open (test/sparse.sh).
- That beyond 5,000 flag sets, a bundle with two costs is still found among those with the fewest flags.

The tests compare the package with plain rank tests, for answers with up to six components and for conflicts and suspects with up to twelve. Up to six, they declare interactions and give usual flags too. With 128, they use hidden costs and planted conflicts.
