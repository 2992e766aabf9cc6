# Notes

## Open questions about the spec
None.

## Rules that must always hold
1. A size or a cost that I'm given is the one under every cost assignment that fits all my measurements. A cost assignment has a base, a cost for each flag and one for each interaction that I declared.
2. I'm refused only when my measurements leave the size open. The build that I'm told to measure is open too, measuring it settles my question, and it has no flag that I neither asked about nor gave as usual.
3. My usual flags never change a size that I'm given, or whether I'm refused.
4. If I ask about a flag set that I measured, I get the size that I measured.
5. If I measured a flag set twice with different sizes, I'm told about that conflict, whatever I declared.
6. Measurements that no costs explain, with my interactions counted, are never averaged or dropped, and I'm never told of a conflict when there is none. I'm shown a small set of my builds that really do conflict, with none to spare. With up to 5,000 different flag sets, none measured with two sizes, it's four builds if two editions disagree on what the same bundle adds, and it switches the same interactions in both.
7. A flag outside the component count that I declared is rejected, in a measurement, an interaction or a question.
8. Declaring one more interaction never causes a conflict, and never changes a size that I was given into another size. At most it becomes a refusal.
9. A pair of flags is a suspect exactly when my builds conflict, and declaring it as a joint interaction would end that.

## Other rules
- **The build to measure.** A flag that I asked about stays in it while it's in any interaction whose cost is open, even one that doesn't count in that build. So it may be the very set that I asked about, or the empty one. If my usual flags can't all be put on, those that are needn't be as many as could be.
- **Which conflict is shown.** The order of my builds doesn't change it, unless a flag set has several sizes. Then the pairs are in the order in which the sets first differed. Otherwise a single flag with two costs comes ahead of any other conflict of four. Builds with few flags are preferred: no conflict of the same kind is made of builds that all have fewer flags than the fullest that's shown. That gives way if builds that are nearly alike show a conflict in fewer builds, and to find those, each build is compared with the 1,000 before it in order of flag count. If the conflict still has more than four builds, it gives way to two editions that disagree on a bundle, which needn't be the ones with the fewest flags.
- **Which mistake is named.** Fitting and finding suspects reject the same things, ahead of any conflict. Interactions are checked first, in the order given: for the lowest unknown flag, and then for having fewer than two flags. Then the lowest unknown flag is named in the first build that has any. A question names the lowest unknown flag that I asked about, or else the lowest usual one, even if the size is known. `Flags.of` names the first number in its list that's outside 0 to 127, and gives the count as 128. Asking for the cost of an interaction that I didn't declare is rejected as undeclared, even if it also has an unknown flag or too few.
