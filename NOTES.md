# Notes

## Open questions about the spec
None.

## Rules that must always hold
1. A size or a cost that I'm given is the one under every cost assignment that fits all my measurements. A cost assignment has a base, a cost for each flag and one for each interaction that I declared.
2. I'm refused only when my measurements leave the size open. The flag set that I'm told to measure is open too, and measuring it settles my question.
3. If I ask about a flag set that I measured, I get the size that I measured.
4. If I measured a flag set twice with different sizes, I'm told about that conflict, whatever I declared.
5. Measurements that no costs explain, with my interactions counted, are never averaged or dropped. I'm shown a small set of my builds that really do conflict, with none to spare, and I'm never told of a conflict when there is none.
6. A flag outside the component count that I declared is rejected, in a measurement, an interaction or a question.
7. Declaring one more interaction never causes a conflict, and never changes a size that I was given into another size. At most it becomes a refusal.
8. A pair of flags is a suspect exactly when my builds conflict, and declaring it as a joint interaction would end that.
9. My usual flags never change a size that I'm given, or whether I'm refused.
10. The build to measure has no flag that I neither asked about nor gave as usual.
11. With up to 5,000 different flag sets, none measured with two sizes, if two editions disagree on what the same bundle adds, and it switches the same interactions in both, I'm shown four builds.

## Other rules
- Any cost may be negative or a fraction of a byte, so builds that only such costs explain aren't a conflict. A size that no build could have, such as 100.5 or -20 bytes, is reported exactly, as an answer of its own kind.
- No size is given while builds conflict, not even a measured one.
- The same kind of interaction with the same flags, declared twice, is one interaction. Their order changes no size, cost or conflict.
- A flag's cost is its own part, apart from any interaction.
- With no usual flags, the flag set to measure is the one that was asked about, less the flags whose own costs are known. But a flag stays if it's in an interaction whose cost is open, even one that doesn't count in that set. So it may be the very set that was asked about, or the empty one. If it can't be built, measuring the set that was asked about settles the question too.
- My usual flags are put on in that set, all of them, whenever measuring it would still settle my question. If it wouldn't, the only ones put on are those whose own costs are known and that are in no interaction whose cost is open. That needn't be as many as could be.
- A usual flag outside the component count is rejected even if the size is known, naming the lowest. The flags that I asked about are checked first.
- Rule 11 has no limit on flag sets if the bundle is one flag, and such a conflict is shown ahead of any other of four.
- Builds with few flags are preferred: no conflict of the same kind is made of builds that all have fewer flags than the fullest that's shown. That gives way if builds that are nearly alike, such as an edition with and without a bundle of flags, show a conflict in fewer builds. To find those, each build is compared with the 1,000 before it in order of flag count. If the conflict still has more than four builds, it gives way to two editions that disagree on a bundle, and those needn't be the ones with the fewest flags.
- The order of my builds doesn't change the conflict, unless a flag set has several sizes.
- For a flag set that has several sizes, the pair is its first measurement and the first that differs. Other conflicts aren't reported until no such set is left.
- Suspects are ordered by their lower flag, and then by their higher. Nothing is declared for me.
- Fitting and finding suspects reject the same things, ahead of any conflict. Interactions are checked first, in the order given: for the lowest unknown flag, and then for having fewer than two flags. Then the lowest unknown flag is named in the first build that has any. `Flags.of` names the first number in its list that's outside 0 to 127, and gives the count as 128.
- Asking for the cost of an interaction that I didn't declare is rejected as undeclared, even if it also has an unknown flag or too few.
- A measured size is from 0 to 2^63 - 1 bytes, and a component count from 0 to 128. Their types enforce that, so a caller checks a number from outside with `ByteCount.of` or `ComponentCount.of`.
- A program that declares no interactions and gives no usual flags needs no change, and is as fast as before. So `fit` has no failure about them.
