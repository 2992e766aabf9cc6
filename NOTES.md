# Notes

## Open questions about the spec
- **May a cost be negative, or a fraction of a byte?** The spec doesn't restrict costs, so both are allowed: a flag can shrink a build, and builds that only fractional costs explain aren't a conflict. The measurements can then force a size that no build could have, such as 100.5 or -20 bytes. That's reported exactly, as an answer of its own kind, and is never rounded.
- **Should some sizes still be reported while measurements conflict?** None are, not even measured ones. No cost assignment fits, and picking the builds to believe would be a guess.
- **How small does a conflict have to be?** The spec says "small", and finding the smallest is a hard search. It's a few builds when similar builds show it, but can be large where four would do. Each flag alone, two editions of 60 flags and their union give 63 builds. Among 10,000 dense builds, similar ones are too far apart to be compared, which gives 130. Comparing every pair would always find a conflict of four, but its time grows with the square of the number of builds.

## Rules that must always hold
1. A size that I'm given is the size under every cost assignment that fits all my measurements.
2. I'm refused only when my measurements leave the size open. The flag set that I'm told to measure is open too, and measuring it settles my question.
3. If I ask about a flag set that I measured, I get the size that I measured.
4. If I measured a flag set twice with different sizes, I'm told about that conflict.
5. Measurements that no additive model explains are never averaged or dropped. I'm shown a small set of my builds that really do conflict, and I'm never told of a conflict when there is none.
6. A flag outside the component count that I declared is rejected, in a measurement or in a question.

## Other rules
- The flag set to measure is the one that was asked about, less the flags whose own costs are known. So it may be the very set that was asked about, or the empty one. If it can't be built, measuring the set that was asked about settles the question too.
- A conflict has four builds if two pairs of builds differ by just the same flag and disagree on its cost. Otherwise it has at most the component count plus two. Either way it has no build to spare.
- Builds with few flags are preferred: no conflict of the same kind is made of builds that all have fewer flags than the fullest that's shown. That gives way if builds that are nearly alike, such as an edition with and without a bundle of flags, show a conflict in fewer builds. To find those, each build is compared with the 1,000 before it in order of flag count.
- For a flag set that has several sizes, the pair is its first measurement and the first that differs. Other conflicts aren't reported until no such set is left.
- An unknown flag is reported ahead of any conflict. It's the lowest one in the first build that has any. `Flags.of` names the first number in its list that's outside 0 to 127, and gives the count as 128.
- A measured size is from 0 to 2^63 - 1 bytes, and a component count from 0 to 128. Their types enforce that, so a caller checks a number from outside with `ByteCount.of` or `ComponentCount.of`.
