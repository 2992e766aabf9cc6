# Notes

## Open questions about the spec
- **May a cost be negative, or a fraction of a byte?** The spec doesn't restrict costs, so both are allowed: a flag can shrink a build, and builds that only fractional costs explain aren't a conflict. The measurements can then force a size that no build could have, such as 100.5 or -20 bytes. That's reported exactly, as an answer of its own kind, and is never rounded.
- **Should some sizes still be reported while measurements conflict?** None are, not even measured ones. No cost assignment fits, and picking the builds to believe would be a guess.

## Rules that must always hold
1. A size that I'm given is the size under every cost assignment that fits all my measurements.
2. I'm refused only when my measurements leave the size open. The flag set that I'm told to measure is open too, and measuring it settles my question.
3. If I ask about a flag set that I measured, I get the size that I measured.
4. If I measured a flag set twice with different sizes, I'm told about that conflict.
5. Measurements that no additive model explains are never averaged or dropped. I'm shown a small set of my builds that really do conflict, and I'm never told of a conflict when there is none.
6. A flag outside the component count that I declared is rejected, in a measurement or in a question.
