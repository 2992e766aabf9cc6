# Reviews

## 2027-01-07, at e137d8a
One bug, in how small a conflict is. I found no wrong size, cost, refusal or suspect, and no panic.

### Bug: a conflict has up to 129 builds, though an edition with and without a bundle shows it in four
There are 128 components, and no interaction is declared. The base is 100,000 bytes, flag n costs 1,000 + n, and a build with both 0 and 127 is 700 bytes smaller. `1-60` means the flags from 1 to 60.

| Builds given to `fit` | Four of them that conflict | Builds shown |
|-|-|-|
| 133: {}, {0}, each {n, n + 1} from {0, 1} to {126, 127}, and the four | {1-60} at 161,830, {1-60, 125-127} at 165,208, {0-99} at 204,950 and {0-99, 125-127} at 207,628 | 129, only one of which is among the four |
| 132: each flag alone, and the four | {} at 100,000, {88-127} at 144,300, {0-87} at 191,828 and {0-127} at 235,428 | 43 |

**The right answer** is those four builds, or another few. SPEC.md asks for "a small set of builds". README.md says that it's "a few builds when similar builds show the conflict". NOTES.md says that builds with few flags give way if "an edition with and without a bundle of flags" shows a conflict in fewer. Its limit of 1,000 builds isn't reached here.

**What the program did** was to show a real conflict, but in the first row it's nearly every build that I gave. Given just the four, it shows the four. It isn't a rare input: with {}, 300 random builds of three flags each and the first row's four, three draws gave 20, 60 and 71 builds.

### For the owner to decide
These are as NOTES.md or README.md describes, or aren't ruled out, but could hurt a user.
- **Usual flags can be left off, and the answer doesn't say so.** With {} at 1,000, {0} at 1,200 and {1} at 1,300, asking about {2} with usual flags {3} names {2}. The ticket says {2, 3}, but that wouldn't settle the question. This is the open question in NOTES.md.
- **One such flag takes others off with it.** With {} at 1,000 and {0, 1} at 1,500, asking about {2} with usual flags {0, 1} names {0, 1, 2}. With usual flags {0, 1, 3} it names the bare {2}, which the ticket wants to avoid, though {0, 1, 2} would still do.
- **Among thousands of builds, the limit of 1,000 hides a small conflict.** With the bug's costs, {0-61} and {40-101}, each with and without {123-127}, are shown as four among 1,000 random dense builds. Among 3,000, the conflict has 130 builds.
- **Suspects can take minutes at the largest size that README.md mentions.** With {}, each flag alone, 100,000 random builds of flags 0 to 63 and one build with all 128, where 3 and 127 interact, finding the 6,112 suspects took 118 s. With 10,000 it took 12 s. 100,000 dense builds took 16 s, and README.md says about 40 s.

### What I tried
- A separate program that adds the package, compared with exact elimination in Python, on 5,000 random inputs of up to 10 components and 40 of 40 to 128. They had overlapping and repeated interactions, usual flags, sizes up to 2^63 - 1, and fractional and negative answers. Every size, cost and named build agreed, and every conflict was real. Up to 10 components, the suspects agreed and no conflict had a build to spare. Shuffling the interactions changed no conflict or suspect.
- Conflicts and times for planned measurements: all pairs, all but two flags, editions by bundles, a history of small changes, and masks that differ only in their high bits.
- Flag numbers at and beyond each limit, README.md's three examples and the demo.
- A caller that passes and stores `size_of`, and bench/main.stet, before and after the ticket on usual flags. The answers were the same, and the times were alike in one run of each.
