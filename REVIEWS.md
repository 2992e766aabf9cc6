# Reviews

## 2027-01-07, at e137d8a
One bug, in how small a conflict is. I found no wrong size, cost, refusal or suspect, and no panic.

### Bug: a conflict has up to 129 builds, though an edition with and without a bundle shows it in four
There are 128 components, and no interaction is declared. The base is 100,000 bytes, flag n costs 1,000 + n, and a build with both 0 and 127 is 700 bytes smaller. `1-60` means the flags from 1 to 60.

| Builds given to `fit` | Four of them that conflict | Builds shown |
|-|-|-|
| 133: {}, {0}, each {n, n + 1} from {0, 1} to {126, 127}, and the four | {1-60} at 161,830, {1-60, 125-127} at 165,208, {0-99} at 204,950 and {0-99, 125-127} at 207,628 | 129, only one of which is among the four |
| 132: each flag alone, and the four | {} at 100,000, {88-127} at 144,300, {0-87} at 191,828 and {0-127} at 235,428 | 43 |

**The right answer** is those four builds, or another few. SPEC.md asks for "a small set of builds". README.md says that it's "a few builds when similar builds show the conflict". NOTES.md says that builds with few flags give way if "an edition with and without a bundle of flags" shows a conflict in fewer. Its limit of 1,000 builds isn't reached here.

**What the program did** was to show a real conflict, but in the first row it's nearly every build that I gave. Given just the four, it shows the four. It isn't a rare input: with {}, 300 random builds of three flags each and the first row's four, three draws gave 20, 60 and 71 builds.

### For the owner to decide
These are as NOTES.md or README.md describes, or aren't ruled out, but could hurt a user.
- **Usual flags can be left off, and the answer doesn't say so.** With {} at 1,000, {0} at 1,200 and {1} at 1,300, asking about {2} with usual flags {3} names {2}. The ticket says {2, 3}, but that wouldn't settle the question. This is the open question in NOTES.md.
- **One such flag takes others off with it.** With {} at 1,000 and {0, 1} at 1,500, asking about {2} with usual flags {0, 1} names {0, 1, 2}. With usual flags {0, 1, 3} it names the bare {2}, which the ticket wants to avoid, though {0, 1, 2} would still do.
- **Among thousands of builds, the limit of 1,000 hides a small conflict.** With the bug's costs, {0-61} and {40-101}, each with and without {123-127}, are shown as four among 1,000 random dense builds. Among 3,000, the conflict has 130 builds.
- **Suspects can take minutes at the largest size that README.md mentions.** With {}, each flag alone, 100,000 random builds of flags 0 to 63 and one build with all 128, where 3 and 127 interact, finding the 6,112 suspects took 118 s. With 10,000 it took 12 s. 100,000 dense builds took 16 s, and README.md says about 40 s.

### What I tried
- A separate program that adds the package, compared with exact elimination in Python, on 5,000 random inputs of up to 10 components and 40 of 40 to 128. They had overlapping and repeated interactions, usual flags, sizes up to 2^63 - 1, and fractional and negative answers. Every size, cost and named build agreed, and every conflict was real. Up to 10 components, the suspects agreed and no conflict had a build to spare. Shuffling the interactions changed no conflict or suspect.
- Conflicts and times for planned measurements: all pairs, all but two flags, editions by bundles, a history of small changes, and masks that differ only in their high bits.
- Flag numbers at and beyond each limit, README.md's three examples and the demo.
- A caller that passes and stores `size_of`, and bench/main.stet, before and after the ticket on usual flags. The answers were the same, and the times were alike in one run of each.

## 2027-01-07, second review, at 8ac4eaa
One minor bug, in speed. I found no wrong size, cost, refusal or suspect, and no panic. The code hasn't changed since the review above, so its bug is still open, and is the worse of the two.

### Bug: a program that declares no interactions can take twice as long as before they were added
There are 128 components. The base is 100,000 bytes, and flag n costs 1,000 + n. The same caller was built with the package at d3868dc, just before the ticket on interactions, and as it is now. Each time is the median of five runs, taken in turn.

| Call | At d3868dc | Now |
|-|-|-|
| `fit` of all 65,536 sets of flags 0 to 15, in order of their masks | 0.59 s | 1.28 s |
| `size_of` for each of those sets, on that model | 0.54 s | 1.26 s |
| `fit` of 100,000 repeats of 32 builds: {}, and each of flags 0 to 30 alone | 0.78 s | 1.71 s |

The first two rows are from `stet release`. That whole program ran 13.8 billion instructions before and runs 24.2 billion now, by callgrind, so it isn't noise.

**The right answer** is about the earlier time. NOTES.md says that "a program that declares no interactions and gives no usual flags needs no change, and is as fast as before", and the ticket on interactions asked for that.

**What the program did** was to give the same answers in twice the time, where builds have few flags and many costs are still open. It was as slow at e1a0bfc, before usual flags. Dense builds, which are all that bench/main.stet times, are within about a tenth of what they were. It costs only some 10 microseconds for each build or question, and the times under "Speed" in README.md aren't exceeded.

### For the owner to decide
README.md names the first two gaps, but they could hurt a user.
- **Thousands of interactions take minutes and gigabytes, even with few builds.** {}, each flag alone and a build of flags 0 to 63 that's 700 bytes too small give 2,016 suspects in 0.3 s. Declaring them all, to see which sizes are safe whichever is real, made `fit_with` take 27 s. With all 128 flags in that last build and all 8,128 pairs declared, I stopped it after 400 s, at 4 GB. README.md's figures stop at 384 interactions, and don't mention memory.
- **A lone suspect can still be the wrong interaction.** Let flags 0, 1 and 2 cost 100 each and share a library of 500. With {} at 1,000, each flag alone at 1,600 and {0, 1} at 1,700, the only suspect is {0, 1}. Declaring it as shared gives {0, 1, 2} as 2,300 bytes, where the real build is 1,800. That's right for what was declared, but README.md advises measuring more only "if there are several".
- **A caller's claim about every `Model` may no longer be proved.** "The build to measure has no flag whose cost is known" is proved for any model at d3868dc, and isn't now, since it's false with an open interaction. The ticket forces that, but NOTES.md says that such a program "needs no change".

### What I tried
All of it was through a separate program that adds the package.
- Suspects above 10 components, which the first review didn't compare: 600 random inputs of 11 to 128, against elimination modulo a large prime in Python. They had sparse, dense, bundled and nearly alike builds, up to 18 interactions, and one or two hidden ones. Every list agreed, of which 242 weren't empty, and declaring a suspect drawn from each ended its conflict. All 330 conflicts were real.
- Shuffling and repeating the builds and interactions of those inputs, which changed no conflict or suspect. The 295 with no interactions got the same sizes, costs and conflicts as at d3868dc.
- The unproved reducing of fractions: two Hadamard designs, three other patterned ones and one with 100 interactions, at 127 or 128 components. Their sizes were all 0, all 2^63 - 1, a mix of those, 0 or 1, random, or rounded to pages. Every cost and some 15,000 sizes matched Python's fractions, to the letter.
- Times for suspects with all pairs measured, flags that are always on together, a late remeasurement, noisy repeats and different orders of the same builds. None took 4 s.
- No components, no builds, and interactions of all 128 flags.
- Five functions with claims, written for the package at d3868dc. Four are still proved, and the fifth is above.
