# Reviews

## 2027-01-08, after headings were added (d82f87f)
One bug, which is about speed. I found no wrong answer and no panic.

### What I tried
All of it went through a caller that isn't committed.
- 10,000 random calls against a separate model with exact sums: up to 26 units on up to four levels, with headings, counts, forbidden breaks, blanks, sizes of 0, the largest counts and windows, and vectors from 5e-324 to 1.8e308. The similarities, divisions, ties, representatives, refusals and offers all agreed.
- 15,000 calls with and without added blanks, most of them with headings. No break, strength or offer changed.
- Headings at every unit, repeated a thousand times, side by side, among blanks, and at the ends of Int. The largest counts and maximum sizes too.
- Thousands of random limits on 20,000 or 30,000 units, timed with and without headings. Where a call was quick without them, they only made it slow by pushing past a `max_sections`, as README.md says.

### Bug: small counts on three levels take minutes if the finest has a minimum size
**Input.** 30,000 units of size 1, where unit `i` has the one term `"t{i / 25}"`. Ask for ten parts, each of ten chapters, each of ten sections of at least 20 units:

```stet
ten = Level { min_sections: 10, max_sections: 10 }
options = Options { levels: [ten, ten, Level { ..ten, min_size: 20 }] }
```

**The right answer** is an outline within a few seconds. Giving the two coarser levels a `min_size` of 2,000 and 200 rules out no division, and that call returns the very same outline in 0.7 s. README.md warns of finer counts with hundreds of children, or a minimum of hundreds of units, and this has ten and 20. It isn't one of the slow limits that the owner accepted either.

**The program** took 264 s, and 240 s with headings at 10,000 and 20,000. More cases, with the same kind of units:

| Levels | Units | Time | With the implied minimums written out |
|-|-|-|-|
| Exactly 4; 8 to 12; 8 to 12, of size at least 20 | 10,000 | 17 s | not tried |
| Exactly 8; 8 to 12; 8 to 12, of size at least 20 | 20,000 | 42 to 67 s | 0.7 s, and the same outline |
| Exactly 10; exactly 10; exactly 10, of size at least 50 | 100,000 | stopped after 8 minutes | 7 s |

The first two were about as slow with nine random terms in each unit. Other runs shared the machine, so the times are rough.

### For the owner to decide
These follow README.md and NOTES.md, but could hurt a user. A letter is a unit with that one term, `_` is blank, and sizes are 1.
1. **A filler that a heading cuts off makes every `min_sections` above 1 fail.** `_ a a a b b b`, which is an "um" before the first agenda item, with a heading at 1, is refused for exactly 2, exactly 3 and at least 2. The failure shows the whole input, offers no number, and mentions neither the heading nor the blank. With at most 2, it gives 0..1 and 1..7, so the filler displaces the real break without warning. NOTES.md asks about blanks at the start, but the refusal is the same between headings (`a a a _ b b b`, with 3 and 4) and after the last (`a a a b b b _`, with 6).
2. **An obstruction never says that a heading caused it.** `a a a b b b b b c c c c`, with sizes of 3 to 4 and a heading at 5, fails with "units 4..5 (size 1) are left over, and are under the minimum". The same call works without the heading.
3. **A heading can change a gap's strength, which the ticket didn't ask for.** In `a a a _ b b b`, gap 3 has 0.521749194. A heading at 4 moves that to gap 4, and gives 0..4 and 4..7, where "chosen as today" would also break at 3. It looks like the better answer, and is still an open question in NOTES.md.
4. **A minimum size can still hide a clear change of subject,** as the owner has accepted. `a a a a _ b b b b b` with a minimum of 5 stays one section, though a break at 5 would fit.
5. **Headings can make a `max_sections` costly.** 100,000 units with 1,000 headings took 0.06 s, and 2.4 s with at most 1,001 sections, where the headings leave just one division. README.md puts a count of that size at 1.2 GB.

## 2027-01-08, a second look (ea83b5e)
Three more bugs, all about speed. I found no wrong answer and no panic. The bug above is still open.

### What I tried
All of it went through a separate project that added the package with `stet add`, and isn't committed.
- README.md's first example, which prints what it says, and `stet release`, which passes.
- 1,000 inputs of 30 to 400 lines of real prose, some given twice over or inside themselves. Similarities and representatives agreed with a separate model, and all 74 offers worked. The answer was the same as negated vectors, or with shuffled terms, odd or empty terms, zero counts and counts times 2^50. Giving an outline's own coarsest breaks as headings changed nothing.
- 7,000 timed sets of limits on 10,000 or 30,000 units with sizes in words, watching memory too. They had forbidden breaks, long runs of blanks, uneven sizes, one subject throughout or slowly drifting vectors. I followed up some of the 30 that passed 12 s.
- Trees of up to ten counted levels, 100 levels without counts, a million units, and planted changes of subject among sentences of unequal length.

### Bugs
Unit `i` has the one term `"t{i / 25}"` and a size of 1, unless I say otherwise. Other runs shared the machine, so the times are rough.

#### 1. A count over a plain minimum size takes minutes, on just two levels
**Input.** 100,000 units in ten long subjects, where unit `i` has the one term `"t{i / 10_000}"`:

```stet
options = Options { levels: [Level { min_sections: 100, max_sections: 100 }, Level { min_size: 500 }] }
```

**The right answer** is an outline in about a second. Either limit alone takes less than that. Giving the coarse level a `min_size` of 500 too rules out no division, and returns the same sections in 0.8 s. README.md warns of counts on a finer level, and of minimums of thousands of units, and this has neither.

**The program** took 379 s. Writing out the implied minimums helps here as it does for the first review's bug, but these cases show that it takes neither three levels nor any size limit:

| Levels | Units | Time | With the implied minimums written out |
|-|-|-|-|
| Exactly 40; size at least 500 | 30,000, in ten subjects | 31 s | 0.1 s |
| Exactly 100; size at least 900 | 100,000 noisy ones, in short subjects | 20 s | 0.6 s |
| Exactly 10 on each of four levels, of any size | 30,000 | 52 s | 1.4 s |
| The same, which is refused | 3,000 | 21 s | 0.3 s |

#### 2. Maximums alone take minutes, if whole units can't fill the finest one
**Input.** 30,000 units of size 300, such as paragraphs measured in tokens, for a model that reads 512:

```stet
options = Options {
  levels: [
    Level { max_sections: 20 },
    Level { max_sections: 50 },
    Level { max_sections: 50, max_size: 512 },
  ],
}
```

**The right answer** is an outline in about a second. A `max_size` of 300 allows just the same divisions, and returns the same sections in 0.2 s. There's no minimum, and no section has hundreds of children, so README.md doesn't warn of it.

**The program** took 165 s. With at most 10 at the top, I stopped it after 280 s, where a `max_size` of 300 is refused in 0.2 s with an offer of 12. Uneven sizes are slow too: 100,000 noisy sentences of 5 to 25 words, with at most 20 on each of three levels and a finest `max_size` of 100, took 53 s to be refused.

#### 3. Many blanks make small counts take minutes, with no size limits
**Input.** 3,000 units, with 19 blanks then put after each, as in the frames of a mostly silent recording. Ask for exactly 10 sections on each of three levels.

**The right answer** is an outline in about a second. Without the blanks it takes 0.1 s, and by rule 9 of NOTES.md they can't change which units share a section.

**The program** took 249 s. With 9 blanks after each unit it took 27 s, and kept rule 9, and with one it took 0.3 s. Unlike in bug 1, a `min_size` of 100 and 10 on the coarser levels doesn't help: that took 231 s.

### For the owner to decide
These follow README.md and NOTES.md, but could hurt a user. A letter is a unit with that one term, `_` is blank, and sizes are 1.
1. **A long sentence beside a clean change of subject moves the break by one unit.** In `a a a a a a b b b b b b`, give the last `a` a count of 3. The sections are 0..7 and 7..12, so the first `b` goes with the `a`s. With `smoothing: 0` they're 0..6 and 6..12. Of 1,000 planted changes between subjects that share no term, in sentences of 2 to 20 terms, 183 came out one unit off. Only 6 did with no smoothing, though that made twice as many sections. test/scale.stet gives every unit the same number of terms, so it doesn't see this.
2. **A short aside gets breaks where nothing changes.** `a a a a a a b b a a a a a a` gives 0..5, 5..9 and 9..14. Both breaks part two `a`s, and the aside's representative is an `a`, so no `b` shows in the outline. `a a a a a a b b c c c c c c` gets one break, of strength 0.9, between the two `b`s.
3. **Unrelated lines at either end are never a section of their own.** `p q r s t u a a a a a a`, which is small talk before one subject, stays whole even with a threshold of 0, since a dip needs a higher gap on both sides. It takes a heading or a limit to part them.
4. **A long silence can make every `min_sections` above 1 fail, with no headings.** `a a a _ _ _ _ _ _ _ b b b` with a maximum size of 4 gives four sections. Asking for at least 2 as well is refused, with no offer and no word about blanks.
5. **README.md's times depend on the subjects' length, and it doesn't say so.** It gives 4 s for "Exactly 20; exactly 300". That took 6 s and 0.5 GB with a new subject every 25 units, but 90 s and 3.5 GB on bug 1's ten subjects.
