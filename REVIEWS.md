# Reviews

## 2027-01-08, after headings were added (d82f87f)
One bug, which is about speed. I found no wrong answer and no panic.

### What I tried
All of it went through a caller that isn't committed.
- 10,000 random calls against a separate model with exact sums: up to 26 units on up to four levels, with headings, counts, forbidden breaks, blanks, sizes of 0, the largest counts and windows, and vectors from 5e-324 to 1.8e308. The similarities, divisions, ties, representatives, refusals and offers all agreed.
- 15,000 calls with and without added blanks, most of them with headings. No break, strength or offer changed.
- Headings at every unit, repeated a thousand times, side by side, among blanks, and at the ends of Int. The largest counts and maximum sizes too.
- Thousands of random limits on 20,000 or 30,000 units, timed with and without headings. Where a call was quick without them, they only made it slow by pushing past a `max_sections`, as README.md says.

### Bug: small counts on three levels take minutes if the finest has a minimum size
**Input.** 30,000 units of size 1, where unit `i` has the one term `"t{i / 25}"`. Ask for ten parts, each of ten chapters, each of ten sections of at least 20 units:

```stet
ten = Level { min_sections: 10, max_sections: 10 }
options = Options { levels: [ten, ten, Level { ..ten, min_size: 20 }] }
```

**The right answer** is an outline within a few seconds. Giving the two coarser levels a `min_size` of 2,000 and 200 rules out no division, and that call returns the very same outline in 0.7 s. README.md warns of finer counts with hundreds of children, or a minimum of hundreds of units, and this has ten and 20. It isn't one of the slow limits that the owner accepted either.

**The program** took 264 s, and 240 s with headings at 10,000 and 20,000. More cases, with the same kind of units:

| Levels | Units | Time | With the implied minimums written out |
|-|-|-|-|
| Exactly 4; 8 to 12; 8 to 12, of size at least 20 | 10,000 | 17 s | not tried |
| Exactly 8; 8 to 12; 8 to 12, of size at least 20 | 20,000 | 42 to 67 s | 0.7 s, and the same outline |
| Exactly 10; exactly 10; exactly 10, of size at least 50 | 100,000 | stopped after 8 minutes | 7 s |

The first two were about as slow with nine random terms in each unit. Other runs shared the machine, so the times are rough.

### For the owner to decide
These follow README.md and NOTES.md, but could hurt a user. A letter is a unit with that one term, `_` is blank, and sizes are 1.
1. **A filler that a heading cuts off makes every `min_sections` above 1 fail.** `_ a a a b b b`, which is an "um" before the first agenda item, with a heading at 1, is refused for exactly 2, exactly 3 and at least 2. The failure shows the whole input, offers no number, and mentions neither the heading nor the blank. With at most 2, it gives 0..1 and 1..7, so the filler displaces the real break without warning. NOTES.md asks about blanks at the start, but the refusal is the same between headings (`a a a _ b b b`, with 3 and 4) and after the last (`a a a b b b _`, with 6).
2. **An obstruction never says that a heading caused it.** `a a a b b b b b c c c c`, with sizes of 3 to 4 and a heading at 5, fails with "units 4..5 (size 1) are left over, and are under the minimum". The same call works without the heading.
3. **A heading can change a gap's strength, which the ticket didn't ask for.** In `a a a _ b b b`, gap 3 has 0.521749194. A heading at 4 moves that to gap 4, and gives 0..4 and 4..7, where "chosen as today" would also break at 3. It looks like the better answer, and is still an open question in NOTES.md.
4. **A minimum size can still hide a clear change of subject,** as the owner has accepted. `a a a a _ b b b b b` with a minimum of 5 stays one section, though a break at 5 would fit.
5. **Headings can make a `max_sections` costly.** 100,000 units with 1,000 headings took 0.06 s, and 2.4 s with at most 1,001 sections, where the headings leave just one division. README.md puts a count of that size at 1.2 GB.
