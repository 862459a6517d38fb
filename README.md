# sections
A Stet package that finds where the subject changes in a transcript, in notes or in any sequence of feature vectors. You give it units, such as sentences, as term counts or vectors with their sizes. It returns nested sections that meet your sizes and counts, break at your headings and avoid the breaks that you forbid, or tells you which units make that impossible.

Add it with `stet add PATH_TO_THIS_FOLDER local/sections`.

```stet
import local/sections { Level, Options, TermUnit }

fn main() {
  lines = [
    "soil compost beds", "compost beds tomatoes", "tomatoes soil beds", "soil compost tomatoes",
    "budget fees money", "fees members money", "budget members fees", "money budget fees",
  ]

  units = lines.map(line => {
    var counts = Map<Text, Int>()
    for word in line.words() { counts.increment(word) }
    TermUnit { counts, size: line.words().count() }
  })

  options = Options { levels: [Level { min_size: 6, max_size: 18 }], forbidden_breaks: [2] }
  for section in sections.split_terms(units, options).sections {
    Console.print("{section.start}..{section.end}: {lines[section.representative]}")
  }
}
```
```text
0..4: soil compost beds
4..8: budget fees money
```

Leave out words such as "the" when you count terms, since they make every unit look alike. For embeddings, call `split_vectors` with a list of `VectorUnit { vector, size }`. demo/main.stet outlines a meeting on two levels.

## Options
Units are numbered from 0, a range leaves out its end, and a break has the number of the unit that follows it. Sizes are in whatever you like, such as words, tokens or seconds.

| Option | Default | Meaning |
|-|-|-|
| `levels` | `[Level {}]` | A `Level` for each depth of nesting, coarsest first |
| `forbidden_breaks` | `[]` | Units that mustn't be parted from the one before |
| `headings` | `[]` | Units that must start a section, at every level |
| `window` | 3 | How many nonblank units are compared on each side of a gap |
| `smoothing` | 1 | How many gaps on each side are averaged into a gap's similarity, once blanks are removed |
| A level's `min_size`, `max_size` | 0, none | Inclusive limits on a section's total size |
| A level's `min_sections`, `max_sections` | 1, none | Inclusive limits on the number of sections: in the whole input at the coarsest level, and in each section above at a finer one |
| A level's `threshold` | 0.1 | What a break costs, from 0 to 2. Raise it for fewer sections |

### Giving your own headings
If you already know some of the breaks, list the units that they come before:

```stet
options = Options { headings: [5] }
```

`a a a b b b b b c c c c`, where a letter is a unit with that one term, then gives 0..3, 3..5, 5..8 and 8..12. Each heading starts a section at every level, whatever the threshold, and the other breaks are the strongest that go with those. A heading changes no similarity and makes no dip, so its section has the strength of its gap, which is 0 here.

**A dip right beside a heading can still make a break of its own.** A heading at 4 gives 0..3, 3..4, 4..8 and 8..12. With a `min_size` of 2, it gives 0..4, 4..8 and 8..12. If only blanks lie between the dip and the heading, the heading takes the dip's strength, so a filler before a heading doesn't become a section.

Headings may repeat and come in any order. One at 0 or at the number of units does nothing. A number outside those fails with `heading_out_of_range`, and a heading at a forbidden break with `forbidden_heading`. Both are cases of `InvalidInput`, and give the number.

Sizes and counts don't give way to a heading, and its section counts like any other. So headings that are closer than a `min_size` fail with `:leftover`, and too many for the coarsest level's `max_sections` fail with `:section_count`.

### Asking for a number of sections
For exactly eight chapters, each with two to six parts of at least 200 words:

```stet
options = Options {
  levels: [
    Level { min_sections: 8, max_sections: 8 },
    Level { min_sections: 2, max_sections: 6, min_size: 200 },
  ],
}
```

Counts hold together with size limits, headings and forbidden breaks, and none gives way to another. Within your range, the threshold decides how many sections you get. If `min_sections` is above 1, every section of that level has a nonblank unit, so fillers can't make up the number.

**Asking for more sections than there are dips gives slivers, unless there's a minimum size.** The extra breaks go where similarity is lowest, which is usually right beside another break. `a a a b b b b b c c c c` in exactly 4 gives 0..3, 3..8, 8..9 and 9..12. With a `min_size` of 2, it gives 0..3, 3..6, 6..8 and 8..12.

## The result
An `Outline` has the coarsest level's `sections`, and `at_level(n)` lists all those of any level. Its `gaps` give every gap's `similarity`, `unsmoothed_similarity` and `strength`, which helps in choosing thresholds.

| A section's field | Meaning |
|-|-|
| `start`, `end`, `size` | Its range of units, and their total size |
| `representative` | The unit with the highest cosine to the sum of the section's units |
| `strength` | The strength of the break at `start`, or none at the start of the input |
| `children` | The next level's sections. If that level makes no break here, there's just one |

A call fails with `InvalidInput` for such things as a NaN, vectors of different lengths, a `min_sections` below 1 or a minimum above its maximum. If no division meets the limits, it fails with an `Obstruction`. That has the `level`, the `start`, `end` and `size` of the units in the way, and a `cause`. Both print as a sentence.

| Cause | Those units |
|-|-|
| `:unbreakable` | are over the maximum, and are one unit or have only forbidden breaks |
| `:input_too_small` | are the whole input, and are under the minimum |
| `:leftover` | are what's left after the furthest that sections can reach, up to the next heading or the end, and are under the minimum |
| `:no_break_fits` | follow the furthest that sections can reach, and have no allowed break within the limits |
| `:levels_conflict` | follow the furthest that sections can reach while also meeting the finer levels' limits |
| `:only_blanks` | are blank, and can't share a section with a nonblank unit, at a level whose `min_sections` is above 1 |
| `:section_count` | are the whole input, if the level is the coarsest. Otherwise they're all that follows the furthest that whole coarsest sections can reach, with the coarser levels' counts at the defaults, up to the next heading or the end |

A call that would fail without its counts fails in the same way with them.

A blank is *stranded* at a level if no range of units within that level's `max_size` holds both it and a nonblank unit without running across a heading. If a call fails only with its counts, and a level whose `min_sections` is above 1 has a stranded blank, it gets `:only_blanks`, unless the whole input is blank. That names the coarsest such level and its earliest whole run of stranded units. So `_ a a a b b b`, where `_` is blank, with a heading at 1 and in exactly 2 sections, blames units 0..1.

Any other call that has no division gets `:section_count`, and names the finest level that still has none when all coarser levels' counts are put back to the defaults. If that's the coarsest, `nearest_below` is the largest number below your `min_sections` that would work if you asked for exactly that many, and `nearest_above` is the smallest above your `max_sections`. Either may be none, and both are for any other obstruction.

```text
no division meets the limits of level 0: units 0..12 (size 12) can't be divided to give the number of sections that was asked for; exactly 3 would work
```

## How breaks are chosen
1. A gap's similarity is the cosine between the sums of the units on each side, averaged with its neighbors'.
2. Its strength is how far the similarity climbs from it, on the side where it climbs less, before reaching a lower allowed gap or the end. So only the bottom of a dip has any strength, and if that's forbidden, the dip goes to its lowest allowed gap. For this step alone, a gap with no heading counts as forbidden if only blanks lie between it and a later heading.
3. Smoothing can leave the bottom of a dip one gap off, as it does beside a long sentence. So each dip's strength then moves, once, to the gap on its left or right if that has a strictly lower unsmoothed similarity. If both have, the lower wins, and then the earlier. The first and last gaps don't qualify, nor does one with no allowed break. A gap that gets two dips keeps the stronger.
4. Each level, coarsest first, takes the breaks with the largest total of strength less threshold, among those that include every heading, meet its sizes and counts and leave the finer levels able to meet theirs. It makes a weak break only for the sake of a heading or the limits.

This has two limits. A letter is a unit with that one term.
- **An aside that's shorter than the window can be cut badly.** `a a a a a a b b a a a a a a` gives 0..5, 5..9 and 9..14.
- **Unrelated lines at either end make no dip,** since a dip needs a higher gap on both sides. `p q r s t u a a a a a a` stays whole, unless a heading or a limit parts it.

### Blank units
A unit is blank if it has no count above 0, or is a vector with nothing but zeros, as "mm-hm" is once stop words are dropped. The input is scored as if the blanks weren't there:
- Every gap between two neighboring nonblank units has the similarity that their one gap would have with all blanks removed. If that's the bottom of a dip, the first one with a heading gets the strength, or else the first allowed one. Those gaps also count as one when a strength moves, and it lands among them by the same rule.
- A gap before the first nonblank unit has the first of those similarities, and a gap after the last has the last. With fewer than two nonblank units, every similarity is 0.

Blanks keep their numbers and their sizes, which count toward the limits. With no size limits and no forbidden breaks, adding blanks never changes which of your other units share a section, or the strength of a break, whatever the counts. That holds with headings too, if each stays with its unit, except that one at 0 stays at 0. A heading with only blanks before it makes them a section.

### A size limit can hide a change of subject
If size limits rule out the gap that has a dip's strength, no other gap stands in, though one would if that gap were forbidden. Take `a a a a _ b b b b b`, where a letter is a unit with that one term, `_` is blank and every size is 1. Gaps 4 and 5 both have a similarity of 0.223606798, but gap 4 has a strength of 0.741202266, and gap 5 has 0. A minimum of 5 rules out gap 4, so the input stays one section, even though a break at 5 would fit.

## Speed
On one core, 100,000 units take 0.3 to 0.4 s, as term counts on three levels or as vectors of 384 numbers, and a million take about 4 s. Time grows in step with the window and with the smoothing. Vectors that nearly cancel out are added up again exactly, which takes about ten times as long.

A thousand headings in 100,000 units take about as long as none, unless they push the number of sections past your `max_sections`. That count then has to be enforced, at the cost given below.

Nested levels cost about what each would alone if their sizes have only minimums, only maximums, or plenty of room between the two. Apart from the cases below, that holds with counts, uneven sizes, blanks, headings and forbidden breaks, and for refusals.

### Which sizes are slow
Under a coarser level, these limits can still take minutes on a long input, and counts multiply the cost:
- **A maximum that's less than twice the minimum.** That includes the sizes that a level's children imply.
- **A unit that's larger than the maximum less the minimum,** or a run of forbidden breaks that is.
- **A run of blanks that's about as large as the maximum, or larger,** if `min_sections` is above 1.

At worst, time then grows with the number of units times the square of the units that a coarse section may have.

| Levels, with sizes in units | Units | Time |
|-|-|-|
| At least 1,000; 100 or 101 | 100,000 | 5 s |
| Any size; 100 or 101 | 50,000 | 10 s |
| At most 5,237; at most 376; 363 to 543 | 20,000 | 3 s |
| 10 sections; 10 sections; 20 to 100, where one unit in 3,000 has a size of 100 | 100,000 | 25 s |
| 10 sections; 10 sections; 2 or more of at most 120, with runs of 70 and 140 blanks | 100,000 | 15 s |

### Which counts are slow
On one level, a range costs nothing if the threshold already gives a number within it, and a number that can't be met is refused quickly. Otherwise time and memory grow with the number of units times the count that has to be enforced, at about 11 bytes for each. So **thousands of sections of a long input are slow, and take gigabytes.**

A finer level's count takes as long as the same count at the top, so thousands of children in each section are slow too.

| Levels, for 100,000 units, with sizes in units | Time |
|-|-|
| 2 to a million sections | 0.2 s |
| Exactly 20 | 0.3 s |
| Exactly 1,000 | 5 s, and 1.2 GB |
| Exactly 4,000 | 18 s, and 4.5 GB |
| Exactly 10; exactly 10; exactly 10, of size at least 50 | 0.2 s |
| Exactly 20; exactly 300 | 1.5 s |
| Exactly 20; exactly 2,000 | 6 s |
| Exactly 20; 2 to 1,000, of size at most 50 | 2 s |
| Exactly 20; 2 to 6, of size at least 2,000 | 0.2 s |

3,000 sentences in 8 to 12 chapters, each with 2 to 6 parts of 200 to 1,500 words, take under 0.1 s.

## What's proved and what's tested
These are proved of `split_terms` and `split_vectors`, for inputs of any length. The claims are in sections.stet, and rules.stet defines their terms.

When a call returns an outline:
- The sections cover every unit once and in order, and each section's children do the same for it, down to the finest level.
- `at_level` lists just that level's sections, so it has every unit once and in order. It's empty past the finest level.
- No section starts at a forbidden break.
- No section runs across a heading, at any level, and `at_level` has a section that starts at each heading's unit.
- Each section's size is the total of its units', and is within its level's limits.
- The number of coarsest sections, and of each section's children, is within its level's counts, unless there are no units. At a level whose `min_sections` is above 1, every section has a nonblank unit.
- No other division that keeps those rules has a larger total of strength less threshold, going by the scores in `gaps`, or wins a tie against it. That holds for the coarsest level, and then for the children of each section that was chosen. So a coarse break is never moved just to get stronger breaks inside it.
- `gaps` has every gap in order, and a forbidden one has no strength. Each section has the strength of the gap that it starts at.
- Each gap's strength follows from the similarities in `gaps`, by steps 2 and 3 of "How breaks are chosen". So a dip's strength only ever moves to an allowed neighboring gap that's less alike before smoothing.
- Each representative is one of its section's own units.

When a call fails:
- It fails with `InvalidInput` if and only if the input is invalid. The fault that it names is really there, in the unit, level, break or heading that it names.
- It fails with an `Obstruction` only if no outline could keep the rules, and what the table of causes says of those units is true.
- `:only_blanks` and `:section_count` are only given if there is a division without the counts. Each is given when "The result" says, and names the level that it describes. The units that `:only_blanks` names are that level's earliest whole run of stranded blanks.
- `nearest_below` and `nearest_above` are the nearest numbers that would work. If the coarsest level's counts are blamed, one is missing only if no number on that side would work.

Every call ends, given enough time and memory, but nothing is proved about how much it needs. It can only panic if a score comes out as NaN or out of range, which no test has seen, if a total over billions of breaks overflows, or if tens of thousands of levels overflow the stack.

The proofs take it on trust which units are blank and how alike units are, so they'd hold even if those were wrong. These are only tested:
- **That the right units count as blank.** The claims share `is_blank` with the code, so tests/model.tests checks the results against a separate definition.
- **That similarities are right, before and after smoothing, and that a representative is the earliest of the units most like its section.** tests/model.tests compares them with a plain model, on up to nine term counts or vectors, on 60 vectors of mixed magnitudes that often cancel out, and on 60 units with large counts and wide windows. Other tests check that a sum of thousands of vectors keeps its direction, that smoothing makes no dip of its own, and that any finite numbers give scores in range.
- **That adding blanks changes no similarity between other units and, with no size limits or forbidden breaks, no break.** tests/blanks.tests adds runs of them anywhere in up to 24 term counts or vectors, and compares the results exactly, on three levels, with and without counts and headings. test/scale.stet compares the breaks of 100,000 units with and without fillers.
- **Which obstruction is reported if there are several, and the exact `end` of `:levels_conflict`.** The model lists them all, on up to nine units, and checks that counts don't change the choice among the other causes. It also tries every division of those, as a check on what the claims mean.
- **That headings change no similarity, and only move a dip across blanks.** tests/model.tests compares the gaps of up to nine units with and without them.
- **Speed.** test/nested.stet gives fixed and drawn nested limits 10 seconds each, on up to 100,000 units. nesting.tests counts the work under drawn minimums or maximums.
- **The defaults, the wording of failures, and that counts change no gap,** by examples.
- **That the breaks fall where the subject changes.** test/scale.stet checks that planted topics are found in 100,000 units, and tests/dips.tests that clean changes are found exactly among sentences of 2 to 20 terms.
