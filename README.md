# sections
This Stet package finds where the subject changes in a transcript, in notes or in any sequence of feature vectors. You give it *units*, such as sentences, and it groups them into sections, which can nest as paragraphs do in chapters. You can limit the sections' sizes and number, and say where they must or mustn't start. If your limits can't be met, it tells you which units are in the way.

## A first call
In your own project, run `stet add PATH_TO_THIS_FOLDER local/sections`. Save this as src/main.stet, and run `stet run src/main.stet`.

```stet
import local/sections { Level, Options, TermUnit }

fn main() {
  lines = [
    "soil compost beds", "compost beds tomatoes", "tomatoes soil beds", "soil compost tomatoes",
    "budget fees money", "fees members money", "budget members fees", "money budget fees",
  ]

  units = lines.map(line => {
    var counts = Map<Text, Int>()
    for word in line.words() { counts.increment(word) }
    TermUnit { counts, size: line.words().count() }
  })

  options = Options { levels: [Level { min_size: 6, max_size: 18 }], forbidden_breaks: [2] }
  for section in sections.split_terms(units, options).sections {
    Console.print("{section.start}..{section.end}: {lines[section.representative]}")
  }
}
```
```text
0..4: soil compost beds
4..8: budget fees money
```

Each line shows a section's range of units and its most representative one. Units are numbered from 0, and a range leaves out its end. The options ask for sections of 6 to 18 words, and keep unit 2 with the one before it. A size can be in whatever you like, such as words, tokens or seconds.

Leave out words such as "the" when you count terms, since they make every unit look alike. For embeddings, call `split_vectors` with a list of `VectorUnit { vector, size }`.

To see a meeting outlined on two levels, run `stet run demo/main.stet` in this folder.

## Terms
- A *gap* lies between two units, and has the number of the later one. A *break* is a gap where a section starts.
- A gap's *similarity* says how alike the units on its two sides are, from -1 to 1.
- A *dip* is where the similarity falls and rises again. Its depth becomes the *strength* of one gap, at or beside its bottom. Other gaps have a strength of 0.
- A *level* is one depth of nesting, and level 0 is the coarsest. Its *counts* are its limits on the number of sections.
- A *heading* is a unit at which you require a section to start.
- A unit is *blank* if all its term counts or numbers are 0, as "mm-hm" is once common words are dropped.

In the examples below, a letter is a unit with that one term, `a3` has it three times, and `_` is a blank. Every size is 1, and the options are the defaults unless others are given.

## Options
| Option | Default | Meaning |
|-|-|-|
| `levels` | `[Level {}]` | A `Level` for each depth of nesting, coarsest first |
| `forbidden_breaks` | `[]` | Units that mustn't be parted from the one before |
| `headings` | `[]` | Units that must start a section, at every level |
| `window` | 3 | How many nonblank units are compared on each side of a gap |
| `smoothing` | 1 | How many gaps on each side are averaged into a gap's similarity, once blanks are removed |
| A level's `min_size`, `max_size` | 0, none | Inclusive limits on a section's total size |
| A level's `min_sections`, `max_sections` | 1, none | Inclusive limits on the number of sections: in the whole input at the coarsest level, and in each section above at a finer one |
| A level's `threshold` | 0.1 | What a break costs, from 0 to 2. Raise it for fewer sections |

Sizes, counts, headings and forbidden breaks all hold together, and none gives way to another.

### Giving your own headings
`a a a b b b b b c c c c` gives 0..3, 3..8 and 8..12. With `headings: [5]`, it gives 0..3, 3..5, 5..8 and 8..12. A heading holds whatever the threshold. It changes no similarity and makes no dip, so its section has its gap's strength, which is 0 here. Headings may repeat and come in any order, and one at 0 or at the number of units does nothing.

**A dip right beside a heading can still make a break of its own.** A heading at 4 gives 0..3, 3..4, 4..8 and 8..12. With a `min_size` of 2, it gives 0..4, 4..8 and 8..12.

### Asking for a number of sections
These options ask for exactly eight chapters, each with two to six parts of at least 200 words.

```stet
options = Options {
  levels: [
    Level { min_sections: 8, max_sections: 8 },
    Level { min_sections: 2, max_sections: 6, min_size: 200 },
  ],
}
```

Within your range, the threshold decides how many sections you get. If `min_sections` is above 1, every section of that level has a nonblank unit.

**Asking for more sections than there are dips gives slivers, unless there's a minimum size.** The extra breaks go where similarity is lowest, which is usually right beside another break. `a a a b b b b b c c c c` in exactly 4 gives 0..3, 3..8, 8..9 and 9..12. With a `min_size` of 2, it gives 0..3, 3..6, 6..8 and 8..12.

## The result
An `Outline` has the coarsest level's `sections`, and `at_level(n)` lists all those of any level. Its `gaps` give every gap's `similarity`, `unsmoothed_similarity` and `strength`, which helps in choosing thresholds.

| A section's field | Meaning |
|-|-|
| `start`, `end`, `size` | Its range of units, and their total size |
| `representative` | The earliest unit with the highest cosine to the sum of the section's units |
| `strength` | The strength of the break at `start`, or none at the start of the input |
| `children` | The next level's sections. If that level makes no break here, there's just one |

## When a call fails
There are two kinds of failure, and both print as a sentence.

`InvalidInput` is for such things as a NaN, vectors of different lengths, a `min_sections` below 1 or a minimum above its maximum. A heading outside the input gets its case `heading_out_of_range`, and one at a forbidden break gets `forbidden_heading`, each with the heading's number.

An `Obstruction` means that no division meets the limits. It has the `level`, the `start`, `end` and `size` of the units in the way, and a `cause`.

| Cause | Those units |
|-|-|
| `:unbreakable` | are over the maximum, and are one unit or have only forbidden breaks |
| `:input_too_small` | are the whole input, and are under the minimum |
| `:leftover` | are what's left after the furthest that sections can reach, up to the next heading or the end, and are under the minimum |
| `:no_break_fits` | follow the furthest that sections can reach, and have no allowed break within the limits |
| `:levels_conflict` | follow the furthest that sections can reach while also meeting the finer levels' limits |
| `:only_blanks` | are blank, and can't share a section with a nonblank unit, at a level whose `min_sections` is above 1 |
| `:section_count` | are the whole input, if the level is the coarsest. Otherwise they're all that follows the furthest that whole coarsest sections can reach, with the coarser levels' counts at the defaults, up to the next heading or the end |

The last two are only given if the call would work without its counts.

A blank is *stranded* at a level if no range within that level's `max_size` holds both it and a nonblank unit without running across a heading. `:only_blanks` names the coarsest level that has one and whose `min_sections` is above 1, and its earliest whole run of them. So `_ a a a b b b`, with a heading at 1 and in exactly 2 sections, blames units 0..1.

If there's no such level, or the whole input is blank, the cause is `:section_count`. It names the finest level that still has no division when all coarser levels' counts are put back to the defaults. If that's the coarsest, you're offered the nearest numbers that would work if you asked for exactly that many: `nearest_below` is under your `min_sections`, and `nearest_above` is over your `max_sections`. Either may be none, and both are for any other obstruction.

```text
no division meets the limits of level 0: units 0..12 (size 12) can't be divided to give the number of sections that was asked for; exactly 3 would work
```

## How breaks are chosen
1. A gap's similarity is the cosine between the sums of the `window` units on each side. It's then smoothed by averaging it with its neighbors', with more weight on nearer gaps: 1, 2, 1 by default.
2. A gap's depth is how far the similarity climbs from it, on the side where it climbs less, before reaching a lower allowed gap or the end. So only the bottom of a dip has any depth, and if that's forbidden, the dip goes to its lowest allowed gap.
3. Smoothing can leave the bottom one gap off, as it does beside a long sentence. So the depth moves, once, to the gap on its left or right if that has a strictly lower unsmoothed similarity. If both have, the lower wins, and then the earlier. The first and last gaps don't qualify, nor does a forbidden one. A gap's strength is the largest depth that ends up there.
4. Each level, coarsest first, takes the breaks with the largest total of strength less threshold, among those that include every heading, meet its limits and leave the finer levels able to meet theirs. So two good breaks can beat one better break that rules both out, and a weak break is only made for a heading or the limits.

### Blank units
Blanks keep their numbers, and their sizes count toward the limits, but the input is scored as if they weren't there. So with no size limits and no forbidden breaks, adding blanks never changes which of your other units share a section, or the strength of a break.

All the gaps between two neighboring nonblank units count as one, and have the same similarity. Any strength goes to the first of them with a heading, or else to the first allowed one, so a filler before a heading doesn't become a section. But a heading with nothing but blanks before it does make them one.

Gaps before the first nonblank unit have the first similarity, and those after the last have the last. With fewer than two nonblank units, every similarity is 0.

### What it can miss
- **An aside that's shorter than the window can be cut badly.** `a a a a a a b b a a a a a a` gives 0..5, 5..9 and 9..14.
- **Unrelated lines at either end make no dip,** since a dip needs a higher gap on both sides. `p q r s t u a a a a a a` stays whole, unless a heading or a limit parts it.
- **A size limit can hide a change of subject.** If it rules out the gap that has a dip's strength, no other gap stands in. In `a a a a _ b b b b b`, gap 4 has the strength. A minimum of 5 rules that out, so the input stays whole, though a break at 5 would fit.

## Speed
On one core, 100,000 units take 0.3 to 0.5 s, as term counts on three levels or as vectors on one, and a million take about 4 s. Putting 3,000 in 8 to 12 chapters, each with 2 to 6 parts of 200 to 1,500 words, takes under 0.1 s. Those times are from test/scale.stet, whose units have 12 random terms or 384 numbers, and a new subject every 25 units.

Time grows in step with the window and with the smoothing. Vectors that nearly cancel out take about ten times as long. A thousand headings cost almost nothing, unless they push the number of sections past your `max_sections`, which then has to be enforced. Apart from the cases below, nested levels cost about what each would alone, even if the call fails.

The tables below were measured on units with one term and a size of 1, where the term changes every 25 units. Their times are rough, and other inputs can differ severalfold.

### Which sizes are slow
Under a coarser level, these limits can still take minutes on a long input, and counts multiply the cost:
- **A maximum that's less than twice the minimum.** That includes the sizes that a level's children imply.
- **A unit that's larger than the maximum less the minimum,** or a run of forbidden breaks that is.
- **A run of blanks that's about as large as the maximum, or larger,** if `min_sections` is above 1.

At worst, time then grows with the number of units times the square of the units that a coarse section may have.

| Levels, coarsest first | Units | Time |
|-|-|-|
| Size at least 1,000; 100 or 101 | 100,000 | 9 s |
| Any size; 100 or 101 | 50,000 | 12 s |
| Size at most 5,237; at most 376; 363 to 543 | 20,000 | 4 s |
| 10 sections; 10 sections; size 20 to 100, where one unit in 3,000 has a size of 100 | 100,000 | 55 s |
| 10 sections; 10 sections; 2 or more of size at most 120, with runs of 70 and 140 blanks in every 6,000 units | 100,000 | 40 s |

### Which counts are slow
On one level, a range costs nothing if the threshold already gives a number within it, and a number that can't be met is refused quickly. Otherwise time and memory grow with the number of units times the count that has to be enforced, at about 11 bytes for each. So **thousands of sections of a long input are slow, and take gigabytes.**

A finer level's count takes as long as the same count at the top, so thousands of children in each section are slow too.

| Numbers of sections, for 100,000 units | Time |
|-|-|
| 2 to a million | under 0.1 s |
| Exactly 20 | 0.1 s |
| Exactly 1,000 | 5 s, and 1.2 GB |
| Exactly 3,900 | 18 s, and 4.5 GB |
| Exactly 10; exactly 10; exactly 10, of size at least 50 | 0.2 s |
| Exactly 20; exactly 300 | 1.5 s |
| Exactly 20; exactly 2,000 | 8 s |
| Exactly 20; 2 to 1,000, of size at most 50 | 9 s |
| Exactly 20; 2 to 6, of size at least 2,000 | 0.1 s |

## What's proved and what's tested
These are proved of `split_terms` and `split_vectors`, for inputs of any length:
- At every level, the sections cover every unit once and in order, and nest inside the coarser ones. `at_level` lists just that level's sections, and is empty past the finest.
- No section starts at a forbidden break or runs across a heading.
- Each section's size is the total of its units', and its representative is one of them.
- Every size and count is met, unless there are no units. Where `min_sections` is above 1, every section has a nonblank unit.
- No other division that keeps those rules has a larger total of strength less threshold, or wins a tie against it. That holds for the coarsest level, and then inside each section that was chosen, so a coarse break is never moved just to get stronger breaks inside it.
- `gaps` has every gap in order, and their strengths follow from their similarities by steps 2 and 3 above. Each section has the strength of the gap that it starts at.
- A call fails with `InvalidInput` if and only if the input is invalid, and the fault that it names is really there.
- A call fails with an `Obstruction` only if no outline could keep the rules. What "When a call fails" says of its cause, level, units and offers is true.

It's also proved that every call ends, given enough time and memory. It can only panic if a score comes out as NaN or out of range, which no test has seen, if a total over billions of breaks overflows, or if tens of thousands of levels overflow the stack.

The proofs take it on trust which units are blank and how alike units are. These are only tested:
- **The right units count as blank, similarities are right, and each representative is the best one.** tests/against_model.tests compares the package with a separate slow model, on up to 60 units. Other tests try huge and tiny numbers, and long sums that cancel out.
- **The right obstruction is reported if there are several, with the exact `end` for `:levels_conflict`.** The model lists them all on up to nine units, and tries every division of those too.
- **Adding blanks changes no similarity and, with no size limits or forbidden breaks, no break.** tests/blanks.tests adds them anywhere in up to 24 units, and test/scale.stet in 100,000.
- **Headings change no similarity and only move a dip across blanks, and counts change no gap.** Drawn cases and examples check that, and examples check the defaults and the wording of failures.
- **The breaks fall where the subject changes.** test/scale.stet and tests/dips.tests look for planted changes.
- **Calls are quick.** test/nested.stet gives nested limits 10 seconds each, on up to 100,000 units, and nesting.tests counts the work.

## Working on the package
Run `stet prove` and `stet test --scripts` to check a change. NOTES.md has the rules that must always hold, and the fine points, such as how ties are broken.

| Files | Their job |
|-|-|
| sections, limits, results, obstructions, invalid_input | The public calls with their claims, and the types that they take, return and fail with |
| promises, rules | The terms that those claims use |
| units | Each unit's size, whether it's blank, and the break before it |
| features, valleys, gaps | Steps 1 to 3 above, which gaps.stet has a worked example of |
| places, starts, nesting | Where the sections of each level can start and end |
| breaks, quota, outline | Step 4, and the tree of sections |
| blame, stranded | Finding what's in the way |
