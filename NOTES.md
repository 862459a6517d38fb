# Notes

## Open questions about the spec
None.

## Rules that must always hold
1. Every one of my units is in exactly one section of each level, in the order that I gave them.
2. A finer section never crosses the edge of a coarser one.
3. A break that I forbade is never used.
4. No section is smaller or larger than its level allows.
5. I'm told that there's no division only if there really is none, and I'm shown the units that are in the way.
6. No other breaks that fit my sizes, counts and headings are stronger than the ones that I get.
7. A section's representative is one of its own units, and none of the others is more like the section.
8. Adding blank units anywhere never changes the similarity between two of my other units.
9. With no size limits and no forbidden breaks, adding blank units never changes which of my other units share a section, at any level, or the strength of a break. That holds with any counts.
10. I never get fewer or more sections than I asked for, at the top or inside any section. An input with no units still has no sections.
11. I'm told that my counts can't be met only if no division meets them, and a number that I'm offered really works.
12. At a level whose fewest is above 1, every section has a nonblank unit.
13. Counts change no gap's similarity or strength.
14. A valid call that would fail without its counts fails in just the same way with them.
15. In any outline that I get, no section runs across one of my headings, at any level.
16. A heading changes no gap's similarity, and makes no dip of its own.
17. A dip's strength only ever moves to an allowed neighboring gap that's less alike before smoothing.
18. If I'm told that blanks are in the way, they really are stranded, and there really is no division.

## Other rules
The owner has settled these:
- If size limits rule out the gap that has a dip's strength, no other gap stands in.
- Each level has its own size limits.
- An input under the minimum size fails, unless it has no units. Then it has no sections.
- The strongest breaks have the largest total of strength less threshold, coarser levels first. So two good breaks can beat one better break that rules both out.
- Vectors cancel only if they do so exactly, as floats. So 3, -2 and -1 do, but 0.3, -0.2 and -0.1 leave a trace, which counts like any other sum.
- Nested limits may be slow if README.md names them as slow.
- There's no limit on the number of levels, and it's acceptable that tens of thousands of them can overflow the stack, which panics.
- No forbidden break, size or count gives way to a heading.
- A heading takes the strength of a dip that only blanks part it from.
- A heading with only blanks before it makes them a section. So in rule 9 each heading stays with its unit, except that one at 0 stays at 0.

These also hold:
- Units are added up as they're given, so a long sentence or a long vector weighs more than a short one. A unit's size only counts toward the limits.
- A blank unit is a representative only if its whole section is blank.
- If the vectors on one side of a gap cancel out, its similarity is 0 before smoothing.
- A dip needs a higher gap on both sides, so the first and last gaps have no strength.
- Of the equal gaps at the bottom of a dip, the first allowed one has the dip. If only blanks part that gap from one or more headings, the first of those has it instead, unless the gap has a heading itself.
- A heading doesn't keep a dip's strength from moving to a neighboring gap.
- Smoothing weighs nearer gaps more, as 1, 2, 1 by default.
- Similarities and thresholds are rounded to nine decimal places before they're compared. Two that are equal in theory can still come out a billionth apart, if they're halfway between two billionths.
- Between divisions of equal strength, the one with fewer breaks wins, then the one with less similarity across its breaks, and then the one with later breaks, compared from the last one back. Between equal representatives, the earliest wins.
- If the input is invalid in several ways, one of them is reported.
- A unit may have a size of 0, but a section always has at least one unit.
- Forbidden breaks may repeat and come in any order. Forbidding 0 or the number of units does nothing, and a number outside those is refused.
- A heading at 0 or at the number of units does nothing, even if that number is also forbidden.
- A fewest above the number of units is valid input, and fails as any other count that can't be met.
- A number that's offered goes by the rule on blanks for exactly that many. So an input that's all blank can be offered 1, and a level whose fewest is 1 isn't offered a number that takes a blank section.
- A run of stranded blanks goes on past a heading, and may start or end at a forbidden break.
- If several things are in the way, one is reported, by the order of README.md's table of causes, except that `:leftover` and `:no_break_fits` rank together. Then the coarsest level and the earliest units come first, but `:levels_conflict` names the finest level that has one. It and `:no_break_fits` end at the first allowed break past the maximum, the next heading or the end of the input, whichever comes first.
