# Notes
README.md explains the terms.

## Open questions about the spec
None.

## Rules that must always hold
1. Every one of my units is in exactly one section of each level, in the order that I gave them, and a finer section never crosses the edge of a coarser one.
2. A break that I forbade is never used, and no section runs across one of my headings, at any level.
3. No section is smaller or larger than its level allows, and I never get fewer or more sections than I asked for, at the top or inside any section. An input with no units has no sections.
4. At a level whose `min_sections` is above 1, every section has a nonblank unit.
5. No other breaks that keep rules 1 to 4 are stronger than the ones that I get, coarser levels first.
6. A section's representative is one of its own units, and none of the others is more like the section.
7. I'm told that there's no division only if there really is none, and what I'm told is true. The units that I'm shown are in the way, blanks that are blamed are stranded, and a number that I'm offered works.
8. A valid call that would fail without its counts fails in just the same way with them.
9. Adding blank units never changes the similarity between two of my other units. With no size limits and no forbidden breaks, it never changes which of them share a section, at any level, or the strength of a break. That holds with any counts, and with headings if each stays with its unit, except that one at 0 stays at 0.
10. Counts and headings change no gap's similarity. Counts change no strength, and a heading makes no dip of its own.
11. A dip's strength only ever moves to an allowed neighboring gap that's less alike before smoothing.

## Other rules
The owner has settled these:
- Vectors cancel only if they do so exactly, as floats. So 3, -2 and -1 do, but 0.3, -0.2 and -0.1 leave a trace, which counts like any other sum.
- A heading doesn't keep a dip's strength from moving to a neighboring gap.
- A run of stranded blanks goes on past a heading, and ignores forbidden breaks.
- The limits that README.md named as slow on 2027-01-08 may be slow.
- There's no limit on the number of levels, though tens of thousands can overflow the stack.

These also hold:
- Units are added up as they're given, so a long sentence or a long vector weighs more than a short one. A unit's size only counts toward the limits.
- A unit may have a size of 0, but a section always has at least one unit.
- A blank unit is a representative only if its whole section is blank.
- If the vectors on one side of a gap cancel out, its similarity is 0 before smoothing.
- Similarities and thresholds are rounded to nine decimal places before they're compared. Two that are equal in theory can still come out a billionth apart, if they're halfway between two billionths.
- Of the equal gaps at the bottom of a dip, the first that may have a dip has it.
- Between divisions of equal strength, the one with fewer breaks wins, then the one with less similarity across its breaks, and then the one with later breaks, compared from the last one back.
- Forbidden breaks may repeat and come in any order. Forbidding 0 or the number of units does nothing, even if it's a heading too, and a number outside those is refused.
- If the input is invalid in several ways, one of them is reported.
- A `min_sections` above the number of units is valid input, and fails as any other count that can't be met.
- A number that's offered goes by rule 4 for exactly that many. So an input that's all blank can be offered 1, and a level whose `min_sections` is 1 isn't offered a number that takes a blank section.
- If several things are in the way, one is reported, by the order of README.md's table of causes, except that `:leftover` and `:no_break_fits` rank together. Then the coarsest level and the earliest units come first, but `:levels_conflict` names the finest level that has one. It and `:no_break_fits` end at the first allowed break past the maximum, the next heading or the end of the input, whichever comes first.
