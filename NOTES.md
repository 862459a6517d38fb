# Notes

## Open questions about the spec
In these examples units have a size of 1, a letter is a unit with that one term, and `_` is one with none.
- **If the size limits rule out the bottom of a dip, should another of its gaps get its strength?** None does, though one would if the bottom were forbidden. So `a a a a _ b b b b b` with a minimum of 5 stays whole, though a break at 5 fits and is as low as the one at 4, and its mirror image is split. With a maximum of 5, it's split at both 4 and 5. The alternative is to let any gap of a dip stand for it, once. That finds more changes of subject, but puts some breaks beside the change, and needs a new search.
- **Do size limits apply to each level of nesting, or only to the finest?** The spec doesn't say. Each level has its own, and a level can go without.
- **Is an input that's smaller than the minimum size one short section, or a failure?** It's a failure, since no division meets the limits. An input with no units has no sections, and doesn't fail.
- **What are "the strongest compatible breaks"?** They're the set whose strengths, each less the level's threshold, have the largest total. So two good breaks can beat one better break that rules both out. Coarser levels choose first.
- **Should vectors that nearly cancel out count as canceling?** They don't, since any tolerance would throw away some real small sums. They have to cancel exactly, as the floats that they are. So 3, -2 and -1 do, but 0.3, -0.2 and -0.1 leave a trace, which counts like any other sum.

## Rules that must always hold
1. Every one of my units is in exactly one section of each level, in the order that I gave them.
2. A finer section never crosses the edge of a coarser one.
3. A break that I forbade is never used.
4. No section is smaller or larger than its level allows.
5. I'm told that there's no division only if there really is none, and I'm shown the units that are in the way.
6. No other breaks that fit my limits are stronger than the ones that I get.
7. A section's representative is one of its own units, and none of the others is more like the section.
8. Adding blank units anywhere never changes the similarity between two of my other units.
9. With no size limits and no forbidden breaks, adding blank units never changes which of my other units share a section, at any level, or the strength of a break.

## Other rules
- Units are added up as they're given, so a long sentence or a long vector weighs more than a short one. A unit's size only counts toward the limits.
- A blank unit is a representative only if its whole section is blank.
- If the vectors on one side of a gap cancel out, its similarity is 0 before smoothing.
- A dip needs a higher gap on both sides, so the first and last gaps have no strength.
- Of the equal gaps at the bottom of a dip, the first allowed one gets the strength.
- Smoothing weighs nearer gaps more, as 1, 2, 1 by default.
- Similarities and thresholds are rounded to nine decimal places before they're compared. Two that are equal in theory can still come out a billionth apart, if they're halfway between two billionths.
- Between divisions of equal strength, the one with fewer breaks wins, then the one with less similarity across its breaks, and then the one with later breaks, compared from the last one back. Between equal representatives, the earliest wins.
- If the input is invalid in several ways, one of them is reported.
- There's no limit on the number of levels, but tens of thousands of them can overflow the stack, which panics.
- A unit may have a size of 0, but a section always has at least one unit.
- Forbidden breaks may repeat and come in any order. Forbidding 0 or the number of units does nothing, and a number outside those is refused.
- If several things are in the way, one is reported, by the order of README.md's table of causes, except that `:leftover` and `:no_break_fits` rank together. Then the coarsest level and the earliest units come first, but `:levels_conflict` names the finest level that has one. It and `:no_break_fits` end at the first allowed break past the maximum, or else at the end of the input.
