# Notes

## Open questions about the spec
- **Do size limits apply to each level of nesting, or only to the finest?** The spec doesn't say. Each level has its own, and a level can go without.
- **Is an input that's smaller than the minimum size one short section, or a failure?** It's a failure, since no division meets the limits. An input with no units has no sections, and doesn't fail.
- **What are "the strongest compatible breaks"?** They're the set whose strengths, each less the level's threshold, have the largest total. So two good breaks can beat one better break that rules both out. Coarser levels choose first.

## Rules that must always hold
1. Every one of my units is in exactly one section of each level, in the order that I gave them.
2. A finer section never crosses the edge of a coarser one.
3. A break that I forbade is never used.
4. No section is smaller or larger than its level allows.
5. I'm told that there's no division only if there really is none, and I'm shown the units that are in the way.
6. No other breaks that fit my limits are stronger than the ones that I get.
7. A section's representative is one of its own units, and none of the others is more like the section.
