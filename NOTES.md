# Notes

## Open questions
SPEC.md is a short brief. These are the readings that the program takes, until the owner says otherwise.
- **How long is a month, and what are "two days"?** Twenty working days, with one shift on each. The lab counts working days too, so Friday's sample is back on Tuesday morning. The review waits for the last sample.
- **Who is "the worst-exposed worker"?** The one with the highest average over all twenty shifts. So the days before a hood was bought count, and one bad day weighs a twentieth. The review lists each worker's days over the limit, but those aren't scored apart.
- **Is a sampler ever wrong?** No. The doubt in the game comes from who wasn't sampled, and from days that differ.

## Rules that must always hold
1. As much air leaves each room as enters it.
2. Dust goes only where the air takes it, and none appears or vanishes on the way.
3. A sampler tells me what its wearer met on that shift, and nothing else. I get the result two days later, and no sooner.
4. Until the month is over, samplers are my only way to learn what anyone breathed. Then I see all of it, and where it came from.
5. My score follows the worst-exposed worker. Cleaner air for the others can't make up for them.
6. I can't spend more than the budget, use more samplers or fans than there are, or work a day again.
7. Nobody else can see or change my games, and a move that was accepted isn't lost.
