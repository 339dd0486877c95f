# Notes

## Open questions
SPEC.md is a short brief. These are the readings that the program takes, until the owner says otherwise.
- **How long is a month, and what are "two days"?** Twenty working days, with one shift on each. The lab counts working days too, so Friday's sample is back on Tuesday morning. The review waits for the last sample.
- **Who is "the worst-exposed worker"?** The one with the highest average over all twenty shifts. So the days before a hood was bought count, and one bad day weighs a twentieth. The review lists each worker's days over the limit, but those aren't scored apart.
- **Is a sampler ever wrong?** No. The doubt in the game comes from who wasn't sampled, and from days that differ.

## Rules that must always hold
1. As much air leaves each room as enters it.
2. Dust goes only where the air takes it, and none appears or vanishes on the way.
3. A sampler tells me what its wearer met on that shift, and nothing else. I get the result two days later, and no sooner.
4. Until the month is over, samplers are my only way to learn what anyone breathed. Then I see all of it, and where it came from.
5. My score follows the worst-exposed worker. Cleaner air for the others can't make up for them.
6. I can't spend more than the budget, use more samplers or fans than there are, or work a day again.
7. Nobody else can see or change my games, and a move that was accepted isn't lost.

## Other rules
- Fans, doors and hoods stay as they're set from one shift to the next. Samplers are chosen for each shift, and cost nothing.
- A hood works from the next shift, and can't be moved or sold. Going from an arm to a booth costs the difference, and ordering the hood that's already there is free.
- Two fans can't share a window or a wall. A fan between rooms works whether or not their door is propped.
- A shift's request names its day, and gets 409 if that isn't today. No move is accepted after day 20.
- Every shift is eight hours, break included, and starts with clean air. Dust doesn't settle, and none comes back in from outdoors.
- The rota and the wind are the same in every game. The seed picks how dusty each machine is, how close each worker stands, and each day's workload, which is within 25% of usual.
- A seed is a whole number from 0, of up to fifteen digits. One that the server picked is drawn from all of those, so that a player can't try them all against their samples, and is shown only in the review. Nothing stops a player who was given a seed from rehearsing it in another game.
- If workers tie for worst, the review names the first in the handbook.
- Once the month is over, the air view shows day 20.
- Deleting an account deletes its games.
