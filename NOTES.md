# Notes

## Open questions
SPEC.md is a short brief. These are the readings that the program takes, until the owner says otherwise.
- **How long is a month, and what are "two days"?** Twenty working days, with one shift on each. The lab counts working days too, so Friday's sample is back on Tuesday morning. The exception is day 20's samples, which come back with the review, as soon as that shift is over.
- **Who is "the worst-exposed worker"?** The one with the highest average over all twenty shifts. So the days before a hood was bought count, and one bad day weighs a twentieth. The review lists each worker's days over the limit, but those aren't scored apart.
- **Is a sampler ever wrong?** No. The doubt in the game comes from who wasn't sampled, and from days that differ.
- **Should a trainee be able to pass without sampling?** They can. This plan passes about 7 games in 10, and averages 57: on day 1, put arms on every machine but the trimmer, blow both fans on high from outdoors into the mill and assembly, and prop every door but the mill's three. Sampling and then buying booths averages nearly 80. A higher pass mark or dearer arms would change that.
- **Will a class's scores be compared or graded?** The program takes it that they won't. A trainee who's given a seed can run a spare game with it to the review in under a second, and then play knowing everything. Preventing that would take a class game whose seed only the teacher sees.
- **Who may join?** Anyone who can reach the server, at up to 600 accounts an hour from one address. A full account takes about 3 MB of memory, and nothing limits their number, so a stranger can fill a public server until nobody can join or log in. With a memory limit of 96 MB, that takes 20 accounts and a minute. The alternatives are invitations, or a limit on accounts.

## Rules that must always hold
1. As much air leaves each room as enters it.
2. Dust goes only where the air takes it, and none appears or vanishes on the way.
3. A sampler tells me what its wearer met on that shift, and nothing else. I get the result two days later, and no sooner.
4. Until the month is over, samplers are my only way to learn what anyone breathed. Then I see all of it, and where it came from.
5. My score follows the worst-exposed worker. Cleaner air for the others can't make up for them.
6. I can't spend more than the budget, use more samplers or fans than there are, or work a day again.
7. Nobody else can see or change my games, and a move that was accepted isn't lost.

## Other rules
- Fans, doors and hoods stay as they're set from one shift to the next. Samplers are chosen for each shift, and cost nothing.
- A hood works from the next shift, and can't be moved or sold. Going from an arm to a booth costs the difference, and ordering the hood that's already there is free.
- The handbook gives a fan's or a hood's flow with no pressure across it. It moves less against pressure, and more with it.
- Two fans can't share a window or a wall. A fan between rooms works whether or not their door is propped.
- A shift's request names its day, and gets 409 if that isn't today. No move is accepted after day 20.
- Every shift is eight hours, break included, and starts with clean air. Dust doesn't settle, and none comes back in from outdoors.
- The rota and the wind are the same in every game. The seed picks how dusty each machine is, how close each worker stands, and each day's workload, which is within 25% of usual.
- A seed is a whole number from 0, of up to fifteen digits. One that the server picked is drawn from all of those, so that a player can't try them all against their samples, and is shown only in the review.
- If workers tie for worst, the review names the first in the handbook.
- Once the month is over, the air view shows day 20.
- Deleting an account deletes its games.
