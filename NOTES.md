# Notes

## Open questions
None.

## Rules that must always hold
1. As much air leaves each room as enters it.
2. Dust goes only where the air takes it, and none appears or vanishes on the way.
3. A sampler tells me what its wearer met on that shift, and nothing else. I get the result two days later, and no sooner.
4. Until the month is over, samplers are my only way to learn what anyone breathed. Then I see all of it, and where it came from. In a new secret game, that holds however much computing I have, and however many games and accounts.
5. My score follows the worst-exposed worker. Cleaner air for the others can't make up for them.
6. I can't spend more than the budget, use more samplers or fans than there are, or work a day again.
7. Nobody else can see or change my games, and a move that was accepted isn't lost.
8. I never pass a new game with a score under 70, or with anyone over the limit on a day of the last week. Otherwise I always pass.
9. A game is judged on the terms that it began with.
10. While there's a join code, nobody gets an account without it.
11. Swaps move people, never work. Every hour has the same tasks and the same dust in each room, and whoever isn't swapped breathes just what they would have.
12. Nobody ever works a machine untrained, or loses their break.
13. Until the month is over, neither a swap nor its refusal tells me anything about exposure that my results haven't.
14. The same moves in a retry give the same results as in the game that it came from, whichever build began that game. Only the terms for passing may differ.
15. Nothing that I do in a retry changes the game that it came from.
16. Nobody deletes my account without its password.

## Other rules
- A month is twenty working days, with one shift on each. The lab counts working days too, so Friday's sample is back on Tuesday morning. The exception is day 20's samples, which come back with the review, as soon as that shift is over.
- The score follows the worker with the highest average over all twenty shifts. So the days before a hood was bought count, and one bad day weighs a twentieth.
- The last week is days 16 to 20. Everyone's shifts count in it, whether or not they wore a sampler, and exactly 3.000 mg/m³ isn't over the limit. Days 1 to 15 count only through the score.
- A game that was begun while the pass mark was 50, finished or not, passes with 50 or more, whatever its last week was like. Its review gives that mark, and still lists who was over the limit. The handbook gives the terms for a new game.
- Samplers are exact. The doubt in the game comes from who wasn't sampled, and from days that differ.
- A game with a given seed is for practice, and its score isn't for grading, so it may be rehearsed. The same goes for a retry, whose factory I've already been shown or have chosen. Either can be retried on any day.
- A secret game can be retried only once its month is over. So can any game that was begun before there were retries, since those didn't save who picked the seed.
- A retry's 400 comes first, then its 404, then `month_not_over`, and then the limit of 200 games. A null `seed` beside `retry_of` is as good as leaving it out.
- Fans, doors and hoods stay as they're set from one shift to the next. Samplers are chosen for each shift, and cost nothing.
- A hood works from the next shift, and can't be moved or sold. Going from an arm to a booth costs the difference, and ordering the hood that's already there is free.
- The handbook gives a fan's or a hood's flow with no pressure across it. It moves less against pressure, and more with it.
- Two fans can't share a window or a wall. A fan between rooms works whether or not their door is propped.
- A list of swaps gets 400 if a swap has no hours, an hour that's repeated or not from 1 to 8, the same person twice, or either person's break. It also does if anyone is in two swaps at once, or one weekday's swaps add up to more than four hours. `no_evidence` comes next, and then `not_trained`, whichever swaps they apply to. Once the month is over, `month_is_over` comes before them all.
- Any result that's back from the lab is evidence for its wearer, however old it is, and even if it's from a day when they were swapped. Exactly 1.500 mg/m³ isn't over the action level.
- A worker's closeness and their sampler go with them to any machine.
- An hour of a swap counts once toward its weekday's four, and once in each of the two workers' `hours_swapped`, even if they had the same task.
- A course costs nothing, takes nobody off their work, and can't be cancelled. One that's booked too late to be ready by day 20 still takes a place. Booking someone who's already trained or booked on that machine succeeds, even with no place left, and changes nothing.
- A review's figures without swaps are for the handbook's rota, with each day's hoods, fans and doors as they were. They don't count toward passing. `worst_if_nothing_done_mg_m3` has no swaps either.
- A game that was begun before there were swaps can have swaps and courses too. Its earlier days were worked on the handbook's rota.
- A shift's request names its day, and gets 409 if that isn't today. No move is accepted after day 20.
- Every shift is eight hours, break included, and starts with clean air. Dust doesn't settle, and none comes back in from outdoors.
- The handbook's rota and the wind are the same in every game. What differs is how dusty each machine is, how close each worker stands, and each day's workloads.
- In every factory, the machines have 25, 35, 50, 100, 200 and 400 percent of their usual dust, and the workers 70, 80, 90, 100, 100, 110, 130 and 190 percent of the usual closeness. Each machine's workload on each day is a whole percentage from 75 to 125. In a new secret factory, every order and every workload is as likely, whatever the others are.
- A seed is a whole number from 0, of up to fifteen digits. One that an earlier build picked is shown only in the review.
- If workers tie for worst, the review names the first in the handbook.
- Once the month is over, the air view shows day 20, and a game's rota shows who was trained on day 20.
- Deleting an account deletes its games. A request for that whose body can't be read gets the same 403 as a missing password. After five wrong passwords, each further try has to wait its turn. A missing one doesn't count.
- A join code has to match exactly, capitals included. A missing or wrong one gets the same 403, whether or not the name is taken, and so does a body that can't be read. Without `JOIN_CODE`, anyone may join, and any `code` is ignored.
- Wrong join codes aren't limited.
- Whoever may join can make any number of accounts, at up to 600 an hour from one address.
- Only joining needs the code, so accounts go on working when it's set, changed or removed. It appears in no reply and no log.
- The server doesn't start if `JOIN_CODE` is empty, or has fewer than 12 characters. It counts Unicode code points, not bytes.
