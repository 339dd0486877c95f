# Notes

## Open questions
None.

## Rules that must always hold
1. As much air leaves each room as enters it.
2. Dust goes only where the air takes it, and none appears or vanishes on the way.
3. A sampler tells me what its wearer met on that shift, and nothing else. I get the result two days later, and no sooner.
4. Until the month is over, samplers are my only way to learn what anyone breathed, and neither a swap nor its refusal tells me more than my results have. In a new secret game, that holds however much computing I have, and however many games and accounts. Once it's over, I see all of it, and where it came from.
5. My score follows the worst-exposed worker. Cleaner air for the others can't make up for them.
6. I can't spend more than the budget, use more samplers or fans than there are, or work a day again.
7. Nobody else can see or change my games, and a move that was accepted isn't lost.
8. I never pass a new game with a score under 70, or with anyone over the limit on a day of the last week. Otherwise I always pass.
9. A game is judged on the terms that it began with.
10. While there's a join code, nobody gets an account without it.
11. Swaps move people, never work. Every hour has the same tasks and the same dust in each room, and whoever isn't swapped breathes just what they would have.
12. Nobody ever works a machine untrained, or loses their break.
13. The same moves in a retry give the same results as in the game that it came from, whichever build began that game. Only the terms for passing may differ.
14. Nothing that I do in a retry changes the game that it came from.
15. Nobody deletes my account without its password.

## Other rules
- Each day has one shift of eight hours, break included, which starts with clean air. Dust doesn't settle, and none comes back in from outdoors.
- A shift's request names its day, and gets 409 if that isn't today. Once day 20 is worked, every move gets `month_is_over` before any other refusal of the game's, the air view shows day 20, and the rota shows who was trained on it.
- Samplers are exact, cost nothing and are chosen for each shift. The lab counts working days, so Friday's sample is back on Tuesday morning. Day 20's come back with the review, as soon as that shift is over.
- The handbook's rota and the wind are the same in every game. In every factory, the machines have 25, 35, 50, 100, 200 and 400 percent of their usual dust, and the workers 70, 80, 90, 100, 100, 110, 130 and 190 percent of the usual closeness. Each machine's workload on each day is a whole percentage from 75 to 125. In a new secret factory, every order and every workload is as likely, whatever the others are.
- A seed is a whole number from 0, of up to fifteen digits. One that an earlier build picked is shown only in the review.
- Fans, doors and hoods stay as they're set from one shift to the next. A hood works from the next shift, and can't be moved or sold. Going from an arm to a booth costs the difference, and ordering the hood that's already there is free.
- Two fans can't share a window or a wall. A fan between rooms works whether or not their door is propped.
- The handbook gives a fan's or a hood's flow with no pressure across it. It moves less against pressure, and more with it.
- A list of swaps gets 400 if a swap has no hours, an hour that's repeated or not from 1 to 8, the same person twice, or either person's break. It also does if anyone is in two swaps at once, or a weekday has too many hours. `no_evidence` comes next, and then `not_trained`, whichever swaps they apply to.
- Any result that's back from the lab is evidence for its wearer, however old it is, and even if it's from a day when they were swapped.
- A worker's closeness and their sampler go with them to any machine.
- An hour of a swap counts once toward its weekday's four, and once in each of the two workers' `hours_swapped`, even if they had the same task.
- A course costs nothing, takes nobody off their work, and can't be cancelled. One that's booked too late to be ready by day 20 still takes a place. Booking someone who's already trained or booked on that machine succeeds, even with no place left, and changes nothing.
- A game that was begun before there were swaps can have swaps and courses too.
- A review's figures without swaps are for the handbook's rota, with each day's hoods, fans and doors as they were. They don't count toward passing. `worst_if_nothing_done_mg_m3` has no swaps either.
- A review lists who was over the limit in the last week, even if its pass mark is 50. If workers tie for worst, it names the first in the handbook.
- A retry's 400 comes first, then its 404, then `month_not_over`, and then the limit of 200 games. A null `seed` beside `retry_of` is as good as leaving it out.
- In a request to delete an account, a body that can't be read counts as a missing password. After five wrong passwords, each further try has to wait its turn, but a missing one doesn't count.
- A missing or wrong join code gets the same 403, whether or not the name is taken, and so does a body that can't be read. Without `JOIN_CODE`, any `code` is ignored.
- An empty `JOIN_CODE` is too short, and isn't the same as none. Its length is counted in Unicode code points.
- One address can make up to 600 accounts an hour.
