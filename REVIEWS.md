# Reviews

## 2027-01-09, at d45c8e8: one bug found

### Bug: a player can find a secret game's seed on day 6, and read its review in advance
**Input.** It takes one account, and nothing but replies and the rules of the factory.
1. Start 200 games with `{}`. In each, leave the doors shut, and set both fans on high to outdoors, from sanding and from assembly. Work days 1 to 5, with samplers on ada, ben and fay on days 2, 3 and 4. All 200 take about two seconds.
2. Those three then meet dust from only the chipper, the rip saw and the router. With the handbook and the air view, a game's nine results give their closeness, those machines' dustiness, and the machines' workloads on the three days. Each of the 200 games had just one set of figures that fitted.
3. Try seeds against all 200 games together, since any one will do. `random.stream(seed, day)` is xoshiro256**, with SplitMix64 started at `seed + 4 * day * 0x9e3779b97f4a7c15`, and a workload is `75 + (51 * next >> 64)`. The chipper's three workloads rule out nearly every seed, so a short C program with AVX-512 tried about 2.5 billion a second on four cores. Check a match against the dustiness and closeness too, since the workloads alone can match by chance.
4. Delete the other games, start one with the seed that was found, repeat days 1 to 5, and play it to its review.

**The right answer.** This shouldn't be within a player's reach. Rule 4 in NOTES.md says that until the month is over, samplers are my only way to learn what anyone breathed. NOTES.md also says that a secret seed has fifteen digits "so that a player can't try them all against their samples", and it's only given seeds and retries that it rules out for grading.

**What the program did.** After 19 minutes, the search gave 726598447278 for a game whose results for ada, ben and fay were 3.405, 3.109 and 7.518 on day 2, then 3.404, 2.823 and 2.725, and then 3.334, 2.919 and 8.157. That game was on day 6, and its review and its retry both got 409 `month_not_over`. Games with that seed showed everyone's exposure all the same, including the five workers who never wore a sampler.

I rehearsed all 15 pairs of booths from day 6, with every door propped and both fans on high into the mill and sanding. Only the chipper and the trimmer passed, and the trimmer's worker, eli, was never sampled. Played that way, the secret game passed with 72. Its review had that seed, and equalled the rehearsal's in every figure.

At that speed, a search takes about half an hour on average, and it should take less with more accounts. I ran two. I stopped the first after 17 minutes, at a match that proved to be chance.

### What else was tried, on the built server
All of this behaved as it should.
- **A full or failing disk,** with four players at work: a limit on file size, and injected ENOSPC and EIO on writes and syncs. Moves got 507 or 503, reads went on, and play resumed once the fault ended. After a kill, each game was just as its last accepted reply had shown it. A trace showed a new game and a shift being synced before their replies.
- **Full memory.** With a limit of 128 MB, a move got 507 at 3,986 games, and all of them were there after a kill.
- **6,000 finished games** in 30 accounts. A list of 200 took 6 ms, 120 callers at once each got their reviews within 2 s, and a restart after a kill took half a second and kept every score.
- **The review's figures that are only tested,** in 25 random months with swaps. All 2,288 sources were within 0.003 mg/m³ of a separate model that was fed from each day's air view and rota. The order of workers and sources, `hours_swapped`, `days_sampled`, `days_over_limit`, the factory's average and `worst_if_nothing_done_mg_m3` were right too.
- **Accounts.** Odd names and passwords, twelve callers joining under one name, a logout across a kill, one idempotency key in two accounts, and 25 deletions of an account while seven callers played in it.
- Misspelled and repeated fields, and the example in README.md.

Not tried: a real power cut, or a disk that's really full.

### Known gaps, for the owner to decide
The last review's four still stand. Here is one more.

5. **For ten minutes after logging in, `DELETE /me` ignores the password, even a wrong one.** `{"password":"not the password"}` got 204, and the account was gone. A comment in src/accounts.stet shows that the ten minutes are deliberate, but README.md and NOTES.md don't say when a password is needed. A client that asks for one as a confirmation would delete the account and its games whatever was typed.

## 2027-01-09, at 3a4171a: no bug found

### What was tried, on the built server
- 300 months of random moves, about 37,000 in all, against a separate model of the rules. Refusals, samples, lab delays, rotas, training, the air's balance, scores and passes all agreed. A retry of each month gave the same replies and review, and another without the swaps gave the review's figures without swaps.
- 60 random plans, from all doors shut to all propped, against figures/shifts.py. One shift of each was compared, and everyone was within 0.5% plus 0.01 mg/m³.
- Odd and oversized bodies, ids, seeds, days, hours and join codes. A stranger on someone else's game, a name that's taken again after its account is deleted, and an idempotency key that's repeated after a restart.
- Sixteen callers racing for one shift and for the last of 200 games, six for the budget, and twelve kills while shifts were being saved. Nothing was lost or done twice.
- Data that was cut short, reached through a link, or already open in another server. It was either read whole, or refused with a message.
- Data from three earlier builds, the first among them. A replayed retry of a game from each had that game's exposures and score.
- A shift's median reply time was within 2% across six seeds. A short search found no blind plan that beats the known one, which passes 31 of seeds 0 to 199.

Not tried: a full disk, a power cut, or a faster way to find a seed than trying them all.

### Known gaps, for the owner to decide
1. **An unfinished secret game can't be retried,** though the ticket allows any of my games. `{"retry_of":…}` gets 409 `month_not_over` until day 20 is worked, which keeps rule 4. An unfinished game from before retries gets it too, even with a given seed, as the day-4 game of seed 148 in test/before_swaps.tar.gz does. This is the open question in NOTES.md.
2. **A rehearsed game looks just like a secret one.** Finish a `{}` game, start another with its review's `seed`, and make the same moves. The two views and reviews differ only in the id, and both have `retry_of` null. NOTES.md says that a given seed's score isn't for grading, but no reply says which kind a game is.
3. **A secret game that the first build began keeps its nine-digit seed.** One that was carried over on day 6 ended with seed 683722122. Commit 2953bc5 puts the search for such a seed at a minute, so rule 4 is weak for those games. It matters only if any are still being played.
4. **Join codes and accounts are barely limited,** as was settled earlier. One client tried 5,000 wrong codes in 0.6 s, and the right one then worked. Without a code, it made 600 accounts in 6 s before it got 429.
