# Reviews

## 2027-01-09, at 3a4171a: no bug found

### What was tried, on the built server
- 300 months of random moves, about 37,000 in all, against a separate model of the rules. Refusals, samples, lab delays, rotas, training, the air's balance, scores and passes all agreed. A retry of each month gave the same replies and review, and another without the swaps gave the review's figures without swaps.
- 60 random plans, from all doors shut to all propped, against figures/shifts.py. One shift of each was compared, and everyone was within 0.5% plus 0.01 mg/m³.
- Odd and oversized bodies, ids, seeds, days, hours and join codes. A stranger on someone else's game, a name that's taken again after its account is deleted, and an idempotency key that's repeated after a restart.
- Sixteen callers racing for one shift and for the last of 200 games, six for the budget, and twelve kills while shifts were being saved. Nothing was lost or done twice.
- Data that was cut short, reached through a link, or already open in another server. It was either read whole, or refused with a message.
- Data from three earlier builds, the first among them. A replayed retry of a game from each had that game's exposures and score.
- A shift's median reply time was within 2% across six seeds. A short search found no blind plan that beats the known one, which passes 31 of seeds 0 to 199.

Not tried: a full disk, a power cut, or a faster way to find a seed than trying them all.

### Known gaps, for the owner to decide
1. **An unfinished secret game can't be retried,** though the ticket allows any of my games. `{"retry_of":…}` gets 409 `month_not_over` until day 20 is worked, which keeps rule 4. An unfinished game from before retries gets it too, even with a given seed, as the day-4 game of seed 148 in test/before_swaps.tar.gz does. This is the open question in NOTES.md.
2. **A rehearsed game looks just like a secret one.** Finish a `{}` game, start another with its review's `seed`, and make the same moves. The two views and reviews differ only in the id, and both have `retry_of` null. NOTES.md says that a given seed's score isn't for grading, but no reply says which kind a game is.
3. **A secret game that the first build began keeps its nine-digit seed.** One that was carried over on day 6 ended with seed 683722122. Commit 2953bc5 puts the search for such a seed at a minute, so rule 4 is weak for those games. It matters only if any are still being played.
4. **Join codes and accounts are barely limited,** as was settled earlier. One client tried 5,000 wrong codes in 0.6 s, and the right one then worked. Without a code, it made 600 accounts in 6 s before it got 429.
