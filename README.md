# Where the Dust Goes

This is a game for trainee occupational hygienists, played over HTTP. You look after the air in a woodworking factory for twenty working days. You have 3,000 to spend on extraction hoods, two fans, ten doors, and three samplers a shift for eight workers. You can also swap the workers' jobs, and send them on courses. Some machines are far dustier than the handbook says, and you aren't told which. Your score follows whoever breathes the most.

    +-----------+-----------+-------------+
    | store     | mill      | sanding     |
    : chipper   : rip_saw   : belt_sander :    The dots are doors. From the left, the outer
    |           | router    | hand_sander |    ones are loading_bay, east_door and yard_door.
    +----...----+----...----+-----...-----+    The others are named like store_mill.
    | office    : assembly  : canteen     :
    |           | trimmer   |             |
    +-----------+-----------+-------------+

The factory and its figures are invented, so don't use them to assess a real workplace.

## Play a first month

Build the server with Stet, and start it.

    stet build
    tmp/main

Then run this in another terminal. It needs `jq`, and `curl` 7.82 or later. It makes an account named ann, so to run it a second time, change `/join` to `/login`.

```sh
url=127.0.0.1:8080
token=$(curl -s $url/join --json '{"name":"ann","password":"a long password"}' | jq -r .token)
api() { curl -s -H "Authorization: Bearer $token" "$@"; }
id=$(api $url/games --json '{"seed":1}' | jq -r .id)
game=$url/games/$id

# Get some air moving, and see how much passes through the sanding room.
api -X PUT $game/doors --json '{"propped":["loading_bay","store_mill","east_door"]}' > /dev/null
api -X PUT $game/fans --json '{"fans":[{"from":"outdoors","to":"sanding","speed":"high"}]}' > /dev/null
api $game/air | jq -r '.rooms[] | select(.room == "sanding") | "Air through sanding: \(.in_m3_h) m³ an hour"'

# Monday's samples are back once Tuesday is over.
api $game/shifts --json '{"day":1,"samplers":["ada","cleo","eli"]}' > /dev/null
api $game/shifts --json '{"day":2,"samplers":["ben","dev","fay"]}' |
  jq -r '.samples[] | "Day \(.day), \(.worker): \(.mg_m3 // "at the lab")"'

# Buy a booth for Cleo's machine.
api $game/hoods --json '{"machine":"belt_sander","hood":"booth"}' | jq -r '"Money left: \(.money_left)"'

# Eli's result is high and he has no hood, so Gus takes two of his hours on Fridays.
api -X PUT $game/swaps --json '{"swaps":[{"weekday":"friday","hours":[1,2],"worker":"eli","cover":"gus"}]}' |
  jq -r '.swaps[] | "On \(.weekday), \(.cover) covers \(.worker)"'

# Let the month run out, and find out who you missed.
for day in $(seq 3 20); do api $game/shifts --json "{\"day\":$day}" > /dev/null; done
api $game/review | jq -r '"Score: \(.score)", "Passed: \(.passed)",
  "Worst exposed: \(.worst_worker), at \(.worst_mg_m3) mg/m³, mostly from the \(.workers[0].sources[0].machine)"'

# Have another go at the same factory.
api $url/games --json "{\"retry_of\":\"$id\"}" | jq -r '"The retry is on day \(.today)"'
```

You should see this:

```text
Air through sanding: 2070 m³ an hour
Day 1, ada: 3.817
Day 1, cleo: 4.615
Day 1, eli: 6.781
Day 2, ben: at the lab
Day 2, dev: at the lab
Day 2, fay: at the lab
Money left: 1500
On friday, gus covers eli
Score: 15
Passed: false
Worst exposed: eli, at 7.078 mg/m³, mostly from the trimmer
The retry is on day 1
```

That month fails, because Eli had the highest result and his trimmer never got a hood. Try to do better in the retry.

## For trainees

### The requests

Joining or logging in gives you a token. Send it with every request after that, as the example does.

| Request | What it does |
|-|-|
| `GET /factory` | Shows the handbook, which needs no account. It has the rooms, doors, machines and prices, each worker's rota and training, each day's wind, the rules for swaps and a new game's terms for passing. |
| `POST /join`, `POST /login` | Makes an account, or logs in to one, from a `name` and a `password`. Joining needs a `code` too, if the server has one. |
| `POST /logout` | Ends the session whose token you send. |
| `DELETE /me` | Deletes your account and its games. Always send `{"password":"your password"}`. If it's wrong, missing or not text, you get 403 `bad_password` and keep everything. |
| `POST /games` | Starts a game, and you can keep 200. Send `{}` or a null `seed` for a secret factory. To practice, send a `seed`, which always gives the same factory, or `retry_of` with the id of one of your games. |
| `GET /games`, `GET /games/:id` | Lists your games, or shows one. A sample's `mg_m3` is null while it's at the lab, and its `tasks` are what its wearer really did. |
| `DELETE /games/:id` | Deletes a game. |
| `POST /games/:id/hoods` | Buys an `arm` or a `booth` for a machine. |
| `PUT /games/:id/fans` | Sets both fans. Each is on `low` or `high`, in a window or between two rooms that share a door. |
| `PUT /games/:id/doors` | Props the doors that you name, and shuts the rest. |
| `PUT /games/:id/swaps` | Replaces all the job swaps. An empty list clears them. |
| `POST /games/:id/courses` | Books a `worker` on a course for a `machine`. They're trained three days later, and a game has two places. |
| `GET /games/:id/rota` | Shows everyone's week with the swaps made, and what they're trained on today. |
| `GET /games/:id/air` | Shows today's airflow, and how well each hood is working. Looking is free. |
| `POST /games/:id/shifts` | Works today's shift, with samplers on up to three people. |
| `GET /games/:id/review` | Shows the review, once day 20 is over. It has your score, whether you passed, who was over the limit in the last week, and everyone's exposure by day, machine and route. It also has everyone's `hours_swapped`, the score and averages without swaps, and the game's `seed`, if it has one. |

A hood in a shut room is starved of air, and a strong draught spoils an arm. A fan that clears one room may be filling another. People's weeks are uneven, so read the rota before you trust one sample.

### Scoring and passing

The score is 100 / (1 + (w / 3)²), rounded down, where w is the worst-exposed worker's average over all twenty shifts, in mg/m³. Good play gets about 80.

To pass, you need a score of 70 or more, and nobody may be over 3 mg/m³ on any of days 16 to 20, whether or not they wore a sampler. A game that was begun while the pass mark was 50 still passes with 50 or more, whatever its last week was like. The review's `pass_mark` says which applied.

### Swapping jobs

In a swap's hours, which run from 1 to 8, the `worker` and the `cover` each do the task that the handbook gives the other. Swaps are free, start with the next shift, and repeat every week. Each weekday has four hours of them in all, and a break can't be swapped.

The `worker` needs a result back from the lab that's over the action level of 1.5 mg/m³, and both people have to be trained today on any machine that they'd work. Everyone starts out trained on the machines in their own week. A swap only moves dust to someone else, and the score follows what people really breathed.

### Another go at the same factory

A retry has the same factory as the game that it came from, so the same moves give the same results. In every other way it's a new game. It starts on day 1 with the whole budget and no results, is judged on today's terms, and counts toward your 200. Its `retry_of`, which is also in the list of games, is the id that you sent, even once that game is deleted. Any other game's is null. An id that isn't one of your games gets 404, and one that's sent with a `seed` gets 400.

**A secret game can be retried only once its month is over,** since the retry would give its answers away. Until then you get 409 `month_not_over`. So does an unfinished game from before there were retries, whoever picked its seed. You can retry any other game, including a retry, on any day and as often as you like.

## For tutors

To have a class practice in the same factory, give them all the same `seed`. For a score that you'll grade, have each trainee start a secret game, by sending `{}`. A secret factory is like any other, but it has no seed, so there's none to search for, and a retry is the only way to play it again. Its review has `"seed":null`, and so do those of its retries and of theirs.

**Grade a finished game only if its review's `seed` and its own `retry_of` are both null.** They are both null only for a first go at a secret factory with no seed. Any other game could have been rehearsed.

**Secret games that earlier builds saved do have seeds, and those can still be found by searching,** in minutes, from a few days' samples. Finished or not, such a game keeps its factory, its terms and its review's `seed`, and so do its retries. So it isn't one to grade.

## For whoever runs the server

The server reads these variables from its environment.

| Variable | What it sets | If it isn't set |
|-|-|-|
| `HOST` and `PORT` | They give the address to listen on. | It listens on 127.0.0.1:8080. |
| `DATA` | It names the folder for accounts and games. | It uses data/. |
| `JOIN_CODE` | It's what a newcomer has to send to join. | Anyone may join. |

**On a server that strangers can reach, set `JOIN_CODE`,** or anyone can make accounts until it's full. `POST /join` then needs that exact text as its `code`, and gets 403 without it. Nothing else needs the code, so you can change or remove it without shutting anyone out. It must have at least 12 characters, or the server won't start. Wrong guesses aren't limited, so choose one that's hard to guess.

**Take a backup of the data before you run a new build.** The server opens an earlier build's data, but that build may then be unable to, so you'll need the backup if you want to go back.

## What's proved, and what's only tested

A rule that's *proved* has been checked by Stet for every possible case. One that's *only tested* has held in the cases that were tried. To check both, run `stet prove --thorough` and then `stet test --thorough --scripts`.

### Air and dust
**Proved.** As much air leaves each room as enters it, with its vents making up any difference. Dust goes only where the air takes it, and none appears or vanishes on the way. A machine gives off dust while someone works at it, less what its hood catches. Each worker breathes just the dust in the room that they're in, and their share of the dust at their machine.

**Only tested.** Fans, hoods, doors, vents and wind move as much air as they should, and each shift has its own day's wind and workloads. With a steady source, a room's average is within 2% of the textbook equation, though a single hour can be further off. Ten whole shifts are within 0.5% plus 0.01 mg/m³ of what figures/shifts.py works out without the program.

### Samples and secrets
**Proved.** A game lists every sample, with what its wearer did and breathed on that shift. The result is held back until the next day's shift is over, or the month is. Until the month is over, a game's replies and refusals reveal nothing about its factory or anyone's exposure, apart from those results and its `retry_of`. A game's factory never changes. A new secret game has no seed, its factory has the usual mix of dusty machines and workers' habits, and each machine's workload on each day is a random number of its own.

**Only tested.** A secret factory is as likely to have that mix in one order as in another. A given seed plays as it always has. The tutor's rule picks out just the first goes at secret factories. Nothing checks whether the time that a reply takes gives a hint.

### Moves, swaps and courses
**Proved.** A move is accepted just when the rules allow it. It changes only what it names, and a refused move changes nothing. You can't overspend, use more fans, samplers or courses than there are, or repeat or change a day that was worked. A swap needs a high result, and changes who does each task but not the work or its dust. Whoever isn't swapped breathes just what they would have. Nobody works a machine untrained, or loses their break.

**Only tested.** A refused move is given the right reason. Moves that arrive together take turns, and an accepted one outlasts a crash, a power cut or a full disk.

### Scores and reviews
**Proved.** The score follows the worker with the highest average, and more dust for them never raises it. A game keeps the terms that it began with, and passes just when it meets them. The review has the score, everyone's true exposure on each day, and just those who were over the limit in the last week. Each worker's sources add up to their average. The score and averages without swaps are those of the handbook's rota.

**Only tested.** The score follows the formula above, each source is credited to the right machine and route, and the review's other figures are right. Choosing two booths by sampling beats one fixed guess on average, though a lucky plan can pass without a sample.

### Retries
**Proved.** A retry starts afresh on today's terms, and the same moves give everyone the same exposures as before. A secret game can't be retried until its month is over, and any other game can, but every game from before there were retries counts as secret. Starting, playing or deleting one game changes no other.

**Only tested.** After the same moves, the two reviews have the same figures.

### Accounts
**Proved.** Only a game's owner can open or change it. While there's a join code, nobody gets an account without it. No request but `DELETE /me` removes an account.

**Only tested.** Deleting an account takes its password, and deletes its games. Strangers can't tell that a game exists. The server reads `JOIN_CODE` rightly, lets in those who send it, and keeps it out of its replies and its log.

### What the proofs leave out
- It's only tested that the server reads each request rightly, makes and saves the move that was asked for, and sends the proved answer. So is whatever else the handbook, a game, the list, the rota and the air view show.
- The proofs are about this build. It's only tested that an earlier build's games keep their factories, terms and days. An old secret game's results can give its seed away, and with that, everything else.
- The limit of 200 games isn't proved, but is checked on every save.
- The proofs trust Stet's sign-in and storage, and that its random numbers, which the operating system keys, are fair and can't be predicted. They don't rule out a request that ends in an internal error.
