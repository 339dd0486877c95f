# Where the Dust Goes

A workplace air game, played over HTTP. You're the trainee hygienist at a woodworking factory for twenty working days. You have 3,000 to spend on extraction hoods, two fans, ten doors, and three samplers a shift for eight workers. You can also swap their jobs, and send them on courses. Some machines are far dustier than the handbook says, and you aren't told which. Your score follows whoever breathes the most.

    +-----------+-----------+-------------+
    | store     | mill      | sanding     |
    : chipper   : rip_saw   : belt_sander :    The dots are doors. From the left, the outer
    |           | router    | hand_sander |    ones are loading_bay, east_door and yard_door.
    +----...----+----...----+-----...-----+    The others are named like store_mill.
    | office    : assembly  : canteen     :
    |           | trimmer   |             |
    +-----------+-----------+-------------+

## Running it

    stet build
    tmp/main

It listens on `HOST` and `PORT` (127.0.0.1:8080), and keeps its data in the folder `DATA` (data/). It opens an earlier build's data, but that build then can't, so take a backup if you may want to go back.

**On a server that strangers can reach, set `JOIN_CODE`,** or anyone can make accounts until it's full. `POST /join` then needs that exact text as its `code`, and gets 403 without it. Nothing else needs the code, so you can change or remove it without shutting anyone out. It must have at least 12 characters, or the server won't start. Wrong guesses aren't limited, so choose one that's hard to guess.

## Playing

```sh
url=127.0.0.1:8080
token=$(curl -s $url/join --json '{"name":"ann","password":"a long password"}' | jq -r .token)
api() { curl -s -H "Authorization: Bearer $token" "$@"; }
game=$url/games/$(api $url/games --json '{"seed":1}' | jq -r .id)

# Get some air moving, and see where it goes.
api -X PUT $game/doors --json '{"propped":["loading_bay","store_mill","east_door"]}'
api -X PUT $game/fans --json '{"fans":[{"from":"outdoors","to":"sanding","speed":"high"}]}'
api $game/air

# Monday's samples are back once Tuesday is over.
api $game/shifts --json '{"day":1,"samplers":["ada","cleo","eli"]}'
api $game/shifts --json '{"day":2,"samplers":["ben","dev","fay"]}'
api $game/hoods --json '{"machine":"belt_sander","hood":"booth"}'

# Eli's result is high and he has no hood, so Gus takes two of his hours on Fridays.
api -X PUT $game/swaps --json '{"swaps":[{"weekday":"friday","hours":[1,2],"worker":"eli","cover":"gus"}]}'

# Let the month run out, and find out who you missed.
for day in $(seq 3 20); do api $game/shifts --json "{\"day\":$day}" > /dev/null; done
api $game/review | jq '.score, .workers[0]'

# Have another go at the same factory.
api $url/games --json "{\"retry_of\":\"${game##*/}\"}"
```

| Route | What it does |
|-|-|
| `GET /factory` | The handbook: rooms, doors, machines, prices, each worker's rota and training, each day's wind, the rules for swaps and the terms for passing. It needs no account |
| `POST /join`, `POST /login`, `POST /logout` | Accounts. Joining needs a `code` too, if the server has one |
| `DELETE /me` | Deletes your account and its games. Always send `{"password":"your password"}`, however lately you logged in. One that's wrong, missing, null or not text gets 403 `bad_password`, and you keep everything |
| `POST /games` | Starts a game. Give a class the same `seed`, which anyone who knows it can rehearse. Send `{}` or a null `seed` for a secret factory. Or send `retry_of`, with the id of one of your games, for another go at its factory |
| `GET /games`, `GET /games/:id`, `DELETE /games/:id` | Your games. A sample's `mg_m3` is null while it's at the lab, and its `tasks` are what its wearer really did |
| `POST /games/:id/hoods` | Buys an `arm` or a `booth` for a machine |
| `PUT /games/:id/fans` | Sets both fans, `low` or `high`, in a window or between two rooms that share a door |
| `PUT /games/:id/doors` | Props these doors, and shuts the rest |
| `PUT /games/:id/swaps` | Replaces all the job swaps, and `[]` clears them |
| `POST /games/:id/courses` | Books a `worker` on a course for a `machine`. They're trained three days later, and a game has two places |
| `GET /games/:id/rota` | Everyone's week with the swaps made, and what they're trained on today |
| `GET /games/:id/air` | Today's airflow, and how well each hood is working. Looking is free |
| `POST /games/:id/shifts` | Works today's shift, with samplers on up to three people |
| `GET /games/:id/review` | After day 20: the score, whether you passed, who was over the limit in the last week, and everyone's exposure by day, machine and route. It also has everyone's `hours_swapped`, the score and averages without swaps, and the game's `seed`, if it has one |

A hood in a shut room is starved of air, and a strong draught spoils an arm. A fan that clears one room may be filling another. People's weeks are uneven, so read the rota before you trust one sample.

In a swap's hours, which run from 1 to 8, `worker` and `cover` each do the task that the handbook gives the other. Swaps are free, start with the next shift, and repeat every week. Each weekday has four hours of them in all, and a break can't be swapped. `worker` needs a result back from the lab that's over the action level of 1.5 mg/m³, and both have to be trained today on any machine that they'd work. Everyone starts out trained on the machines in their own week. A swap only moves dust to someone else, and the score follows what people really breathed.

The score is 100 / (1 + (w / 3)²), rounded down, where w is the worst-exposed worker's average for the month in mg/m³. Good play gets about 80.

To pass, you need a score of 70 or more, and nobody may be over 3 mg/m³ on any of days 16 to 20, whether or not they wore a sampler. A game that was begun while the pass mark was 50 still passes with 50 or more, whatever its last week was like. The review's `pass_mark` says which applied.

A retry has the same dusty machines, the same closeness for each worker and the same daily workloads as the game that it came from, so the same moves give the same results. In every other way it's a new game. It starts on day 1 with the whole budget and no results, is judged on today's terms, and counts toward your 200. A game and its line in the list have `retry_of`, which is the id that you sent, even once that game is deleted, or else null. You can retry a game as often as you like, and retry a retry. An id that isn't one of your games gets 404, and one that's sent with a `seed` gets 400.

**A secret game can be retried only once its month is over,** since the retry would give its answers away. Until then you get 409 `month_not_over`. So does an unfinished game from before there were retries, whoever picked its seed.

A secret factory is like any other, but it has no seed, so there's none to search for. Its review has `"seed":null`, and so do those of its retries and of theirs. A retry is the only way to play it again.

**Tutors: grade a finished game only if its review's `seed` and its own `retry_of` are both null.** That's so just when it was a first go at a secret factory with no seed. Any other game could have been rehearsed.

**Secret games that earlier builds saved do have seeds, and those can still be found by searching,** in minutes, from a few days' samples. Finished or not, such a game keeps its factory, its terms and its review's `seed`, and so do its retries. So it isn't one to grade.

The factory and its figures are invented, so don't use them to assess a real workplace.

## What's proved, and what's only tested

| Proved | Only tested |
|-|-|
| As much air leaves each room as enters it. A room's vents make up any difference | What fans, hoods, doors and wind do, that the vents carry what the pressures drive through them, and that the air view shows those flows |
| No dust appears or vanishes during a shift. Each stream of air carries its share, and dust reaches a room only if air flows there from the dust's source | That with a steady source, a room's average for the shift is within 2% of the textbook equation for mixed rooms. A single hour can be further off |
| A machine gives off dust while someone works at it, less what its own hood catches. Hour by hour, each worker takes in just the dust in their room, and their own share of the dust at their machine | Looking up the day's wind, weekday and workload, each machine's dustiness and each worker's closeness. Ten whole shifts are within 0.5% plus 0.01 mg/m³ of figures that figures/shifts.py works out without the program |
| In a swap's hours, each of the two does the other's task, and at other times everyone does their own. Every hour keeps its tasks and its dust, and whoever isn't swapped that day breathes just what they would have | That a game's rota shows those tasks |
| Everyone always has their usual break, and nobody works a machine unless it's in their own week or their course is over. A course takes three days, and a game has at most two | What the handbook and a game's rota list as `trained_on` |
| A game's view lists every sample, with the tasks that its wearer did. The result is their exposure for that shift, and is withheld until the next day's shift is over, or the month is | That the view shows the right money, hoods, fans, doors, swaps, courses and `retry_of` |
| Until the month is over, a game tells you nothing about its factory or anyone's exposure beyond its `retry_of` and the results that are back from the lab. That covers its view, its line in the list, the air view, the rota, the review's refusal, and each move's reply or refusal. No refusal depends on those results, except a swap's | No test checks whether the time that a reply takes gives a hint |
| A new game has the seed that you gave, or the factory of the game that you retried, or else a secret factory with no seed. A review has its game's seed, or none if there's none. Only a retry has a `retry_of` | That a given seed plays as it always has, that every digit of it changes the month, and the tutor's rule as a whole |
| A new secret factory has the usual percentages of dust and closeness, in some order. Each machine's workload on each day is a random number of its own, from 75 to 125 | That every order is as likely, and is picked by other random numbers than the workloads are. The test tries every way that a shuffle can go |
| A retry starts on today's terms, with nothing done. The same moves are accepted or refused as in the game that it came from, and give everyone the same exposures. Starting, playing or deleting one game changes no other | That the two reviews then have the same figures |
| A secret game can't be retried until its month is over, and that refusal gives no hint. Any other game can be retried on any day, but every game from before there were retries counts as secret | A retry's 400 and 404 |
| The score follows the worker with the highest average, and more dust for them never raises it. It's 50 or more just when nobody's average is over 3.000 mg/m³ | The score's formula, the score in the list of games, and that choosing two booths by sampling beats one fixed guess at them. A lucky plan can still pass without a sample |
| A new game passes just when its score is 70 or more, and nobody was over 3 mg/m³ on any of days 16 to 20. One on the old terms passes just when its score is 50 or more. The review has the game's own pass mark, and lists just those who were over in the last week | That the handbook gives the new terms |
| The review has the score, the worst-exposed worker, and everyone's exposure on each day. Each worker's sources add up to their average. The score and averages without swaps are those of the handbook's rota, with each day's hoods, fans and doors | Which machine and route each share is credited to, the order of the workers and their sources, `hours_swapped`, and the review's other figures |
| A move is accepted just when the month isn't over and its rules allow it. It changes only what it names, and a refused move changes nothing. You can't spend over 3,000, use more than two fans or three samplers, work any day but today, or set a swap without its evidence and training | Which refusal is given, that moves which arrive together take turns, and that an accepted one outlasts a crash, a power cut or a full disk |
| While a game exists, no route changes its factory, whether that's secret, its `retry_of`, its terms, or a day that was worked in it | That deleting a game removes it |
| Only a game's owner can open or change it | That strangers can't tell that it exists, and that deleting an account deletes its games |
| No route but `DELETE /me` removes an account | That it needs the right password, at any time after logging in, and the limit on wrong ones |
| While the server has a join code, nobody is signed up unless their request's `code` equals it | Reading `JOIN_CODE` and refusing a short one, that the right code does let someone in, that the refusal is the same for any name, and that the code is in no reply or log |

These gaps apply to the whole table:
- **Requests and replies.** It's only tested that each route reads its request rightly, makes and saves the move that was asked for, and sends just the proved answer as JSON.
- **Games from earlier builds.** The proofs are about this build. It's only tested that an older game keeps its seed, its terms and its days, is read as secret if it didn't save who picked its seed, and plays like its retry. Its results can give its seed away, and with that, everything else.
- **What's trusted.** The proofs trust sign-in, the store, and that Stet's `Random`, which is keyed by the operating system, is fair and can't be predicted. They don't rule out a panic.

The limit of 200 games for an account isn't proved, but is checked on every save.
