# Where the Dust Goes

A workplace air game, played over HTTP. You're the trainee hygienist at a woodworking factory for twenty working days. You have 3,000 to spend on extraction hoods, two fans, ten doors, and three samplers a shift for eight workers. Some machines are far dustier than the handbook says, and you aren't told which. Your score follows whoever breathes the most.

    +-----------+-----------+-------------+
    | store     | mill      | sanding     |
    : chipper   : rip_saw   : belt_sander :    The dots are doors. From the left, the outer
    |           | router    | hand_sander |    ones are loading_bay, east_door and yard_door.
    +----...----+----...----+-----...-----+    The others are named like store_mill.
    | office    : assembly  : canteen     :
    |           | trimmer   |             |
    +-----------+-----------+-------------+

## Running it

    stet build
    tmp/main

It listens on `HOST` and `PORT` (127.0.0.1:8080), and keeps its data in the folder `DATA` (data/).

## Playing

```sh
url=127.0.0.1:8080
token=$(curl -s $url/join --json '{"name":"ann","password":"a long password"}' | jq -r .token)
api() { curl -s -H "Authorization: Bearer $token" "$@"; }
game=$url/games/$(api $url/games --json '{"seed":1}' | jq -r .id)

# Get some air moving, and see where it goes.
api -X PUT $game/doors --json '{"propped":["loading_bay","store_mill","east_door"]}'
api -X PUT $game/fans --json '{"fans":[{"from":"outdoors","to":"sanding","speed":"high"}]}'
api $game/air

# Monday's samples are back once Tuesday is over.
api $game/shifts --json '{"day":1,"samplers":["ada","cleo","eli"]}'
api $game/shifts --json '{"day":2,"samplers":["ben","dev","fay"]}'
api $game/hoods --json '{"machine":"belt_sander","hood":"booth"}'

# Let the month run out, and find out who you missed.
for day in $(seq 3 20); do api $game/shifts --json "{\"day\":$day}" > /dev/null; done
api $game/review | jq '.score, .workers[0]'
```

| Route | What it does |
|-|-|
| `GET /factory` | The handbook: rooms, doors, machines, prices, each worker's rota and each day's wind. It needs no account |
| `POST /join`, `POST /login`, `POST /logout`, `DELETE /me` | Accounts |
| `POST /games` | Starts a game. Give a class the same `seed`, or send `{}` for a secret one |
| `GET /games`, `GET /games/:id`, `DELETE /games/:id` | Your games. A sample's `mg_m3` is null while it's at the lab |
| `POST /games/:id/hoods` | Buys an `arm` or a `booth` for a machine |
| `PUT /games/:id/fans` | Sets both fans, `low` or `high`, in a window or between two rooms that share a door |
| `PUT /games/:id/doors` | Props these doors, and shuts the rest |
| `GET /games/:id/air` | Today's airflow, and how well each hood is working. Looking is free |
| `POST /games/:id/shifts` | Works today's shift, with samplers on up to three people |
| `GET /games/:id/review` | After day 20: the score, and everyone's exposure by day, machine and route |

A hood in a shut room is starved of air, and a strong draught spoils an arm. A fan that clears one room may be filling another. People's weeks are uneven, so read the rota before you trust one sample.

The score is 100 / (1 + (w / 3)²), rounded down, where w is the worst-exposed worker's average for the month in mg/m³. It takes 50 to pass, and good play gets about 80. The factory and its figures are invented, so don't use them to assess a real workplace.

## What's proved, and what's only tested

| Proved | Only tested |
|-|-|
| As much air leaves each room as enters it. A room's vents make up any difference | That this difference is what the pressures drive through the vents, to within rounding, and what fans, hoods, doors and wind do |
| Moving dust neither makes nor loses any. It never reaches a room unless air flows there from its source's room | The amounts, which are compared with the textbook equation for mixed rooms, to within 2% |
| What someone takes in from a machine depends on its dust only where and when they were there | Adding that up, and matching each worker to their rota and each machine to its hood |
| Every sample is listed. Its result is its wearer's exposure for that shift, and is withheld until the next day's shift is over, or the month is | Turning that into the reply |
| A game gives out its full record for the review only after the twentieth shift | That no other reply gives a hint, and that the review's sources add up |
| The score is that of the worker with the highest average, and more dust for them never raises it. It's 50 or more just when nobody's average, rounded down to a µg/m³, is over 3 mg/m³ | Turning that into the review, and that sampling beats guessing |
| The hoods never cost more than the budget. There are never more than two fans, or three samplers a shift. No move alters a day that was worked, and a refused move alters nothing | That moves which arrive together take turns, and that an accepted one outlasts a crash, a power cut or a full disk |
| A saved game can be opened only as its owner, given that sign-in is right | That strangers can't tell that it exists |

That only its owner changes a game is checked on every save, as is the limit of 200 games for an account.
