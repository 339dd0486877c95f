"""Works out the exposures that src/exposure.tests expects, without running any of the program.

Run it as `python3 figures/shifts.py`. If the factory is retuned, change the tables here by hand,
and put the new figures in the test. It uses floats, relaxation and Runge-Kutta, where the program
uses whole numbers, elimination and small steps.
"""
from collections import Counter

VOLUMES = dict(store=360, mill=420, sanding=180, office=90, assembly=300, canteen=120)
NORTH_ROOMS = ["store", "mill", "sanding"]
OUTER_DOORS = dict(
    loading_bay=("store", "west"), east_door=("sanding", "east"), yard_door=("canteen", "east"))
INNER_DOORS = ["store_mill", "store_office", "mill_sanding", "mill_assembly", "sanding_canteen",
               "office_assembly", "assembly_canteen"]
ROOM_OF_TASK = dict(
    chip="store", stock="store", saw="mill", rout="mill", stack="mill", belt="sanding",
    finish="sanding", inspect="sanding", trim="assembly", glue="assembly", desk="office",
    rest="canteen")
ARM, BOOTH = (400, 60), (900, 95)  # m³ an hour, and percent caught

# Each machine goes by its task, and has its usual mg an hour and seed 7's percentage of that.
MACHINES = dict(chip=(1500, 25), saw=(1200, 400), rout=(1200, 50), belt=(1200, 100),
                finish=(900, 35), trim=(1100, 200))
CLOSENESS = [100, 100, 80, 110, 90, 190, 70, 130]

# A day has its wind, each machine's workload, and each worker's tasks from Ada's to Hana's.
DAYS = {
    16: ("south", [112, 97, 96, 125, 124, 118], """
        saw saw stack saw rest saw saw stack
        desk stack rout rout rest stack rout glue
        belt belt inspect rest belt belt glue belt
        glue finish finish rest finish glue glue finish
        glue trim trim glue rest glue trim trim
        stock desk chip rest stock stack stock chip
        stack saw saw stack rest saw stack chip
        desk desk stock desk desk rest inspect desk"""),
    12: ("north", [98, 123, 108, 119, 113, 93], """
        saw saw stack saw rest saw saw stack
        stack rout rout rout rest rout stack rout
        belt belt inspect rest belt belt glue belt
        glue finish finish rest finish glue glue finish
        glue trim trim glue rest glue trim trim
        chip chip chip rest chip chip chip stock
        stock chip chip rout rest rout stack stack
        desk desk stock desk desk rest inspect desk"""),
    8: ("east", [111, 124, 79, 105, 112, 125], """
        saw saw stack saw rest saw saw stack
        stack rout rout rout rest rout stack rout
        belt belt glue rest glue trim glue glue
        finish finish finish rest finish finish inspect finish
        glue trim trim glue rest glue trim trim
        stock desk chip rest stock stack stock chip
        inspect belt belt belt rest belt belt inspect
        desk desk stock desk desk rest inspect desk"""),
    19: ("west", [113, 103, 117, 90, 104, 82], """
        saw saw stack saw rest saw saw stack
        stack rout rout rout rest rout stack rout
        belt belt inspect rest belt belt glue belt
        finish finish finish rest finish finish inspect finish
        trim trim trim glue rest trim trim trim
        chip chip chip rest chip chip chip stock
        glue finish finish finish rest trim trim glue
        desk desk stock desk desk rest inspect desk"""),
    10: (None, [86, 109, 119, 90, 101, 86], """
        saw saw stack stock rest stack chip stock
        stack rout rout rout rest rout stack rout
        belt belt inspect rest belt belt glue belt
        finish finish finish rest finish finish inspect finish
        trim trim trim glue rest trim trim trim
        stock desk chip rest stock stack stock chip
        glue glue stock chip rest chip chip stock
        desk desk stock desk desk rest inspect desk"""),
}

PLANS = dict(
    untouched=dict(hoods={}, fans=[], propped=[]),
    fitted=dict(
        hoods=dict(saw=ARM, trim=BOOTH, belt=ARM),
        fans=[("outdoors", "mill", 1800), ("sanding", "canteen", 700)],
        propped=["loading_bay", "store_mill", "mill_sanding", "east_door", "office_assembly"]),
)


def ventilate(wind, hoods, fans, propped):
    """Returns the m³ an hour from each space to each other, and the percent that each hood catches."""
    def on_wall(wall):
        return 0 if wind is None else 3 if wind == wall else -1

    def door(name, a, b, pascals):
        return (a, b, 400 * pascals, 400, 250) if name in propped else (a, b, 15 * pascals, 15, 0)

    # An opening has its two sides, its flow at equal pressures, its flow for a pascal, and eddies.
    openings = [("outdoors", room, 35 * on_wall("north" if room in NORTH_ROOMS else "south"), 35, 120)
                for room in VOLUMES]
    openings += [door(name, "outdoors", room, on_wall(wall)) for name, (room, wall) in OUTER_DOORS.items()]
    openings += [door(name, *name.split("_"), 0) for name in INNER_DOORS]
    blowers = fans + [(ROOM_OF_TASK[task], "outdoors", rated) for task, (rated, _) in hoods.items()]
    openings += [(a, b, rated, rated / 50, 0) for a, b, rated in blowers]

    pressure, flows = Counter(), Counter()
    for _ in range(2000):
        for room in VOLUMES:
            own = [it for it in openings if room in it[:2]]
            surplus = sum((push + ease * (pressure[a] - pressure[b])) * (1 if b == room else -1)
                          for a, b, push, ease, _ in own)
            pressure[room] += surplus / sum(it[3] for it in own)

    for a, b, push, ease, eddies in openings:
        net = push + ease * (pressure[a] - pressure[b])
        flows[a, b] += max(net, 0) + eddies
        flows[b, a] += max(-net, 0) + eddies

    caught = Counter()
    for task, (rated, best) in hoods.items():
        room = ROOM_OF_TASK[task]
        draught = sum(flow for (_, b), flow in flows.items() if b == room)
        loss = min(max((draught - 1500) // 50, 0), 30) if (rated, best) == ARM else 0
        caught[task] = int((best - loss) * min(round(rated * (1 + pressure[room] / 50)), rated) // rated)
    return flows, caught


def exposures(day, plan):
    """Returns each worker's average µg/m³, by V dC/dt = G + ΣQC(in) - ΣQC(out) for each room."""
    wind, workloads, rota = DAYS[day]
    flows, caught = ventilate(wind, **plan)
    escapes = {task: 1000 * usual * dustiness / 100 * workload / 100 * (1 - caught[task] / 100)
               for (task, (usual, dustiness)), workload in zip(MACHINES.items(), workloads)}

    def slope(levels, running):
        gains = Counter()
        for task in running:
            gains[ROOM_OF_TASK[task]] += escapes[task]
        for (a, b), flow in flows.items():
            gains[a] -= flow * levels.get(a, 0)
            gains[b] += flow * levels.get(a, 0)
        return {room: gains[room] / volume for room, volume in VOLUMES.items()}

    steps = 1200
    levels, averages = dict.fromkeys(VOLUMES, 0), [0] * 8
    for tasks in zip(*(line.split() for line in rota.strip().splitlines())):
        running = set(tasks) & set(MACHINES)
        for _ in range(steps):
            halfway = {room: levels[room] + rate / steps / 2 for room, rate in slope(levels, running).items()}
            levels = {room: levels[room] + rate / steps for room, rate in slope(halfway, running).items()}
            for at, task in enumerate(tasks):
                at_face = escapes.get(task, 0) / 900 * CLOSENESS[at] / 100
                averages[at] += (halfway[ROOM_OF_TASK[task]] + at_face) / steps / 8
    return [round(average) for average in averages]


for name, plan in PLANS.items():
    for day in DAYS:
        figures = ", ".join(f"{level:_}" for level in exposures(day, plan))
        print(f"({day}, {name}, [{figures}]),")

for day, (wind, _, _) in DAYS.items():
    print(f"fitted hoods catch {dict(ventilate(wind, **PLANS['fitted'])[1])} on day {day}")
