// The routes for playing a game.
import error
import json { Json }
import server/http { Created, Reply, Request, Response, SignedIn }
import server/private_rows { Private }
import server/verbs { Verbs }
import ./access
import ./air_view { AirView }
import ./conditions { Seed, max_seed }
import ./controls { Fan, Hood }
import ./factory { Door, Machine }
import ./game { Game }
import ./game_view { GameView }
import ./state { database }

pub fn add_routes(edit router: http.Router<Text>) {
  router.write("POST /games", create)
  router.read("GET /games/:id", show)
  router.read("GET /games/:id/air", show_air)
  router.write("POST /games/:id/hoods", buy_hood)
  router.write("PUT /games/:id/fans", set_fans)
  router.write("PUT /games/:id/doors", prop_doors)
}

data NewGame is Json { seed: Seed? }

fn create(caller: SignedIn<Text>, request: Request, new: NewGame) -> Response {
  database.write(request, caller, (state, tx) => {
    id = tx.new_id()
    started = Game(new.seed else Random.below(max_seed + 1))
    state.games.insert(access.writer_for(tx).key(id), Private(tx.user_id, started))
    Created(GameView(id, started)).respond()
  })
}

fn show(caller: SignedIn<Text>, request: Request, id: Str) -> GameView {
  database.read(request, state => GameView(id, access.game(state, access.viewer_for(caller), id)))
}

fn show_air(caller: SignedIn<Text>, request: Request, id: Str) -> AirView {
  shown = database.read(request, state => access.game(state, access.viewer_for(caller), id))
  AirView(shown.controls, factory.wind_on(1))
}

data HoodOrder is Json { machine: Machine, hood: Hood }

fn buy_hood(caller: SignedIn<Text>, request: Request, id: Str, order: HoodOrder) -> Response {
  play(caller, request, id, played => played.controls.buy_hood(order.machine, order.hood))
}

data FanPlan is Json { fans: List<Fan> }

fn set_fans(caller: SignedIn<Text>, request: Request, id: Str, plan: FanPlan) -> Response {
  play(caller, request, id, played => played.controls.set_fans(plan.fans))
}

data DoorPlan is Json { propped: List<Door> }

fn prop_doors(caller: SignedIn<Text>, request: Request, id: Str, plan: DoorPlan) -> Response {
  play(caller, request, id, played => played.controls.prop_doors(plan.propped))
}

// Checks and saves one move in a single change, and responds with the game as it then stands.
fn play(
  caller: SignedIn<Text>,
  request: Request,
  id: Str,
  move: fn(edit Game) fails controls.Refusal,
) -> Response {
  database.write(request, caller, (state, tx) => {
    viewer = access.writer_for(tx)
    var played = access.game(state, viewer, id)
    move(edit played) catch refusal { fail explain(refusal) }
    state.games.put(viewer.key(id), Private(tx.user_id, played))
    http.json_of(200, GameView(id, played))
  })
}

table explain(refusal: controls.Refusal) -> error.Error {
  :over_budget   => error.conflict("There isn't enough money left.", code: "over_budget")
  :hood_is_fixed => error.conflict("A hood can only be upgraded.", code: "hood_is_fixed")
  :too_many_fans => error.bad_request("There are only two fans.", code: "too_many_fans")
  :no_opening    => error.bad_request("A fan needs a window, or a wall with a door.", code: "no_opening")
  :opening_taken => error.bad_request("Two fans can't share an opening.", code: "opening_taken")
}
