// The routes for playing a game.
import json { Json }
import server/http { Created, Reply, Request, Response, SignedIn }
import server/private_rows { Private }
import server/verbs { Verbs }
import ./access
import ./air_view { AirView }
import ./conditions { Deal, Seed }
import ./controls { Fan, Hood }
import ./factory { Door, Machine }
import ./game { Game, Move }
import ./game_view { GameSummary, GameView }
import ./refusal
import ./replies
import ./review { Review }
import ./rota { Worker }
import ./rota_view { RotaView }
import ./state { database }
import ./swaps { Swap }

pub fn add_routes(edit router: http.Router<Text>) {
  router.write("POST /games", create)
  router.read("GET /games", list)
  router.read("GET /games/:id", show)
  router.write("DELETE /games/:id", delete)
  router.read("GET /games/:id/air", show_air)
  router.read("GET /games/:id/rota", show_rota)
  router.write("POST /games/:id/hoods", buy_hood)
  router.write("PUT /games/:id/fans", set_fans)
  router.write("PUT /games/:id/doors", prop_doors)
  router.write("PUT /games/:id/swaps", set_swaps)
  router.write("POST /games/:id/courses", book_course)
  router.write("POST /games/:id/shifts", work_shift)
  router.read("GET /games/:id/review", show_review)
}

data NewGame is Json { seed: Seed?, retry_of: Text? }

fn create(caller: SignedIn<Text>, request: Request, new: NewGame) -> Response {
  // Unless the player picked the factory or has been shown it, it's drawn for this game alone.
  claim before Game.new(deal, origin) {
    if new.retry_of is some(id) {
      new.seed is none and origin == :retry(id) and any access.game(_, _, asked) returned earlier {
        asked == id and earlier.known_deal() == deal
      }
    } else if new.seed is some(given) {
      deal.seed() == given and origin is :given_seed
    } else {
      origin is :kept_secret and any conditions.draw() returned drawn { drawn == deal }
    }
  }

  database.write(request, caller, (state, tx) => {
    // No game that's already there changes.
    claim every key: (Text, Text) {
      (old state.games).row(key) is none
        or identical(state.games.row(key), (old state.games).row(key))
    }

    viewer = access.writer_for(tx)
    id = tx.new_id()
    started = match (new.seed, new.retry_of) {
      (none, none) => Game(conditions.draw(), :kept_secret)
      (some(seed), none) => Game(Deal(seed), :given_seed)
      (none, some(earlier)) => replies.retry(earlier, access.game(state, viewer, earlier))
      (some(_), some(_)) => fail refusal.explain(:retry_with_seed)
    }

    state.games.insert(viewer.key(id), Private(tx.user_id, started))
    Created(GameView(id, started)).respond()
  })
}

data GameList is Json { games: List<GameSummary> }

// A member has few enough games to send them all.
fn list(caller: SignedIn<Text>, request: Request) -> GameList {
  database.read(request, state => {
    viewer = access.viewer_for(caller)
    var games = List<GameSummary>()
    for row in state.games.all().under(viewer.member_id()).reversed() {
      listed = access.read_game(viewer, row.value()) else panic("a game is kept under its owner")
      games.push(GameSummary(row.key().1, listed))
    }

    GameList { games }
  })
}

fn delete(caller: SignedIn<Text>, request: Request, id: Str) -> Response {
  database.write(request, caller, (state, tx) => {
    claim if succeeds {
      state.games.differs_only_at(old state.games, (old tx.user_id, id))
    }

    viewer = access.writer_for(tx)
    _ = access.game(state, viewer, id)  // This fails unless the viewer has such a game.
    state.games.remove(viewer.key(id))
    http.empty(204)
  })
}

fn show(caller: SignedIn<Text>, request: Request, id: Str) -> GameView {
  database.read(request, state => GameView(id, access.game(state, access.viewer_for(caller), id)))
}

fn show_air(caller: SignedIn<Text>, request: Request, id: Str) -> AirView {
  shown = database.read(request, state => access.game(state, access.viewer_for(caller), id))
  replies.air(shown)
}

fn show_rota(caller: SignedIn<Text>, request: Request, id: Str) -> RotaView {
  database.read(request, state => replies.rota(access.game(state, access.viewer_for(caller), id)))
}

fn show_review(caller: SignedIn<Text>, request: Request, id: Str) -> Review {
  database.read(request, state => replies.review(access.game(state, access.viewer_for(caller), id)))
}

data HoodOrder is Json { machine: Machine, hood: Hood }

fn buy_hood(caller: SignedIn<Text>, request: Request, id: Str, order: HoodOrder) -> Response {
  play(caller, request, id, :buy_hood(order.machine, order.hood))
}

data FanPlan is Json { fans: List<Fan> }

fn set_fans(caller: SignedIn<Text>, request: Request, id: Str, plan: FanPlan) -> Response {
  play(caller, request, id, :set_fans(plan.fans))
}

data DoorPlan is Json { propped: List<Door> }

fn prop_doors(caller: SignedIn<Text>, request: Request, id: Str, plan: DoorPlan) -> Response {
  play(caller, request, id, :prop_doors(plan.propped))
}

data SwapPlan is Json { swaps: List<Swap> }

fn set_swaps(caller: SignedIn<Text>, request: Request, id: Str, plan: SwapPlan) -> Response {
  play(caller, request, id, :set_swaps(plan.swaps))
}

data Booking is Json { worker: Worker, machine: Machine }

fn book_course(caller: SignedIn<Text>, request: Request, id: Str, booking: Booking) -> Response {
  play(caller, request, id, :book_course(booking.worker, booking.machine))
}

data ShiftPlan is Json { day: Int, samplers: List<Worker> = [] }

fn work_shift(caller: SignedIn<Text>, request: Request, id: Str, plan: ShiftPlan) -> Response {
  play(caller, request, id, :work_shift(plan.day, plan.samplers))
}

// Checks and saves one move in a single change, and responds with the game as it then stands.
fn play(caller: SignedIn<Text>, request: Request, id: Str, move: Move) -> Response {
  database.write(request, caller, (state, tx) => {
    // No other game changes, such as the one that this is a retry of.
    claim state.games.differs_only_at(old state.games, (old tx.user_id, id))

    viewer = access.writer_for(tx)
    var played = access.game(state, viewer, id)
    view = replies.move(id, edit played, move)
    state.games.put(viewer.key(id), Private(tx.user_id, played))
    http.json_of(200, view)
  })
}
