// The routes for playing a game.
import json { Json }
import server/http { Created, Reply, Request, Response, SignedIn }
import server/private_rows { Private }
import server/verbs { Verbs }
import ./access
import ./game { Game, Seed, max_seed }
import ./state { database }

pub fn add_routes(edit router: http.Router<Text>) {
  router.write("POST /games", create)
  router.read("GET /games/:id", show)
}

data NewGame is Json { seed: Seed? }
data GameView is Json { id: Text }

fn create(caller: SignedIn<Text>, request: Request, new: NewGame) -> Response {
  database.write(request, caller, (state, tx) => {
    id = tx.new_id()
    started = Game(new.seed else Random.below(max_seed + 1))
    state.games.insert(access.writer_for(tx).key(id), Private(tx.user_id, started))
    Created(GameView { id }).respond()
  })
}

fn show(caller: SignedIn<Text>, request: Request, id: Str) -> GameView {
  database.read(request, state => {
    _ = access.game(state, access.viewer_for(caller), id)
    GameView { id }
  })
}
