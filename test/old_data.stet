// What the old_data_* scripts share. Each opens an archive of the data folder that an earlier build
// left behind, so don't make an archive again with a later build.
import exec
import io
import json { Json }
import web
import ./built

pub data Game is Json { id: Text, retry_of: Text?, today: Int? }
data Games is Json { games: List<Game> }

// Unpacks an archive, starts the server on it, and logs in as Ann.
pub fn open(archive: [u8]) -> (exec.Child, web.Client) {
  io.save("old.tar.gz", archive)
  if exec.run("tar -xzf old.tar.gz").output_if_ok() is none { panic("the data wasn't unpacked") }

  server = built.start()
  (server, built.sign_in("/login"))
}

// Newest first.
pub fn games(api: web.Client) -> List<Game> { api.get_json<Games>("/games").games }

// The body that starts a retry of a game.
pub fn retry_of(game: Game) -> Text { json.object().put("retry_of", game.id).finish() }

pub fn is_too_soon_to_retry(api: web.Client, game: Game) -> Bool {
  built.status_of_post(api, "/games", retry_of(game)) == 409
}
