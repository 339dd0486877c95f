// Fills an account with secret games, against the built server and the system's real randomness.
// By chance alone, it fails less than once in ten billion runs.
import exec
import json { Json }
import web
import ./built { start, work }

data Game is Json { id: Text }
data MachineReview { machine: Text, percent_of_usual_dust: Int }
data WorkerReview { worker: Text, percent_of_usual_closeness: Int }
data Review is Json { seed: Int?, machines: List<MachineReview>, workers: List<WorkerReview> }

const games = 200

// Plays a secret game with nothing done, and returns its review.
fn idle_review(api: web.Client) -> List<u8> {
  game = api.post_json<Game>("/games", `{}`)
  for day in 1..=20 { _ = work(api, game.id, day) }
  api.get("/games/{game.id}/review").body
}

fn main() {
  server = start()
  api = built.sign_in("/join")

  var sent = Set<List<u8>>(), dustiest = Set<Text>(), closest = Set<Text>()
  for _ in 0..games { sent.add(idle_review(api)) }
  if sent.size != games { panic("two secret games were alike") }

  for body in sent {
    review = json.decode<Review>(body)
    if review.seed is not none { panic("a secret game has a seed") }

    machines = review.machines.sorted_by(it => it.percent_of_usual_dust)
    if machines.map(it => it.percent_of_usual_dust) != [25, 35, 50, 100, 200, 400] {
      panic("a factory's machines aren't the usual six")
    }

    workers = review.workers.sorted_by(it => it.percent_of_usual_closeness)
    if workers.map(it => it.percent_of_usual_closeness) != [70, 80, 90, 100, 100, 110, 130, 190] {
      panic("a factory's workers aren't the usual eight")
    }

    dustiest.add(machines[5].machine)
    closest.add(workers[7].worker)
  }

  if dustiest.size != 6 { panic("a machine is never the dustiest") }
  if closest.size != 8 { panic("a worker is never the closest") }
  _ = exec.stop(server, :term, 10s)
}
