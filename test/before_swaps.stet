// Checks that games which were saved before there were swaps still open, and can go on with swaps.
import exec
import io
import json { Json }
import settings
import web
import ./built { put, start }

// The data folder that the last build without swaps left behind, so don't make it again with a
// later one. Ann has two games that were begun like the scenes' `two_booths_game`. One is
// finished, and the other is on day 4.
const old_data = embed "before_swaps.tar.gz"

type Milligrams = Decimal(3)

data LoggedIn is Json { token: Text }
data Listed { id: Text, today: Int? }
data Games is Json { games: List<Listed> }
data Sample { day: Int, worker: Text, tasks: List<Text> }
data Game is Json { samples: List<Sample> }
data Week { worker: Text, hours: Map<Text, List<Text>> }
data Handbook is Json { workers: List<Week> }
data Swap is Json { weekday: Text, hours: List<Int>, worker: Text, cover: Text }

data WorkerReview {
  worker: Text,
  average_mg_m3: Milligrams,
  average_without_swaps_mg_m3: Milligrams,
  hours_swapped: Int,
  daily_mg_m3: List<Milligrams>,
}

data Review is Json {
  score: Int,
  score_without_swaps: Int,
  passed: Bool,
  over_limit_in_last_week: List<Text>,
  worst_if_nothing_done_mg_m3: Milligrams,
  workers: List<WorkerReview>,
}

fn check_finished(api: web.Client, id: Str) -> Review {
  review = api.get_json<Review>("/games/{id}/review")
  if review.score != 60 or review.score_without_swaps != 60 { panic("an old score changed") }
  if review.workers.any(it => it.hours_swapped != 0) { panic("an old day has swaps") }

  (handbook, game) = (api.get_json<Handbook>("/factory"), api.get_json<Game>("/games/{id}"))
  if game.samples.map(sample => sample.day) != [1, 1, 1, 2, 2, 2] { panic("a sample is lost") }
  for sample in game.samples {
    week =
      handbook.workers.first_where(it => it.worker == sample.worker) else panic("no such worker")
    weekday = if sample.day == 1 { "monday" } else { "tuesday" }
    if week.hours.get(weekday) != sample.tasks { panic("an old sample's tasks are wrong") }
  }

  review
}

// Hana takes a course on day 4, and from day 7 covers Dev for two hours a day.
fn play_on(api: web.Client, id: Str) {
  _ = api.post_json<Game>("/games/{id}/courses", `{"worker":"hana","machine":"hand_sander"}`)
  relief = ["monday", "tuesday", "wednesday", "thursday", "friday"].map(weekday => {
    Swap { weekday, hours: [2, 3], worker: "dev", cover: "hana" }
  })

  for day in 4..=20 {
    if day == 7 {
      put(api, "/games/{id}/swaps", json.object().put("swaps", relief).finish())
    }

    samplers: List<Text> = if day == 7 { ["dev", "hana"] } else { [] }
    shift = json.object().put("day", day).put("samplers", samplers).finish()
    _ = api.post_json<Game>("/games/{id}/shifts", shift)
  }
}

fn check_relieved(review: Review, base: Review) {
  if not review.passed or not review.over_limit_in_last_week.is_empty() { panic("relief failed") }
  if review.score != 71 or review.score_without_swaps != 60 { panic("a score is wrong") }
  if review.worst_if_nothing_done_mg_m3 != 13.639 { panic("the untouched month is wrong") }
  for it in review.workers {
    unswapped =
      base.workers.first_where(other => other.worker == it.worker) else panic("no such worker")
    is_right = match it.worker {
      "dev" => it.hours_swapped == 28 and 1.871 <= it.average_mg_m3 <= 1.877
      "hana" => it.hours_swapped == 28 and 0.719 <= it.average_mg_m3 <= 0.725
      else => it == unswapped
    }

    if not is_right or it.average_without_swaps_mg_m3 != unswapped.average_mg_m3 {
      panic("a worker's figures are wrong")
    }
  }
}

fn main() {
  io.save("old.tar.gz", old_data)
  if exec.run("tar -xzf old.tar.gz").output_if_ok() is none { panic("the data wasn't unpacked") }

  url = settings.url("URL") else panic("URL isn't set")
  var api = web.Client { site: web.site(url) }, server = start()
  token = api.post_json<LoggedIn>("/login", `{"name":"ann","password":"a long password"}`).token
  api.auth = web.bearer_from_secret(copy token, url)

  saved = api.get_json<Games>("/games").games
  if saved.map(game => game.today) != [4, none] { panic("the old games weren't found") }
  base = check_finished(api, saved[1].id)
  play_on(api, saved[0].id)

  _ = exec.stop(server, :kill, 0s)
  server = start()
  check_relieved(api.get_json<Review>("/games/{saved[0].id}/review"), base)
  _ = exec.stop(server, :term, 10s)
}
